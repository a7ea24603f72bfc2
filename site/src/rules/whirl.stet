// A whirl, and the bubble that it holds in its core. Speeds here are whole millimeters a second, so
// that the rule for holding a bubble is exact.
import shading { Vec2 }
import ./air { Air }

pub const strongest_pull = 3200
pub type Pull = Int where 0 <= it <= strongest_pull

const slowest_rise = 440
const rise_per_unit = 20

// How fast a bubble of this many units rises through still water.
pub fn rise(units: Size) -> Int { slowest_rise + rise_per_unit * units }

// Every bubble rises, so a whirl with no pull holds none.
pub proof fn a_larger_bubble_rises_faster(smaller: Size, larger: Size) {
  claim if smaller < larger { 0 < rise(smaller) < rise(larger) }
}

pub fn meters_a_second(speed: Int) -> F32 { F32(speed) / 1000 }

// The size of the largest bubble that this pull can hold.
pub fn capacity(pull: Pull) -> Size {
  claim result == 0 or pull > rise(result)
  claim pull <= rise(result + 1)

  max(pull - slowest_rise - 1, 0) / rise_per_unit
}

pub type Whirl { pub at: Vec2, pub readonly pull: Pull, pub readonly cargo: Air = Air {} }
  // A whirl holds a bubble only while its inward pull beats the bubble's rise.
  claim @cargo.is_empty() or @pull > rise(@cargo.units())

pub fn Whirl.new(at: Vec2, pull: Pull) -> Whirl { Whirl { at, pull } }

// How many more units it could hold.
pub fn Whirl.room(self) -> Size { capacity(@pull) - @cargo.units() }

// Merges as much of the air into its core as it can hold, and leaves the rest.
pub fn Whirl.gather(edit self, edit air: Air) {
  claim @cargo.silver + air.silver == old (@cargo.silver + air.silver)
  claim @cargo.gold + air.gold == old (@cargo.gold + air.gold)
  claim @pull == old @pull
  claim air.is_empty() or @cargo.units() == capacity(@pull)

  @cargo.add(air.split_off(@room()))
}

// Weakens the pull, and returns the air that escapes, which is no more than has to.
pub fn Whirl.fade(edit self, loss: Size) -> Air {
  claim @pull == max(old @pull - loss, 0)
  claim @cargo.silver + result.silver == old @cargo.silver
  claim @cargo.gold + result.gold == old @cargo.gold
  claim result.is_empty() or @cargo.units() == capacity(@pull)

  pull = max(@pull - loss, 0)
  escaped = @cargo.split_off(max(@cargo.units() - capacity(pull), 0))
  @pull = pull
  escaped
}

pub fn Whirl.let_go(edit self) -> Air {
  claim result == old @cargo and @cargo.is_empty()

  replace(edit @cargo, Air {})
}

pub fn Whirl.score(edit self) -> Size {
  claim result == old @cargo.silver
  claim @cargo.silver == 0 and @cargo.gold == old @cargo.units()

  @cargo.score()
}
