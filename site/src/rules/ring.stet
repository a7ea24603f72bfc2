// A vortex ring. The viewer's slice cuts it in two places, so it's two whirls that turn opposite
// ways.
import shading { Vec2 }
import ./whirl { Pull, Whirl }

// How far apart a ring's whirls start, in meters.
pub const span: F32 = 1.5

// The whirl on side 0 turns clockwise, and the one on side 1 counterclockwise.
pub type Side = Int where 0 <= it <= 1

pub fn turn(side: Side) -> F32 {
  if side == 0 { 1 } else { -1 }
}

// A stroke of a tail, which makes one ring. `heading` has a length of 1.
pub data Flick { at: Vec2, heading: Vec2, pull: Pull = whirl.strongest_pull }

// `number` counts the rings that came before it, and `age` is in seconds. A ring that was sent away
// to make room for another fades in a moment.
pub data Ring { whirls: [Whirl; 2], number: Int, age: F32 = 0, is_sent_away: Bool = false }

pub fn Ring.new(flick: Flick, number: Int) -> Ring {
  arm = flick.heading.perpendicular() * (span / 2)
  Ring { whirls: [Whirl(flick.at + arm, flick.pull), Whirl(flick.at - arm, flick.pull)], number }
}

pub fn Ring.center(self) -> Vec2 { (@whirls[0].at + @whirls[1].at) / 2 }

// Reaches from the center to the clockwise whirl.
pub fn Ring.arm(self) -> Vec2 { (@whirls[0].at - @whirls[1].at) / 2 }

pub fn Ring.heading(self) -> Vec2 { -@arm().perpendicular().normalize_or_zero() }

pub fn Ring.pull(self) -> Pull { max(@whirls[0].pull, @whirls[1].pull) }

pub fn Ring.units(self) -> Int { @whirls[0].cargo.units() + @whirls[1].cargo.units() }

pub fn Ring.gold(self) -> Int { @whirls[0].cargo.gold + @whirls[1].cargo.gold }

pub fn Ring.silver(self) -> Int { @units() - @gold() }
