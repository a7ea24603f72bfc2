// The viewer's tail. Holding it still blows bubbles, and a drag flicks a ring from where it began.
import shading { Vec2, direction, mix, smoothstep, vec2 }
import ./rules/basin { floor_depth, shallows, step_seconds }
import ./rules/game { Game }
import ./rules/ring { Flick }
import ./rules/whirl { strongest_pull }

// A drag of this many meters makes the weakest ring, and the strongest.
const shortest_drag: F32 = 0.35
const longest_drag: F32 = 1.4

const weakest_pull = strongest_pull / 2

// A press that's shorter than this is a tap, or the start of a flick.
const steps_to_hold = 14
const bubbles_in_a_tap = 8

// Why a press may not be meant for the pool.
pub data Doubts { may_be_pinch: Bool = false, may_be_double_click: Bool = false }

pub data Grip { anchor: Vec2, pointer: Vec2, steps: Size = 0, doubts: Doubts = Doubts {} }

// What a press is so far. A hold blows while it's down, and a tap blows one puff as it's let go.
type Gesture = drag(Flick) | hold | tap | nothing

// The latest flick, and how many seconds ago it was.
pub data Stroke { flick: Flick, age: F32 = 0 }

// `aim` is the flick that has been lined up by keyboard.
pub type Tail {
  pub readonly grip: Grip? = none,
  pub readonly aim: Flick? = none,
  pub readonly stroke: Stroke? = none,
}

// What the keyboard can ask of the tail. A turn is in radians.
pub type Order = move(Vec2) | turn(F32) | add_pull(i16) | blow | flick

pub fn Tail.new() -> Tail { Tail {} }

// The flick that letting go now would make.
pub fn Grip.flick(self) -> Flick? {
  drag = @pointer - @anchor
  if drag.length() < shortest_drag { return none }

  effort = smoothstep(shortest_drag, longest_drag, drag.length())
  Flick {
    at: in_open_water(@anchor),
    heading: drag.normalize_or_zero(),
    pull: mix(weakest_pull, strongest_pull, effort).to_int_clamped(0, strongest_pull),
  }
}

fn Grip.gesture(self) -> Gesture {
  if @flick() is some(flick) { return :drag(flick) }
  gesture_in_place(@steps >= steps_to_hold, @doubts.may_be_pinch, @doubts.may_be_double_click)
}

// A pinch may begin slowly, so it mustn't blow while it's down. A double click is always quick.
table gesture_in_place(is_long: Bool, may_be_pinch: Bool, may_be_double_click: Bool) -> Gesture {
  true  | false | _     => :hold
  true  | true  | _     => :tap
  false | _     | false => :tap
  false | _     | true  => :nothing
}

fn in_open_water(at: Vec2) -> Vec2 { vec2(at.x, at.y.clamp(0.8, floor_depth - 0.8)) }

pub fn Tail.press(edit self, at: Vec2, doubts: Doubts = Doubts {}) {
  (@grip, @aim) = (Grip { anchor: at, pointer: at, doubts }, none)
}

pub fn Tail.drag(edit self, to: Vec2) {
  if edit @grip is some(grip) { grip.pointer = to }
}

// Ends any press with no ring and no puff.
pub fn Tail.drop_press(edit self) { @grip = none }

pub fn Tail.drop_aim(edit self) { @aim = none }

pub fn Tail.release(edit self, edit game: Game) {
  grip = @grip.take() else return
  match grip.gesture() {
    :drag(flick) => @flick(edit game, flick)
    :tap => puff(edit game, grip.anchor)
    :hold | :nothing => {}
  }
}

pub fn Tail.obey(edit self, edit game: Game, order: Order) {
  var aim = @aim else Flick { at: vec2(0, shallows), heading: vec2(0, 1) }
  match order {
    :move(by) => aim.at = in_open_water(aim.at + by)
    :turn(angle) => aim.heading = aim.heading.rotate(direction(angle))
    :add_pull(more) => aim.pull = (aim.pull + more).clamp(weakest_pull, strongest_pull)
    :blow => puff(edit game, aim.at)
    :flick => @flick(edit game, aim)
  }

  @aim = aim
  @keep_within(game.half_width)
}

// A drag that has to be brought into view keeps its direction and its length.
pub fn Tail.keep_within(edit self, half_width: F32) {
  if edit @aim is some(aim) { aim.at.x = aim.at.x.clamp(-half_width, half_width) }
  if edit @grip is some(grip) {
    x = grip.anchor.x.clamp(-half_width, half_width)
    grip.pointer.x += x - grip.anchor.x
    grip.anchor.x = x
  }
}

fn Tail.flick(edit self, edit game: Game, flick: Flick) {
  if not game.can_flick() { return }
  game.flick(flick)
  @stroke = Stroke { flick }
}

fn puff(edit game: Game, at: Vec2) {
  for _ in 0..bubbles_in_a_tap { game.blow(at) }
}

pub fn Tail.step(edit self, edit game: Game) {
  claim game.pool.tally.follows(old game.pool.tally)
  claim if old @grip is some(held) and held.doubts.may_be_pinch { identical(game, old game) }

  if edit @stroke is some(stroke) { stroke.age += step_seconds }
  if edit @grip is some(grip) {
    grip.steps += 1
    if grip.steps % 2 == 0 and grip.gesture() is :hold { game.blow(grip.anchor) }
  }
}
