// How a dolphin's body moves. Where it chooses to go is in pod.stet.
import math { pi, tau }
import shading { Vec2, cos, direction, mix, sin, smoothstep, vec2 }
import ../rules/basin { floor_depth, step_seconds }

// This is less than the real thing, so that a leap lasts long enough to enjoy.
const gravity: F32 = 7.5

// A dolphin leans its back toward the viewer by this angle, which shows the shape of its flukes.
const lean: F32 = 0.3

// The body turns about this point, which is a share of its length from the beak.
const shoulder: F32 = 0.35

// `at` is where its shoulder is, and `turning` is in radians a second. `roll` is near 0 when it's
// upright and faces right, and near pi when it faces left. `beat` is the angle that the tail has
// reached in its cycle.
pub data Dolphin {
  length: F32,
  at: Vec2,
  heading: F32,
  speed: F32 = 1.5,
  turning: F32 = 0,
  roll: F32 = lean,
  beat: F32 = 0,
}

pub fn Dolphin.velocity(self) -> Vec2 { direction(@heading) * @speed }

pub fn Dolphin.beak(self) -> Vec2 { @at + direction(@heading) * (@length * shoulder) }

pub fn Dolphin.is_airborne(self) -> Bool { @at.y < 0 }

// Moves on by one step.
pub fn Dolphin.swim(edit self, goal: Vec2, wanted_speed: F32) {
  if @is_airborne() { @fly() } else { @steer(goal, wanted_speed) }
  @at += @velocity() * step_seconds
  @at.y = min(@at.y, floor_depth - 0.5)
  @beat = (@beat + (2.6 + @speed * 1.3) * step_seconds).floor_mod(tau)
  @heading = @heading.floor_mod(tau)

  // It rolls over once it has turned round, but not while it's going straight up or down.
  upright = if cos(@heading) > 0 { lean } else { pi - lean }
  @roll = mix(@roll, upright, smoothstep(0.2, 0.6, cos(@heading).abs()) * 0.06)
}

// Moves on by one step of a steep run at the surface. `way` is -1 to leap left, and 1 to leap
// right.
pub fn Dolphin.charge_upward(edit self, way: F32, speed: F32) {
  slope = vec2(way * 0.4, -1)
  @swim(@at + slope, if @angle_to(slope).abs() < 0.9 { speed } else { 2 })
}

fn Dolphin.steer(edit self, goal: Vec2, wanted_speed: F32) {
  @turning = mix(@turning, (@angle_to(goal - @at) * 2.2).clamp(-2.1, 2.1), 0.1)
  @heading += @turning * step_seconds
  @speed = mix(@speed, wanted_speed, if wanted_speed < @speed { 0.06 } else { 0.03 })
}

fn Dolphin.fly(edit self) {
  velocity = @velocity() + vec2(0, gravity * step_seconds)
  turn = @angle_to(velocity)
  @turning = mix(@turning, (turn / step_seconds).clamp(-2.1, 2.1), 0.1)
  @heading += turn
  @speed = velocity.length()
}

fn Dolphin.angle_to(self, way: Vec2) -> F32 {
  direction(@heading).cross(way).atan2(direction(@heading).dot(way))
}

// The way that the backbone points, from 0 at the beak to 1 at the flukes. It curves into a turn,
// and a wave runs down it.
pub fn Dolphin.forward_at(self, along: F32) -> Vec2 {
  stiffness = smoothstep(-0.3, 0.6, along)
  wave = sin(@beat - along * 4) * (0.04 + max(along, 0).powi(3) * 0.5)
  direction(@heading - @turning * (along - shoulder) * stiffness * 0.8 + wave)
}

// Where that part of the backbone is.
pub fn Dolphin.spine_at(self, along: F32) -> Vec2 {
  stride = (along - shoulder) / 8
  var at = @at
  for k in 0..8 {
    at -= @forward_at(shoulder + stride * (F32(k) + 0.5)) * (stride * @length)
  }

  at
}
