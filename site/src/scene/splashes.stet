// How the water answers what happens in it, with ripples, spray and glitter.
import math { tau }
import shading { Vec2, direction, vec2 }
import ../life/dolphin { Dolphin }
import ../rules/air { Air }
import ../rules/bubble { radius_of }
import ../rules/event { Event }
import ../rules/hoop { Hoop }
import ./bubbles { color_of, gold, silver }
import ./ripples { Ripples }
import ./sparks { Burst, Sparks }
import ./waves { Waves }

pub type Splashes {
  pub readonly waves: Waves,
  pub readonly sparks: Sparks,
  pub readonly ripples: Ripples,
}

pub fn Splashes.new() -> Splashes {
  Splashes { waves: Waves(), sparks: Sparks(), ripples: Ripples() }
}

pub fn Splashes.answer(edit self, event: Event) {
  match event {
    :flicked(flick) => @sparks.add(Burst {
      at: flick.at,
      count: 14,
      color: silver * 0.4,
      spread: 2,
      velocity: flick.heading * 3,
    })
    :breathed_in(spot) => @ripples.add(spot)
    :passed(at) => @sparks.add(Burst { at, count: 12, color: silver, spread: 2.5 })
    :scored(at, points) => @sparks.add(Burst { at, count: points * 2, color: gold, spread: 4 })
    :filled(hoop) => @crown(hoop)
    :surfaced(at, air) => @pop(at, air)
  }
}

pub fn Splashes.step(edit self, dolphins: [Dolphin]) {
  for dolphin in dolphins {
    if dolphin.at.y.abs() < 0.5 { @breach(dolphin) }
  }

  @waves.step()
  @sparks.step()
  @ripples.step()
}

// Air that has scored comes up in a fountain.
fn Splashes.pop(edit self, at: Vec2, air: Air) {
  @waves.push(at.x, 0.2, radius_of(air) * -0.06)
  velocity = vec2(0, if air.gold > 0 { -3.4 } else { -1.6 })
  @sparks.add(Burst {
    at,
    count: air.silver + air.gold * 5,
    color: color_of(air),
    spread: 1.2,
    velocity,
  })
}

fn Splashes.breach(edit self, dolphin: Dolphin) {
  velocity = dolphin.velocity()
  @waves.push(dolphin.at.x, 0.5, velocity.y * 0.0006)
  @sparks.add(Burst {
    at: vec2(dolphin.at.x, 0),
    count: (velocity.y.abs() * 2).to_int_clamped(0, 12),
    color: silver * 0.7,
    spread: 1.8,
    velocity: vec2(velocity.x * 0.4, -0.8 - velocity.y.abs() * 0.55),
  })
}

fn Splashes.crown(edit self, hoop: Hoop) {
  for k in 0..30 {
    outward = direction(F32(k) / 30 * tau) * vec2(1, 0.2)
    velocity = outward * 3 + vec2(0, -3.5)
    @sparks.add(Burst {
      at: hoop.at + outward * hoop.radius,
      count: 9,
      color: gold,
      spread: 2.5,
      velocity,
    })
  }
}
