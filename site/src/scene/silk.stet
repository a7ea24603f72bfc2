// Threads of dye that a flick lays across the water. The GPU carries them along, and the whirls
// wind them into the curls that show how the water has moved.
import gpu
import graphics { RenderPass }
import shading { Quad, Rgb, Rgba, Vec2, black, smoothstep }
import ../rules/basin { step_seconds }
import ../rules/current { Current }
import ../rules/flow { Eddy }
import ../rules/ring { Ring }
import ./light { Light }
import ./ring_look
import ./shapes { glow }

const knots_per_thread = 256
const threads_per_ring = 9
const knots_per_ring = knots_per_thread * threads_per_ring

// There are this many sets of threads, which is more than the rings that can stay.
const rings_with_threads = 10
const lifetime: F32 = 9

// A thread is drawn from each knot to the `next`, which is a position in the Buffer.
data Knot { at: Vec2 = Vec2.zero(), next: u32 = 0, hue: Rgb = black, age: F32 = lifetime }

// `owners` has the number of the ring that each set was last laid for.
pub type Silk {
  knots: gpu.Buffer<Knot>,
  owners: List<Int?> = List.filled(rings_with_threads, none),
}

pub fn Silk.new() -> Silk {
  Silk { knots: gpu.Buffer.filled_by(knots_per_ring * rings_with_threads, _ => Knot {}) }
}

pub fn Silk.step(edit self, rings: [Ring], eddies: gpu.Buffer<Eddy>, current: Current) {
  for ring in rings {
    if ring.age <= step_seconds { @lay_threads(ring, take_slot(edit @owners, ring, rings)) }
  }

  @knots.each((_, edit knot) => {
    if knot.age < lifetime {
      knot.at = flow.carry(eddies.items(), knot.at, step_seconds)
        + current.velocity_at(knot.at) * step_seconds
      knot.age += step_seconds
    }
  })
}

// New rings take the sets in turn, but pass over one whose ring is still staying.
fn take_slot(edit owners: List<Int?>, ring: Ring, rings: [Ring]) -> u32 {
  staying = rings.filter(other => other.number < ring.number and not other.is_sent_away)
  var slot = ring.number.floor_mod(rings_with_threads)
  for _ in 0..rings_with_threads {
    if not staying.any(other => other.number == owners[slot]) { break }
    slot = (slot + 1) % rings_with_threads
  }

  owners[slot] = ring.number
  u32(slot)
}

// The threads start side by side, across the ring's path.
fn Silk.lay_threads(edit self, ring: Ring, slot: u32) {
  (center, heading) = (ring.center(), ring.heading())
  (inner_hue, outer_hue) = (ring_look.hue(ring.number), ring_look.hue(ring.number + 2))
  @knots.each((index, edit knot) => {
    k = u32.wrap(index)
    if k / knots_per_ring == slot {
      ahead = F32(k % knots_per_ring / knots_per_thread) / (threads_per_ring - 1)
      aside = F32(k % knots_per_thread) / knots_per_thread * 2 - 1
      knot = Knot {
        at: center + heading * (0.3 + ahead * 1.25) + heading.perpendicular() * (aside * 1.9),
        next: if k % knots_per_thread == knots_per_thread - 1 { k } else { k +% 1 },
        hue: inner_hue.mix(outer_hue, ahead * ahead) * smoothstep(1, 0.45, aside.abs()),
        age: 0,
      }
    }
  })
}

pub fn Silk.draw(self, edit pass: RenderPass, light: Light) {
  pass.draw_quads(
    @knots,
    :add,
    knot => knot.quad(@knots.items()[knot.next].at),
    (pixel, knot) => knot.color_at(@knots.items()[knot.next].at, pixel.uv.y * 2 - 1, light),
  )
}

const half_width: F32 = 0.09

fn Knot.quad(self, to: Vec2) -> Quad {
  if @age >= lifetime { return Quad.square(@at, 0) }

  half = (to - @at) / 2
  Quad {
    center: @at + half,
    across: half,
    down: half.normalize_or_zero().perpendicular() * half_width,
  }
}

// A thread grows fainter as it's stretched, and is gone before its knots are far enough apart to
// show as corners.
fn Knot.color_at(self, to: Vec2, across: F32, light: Light) -> Rgba {
  length = (to - @at).length()
  thickness = smoothstep(0.3, 0.08, length) / (1 + length * 14)
  life = smoothstep(0.05, 0.6, @age) * smoothstep(lifetime, 1, @age) * smoothstep(0, 0.4, @at.y)
  line =
    glow(across * half_width, max(light.pixel, 0.012)) * 0.6 + smoothstep(1, 0, across.abs()) * 0.2
  @hue.with_alpha(line * thickness * life)
}
