// The surface: a gentle swell, and the ripples that spread from whatever breaks it. They're only
// for show, since the rules take the surface to be flat.
import shading { fract, mix, sin }
import ./shapes { glow }

const cell_count = 400
const cell_width: F32 = 0.1

data Cell { depth: F32 = 0, speed: F32 = 0 }

pub type Waves { cells: List<Cell> } where cells.size == cell_count

pub fn Waves.new() -> Waves { Waves { cells: List.filled(cell_count, Cell {}) } }

fn x_of(cell: Int) -> F32 { F32(cell - cell_count / 2) * cell_width }

// Pushes the surface down around x, or up if the force is negative.
pub fn Waves.push(edit self, x: F32, width: F32, force: F32) {
  for index, edit cell in @cells { cell.speed += force * glow(x_of(index) - x, width) }
}

// Each cell is pulled toward its neighbors and toward the level, and slowly loses its speed.
pub fn Waves.step(edit self) {
  for k in 1..cell_count - 1 {
    bend = @cells[k - 1].depth + @cells[k + 1].depth - 2 * @cells[k].depth
    @cells[k].speed = (@cells[k].speed + bend * 0.08 - @cells[k].depth * 0.004) * 0.985
  }

  for edit cell in @cells { cell.depth += cell.speed }
}

// The surface's depth at each cell, for `waterline` to read.
pub fn Waves.profile(self, time: F32) -> List<F32> {
  List.filled_by(cell_count, k => {
    swell = sin(x_of(k) * 0.8 + time * 0.9) * 0.06 + sin(x_of(k) * 2.1 - time * 1.4) * 0.028
    @cells[k].depth + swell
  })
}

pub fn waterline(profile: [F32], x: F32) -> F32 {
  position = x / cell_width + cell_count / 2
  cell = position.to_int_clamped(0, cell_count - 2)
  mix(profile[cell], profile[cell + 1], fract(position))
}
