// The rounds of the game. Each has a hoop in a new place, which is narrower, wanders farther and
// wants more air than the last. After the hardest they start again, so that someone who joins in
// late still meets the easy ones.
import shading { sin, vec2 }
import ./hoop { Hoop }

const hoop_depth: F32 = 7.4
const levels = 7

// The points that fill this round's hoop. The first round is number 0.
pub fn goal(round: Size) -> Int { 30 + 15 * (round % levels) }

expect [goal(0), goal(6), goal(7)] == [30, 120, 30]

// Where the hoop belongs at this time, in a pool that reaches `half_width` to each side.
pub fn hoop_for(round: Size, time: F32, half_width: F32) -> Hoop {
  difficulty = F32(round % levels) / (levels - 1)
  radius = 1.8 - 0.55 * difficulty
  leeway = (half_width * 0.62 - radius).clamp(0, 4)
  across = sin(F32(round) * 2.4) * 0.75 + sin(time * 0.3) * 0.25 * difficulty
  Hoop { at: vec2(across * leeway, hoop_depth), radius }
}
