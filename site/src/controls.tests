import ./rules/game { Game }
import ./rules/ring { Flick }
import ./tail { Grip, Tail }

fn aim_of(tail: Tail) -> Flick { tail.aim else panic("no key has been pressed") }

// Presses the page's keys for as long as any brings the aim closer to this flick.
fn closest_by_keys(wanted: Flick) -> Flick {
  var tail = Tail(), game = Game(9, 1), is_closer = true
  tail.obey(edit game, :blow)
  while replace(edit is_closer, false) {
    for command in commands {
      :tail(order) = command.id else continue
      var tried = copy tail
      tried.obey(edit game, order)
      if difference(aim_of(tried), wanted) < difference(aim_of(tail), wanted) - 0.001 {
        (tail, is_closer) = (tried, true)
      }
    }
  }

  aim_of(tail)
}

fn difference(a: Flick, b: Flick) -> F32 {
  (a.at - b.at).length() + (a.heading - b.heading).length() + F32(a.pull - b.pull).abs() / 1000
}

test "the keys can line up nearly the same flick as any drag" (
  x: i8,
  y: u8,
  degrees: u16,
  length: u8,
) {
  anchor = vec2(F32(x) / 15, F32(y) / 25)
  drag = shading.direction(F32(degrees % 360) / 57.3) * (0.36 + F32(length) / 100)
  wanted = Grip { anchor, pointer: anchor + drag }.flick() else panic("the drag is too short")
  aim = closest_by_keys(wanted)
  expect (aim.at - wanted.at).length() < 0.4
  expect (aim.heading - wanted.heading).length() < 0.15
  expect (aim.pull - wanted.pull).abs() <= 200
}
