import shading { vec2 }
import ./rules/air { Air }

fn pitch(happened: Event) -> F64 { for_event(happened)[0].pitch }

test "a larger bubble pops lower, and a larger cargo chimes higher" {
  at = vec2(0, 0)
  expect pitch(:surfaced(at, Air { silver: 9 })) < pitch(:surfaced(at, Air { silver: 1 }))
  expect pitch(:scored(at, 130)) > pitch(:scored(at, 12)) > pitch(:scored(at, 1))
}
