fn holding(units: Size, pull: Pull) -> Whirl {
  var whirl = Whirl(Vec2.zero(), pull), air = Air { silver: units }
  whirl.gather(edit air)
  whirl
}

test "a larger bubble rises faster" (units: u8) { expect 0 < rise(units) < rise(Int(units) + 1) }

test "a pull that only ties with the rise doesn't hold the bubble" {
  expect rise(10) == 640
  expect holding(10, 641).cargo.units() == 10
  expect holding(10, 640).cargo.units() == 9
}

test "a whirl leaves the air that it has no room for" {
  var whirl = holding(8, 641), air = Air { silver: 5 }
  whirl.gather(edit air)
  expect (whirl.cargo.units(), air.units()) == (10, 3)
}

test "air escapes a little at a time as the spin fades, until none is left" {
  var whirl = holding(10, 700)
  expect whirl.fade(50).units() == 0
  expect whirl.fade(50).units() == 3
  expect whirl.fade(9999).units() == 7
  expect whirl.pull == 0 and whirl.cargo.is_empty()
}
