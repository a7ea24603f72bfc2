test "gold is split off before silver" {
  var air = Air { silver: 5, gold: 2 }
  expect air.split_off(3) == Air { silver: 1, gold: 2 }
  expect air == Air { silver: 4 }
}

test "asking for too much takes all that there is" {
  var air = Air { silver: 2, gold: 1 }
  expect air.split_off(9) == Air { silver: 2, gold: 1 }
  expect air.is_empty()
}

test "air that has scored earns nothing more when it's mixed with new air" {
  var air = Air { silver: 5 }
  expect air.score() == 5
  expect air.score() == 0
  air.add(Air { silver: 2 })
  expect air.score() == 2
  expect air == Air { gold: 7 }
}
