test "a wet cell stays at boiling until its water is gone, and then gets hotter" {
  var potato = Cell.new(:tuber)
  expect potato.warm(36 * 80_000) == 0
  expect potato.celsius() == 100

  expect potato.warm(8_999_999) == 8_999_999
  expect potato.celsius() == 100 and potato.water == 1

  expect potato.warm(1 + 36 * 50_000) == 1
  expect potato.celsius() == 150 and potato.water == 0
}

test "a stone goes straight past boiling" {
  var stone = Cell.new(:stone)
  expect stone.warm(26 * 200_000) == 0
  expect stone.celsius() == 220
}
