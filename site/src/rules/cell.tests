test "a wet cell stays at boiling until its water is gone, and then gets hotter" {
  var potato = Cell.new(:tuber)
  expect potato.warm(36 * 80_000) == 0
  expect potato.celsius() == 100

  expect potato.warm(8_999_999) == 8_999_999
  expect potato.celsius() == 100 and potato.water == 1

  expect potato.warm(1 + 36 * 50_000) == 1
  expect potato.celsius() == 150 and potato.water == 0
}

test "a stone goes straight past boiling" {
  var stone = Cell.new(:stone)
  expect stone.warm(26 * 200_000) == 0
  expect stone.celsius() == 220
}

fn dry_potato_at(celsius: Int) -> Cell {
  Cell { material: :tuber, heat: 36 * (celsius - 20) * 1000, water: 0 }
}

test "basting a cell that's no hotter than boiling fills it, and leaves its heat alone" {
  celsius = each(20, 48, 100)
  var potato = dry_potato_at(celsius)
  expect potato.baste() == 0
  expect potato.celsius() == celsius and potato.water == 9_000_000
}

test "a crust that's past boiling turns its extra heat to steam as it's basted" {
  var crust = dry_potato_at(150)
  expect crust.baste() == 36 * 50_000
  expect crust.celsius() == 100 and crust.water == 9_000_000 - 36 * 50_000
}

// A potato's water is worth 250 degrees.
test "a crust that's hot enough boils off all of the new water, and is cooler for it" {
  var crust = dry_potato_at(372)
  expect crust.baste() == 9_000_000
  expect crust.celsius() == 122 and crust.water == 0
}
