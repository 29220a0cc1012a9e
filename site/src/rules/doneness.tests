import ./material { Material }

// A cell that's just at a temperature. Past boiling it's dry.
fn cell_at(material: Material, celsius: Int) -> Cell {
  var cell = Cell.new(material)
  _ = cell.warm((celsius - 20) * 1000 * material.capacity)
  if celsius > 100 { _ = cell.warm(material.water) }
  cell
}

// How many ticks a cell takes to get somewhere, or none if a whole afternoon isn't enough.
fn ticks_until(cell: Cell, is_there: fn(Doneness) -> Bool) -> Int? {
  var doneness = Doneness.raw()
  for tick in 1..=6000 {
    doneness.cook(cell)
    if is_there(doneness) { return tick }
  }

  none
}

fn ticks_to_cook(material: Material, celsius: Int) -> Int? {
  ticks_until(cell_at(material, celsius), doneness => not doneness.is_raw())
}

fn ticks_to_burn(material: Material, celsius: Int) -> Int? {
  ticks_until(cell_at(material, celsius), doneness => doneness.is_burnt())
}

test ticks_to_cook {
  :tuber, 68  => none
  :tuber, 78  => 3300
  :fruit, 68  => 3300
  :dough, 72  => 3300
  :egg, 70    => 3300
  :tuber, 100 => 1032
  :tuber, 130 => 734
  :stone, 130 => none
}

test ticks_to_burn {
  :tuber, 135 => none
  :tuber, 145 => 3001
  :dough, 235 => 301
  :iron, 435  => none
}

test "a cell that burns before it has cooked counts as burnt, and not as raw too" {
  var doneness = Doneness.raw()
  for _ in 0..101 { doneness.cook(cell_at(:tuber, 435)) }
  expect doneness.cooked < fully_cooked and doneness.is_burnt() and not doneness.is_raw()
}
