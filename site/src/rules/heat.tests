fn heat_of(materials: [Material]) -> Heat {
  var heat = Heat.new()
  for material in materials { _ = heat.add(material) }
  heat
}

fn stored(heat: Heat) -> List<Int> { heat.cells.map(cell => Int(cell.heat)) }

test "a ray goes through glass, heats the pot, and leaves the potato behind it cold" {
  var heat = heat_of([:tuber, :iron, :glass])
  heat.shine([2, 1, 0], 1000)
  expect stored(heat) == [0, 950, 0] and heat.absorbed == 950
}

test "a ray that meets only glass, or nothing, heats nothing" {
  var heat = heat_of([:glass, :iron])
  heat.shine([0], 1000)
  heat.shine([], 1000)
  expect stored(heat) == [0, 0] and heat.absorbed == 0
}

test "heat crosses a contact at its conductance, whichever side is named first" {
  var heat = heat_of([:iron, :stone])
  heat.shine([0], 3_000_000)  // This warms the iron by 95 degrees.
  var mirrored = copy heat
  heat.conduct(0, 1, 1000)
  mirrored.conduct(1, 0, 1000)
  expect stored(heat) == [2_755_000, 95_000] and mirrored == heat
}

test "the best of contacts evens two cells out, and doesn't overshoot" (
  first: Material,
  second: Material,
  energy: u32,
) {
  var heat = heat_of([first, second])
  heat.shine([0], energy)
  for _ in 0..60 {
    heat.conduct(0, 1, 100_000)
    expect heat.cells[0].warmth() >= heat.cells[1].warmth()
  }

  expect heat.cells[0].celsius() - heat.cells[1].celsius() <= 1 or heat.cells[1].water > 0
}

test "each loss is counted under its own name" {
  var heat = heat_of([:tuber])
  heat.shine([0], 10_000_000)
  expect heat.lost_as_steam == 6_500_000 - 36 * 80_000

  heat.leak(0, :ground, 100)
  expect heat.lost_to_ground == 8000 and heat.lost_to_air == 0

  heat.chill(0)
  expect heat.lost_to_air == 36 * 80_000 - 8000
}

test "two cells a thousandth of a degree apart don't trade places" {
  var heat = heat_of([:egg, :egg])
  heat.shine([0], 90)
  heat.shine([1], 88)
  heat.conduct(0, 1, 100_000)
  expect stored(heat) == [36, 35]
}

test "a leak lets out its conductance for each degree, and never more than the cell holds" {
  var heat = heat_of([:iron])
  heat.shine([0], 3_000_000)  // This warms the iron by 95 degrees.
  heat.leak(0, :air, 200)
  expect heat.lost_to_air == 19_000 and stored(heat) == [2_831_000]

  heat.leak(0, :ground, 100_000)
  expect heat.lost_to_ground == 2_831_000 and stored(heat) == [0]
}
