import shading { direction }
import ./hearth { Hearth }

const high_sun = Sun { toward: direction(-0.8), strength: 1.0 }

fn shine_dish(edit hearth: Hearth, target: Vec2, sun: Sun = high_sun) {
  dish = Dish.focused_on(target, sun.toward)
  rays = from_dish(dish, sun, hearth.layout.board, hearth.heat)
  for ray in rays { hearth.shine(ray.path, ray.energy) }
}

fn warm_cells(hearth: Hearth, id: Size) -> Int {
  hearth.layout.pieces[id].parts.count(part => hearth.heat.cells[part.cell].heat > 0)
}

test "the beam goes through a dome, and stops on the pot that hides a potato" {
  var hearth = Hearth.new([:pot, :potato, :dome])
  for id in 0..3 {
    hearth.put(id, vec2(70.0, if id == 1 { 52.0 } else { 60.0 }))
  }

  shine_dish(edit hearth, vec2(70.0, 52.0))
  expect warm_cells(hearth, 0) > 5 and warm_cells(hearth, 1) == 0 and warm_cells(hearth, 2) == 0
}

test "straw stops both the beam and the sky's light, and what it covers stays cold" {
  var hearth = Hearth.new([:potato])
  hearth.put(0, vec2(70.0, 60.0))
  for x in 58..=82 by 3 {
    for y in 45..=60 by 3 { hearth.strew(vec2(F32(x), F32(y))) }
  }

  if each(true, false) {
    shine_dish(edit hearth, vec2(70.0, 55.0))
  } else {
    for ray in from_sky(high_sun, hearth.layout.board) { hearth.shine(ray.path, ray.energy) }
  }

  in_straw = hearth.heat.cells.filter(cell => cell.material == :straw).sum(cell => cell.heat)
  expect warm_cells(hearth, 0) == 0 and in_straw == hearth.heat.absorbed > 0
}

test "a tight focus lands on a cell or two, and a focus beyond the pot spreads out" {
  var tight = Hearth.new([:pot])
  tight.put(0, vec2(70.0, 60.0))
  var spread = copy tight
  shine_dish(edit tight, vec2(50.0, 50.0))
  shine_dish(edit spread, vec2(68.0, 57.0))
  expect 1 <= warm_cells(tight, 0) <= 2 and warm_cells(spread, 0) > 10
}

test "a dark pot takes more from the same beam than a potato does" {
  var pot = Hearth.new([:pot]), potato = Hearth.new([:potato])
  pot.put(0, vec2(70.0, 60.0))
  potato.put(0, vec2(57.0, 60.0))
  shine_dish(edit pot, vec2(50.0, 54.0))
  shine_dish(edit potato, vec2(50.0, 54.0))
  expect pot.heat.absorbed * 100 / potato.heat.absorbed == 146
}

test "a pot that's held up in front of a low sun shades part of the dish" {
  var hearth = Hearth.new([:pot])
  low_sun = Sun { toward: direction(-0.3), strength: 1.0 }
  dish = Dish.focused_on(vec2(70.0, 55.0), low_sun.toward)
  expect from_dish(dish, low_sun, hearth.layout.board, hearth.heat).size == dish_rays
  hearth.put(0, vec2(30.0, 15.0))
  expect 10 < from_dish(dish, low_sun, hearth.layout.board, hearth.heat).size < dish_rays - 10
}

test "glass in front of a low sun casts no shadow on the dish, and straw does" {
  var hearth = Hearth.new([:dome])
  low_sun = Sun { toward: direction(-0.3), strength: 1.0 }
  dish = Dish.focused_on(vec2(70.0, 55.0), low_sun.toward)
  hearth.put(0, vec2(30.0, 20.0))
  expect from_dish(dish, low_sun, hearth.layout.board, hearth.heat).size == dish_rays
  hearth.strew(vec2(30.0, 20.0))
  expect from_dish(dish, low_sun, hearth.layout.board, hearth.heat).size < dish_rays - 4
}

test "the dish sends on the light that falls between its rims, and no more" (x: u8, angle: u8) {
  hearth = Hearth.new([])
  sun = Sun { toward: direction(F32(angle) / -255.0 * 0.92), strength: each(1.0, 0.25) }
  dish = Dish.focused_on(vec2(F32(x), 50.0), sun.toward)
  [top, bottom] = dish.rims()
  expected = sun.toward.cross(bottom - top) * 7000.0 * sun.strength * 5.5 * 0.85
  sent = from_dish(dish, sun, hearth.layout.board, hearth.heat).sum(ray => Int(ray.energy))
  expect (F32(sent) / expected - 1.0).abs() < 0.001
}

test "the sky's rays come from beyond the board, and reach every corner of it" (angle: u8) {
  sun = Sun { toward: direction(F32(angle) / -255.0 * 0.92), strength: 0.5 }
  rays = from_sky(sun, Board.new())
  expect rays.all(ray => ray.energy == 7000 and (ray.heading + sun.toward).length() == 0.0)
  for corner in [spot(0, 0), spot(columns, 0), spot(0, rows), spot(columns, rows)] {
    expect rays.all(ray => (corner.corner() - ray.from).dot(ray.heading) > 0.0)
    expect rays.any(ray => (corner.corner() - ray.from).cross(ray.heading).abs() < 3.01)
  }
}

test "a ray is drawn as far as what it heats, or else to the ground" {
  var hearth = Hearth.new([:dome, :slab])
  hearth.put(0, vec2(70.0, 60.0))
  hearth.put(1, vec2(70.0, 60.0))
  for (x, y) in [(70.5, 52.0), (45.5, 60.0), (10.5, 60.0)] {
    ray = cast(hearth.layout.board, vec2(F32(x), -10.0), vec2(0.0, 1.0), 0)
    expect ray.end(hearth.heat) == vec2(F32(x), F32(y))
  }
}

test "the sky lights a slab by its width as the sun sees it, wherever it lies" (x: u8) {
  var hearth = Hearth.new([:slab])
  hearth.put(0, vec2(F32(x), 60.0))
  rays = from_sky(high_sun, hearth.layout.board)
  expect 14 <= rays.count(ray => not ray.path.is_empty()) <= 16
}

test "a ray's path has every cell that a slow walk along it meets, in order" (
  x: u8,
  y: u8,
  angle: u16,
) {
  var hearth = Hearth.new([:pot, :dome, :yam])
  for id in 0..3 { hearth.put(id, vec2(30.0 + F32(id) * 45.0, 45.0)) }
  for handful in 0..17 { hearth.strew(vec2(F32(handful * 8), F32(handful * 23 % 60))) }

  (from, heading) = (vec2(F32(x) - 50.3, F32(y) * 0.3 - 17.1), direction(F32(angle) * 0.001))
  ray = cast(hearth.layout.board, from, heading, 0)
  expect ray.distances.size == ray.path.size and ray.distances.all(distance => distance >= 0.0)

  var reached = 0
  for step in 0..4000 {
    point = from + heading * (F32(step) * 0.07)

    // Rounding can put a point on either side of an edge that it's right on.
    if (point - Spot.under(point).center()).max_abs_component() > 0.495 { continue }
    id = hearth.layout.board.at(Spot.under(point)).cell() else continue
    at = ray.path.find(id) else panic("a cell was skipped")
    expect at >= reached and F32(step) * 0.07 >= ray.distances[at]
    reached = at
  }

  for at, id in ray.path {
    leaves = ray.distances.get(at + 1) else continue
    if not (0.1 < leaves - ray.distances[at] < 1.0) { continue }
    inside = Spot.under(from + heading * (ray.distances[at] + 0.01))
    expect (inside.center() - from).cross(heading).abs() < 0.72
    expect hearth.layout.board.at(inside).cell() == id
  }
}
