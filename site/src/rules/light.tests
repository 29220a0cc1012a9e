import shading { direction }
import ./hearth { Hearth }

const high_sun = Sun { toward: direction(-0.8), strength: 1.0 }

fn shine_dish(edit hearth: Hearth, target: Vec2, sun: Sun = high_sun) {
  dish = Dish.focused_on(target, sun.toward)
  rays = from_dish(dish, sun, hearth.layout.board, hearth.heat)
  for ray in rays { hearth.shine(ray.path, ray.energy) }
}

fn warm_cells(hearth: Hearth, id: Size) -> Int {
  hearth.layout.pieces[id].parts.count(part => hearth.heat.cells[part.cell].heat > 0)
}

test "the beam goes through a dome, and stops on the pot that hides a potato" {
  var hearth = Hearth.new([:pot, :potato, :dome])
  for id in 0..3 {
    hearth.put(id, vec2(70.0, if id == 1 { 52.0 } else { 60.0 }))
  }

  shine_dish(edit hearth, vec2(70.0, 52.0))
  expect warm_cells(hearth, 0) > 5 and warm_cells(hearth, 1) == 0 and warm_cells(hearth, 2) == 0
}

test "a tight focus lands on a cell or two, and a focus beyond the pot spreads out" {
  var tight = Hearth.new([:pot])
  tight.put(0, vec2(70.0, 60.0))
  var spread = copy tight
  shine_dish(edit tight, vec2(50.0, 50.0))
  shine_dish(edit spread, vec2(68.0, 57.0))
  expect 1 <= warm_cells(tight, 0) <= 2 and warm_cells(spread, 0) > 10
}

test "a dark pot takes more from the same beam than a potato does" {
  var pot = Hearth.new([:pot]), potato = Hearth.new([:potato])
  pot.put(0, vec2(70.0, 60.0))
  potato.put(0, vec2(57.0, 60.0))
  shine_dish(edit pot, vec2(50.0, 54.0))
  shine_dish(edit potato, vec2(50.0, 54.0))
  expect pot.heat.absorbed * 100 / potato.heat.absorbed == 146
}

test "a pot that's held up in front of a low sun shades part of the dish" {
  var hearth = Hearth.new([:pot])
  low_sun = Sun { toward: direction(-0.3), strength: 1.0 }
  dish = Dish.focused_on(vec2(70.0, 55.0), low_sun.toward)
  expect from_dish(dish, low_sun, hearth.layout.board, hearth.heat).size == dish_rays
  hearth.put(0, vec2(30.0, 15.0))
  expect 10 < from_dish(dish, low_sun, hearth.layout.board, hearth.heat).size < dish_rays - 10
}

test "the sky lights a slab by its width as the sun sees it, wherever it lies" (x: u8) {
  var hearth = Hearth.new([:slab])
  hearth.put(0, vec2(F32(x), 60.0))
  rays = from_sky(high_sun, hearth.layout.board)
  expect 14 <= rays.count(ray => not ray.path.is_empty()) <= 16
}

test "a ray's path has every cell that a slow walk along it meets, in order" (
  x: u8,
  y: u8,
  angle: u16,
) {
  var hearth = Hearth.new([:pot, :dome, :yam])
  for id in 0..3 { hearth.put(id, vec2(30.0 + F32(id) * 45.0, 45.0)) }

  (from, heading) = (vec2(F32(x) - 50.3, F32(y) * 0.3 - 17.1), direction(F32(angle) * 0.001))
  ray = cast(hearth.layout.board, from, heading, 0)
  var reached = 0
  for step in 0..4000 {
    point = from + heading * (F32(step) * 0.07)

    // Rounding can put a point on either side of an edge that it's right on.
    if (point - Spot.under(point).center()).max_abs_component() > 0.495 { continue }
    id = hearth.layout.board.at(Spot.under(point)).cell() else continue
    at = ray.path.find(id) else panic("a cell was skipped")
    expect at >= reached and F32(step) * 0.07 >= ray.distances[at]
    reached = at
  }

  for at, id in ray.path {
    leaves = ray.distances.get(at + 1) else continue
    if not (0.1 < leaves - ray.distances[at] < 1.0) { continue }
    inside = Spot.under(from + heading * (ray.distances[at] + 0.01))
    expect (inside.center() - from).cross(heading).abs() < 0.72
    expect hearth.layout.board.at(inside).cell() == id
  }
}
