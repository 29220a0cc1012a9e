// A pot that's stuffed with straw, as the player carries it about.
import shading { Vec2, vec2 }
import ./rules/account { Account }
import ./rules/afternoon { big_pot, cobble, dome, slab, small_pot }
import ./rules/board { Spot, spot }
import ./rules/camp_helpers { yam }
import ./rules/heat { CellId }
import ./rules/straw
import ./world { World }
import ./world_helpers { obey_all, press_at }

// A point on the big pot's lid, which is clear of the ring and of the yam.
const lid = vec2(60.0, 41.0)

fn put(edit world: World, id: Size, x: F32, y: F32) {
  obey_all(edit world, [:fetch(id), :point(vec2(x, y)), :end_press(:lifted)])
}

fn wisps_of(world: World) -> List<(Spot, CellId)> { straw.strewn(world.camp.hearth.layout.board) }

fn shifted(wisps: [(Spot, CellId)], x: Int, y: Int) -> List<(Spot, CellId)> {
  wisps.map(((place, id)) => (place.shifted(spot(x, y)), id))
}

fn place_of(world: World, id: Size) -> Spot {
  world.camp.hearth.layout.pieces[id].place else panic("it's in the pack")
}

fn heat_in(world: World, wisps: [(Spot, CellId)]) -> Int {
  wisps.sum(((_, id)) => world.camp.hearth.heat.cells[id].heat)
}

// The pot stands at column 50, and the big one has the yam in it. The handfuls are all far enough
// from the walls that none spills. It's been in the beam for 20 seconds, and the clock is paused.
fn haybox(id: Size = big_pot) -> World {
  var world = World.watching(:early_front)
  obey_all(edit world, [:start(:early_front), :follow(true)])
  put(edit world, slab, 56.0, 70.0)
  put(edit world, id, 50.0, 49.0)
  if id == big_pot { put(edit world, yam, 50.0, 52.0) }

  world.obey(:choose(:straw))
  reach = if id == big_pot { 14 } else { 6 }
  for x in 50 - reach..50 + reach { press_at(edit world, vec2(F32(x), 46.0)) }

  world.obey(:choose(:hand))
  world.advance(20.0)
  world.obey(:set_pace(:paused))
  expect wisps_of(world).size > 100 and heat_in(world, wisps_of(world)) > 0
  world
}

type Way = cell_by_cell | one_jump | keys

test "a stuffed pot that's carried through clear air arrives with every wisp, and all its heat" {
  before = haybox()
  var world = copy before
  match each(Way.all) {
    :cell_by_cell => {
      obey_all(edit world, [:point(lid), :press])
      for up in 1..=20 { world.obey(:point(lid - vec2(0.0, F32(up)))) }
      for across in 1..=50 { world.obey(:point(lid + vec2(F32(across), -20.0))) }
    }
    :one_jump => obey_all(edit world, [:point(lid), :press, :point(lid + vec2(50.0, -20.0))])
    :keys => {
      world.obey(:fetch(big_pot))
      for _ in 0..10 { world.obey(:nudge(vec2(0.0, -2.0))) }
      for _ in 0..25 { world.obey(:nudge(vec2(2.0, 0.0))) }
    }
  }

  world.obey(:end_press(:lifted))
  for id in [big_pot, yam] {
    expect place_of(world, id) == place_of(before, id).shifted(spot(50, -20))
  }

  expect wisps_of(world) == shifted(wisps_of(before), 50, -20)
  expect world.camp.hearth.heat == before.camp.hearth.heat
  expect Account.of(world.camp.hearth.heat) == Account.of(before.camp.hearth.heat)
}

test "the small pot carries its straw too" {
  before = haybox(id: small_pot)
  var world = copy before
  put(edit world, small_pot, 100.0, 29.0)
  expect wisps_of(world) == shifted(wisps_of(before), 50, -20)
  expect world.camp.hearth.heat == before.camp.hearth.heat
}

test "a pot that's put around a cobble loses just the wisps that would land on it" {
  var before = haybox()
  put(edit before, cobble, 94.0, 28.0)
  put(edit before, yam, 120.0, 54.0)

  var world = copy before
  put(edit world, big_pot, 100.0, 28.5)
  expect place_of(world, big_pot) == place_of(before, big_pot).shifted(spot(50, -20))
  expect place_of(world, cobble) == place_of(before, cobble)

  stone = world.camp.hearth.layout.pieces[cobble]
  landing = shifted(wisps_of(before), 50, -20)
  lost = landing.filter(((place, _)) => stone.fills(place))
  expect wisps_of(world) == landing.filter(wisp => not lost.has(wisp))
  expect lost.size > 10 and heat_in(before, lost) > 0
  expect world.camp.hearth.heat.lost_to_air
    == before.camp.hearth.heat.lost_to_air + heat_in(before, lost)
}

test "a pot that's packed leaves its yam and its straw, which fall once the clock runs" {
  before = haybox()
  var world = copy before
  obey_all(edit world, [:point(lid), :press])
  for down in 1..=26 { world.obey(:point(lid + vec2(0.0, F32(down)))) }
  world.obey(:end_press(:lifted))
  expect world.camp.hearth.layout.pieces[big_pot].place is none
  expect place_of(world, yam) == place_of(before, yam) and wisps_of(world) == wisps_of(before)

  (heat, was) = (world.camp.hearth.heat, before.camp.hearth.heat)
  expect wisps_of(world).all(((_, id)) => heat.cells[id] == was.cells[id])
  expect world.camp.hearth.layout.pieces[yam].parts.all(
    part => heat.cells[part.cell] == was.cells[part.cell]
  )

  world.obey(:set_pace(:steady))
  world.advance(1.0)
  expect place_of(world, yam).y > place_of(before, yam).y
  expect wisps_of(world)[0].0.y == 59 and wisps_of(before)[0].0.y < 59
}

fn strew_at(edit world: World, x: F32, y: F32) {
  obey_all(edit world, [
    :choose(:straw),
    :point(vec2(x, y)),
    :press,
    :end_press(:lifted),
    :choose(:hand),
  ])
}

test "straw on the lid is left behind" {
  var before = haybox()
  inside = wisps_of(before)
  strew_at(edit before, 40.0, 35.0)
  on_lid = wisps_of(before).filter(wisp => not inside.has(wisp))

  var world = copy before
  put(edit world, big_pot, 100.0, 48.5)
  expect wisps_of(world) == shifted(inside, 50, 0) + on_lid and on_lid.size == 57
}

test "a dome carries no straw" {
  var before = haybox()
  put(edit before, dome, 50.0, 41.5)
  strew_at(edit before, 40.0, 32.0)

  var world = copy before
  put(edit world, dome, 106.0, 20.0)
  expect place_of(world, dome).x == 76 and wisps_of(world) == wisps_of(before)
}

test "loose straw that a pot is put around goes on with it, unless a carried wisp lands on it" {
  var world = haybox()
  put(edit world, yam, 120.0, 54.0)
  carried = shifted(wisps_of(world), 50, -20)
  strew_at(edit world, 100.0, 28.0)
  loose = wisps_of(world).filter(((place, _)) => place.x > 80)
  spared = loose.filter(((place, _)) => not carried.any(wisp => wisp.0 == place))
  expect 0 < spared.size < loose.size

  obey_all(edit world, [:fetch(big_pot), :point(vec2(100.0, 28.5)), :point(vec2(30.0, 18.5))])
  expect wisps_of(world).sorted_by(wisp => wisp.1)
    == shifted(carried + spared, -70, -10).sorted_by(wisp => wisp.1)
}

test "in a pot that's held and moved while the clock runs, straw settles and passes heat" {
  var world = haybox()
  put(edit world, yam, 120.0, 54.0)
  before = copy world
  obey_all(edit world, [:set_pace(:steady), :fetch(big_pot)])
  for up in 1..=20 {
    world.obey(:point(vec2(50.0, 48.5 - F32(up))))
    world.advance(0.1)
  }

  wisps = wisps_of(world)
  expect wisps.size == wisps_of(before).size and world.camp.hearth.layout.held == [big_pot]
  expect wisps.all(
    ((place, _)) => world.camp.hearth.layout.pieces[big_pot].encloses(place.center())
  )
  expect wisps != shifted(wisps_of(before), 0, -20)
  expect wisps.all(
    ((place, _)) => world.camp.hearth.layout.board.at(place.shifted(spot(0, 1))) != :air
  )
  expect heat_in(world, wisps) != heat_in(before, wisps)
}
