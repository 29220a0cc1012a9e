import ./afternoon { big_pot }
import ./board { spot }
import ./camp_helpers { first_potato, run_until }
import ./contacts { Contacts }
import ./straw

// A potato sits alone, with its near side at (42, 54).
fn potato_in_the_beam(is_following: Bool) -> Camp {
  var camp = Camp.new(:potatoes)
  camp.hearth.pack(slab)
  camp.hearth.put(first_potato, vec2(50.0, 60.0))
  camp.aim(vec2(50.0, 55.0))
  camp.set_following(is_following)
  camp
}

test "a tight focus chars a potato, and leaves its heart raw" {
  var camp = potato_in_the_beam(true)
  run_until(edit camp, 60.0)
  expect camp.dinner()[0].verdict() == :charred_and_raw

  heart = camp.hearth.layout.board.at(spot(51, 55)).cell() else panic("the potato has moved")
  skin = camp.hearth.layout.board.at(spot(43, 53)).cell() else panic("the potato has moved")
  expect camp.hearth.doneness[heart].is_raw() and camp.hearth.heat.cells[heart].water > 0
  expect camp.hearth.doneness[skin].is_burnt() and camp.hearth.heat.cells[skin].water == 0
}

test "the light wanders off a potato unless the dish follows the sun" {
  var followed = potato_in_the_beam(true), left_alone = potato_in_the_beam(false)
  run_until(edit followed, 60.0)
  run_until(edit left_alone, 60.0)
  expect (followed.focus() - vec2(50.0, 55.0)).length() < 0.1 and left_alone.focus().y < 40.0
  expect followed.dinner()[0].celsius > left_alone.dinner()[0].celsius + 40
}

test "no sunlight is caught once the clouds have come, and time stops at sunset" {
  var camp = potato_in_the_beam(true)
  run_until(edit camp, camp.weather.clouds_arrive + 0.2)
  caught = camp.hearth.heat.absorbed
  run_until(edit camp, 200.0)
  expect camp.hearth.heat.absorbed == caught and camp.has_sun_set()

  at_sunset = copy camp.hearth.heat
  camp.tick()
  expect camp.hearth.heat == at_sunset
}

test "food that's only left out in the sun is raw at sunset" {
  var camp = Camp.new(each(:potatoes, :patchy, :windy, :early_front))
  run_until(edit camp, 200.0)
  expect camp.dinner().map(serving => serving.kind) == camp.afternoon.menu()
  expect camp.dinner().all(serving => serving.verdict() == :raw)
}

test "straw at the focus smoulders away, and is never left on the board at 450 °C" {
  var camp = Camp.new(:potatoes)
  for x in 14..=30 by 4 { camp.strew(vec2(F32(x), 55.0)) }
  camp.aim(vec2(20.0, 54.0))

  var burned = 0
  for _ in 0..90 {
    camp.tick()
    burned += camp.hearth.embers.size
    wisps = straw.strewn(camp.hearth.layout.board)
    expect (wisps.map(((_, id)) => camp.hearth.heat.cells[id].celsius()).max() else 20) < 450
  }

  expect burned > 10
}

// What the cells would absorb in a tick, going by rays that are followed afresh.
fn light_caught(camp: Camp, sun: Sun) -> Int {
  (board, heat) = (camp.hearth.layout.board, camp.hearth.heat)
  (light.from_dish(camp.dish, sun, board, heat) + light.from_sky(sun, board)).sum(ray => {
    struck = ray.path.map(id => heat.cells[id].material).first_where(it => it != :glass)
    Int(ray.energy) * (struck?.darkness else 0) / 100
  })
}

type Falling = pot | straw | potato

test "on the very tick that anything moves, the light lands on what's in its way now" {
  var camp = potato_in_the_beam(false)
  for _ in 0..each(6, 7, 8) { camp.tick() }

  match each(Falling.all) {
    :pot => camp.hearth.put(big_pot, vec2(50.0, 10.0))
    :straw => camp.strew(vec2(38.0, 30.0))
    :potato => camp.hearth.put(first_potato, vec2(15.0, 10.0))
  }

  // It's falling for all of these ticks.
  for _ in 0..10 {
    (sun, before) = (camp.sun(), copy camp.hearth.heat.absorbed)
    camp.tick()
    expect camp.hearth.heat.absorbed - before == light_caught(camp, sun)
  }
}

test "each tick's light comes from where the sun and the dish are on that tick" (
  aims: [(u8, u8)?; 8],
) {
  var camp = potato_in_the_beam(each(false, true))
  for aim in aims {
    if aim is some((x, y)) { camp.aim(vec2(F32(x) * 0.5, 60.0 - F32(y) * 0.25)) }

    (sun, before) = (camp.sun(), copy camp.hearth.heat.absorbed)
    camp.tick()
    expect camp.hearth.heat.absorbed - before == light_caught(camp, sun)
  }
}

test "the light follows the dish from the very next tick, though nothing else has moved" {
  var camp = potato_in_the_beam(false)
  for _ in 0..each(6, 7, 8) { camp.tick() }

  camp.aim(vec2(50.0, 5.0))
  for _ in 0..3 {
    camp.tick()
    expect camp.dish_rays.size == 56 and camp.dish_rays.all(ray => ray.path.is_empty())
  }
}

test "a tick shines each ray once, and then passes heat once, in the afternoon's wind" {
  var camp = Camp.new(:windy)
  for _ in 0..40 {
    var by_hand = copy camp.hearth
    camp.tick()
    _ = by_hand.settle()
    for ray in camp.dish_rays + camp.sky_rays { by_hand.shine(ray.path, ray.energy) }
    by_hand.simmer()
    by_hand.smoulder()
    expect camp.hearth == by_hand
  }

  camp.strew(vec2(10.0, 10.0))
  _ = camp.hearth.settle()
  expect camp.hearth.contacts == Contacts.survey(camp.hearth.layout.board, camp.hearth.heat, 90)
}

test "the camper keeps the light where she finds it, or where it's bent to, until the clouds come" {
  var camp = Camp.new(:early_front)
  run_until(edit camp, 20.0)
  camp.set_following(true)
  if each(false, true) { camp.pull_rims(1.0) }

  found = camp.focus()
  run_until(edit camp, 59.0)
  expect (camp.focus() - found).length() < 0.1 and (found - first_target).length() > 5.0

  run_until(edit camp, 60.0)
  left = copy camp.dish
  run_until(edit camp, 65.0)
  expect camp.dish == left
}

test "basting a potato in the beam cools its crust as steam, and it's as burnt as it was" {
  var camp = potato_in_the_beam(true)
  run_until(edit camp, 40.0)
  before = copy camp.hearth
  camp.baste(first_potato)

  var steam = 0
  parts = camp.hearth.layout.pieces[first_potato].parts
  for id, cell in camp.hearth.heat.cells {
    was = before.heat.cells[id]
    if not parts.any(part => part.cell == id) {
      expect cell == was
      continue
    }

    expect cell.celsius()
      == if was.celsius() > 350 { was.celsius() - 250 } else { min(was.celsius(), 100) }
    expect cell.water == 9_000_000 - (was.heat - cell.heat)
    steam += was.heat - cell.heat
  }

  expect steam > 0 and camp.hearth.heat.lost_as_steam == before.heat.lost_as_steam + steam
  expect camp.dinner()[0].burnt_percent > 6 and camp.hearth.doneness == before.doneness
  expect camp.spoonfuls == 2 and camp.hearth.layout == before.layout
}

test "nothing is poured on gear, on a food that has lost no water, or after the third spoonful" {
  var camp = potato_in_the_beam(true)
  for left in [2, 1, 0, 0] {
    run_until(edit camp, camp.seconds() + 10.0)
    (before, had) = (copy camp.hearth, copy camp.spoonfuls)
    for id in camp.hearth.layout.ids() {
      if id != first_potato { camp.baste(id) }
    }

    expect camp.hearth == before and camp.spoonfuls == had and before.can_baste(first_potato)
    camp.baste(first_potato)
    expect camp.spoonfuls == left and (camp.hearth == before) == (had == 0)
  }
}

// What a player might do, at a point anywhere in the picture.
type Deed = put(u8) | pack(u8) | baste(u8) | strew | rake | aim | pull_rims

test "whatever a player does, the account balances, and no wet cell passes boiling" (
  deeds: List<(Deed, u8, u8)>,
) {
  var camp = Camp.new(:potatoes)
  piece_count = camp.hearth.layout.pieces.size
  for (deed, x, y) in deeds {
    point = vec2(F32(x) * 0.8 - 60.0, F32(y) * 0.5 - 40.0)
    match deed {
      :put(id) => camp.hearth.put(Int(id) % piece_count, point)
      :pack(id) => camp.hearth.pack(Int(id) % piece_count)
      :baste(id) => camp.baste(Int(id) % piece_count)
      :strew => camp.hearth.strew(point)
      :rake => camp.hearth.rake(point)
      :aim => camp.aim(point)
      :pull_rims => camp.pull_rims(point.x * 0.1)
    }

    for _ in 0..5 { camp.tick() }
  }

  heat = camp.hearth.heat
  lost = heat.lost_to_air + heat.lost_to_ground + heat.lost_as_steam
  expect heat.absorbed == heat.cells.sum(cell => cell.heat) + lost
  expect heat.cells.all(cell => cell.water == 0 or cell.celsius() <= 100)
}
