// Basting, as it's played on the world. panels/basting.tests has it on the page.
import shading { Vec2, vec2 }
import ./commands { Command }
import ./rules/afternoon { Afternoon, first_food }
import ./rules/camp_helpers { is_same }
import ./rules/log { Entry }
import ./rules/probe
import ./world { World }
import ./world_helpers {
  cook_on_from, drag, kilojoules_stored, obey_all, play_to_sunset, play_until, press_at,
}

// The camper cooks until sunset, and the player cooks on from a mark with Baste in hand.
fn basting_from(afternoon: Afternoon, time: Str) -> World {
  var world = World.watching(afternoon)
  play_to_sunset(edit world)
  cook_on_from(edit world, time)
  world.obey(:choose(:baste))
  world
}

fn reading_at(world: World, point: Vec2) -> Text {
  probe.describe(world.camp.hearth, point) else "nothing"
}

fn hottest_of(world: World) -> Int { Entry.of(world.camp.hearth, first_food).hottest }

test "a burnt potato that's basted is wet again, and just as raw and burnt at sunset" {
  set_time_limit(5m)
  var world = basting_from(:potatoes, "4:40 pm")
  skin = vec2(124.5, 49.5)
  press_at(edit world, vec2(126.0, 55.0))
  expect reading_at(world, skin) == "Potato, 48 °C, burnt, 100% wet"

  play_to_sunset(edit world)
  potato = world.camp.dinner()[0]
  expect (potato.verdict().stars, potato.raw_percent, potato.burnt_percent) == (0, 69, 16)
}

test "three spoonfuls halve a yam's burning, and cooking on gives back those not yet poured" {
  set_time_limit(5m)
  var world = basting_from(:early_front, "2:30 pm")
  driest = vec2(39.5, 50.5)
  expect reading_at(world, driest) == "Yam, 100 °C, 23% cooked, 36% wet"
  press_at(edit world, driest)
  expect reading_at(world, driest) == "Yam, 100 °C, 23% cooked, 100% wet"

  play_until(edit world, "2:35 pm")
  expect hottest_of(world) == 100
  for (time, left) in [("2:35 pm", 1), ("2:40 pm", 0)] {
    play_until(edit world, time)
    world.obey(:set_pace(:paused))
    press_at(edit world, driest)
    expect world.camp.spoonfuls == left
  }

  play_until(edit world, "2:45 pm")
  before = copy world.camp
  press_at(edit world, driest)
  expect before.hearth.can_baste(first_food) and is_same(world.camp, before)

  play_to_sunset(edit world)
  yam = world.camp.dinner()[0]
  expect (yam.verdict().stars, yam.raw_percent, yam.burnt_percent, yam.celsius) == (3, 0, 2, 61)

  cook_on_from(edit world, "2:35 pm")
  expect world.camp.spoonfuls == 2
  cook_on_from(edit world, "2:30 pm")
  world.obey(:throw_away)
  expect world.camp.spoonfuls == 3

  play_until(edit world, "2:35 pm")
  expect hottest_of(world) == 121
  play_to_sunset(edit world)
  expect world.camp.dinner().map(it => (it.burnt_percent, it.celsius)) == [(4, 62)]
  expect kilojoules_stored(world) == 655
}

test "only a press on a food that has lost water pours, and a drag pours on no other" {
  set_time_limit(5m)
  var world = basting_from(:potatoes, "3:35 pm")
  before = copy world.camp
  for (point, label) in [
    (vec2(85.5, 56.5), "Slab"),
    (vec2(78.5, 32.5), "Big pot"),
    (vec2(68.5, 50.5), "Big pot"),  // This touches the left-hand potato's driest cell.
    (before.focus(), "Slab"),
    (before.dish.rims()[0], "nothing"),
    (vec2(30.0, 10.0), "nothing"),
    (vec2(86.5, 44.5), "Potato"),
  ] {
    expect reading_at(world, point).starts_with(label)
    drag(edit world, point, vec2(126.0, 55.0))
    expect is_same(world.camp, before)
  }

  (driest, burnt_skin) = (vec2(68.5, 49.5), vec2(124.5, 49.5))
  expect reading_at(world, driest).ends_with(" 51% wet")
  obey_all(edit world, [:point(vec2(70.0, 44.0)), :press])
  for x in 70..=126 {
    world.obey(:point(vec2(F32(x), 52.0)))
    world.advance(0.02)
  }

  world.obey(:end_press(:lifted))
  expect reading_at(world, driest).ends_with(" 100% wet")
  expect reading_at(world, burnt_skin).ends_with("burnt, dry")
  expect world.camp.spoonfuls == 2 and world.camp.dish == before.dish
  expect world.camp.hearth.layout == before.hearth.layout
}

// The hand and the ring are both on the first potato, which is drying out.
fn potato_under_the_ring() -> World {
  var world = World.watching(:potatoes)
  play_until(edit world, "2:20 pm")
  obey_all(edit world, [:nudge(vec2(-8.0, -6.0)), :point(vec2(14.0, 54.0))])
  expect world.player.hand.within_reach(world.camp) == :focus
  world.obey(:choose(:baste))
  world
}

test "a press that's held while the food goes on drying pours just once" {
  var world = potato_under_the_ring()
  world.obey(:press)
  world.advance(3.0)
  world.obey(:end_press(:lifted))
  expect world.camp.spoonfuls == 2 and world.camp.hearth.can_baste(first_food)
}

test "each G pours, but not during a look or a question, or while it lets go of something" {
  var world = potato_under_the_ring()
  obey_all(edit world, [:look_back, :press_or_release, :press, :end_press(:lifted), :escape])
  obey_all(edit world, [:watch, :press_or_release, :press, :end_press(:lifted), :keep_cooking])
  obey_all(edit world, [:fetch(first_food), :press, :press_or_release])
  expect world.camp.spoonfuls == 3 and world.player.hand.grip == :empty

  for left in [2, 1, 0, 0] {
    world.obey(:press_or_release)
    expect world.camp.spoonfuls == left
    world.advance(1.0)
  }
}

test "a press with Baste takes over from the camper, whether or not it pours" {
  var world = World.watching(:potatoes)
  play_until(edit world, "2:20 pm")
  obey_all(edit world, [:choose(:baste), :point(vec2(14.0, 54.0))])
  expect world.cook is not none

  (point, left) = each((vec2(14.0, 54.0), 2), (vec2(30.0, 10.0), 3))
  obey_all(edit world, [:point(point), each(Command.press, :press_or_release), :watch])
  expect world.cook is none and world.is_asking() and world.camp.spoonfuls == left
}

test "a splash comes only of a spoonful, ends even in a pause, and is never cooked on from" {
  var world = potato_under_the_ring()
  press_at(edit world, vec2(70.0, 44.0))
  expect world.splashes.is_empty()

  world.obey(:set_pace(each(:paused, :hurried)))
  press_at(edit world, vec2(14.0, 54.0))
  world.advance(0.85)
  expect world.splashes.size == 1

  var later = copy world
  later.advance(0.1)
  obey_all(edit world, [:look_back, :cook_on, :throw_away])
  expect later.splashes.is_empty() and world.splashes.is_empty()
}
