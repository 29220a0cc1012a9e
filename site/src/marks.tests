// Keeping marks, looking back at them and cooking on from one.
import shading { vec2 }
import ./commands { Command }
import ./rules/afternoon { dome }
import ./rules/camp_helpers { Cooking, first_potato, is_same }
import ./rules/recipes { recipe_for }
import ./rules/weather { clock_text }
import ./world { World }
import ./world_helpers {
  cook_on_from, drag, kilojoules_stored, obey_all, play_to_sunset, play_until,
}

test "each mark is the camp on the very tick of its time, however long the frames are" {
  set_time_limit(5m)
  var world = World.watching(:early_front)
  world.obey(:set_pace(:hurried))
  for _ in 0..220 { world.advance(0.23) }
  expect world.camp.has_sun_set() and world.marks.size == 60

  var cooking = Cooking.new(:early_front, recipe_for(:early_front))
  for mark in world.marks {
    expect is_same(mark.camp, cooking.camp)
    for _ in 0..100 { cooking.tick() }
  }
}

test "what's done after the clock has got to a mark isn't in it" {
  var world = World.new(:potatoes)
  for time in ["2:00 pm", "2:05 pm"] {
    play_until(edit world, time)
    arrived = copy world.camp
    for command in [Command.set_pace(:paused), :fetch(world.marks.size), :bend(0.2)] {
      world.obey(command)
    }

    world.advance(1.0)
    expect is_same(world.marks[world.marks.size - 1].camp, arrived)
      and not is_same(world.camp, arrived)
  }
}

test "a fresh start forgets the marks" {
  var world = World.watching(:potatoes)
  play_until(edit world, "2:14 pm")
  expect world.marks.size == 3

  world.obey(each(Command.start(:potatoes), :start(:windy), :watch))
  expect world.marks.size == 1 and is_same(world.marks[0].camp, Camp.new(world.camp.afternoon))
}

// The time that's shown after a command.
fn after(edit world: World, command: Command) -> Text {
  world.obey(command)
  clock_text(world.marks[world.looking_at else return "now"].camp.seconds())
}

test "Z goes back from the latest mark to the first, and X forward to now" {
  var world = World.watching(:potatoes)
  play_until(edit world, each("2:10 pm", "2:14 pm"))
  expect after(edit world, :look_forward) == "now"
  for time in ["2:10 pm", "2:05 pm", "2:00 pm", "2:00 pm"] {
    expect after(edit world, :look_back) == time
  }

  for time in ["2:05 pm", "2:10 pm", "now", "now"] {
    expect after(edit world, :look_forward) == time
  }
}

test "the bar shows the nearest mark that there is, and now for anywhere past the present" {
  var world = World.watching(:potatoes)
  play_until(edit world, "2:14 pm")
  for (tick, time) in [
    (-900, "2:00 pm"),
    (49, "2:00 pm"),
    (51, "2:05 pm"),
    (149, "2:05 pm"),
    (280, "2:10 pm"),
    (281, "now"),
  ] {
    expect after(edit world, :look_near(tick)) == time
  }
}

test "the camper waits for a look after her sunset, and then goes on to the next afternoon" {
  var world = World.watching(:early_front)
  world.advance(200.1)
  world.advance(10.0)
  expect after(edit world, :look_back) == "6:55 pm"
  for _ in 0..60 { world.advance(1.0) }
  expect after(edit world, :escape) == "now"
  for _ in 0..8 { world.advance(1.0) }
  expect world.camp.has_sun_set()

  for _ in 0..2 { world.advance(1.0) }
  expect world.camp.afternoon == :potatoes and world.cook is not none
}

test "a dinner with a look in the middle comes out the same, and the keys keep their potato" {
  set_time_limit(5m)
  var plain = World.new(:potatoes)
  obey_all(edit plain, [:set_pace(:hurried), :reach(vec2(21.0, 44.0))])
  play_until(edit plain, "3:02 pm")
  obey_all(edit plain, [:press_or_release, :nudge(vec2(-50.0, -10.0))])

  var looker = copy plain
  looker.obey(:look_back)
  expect after(edit looker, :look_back) == "2:55 pm"
  drag(edit looker, vec2(56.0, 56.0), vec2(20.0, 70.0))
  obey_all(edit looker, [:press_or_release, :follow(true), :set_pace(:paused), :bend(0.2)])
  looker.advance(10.0)

  // This drag begins on the past, and ends after the return.
  obey_all(edit looker, [:press, :escape, :end_press(each(:lifted, :interrupted))])
  expect looker.pace == :hurried and looker.camp.hearth.layout.held == [first_potato]

  plain.advance(50.0)
  looker.advance(50.0)
  expect looker.camp.has_sun_set() and is_same(looker.camp, plain.camp)
}

test "a drag that began in the present ends when the pointer is lifted, where it was left" {
  var plain = World.new(:potatoes)
  obey_all(edit plain, [:point(vec2(56.0, 56.0)), :press, :point(vec2(56.0, 20.0))])

  var looker = copy plain
  plain.obey(:end_press(:lifted))
  obey_all(edit looker, [:look_back, :point(vec2(20.0, 70.0)), :end_press(:lifted)])
  expect looker.is_looking_back() and looker.player.hand.grip == :empty
  expect is_same(looker.camp, plain.camp)
}

test "a fresh start acts or asks during a look as it would now, and either way the look ends" {
  var world = World.watching(:potatoes)
  is_under_way = each(false, true)
  play_until(edit world, "2:06 pm")
  if is_under_way { world.obey(:follow(true)) }
  obey_all(edit world, [:look_back, each(Command.start(:potatoes), :start(:windy), :watch)])
  expect world.is_asking() == is_under_way
  if not is_under_way {
    expect world.camp.ticks == 0 and not world.is_looking_back()
    return
  }

  for key in [Command.look_back, :look_forward, :escape] {
    expect after(edit world, key) == "2:05 pm"
  }

  answer = each(Command.keep_cooking, :throw_away)
  expect after(edit world, answer) == "now"
  expect world.camp.ticks == if answer == :keep_cooking { 120 } else { 0 }
}

// The times at which the only food was cooked through, burnt and cold.
fn times_said(world: World) -> List<Text> {
  times = times_over(world.marks, world.camp)[0]
  [times.cooked_by, times.burnt_by, times.cold_from].map(time => time.map(time_of) else "never")
}

test "an early front can be cooked on from 3:30 pm without the dome, and then again with it" {
  set_time_limit(5m)
  var world = World.watching(:early_front)
  play_to_sunset(edit world)
  cook_on_from(edit world, "3:30 pm")
  expect not world.is_asking() and not world.is_looking_back() and world.marks.size == 19
  expect world.pace == :paused and world.camp.is_following and world.cook is none

  obey_all(edit world, [:fetch(dome), :point(vec2(50.0, 70.0)), :end_press(:lifted)])
  expect kilojoules_stored(world) == 1866
  play_to_sunset(edit world)
  yam = world.camp.dinner()[0]
  expect (yam.verdict().stars, yam.raw_percent, yam.burnt_percent, yam.celsius) == (2, 0, 4, 35)
  expect times_said(world) == ["4:25 pm", "never", "5:35 pm"]

  cook_on_from(edit world, "3:30 pm")
  expect world.camp.hearth.celsius_of(dome) > 30 and kilojoules_stored(world) == 1958
  play_to_sunset(edit world)
  expect world.camp.dinner().map(it => (it.verdict().stars, it.celsius)) == [(3, 62)]
  expect kilojoules_stored(world) == 655 and times_said(world)[2] == "never"

  untouched = copy world.camp
  cook_on_from(edit world, "2:55 pm")
  play_to_sunset(edit world)
  expect is_same(world.camp, untouched) and world.marks.size == 60
}

test "a potato that the camper was carrying is let go in the air, and her later marks are gone" {
  set_time_limit(5m)
  var world = World.watching(:potatoes)
  play_until(edit world, "4:00 pm")
  expect world.marks[12].camp.hearth.layout.held == [first_potato]
  cook_on_from(edit world, "3:00 pm")
  world.advance(1.0)
  layout = copy world.camp.hearth.layout
  expect layout.held.is_empty() and layout.pieces == world.marks[12].camp.hearth.layout.pieces
  expect (layout.pieces[first_potato].place?.y else 60) < 15

  expect after(edit world, :look_back) == "3:00 pm" and after(edit world, :look_forward) == "now"
  expect after(edit world, :look_near(1300)) == "now"

  var falling = copy world
  play_until(edit falling, "3:02 pm")
  expect (falling.camp.hearth.layout.pieces[first_potato].place?.y else 0) > 30

  world.obey(:start(:potatoes))
  expect world.asked_for == :start(:potatoes)
  obey_all(edit world, [:throw_away, :set_pace(:paused)])
  for _ in 0..3 { expect after(edit world, :look_back) == "2:00 pm" }
}
