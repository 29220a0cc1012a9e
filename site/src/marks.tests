import ./rules/cook { Cook }
import ./rules/recipes { recipe_for }
import ./rules/weather { clock_text }
import ./world { Command, World }

// Plays on until the watch says this, a tick at a time.
pub fn play_until(edit world: World, time: Str) {
  if world.pace == :paused { world.obey(:set_pace(:steady)) }
  while clock_text(world.camp.seconds()) != time { world.advance(0.008) }
}

// A camp has no `==`, because of its rays. They're only kept to be looked at.
pub fn is_same(camp: Camp, other: Camp) -> Bool {
  (camp.afternoon, camp.ticks, camp.is_following)
      == (other.afternoon, other.ticks, other.is_following)
    and camp.hearth == other.hearth
    and camp.dish == other.dish
}

test "each mark is the camp on the very tick of its time, however long the frames are" {
  set_time_limit(5m)
  var world = World.watching(:early_front)
  world.obey(:set_pace(:hurried))
  for _ in 0..220 { world.advance(0.23) }
  expect world.camp.has_sun_set() and world.marks.size == 60

  var camp = Camp.new(:early_front), cook = Cook.new(recipe_for(:early_front))
  for mark in world.marks {
    expect is_same(mark.camp, camp)
    for _ in 0..100 {
      cook.tick(edit camp)
      camp.tick()
    }
  }
}

test "what's done after the clock has got to a mark isn't in it" {
  var world = World.new(:potatoes)
  for time in ["2:00 pm", "2:05 pm"] {
    play_until(edit world, time)
    arrived = copy world.camp
    for command in [Command.set_pace(:paused), :fetch(world.marks.size), :bend(0.2)] {
      world.obey(command)
    }

    world.advance(1.0)
    expect is_same(world.marks[world.marks.size - 1].camp, arrived)
      and not is_same(world.camp, arrived)
  }
}

test "a fresh start forgets the marks" {
  var world = World.watching(:potatoes)
  play_until(edit world, "2:14 pm")
  expect world.marks.size == 3

  world.obey(each(Command.start(:potatoes), :start(:windy), :watch))
  expect world.marks.size == 1 and is_same(world.marks[0].camp, Camp.new(world.camp.afternoon))
}
