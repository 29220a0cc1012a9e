// What puts gear back in the pack, as it's played on the world. panels/pack.tests has it on the
// page.
import shading { vec2 }
import ./commands { Command, PressEnd }
import ./rules/afternoon { big_pot, slab }
import ./world { World }
import ./world_helpers { cook_on_from, drag, kilojoules_stored, obey_all, play_for, play_until }

test "taking over doesn't pack what the camper has carried below the ground" {
  var world = World.watching(:patchy)
  while (world.cook?.hand.at.y else 0.0) <= 65.0 { world.advance(0.02) }
  expect world.camp.hearth.layout.held == [slab]

  world.obey(each(Command.fetch(big_pot), :press, :follow(true)))
  expect world.cook is none and world.camp.hearth.layout.pieces[slab].place is not none
}

test "a hot slab that's packed and fetched again during a pause has lost its heat" {
  var world = World.new(:potatoes)
  play_for(edit world, 10)
  world.obey(:set_pace(:paused))
  expect world.camp.hearth.celsius_of(slab) > 40

  drag(edit world, vec2(66.0, 56.0), vec2(66.0, 75.0))
  world.obey(:fetch(slab))
  expect world.camp.hearth.celsius_of(slab) == 20
}

test "a drag that ends below the ground during a look or a question packs, unless it's interrupted" {
  var world = World.new(:potatoes)
  obey_all(edit world, [:point(vec2(68.0, 56.0)), :press, :point(vec2(68.0, 70.0))])
  how = each(PressEnd.all)
  obey_all(edit world, [each(Command.look_back, :watch), :end_press(how)])
  expect world.player.hand.grip == :empty
  expect (world.camp.hearth.layout.pieces[slab].place is none) == (how == :lifted)
}

test "a drag that goes back up during a look or a question packs nothing" {
  var world = World.new(:potatoes)
  obey_all(edit world, [:point(vec2(68.0, 56.0)), :press, :point(vec2(68.0, 70.0))])
  obey_all(edit world, [each(Command.look_back, :watch), :point(vec2(68.0, 20.0))])
  if each(false, true) { obey_all(edit world, [:keep_cooking, :back_to_now]) }
  world.obey(:end_press(:lifted))
  expect world.player.hand.grip == :empty
    and world.camp.hearth.layout.pieces[slab].place is not none
}

test "gear that was held below the ground isn't packed, and the hand keeps only its tool" {
  var world = World.new(:potatoes)
  obey_all(edit world, [:fetch(slab), :point(vec2(56.0, 70.0))])
  play_until(edit world, "2:06 pm")
  if each(false, true) { world.obey(:end_press(:lifted)) }
  world.obey(:choose(:rake))
  cook_on_from(edit world, "2:05 pm")
  obey_all(edit world, [:throw_away, :end_press(:lifted)])
  expect world.camp.hearth.heat == world.marks[1].camp.hearth.heat
  expect world.camp.hearth.layout.pieces[slab].place is not none
  expect world.player.hand.grip == :empty and world.player.hand.tool == :rake
}

test "a pot that's let go by Escape below the ground keeps its potatoes and its heat" {
  set_time_limit(5m)
  var world = World.watching(:potatoes)
  play_until(edit world, "4:15 pm")
  cook_on_from(edit world, "4:15 pm")
  obey_all(edit world, [:fetch(big_pot), :point(vec2(30.0, 72.0)), :escape])
  pieces = world.camp.hearth.layout.pieces
  expect pieces.count(piece => pieces[big_pot].holds(piece)) == 2
    and kilojoules_stored(world) == 2860
}
