// Helpers for the tests that play the world by its commands, with no page.
import shading { Vec2 }
import ./commands { Command }
import ./marks { ticks_per_mark }
import ./rules/account { Account }
import ./rules/weather { clock_text }
import ./world { World }

pub fn obey_all(edit world: World, commands: [Command]) {
  for command in commands { world.obey(command) }
}

pub fn press_at(edit world: World, point: Vec2) {
  obey_all(edit world, [:point(point), :press, :end_press(:lifted)])
}

pub fn drag(edit world: World, from: Vec2, to: Vec2) {
  obey_all(edit world, [:point(from), :press, :point(to), :end_press(:lifted)])
}

pub fn play_for(edit world: World, seconds: Int) {
  for _ in 0..seconds * 4 { world.advance(0.25) }
}

// Plays on until the watch says this, a tick at a time.
pub fn play_until(edit world: World, time: Str) {
  if world.pace == :paused { world.obey(:set_pace(:steady)) }
  while clock_text(world.camp.seconds()) != time { world.advance(0.008) }
}

pub fn play_to_sunset(edit world: World) {
  world.obey(:set_pace(:steady))
  world.advance(200.1 - world.camp.seconds())
}

pub fn cook_on_from(edit world: World, time: Str) {
  mark = world.marks.find_where(it => clock_text(it.camp.seconds()) == time) else panic("no mark")
  obey_all(edit world, [:look_near(mark * ticks_per_mark), :cook_on])
}

pub fn kilojoules_stored(world: World) -> Int {
  Account.of(world.camp.hearth.heat).stored() / 1_000_000
}
