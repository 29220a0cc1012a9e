// The world as a whole, much of it under random play.
import shading { vec2 }
import ./report { Report }
import ./rules/afternoon { big_pot, slab }
import ./rules/board { columns, rows, spot }
import ./rules/camp_helpers { first_potato, is_same }
import ./rules/hand { Tool }
import ./rules/hearth { Hearth }
import ./rules/straw
import ./world_helpers { drag, obey_all, play_for }

// Each piece that's out is on the board just where it says it is, the rest of the board is air or
// straw, no cell is in two places, and only what's on the board has any heat.
fn expect_in_order(hearth: Hearth) {
  board = hearth.layout.board
  var places = List.filled(hearth.heat.cells.size, 0), solid = 0
  for y in 0..rows {
    for x in 0..columns {
      if board.at(spot(x, y)).cell() is some(id) { places[id] += 1 }
      if board.at(spot(x, y)) is :solid(_) { solid += 1 }
    }
  }

  for piece in hearth.layout.pieces {
    expect piece.place is not none or not piece.kind.is_food()
    corner = piece.place else continue
    expect piece.parts.all(part => board.at(corner.shifted(part.offset)) == :solid(part.cell))
    solid -= piece.parts.size
  }

  expect solid == 0
  expect every id, count in places {
    count == 1 or (count == 0 and hearth.heat.cells[id].heat == 0)
  }
}

// How many cells don't rest on the ground, either by themselves or through what's under them.
fn count_hanging(hearth: Hearth) -> Int {
  board = hearth.layout.board
  var grounded = Set<Size>()
  loop {
    var hanging = 0, known = grounded.size
    board.each_cell((place, id) => {
      if grounded.has(id) { return }
      under = board.at(place.shifted(spot(0, 1)))
      if under == :ground or (under.cell() is some(support) and grounded.has(support)) {
        _ = grounded.add(id)
        for piece in hearth.layout.pieces {
          if not piece.parts.any(part => part.cell == id) { continue }
          for part in piece.parts { _ = grounded.add(part.cell) }
        }
      } else {
        hanging += 1
      }
    })

    if grounded.size == known { return hanging }
  }
}

// Points are anywhere on the board or a little beyond it, and mostly low down where things are.
type Deed =
  | sweep(Tool, x: u8, y: u8, across: i8)
  | hold(piece: u8, x: u8, y: u8)
  | release
  | bend(i8)
  | pace(Pace)
  | wait

type Deeds = List<Deed> where it.size <= 12

fn point_at(x: u8, y: u8) -> Vec2 {
  vec2(F32((Int(x) + 60) % 156 - 10), F32(70 - (Int(y) + 15) % 80))
}

fn commands_for(deed: Deed, piece_count: Int) -> List<Command> {
  match deed {
    :sweep(tool, x, y, across) => [
      :end_press(:lifted),
      :choose(tool),
      :point(point_at(x, y)),
      :press,
      :point(point_at(x, y) + vec2(F32(across), 0.0)),
    ]
    :hold(piece, x, y) => [:fetch(Int(piece) % piece_count), :point(point_at(x, y))]
    :release => [:end_press(:lifted)]
    :bend(pull) => [:bend(F32(pull) * 0.1)]
    :pace(pace) => [:set_pace(pace)]
    :wait => []
  }
}

fn expect_order_throughout(deeds: [Deed], head_start: u8) {
  var world = World.watching(:potatoes)
  world.advance(F32(head_start % 8) * 0.25)
  for deed in deeds {
    obey_all(edit world, commands_for(deed, world.camp.hearth.layout.pieces.size))
    expect_in_order(world.camp.hearth)
    world.advance(0.1)
    expect_in_order(world.camp.hearth)
  }

  obey_all(edit world, [:follow(false), :end_press(:lifted)])
  var hearth = world.camp.hearth
  for _ in 0..200 { _ = hearth.settle() }
  expect not hearth.is_disturbed and hearth.layout.held.is_empty()
  expect_in_order(hearth)
  expect count_hanging(hearth) == 0
}

test "whatever a player does, even as the camper works, nothing overlaps and it all comes to rest" (
  deeds: Deeds,
  head_start: u8,
) {
  set_time_limit(5m)
  expect_order_throughout(deeds, head_start)
}

test "a pot doesn't hang by a potato that's lying on the straw inside it" {
  expect_order_throughout(
    [:sweep(:straw, 0, 0, 0), :release, :sweep(:straw, 0, 9, 2), :hold(0, 0, 0), :hold(3, 0, 0)],
    5,
  )
}

test "the keys can do whatever a drag on the board does" (tool: Tool, path: [(u8, u8); 2]) {
  set_time_limit(5m)
  var by_pointer = World.watching(:potatoes)
  by_pointer.obey(:choose(tool))

  var by_keys = copy by_pointer
  for (x, y) in path {
    goal = vec2(F32(Int(x) % columns), F32(66 - Int(y) % 67))
    while by_keys.player.hand.at != goal {
      way = goal - by_keys.player.hand.at
      step = if way.x != 0.0 {
        vec2(way.x / way.x.abs(), 0.0)
      } else {
        vec2(0.0, way.y / way.y.abs())
      }

      by_pointer.obey(:point(by_pointer.player.hand.at + step))
      by_keys.obey(:reach(step))
    }

    by_pointer.obey(
      if by_pointer.player.hand.grip == :empty { :press } else { :end_press(:lifted) }
    )
    by_keys.obey(:press_or_release)
    by_pointer.advance(0.1)
    by_keys.advance(0.1)
    expect by_keys.camp.hearth == by_pointer.camp.hearth
      and by_keys.camp.dish == by_pointer.camp.dish
    expect by_keys.cook is none
  }
}

// The ways in which the hand and the pointer could come apart.
type Detour = look | question | fresh_start | cook_on | fetch | keys

type Detours = List<(Detour, u8, u8)> where it.size <= 4

fn commands_around(detour: Detour, move: Command) -> List<Command> {
  match detour {
    :look => [:look_back, move, :escape]
    :question => [:bend(0.0), :watch, move, :keep_cooking]
    :fresh_start => [move, :start(:potatoes), :throw_away]
    :cook_on => [:look_back, move, :cook_on, :throw_away]
    :fetch => [move, :fetch(slab), :escape]
    :keys => [move, :reach(vec2(1.0, 0.0))]
  }
}

test "whatever came before, G does what a press does on the cell that's being read" (
  tool: Tool,
  detours: Detours,
) {
  set_time_limit(5m)
  var by_key = World.new(:potatoes)
  for (detour, x, y) in detours {
    obey_all(edit by_key, commands_around(detour, :point(point_at(x, y))))
  }

  by_key.obey(:choose(tool))
  at = by_key.player.pointing()?.at else return

  var by_pointer = copy by_key
  by_pointer.obey(:point(at))
  window = vec2(832.0, 504.0)
  expect Report.of(by_key, window).within_reach == Report.of(by_pointer, window).within_reach

  by_pointer.obey(:press)
  by_key.obey(:press_or_release)
  expect is_same(by_key.camp, by_pointer.camp)
    and by_key.player.hand.grip == by_pointer.player.hand.grip
}

test "after a look, Shift and an arrow move the hand on from the cell that's being read" {
  var world = World.new(:potatoes)
  obey_all(edit world, [:point(vec2(120.0, 50.0)), :look_back, :point(vec2(20.0, 30.0)), :escape])
  world.obey(:reach(vec2(1.0, 0.0)))
  expect world.player.pointing()?.at == vec2(21.0, 30.0)
}

test "the camper lets go of what she's carrying when the player takes over, and it falls" {
  var world = World.watching(:potatoes)
  while world.camp.hearth.layout.pieces[slab].place?.y != 10 { world.advance(0.02) }
  world.obey(:point(vec2(30.0, 0.0)))
  expect world.cook is not none and world.camp.hearth.layout.held == [slab]

  world.obey(each(Command.press, :nudge(vec2(2.0, 0.0)), :bend(0.2), :follow(true)))
  play_for(edit world, 2)
  expect world.cook is none and world.camp.hearth.layout.pieces[slab].place?.y == 52
}

test "a hand that's held still goes on strewing" {
  var world = World.new(:potatoes)
  obey_all(edit world, [:choose(:straw), :point(vec2(20.0, 10.0)), :press])
  handful = straw.strewn(world.camp.hearth.layout.board).size
  play_for(edit world, 1)
  expect straw.strewn(world.camp.hearth.layout.board).size > 4 * handful > 0
}

test "G goes on strewing after a look, until Escape stops it" {
  var world = World.new(:potatoes)
  obey_all(edit world, [:choose(:straw), :point(vec2(20.0, 10.0)), :press_or_release, :look_back])
  for is_strewing in [true, false] {
    world.obey(:escape)
    before = straw.strewn(world.camp.hearth.layout.board).size
    play_for(edit world, 1)
    expect (straw.strewn(world.camp.hearth.layout.board).size > before) == is_strewing
  }
}

test "while the clock is paused no heat moves, but the beam shows what's now in its way" {
  var world = World.new(:potatoes)
  play_for(edit world, 2)
  world.obey(:set_pace(:paused))
  before = copy world.camp.hearth.heat
  world.obey(:fetch(big_pot))
  drag(edit world, vec2(68.0, 10.0), vec2(22.0, 42.0))
  play_for(edit world, 2)

  heat = world.camp.hearth.heat
  expect heat == before
    and world.camp.dish_rays.all(ray => heat.cells[ray.path[0]].material == :iron)
}

test "the afternoon goes the same way at any pace or frame rate" {
  var steady = World.watching(:potatoes), other = World.watching(:potatoes)
  (pace, frame) = each((Pace.steady, F32(0.015625)), (Pace.hurried, F32(0.25)))
  other.obey(:set_pace(pace))
  steady.advance(16.01)
  other.advance(0.01 / pace.speed)
  while other.camp.seconds() < 16.0 { other.advance(frame) }
  expect other.camp.hearth.heat == steady.camp.hearth.heat
}

test "whatever a player does, extra frames and pauses change nothing in the camp" (deeds: Deeds) {
  set_time_limit(5m)
  var plain = World.watching(:potatoes)
  plain.advance(tick_seconds / 2.0)  // No rounding can now gain or lose a tick.

  var jerky = copy plain
  for deed in deeds {
    for command in commands_for(deed, plain.camp.hearth.layout.pieces.size) {
      plain.obey(command)
      jerky.obey(command)
    }

    plain.advance(4.0 * tick_seconds)
    for _ in 0..4 {
      jerky.advance(tick_seconds)
      jerky.obey(:set_pace(:paused))
      jerky.advance(0.25)
      jerky.obey(:set_pace(plain.pace))
    }

    expect jerky.camp.hearth == plain.camp.hearth and jerky.camp.dish == plain.camp.dish
  }
}

test "a potato that's held in the beam gets the same heat at any frame rate" {
  var slow = World.new(:potatoes)
  obey_all(edit slow, [:fetch(first_potato), :point(vec2(40.0, 46.0))])

  var fast = copy slow
  slow.advance(2.01)
  fast.advance(0.01)
  for _ in 0..128 { fast.advance(0.015625) }
  expect fast.camp.seconds() == slow.camp.seconds()
  expect fast.camp.hearth.heat.absorbed == slow.camp.hearth.heat.absorbed
}

test "after sunset the dinner can't be touched, and starting again starts cold" {
  var world = World.new(:early_front)
  world.advance(201.0)
  at_sunset = copy world.camp.hearth
  drag(edit world, vec2(89.0, 55.0), vec2(20.0, 20.0))
  world.obey(:fetch(big_pot))
  play_for(edit world, 30)
  expect world.camp.hearth == at_sunset

  world.obey(each(Command.start(:early_front), :watch))
  expect world.camp.seconds() == 0.0 and world.camp.hearth.heat.absorbed == 0
}

test "each act on the camp puts a dinner under way, and nothing else does" {
  acts: List<Command> = [
    :press,
    :press_or_release,
    :nudge(vec2(2.0, 0.0)),
    :bend(0.2),
    :fetch(big_pot),
    :follow(true),
  ]
  others: List<Command> = [
    :point(vec2(89.0, 55.0)),
    :leave,
    :reach(vec2(1.0, 0.0)),
    :end_press(:lifted),
    :end_press(:interrupted),
    :escape,
    :choose(:straw),
    :choose(:baste),
    :set_pace(:hurried),
    :look_back,
    :look_forward,
    :look_near(0),
    :back_to_now,
    :cook_on,
    :keep_cooking,
    :throw_away,
  ]

  var world = World.watching(:potatoes)
  if each(false, true) { world.obey(:start(:potatoes)) }
  world.advance(0.1)
  command = each(acts + others)
  world.obey(command)
  world.obey(each(Command.start(:potatoes), :start(:windy), :watch))
  expect world.is_asking() == acts.has(command)
    and world.is_asking() == (world.camp.seconds() > 0.0)
}

test "whatever a player does, being asked changes nothing" (deeds: Deeds) {
  set_time_limit(5m)
  var plain = World.watching(:potatoes)
  plain.obey(:follow(true))

  var asked = copy plain
  for deed in deeds {
    commands = commands_for(deed, plain.camp.hearth.layout.pieces.size)
    asked.obey(:watch)
    for command in commands {
      if command != :end_press(:lifted) { asked.obey(command) }
    }

    asked.advance(0.25)
    asked.obey(:keep_cooking)
    for command in commands {
      plain.obey(command)
      asked.obey(command)
    }

    plain.advance(0.05)
    asked.advance(0.05)
    expect asked.camp.hearth == plain.camp.hearth and asked.camp.dish == plain.camp.dish
    expect asked.player.hand.grip == plain.player.hand.grip and asked.pace == plain.pace
  }
}

test "whatever a player does, and tries to do to the past, looking back changes nothing" (
  deeds: Deeds,
  way_back: u8,
) {
  set_time_limit(5m)
  var plain = World.watching(:potatoes)
  plain.advance(3.2)  // The next mark comes in the middle of the deeds.

  var looker = copy plain
  for deed in deeds {
    commands = commands_for(deed, plain.camp.hearth.layout.pieces.size)
    looker.obey(:look_back)
    for command in commands + [:press_or_release, :nudge(vec2(2.0, 0.0)), :follow(true)] {
      if command != :end_press(:lifted) { looker.obey(command) }
    }

    drag(edit looker, vec2(89.0, 55.0), vec2(20.0, 70.0))
    looker.advance(0.25)
    looker.obey([Command.escape, :back_to_now, :look_forward, :look_near(6000)][Int(way_back) % 4])
    for command in commands {
      plain.obey(command)
      looker.obey(command)
    }

    plain.advance(0.05)
    looker.advance(0.05)
    expect looker.camp.hearth == plain.camp.hearth and looker.camp.dish == plain.camp.dish
    expect (looker.player.hand, looker.player.is_keyed)
      == (plain.player.hand, plain.player.is_keyed)
    expect (looker.cook, looker.pace) == (plain.cook, plain.pace)
  }
}

test "whatever a player did after a mark, doing it again from there cooks the same dinner" (
  before: Deeds,
  after: Deeds,
) {
  set_time_limit(5m)
  var first = World.new(:potatoes)
  first.advance(2.0 + tick_seconds / 2.0)
  play(edit first, before)
  first.obey(:end_press(:lifted))
  while first.marks.size < 2 { first.advance(tick_seconds) }

  // Cooking on leaves the hand where it is, and with the tool that it has.
  after_mark: List<Deed> = [:sweep(:rake, 0, 99, 0), :release] + after
  var again = copy first
  play(edit first, after_mark)
  play(edit again, before)
  obey_all(edit again, [:look_near(100), :cook_on, :throw_away, :set_pace(:steady)])

  expect again.camp.ticks == 100 and again.camp.hearth.layout.held.is_empty()
  expect_in_order(again.camp.hearth)
  again.advance(tick_seconds / 2.0)
  play(edit again, after_mark)
  expect again.camp.hearth == first.camp.hearth and again.camp.dish == first.camp.dish
}

// Each deed takes two ticks, whatever the pace.
fn play(edit world: World, deeds: [Deed]) {
  for deed in deeds {
    obey_all(edit world, commands_for(deed, world.camp.hearth.layout.pieces.size))
    world.obey(:set_pace(:steady))
    world.advance(2.0 * tick_seconds)
  }
}
