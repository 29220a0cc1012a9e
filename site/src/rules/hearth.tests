import shading { vec2 }

fn run_for(edit hearth: Hearth, seconds: Int) {
  for _ in 0..seconds * ticks_per_second {
    _ = hearth.settle()
    hearth.simmer()
    hearth.smoulder()
  }
}

// Warms every cell of a piece by the same amount, as no real ray could.
fn warm_evenly(edit hearth: Hearth, id: PieceId, degrees: Int) {
  piece = copy hearth.layout.pieces[id]
  material = piece.kind.material
  energy = u32(degrees * 1000 * material.capacity * 100 / material.darkness)
  for part in piece.parts { hearth.shine([part.cell], energy) }
}

fn bury(edit hearth: Hearth, from_x: Int, to_x: Int) {
  for _ in 0..3 {
    for x in from_x..=to_x by 6 {
      hearth.strew(vec2(F32(x), 20.0))
      while hearth.settle() {}
    }
  }
}

// The pieces are a slab, a potato and a dome, and only the slab is out.
fn with_slab(wind: Percent = 0) -> Hearth {
  var hearth = Hearth.new([:slab, :potato, :dome], wind)
  hearth.put(0, vec2(60.0, 56.0))
  hearth
}

fn slab_celsius_after_a_minute(take hearth: Hearth) -> Int {
  warm_evenly(edit hearth, 0, 200)
  run_for(edit hearth, 60)
  hearth.celsius_of(0)
}

test "a stone keeps its heat longest under straw, then under glass, and least in the wind" {
  var buried = with_slab(), domed = with_slab()
  bury(edit buried, 38, 82)
  domed.put(2, vec2(60.0, 50.0))

  expect slab_celsius_after_a_minute(buried) > slab_celsius_after_a_minute(domed) + 10
  expect slab_celsius_after_a_minute(domed) > slab_celsius_after_a_minute(with_slab()) + 10
  expect slab_celsius_after_a_minute(with_slab()) > slab_celsius_after_a_minute(with_slab(80)) + 10
}

test "a dome keeps out the wind" {
  var calm = with_slab(), windy = with_slab(100)
  calm.put(2, vec2(60.0, 50.0))
  windy.put(2, vec2(60.0, 50.0))
  expect slab_celsius_after_a_minute(calm) - slab_celsius_after_a_minute(windy) < 8
}

fn raw_cells_after_resting(is_buried: Bool) -> Int {
  var hearth = with_slab()
  hearth.put(1, vec2(60.0, 46.0))
  if is_buried { bury(edit hearth, 38, 82) }
  warm_evenly(edit hearth, 0, 320)
  run_for(edit hearth, 150)
  hearth.layout.pieces[1].parts.count(part => hearth.doneness[part.cell].is_raw())
}

test "with no sun at all, a hot stone under straw cooks a potato that it couldn't in the open" {
  expect raw_cells_after_resting(true) == 0
  expect raw_cells_after_resting(false) > 20
}

// How much of the heat given to a piece's first cell is still in that cell a second later.
fn percent_left_in_place(kind: Kind) -> Int {
  var hearth = Hearth.new([kind])
  hearth.put(0, vec2(60.0, 60.0))
  first = hearth.layout.pieces[0].parts[0].cell
  hearth.shine([first], 1_000_000)
  run_for(edit hearth, 1)
  hearth.heat.cells[first].heat * 100 / hearth.heat.absorbed
}

test "stone passes heat inward faster than a potato does" {
  expect percent_left_in_place(:slab) * 3 < percent_left_in_place(:potato)
}

test "a hot pot warms a potato from all sides, across the air that's shut in it" {
  var hearth = Hearth.new([:pot, :potato])
  hearth.put(0, vec2(60.0, 60.0))
  hearth.put(1, vec2(60.0, 52.0))
  warm_evenly(edit hearth, 0, 200)
  run_for(edit hearth, 2)
  top_of_potato = hearth.layout.pieces[1].parts[0].cell
  expect hearth.heat.cells[top_of_potato].celsius() > 45
}

test "a stone that's packed away loses its heat, and dinner can't be packed" {
  var hearth = with_slab()
  hearth.put(1, vec2(20.0, 56.0))
  warm_evenly(edit hearth, 0, 100)
  hearth.pack(0)
  hearth.pack(1)
  run_for(edit hearth, 1)
  expect hearth.heat.lost_to_air == hearth.heat.absorbed > 0
  expect hearth.layout.pieces.map(piece => piece.place is none) == [true, false, true]
}

test "straw that gets too hot smoulders away" {
  var hearth = Hearth.new([])
  hearth.strew(vec2(60.0, 58.0))
  while hearth.settle() {}
  wisps = straw.strewn(hearth.layout.board)
  hearth.shine([wisps[0].1], 4_000_000)
  hearth.smoulder()
  expect straw.strewn(hearth.layout.board).size == wisps.size - 1
  expect hearth.heat.lost_to_air == hearth.heat.absorbed
}

// A heap of straw at rest, with every wisp at 170 °C.
fn hot_heap(kinds: [Kind]) -> Hearth {
  var hearth = Hearth.new(kinds)
  for _ in 0..4 {
    hearth.strew(vec2(60.0, 20.0))
    while hearth.settle() {}
  }

  for (_, id) in straw.strewn(hearth.layout.board) { hearth.shine([id], 1_000_000) }
  hearth
}

test "raked straw loses its heat to the air, and the straw above it falls" {
  var hearth = hot_heap([])
  before = straw.strewn(hearth.layout.board).size
  hearth.rake(vec2(60.0, 58.0))
  expect hearth.settle()
  while hearth.settle() {}

  left = straw.strewn(hearth.layout.board)
  expect left.size < before - 30 and hearth.heat.lost_to_air == (before - left.size) * 450_000
  expect left.all(
    ((place, _)) => hearth.layout.board.at(place.shifted(Spot { x: 0, y: 1 })) != :air
  )
}

// The player can do all this while the clock is paused, so no tick comes between.
test "straw that's raked up or pushed aside is cold, even if it's strewn again at once" {
  var hearth = hot_heap([:slab])
  if each(true, false) { hearth.rake(vec2(60.0, 58.0)) } else { hearth.put(0, vec2(60.0, 56.0)) }
  hearth.strew(vec2(10.0, 10.0))
  _ = hearth.settle()
  fresh = straw.strewn(hearth.layout.board).filter(((place, _)) => place.x < 20)
  expect fresh.size == 57 and fresh.all(((_, id)) => hearth.heat.cells[id].heat == 0)
}

test "a stone that's packed is cold, even if it's fetched again at once" {
  var hearth = with_slab()
  warm_evenly(edit hearth, 0, 100)
  hearth.pack(0)
  hearth.put(0, vec2(60.0, 56.0))
  _ = hearth.settle()
  expect hearth.celsius_of(0) == 20 and hearth.heat.lost_to_air == hearth.heat.absorbed
}

test "a stone that's only carried, or dropped, keeps its heat" {
  var hearth = with_slab()
  warm_evenly(edit hearth, 0, 100)
  hearth.put(0, vec2(100.0, 10.0))
  while hearth.settle() {}
  expect hearth.layout.pieces[0].place?.y == 52 and hearth.heat.lost_to_air == 0
}

test "straw smoulders at 450 °C and not below, and what it held up falls" {
  var hearth = Hearth.new([])
  hearth.strew(vec2(60.0, 58.0))
  while hearth.settle() {}
  (cooler, hotter) = (Spot { x: 59, y: 59 }, Spot { x: 60, y: 59 })
  (spared, burned) = (hearth.layout.board.at(cooler), hearth.layout.board.at(hotter))
  hearth.shine([spared.cell() else panic("no straw")], 2_866_666)
  hearth.shine([burned.cell() else panic("no straw")], 2_866_667)
  hearth.smoulder()
  _ = hearth.settle()
  expect hearth.embers == [hotter] and hearth.heat.lost_to_air == 430 * 3000
  expect hearth.layout.board.at(cooler) == spared and hearth.layout.board.at(hotter) is :straw(_)

  hearth.smoulder()
  expect hearth.embers.is_empty()
}

test "a pot that's stuffed with straw falls when its slab is taken away, with all that's in it" {
  var hearth = Hearth.new([:slab, :pot, :potato])
  hearth.put(0, vec2(60.0, 60.0))
  hearth.put(1, vec2(60.0, 40.0))
  hearth.put(2, vec2(60.0, 44.0))
  for x in 46..=74 by 2 {
    for y in 39..=45 by 2 { hearth.strew(vec2(F32(x), F32(y))) }
  }

  while hearth.settle() {}
  before = straw.strewn(hearth.layout.board)
  hearth.pack(0)
  while hearth.settle() {}
  expect hearth.layout.pieces[1].place?.y == 60 - Kind.pot.height and before.size > 200
  expect straw.strewn(hearth.layout.board)
    == before.map(((place, id)) => (place.shifted(Spot { x: 0, y: 8 }), id))
}

test "contacts keep up with a move at once, and with the heat in half a second" {
  var hearth = with_slab(wind: 80)
  while hearth.settle() {}
  warm_evenly(edit hearth, 0, 400)
  for _ in 0..ticks_per_second / 2 { _ = hearth.settle() }
  expect hearth.contacts == Contacts.survey(hearth.layout.board, hearth.heat, 80)

  hearth.put(1, vec2(60.0, 46.0))
  _ = hearth.settle()
  expect hearth.contacts == Contacts.survey(hearth.layout.board, hearth.heat, 80)
}

test "a hand pushes straw aside, but a falling stone rests on it" {
  var pushed = hot_heap([:slab]), dropped = hot_heap([:slab])
  pushed.put(0, vec2(60.0, 56.0))
  expect pushed.layout.pieces[0].center() == vec2(60.0, 56.0)

  dropped.put(0, vec2(60.0, 10.0))
  while dropped.settle() {}
  expect straw.strewn(dropped.layout.board).size == 4 * 57 and dropped.heat.lost_to_air == 0
}

test "a potato that's held inside a falling pot stays in the hand, and no straw falls into it" {
  var hearth = Hearth.new([:pot, :potato])
  hearth.put(0, vec2(60.0, 20.0))
  hearth.put(1, vec2(60.0, 24.0))
  hearth.pick_up(1)
  if each(false, true) { hearth.strew(vec2(60.0, 18.0)) }

  held = copy hearth.layout.pieces[1]
  corner = held.place else panic("the potato isn't out")
  while hearth.settle() {
    expect hearth.layout.pieces[1] == held
    expect held.parts.all(
      part => hearth.layout.board.at(corner.shifted(part.offset)) == :solid(part.cell)
    )
  }
}

test "straw smoulders inside a pot that's held" {
  var hearth = Hearth.new([:pot])
  hearth.put(0, vec2(60.0, 48.0))
  hearth.strew(vec2(60.0, 50.0))
  hearth.pick_up(0)
  hearth.carry_to(vec2(90.0, 20.0))
  hearth.shine([straw.strewn(hearth.layout.board)[0].1], 4_000_000)
  hearth.smoulder()
  hearth.carry_to(vec2(30.0, 20.0))
  expect straw.strewn(hearth.layout.board).size == 56
  expect hearth.heat.lost_to_air == hearth.heat.absorbed
}
