import shading { vec2 }
import ./heat { Heat }
import ./shape { Kind }

fn layout_of(kinds: [Kind]) -> Layout {
  var heat = Heat.new(), pieces = List<Piece>()
  for kind in kinds { pieces.push(Piece.new(kind, edit heat)) }
  Layout.new(pieces)
}

fn drop(edit layout: Layout, id: PieceId, x: F32, y: F32) {
  layout.pick_up(id)
  layout.carry_to(vec2(x, y))
  layout.let_go()
  for _ in 0..400 {
    if not layout.settle() { return }
  }

  panic("the pieces never came to rest")
}

test "a potato that's dropped comes to rest on the ground, or on a slab" {
  var layout = layout_of([:potato, :slab, :potato])
  drop(edit layout, 0, 10.0, 10.0)
  drop(edit layout, 1, 60.0, 10.0)
  drop(edit layout, 2, 60.0, 10.0)
  expect layout.pieces.map(piece => piece.place?.y) == [49, 52, 41]
}

test "a potato that's dropped on the very end of a slab topples off" {
  var layout = layout_of([:slab, :potato])
  drop(edit layout, 0, 60.0, 56.0)
  drop(edit layout, 1, each(39.0, 81.0), 10.0)
  expect layout.pieces[1].place?.y == 49
}

test "a pot is carried with what's in it, and a dome is lifted off" {
  var layout = layout_of([:pot, :potato, :dome])
  drop(edit layout, 0, 40.0, 50.0)
  drop(edit layout, 1, 40.0, 50.0)
  drop(edit layout, 0, 90.0, 20.0)
  expect layout.pieces[1].place == spot(83, 47)

  drop(edit layout, 2, 90.0, 20.0)
  expect layout.pieces[2].place == spot(60, 23)
  drop(edit layout, 2, 30.0, 20.0)
  expect layout.pieces[1].place == spot(83, 47)
}

test "the hand takes the potato and not its pot, and takes the pot by its hollow" {
  var layout = layout_of([:pot, :potato])
  drop(edit layout, 0, 40.0, 50.0)
  drop(edit layout, 1, 32.0, 50.0)
  expect layout.piece_at(vec2(32.0, 52.0)) == 1
  expect layout.piece_at(vec2(50.0, 52.0)) == 0
  expect layout.piece_at(vec2(80.0, 52.0)) is none
}

test "packing a pot leaves what was in it behind, and it falls" {
  var layout = layout_of([:pot, :potato])
  drop(edit layout, 0, 40.0, 50.0)
  drop(edit layout, 1, 40.0, 50.0)
  layout.pick_up(0)
  layout.pack(0)
  while layout.settle() {}
  expect layout.pieces.map(piece => piece.place?.y) == [none, 49]
}

data Move { piece: u8, x: u8, y: u8, is_packing: Bool }

test "whatever is moved, the pieces come to rest, and no two share a square" (moves: List<Move>) {
  var layout = layout_of([:pot, :small_pot, :dome, :slab, :cobble, :potato, :yam, :egg])
  for move in moves {
    id = Int(move.piece) % layout.pieces.size
    drop(edit layout, id, F32(move.x) * 0.6 - 10.0, F32(move.y) * 0.3 - 5.0)
    if move.is_packing and move.x < 64 { layout.pack(id) }
  }

  var covered = 0
  for piece in layout.pieces {
    corner = piece.place else continue
    expect piece.parts.all(
      part => layout.board.at(corner.shifted(part.offset)) == :solid(part.cell)
    )
    covered += piece.parts.size
  }

  var filled = 0
  for y in 0..rows {
    for x in 0..columns {
      if layout.board.at(spot(x, y)) != :air { filled += 1 }
    }
  }

  expect filled == covered
}

test "the dome reaches the ground over a pot that stands on a slab" {
  var layout = layout_of([:slab, :pot, :dome])
  drop(edit layout, 0, 70.0, 60.0)
  drop(edit layout, 1, 70.0, 30.0)
  drop(edit layout, 2, 70.0, 40.0)
  expect layout.pieces[2].place?.y == rows - Kind.dome.height
}

// The squares that a pot's walls shut in, found from its cells and not from its outline.
fn hollow_of(pot: Piece) -> Set<Spot> {
  var hollow = Set<Spot>()
  corner = pot.place else return hollow
  walls = Set.of(pot.parts.map(part => corner.shifted(part.offset)))
  var frontier: List<Spot> = [corner.shifted(spot(pot.kind.width / 2, pot.kind.height / 2))]
  while frontier.pop() is some(place) {
    if walls.has(place) or not hollow.add(place) { continue }
    for side in [spot(1, 0), spot(0, 1), spot(-1, 0), spot(0, -1)] {
      frontier.push(place.shifted(side))
    }
  }

  hollow
}

data Carry { piece: u8, x: u8, y: u8, is_strewing: Bool }

// The pieces should go where they do on a board that has no straw. Straw is strewn all around
// what's about to be carried, and all around where it's going.
test "whatever is carried, straw goes with its pot, and changes no piece's way" (
  carries: [Carry; 8],
) {
  set_time_limit(5m)
  var heat = Heat.new(), bare = layout_of([:pot, :small_pot, :dome, :cobble, :potato])
  bale = straw.Bale.new(edit heat)

  var layout = copy bare
  for carry in carries {
    id = Int(carry.piece) % layout.pieces.size
    goal = vec2(F32((Int(carry.x) + 60) % 156 - 10), F32((Int(carry.y) + 40) % 70))
    if carry.is_strewing {
      for middle in [layout.pieces[id].center() else goal, goal] {
        for x in -18..=18 by 6 {
          for y in -8..=8 by 8 { bale.strew(edit layout.board, middle + vec2(F32(x), F32(y))) }
        }
      }
    }

    before = copy layout
    layout.pick_up(id)
    layout.carry_to(goal)
    bare.pick_up(id)
    bare.carry_to(goal)
    expect layout.pieces == bare.pieces

    (piece, to) = (before.pieces[id], bare.pieces[id].place else spot(0, 0))
    from = piece.place else to
    hollow = if piece.kind is :pot | :small_pot { hollow_of(piece) } else { Set<Spot>() }
    var expected = copy bare.board
    for (place, wisp) in straw.strewn(before.board).sorted_by(wisp => hollow.has(wisp.0)) {
      landing = if hollow.has(place) {
        place.shifted(spot(to.x - from.x, to.y - from.y))
      } else {
        place
      }

      if bare.board.at(landing) == :air { expected.set(landing, :straw(wisp)) }
    }

    expect layout.board == expected
  }
}
