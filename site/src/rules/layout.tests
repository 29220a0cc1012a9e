import shading { vec2 }
import ./heat { Heat }
import ./shape { Kind }

fn layout_of(kinds: [Kind]) -> Layout {
  var heat = Heat.new(), pieces = List<Piece>()
  for kind in kinds { pieces.push(Piece.new(kind, edit heat)) }
  Layout.new(pieces)
}

fn drop(edit layout: Layout, id: PieceId, x: F32, y: F32) {
  layout.pick_up(id)
  layout.carry_to(vec2(x, y))
  layout.let_go()
  for _ in 0..400 {
    if not layout.settle() { return }
  }

  panic("the pieces never came to rest")
}

test "a potato that's dropped comes to rest on the ground, or on a slab" {
  var layout = layout_of([:potato, :slab, :potato])
  drop(edit layout, 0, 10.0, 10.0)
  drop(edit layout, 1, 60.0, 10.0)
  drop(edit layout, 2, 60.0, 10.0)
  expect layout.pieces.map(piece => piece.place?.y) == [49, 52, 41]
}

test "a potato that's dropped on the very end of a slab topples off" {
  var layout = layout_of([:slab, :potato])
  drop(edit layout, 0, 60.0, 56.0)
  drop(edit layout, 1, each(39.0, 81.0), 10.0)
  expect layout.pieces[1].place?.y == 49
}

test "a pot is carried with what's in it, and a dome is lifted off" {
  var layout = layout_of([:pot, :potato, :dome])
  drop(edit layout, 0, 40.0, 50.0)
  drop(edit layout, 1, 40.0, 50.0)
  drop(edit layout, 0, 90.0, 20.0)
  expect layout.pieces[1].place == spot(83, 47)

  drop(edit layout, 2, 90.0, 20.0)
  expect layout.pieces[2].place == spot(60, 23)
  drop(edit layout, 2, 30.0, 20.0)
  expect layout.pieces[1].place == spot(83, 47)
}

test "the hand takes the potato and not its pot, and takes the pot by its hollow" {
  var layout = layout_of([:pot, :potato])
  drop(edit layout, 0, 40.0, 50.0)
  drop(edit layout, 1, 32.0, 50.0)
  expect layout.piece_at(vec2(32.0, 52.0)) == 1
  expect layout.piece_at(vec2(50.0, 52.0)) == 0
  expect layout.piece_at(vec2(80.0, 52.0)) is none
}

test "packing a pot leaves what was in it behind, and it falls" {
  var layout = layout_of([:pot, :potato])
  drop(edit layout, 0, 40.0, 50.0)
  drop(edit layout, 1, 40.0, 50.0)
  layout.pick_up(0)
  layout.pack(0)
  while layout.settle() {}
  expect layout.pieces.map(piece => piece.place?.y) == [none, 49]
}

data Move { piece: u8, x: u8, y: u8, is_packing: Bool }

test "whatever is moved, the pieces come to rest, and no two share a square" (moves: List<Move>) {
  var layout = layout_of([:pot, :small_pot, :dome, :slab, :cobble, :potato, :yam, :egg])
  for move in moves {
    id = Int(move.piece) % layout.pieces.size
    drop(edit layout, id, F32(move.x) * 0.6 - 10.0, F32(move.y) * 0.3 - 5.0)
    if move.is_packing and move.x < 64 { layout.pack(id) }
  }

  var covered = 0
  for piece in layout.pieces {
    corner = piece.place else continue
    expect piece.parts.all(
      part => layout.board.at(corner.shifted(part.offset)) == :solid(part.cell)
    )
    covered += piece.parts.size
  }

  var filled = 0
  for y in 0..rows {
    for x in 0..columns {
      if layout.board.at(spot(x, y)) != :air { filled += 1 }
    }
  }

  expect filled == covered
}

test "the dome reaches the ground over a pot that stands on a slab" {
  var layout = layout_of([:slab, :pot, :dome])
  drop(edit layout, 0, 70.0, 60.0)
  drop(edit layout, 1, 70.0, 30.0)
  drop(edit layout, 2, 70.0, 40.0)
  expect layout.pieces[2].place?.y == rows - Kind.dome.height
}
