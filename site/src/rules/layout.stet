// Where the pieces are: carrying them about, and letting them fall. Nothing here touches heat.
import shading { Vec2 }
import ./board { Board, Spot, Square, columns, rows, spot }
import ./piece { Piece }
import ./straw

// A piece's position in `Layout.pieces`.
pub type PieceId = Size

// How far from the hand a piece will go to find room, in cells.
const search_radius = 16
const nearest_first: List<Spot> = offsets_within(search_radius)

// `held` is the piece that's in the hand, followed by anything that was in it when it was lifted.
pub type Layout {
  pub board: Board = Board.new(),
  pub readonly pieces: List<Piece>,
  pub readonly held: List<PieceId> = [],
}
  // A piece is made of the same cells wherever it goes.
  claim every method {
    @pieces.size == old @pieces.size
      and every id, piece in @pieces { piece.parts == (old @pieces)[id].parts }
  }

  // Only packing takes a piece off the board.
  claim every method except [pack] { are_still_out(old @pieces, @pieces) }

pub fn Layout.new(take pieces: List<Piece>) -> Layout { Layout { pieces } }

// No two pieces share a square, and each fills its own.
pub spec fn Layout.is_in_order(self) -> Bool {
  are_apart(@pieces)
    and (every piece in @pieces { piece.is_whole_on(@board) })
    and is_group(@held, @pieces)
}

// Whether every piece that was out of the pack still is.
pub spec fn are_still_out(before: [Piece], after: [Piece]) -> Bool {
  every id, piece in before {
    piece.place is none or (id < after.size and after[id].place is not none)
  }
}

spec fn are_apart(pieces: [Piece]) -> Bool {
  every a, first in pieces {
    every b, second in pieces { a == b or first.is_apart_from(second) }
  }
}

// A group names no piece twice, and only a lone piece can be in the pack.
spec fn is_group(ids: [PieceId], pieces: [Piece]) -> Bool {
  every at, id in ids {
    id < pieces.size
      and (ids.size == 1 or pieces[id].place is not none)
      and every earlier in 0..at { ids[earlier] != id }
  }
}

spec fn has_room_for(piece: Piece, step: Spot, board: Board) -> Bool {
  every part in piece.parts {
    not board.is_solid_at(piece.x_of(part) + step.x, piece.y_of(part) + step.y)
  }
}

// The hand takes the piece that it's right on, or else the smallest that's within reach.
pub fn Layout.piece_at(self, point: Vec2) -> PieceId? {
  @ids()
    .filter(id => @pieces[id].is_within_reach(point))
    .min_by(id => (not @pieces[id].fills(Spot.under(point)), @pieces[id].kind.width))
}

pub fn Layout.ids(self) -> List<PieceId> { List.filled_by(@pieces.size, id => id) }

// ## Carrying

pub fn Layout.pick_up(edit self, id: PieceId) {
  require id < @pieces.size

  @held = @with_contents(id)
}

pub fn Layout.let_go(edit self) { @held.clear() }

// Moves what's held so that its middle is as near to a point as there's room for. The scene is a
// cutaway, so it may pass through walls on the way. If there's no room nearby, it stays put. A pot
// takes along whatever straw is in it now, but that has no say in where there's room.
pub fn Layout.carry_to(edit self, point: Vec2) {
  proved require @is_in_order()
  claim @is_in_order()

  claim has_brought_straw(old self, @board, @step_since(old self))
  claim (old @board).has_a_wisp_twice() or not @board.has_a_wisp_twice()

  id = @held.first() else return
  kind = @pieces[id].kind
  corner = Spot.under(point - kind.half_size() + 0.5)
  wanted = spot(corner.x.clamp(0, columns - kind.width), corner.y.clamp(0, rows - kind.height))

  group = copy @held
  wisps = @straw_in(@pieces[id])
  @erase(group)
  from = @pieces[id].place else spot(0, 0)
  toward = spot(wanted.x - from.x, wanted.y - from.y)
  if nearest_first.first_where(nudge => @has_room(group, toward.shifted(nudge))) is some(nudge) {
    step = toward.shifted(nudge)
    @shift(group, step)
    prove are_apart(@pieces)
    prove @step_since(old self) == step
    straw.shift(edit @board, wisps, step)
  }

  spec (unstamped, moved) = (@board, @step_since(old self))
  prove has_brought_straw(old self, @board, moved)
  @stamp(group)
  prove @step_since(old self) == moved
  proof covering_keeps_straw(old self, unstamped, @board, moved)
}

proof fn covering_keeps_straw(before: Layout, bare: Board, covered: Board, step: Spot) {
  require covered.only_adds_solids_to(bare)
  claim if has_brought_straw(before, bare, step) { has_brought_straw(before, covered, step) }
  claim bare.has_a_wisp_twice() or not covered.has_a_wisp_twice()
}

// Each wisp that was in the pot is a step further on, unless a piece is there.
spec fn has_brought_straw(before: Layout, board: Board, step: Spot) -> Bool {
  every place: Spot {
    if before.carries_straw_at(place) {
      landing = board.at(place.shifted(step))
      landing == before.board.at(place) or landing is :solid(_)
    }
  }
}

pub spec fn Layout.carries_straw_at(self, place: Spot) -> Bool {
  id = @held.first() else return false
  @board.at(place) is :straw(_) and @pieces.get(id) is some(piece) and piece.has_inside(place)
}

// How far the piece that was held has moved.
pub spec fn Layout.step_since(self, before: Layout) -> Spot {
  id = before.held.first() else return spot(0, 0)
  (from, to) = (before.pieces[id].place else spot(0, 0), @pieces[id].place else spot(0, 0))
  spot(to.x - from.x, to.y - from.y)
}

// Puts a piece back in the pack, and leaves behind whatever was in it.
pub fn Layout.pack(edit self, id: PieceId) {
  proved require @is_in_order()
  claim @is_in_order()

  @let_go()
  @erase([id])
  @pieces[id].place = none
}

// ## Falling

// Lets each loose piece fall or slide by one square, and returns whether any did.
pub fn Layout.settle(edit self) -> Bool {
  proved require @is_in_order()
  claim @is_in_order()

  var has_moved = false
  for id in @ids() {
    if @pieces[id].place is none or @held.has(id) { continue }
    group = @with_contents(id).filter(member => not @held.has(member))
    if @drop(group, @straw_in(@pieces[id])) { has_moved = true }
  }

  has_moved
}

// The straw in a pot falls with it, or else it could hold up the pot that holds it up.
fn Layout.drop(edit self, group: [PieceId], wisps: [(Spot, Square)]) -> Bool {
  proved require @is_in_order() and is_group(group, @pieces)
  proved require every id in group { @pieces[id].place is not none }
  proved require every wisp in wisps { not @board.is_solid_at(wisp.0.x, wisp.0.y) }
  claim @is_in_order()

  @erase(group)
  for (place, _) in wisps { @board.set(place, :air) }

  var step = spot(0, 0)
  if @way_down(group) is some(way)
      and wisps.all(((place, _)) => @board.at(place.shifted(way)) == :air) {
    step = way
  }

  @shift(group, step)
  prove are_apart(@pieces)
  @stamp(group)
  for (place, wisp) in wisps { @board.set(place.shifted(step), wisp) }

  step != spot(0, 0)
}

fn Layout.straw_in(self, piece: Piece) -> List<(Spot, Square)> {
  claim every wisp in result { not @board.is_solid_at(wisp.0.x, wisp.0.y) }
  claim every wisp in result { wisp.1 is :straw(_) and @board.at(wisp.0) == wisp.1 }
  claim every place: Spot {
    if @board.at(place) is :straw(_) and piece.has_inside(place) {
      result.has((place, @board.at(place)))
    }
  }

  var wisps = List<(Spot, Square)>()
  if not piece.kind.is_pot() { return wisps }
  corner = piece.place else return wisps
  for y in 0..piece.kind.height {
    for x in 0..piece.kind.width {
      place = corner.shifted(spot(x, y))
      square = @board.at(place)
      if square is :straw(_) and piece.encloses(place.center()) { wisps.push((place, square)) }
    }
  }

  wisps
}

// A piece whose supports are all to one side of its middle slides away from them, but only if that
// leads to a drop. Even so, the dome can slide to and fro for ever on two cobbles.
fn Layout.way_down(self, group: [PieceId]) -> Spot? {
  claim if result is some(step) {
    every id in group {
      id < @pieces.size and has_room_for(@pieces[id], step, @board)
    }
  }

  if @is_clear(group, spot(0, 1)) { return spot(0, 1) }
  piece = @pieces[group[0]]
  side = try @unsupported_side(piece)
  for reach in 1..=piece.kind.width / 2 {
    if not @is_clear(group, spot(side * reach, 0)) { return none }
    if @is_clear(group, spot(side * reach, 1)) {
      return spot(side, if reach == 1 { 1 } else { 0 })
    }
  }

  none
}

// This is -1 if the piece would topple to the left, and 1 if to the right.
fn Layout.unsupported_side(self, piece: Piece) -> Int? {
  below = (try piece.place).shifted(spot(0, 1))
  supports = piece.parts.filter(part => @board.at(below.shifted(part.offset)) != :air)
  middle = piece.kind.width / 2
  if supports.all(part => part.offset.x > middle) { return -1 }
  if supports.all(part => part.offset.x < middle - 1) { return 1 }
  none
}

// ## Moving a group of pieces. It's erased from the board first, so as not to be in its own way.

fn Layout.with_contents(self, id: PieceId) -> List<PieceId> {
  claim if id < @pieces.size { is_group(result, @pieces) }

  var group: List<PieceId> = [id]
  group.append(@ids().filter(other => @pieces[id].holds(@pieces[other])))
  group
}

// A hand pushes straw aside, so for a carried piece there's room wherever nothing is solid.
fn Layout.has_room(self, group: [PieceId], step: Spot) -> Bool {
  @all_squares(group, step, square => square is not :solid(_))
}

fn Layout.is_clear(self, group: [PieceId], step: Spot) -> Bool {
  @all_squares(group, step, square => square == :air)
}

// Whether the group would be on the board after a step, and only on squares that suit it.
fn Layout.all_squares(self, group: [PieceId], step: Spot, suits: fn(Square) -> Bool) -> Bool {
  group.all(id => {
    corner = (@pieces[id].place else spot(0, 0)).shifted(step)
    @pieces[id].parts.all(part => {
      place = corner.shifted(part.offset)
      place.is_on_board() and suits(@board.at(place))
    })
  })
}

fn Layout.shift(edit self, group: [PieceId], step: Spot) {
  claim identical(@board, old @board) and @held == old @held
  claim if is_group(group, old @pieces) {
    every id, before in old @pieces {
      if group.has(id) {
        @pieces[id].place is some(place)
          and place.x == (before.place?.x else 0) + step.x
          and place.y == (before.place?.y else 0) + step.y
      } else {
        @pieces[id] == before
      }
    }
  }

  for id in group {
    @pieces[id].place = (@pieces[id].place else spot(0, 0)).shifted(step)
  }
}

fn Layout.erase(edit self, group: [PieceId]) {
  claim identical(@pieces, old @pieces) and @held == old @held
  claim if every piece in @pieces { piece.is_whole_on(old @board) } {
    @board.has_straw_of(old @board)
  }

  claim if are_apart(@pieces) {
    every id, piece in @pieces {
      group.has(id) or not piece.is_whole_on(old @board) or piece.is_whole_on(@board)
    }
  }

  for id in group {
    corner = @pieces[id].place else continue
    for part in @pieces[id].parts { @board.set(corner.shifted(part.offset), :air) }
  }
}

fn Layout.stamp(edit self, group: [PieceId]) {
  claim identical(@pieces, old @pieces)
    and @held == old @held
    and @board.keeps_solids_of(old @board)
  claim every id, piece in @pieces { not group.has(id) or piece.is_whole_on(@board) }
  claim @board.only_adds_solids_to(old @board)

  for done, id in group {
    invariant every earlier in group[..done] {
      earlier < @pieces.size and @pieces[earlier].is_whole_on(@board)
    }

    corner = @pieces[id].place else continue
    for part in @pieces[id].parts { @board.set(corner.shifted(part.offset), :solid(part.cell)) }
  }
}

fn offsets_within(radius: Int) -> List<Spot> {
  var offsets = List<Spot>()
  for y in -radius..=radius {
    for x in -radius..=radius { offsets.push(spot(x, y)) }
  }

  offsets.sorted_by(offset => offset.x * offset.x + offset.y * offset.y)
}
