// Loose straw. Each wisp is one cell, and falls by itself.
import shading { Vec2 }
import ./board { Board, Spot, Square, spot }
import ./heat { CellId, Heat }

pub const wisp_count = 1400

// A handful is this many cells from its middle to its edge.
pub const reach = 4

// Straw tangles, so a wisp slides off a heap only where the drop beside it is this deep.
const steepest_step = 2

// All the straw there is. Any wisp that isn't on the board is in the bale.
pub type Bale { wisps: List<CellId> }

pub fn Bale.new(edit heat: Heat) -> Bale {
  var wisps = List<CellId>()
  for _ in 0..wisp_count { wisps.push(heat.add(:straw)) }
  Bale { wisps }
}

// Fills the air around a point with straw, for as long as the bale lasts.
pub fn Bale.strew(self, edit board: Board, point: Vec2) {
  claim board.keeps_solids_of(old board)

  var in_use = Set<CellId>()
  board.each_cell((place, id) => {
    if board.at(place) is :straw(_) { _ = in_use.add(id) }
  })

  var spare = @wisps.filter(id => not in_use.has(id))
  for place in handful_at(point) {
    if board.at(place) == :air and spare.pop() is some(id) { board.set(place, :straw(id)) }
  }
}

pub fn rake(edit board: Board, point: Vec2) {
  claim board.keeps_solids_of(old board)

  for place in handful_at(point) {
    if board.at(place) is :straw(_) { board.set(place, :air) }
  }
}

// Moves some wisps together. One that lands on a piece goes back in the bale, and so does any loose
// wisp that one lands on.
pub fn shift(edit board: Board, wisps: [(Spot, Square)], step: Spot) {
  proved require every wisp in wisps { wisp.1 is :straw(_) and board.at(wisp.0) == wisp.1 }
  claim board.keeps_solids_of(old board)
  claim every wisp in wisps {
    board.at(wisp.0.shifted(step)) is :solid(_) or board.at(wisp.0.shifted(step)) == wisp.1
  }

  claim (old board).has_a_wisp_twice() or not board.has_a_wisp_twice()

  for (place, _) in wisps { board.set(place, :air) }
  for (place, wisp) in wisps {
    if board.at(place.shifted(step)) is not :solid(_) { board.set(place.shifted(step), wisp) }
  }

  proof shifting_copies_no_wisp(old board, board, wisps, step)
}

proof fn shifting_copies_no_wisp(before: Board, after: Board, wisps: [(Spot, Square)], step: Spot) {
  require every wisp in wisps { before.at(wisp.0) == wisp.1 }

  require every place: Spot {
    if after.at(place) is :straw(_) {
      (any wisp in wisps { wisp.0.shifted(step) == place and wisp.1 == after.at(place) })
        or (after.at(place) == before.at(place) and every wisp in wisps { wisp.0 != place })
    }
  }

  claim before.has_a_wisp_twice() or not after.has_a_wisp_twice()

  prove every a: Spot {
    every b: Spot {
      a == b
        or after.at(a) is not :straw(_)
        or after.at(a) != after.at(b)
        or before.has_a_wisp_twice()
    }
  }
}

fn handful_at(point: Vec2) -> List<Spot> {
  var places = List<Spot>()
  for y in -reach..=reach {
    for x in -reach..=reach {
      place = Spot.under(point).shifted(spot(x, y))
      if x * x + y * y <= reach * reach + 1 and place.is_on_board() { places.push(place) }
    }
  }

  places
}

// Where each wisp on the board is, from the bottom row up.
pub fn strewn(board: Board) -> List<(Spot, CellId)> {
  claim every wisp in result { board.at(wisp.0) == :straw(wisp.1) }
  claim every place: Spot {
    if board.at(place) is :straw(id) { result.has((place, id)) }
  }

  var wisps = List<(Spot, CellId)>()
  board.each_cell((place, id) => {
    if board.at(place) is :straw(_) { wisps.push((place, id)) }
  })

  wisps
}

// Whether there's a wisp anywhere straight above a square.
pub fn lies_over(board: Board, place: Spot) -> Bool {
  for y in 0..place.y {
    if board.at(spot(place.x, y)) is :straw(_) { return true }
  }

  false
}

// Lets each loose wisp fall by one square, and returns whether any did.
pub fn settle(edit board: Board) -> Bool {
  claim result or is_all_supported(board)
  claim board.keeps_solids_of(old board)

  var has_moved = false
  wisps = strewn(board)
  for done, (place, id) in wisps {
    invariant has_moved or identical(board, old board)
    invariant has_moved
      or every wisp in wisps[..done] { board.at(wisp.0.shifted(spot(0, 1))) != :air }

    lower = way_down(board, place, if id % 2 == 0 { 1 } else { -1 }) else continue
    board.set(place, :air)
    board.set(lower, :straw(id))
    has_moved = true
  }

  has_moved
}

pub spec fn is_all_supported(board: Board) -> Bool {
  every place: Spot {
    if board.at(place) is :straw(_) { board.at(place.shifted(spot(0, 1))) != :air }
  }
}

fn way_down(board: Board, place: Spot, favored_side: Int) -> Spot? {
  below = place.shifted(spot(0, 1))
  if board.at(below) == :air { return below }
  if is_open_drop(board, place.shifted(spot(favored_side, 0))) {
    return below.shifted(spot(favored_side, 0))
  }

  if is_open_drop(board, place.shifted(spot(-favored_side, 0))) {
    return below.shifted(spot(-favored_side, 0))
  }

  none
}

fn is_open_drop(board: Board, top: Spot) -> Bool {
  for depth in 0..=steepest_step {
    if board.at(top.shifted(spot(0, depth))) != :air { return false }
  }

  top.is_on_board()
}
