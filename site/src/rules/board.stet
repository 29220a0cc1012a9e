// The patch of air above the ground in which the cooking is done, as a grid of squares.
import shading { Vec2, vec2 }
import ./heat { CellId }

pub const columns = 136
pub const rows = 60

// A column and a row. Rows run down, and the ground begins at row `rows`.
pub data Spot { x: Int, y: Int }

pub fn spot(x: Int, y: Int) -> Spot { Spot { x, y } }

pub fn Spot.shifted(self, offset: Spot) -> Spot { spot(@x + offset.x, @y + offset.y) }

pub fn Spot.is_on_board(self) -> Bool { 0 <= @x < columns and 0 <= @y < rows }

// Where a spot on the board comes in a list of all of them, row by row.
pub fn Spot.index(self) -> Int { @y * columns + @x }

pub fn Spot.corner(self) -> Vec2 { vec2(F32(@x), F32(@y)) }

pub fn Spot.center(self) -> Vec2 { @corner() + 0.5 }

// The square that a point is in.
pub fn Spot.under(point: Vec2) -> Spot {
  spot(point.x.floor().to_int_clamped(-9999, 9999), point.y.floor().to_int_clamped(-9999, 9999))
}

pub type Square = air | ground | solid(CellId) | straw(CellId)

pub fn Square.cell(self) -> CellId? {
  match self {
    :solid(id) | :straw(id) => id
    :air | :ground => none
  }
}

pub type Board { squares: List<Square> } where squares.size == columns * rows

pub fn Board.new() -> Board { Board { squares: List.filled(columns * rows, Square.air) } }

// Beyond the board there's ground below, and air everywhere else.
pub fn Board.at(self, place: Spot) -> Square {
  if place.is_on_board() { return @squares[place.index()] }
  if place.y >= rows { :ground } else { :air }
}

pub fn Board.set(edit self, place: Spot, square: Square) {
  require place.is_on_board()

  @squares[place.index()] = square
}

pub spec fn Board.is_solid_at(self, x: Int, y: Int) -> Bool {
  0 <= x < columns and 0 <= y < rows and @squares[y * columns + x] is :solid(_)
}

pub spec fn Board.keeps_solids_of(self, before: Board) -> Bool {
  every index, square in before.squares { square is not :solid(_) or @squares[index] is :solid(_) }
}

pub spec fn Board.only_adds_solids_to(self, before: Board) -> Bool {
  every index, square in before.squares {
    @squares[index] is :solid(_) or @squares[index] == square
  }
}

pub spec fn Board.has_straw_of(self, before: Board) -> Bool {
  every place: Spot {
    if @at(place) is :straw(_) or before.at(place) is :straw(_) { @at(place) == before.at(place) }
  }
}

pub spec fn Board.has_a_wisp_twice(self) -> Bool {
  any a: Spot {
    any b: Spot { a != b and @at(a) is :straw(_) and @at(a) == @at(b) }
  }
}

pub spec fn Board.has(self, id: Int) -> Bool {
  any square in @squares { square is :solid(cell) | :straw(cell) and cell == id }
}

// Says of each of the camp's cells whether it's on the board.
pub fn Board.roll_call(self, cell_count: Size) -> List<Bool> {
  claim result.size == cell_count and every id, is_here in result { is_here == @has(id) }

  var is_present = List.filled(cell_count, false)
  for square in @squares {
    if square.cell() is some(id) { is_present[id] = true }
  }

  is_present
}

// Calls `visit` with every square that a cell fills, from the bottom row up.
pub fn Board.each_cell(self, visit: fn(Spot, CellId)) {
  for y in reverse 0..rows {
    for x in 0..columns {
      if @squares[y * columns + x].cell() is some(id) { visit(spot(x, y), id) }
    }
  }
}
