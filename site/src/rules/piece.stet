// One pot, stone or potato, and the cells that it's made of.
import shading { Vec2 }
import ./board { Board, Spot, spot }
import ./heat { CellId, Heat }
import ./shape { Kind }

// `offset` is from the top left corner of the piece.
pub data Part { offset: Spot, cell: CellId }

// `place` is where its top left corner is on the board, or none while it's in the camper's pack.
pub type Piece { pub readonly kind: Kind, pub readonly parts: List<Part>, pub place: Spot? = none }
  // No cell is in it twice, so one spoonful can't wet a cell twice.
  claim every later, part in @parts {
    every earlier in 0..later { @parts[earlier].cell < part.cell }
  }

// Cuts a piece from its outline, and adds its cells to the camp's heat.
pub fn Piece.new(kind: Kind, edit heat: Heat) -> Piece {
  var parts = List<Part>()
  for y in 0..kind.height {
    for x in 0..kind.width {
      offset = spot(x, y)
      if kind.distance(offset.center() - kind.half_size()) < 0.0 {
        parts.push(Part { offset, cell: heat.add(kind.material) })
      }
    }
  }

  Piece { kind, parts }
}

pub fn Piece.center(self) -> Vec2? { (try @place).corner() + @kind.half_size() }

// Only a solid piece has one, as every food is.
pub fn Piece.heart(self) -> CellId {
  middle = spot(@kind.width / 2, @kind.height / 2)
  (@parts.first_where(part => part.offset == middle) else panic("a food is hollow")).cell
}

pub fn Piece.fills(self, square: Spot) -> Bool {
  corner = @place else return false
  @parts.any(part => corner.shifted(part.offset) == square)
}

// Whether this is a pot, and a point is inside it.
pub fn Piece.encloses(self, point: Vec2) -> Bool {
  at = point - (@center() else return false)
  @kind.is_pot() and shape.pot_body_distance(at, @kind.half_size()) < 0.0
}

// Whether this is a pot, and the middle of the other piece is inside it.
pub fn Piece.holds(self, other: Piece) -> Bool {
  other.kind.width < @kind.width and @encloses(other.center() else return false)
}

// Whether a hand at this point would take hold of the piece. A pot can be taken by its hollow too.
pub fn Piece.is_within_reach(self, point: Vec2) -> Bool {
  @kind.distance(point - (@center() else return false)) < 1.5 or @encloses(point)
}

// The heart is the cell at the middle, or the one just right of or below that.
pub spec fn Piece.has_at_heart(self, part: Part) -> Bool {
  @kind.width - 1 <= 2 * part.offset.x <= @kind.width
    and @kind.height - 1 <= 2 * part.offset.y <= @kind.height
}

// ## For claims about where a piece is. One that's in the pack is measured from the top left corner.

pub spec fn Piece.x_of(self, part: Part) -> Int { (@place?.x else 0) + part.offset.x }

pub spec fn Piece.y_of(self, part: Part) -> Int { (@place?.y else 0) + part.offset.y }

pub spec fn Piece.has_inside(self, square: Spot) -> Bool {
  @place is some(corner)
    and corner.x <= square.x < corner.x + @kind.width
    and corner.y <= square.y < corner.y + @kind.height
    and @encloses(square.center())
}

pub spec fn Piece.is_apart_from(self, other: Piece) -> Bool {
  @place is none or other.place is none or every mine in @parts {
    every theirs in other.parts {
      @x_of(mine) != other.x_of(theirs) or @y_of(mine) != other.y_of(theirs)
    }
  }
}

pub spec fn Piece.is_whole_on(self, board: Board) -> Bool {
  @place is none or every part in @parts { board.is_solid_at(@x_of(part), @y_of(part)) }
}
