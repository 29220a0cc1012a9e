// A thermometer that can be held to any cell.
import shading { Vec2 }
import ./board { Spot }
import ./doneness { Doneness, fully_cooked }
import ./hearth { Hearth }
import ./material { cooks_above }
import ./piece { Piece }

// Describes the cell at a point, as in "Potato, 100 °C, 40% cooked, 85% wet".
pub fn describe(hearth: Hearth, point: Vec2) -> Text? {
  id = try hearth.layout.board.at(Spot.under(point)).cell()
  cell = hearth.heat.cells[id]
  owner: read Piece? =
    hearth.layout.pieces.first_where(piece => piece.parts.any(part => part.cell == id))
  reading = "{owner?.kind.label else "Straw"}, {cell.celsius()} °C"
  if cooks_above(cell.material) is none { return reading }

  // Rounding up keeps a cell from reading as dry while it's still held at boiling.
  wetness = if cell.water == 0 {
    "dry"
  } else {
    "{(cell.water * 100).ceil_div(cell.material.water)}% wet"
  }

  "{reading}, {progress_of(hearth.doneness[id])}, {wetness}"
}

fn progress_of(doneness: Doneness) -> Text {
  if doneness.is_burnt() { "burnt" } else { "{doneness.cooked * 100 / fully_cooked}% cooked" }
}
