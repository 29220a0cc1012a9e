// The cook's log: how each food was doing at each mark.
import ./board { spot }
import ./hearth { Hearth }
import ./layout { PieceId }
import ./serving { Serving }

// `heart` and `hottest` are the temperatures of two of the food's cells.
pub data Entry { serving: Serving, heart: Int, hottest: Int }

pub fn Entry.of(hearth: Hearth, id: PieceId) -> Entry {
  spec food = hearth.layout.pieces[id]

  // The heart is the cell at the middle, or the one just right of or below that.
  claim any part in food.parts {
    food.kind.width - 1 <= 2 * part.offset.x <= food.kind.width
      and food.kind.height - 1 <= 2 * part.offset.y <= food.kind.height
      and hearth.heat.cells[part.cell].celsius() == result.heart
  }

  claim any part in food.parts { hearth.heat.cells[part.cell].celsius() == result.hottest }
  claim every part in food.parts { hearth.heat.cells[part.cell].celsius() <= result.hottest }

  piece = hearth.layout.pieces[id]
  middle = spot(piece.kind.width / 2, piece.kind.height / 2)
  heart = piece.parts.first_where(part => part.offset == middle) else panic("a food is hollow")
  var hottest = hearth.heat.cells[heart.cell].celsius()
  for part in piece.parts {
    hottest = max(hottest, hearth.heat.cells[part.cell].celsius())
  }

  Entry { serving: Serving.of(hearth, id), heart: hearth.heat.cells[heart.cell].celsius(), hottest }
}
