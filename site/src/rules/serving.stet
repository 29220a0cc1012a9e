// What's found when a piece of food is sliced open.
import ./doneness { fully_cooked }
import ./hearth { Hearth }
import ./layout { PieceId }
import ./shape { Kind }

// Dinner counts as hot from this temperature up.
pub const hot_celsius = 55

// A few raw cells at an edge, or a small black patch, don't spoil a meal.
const most_raw_percent = 3
const most_burnt_percent = 6

pub table Verdict | stars: Int | words: Str {
  perfect         | 3          | "Cooked through, and hot"
  cold            | 2          | "Cooked through, but cold"
  burnt           | 1          | "Cooked, but burnt"
  underdone       | 1          | "Still hard in places"
  charred_and_raw | 0          | "Charred around a raw heart"
  raw             | 0          | "Raw"
}

// A cell is raw until it's fully cooked. `progress_percent` also counts those that are partway.
pub data Serving {
  kind: Kind,
  raw_percent: Int,
  burnt_percent: Int,
  celsius: Int,
  progress_percent: Int = 0,
}

pub fn Serving.of(hearth: Hearth, id: PieceId) -> Serving {
  piece = hearth.layout.pieces[id]
  cells = piece.parts.map(part => hearth.doneness[part.cell])
  Serving {
    kind: piece.kind,
    raw_percent: cells.count(cell => cell.is_raw()) * 100 / cells.size,
    burnt_percent: cells.count(cell => cell.is_burnt()) * 100 / cells.size,
    celsius: hearth.celsius_of(id),
    progress_percent: cells.sum(cell => cell.cooked) * 100 / (cells.size * fully_cooked),
  }
}

pub fn Serving.verdict(self) -> Verdict {
  // Full marks are for a dinner that anyone would be glad to eat, and for no other.
  claim (result.stars == 3) == (@raw_percent <= 3 and @burnt_percent <= 6 and @celsius >= 55)

  has_raw = @raw_percent > most_raw_percent
  if @burnt_percent > most_burnt_percent {
    return if has_raw { :charred_and_raw } else { :burnt }
  }

  if has_raw {
    return if @raw_percent > 60 { :raw } else { :underdone }
  }

  if @celsius >= hot_celsius { :perfect } else { :cold }
}
