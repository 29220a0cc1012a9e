// What's found when a piece of food is sliced open.
import ./doneness { fully_cooked }
import ./hearth { Hearth }
import ./layout { PieceId }
import ./shape { Kind }

// Dinner counts as hot from this temperature up.
pub const hot_celsius = 55

// A few raw cells at an edge, or a small black patch, don't spoil a meal.
const most_raw_percent = 3
const most_burnt_percent = 6

pub table Verdict | stars: Int | words: Str {
  perfect         | 3          | "Cooked through, and hot"
  cold            | 2          | "Cooked through, but cold"
  burnt           | 1          | "Cooked, but burnt"
  underdone       | 1          | "Still hard in places"
  charred_and_raw | 0          | "Charred around a raw heart"
  burnt_and_raw   | 0          | "Part burnt, part raw"
  raw             | 0          | "Raw"
}

// A cell is raw until it's fully cooked. `progress_percent` also counts those that are partway.
// The raw and burnt shares are rounded up, so that one that's over its limit never reads as within
// it.
pub data Serving {
  kind: Kind,
  raw_percent: Int,
  burnt_percent: Int,
  celsius: Int,
  is_heart_raw: Bool,
  progress_percent: Int = 0,
}

pub fn Serving.of(hearth: Hearth, id: PieceId) -> Serving {
  spec parts = hearth.layout.pieces[id].parts
  spec raw = parts.count(part => hearth.doneness[part.cell].is_raw())
  spec burnt = parts.count(part => hearth.doneness[part.cell].is_burnt())
  spec degrees = parts.sum(part => hearth.heat.cells[part.cell].celsius())

  claim result.kind == hearth.layout.pieces[id].kind
  claim result.raw_percent == (raw * 100).ceil_div(parts.size)
  claim result.burnt_percent == (burnt * 100).ceil_div(parts.size)
  claim result.celsius == degrees / parts.size

  // No rounding lets a spoiled dinner earn full marks, or keeps them from a good one.
  claim (result.verdict().stars == 3)
    == (raw * 100 <= 3 * parts.size
      and burnt * 100 <= 6 * parts.size
      and degrees >= 55 * parts.size)

  // Food that's burnt and not cooked through is said to have a raw heart just if it has, and no
  // other food is.
  spec is_burnt_and_raw = raw * 100 > 3 * parts.size and burnt * 100 > 6 * parts.size
  claim any heart in parts {
    is_heart_raw = hearth.doneness[heart.cell].is_raw()
    words = result.verdict().words
    hearth.layout.pieces[id].has_at_heart(heart)
      and (words == "Charred around a raw heart") == (is_burnt_and_raw and is_heart_raw)
      and (words == "Part burnt, part raw") == (is_burnt_and_raw and not is_heart_raw)
  }

  claim if is_burnt_and_raw { result.verdict().stars == 0 }

  piece = hearth.layout.pieces[id]
  cells = piece.parts.map(part => hearth.doneness[part.cell])
  proof within_limit(raw, parts.size, 3)
  proof within_limit(burnt, parts.size, 6)
  proof at_least(degrees, parts.size, 55)
  Serving {
    kind: piece.kind,
    raw_percent: (cells.count(cell => cell.is_raw()) * 100).ceil_div(cells.size),
    burnt_percent: (cells.count(cell => cell.is_burnt()) * 100).ceil_div(cells.size),
    celsius: hearth.celsius_of(id),
    is_heart_raw: hearth.doneness[piece.heart()].is_raw(),
    progress_percent: cells.sum(cell => cell.cooked) * 100 / (cells.size * fully_cooked),
  }
}

pub fn Serving.is_cooked_through(self) -> Bool { @raw_percent <= most_raw_percent }

pub fn Serving.is_burnt(self) -> Bool { @burnt_percent > most_burnt_percent }

pub fn Serving.is_hot(self) -> Bool { @celsius >= hot_celsius }

pub fn Serving.verdict(self) -> Verdict {
  // Full marks are for a dinner that anyone would be glad to eat, and for no other.
  claim (result.stars == 3) == (@raw_percent <= 3 and @burnt_percent <= 6 and @celsius >= 55)

  has_raw = not @is_cooked_through()
  if @is_burnt() {
    if not has_raw { return :burnt }
    return if @is_heart_raw { :charred_and_raw } else { :burnt_and_raw }
  }

  if has_raw {
    return if @raw_percent > 60 { :raw } else { :underdone }
  }

  if @is_hot() { :perfect } else { :cold }
}

proof fn within_limit(count: Int, whole: Int, percent: Int) {
  claim if whole > 0 {
    ((count * 100).ceil_div(whole) <= percent) == (count * 100 <= percent * whole)
  }
}

proof fn at_least(total: Int, count: Int, mean: Int) {
  claim if count > 0 and mean > 0 { (total / count >= mean) == (total >= mean * count) }
}
