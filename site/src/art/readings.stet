// The state of every square of the board, sent to the GPU for the shaders to paint from.
import gpu
import shading { Rgb, Vec2, fract, rgb, smoothstep }
import ../rules/board { Spot, columns, rows, spot }
import ../rules/doneness { fully_charred, fully_cooked }
import ../rules/heat { CellId }
import ../rules/hearth { Hearth }

// All but `celsius` run from 0.0 to 1.0.
pub data Reading { celsius: F32, cooked: F32 = 0.0, charred: F32 = 0.0, wetness: F32 = 0.0 }
pub Reading is vector

// A square's owner is the number of the piece that fills it, or else one of these.
pub const nobody: F32 = -1.0
pub const trapped_air: F32 = -2.0

pub data SquareReading { owner: F32, reading: Reading }

const outdoors = SquareReading { owner: nobody, reading: Reading { celsius: 20.0 } }

pub fn of_cell(hearth: Hearth, id: CellId) -> Reading {
  (cell, doneness) = (hearth.heat.cells[id], hearth.doneness[id])
  Reading {
    celsius: outdoors.reading.celsius + F32(cell.warmth()) / 1000.0,
    cooked: F32(doneness.cooked) / F32(fully_cooked),
    charred: F32(doneness.charred) / F32(fully_charred),
    wetness: F32(cell.water) / F32(max(cell.material.water, 1)),
  }
}

pub fn of_board(hearth: Hearth) -> gpu.Buffer<SquareReading> {
  var squares = List.filled(columns * rows, outdoors)
  for id, piece in hearth.layout.pieces {
    corner = piece.place else continue
    for part in piece.parts {
      squares[corner.shifted(part.offset).index()] = SquareReading {
        owner: F32(id),
        reading: of_cell(hearth, part.cell),
      }
    }
  }

  for y in 0..rows { add_trapped_air(edit squares, hearth, y) }
  gpu.Buffer.of(squares)
}

// Trapped air has no temperature in the rules. It's shown going from one wall's to the other's.
fn add_trapped_air(edit squares: List<SquareReading>, hearth: Hearth, y: Int) {
  var left = 0
  for right in 1..columns {
    if hearth.contacts.is_trapped(spot(right, y))
        and hearth.layout.board.at(spot(right, y)) == :air {
      continue
    }

    if right > left + 1 {
      (from, to) = (celsius_at(hearth, spot(left, y)), celsius_at(hearth, spot(right, y)))
      for x in left + 1..right {
        celsius = from + (to - from) * F32(x - left) / F32(right - left)
        squares[spot(x, y).index()] = SquareReading {
          owner: trapped_air,
          reading: Reading { celsius },
        }
      }
    }

    left = right
  }
}

fn celsius_at(hearth: Hearth, place: Spot) -> F32 {
  of_cell(hearth, hearth.layout.board.at(place).cell() else return outdoors.reading.celsius).celsius
}

// Blends the nearest squares that belong to one owner, so that a hot stone doesn't bleed into the
// potato beside it. It also gives how much of the point that owner covers.
pub fn sample(squares: gpu.Buffer<SquareReading>, at: Vec2, owner: F32) -> (Reading, F32) {
  (left, top) = ((at.x - 0.5).floor(), (at.y - 0.5).floor())
  var sum = outdoors.reading * 0.00001, cover: F32 = 0.00001
  for corner in 0..4 {
    (x, y) = (left + F32(corner % 2), top + F32(corner / 2))
    square =
      squares.items()[y.to_int_clamped(0, rows - 1) * columns + x.to_int_clamped(0, columns - 1)]
    nearness = (1.001 - (x + 0.5 - at.x).abs()) * (1.001 - (y + 0.5 - at.y).abs())
    weight = if square.owner == owner { nearness } else { 0.0 }
    sum += square.reading * weight
    cover += weight
  }

  (sum / cover, cover)
}

// The light that stands for heat. It starts far sooner than a real glow would, so that the player
// can watch heat creep inward.
pub fn glow(celsius: F32) -> Rgb {
  rgb(0.2, 0.026, 0.0) * smoothstep(28.0, 120.0, celsius)
    + rgb(0.6, 0.12, 0.002) * smoothstep(80.0, 240.0, celsius)
    + rgb(1.2, 0.6, 0.06) * smoothstep(200.0, 520.0, celsius)
}

// This is 1.0 on the lines between cells.
pub fn cell_lines(at: Vec2, pixel: F32) -> F32 {
  from_line = (at.map(fract) - 0.5).abs()
  smoothstep(0.5 - pixel, 0.5, max(from_line.x, from_line.y)) * smoothstep(0.4, 0.15, pixel)
}
