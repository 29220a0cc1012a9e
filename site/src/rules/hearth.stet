// The things that are set out to cook, and the heat in them.
import shading { Vec2 }
import ./board { Board, Spot }
import ./contacts { Contacts }
import ./doneness { Doneness }
import ./heat { CellId, Heat }
import ./layout { Layout, PieceId }
import ./material { Percent }
import ./piece { Piece }
import ./shape { Kind }
import ./straw { Bale }

pub const ticks_per_second = 30

// Conductances change as things dry out and glow, so even a still scene is surveyed this often.
const ticks_per_survey = 15

const straw_burns_celsius = 450

// `doneness` has an entry for each of the heat's cells. `embers` is where straw burned away in the
// latest tick. `is_disturbed` is whether the board has changed since the last `settle`, or things
// are still falling.
pub type Hearth {
  pub readonly heat: Heat,
  pub readonly layout: Layout,
  pub readonly doneness: List<Doneness>,
  pub readonly contacts: Contacts,
  pub readonly embers: List<Spot> = [],
  bale: Bale,
  wind: Percent,
  pub readonly is_disturbed: Bool = true,
  ticks_since_survey: Int = 0,
}
  // Every part of every piece has its heat and its doneness.
  claim @doneness.size == @heat.cells.size
  claim every piece in @layout.pieces {
    every part in piece.parts { part.cell < @heat.cells.size }
  }

  // Pieces never overlap, and no straw takes a square from one.
  claim @layout.is_in_order()

  // Once things have stopped falling, no straw hangs in the air.
  claim @is_disturbed or straw.is_all_supported(@layout.board)

  // No change to the board goes unnoticed.
  claim every pub method except [settle] {
    @is_disturbed or (not old @is_disturbed and identical(@layout.board, old @layout.board))
  }

  claim every pub method except [shine] { @heat.absorbed == old @heat.absorbed }
  claim every pub method except [baste] { @heat.poured == old @heat.poured }

// Everything begins in the pack, at the air's temperature.
pub fn Hearth.new(kinds: [Kind], wind: Percent = 0) -> Hearth {
  var heat = Heat.new(), pieces = List<Piece>()
  for kind in kinds { pieces.push(Piece.new(kind, edit heat)) }

  bale = Bale.new(edit heat)
  layout = Layout.new(pieces)
  contacts = Contacts.survey(layout.board, heat, wind)
  Hearth {
    doneness: List.filled(heat.cells.size, Doneness.raw()),
    heat,
    layout,
    contacts,
    bale,
    wind,
  }
}

// ## What a hand can do

pub fn Hearth.pick_up(edit self, id: PieceId) { @layout.pick_up(id) }

pub fn Hearth.carry_to(edit self, point: Vec2) {
  claim only_what_is_gone_is_chilled(old @heat, @heat, @layout.board)

  // A wisp in a pot arrives with it, and with all its heat, unless it would land on a piece.
  claim every place: Spot {
    if (old @layout).carries_straw_at(place) and (old @layout).board.at(place) is :straw(id) {
      landing = @layout.board.at(place.shifted(@layout.step_since(old @layout)))
      landing is :solid(_)
        or (landing == :straw(id) and @heat.cells.get(id) == (old @heat).cells.get(id))
    }
  }

  @layout.carry_to(point)
  @is_disturbed = true
  @chill_what_is_gone()
}

pub fn Hearth.let_go(edit self) {
  @layout.let_go()
  @is_disturbed = true
}

pub fn Hearth.put(edit self, id: PieceId, point: Vec2) {
  @pick_up(id)
  @carry_to(point)
  @let_go()
}

// Dinner stays out, where it can be served.
pub fn Hearth.pack(edit self, id: PieceId) {
  claim identical(self, old self) or only_what_is_gone_is_chilled(old @heat, @heat, @layout.board)

  if @layout.pieces[id].kind.is_food() { return }
  @layout.pack(id)
  @is_disturbed = true
  @chill_what_is_gone()
}

pub fn Hearth.strew(edit self, point: Vec2) {
  @bale.strew(edit @layout.board, point)
  @is_disturbed = true
}

pub fn Hearth.rake(edit self, point: Vec2) {
  claim only_what_is_gone_is_chilled(old @heat, @heat, @layout.board)

  straw.rake(edit @layout.board, point)
  @is_disturbed = true
  @chill_what_is_gone()
}

// Whether this is a food that has lost any water.
pub fn Hearth.can_baste(self, id: PieceId) -> Bool {
  piece = @layout.pieces[id]
  piece.kind.is_food() and piece.parts.any(part => @heat.cells[part.cell].has_lost_water())
}

pub fn Hearth.baste(edit self, id: PieceId) {
  claim @is_basted_from(old self, id)

  for part in @layout.pieces[id].parts { @heat.baste(part.cell) }
}

// Each of the piece's cells is basted, and no other has changed. Nothing has moved, and nothing is
// any less cooked or burnt.
pub spec fn Hearth.is_basted_from(self, before: Hearth, id: PieceId) -> Bool {
  identical(self, Hearth { ..before, heat: @heat })
    and @heat.lost_to_air == before.heat.lost_to_air
    and @heat.lost_to_ground == before.heat.lost_to_ground
    and every cell, was in before.heat.cells {
      if any part in before.layout.pieces[id].parts { part.cell == cell } {
        @heat.cells[cell].is_basted_from(was)
      } else {
        @heat.cells[cell] == was
      }
    }
}

// ## Time passing

pub fn Hearth.shine(edit self, path: [CellId], energy: u32) { @heat.shine(path, energy) }

// Lets things fall for one tick. It returns whether the board has changed since the last call.
pub fn Hearth.settle(edit self) -> Bool {
  claim result or (not old @is_disturbed and identical(@layout.board, old @layout.board))

  @ticks_since_survey += 1
  has_changed = @is_disturbed
  if has_changed {
    @fall()
    @fall()
  }

  if has_changed or @ticks_since_survey >= ticks_per_survey {
    @contacts = Contacts.survey(@layout.board, @heat, @wind)
    @ticks_since_survey %= ticks_per_survey
  }

  has_changed
}

// Lets heat spread, and food cook, for one tick.
pub fn Hearth.simmer(edit self) {
  claim identical(@layout, old @layout)

  @contacts.pass_heat(edit @heat)
  for piece in @layout.pieces {
    if not piece.kind.is_food() { continue }
    for part in piece.parts { @doneness[part.cell].cook(@heat.cells[part.cell]) }
  }
}

// Straw smoulders away without a flame, so the sun is still the only source of heat.
pub fn Hearth.smoulder(edit self) {
  claim @is_all_straw_below(450)
  claim @embers.is_empty() or only_what_is_gone_is_chilled(old @heat, @heat, @layout.board)

  @embers.clear()
  wisps = straw.strewn(@layout.board)
  for done, (place, id) in wisps {
    // Any wisp that's left is either cool, or has still to be looked at.
    invariant every at: Spot {
      if @layout.board.at(at) is :straw(left) {
        (@heat.cells.get(left) is some(cell) and cell.celsius() < straw_burns_celsius)
          or any later in done..wisps.size { wisps[later] == (at, left) }
      }
    }

    if @heat.cells[id].celsius() < straw_burns_celsius { continue }
    @layout.board.set(place, :air)
    @embers.push(place)
    @is_disturbed = true
  }

  if not @embers.is_empty() { @chill_what_is_gone() }
}

fn Hearth.fall(edit self) {
  has_piece_moved = @layout.settle()
  has_straw_moved = straw.settle(edit @layout.board)
  @is_disturbed = has_piece_moved or has_straw_moved
}

// Whatever was packed, raked up, pushed aside or burned takes its heat with it. That can't wait for
// the next tick, since the player can bring it back while the clock is paused.
fn Hearth.chill_what_is_gone(edit self) {
  claim only_what_is_gone_is_chilled(old @heat, @heat, @layout.board)

  for id, is_here in @layout.board.roll_call(@heat.cells.size) {
    if not is_here { @heat.chill(id) }
  }
}

// Nothing that's off the board has any heat, nothing that's on it has changed, and the air took the
// difference.
spec fn only_what_is_gone_is_chilled(before: Heat, after: Heat, board: Board) -> Bool {
  after.cells.size == before.cells.size
    and after.lost_to_ground == before.lost_to_ground
    and after.lost_as_steam == before.lost_as_steam
    and every id, cell in after.cells {
      if board.has(id) { cell == before.cells[id] } else { cell.heat == 0 }
    }
}

pub spec fn Hearth.is_all_straw_below(self, celsius: Int) -> Bool {
  every place: Spot {
    if @layout.board.at(place) is :straw(id) {
      @heat.cells.get(id) is some(cell) and cell.celsius() < celsius
    }
  }
}

// The mean temperature of a piece's cells.
pub fn Hearth.celsius_of(self, id: PieceId) -> Int {
  parts = @layout.pieces[id].parts
  parts.sum(part => @heat.cells[part.cell].celsius()) / parts.size
}
