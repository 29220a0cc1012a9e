// Works out from the board which cells can pass heat to which, and how easily.
import ./board { Board, Spot, columns, rows, spot }
import ./cell { Cell }
import ./heat { CellId, Heat, Sink }
import ./material { Conductance, Percent }

// These are conductances, for one side of one cell. Glass sends radiant heat back where it came
// from, which is why a dome keeps things warm.
const to_still_air = 75
const to_ground = 40
const across_trapped_air = 260
const across_trapped_air_to_glass = 32

// A dry crust conducts this many times worse than the food did while it was wet.
const crust_resistance = 2

// At this temperature a surface loses as much again by glowing as it does to the air.
const glowing_celsius = 420

const sides = [spot(1, 0), spot(0, 1), spot(-1, 0), spot(0, -1)]

data Link { a: CellId, b: CellId, conductance: Conductance }
data Leak { cell: CellId, sink: Sink, conductance: Conductance }

// `is_outdoors` says of each square whether it's air that the wind can reach.
pub type Contacts { links: List<Link> = [], leaks: List<Leak> = [], is_outdoors: List<Bool> }

pub fn Contacts.survey(board: Board, heat: Heat, wind: Percent) -> Contacts {
  var contacts = Contacts { is_outdoors: find_outdoors(board) }
  to_open_air = to_still_air + to_still_air * wind / 50
  board.each_cell((place, id) => {
    for side in sides { contacts.add_side(board, heat, id, place, side, to_open_air) }
  })

  contacts
}

// Moves one tick's heat through every contact.
pub fn Contacts.pass_heat(self, edit heat: Heat) {
  for link in @links { heat.conduct(link.a, link.b, link.conductance) }
  for leak in @leaks { heat.leak(leak.cell, leak.sink, leak.conductance) }
}

// Whether a square of air is shut in, as it is in a pot or under a dome.
pub fn Contacts.is_trapped(self, place: Spot) -> Bool {
  place.is_on_board() and not @is_outdoors[place.index()]
}

// Trapped air holds no heat of its own. It links each surface to the one that faces it.
fn Contacts.add_side(
  edit self,
  board: Board,
  heat: Heat,
  id: CellId,
  place: Spot,
  side: Spot,
  to_open_air: Int,
) {
  proved require to_open_air >= to_still_air

  spec beside = board.at(place.shifted(side))

  // A side loses heat to the ground if it's on the ground, and to the air if it's in the open.
  claim if beside == :ground { adds_leak(old self, self, id, :ground) }
  claim if beside == :air and not (old self).is_trapped(place.shifted(side)) {
    adds_leak(old self, self, id, :air)
  }

  // A side that touches another cell loses nothing, and the two are linked just once.
  claim if beside is :solid(other) | :straw(other) {
    if id < other { adds_link(old self, self, id, other) } else { identical(self, old self) }
  }

  here = heat.cells[id]
  var facing = place.shifted(side)
  is_touching = board.at(facing) != :air
  while board.at(facing) == :air and @is_trapped(facing) { facing = facing.shifted(side) }

  match board.at(facing) {
    :air => @add_leak(id, :air, in_series(to_surface(here), with_glow(to_open_air, here)))
    :ground => @add_leak(id, :ground, in_series(to_surface(here), to_ground))

    // Each pair is met from both ends, and only one of them adds the link.
    :solid(other) | :straw(other) if id < other => {
      there = heat.cells[other]
      direct = in_series(to_surface(here), to_surface(there))
      conductance = if is_touching { direct } else { in_series(direct, across_gap(here, there)) }
      @links.push(Link { a: id, b: other, conductance })
    }
    else => {}
  }
}

spec fn adds_leak(before: Contacts, after: Contacts, cell: CellId, sink: Sink) -> Bool {
  after.links == before.links
    and after.leaks.last() is some(leak)
    and after.leaks == before.leaks + [leak]
    and leak.cell == cell
    and leak.sink == sink
    and leak.conductance > 0
}

spec fn adds_link(before: Contacts, after: Contacts, a: CellId, b: CellId) -> Bool {
  after.leaks == before.leaks
    and after.links.last() is some(link)
    and after.links == before.links + [link]
    and link.a == a
    and link.b == b
    and link.conductance > 0
}

fn Contacts.add_leak(edit self, cell: CellId, sink: Sink, conductance: Conductance) {
  @leaks.push(Leak { cell, sink, conductance })
}

// The conductance from the middle of a cell to its side, which is half of the way to the next.
fn to_surface(cell: Cell) -> Int {
  is_crust = cell.water == 0 and cell.material.water > 0
  2 * cell.material.conductance / (if is_crust { crust_resistance } else { 1 })
}

fn across_gap(a: Cell, b: Cell) -> Int {
  if a.material.is_clear() or b.material.is_clear() { return across_trapped_air_to_glass }
  with_glow(across_trapped_air, if a.warmth() > b.warmth() { a } else { b })
}

fn with_glow(conductance: Int, cell: Cell) -> Int {
  conductance + conductance * cell.celsius().pow(2) / glowing_celsius.pow(2)
}

fn in_series(a: Int, b: Int) -> Int { a * b / (a + b) }

// Floods the air inward from the top and the two sides.
fn find_outdoors(board: Board) -> List<Bool> {
  var is_outdoors = List.filled(columns * rows, false)
  var frontier = List.filled_by(columns, x => spot(x, 0))
  for y in 0..rows { frontier.extend([spot(0, y), spot(columns - 1, y)]) }

  while frontier.pop() is some(place) {
    if not place.is_on_board() or is_outdoors[place.index()] or board.at(place) != :air { continue }
    is_outdoors[place.index()] = true
    for side in sides { frontier.push(place.shifted(side)) }
  }

  is_outdoors
}
