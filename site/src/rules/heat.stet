// All the heat in the camp, and the account of where it has gone. Other modules say which cells
// touch and which ones a ray meets, but only these methods move heat, so the rules here hold
// whatever they say.
import ./cell { Cell, degree }
import ./material { Conductance, Material }

// A cell's position in `Heat.cells`, which stays the same wherever the cell is carried.
pub type CellId = Size

pub type Sink = air | ground

// `poured` is the water that basting has given back, measured as a cell's is.
pub type Heat {
  pub readonly cells: List<Cell> = [],
  pub readonly absorbed: Int = 0,
  pub readonly lost_to_air: Int = 0,
  pub readonly lost_to_ground: Int = 0,
  pub readonly lost_as_steam: Int = 0,
  pub readonly poured: Int = 0,
}
  // Every unit of sunlight absorbed is stored or counted as lost.
  claim @absorbed == @cells.sum(cell => cell.heat) + @lost_to_air + @lost_to_ground + @lost_as_steam

  // The heat that's counted as steam is just what boiled away the water that's gone, whether it was
  // there from the start or was poured on.
  claim @lost_as_steam == @poured + @cells.sum(cell => cell.material.water - cell.water)

  // Nothing is ever borrowed from the surroundings, so no more is stored than the sun gave.
  claim @lost_to_air >= 0 and @lost_to_ground >= 0 and @lost_as_steam >= 0

  // Only a ray brings heat in, and what's been lost never comes back.
  claim every pub method except [shine] { @absorbed == old @absorbed }
  claim every pub method {
    @lost_to_air >= old @lost_to_air
      and @lost_to_ground >= old @lost_to_ground
      and @lost_as_steam >= old @lost_as_steam
  }

  // Only basting brings water in.
  claim every pub method except [baste] { @poured == old @poured }

pub fn Heat.new() -> Heat { Heat {} }

// Adds a fresh cell, at the air's temperature.
pub fn Heat.add(edit self, material: Material) -> CellId {
  claim @cells == old @cells + [Cell.new(material)] and result == old @cells.size

  @cells.push(Cell.new(material))
  @cells.size - 1
}

// `path` is the cells that lie along a ray, nearest first. This is the position in it of the one
// that stops the ray.
pub fn Heat.first_absorber(self, path: [CellId]) -> Size? {
  claim if result is some(at) { at < path.size and @cells[path[at]].material != :glass }
  claim every before in 0..(result else path.size) { @cells[path[before]].material == :glass }

  path.find_where(id => not @cells[id].material.is_clear())
}

// Sends a ray of sunlight along a path.
pub fn Heat.shine(edit self, path: [CellId], energy: u32) {
  spec landing = (old self).first_absorber(path)

  // A ray heats only the first absorbing surface that it meets, and by that surface's share.
  claim if landing is none { identical(self, old self) }
  claim if landing is some(at) {
    every id in 0..@cells.size { id == path[at] or @cells[id] == (old @cells)[id] }
  }

  claim if landing is some(at) {
    @absorbed == old @absorbed + energy * (old @cells)[path[at]].material.darkness / 100
  }

  claim old @absorbed <= @absorbed <= old @absorbed + energy
  claim @lost_to_air == old @lost_to_air and @lost_to_ground == old @lost_to_ground

  at = @first_absorber(path) else return
  edit struck = @cells[path[at]]
  amount = Int(energy) * struck.material.darkness / 100
  @lost_as_steam += struck.warm(amount)
  @absorbed += amount
}

// Passes one tick's heat between two cells that are in contact.
pub fn Heat.conduct(edit self, a: CellId, b: CellId, conductance: Conductance) {
  spec before = old @cells

  claim @lost_to_air == old @lost_to_air and @lost_to_ground == old @lost_to_ground
  claim every id in 0..@cells.size { id == a or id == b or @cells[id] == before[id] }

  // Heat never flows from the cooler cell to the warmer.
  claim if before[a].warmth() >= before[b].warmth() {
    @cells[a].heat <= before[a].heat and @cells[b].heat >= before[b].heat
  }

  claim if before[b].warmth() >= before[a].warmth() {
    @cells[b].heat <= before[b].heat and @cells[a].heat >= before[a].heat
  }

  // Nor does so much flow that the two change places.
  claim if before[a].warmth() >= before[b].warmth() { @cells[a].warmth() >= @cells[b].warmth() }
  claim if before[b].warmth() >= before[a].warmth() { @cells[b].warmth() >= @cells[a].warmth() }

  // Some does flow, if they're a degree apart.
  claim if conductance > 0 and (before[a].warmth() - before[b].warmth()).abs() >= degree {
    @cells[a].heat < before[a].heat or @cells[b].heat < before[b].heat
  }

  (from, to) = if @cells[a].warmth() >= @cells[b].warmth() { (a, b) } else { (b, a) }
  amount = flow(@cells[from], @cells[to], conductance)
  @cells[from].cool(amount)
  @lost_as_steam += @cells[to].warm(amount)
}

// The flow is limited to what would bring the lighter cell halfway, so that however good the
// contact is, the two temperatures never swing past each other.
fn flow(from: Cell, to: Cell, conductance: Conductance) -> Size {
  proved require from.warmth() >= to.warmth()
  claim result <= from.heat
  claim if from.warmth() == to.warmth() { result == 0 }
  claim (from.heat - result) / from.material.capacity >= (to.heat + result) / to.material.capacity

  gap = from.warmth() - to.warmth()
  lighter = min(from.material.capacity, to.material.capacity)
  min(gap * conductance / degree, gap / 2 * lighter)
}

// Lets one tick's heat out of a cell, to the air or the ground.
pub fn Heat.leak(edit self, id: CellId, sink: Sink, conductance: Conductance) {
  spec before = (old @cells)[id]

  claim @cells[id].heat <= before.heat
  claim if conductance > 0 and before.warmth() >= degree { @cells[id].heat < before.heat }
  claim every other in 0..@cells.size { other == id or @cells[other] == (old @cells)[other] }

  // The loss is counted where it went, and nowhere else.
  claim if sink == :air {
    @lost_to_air - old @lost_to_air == before.heat - @cells[id].heat
  }

  claim if sink == :ground {
    @lost_to_ground - old @lost_to_ground == before.heat - @cells[id].heat
  }

  edit leaking = @cells[id]
  amount = min(leaking.warmth() * conductance / degree, leaking.heat)
  leaking.cool(amount)
  match sink {
    :air => @lost_to_air += amount
    :ground => @lost_to_ground += amount
  }
}

// A cell that's taken out of the scene gives all its heat to the air.
pub fn Heat.chill(edit self, id: CellId) {
  claim @cells[id].heat == 0 and @lost_to_air == old @lost_to_air + (old @cells)[id].heat
  claim every other in 0..@cells.size { other == id or @cells[other] == (old @cells)[other] }

  amount = @cells[id].heat
  @cells[id].cool(amount)
  @lost_to_air += amount
}

// Gives a cell back the water that it has lost.
pub fn Heat.baste(edit self, id: CellId) {
  claim @cells[id].is_basted_from((old @cells)[id])
  claim every other in 0..@cells.size { other == id or @cells[other] == (old @cells)[other] }
  claim @lost_to_air == old @lost_to_air and @lost_to_ground == old @lost_to_ground

  edit basted = @cells[id]
  @poured += basted.material.water - basted.water
  @lost_as_steam += basted.baste()
}
