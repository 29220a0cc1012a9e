// One square centimeter of a pot, a stone, a potato or a heap of straw.
import ./material { Material }

pub const air_celsius = 20
const boiling_celsius = 100

// Warmth is a temperature, in thousandths of a degree above the air's.
pub const degree = 1000
const boiling_warmth = (boiling_celsius - air_celsius) * degree

// `heat` is what the cell holds beyond what it would at the air's temperature. `water` is measured
// by the heat that it would take to boil it away.
pub type Cell { pub readonly material: Material, pub readonly heat: Size, pub readonly water: Size }
  // A wet cell cannot pass boiling.
  claim @water == 0 or @heat <= @material.capacity * boiling_warmth

  // However it's basted, it never holds more water than it began with.
  claim @water <= @material.water

pub fn Cell.new(material: Material) -> Cell { Cell { material, heat: 0, water: material.water } }

pub fn Cell.warmth(self) -> Size { @heat / @material.capacity }

pub fn Cell.celsius(self) -> Int {
  claim result == 20 + @heat / @material.capacity / 1000
  claim result >= 20
  claim if @water > 0 { result <= 100 }

  air_celsius + @warmth() / degree
}

// Adds heat, and returns the part of it that left again as steam.
pub fn Cell.warm(edit self, amount: Size) -> Size {
  claim @heat + result == old @heat + amount
  claim @water == old @water - result
  claim @material == old @material and @heat >= old @heat

  // No water goes until the cell is boiling.
  claim if result > 0 { @celsius() >= 100 }

  past_boiling = @heat + amount - @material.capacity * boiling_warmth
  steam = past_boiling.clamp(0, @water)
  @water -= steam
  @heat += amount - steam
  steam
}

pub fn Cell.cool(edit self, amount: Size) {
  proved require amount <= @heat
  claim @heat == old @heat - amount
  claim @material == old @material and @water == old @water

  @heat -= amount
}

pub fn Cell.has_lost_water(self) -> Bool { @water < @material.water }

// Gives back all the water that's been lost, and returns the heat that left as steam. A wet cell
// can't pass boiling, so in a crust that's hotter than that, the new water boils at once.
pub fn Cell.baste(edit self) -> Size {
  claim @is_basted_from(old self) and result == old @heat - @heat

  heat = @heat
  self = Cell.new(@material)
  @warm(heat)
}

// All its water is back and its heat is as it was, except that heat past boiling has boiled some
// away.
pub spec fn Cell.is_basted_from(self, before: Cell) -> Bool {
  steam = before.heat - @heat
  @material == before.material
    and @water == @material.water - steam
    and (steam == 0 or (steam > 0 and @celsius() >= 100))
}
