// What things are made of. The rules count heat in whole units, so that none is lost to rounding.

// The units of heat that warm one cell by a thousandth of a degree.
pub type Capacity = Int where 1 <= it <= 100

// The units of heat that cross a contact in one tick, for each degree between its two sides.
pub type Conductance = Int where 0 <= it <= 100_000

pub type Percent = Int where 0 <= it <= 100

// `darkness` is the share of a ray that the material absorbs. The rest is scattered and heats
// nothing, except that a material with no darkness lets the whole ray through. `water` is the heat
// that boils a fresh cell dry.
pub table Material | capacity: Capacity | conductance: Conductance | darkness: Percent
    | water: Size {
  iron  | 30 | 15_000 | 95 | 0
  stone | 26 | 6000   | 85 | 0
  glass | 12 | 900    | 0  | 0
  straw | 3  | 40     | 45 | 0
  tuber | 36 | 800    | 65 | 9_000_000
  fruit | 36 | 900    | 65 | 9_000_000
  dough | 20 | 650    | 50 | 3_000_000
  egg   | 36 | 900    | 40 | 7_000_000
}

pub fn Material.is_clear(self) -> Bool { @darkness == 0 }

// Glass is the only thing that a ray goes through.
claim every material: Material { material.is_clear() == (material == :glass) }

// The temperature above which a food cooks, in degrees Celsius.
pub table cooks_above(material: Material) -> Int? {
  :tuber => 68
  :fruit => 58
  :dough => 62
  :egg   => 60
  else   => none
}

// Every food begins wet, so it's held at boiling, and nothing else is.
claim every material: Material { (material.water > 0) == (cooks_above(material) is not none) }
