// What heat has done to one cell of food. It takes both temperature and time, and can't be undone.
import ./cell { Cell }
import ./material { cooks_above }

// Both are counted in degrees times ticks. Boiling cooks a potato's cell in about 35 seconds.
pub const fully_cooked = 33_000
pub const fully_charred = 60_000

const browns_above_celsius = 135

// Past this, more heat doesn't cook any faster.
const most_cooking_degrees = 45

type Cooking = Int where 0 <= it <= fully_cooked
type Charring = Int where 0 <= it <= fully_charred

pub type Doneness { pub readonly cooked: Cooking = 0, pub readonly charred: Charring = 0 }

pub fn Doneness.raw() -> Doneness { Doneness {} }

// One tick's cooking.
pub fn Doneness.cook(edit self, cell: Cell) {
  claim @cooked >= old @cooked and @charred >= old @charred

  // Nothing that's still wet can brown, and nothing cooks without being hot.
  claim if cell.water > 0 { @charred == old @charred }
  claim if cell.celsius() <= 55 { identical(self, old self) }

  // Boiling does cook any food, and a dry crust that's far hotter does char.
  spec is_food = cell.material is :tuber | :fruit | :dough | :egg
  claim if is_food and cell.celsius() >= 100 { @cooked > old @cooked or @cooked == fully_cooked }
  claim if is_food and cell.celsius() >= 150 {
    @charred > old @charred or @charred == fully_charred
  }

  threshold = cooks_above(cell.material) else return
  celsius = cell.celsius()
  @cooked = min(@cooked + (celsius - threshold).clamp(0, most_cooking_degrees), fully_cooked)
  @charred = min(@charred + max(celsius - browns_above_celsius, 0), fully_charred)
}

// Up to this point a crust is only golden.
pub fn Doneness.is_burnt(self) -> Bool { @charred * 2 > fully_charred }

pub fn Doneness.is_raw(self) -> Bool { @cooked < fully_cooked and not @is_burnt() }
