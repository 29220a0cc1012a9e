// Helpers for the tests that work on a bare camp, with no world around it.
import ./afternoon { Afternoon, first_food }
import ./camp { Camp }
import ./cook { Cook, Step }

// The first food of Three potatoes, and the only one of An early front.
pub const first_potato = first_food
pub const yam = first_food

// A camp has no `==`, because of its rays. They're only kept to be looked at.
pub fn is_same(camp: Camp, other: Camp) -> Bool {
  (camp.afternoon, camp.ticks, camp.is_following, camp.spoonfuls)
      == (other.afternoon, other.ticks, other.is_following, other.spoonfuls)
    and camp.hearth == other.hearth
    and camp.dish == other.dish
}

pub fn run_until(edit camp: Camp, seconds: F32) {
  while camp.seconds() < seconds { camp.tick() }
}

// The camper following a recipe. The world and the page are checked against this, so it mustn't
// share their loop.
pub type Cooking { pub readonly camp: Camp, cook: Cook }

pub fn Cooking.new(afternoon: Afternoon, steps: List<Step>) -> Cooking {
  Cooking { camp: Camp.new(afternoon), cook: Cook.new(steps) }
}

pub fn Cooking.tick(edit self) {
  @cook.tick(edit @camp)
  @camp.tick()
}

pub fn cooked_until(seconds: F32, afternoon: Afternoon, steps: List<Step>) -> Camp {
  var cooking = Cooking.new(afternoon, steps)
  while cooking.camp.seconds() < seconds { cooking.tick() }
  cooking.camp
}
