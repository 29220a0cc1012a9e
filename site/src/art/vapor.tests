import ../rules/camp_helpers { Cooking }
import ../rules/recipes { recipe_for }

fn puffs_at(seconds: F32) -> List<Puff> {
  var cooking = Cooking.new(:potatoes, recipe_for(:potatoes)), vapor = Vapor.new()
  while cooking.camp.seconds() < seconds {
    cooking.tick()
    vapor.advance(cooking.camp, 0.0, 1.0 / 30.0)
  }

  vapor.puffs
}

test "cold food gives off nothing" { expect puffs_at(1.0).is_empty() }

test "a potato in the beam smokes" {
  expect puffs_at(30.0).count(puff => puff.kind == :smoke and puff.at.x < 20.0) > 10
}

test "a boiling pot steams from under its lid, and doesn't smoke" {
  puffs = puffs_at(100.0)
  expect puffs.size > 10 and puffs.all(puff => puff.kind == :steam and puff.at.y < 35.0)
}
