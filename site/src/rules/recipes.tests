import ./advice { advice_for }
import ./camp_helpers { cooked_until }
import ./hand { Hand }
import ./serving { Verdict }

fn verdicts_at_sunset(afternoon: Afternoon, steps: List<Step>) -> List<Verdict> {
  cooked_until(200.0, afternoon, steps).dinner().map(serving => serving.verdict())
}

test "the camper chars one potato to make her point, and cooks the other two" {
  expect verdicts_at_sunset(:potatoes, potatoes()) == [:charred_and_raw, :perfect, :perfect]
}

test "all three potatoes can be cooked" {
  steps = carry(big_pot, 56.0, 40.0)
    + carry(first_food, 47.0, 44.0)
    + carry(first_food + 1, 64.0, 44.0)
    + aim(44.0, 54.0)
    + carry(dome, 56.0, 41.0)
    + at(78.0, "One is done, so it makes room for the third.")
    + carry(first_food, 110.0, 54.0)
    + carry(first_food + 2, 47.0, 44.0)
    + bury(102.0, 118.0, passes: 2)
    + at(108.0, "")
    + put_away(dome)
    + bury(32.0, 80.0, passes: 3)
  expect verdicts_at_sunset(:potatoes, steps) == [:perfect, :perfect, :perfect]
}

test "her other recipes earn full marks, and leave dinner tucked in" {
  afternoon: Afternoon = each(:patchy, :windy, :early_front)
  camp = cooked_until(200.0, afternoon, recipe_for(afternoon))
  expect camp.dinner().all(serving => serving.verdict() == :perfect)
  expect advice_for(camp, Hand.new()) == :wait
}

test "her dinner is still unfinished when the clouds arrive" {
  afternoon: Afternoon = each(:potatoes, :windy, :early_front)
  camp = cooked_until(afternoon.weather().clouds_arrive, afternoon, recipe_for(afternoon))
  expect camp.dinner().all(serving => serving.raw_percent > 40)
  expect camp.dinner().all(
    serving => 100 - serving.raw_percent - serving.burnt_percent <= serving.progress_percent < 100
  )
}

test "without the straw, none of her recipes earns full marks" {
  afternoon: Afternoon = each(:patchy, :windy, :early_front)
  steps = recipe_for(afternoon).filter(step => step != :press(:straw))
  expect not verdicts_at_sunset(afternoon, steps).all(verdict => verdict == :perfect)
}

// These figures were taken before there was any basting.
test "her dinners, which are never basted, come out the same to the last unit" {
  set_time_limit(5m)
  (afternoon, account, cooked, charred) = each(
    (
      Afternoon.potatoes,
      [5_821_383_784, 1_723_356_578, 814_859_502, 1_320_920_626],
      10_909_346,
      1_563_829,
    ),
    (Afternoon.patchy, [3_721_934_417, 1_918_685_502, 580_277_788, 224_839_949], 7_359_000, 1545),
    (
      Afternoon.windy,
      [6_797_133_124, 3_590_656_538, 1_229_618_473, 239_513_191],
      11_451_000,
      11_005,
    ),
    (
      Afternoon.early_front,
      [3_307_664_963, 770_332_451, 770_856_793, 790_828_825],
      8_250_000,
      606_175,
    ),
  )
  hearth = cooked_until(200.0, afternoon, recipe_for(afternoon)).hearth
  heat = hearth.heat
  expect [heat.absorbed, heat.lost_to_air, heat.lost_to_ground, heat.lost_as_steam] == account
  expect hearth.doneness.sum(it => it.cooked) == cooked
  expect hearth.doneness.sum(it => it.charred) == charred
}
