test "each unit of heat goes under its own heading" {
  var heat = Heat.new()
  (potato, pot) = (heat.add(:tuber), heat.add(:iron))
  heat.shine([potato], 10_000_000)
  heat.shine([pot], 600_000)
  heat.leak(pot, :air, 100)
  heat.leak(potato, :ground, 100)
  expect Account.of(heat) == Account {
    in_food: 2_872_000,
    in_gear: 568_100,
    to_air: 1900,
    to_ground: 8000,
    as_steam: 3_620_000,
  }
}
