import shading { vec2 }

test "the probe names what it touches, and says how wet and how done a food is" {
  var hearth = Hearth.new([:slab, :potato])
  hearth.put(0, vec2(30.0, 60.0))
  hearth.put(1, vec2(80.0, 60.0))
  hearth.strew(vec2(110.0, 56.0))
  expect describe(hearth, vec2(30.0, 56.0)) == "Slab, 20 °C"
  expect describe(hearth, vec2(110.0, 56.0)) == "Straw, 20 °C"
  expect describe(hearth, vec2(30.0, 20.0)) is none

  heart = hearth.layout.board.at(Spot.under(vec2(80.0, 55.0))).cell() else panic("no potato")
  hearth.shine([heart], 11_400_000)
  expect describe(hearth, vec2(80.0, 55.0)) == "Potato, 100 °C, 0% cooked, 50% wet"
  hearth.shine([heart], 8_000_000)
  expect describe(hearth, vec2(80.0, 55.0)) == "Potato, 120 °C, 0% cooked, dry"
  hearth.shine([heart], 500_000_000)
  for _ in 0..30 { hearth.simmer() }
  expect describe(hearth, vec2(80.0, 55.0)) == "Potato, 9148 °C, burnt, dry"
}
