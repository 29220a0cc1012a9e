// The verdict on a dinner that's been played out. panels/verdicts.tests has it on the page.
import ./rules/camp_helpers { first_potato }
import ./rules/probe
import ./world { World }
import ./world_helpers { play_to_sunset }

test "the camper's first potato is charred around a heart that's only partly cooked" {
  set_time_limit(5m)
  var world = World.watching(:potatoes)
  play_to_sunset(edit world)
  heart = world.camp.hearth.layout.pieces[first_potato].center() else panic("it's in the pack")
  expect (probe.describe(world.camp.hearth, heart) else "nothing").contains(" 44% cooked")

  potato = world.camp.dinner()[0]
  expect (potato.verdict().words, potato.raw_percent, potato.burnt_percent, potato.celsius)
    == ("Charred around a raw heart", 69, 16, 25)
}
