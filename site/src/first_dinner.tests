// The first dinner that README.md walks a new player through. Change the two together.
import shading { vec2 }
import test_tabs { css, wait }
import ./page_helpers { click, clock, drag, full_window, lift, move, open_camp, press_at, put_down }
import ./rules/afternoon { big_pot }
import ./world { World }
import ./world_helpers { obey_all, play_to_sunset, play_until }

test "the README's first dinner gets three stars for each potato in the pot" with test_tabs {
  set_time_limit(20m)
  tab = open_camp(window: full_window)
  for button in ["Pause", "Big pot"] { click(tab, button) }
  press_at(tab, (56.0, 40.0))
  drag(tab, (89.0, 55.0), (47.0, 43.0))
  drag(tab, (108.0, 55.0), (65.0, 43.0))
  for button in ["Follow the sun", "Play"] { click(tab, button) }

  wait(69500ms)
  expect clock(tab) == "3:45 pm"
  click(tab, "Baste")
  press_at(tab, (47.0, 44.0))

  wait(39500ms)
  expect clock(tab) == "4:45 pm"
  click(tab, "Straw")
  put_down(tab, (56.0, 20.0))
  for x in [48.0, 40.0, 34.0, 40.0, 48.0, 56.0, 64.0, 72.0, 78.0, 72.0, 64.0, 56.0] {
    move(tab, (x, 20.0))
    wait(500ms)
  }

  lift(tab)
  click(tab, "Hurry")
  wait(27s)
  expect tab.texts(css(".stars")) == ["★★★", "★★★", "☆☆☆"]
  expect tab.texts(css(".verdicts strong"))
    == ["Cooked through, and hot", "Cooked through, and hot", "Raw"]
}

test "it comes out the same if the pot is off the slab's middle, and each step is early or late" {
  set_time_limit(5m)
  middle = each(F32(52.0), 60.0)
  (baste_at, bury_at) = each(("3:20 pm", "4:35 pm"), ("4:10 pm", "5:00 pm"))
  var world = World.new(:potatoes)
  play_until(edit world, "2:03 pm")
  obey_all(edit world, [:set_pace(:paused), :fetch(big_pot)])
  world_helpers.press_at(edit world, vec2(middle, 39.0))
  world_helpers.drag(edit world, vec2(89.0, 55.0), vec2(middle - 9.0, 43.0))
  world_helpers.drag(edit world, vec2(108.0, 55.0), vec2(middle + 9.0, 43.0))
  obey_all(edit world, [:follow(true), :choose(:baste)])

  play_until(edit world, baste_at)
  world_helpers.press_at(edit world, vec2(middle - 9.0, 44.0))

  play_until(edit world, bury_at)
  obey_all(edit world, [:choose(:straw), :point(vec2(middle, 20.0)), :press])
  for step in 0..100 {
    world.obey(:point(vec2(middle - 22.0 + 2.2 * F32((step % 40 - 20).abs()), 20.0)))
    world.advance(0.05)
  }

  world.obey(:end_press(:lifted))
  play_to_sunset(edit world)
  expect world.camp.dinner().map(it => it.verdict()) == [:perfect, :perfect, :raw]
}
