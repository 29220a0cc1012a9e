import shading { vec2 }
import test_tabs { BrowserTab, css, wait }
import ../page_helpers {
  click, clock, color, drag, draw, gear_out, open_camp, point_at, press, reading, switched_on,
  watch_camper,
}
import ../rules/camp { Camp }
import ../rules/probe

with test_tabs

fn is_past(tab: BrowserTab) -> Bool { tab.count(css("main.past")) == 1 }

fn gauges(tab: BrowserTab) -> List<Text> { tab.texts(css(".dinner li, .sunlight p")) }

test "a look shows the slab as it was, nothing can be touched, and Escape keeps the potato" {
  set_time_limit(20m)
  tab = open_camp()
  for _ in 0..21 { tab.press("shift+right") }
  for _ in 0..44 { tab.press("shift+down") }
  tab.press(".")
  wait(10250ms)
  expect clock(tab) == "3:01 pm" and not is_past(tab)

  press(tab, ["g", "up", "up", "z", "z"])
  expect clock(tab) == "2:55 pm" and is_past(tab) and tab.is_visible("Looking back at 2:55 pm")
  shown = gauges(tab)
  drag(tab, (56.0, 56.0), (20.0, 20.0))
  press(tab, ["g", "f", "p", "left", "shift+up", "2", "h"])
  wait(10s)
  expect clock(tab) == "2:55 pm" and gauges(tab) == shown and tab.count(css(".legend")) == 1

  var camp = Camp.new(:potatoes)
  for _ in 0..1100 { camp.tick() }
  point_at(tab, 42.5, 55.5)
  wait(250ms)
  expect tab.texts(css(".probe")).first() == probe.describe(camp.hearth, vec2(42.5, 55.5))

  // The heat view is of the mark too, and at two o'clock the slab was cold.
  draw(tab)
  warm = color(tab, 42.5, 55.5)
  for _ in 0..11 { tab.press("z") }
  draw(tab)
  cold = color(tab, 42.5, 55.5)
  expect warm.r > cold.r + 40 and cold.b > cold.r + 30
  expect reading(tab) == "Slab, 20 °C"
  expect gauges(tab).last() == "0 kJ caught = 0 stored + 0 lost"

  // It goes on from 3:01 and a half, by one hurried frame.
  press(tab, ["escape"])
  expect clock(tab) == "3:03 pm" and not is_past(tab)
  expect tab.attribute("Hurry", "aria-pressed") == "true"
  expect switched_on(tab) == ["Hand", "Heat view"]

  // A hand that's full reads nothing.
  expect reading(tab) == ""
  press(tab, ["p", "g"])
  expect tab.has_text(css(".probe"), "Potato")
}

test "the buttons step back and forward, the help can be read meanwhile, and the camper waits" {
  set_time_limit(10m)
  tab = watch_camper()
  wait(7s)
  for (button, time) in [
    ("Look back", "2:10 pm"), ("Look back", "2:05 pm"), ("Step forward", "2:10 pm"),
  ] {
    click(tab, button)
    expect is_past(tab) and clock(tab) == time
  }

  press(tab, ["?"])
  for words in ["Step forward", "every five minutes", "Cook on from here"] {
    expect tab.has_text(css("dialog"), words)
  }

  press(tab, ["escape"])
  expect is_past(tab) and tab.count(css("dialog")) == 0

  click(tab, "Back to now")
  expect not is_past(tab) and clock(tab) == "2:11 pm" and tab.is_visible("My turn")
  press(tab, ["z", "x"])
  expect not is_past(tab)

  // A tooltip that's showing takes an Escape for itself, so the press has to put it away.
  tab.hover("Look back")
  wait(1s)
  expect tab.count(css("[role=tooltip]")) == 1
  tab.click("Look back")
  wait(1s)
  expect is_past(tab)
  press(tab, ["escape"])
  expect not is_past(tab)
}

test "cooking on asks first during a dinner, and either question's Keep cooking returns to now" {
  set_time_limit(20m)
  tab = open_camp()
  press(tab, ["f", "2", "h", "."])
  wait(19750ms)
  expect clock(tab) == "4:00 pm"
  for answer in ["Keep cooking", "Throw it away"] {
    press(tab, ["z"], times: 7)
    click(tab, "Cook on from here")
    expect tab.is_visible("Throw away everything after 3:30 pm?") and tab.is_focused("Keep cooking")
    expect tab.texts(css("dialog button")) == ["Keep cooking", "Throw it away"]
    press(tab, ["z", "x", "x"])
    expect clock(tab) == "3:30 pm"

    // One hurried frame goes by after the answer.
    click(tab, answer)
    (time, pace) = if answer == "Keep cooking" {
      ("4:01 pm", "Hurry")
    } else {
      ("3:30 pm", "Pause")
    }

    expect not is_past(tab) and clock(tab) == time and tab.attribute(pace, "aria-pressed") == "true"
  }

  expect switched_on(tab) == ["Straw", "Follow the sun", "Heat view"]
  press(tab, ["z"], times: 13)
  expect clock(tab) == "2:30 pm"
  click(tab, "Show me")
  expect tab.is_visible("Throw this dinner away?")
  press(tab, ["escape"])
  expect not is_past(tab) and clock(tab) == "3:30 pm"
}

test "cooking on takes over from the camper unasked, with her pack as it was" {
  set_time_limit(10m)
  tab = watch_camper()
  tab.press(".")
  wait(4s)
  expect gear_out(tab) == ["Big pot", "Glass dome", "Slab"]
  press(tab, ["z"], times: 5)
  click(tab, "Cook on from here")
  expect clock(tab) == "2:00 pm" and not is_past(tab) and not tab.is_visible("My turn")
  expect gear_out(tab) == ["Slab"]
  expect tab.attribute("Follow the sun", "aria-pressed") == "false"

  click(tab, "Start over")
  expect tab.is_visible("Throw this dinner away?")
}
