// Basting on the page. ../basting.tests has it as it's played on the world.
import test_tabs { BrowserTab, css, wait }
import ../page_helpers {
  account, click, clock, color, cook_on_before_sunset, drag, draw, draw_after, have_her_cook, press,
  reading, reading_at, spoonfuls, watch_camper,
}

with test_tabs

test "a press with Baste wets a burnt potato, uses one spoonful, and leaves the account alone" {
  set_time_limit(20m)
  tab = watch_camper()
  cook_on_before_sunset(tab, 140)
  expect clock(tab) == "4:40 pm" and reading_at(tab, 124.5, 49.5) == "Potato, 48 °C, burnt, dry"
  click(tab, "Baste")
  expect spoonfuls(tab) == "3" and tab.attribute("Baste", "aria-pressed") == "true"

  // The second press finds no water lost.
  for _ in 0..2 {
    drag(tab, (126.0, 55.0), (126.0, 55.0))
    expect reading_at(tab, 124.5, 49.5) == "Potato, 48 °C, burnt, 100% wet"
    expect spoonfuls(tab) == "2" and tab.attribute("Baste", "aria-description") == "2 left"
    expect account(tab) == "5,790 kJ caught = 3,253 stored + 2,537 lost"
    expect tab.attribute(css(".as-steam"), "data-tip") == "Lost as steam: 910 kJ"
  }
}

// Nothing else is blue in the air just over the first potato, while it's in the beam.
fn count_blue(tab: BrowserTab) -> Int {
  List
    .filled_by(60, at => color(tab, F64(8 + at % 12), F64(42 + at / 12)))
    .count(seen => seen.b > seen.r + 40 and seen.b > 200)
}

test "a splash is drawn over the food though the clock is paused, and is soon gone" {
  set_time_limit(20m)
  tab = watch_camper()
  wait(15s)
  press(tab, ["p", "4"])
  drag(tab, (14.0, 55.0), (14.0, 55.0))
  draw(tab)
  expect spoonfuls(tab) == "2" and count_blue(tab) > 5

  draw_after(tab, 500ms)
  expect count_blue(tab) == 0
}

// Moves the hand by the keys, and reads the cell that it comes to.
fn reach(tab: BrowserTab, across: Int, down: Int) -> Text {
  press(tab, List.filled(across.abs(), if across < 0 { "shift+left" } else { "shift+right" }))
  press(tab, List.filled(down.abs(), if down < 0 { "shift+up" } else { "shift+down" }))
  reading(tab)
}

// The hand begins at (68, 10). The apple has a dry cell at (34, 52), and the egg's driest is at
// (62, 51).
test "with the keys alone, a player bastes an apple in a buried pot, and nothing else" {
  set_time_limit(20m)
  tab = watch_camper()
  have_her_cook(tab, "Patchy sky")
  cook_on_before_sunset(tab, 60)
  expect clock(tab) == "6:00 pm"
  press(tab, ["4"])
  straw = reach(tab, -34, 26)
  expect straw.starts_with("Straw") and reach(tab, 0, 16) == "Apple, 90 °C, 100% cooked, dry"

  press(tab, ["g"])
  expect reach(tab, 0, 0) == "Apple, 90 °C, 100% cooked, 100% wet" and spoonfuls(tab) == "2"
  expect reach(tab, 0, -16) == straw
  expect reach(tab, 28, 15) == "Egg, 89 °C, 100% cooked, 97% wet"

  press(tab, ["z", "g", "escape"])
  expect spoonfuls(tab) == "2" and reach(tab, 0, 0).ends_with("97% wet")

  click(tab, "Start over")
  click(tab, "Throw it away")
  expect spoonfuls(tab) == "3"
}
