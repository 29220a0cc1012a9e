// Playing by the keys, and the sheet that explains the game.
import test_tabs { BrowserTab, css, role, wait }
import ../page_helpers {
  choose_afternoon, click, clock, cook_on_before_sunset, full_window, is_carrying, lift, move,
  open_camp, point_at, press, press_at, put_down, reading, reading_at, resize, spoonfuls,
  switched_on, watch_camper, watch_until_sunset,
}

with test_tabs

test "P pauses the afternoon that has just been chosen, and doesn't choose another" {
  set_time_limit(10m)
  tab = open_camp()
  choose_afternoon(tab, "A stiff breeze")
  wait(10s)
  choose_afternoon(tab, "A stiff breeze")  // Choosing it again changes nothing.
  tab.press("p")
  wait(5s)
  expect tab.has_text(css(".brief"), "A loaf and a potato")
    and tab.texts(role(:timer)) == ["2:15 pm"]
}

fn pace(tab: BrowserTab) -> Text? {
  tab.attribute(css("[aria-label=Pace] [aria-pressed=true]"), "aria-label")
}

test "a pace's key turns it on or goes back to Play, and a fresh start keeps only the heat view" {
  set_time_limit(10m)
  tab = open_camp(window: full_window)
  expect pace(tab) == "Play"
  for (key, next) in [
    (".", "Hurry"), ("p", "Pause"), ("p", "Play"), ("p", "Pause"), (".", "Hurry"), (".", "Play"),
  ] {
    press(tab, [key])
    expect pace(tab) == next
  }

  for button in ["Straw", "Heat view", "Follow the sun", "Hurry"] { click(tab, button) }
  expect switched_on(tab) == ["Straw", "Follow the sun", "Heat view"] and pace(tab) == "Hurry"
  for button in ["Start over", "Throw it away"] { click(tab, button) }
  expect switched_on(tab) == ["Hand", "Heat view"] and pace(tab) == "Play"
}

test "a tool that's chosen in the middle of a drag is only used by the next press" {
  set_time_limit(10m)
  tab = open_camp(window: full_window)
  click(tab, "Pause")
  put_down(tab, (62.0, 56.0))
  move(tab, (62.0, 40.0))
  press(tab, ["2"])
  move(tab, (62.0, 20.0))
  wait(250ms)
  expect switched_on(tab) == ["Straw"] and is_carrying(tab)

  lift(tab)
  expect reading_at(tab, 62.0, 20.0) == "Slab, 20 °C" and not is_carrying(tab)
  expect [14.5, 25.5, 40.0].all(y => reading_at(tab, 62.0, y) == "")

  press_at(tab, (100.0, 20.0))
  expect reading(tab) == "Straw, 20 °C"
}

// A hand that's strewing reads nothing, even over the slab.
fn is_strewing(tab: BrowserTab) -> Bool {
  point_at(tab, 20.0, 10.0)
  wait(2s)
  reading_at(tab, 62.0, 56.0) == ""
}

test "G goes on strewing until Escape, and during a look the first Escape only returns to now" {
  set_time_limit(10m)
  tab = open_camp(window: full_window)
  point_at(tab, 20.0, 10.0)
  press(tab, ["2", "g"])
  expect is_strewing(tab)
  press(tab, ["escape"])
  expect not is_strewing(tab) and reading_at(tab, 20.0, 59.5).starts_with("Straw")

  point_at(tab, 20.0, 10.0)
  press(tab, ["g", "z"])
  expect tab.is_visible("Back to now")
  press(tab, ["escape"])
  expect not tab.is_visible("Back to now") and is_strewing(tab)
  press(tab, ["escape"])
  expect not is_strewing(tab)
}

test "wherever the focus is, the keys are heard, and none of them starts the afternoon again" {
  set_time_limit(20m)
  tab = open_camp()
  wait(10s)
  tab.click("Pause")
  for _ in 0..=tab.count(css("button, select, input, [tabindex]")) {
    tab.press("tab")
    had_legend = tab.count(css(".legend")) == 1
    tab.press("h")
    expect (tab.count(css(".legend")) == 1) != had_legend

    for command in keys {
      if command.id is not :help | :heat { tab.press(command.keys) }
    }

    // Whichever pace those have left it at, this makes sure of a pause.
    wait(250ms)
    if tab.attribute("Pause", "aria-pressed") != "true" { tab.press("p") }
    wait(250ms)
    expect tab.has_text(css(".brief"), "Three potatoes") and tab.texts(role(:timer))[0] >= "2:15 pm"
  }
}

// The hand begins at (68, 10), and the first potato is at (89, 54).
test "with the keys alone, a player reads a potato, carries it to the slab and covers it" {
  set_time_limit(20m)
  tab = open_camp()
  tab.press("p")
  press(tab, ["shift+right"], times: 21)
  press(tab, ["shift+down"], times: 44)
  expect reading(tab) == "Potato, 20 °C, 0% cooked, 100% wet"

  tab.press("g")
  press(tab, ["up"], times: 4)
  press(tab, ["left"], times: 12)
  press(tab, ["g"])
  expect reading(tab) == "Potato, 20 °C, 0% cooked, 100% wet"
  press(tab, ["shift+down"], times: 8)
  expect tab.has_text(css(".probe"), "Slab")

  press(tab, ["shift+up"], times: 16)
  expect reading(tab) == ""
  for key in ["2", "g", "left", "g"] { press(tab, [key]) }
  expect reading(tab) == "Straw, 20 °C"
  for key in ["3", "g", "g"] { press(tab, [key]) }
  expect reading(tab) == ""
}

test "whatever a tooltip tells the pointer, Tab can reach too" {
  set_time_limit(20m)
  tab = open_camp()
  wait(10s)
  tab.press("p")

  var told = Set<Text>()
  for _ in 0..=tab.count(css("button, [tabindex]")) {
    tab.press("tab")
    wait(500ms)
    for tip in tab.texts(role(:tooltip)) { _ = told.add(tip) }
  }

  expect tab.count(css("[data-tip]:not(button, [tabindex='0'])")) == 0
  for start in ["0% cooked", "Stored in the food", "Lost as steam", "Clouds from 4:45 pm"] {
    expect any tip in told { tip.starts_with(start) }
  }
}

test "after a look, G bastes the potato that's being read, and not the one from before it" {
  set_time_limit(20m)
  tab = watch_camper()
  cook_on_before_sunset(tab, 205)
  press(tab, ["4"])
  expect reading_at(tab, 124.5, 49.5) == "Potato, 82 °C, burnt, dry"
  press(tab, ["z"])
  point_at(tab, 68.5, 49.5)
  press(tab, ["escape"])
  expect reading(tab) == "Potato, 99 °C, 26% cooked, 51% wet"

  press(tab, ["g"])
  expect reading(tab) == "Potato, 99 °C, 26% cooked, 100% wet" and spoonfuls(tab) == "2"
  expect reading_at(tab, 124.5, 49.5) == "Potato, 82 °C, burnt, dry"
}

test "a potato that the keys hold stays put, though the mouse moves during a look" {
  set_time_limit(20m)
  tab = watch_camper()
  cook_on_before_sunset(tab, 205)
  press(tab, ["shift+right"], times: 56)
  press(tab, ["shift+down"], times: 39)
  expect reading(tab) == "Potato, 82 °C, burnt, dry"
  press(tab, ["g", "z"])
  for x in [100.0, 60.0, 20.0] { point_at(tab, x, 20.0) }
  press(tab, ["escape"])

  // A hand that's full reads nothing.
  expect reading(tab) == ""
  press(tab, ["g"])
  expect reading(tab) == "Potato, 82 °C, burnt, dry"
  expect reading_at(tab, 124.5, 49.5) == "Potato, 82 °C, burnt, dry"
}

test "after a fresh start by the keys, G strews where the mouse is resting" {
  set_time_limit(10m)
  tab = watch_camper()
  expect reading_at(tab, 20.0, 30.0) == ""
  tab.press_in("My turn", "enter")
  press(tab, ["p", "2", "g", "g"])
  expect reading_at(tab, 20.0, 30.0) == "Straw, 20 °C"
}

// Presses Tab until a button has the focus, and then Enter.
fn press_by_keys(tab: BrowserTab, button: Str) {
  for _ in 0..40 {
    if not tab.is_focused(button) { tab.press("tab") }
  }

  expect tab.is_focused(button)
  press(tab, ["enter"])
}

test "with the keys alone, a player runs the afternoon back and cooks on" {
  set_time_limit(20m)
  tab = watch_camper()
  watch_until_sunset(tab)
  resize(tab, (1100, 660))
  press_by_keys(tab, "Cooked through by 5:25 pm")
  expect clock(tab) == "5:20 pm"
  press_by_keys(tab, "Back to now")
  expect clock(tab) == "7:00 pm"

  tab.key_down("z")
  for _ in 0..60 { tab.key_repeat("z") }
  tab.key_up("z")
  press(tab, ["x"])
  expect clock(tab) == "2:05 pm"
  press_by_keys(tab, "Cook on from here")
  press(tab, ["p"])
  wait(1s)
  expect clock(tab) == "2:06 pm" and tab.is_visible("Start over")
}

test "How to cook explains basting and the tags" {
  set_time_limit(10m)
  tab = watch_camper()
  press(tab, ["?"])
  for words in ["three spoonfuls", "rake or baste", "tagged with its line's color"] {
    expect tab.has_text(css("dialog"), words)
  }
}
