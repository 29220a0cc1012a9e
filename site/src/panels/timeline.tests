import test_tabs { BrowserTab, css, wait }
import ../page_helpers { clock, open_camp, press }

with test_tabs

const bar = ".forecast"

// How far along the bar it is to so many minutes after two o'clock.
fn x_of(tab: BrowserTab, minutes: F64) -> F64 { tab.bounding_box(css(bar)).width * minutes / 300.0 }

test "a press or a drag on the bar shows the nearest mark, and past the present it shows now" {
  set_time_limit(10m)
  tab = open_camp()
  tab.press(".")
  wait(5500ms)
  press(tab, ["p"])
  expect clock(tab) == "2:33 pm"

  // Only passing over it does nothing.
  place = tab.bounding_box(css(bar))
  tab.point_at(css(bar), x_of(tab, 24.0), 4.0)
  wait(250ms)
  expect clock(tab) == "2:33 pm"

  tab.pointer_down()
  for (minutes, time) in [
    (24.0, "2:25 pm"),
    (12.0, "2:10 pm"),
    (-20.0, "2:00 pm"),
    (32.8, "2:30 pm"),
    (35.0, "2:33 pm"),
    (13.0, "2:15 pm"),
  ] {
    tab.point_at(css(bar), x_of(tab, minutes), -60.0)
    wait(250ms)
    expect clock(tab) == time and tab.is_visible("Back to now") == (time != "2:33 pm")
    expect tab.bounding_box(css(bar)) == place
  }

  tab.pointer_up()
  tab.point_at(css(bar), x_of(tab, 5.0), 4.0)
  wait(250ms)
  expect clock(tab) == "2:15 pm"

  // A finger needn't land squarely on it.
  tab.finger_down(css(bar), x_of(tab, 200.0), -8.0)
  tab.finger_up()
  wait(250ms)
  expect clock(tab) == "2:33 pm" and tab.attribute("Pause", "aria-pressed") == "true"
}
