import test_tabs { BrowserTab, css, wait }
import ../page_helpers {
  account, clock, color, draw, have_her_cook, middle_of, point_under, press, reading_at,
  watch_camper, watch_until_sunset,
}

with test_tabs

expect [0, 30, 60].map(x_of) == [0.0, 50.0, 100.0]

// Each ten degrees below boiling gets 8% of the height, however hot anything else is.
expect [20, 30, 60, 90, 100].map(y_of) == [100.0, 92.0, 68.0, 44.0, 36.0]
expect y_of(100) > y_of(101) > y_of(372) > y_of(2000) > 0.0

fn points_of(tab: BrowserTab, part: Str) -> List<Text> {
  (tab.attribute(css("polyline.{part}"), "points") else "").words().list().map(point => Text(point))
}

test "the log of an early front has the yam's two temperatures, and runs on to the last mark" {
  set_time_limit(20m)
  tab = watch_camper()
  have_her_cook(tab, "An early front")
  tab.press(".")
  wait(5s)
  press(tab, ["z", "z"])
  expect clock(tab) == "2:25 pm" and points_of(tab, "heart").size == 7
  press(tab, ["escape"])
  expect tab.count(css(".log")) == 0

  wait(46s)
  for _ in 0..42 { tab.press("z") }
  draw(tab)
  expect clock(tab) == "3:30 pm"
  expect tab.texts(css(".log li > *")) == ["Yam", "heart 88 °C", "hottest 217 °C"]
  expect account(tab) == "3,307 kJ caught = 1,958 stored + 1,349 lost"
  (hearts, hottest) = (points_of(tab, "heart"), points_of(tab, "hottest"))
  expect hearts.size == 60 and hottest.size == 60 and hearts[59].starts_with("98.3,")
  expect hearts[18] == "30,45.6" and hottest[18] == "30,16.6"
  expect tab.attribute(css("line.mark"), "x1") == "30"
  expect tab.attribute(css(".sunny .front"), "style") == "left: 30%;"
  expect tab.attribute(css(".boiling"), "style") == "top: 36%;"

  // The dome is on, and there's no straw.
  expect reading_at(tab, 79.0, 50.0).starts_with("Glass dome") and reading_at(tab, 74.0, 56.0) == ""
  bare = color(tab, 74.0, 56.0)

  for _ in 0..11 { tab.press("x") }
  draw(tab)
  expect clock(tab) == "4:25 pm"
  expect tab.texts(css(".log li span")) == ["heart 99 °C", "hottest 104 °C"]
  expect points_of(tab, "heart") == hearts and points_of(tab, "hottest") == hottest
  expect tab.attribute(css("line.mark"), "x1") == "48.3"
  expect reading_at(tab, 50.0, 35.0).starts_with("Straw") and color(tab, 74.0, 56.0).r > bare.r + 20
}

// The middle of a food's tag, in the board's units. A tag and its line get their color from one
// class.
fn tag_of(tab: BrowserTab, food: Int) -> (F64, F64) {
  point_under(tab, middle_of(tab.bounding_box(css(".food-tag.food-{food}"))))
}

test "during a look each potato is tagged with its line's color, wherever it was then" {
  set_time_limit(20m)
  tab = watch_camper()
  watch_until_sunset(tab)
  expect tab.count(css(".food-tag")) == 0
  press(tab, ["z"])
  expect tag_of(tab, 0).0 > 126.5

  press(tab, ["z"], times: 51)
  expect clock(tab) == "2:40 pm" and tab.count(css(".food-tag")) == 3
  for food, (middle, hottest) in [
    ((14.5, 54.5), 372),
    ((70.5, 44.5), 33),
    ((86.5, 44.5), 36),
  ] {
    expect tab.texts(css(".log li.food-{food} .hottest")) == ["hottest {hottest} °C"]
    (x, y) = tag_of(tab, food)
    expect (x - middle.0).abs() < 5.0 and (y - middle.1).abs() < 4.0

    // The cell under a tag can still be read.
    expect reading_at(tab, x, y).starts_with("Potato")
  }

  press(tab, ["escape"])
  expect clock(tab) == "7:00 pm" and tab.count(css(".food-tag")) == 0
}
