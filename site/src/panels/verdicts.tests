import test_tabs { BrowserTab, css, wait }
import ../page_helpers {
  account, click, clock, cook_on_before_sunset, full_window, have_her_cook, press, watch_camper,
  watch_until_sunset,
}

with test_tabs

// Each verdict's times, in the order of the dinner.
fn times(tab: BrowserTab) -> List<List<Text>> {
  List.filled_by(
    tab.count(css(".verdicts li")),
    food => tab.texts(css(".verdicts li:nth-child({food + 1}) .times > *")),
  )
}

test "each verdict says when, a time leads to the mark before it, and her sunset waits" {
  set_time_limit(20m)
  tab = watch_camper()
  watch_until_sunset(tab)
  said = times(tab)
  expect said == [
    ["Never cooked through", "Burnt by 2:45 pm", "Cold from 4:30 pm"],
    ["Cooked through by 5:10 pm"],
    ["Cooked through by 5:25 pm"],
  ]

  click(tab, "Burnt by 2:45 pm")
  expect clock(tab) == "2:40 pm" and tab.count(css(".verdicts")) == 0
  expect tab.texts(css(".log li:first-child span")) == ["heart 62 °C", "hottest 372 °C"]
  expect account(tab) == "1,191 kJ caught = 652 stored + 539 lost"

  press(tab, ["z", "z", "z"])
  expect clock(tab) == "2:25 pm"
  wait(1m)
  expect clock(tab) == "2:25 pm"

  press(tab, ["escape"])
  expect clock(tab) == "7:00 pm" and times(tab) == said and tab.is_visible("My turn")
}

test "a potato that's left in the beam has a cooked heart, and isn't said to have a raw one" {
  set_time_limit(20m)
  tab = watch_camper()
  tab.resize(1200, 800)  // A small window leaves out the figures under each verdict.
  cook_on_before_sunset(tab, 270)
  expect clock(tab) == "2:30 pm"
  click(tab, "Hurry")
  wait(51s)
  expect tab.texts(css(".verdicts li:first-child > :is(.stars, strong, small)"))
    == ["☆☆☆", "Part burnt, part raw", "23% raw, 41% burnt, 43 °C"]
}

test "a dinner that's cooked through and hot has no time for burnt or cold" {
  set_time_limit(20m)
  afternoon = each("Patchy sky", "A stiff breeze")
  tab = watch_camper(window: full_window)
  have_her_cook(tab, afternoon)
  watch_until_sunset(tab)
  if afternoon == "Patchy sky" {
    expect times(tab) == [
      ["Cooked through by 4:40 pm"],
      ["Cooked through by 4:10 pm"],
      ["Cooked through by 4:35 pm"],
    ]
  } else {
    expect times(tab) == [["Cooked through by 6:45 pm"], ["Cooked through by 6:50 pm"]]
  }
}
