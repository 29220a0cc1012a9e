import test_tabs { css, role, wait }
import ../looking { choose_afternoon, open_camp }

with test_tabs

test "P pauses the afternoon that has just been chosen, and doesn't choose another" {
  set_time_limit(10m)
  tab = open_camp()
  choose_afternoon(tab, "A stiff breeze")
  wait(10s)
  choose_afternoon(tab, "A stiff breeze")  // Choosing it again changes nothing.
  tab.press("p")
  wait(5s)
  expect tab.has_text(css(".brief"), "A loaf and a potato")
    and tab.texts(role(:timer)) == ["2:15 pm"]
}

test "wherever the focus is, the keys are heard, and none of them starts the afternoon again" {
  set_time_limit(20m)
  tab = open_camp()
  wait(10s)
  tab.click("Pause")
  for _ in 0..=tab.count(css("button, select, input, [tabindex]")) {
    tab.press("tab")
    had_legend = tab.count(css(".legend")) == 1
    tab.press("h")
    expect (tab.count(css(".legend")) == 1) != had_legend

    for command in keys {
      if command.id is not :help | :heat { tab.press(command.keys) }
    }

    // Whichever pace those have left it at, this makes sure of a pause.
    wait(250ms)
    if tab.attribute("Pause", "aria-pressed") != "true" { tab.press("p") }
    wait(250ms)
    expect tab.has_text(css(".brief"), "Three potatoes") and tab.texts(role(:timer))[0] >= "2:15 pm"
  }
}
