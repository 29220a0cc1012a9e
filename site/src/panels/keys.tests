import test_tabs { css, role, wait }
import ../looking { open_camp }

with test_tabs

test "P pauses the afternoon that has just been chosen, and doesn't choose another" {
  set_time_limit(10m)
  tab = open_camp()
  tab.type("Afternoon", "A stiff breeze")
  wait(10s)
  tab.press("p")
  wait(5s)
  expect tab.has_text(css(".brief"), "A loaf and a potato")
    and tab.texts(role(:timer)) == ["2:15 pm"]
}
