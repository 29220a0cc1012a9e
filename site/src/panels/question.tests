import test_tabs { BrowserTab, css, role, wait }
import ../page_helpers {
  Pointer, choose_afternoon, click, clock, drag, expect_all_in_view, is_carrying, lift, open_camp,
  press, put_down, reading, resize, switched_on, watch_camper,
}

with test_tabs

fn is_asked(tab: BrowserTab) -> Bool { tab.is_visible("Throw this dinner away?") }

fn afternoon(tab: BrowserTab) -> Text { tab.texts(css(".afternoon"))[0] }

test "a stray Space on Start over asks first, the clock waits, and another Space keeps cooking" {
  set_time_limit(10m)
  tab = open_camp()
  click(tab, "Start over")
  expect not is_asked(tab)

  tab.press("f")
  wait(60s)
  press(tab, ["space"])
  expect is_asked(tab) and tab.is_focused("Keep cooking")
  expect tab.texts(css("dialog button")) == ["Keep cooking", "Throw it away"]
  wait(10s)
  expect clock(tab) == "3:30 pm"

  press(tab, ["space"])
  expect not is_asked(tab) and clock(tab) == "3:30 pm"
  wait(10s)
  expect clock(tab) == "3:45 pm" and tab.attribute("Follow the sun", "aria-pressed") == "true"
}

test "no key reaches the game during the question, and Escape keeps the pace and the potato" {
  set_time_limit(20m)
  tab = open_camp()
  tab.press(".")
  for _ in 0..21 { tab.press("shift+right") }
  for _ in 0..44 { tab.press("shift+down") }
  press(tab, ["g", "up", "up", "up", "up", "up", "up", "up", "up"])
  choose_afternoon(tab, "Patchy sky")
  expect is_asked(tab) and tab.is_focused("Keep cooking")

  stopped_at = clock(tab)
  for _ in 0..2 {
    press(tab, ["p", "g", "left", "shift+down", "f", "2", "h", "?"])
    wait(1s)
    expect is_asked(tab) and clock(tab) == stopped_at and tab.count(css("dialog")) == 1
    expect tab.count(css(".legend")) == 0

    // A click beside the question doesn't answer it, or give the keys back to the game.
    tab.point_at(css("dialog"), -60.0, 40.0)
    tab.pointer_down()
    tab.pointer_up()
  }

  press(tab, ["escape"])
  wait(1s)
  expect not is_asked(tab) and afternoon(tab) == "Three potatoes" and clock(tab) > stopped_at
  expect tab.attribute("Hurry", "aria-pressed") == "true"
  expect switched_on(tab) == ["Hand"]

  // Only a potato that's still held can be up here in the hand, to be read once it's let go.
  expect reading(tab) == ""
  press(tab, ["p", "g"])
  expect tab.has_text(css(".probe"), "Potato")

  choose_afternoon(tab, "Patchy sky")
  click(tab, "Throw it away")
  expect not is_asked(tab) and afternoon(tab) == "Patchy sky" and clock(tab) == "2:00 pm"
  click(tab, "Start over")
  expect not is_asked(tab)
}

test "an Escape that's held down closes the question, and doesn't go on to drop the pot" {
  set_time_limit(10m)
  tab = open_camp()
  click(tab, "Big pot")
  click(tab, "Start over")
  tab.key_down("escape")
  wait(500ms)
  tab.key_repeat("escape")
  tab.key_up("escape")
  wait(250ms)
  expect not is_asked(tab) and is_carrying(tab)

  press(tab, ["escape"])
  expect not is_carrying(tab)
}

test "taking over from the camper puts a dinner under way, and her own dinners aren't asked about" {
  set_time_limit(10m)
  tab = watch_camper()
  wait(10s)
  drag(tab, (14.0, 54.0), (30.0, 20.0))
  wait(250ms)
  click(tab, "Show me")
  expect is_asked(tab)

  click(tab, "Throw it away")
  expect clock(tab) == "2:00 pm" and afternoon(tab) == "Three potatoes"
  expect tab.has_text(css(".words"), "I'll show you how.")
  click(tab, "My turn")
  expect not is_asked(tab) and tab.is_visible("Start over")

  click(tab, "Show me")
  expect tab.is_visible("My turn")
  choose_afternoon(tab, "A stiff breeze")
  expect not is_asked(tab) and afternoon(tab) == "A stiff breeze"
}

test "choosing the afternoon that's being played asks nothing, and changes nothing" {
  set_time_limit(10m)
  tab = open_camp()
  tab.press("f")
  wait(10s)
  choose_afternoon(tab, "Three potatoes")
  expect not is_asked(tab) and clock(tab) == "2:15 pm"
}

test "after sunset, every way to begin again acts at once" {
  set_time_limit(80m)
  tab = open_camp()
  for (way, next) in [
    ("Start over", "Three potatoes"),
    ("Show me", "Three potatoes"),
    ("An early front", "An early front"),
    ("Cook this one", "An early front"),
    ("Next afternoon", "Three potatoes"),
  ] {
    press(tab, ["f", "."])
    wait(50250ms)
    expect tab.is_visible("Cook this one")

    if way == next { choose_afternoon(tab, way) } else { click(tab, way) }
    expect not is_asked(tab) and clock(tab) == "2:00 pm" and afternoon(tab) == next
    expect tab.is_visible("My turn") == (way == "Show me")
  }
}

test "a drag that ends during the question is over, and the next one works" {
  set_time_limit(10m)
  tab = open_camp()
  pointer = each(Pointer.mouse, :finger)
  put_down(tab, (68.0, 56.0), pointer: pointer)
  wait(250ms)
  expect is_carrying(tab)
  tab.press_in("Start over", "space")
  wait(250ms)
  expect is_asked(tab)
  lift(tab, pointer: pointer)

  click(tab, "Keep cooking")
  expect not is_carrying(tab)
  put_down(tab, (68.0, 56.0), pointer: :second_finger)
  wait(250ms)
  expect is_carrying(tab)
}

test "the question can be asked and answered while the GPU is lost" {
  set_time_limit(10m)
  tab = open_camp()
  press(tab, ["f"])
  tab.lose_gpu()
  wait(500ms)
  click(tab, "Start over")
  expect is_asked(tab)
  click(tab, "Keep cooking")
  expect not is_asked(tab)
}

test "on a phone, the question is all on the screen, and a finger can press either answer" {
  set_time_limit(10m)
  tab = open_camp()
  parts = "dialog :is(h2, button)"
  for window in [(320, 568), (390, 800), (800, 390)] {
    resize(tab, window)
    press(tab, ["f"])
    for answer in ["Keep cooking", "Throw it away"] {
      click(tab, "Start over")
      wait(500ms)
      boxes = tab.bounding_boxes(css(parts))
      expect boxes.size == 3 and boxes[1..].all(box => box.height >= 44.0 and box.width >= 100.0)
      expect_all_in_view(tab, parts, window)

      tab.tap(answer)
      wait(250ms)
      is_following = tab.attribute("Follow the sun", "aria-pressed") == "true"
      expect not is_asked(tab) and is_following == (answer == "Keep cooking")
    }
  }
}
