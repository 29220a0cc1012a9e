// A finger that's dragged over the page, which a browser might take for Back, Forward or Reload.
import test_tabs { BrowserTab, css, wait }
import ../page_helpers { clock, full_window, middle_of, tap, watch_camper }

with test_tabs

// The tab has a page to go back to and one to go forward to, and a dinner is under way.
fn cook_between_other_pages() -> BrowserTab {
  tab = watch_camper(window: full_window, has_touch_screen: true)
  for address in ["/?game", "/?next"] { tab.visit(address) }
  tab.back()
  tab.set_gpu_drawing(false)
  wait(500ms)
  for button in ["My turn", "Follow the sun"] { tap(tab, button) }
  tab
}

// Points are in pixels from the window's top left corner.
fn swipe(tab: BrowserTab, from: (F64, F64), by: (F64, F64)) {
  surface = css(if tab.count(css("dialog")) == 0 { "body" } else { "dialog" })
  box = tab.bounding_box(surface)
  (x, y) = (from.0 - box.x, from.1 - box.y)
  tab.finger_down(surface, x, y)
  tab.finger_move(surface, x + by.0, y + by.1)
  tab.finger_up()
  wait(500ms)
}

fn middles_of(tab: BrowserTab, target: Str) -> List<(F64, F64)> {
  tab.bounding_boxes(target).map(box => middle_of(box))
}

test "a finger dragged from a button or the title leaves the dinner cooking" {
  set_time_limit(10m)
  tab = cook_between_other_pages()
  for (target, down) in [("Big pot", -120.0), ("Hand", -120.0), (css("h1"), 120.0)] {
    before = clock(tab)
    swipe(tab, middles_of(tab, target)[0], (400.0, down))
    wait(1s)
    expect tab.address() == "/?game" and clock(tab) > before

    tap(tab, "Start over")
    expect tab.is_visible("Throw this dinner away?")
    tap(tab, "Keep cooking")
  }
}

test "on a phone 320 pixels wide, a finger scrolls How to cook to its end" {
  set_time_limit(10m)
  tab = watch_camper(has_touch_screen: true)
  tab.resize(320, 568)
  tap(tab, "How to cook")
  last_line = css(".help dt", text: "How to cook")
  expect tab.bounding_box(last_line).y > 568.0

  for _ in 0..8 { swipe(tab, (160.0, 440.0), (0.0, -380.0)) }
  expect 0.0 < tab.bounding_box(last_line).y < tab.bounding_box("Back to the camp").y
}

type Screen = cooking | list | past | help | question

test "on no screen does a drag from any panel, right, left or down, leave or reload the page" {
  set_time_limit(20m)
  screen = each(Screen.all)
  tab = cook_between_other_pages()
  tap(tab, "Pause")
  (opener, parts) = match screen {
    :cooking => ("Pause", "h1, .afternoon, .sunlight, .pack + button, .timeline > :last-child")
    :list => (css(".afternoon"), ".floating-panel")
    :past => ("Look back", ".log, .forecast")
    :help => ("How to cook", "dialog")
    :question => ("Start over", "dialog")
  }

  // The last point is on the picture, or beside a dialog. A reload would bring back My turn.
  tap(tab, opener)
  for from in middles_of(tab, css(parts)) + [(100.0, 300.0)] {
    for by in [(1279.0 - from.0, 0.0), (1.0 - from.0, 0.0), (0.0, 719.0 - from.1)] {
      swipe(tab, from, by)
      expect (tab.address(), tab.count(css("header .primary"))) == ("/?game", 0)
    }
  }
}
