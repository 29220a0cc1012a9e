// What puts gear back in the pack, and what doesn't. The pack's buttons lie below the ground.
import test_tabs { BrowserTab, css, wait }
import ../page_helpers {
  account, click, clock, cook_on_before_sunset, drag, full_window, gear_out, is_carrying, lift,
  move, open_camp, point_at, press, put_down, reading_at, resize, watch_camper, with_slab,
  without_slab,
}

with test_tabs

fn cook_on_from_a_quarter_past_four() -> BrowserTab {
  tab = watch_camper()
  cook_on_before_sunset(tab, 165)
  expect clock(tab) == "4:15 pm" and account(tab) == with_slab
  tab
}

// The latest mark is the one that was cooked on from.
fn begin_again(tab: BrowserTab) {
  press(tab, ["z"])
  for button in ["Cook on from here", "Throw it away"] { click(tab, button) }
}

// Clicks a button, and slides off it into the gap before the next, where the picture shows through.
fn fetch_and_slide(tab: BrowserTab, button: Str) {
  click(tab, button)
  box = tab.bounding_box(button)
  tab.point_at(css("canvas"), box.x + box.width + 2.0, box.y + box.height / 2.0)
  wait(250ms)
}

test "neither another button of the pack nor Escape packs what the mouse has carried along it" {
  set_time_limit(20m)
  tab = cook_on_from_a_quarter_past_four()
  fetch_and_slide(tab, "Slab")
  click(tab, css(".pack button:nth-child(5)"))
  expect gear_out(tab) == ["Big pot", "Glass dome", "Slab", "Cobble"]
  expect is_carrying(tab) and account(tab) == with_slab

  begin_again(tab)
  fetch_and_slide(tab, "Slab")
  click(tab, "Slab")
  expect is_carrying(tab) and account(tab) == with_slab

  begin_again(tab)
  fetch_and_slide(tab, "Big pot")
  press(tab, ["escape"])
  expect gear_out(tab) == ["Big pot", "Glass dome", "Slab"]
  expect not is_carrying(tab) and account(tab) == with_slab
}

test "a slab that's dropped below the ground is packed, but not one that's only let go there" {
  set_time_limit(20m)
  tab = cook_on_from_a_quarter_past_four()
  drag(tab, (85.5, 56.5), (85.5, 66.0))
  wait(250ms)
  expect account(tab) == without_slab and gear_out(tab) == ["Big pot", "Glass dome"]

  for (key, left) in [("g", without_slab), ("escape", with_slab)] {
    begin_again(tab)
    tab.press_in("Slab", "enter")
    press(tab, List.filled(6, "down") + [key])
    expect not is_carrying(tab) and account(tab) == left
  }
}

test "a drop has to be more than five cells below the ground to pack, and food is never packed" {
  set_time_limit(10m)
  tab = open_camp(window: full_window)
  click(tab, "Pause")
  for (depth, left_out) in [(4.0, true), (6.0, false)] {
    drag(tab, (56.0, 56.0), (56.0, 60.0 + depth))
    wait(250ms)
    expect gear_out(tab).has("Slab") == left_out
  }

  drag(tab, (89.0, 54.5), (20.0, 67.0))
  expect reading_at(tab, 20.0, 59.5).starts_with("Potato") and reading_at(tab, 89.0, 54.5) == ""
}

test "a click in the gap between two of the pack's buttons is a drop below the ground" {
  set_time_limit(20m)
  tab = cook_on_from_a_quarter_past_four()
  resize(tab, full_window)
  fetch_and_slide(tab, "Slab")
  tab.pointer_down()
  tab.pointer_up()
  wait(250ms)
  expect account(tab) == without_slab and gear_out(tab) == ["Big pot", "Glass dome"]
}

test "a touch that's interrupted below the ground lets go of the slab, and only a lift packs it" {
  set_time_limit(10m)
  tab = open_camp()
  for is_lifted in [false, true] {
    put_down(tab, (68.0, 56.0), pointer: :finger)
    move(tab, (68.0, 68.0), pointer: :finger)
    if is_lifted { lift(tab, pointer: :finger) } else { tab.cancel_touch() }
    wait(250ms)
    expect not is_carrying(tab) and gear_out(tab).is_empty() == is_lifted
  }
}

test "a drag that has been below the ground packs nothing if it ends in the sky during a look" {
  set_time_limit(10m)
  tab = open_camp()
  for last_y in [20.0, 66.0] {
    put_down(tab, (62.0, 56.0))
    point_at(tab, 62.0, 66.0)
    press(tab, ["z"])
    point_at(tab, 62.0, last_y)
    lift(tab)
    press(tab, ["escape"])
    expect not is_carrying(tab) and gear_out(tab).is_empty() == (last_y > 65.0)
  }
}
