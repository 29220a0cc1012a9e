// What fits where on screens of several sizes, and playing by finger on the smallest.
import shading { vec2 }
import test_tabs { BrowserTab, css, wait }
import ../art/scene { view_for }
import ../page_helpers {
  board_in, clock, controls, cook_on_before_sunset, expect_all_in_view, full_window, have_her_cook,
  lift, open_camp, press, press_at, put_down, reading, resize, small_window, spoonfuls, tap,
  watch_camper, watch_until_sunset,
}
import ../rules/board { columns }

with test_tabs

const screens = [(320, 568), (375, 553), (390, 800), (800, 390), (768, 1024), (1100, 660)]

// Food can be anywhere on the board, and nowhere else.
fn expect_clear_of_board(tab: BrowserTab, parts: Str) {
  board = board_in(tab)
  expect not tab.bounding_boxes(css(parts)).any(box => box.overlaps(board))
}

test "on every screen, the board is where the tests look for it" {
  set_time_limit(10m)
  tab = watch_camper()
  for size in screens[..] + [small_window, full_window] {
    resize(tab, size)
    (board, camera) = (board_in(tab), view_for(vec2(F32(size.0), F32(size.1))))
    cell = F32(size.0) / camera.size.x
    expect (camera.top_left * cell + vec2(F32(board.x), F32(board.y))).length() < 0.01
    expect (F64(cell) * F64(columns) - board.width).abs() < 0.01
  }
}

test "on a phone, every control is on the screen and clear of the others" {
  set_time_limit(10m)
  tab = open_camp()
  window = each((390, 800), (800, 390))
  resize(tab, window)
  expect_all_in_view(tab, controls, window)
}

test "the verdicts and the log fit any screen, and the log never lies over the board" {
  set_time_limit(20m)
  tab = watch_camper(has_touch_screen: each(false, true))
  watch_until_sunset(tab)
  for size in screens {
    resize(tab, size)
    expect_all_in_view(tab, "{controls}, .verdicts strong, .times span", size)
    expect tab.texts(css(".times > *")).size == 5
    expect not tab.overflows_horizontally(css(".verdicts li"))
    bar = tab.bounding_box(css(".forecast"))

    press(tab, ["z", "h"])
    expect_all_in_view(tab, "{controls}, .log, .words", size)
    expect tab.count(css(".log")) == 1
    expect_clear_of_board(tab, ".log")
    expect tab.bounding_box(css(".plot")).height > 90.0
    expect tab.bounding_box(css(".forecast")) == bar
    press(tab, ["h", "escape"])
  }
}

test "on a phone 320 pixels wide, a finger runs the afternoon back and cooks on" {
  set_time_limit(20m)
  phone = (320, 568)
  tab = watch_camper(has_touch_screen: true)
  watch_until_sunset(tab)
  resize(tab, phone)
  tap(tab, "Cold from 4:30 pm")
  expect clock(tab) == "4:25 pm"
  tap(tab, "Back to now")
  expect clock(tab) == "7:00 pm"

  // Each move is on the screen at the very next frame.
  width = tab.bounding_box(css(".forecast")).width
  tab.finger_down(css(".forecast"), width - 1.0, 4.0)
  for (share, time) in [(0.99, "6:55 pm"), (0.5, "4:30 pm"), (0.2, "3:00 pm"), (0.0, "2:00 pm")] {
    tab.finger_move(css(".forecast"), width * share, 4.0)
    wait(250ms)
    expect clock(tab) == time
  }

  tab.finger_up()
  expect_clear_of_board(tab, "{controls}, .log")

  // A finger that's held on the third potato reads it.
  put_down(tab, (127.0, 55.0), pointer: :finger)
  wait(250ms)
  expect reading(tab) == "Potato, 20 °C, 0% cooked, 100% wet"
  expect_all_in_view(tab, ".probe", phone)
  lift(tab, pointer: :finger)

  tap(tab, "Cook on from here")
  expect clock(tab) == "2:00 pm" and tab.is_visible("Show me")
  expect_all_in_view(tab, controls, phone)
  tap(tab, "How to cook")
  expect_all_in_view(tab, "dialog :is(h2, button)", phone)
}

test "on a phone 320 pixels wide, the four tools are clear of the food, and a tap bastes the yam" {
  set_time_limit(20m)
  phone = (320, 568)
  tab = watch_camper(has_touch_screen: true)
  have_her_cook(tab, "An early front")
  cook_on_before_sunset(tab, 270)
  resize(tab, phone)
  tap(tab, "Baste")
  expect clock(tab) == "2:30 pm" and tab.count(css("[aria-label=Tools] button")) == 4
  expect_all_in_view(tab, controls, phone)
  expect_all_in_view(tab, ".spoonfuls, .pack button, .pack + button", phone)
  expect spoonfuls(tab) == "3" and tab.bounding_box(css(".spoonfuls")).height >= 16.0

  expect_clear_of_board(tab, controls)
  press_at(tab, (52.0, 52.0), pointer: :finger)
  expect spoonfuls(tab) == "2"
}

test "the tools and the pack keep to one row on a small laptop, and on a phone held sideways" {
  set_time_limit(10m)
  (size, has_touch_screen) = each(((1024, 660), false), ((667, 375), true))
  tab = watch_camper(has_touch_screen: has_touch_screen)
  resize(tab, size)
  expect_all_in_view(tab, controls, size)
  expect tab.bounding_box(css(".toolbar")).height < 50.0
}
