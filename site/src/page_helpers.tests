// Helpers for the tests that open the page.
import test_tabs { BoundingBox, BrowserTab, TestColor, css, open_blank_tab, wait }
import ./rules/board { columns, rows }

// ## Opening it

// The small window shows the least that any does, with four pixels to a cell.
pub const small_window = (832, 504)
pub const full_window = (1280, 720)

// Drawing is slow without a real GPU, so it's off until a test asks for a picture.
pub fn watch_camper(
  window: (Int, Int) = small_window,
  has_touch_screen: Bool = false,
) -> BrowserTab {
  tab = open_blank_tab()
  if has_touch_screen { tab.add_touch_screen() }
  tab.add_gpu()
  tab.resize(window.0, window.1)
  tab.set_frame_rate(4)
  tab.visit("/")
  tab.set_gpu_drawing(false)
  wait(500ms)
  tab
}

// The camper is sent back to her log, and the afternoon begins again.
pub fn open_camp(window: (Int, Int) = small_window) -> BrowserTab {
  tab = watch_camper(window: window)
  click(tab, "My turn")
  tab
}

pub fn resize(tab: BrowserTab, window: (Int, Int)) {
  tab.resize(window.0, window.1)
  wait(250ms)
}

// ## Buttons and keys. The page acts on each at its next frame, so these wait for that.

pub fn click(tab: BrowserTab, target: Str) {
  tab.click(target)
  wait(250ms)
}

// A quick second tap in the same place would be taken for a double one.
pub fn tap(tab: BrowserTab, target: Str) {
  tab.tap(target)
  wait(1s)
}

pub fn press(tab: BrowserTab, keys: [Str], times: Int = 1) {
  for _ in 0..times {
    for key in keys { tab.press(key) }
  }

  wait(250ms)
}

pub fn choose_afternoon(tab: BrowserTab, title: Str) {
  tab.click(css(".afternoon"))
  click(tab, css(".afternoons button", text: title))
}

// ## The camper's dinners

pub fn have_her_cook(tab: BrowserTab, afternoon: Str) {
  choose_afternoon(tab, afternoon)
  click(tab, "Show me")
}

// She cooks in a hurry, and slices it all open.
pub fn watch_until_sunset(tab: BrowserTab) {
  tab.press(".")
  wait(56s)
}

// From sunset, Z goes to 6:55 pm and then back by five minutes at a time.
pub fn cook_on_before_sunset(tab: BrowserTab, minutes: Int) {
  watch_until_sunset(tab)
  press(tab, ["z"], times: minutes / 5)
  click(tab, "Cook on from here")
}

// The account of her three potatoes at 4:15 pm, and what's left if the slab is packed then.
pub const with_slab = "4,776 kJ caught = 2,860 stored + 1,916 lost"
pub const without_slab = "4,776 kJ caught = 1,809 stored + 2,967 lost"

// ## The pointer. A point is in the board's units, in a window of any size.

pub type Pointer = mouse | finger | second_finger

fn finger_number(pointer: Pointer) -> Int {
  if pointer == :second_finger { 2 } else { 1 }
}

pub fn point_at(tab: BrowserTab, x: F64, y: F64) { move(tab, (x, y)) }

// A finger has to be down to be moved.
pub fn move(tab: BrowserTab, point: (F64, F64), pointer: Pointer = :mouse) {
  (x, y) = pixel_at(tab, point)
  if pointer == :mouse {
    tab.point_at(css("canvas"), x, y)
  } else {
    tab.finger_move(css("canvas"), x, y, finger: finger_number(pointer))
  }
}

pub fn put_down(tab: BrowserTab, point: (F64, F64), pointer: Pointer = :mouse) {
  put_down_on(tab, css("canvas"), pixel_at(tab, point), pointer: pointer)
}

// The pixel is counted from the target's top left corner.
pub fn put_down_on(tab: BrowserTab, target: Str, pixel: (F64, F64), pointer: Pointer = :mouse) {
  if pointer == :mouse {
    tab.point_at(target, pixel.0, pixel.1)
    tab.pointer_down()
  } else {
    tab.finger_down(target, pixel.0, pixel.1, finger: finger_number(pointer))
  }
}

pub fn lift(tab: BrowserTab, pointer: Pointer = :mouse) {
  if pointer == :mouse { tab.pointer_up() } else { tab.finger_up(finger: finger_number(pointer)) }
}

pub fn press_at(tab: BrowserTab, point: (F64, F64), pointer: Pointer = :mouse) {
  press_on(tab, css("canvas"), pixel_at(tab, point), pointer: pointer)
}

// It waits afterward, as `click` and `tap` do.
pub fn press_on(tab: BrowserTab, target: Str, pixel: (F64, F64), pointer: Pointer = :mouse) {
  put_down_on(tab, target, pixel, pointer: pointer)
  lift(tab, pointer: pointer)
  wait(if pointer == :mouse { 250ms } else { 1s })
}

// Presses at one point, and lets go at another a moment later.
pub fn drag(tab: BrowserTab, from: (F64, F64), to: (F64, F64), hold: Duration = 250ms) {
  put_down(tab, from)
  move(tab, to)
  wait(hold)
  lift(tab)
}

// ## What the page says

// A dialog hides the rest of the page from roles and labels, so this goes by CSS.
pub fn clock(tab: BrowserTab) -> Text { tab.texts(css(".clock"))[0] }

pub fn account(tab: BrowserTab) -> Text { tab.texts(css(".sunlight p")).join("") }

pub fn spoonfuls(tab: BrowserTab) -> Text { tab.texts(css(".spoonfuls"))[0] }

pub fn gear_out(tab: BrowserTab) -> List<Text> { tab.texts(css(".pack .out")) }

// The tool that's in hand, and then the switches that are on.
pub fn switched_on(tab: BrowserTab) -> List<Text> {
  tab.texts(css("button[aria-pressed=true] span"))
}

// Whether there's a piece of gear in the player's hand.
pub fn is_carrying(tab: BrowserTab) -> Bool { tab.has_text(css(".words"), "Set it down anywhere.") }

// What's read out of the cell that's being pointed at, which is "" if there's no readout.
pub fn reading(tab: BrowserTab) -> Text {
  readouts = tab.texts(css(".probe"))
  expect readouts.size <= 1 and not readouts.has("")
  readouts.join("")
}

pub fn reading_at(tab: BrowserTab, x: F64, y: F64) -> Text {
  point_at(tab, x, y)
  wait(250ms)
  reading(tab)
}

// ## What it draws

pub fn draw(tab: BrowserTab) {
  tab.set_gpu_drawing(true)
  wait(250ms)
  tab.set_gpu_drawing(false)
}

pub fn draw_after(tab: BrowserTab, time: Duration) {
  wait(time)
  draw(tab)
}

// The color at a point, in the picture that was last drawn.
pub fn color(tab: BrowserTab, x: F64, y: F64) -> TestColor {
  pixel = pixel_at(tab, (x, y))
  tab.color_at(css("canvas"), pixel.0, pixel.1)
}

pub fn brightness(seen: TestColor) -> Int { (seen.r + seen.g + seen.b) / 3 }

pub fn is_grass(seen: TestColor) -> Bool { seen.g > seen.r + 15 and seen.g > seen.b + 10 }

// ## Where things are

// The board's place in the window, in pixels. It's worked out apart from the page's own
// `view_for`, and screens.tests compares the two.
pub fn board_in(tab: BrowserTab) -> BoundingBox {
  window = tab.bounding_box(css("canvas"))
  cell = min(window.width / 208.0, window.height / 126.0)
  BoundingBox {
    x: 68.0 * cell + (window.width - 208.0 * cell) * 0.5,
    y: 42.0 * cell + (window.height - 126.0 * cell) * 0.55,
    width: F64(columns) * cell,
    height: F64(rows) * cell,
  }
}

fn pixel_at(tab: BrowserTab, point: (F64, F64)) -> (F64, F64) {
  board = board_in(tab)
  cell = board.width / F64(columns)
  (board.x + point.0 * cell, board.y + point.1 * cell)
}

pub fn point_under(tab: BrowserTab, pixel: (F64, F64)) -> (F64, F64) {
  board = board_in(tab)
  cell = board.width / F64(columns)
  ((pixel.0 - board.x) / cell, (pixel.1 - board.y) / cell)
}

pub fn middle_of(box: BoundingBox) -> (F64, F64) {
  (box.x + box.width / 2.0, box.y + box.height / 2.0)
}

pub const controls = "button, aside, .forecast"

// Everything that the selector finds is inside the window, and clear of the rest.
pub fn expect_all_in_view(tab: BrowserTab, parts: Str, window: (Int, Int)) {
  boxes = tab.bounding_boxes(css(parts))
  for number, box in boxes {
    expect box.x >= 0.0 and box.x + box.width <= F64(window.0)
    expect box.y >= 0.0 and box.y + box.height <= F64(window.1)
    expect not boxes[..number].any(other => other.overlaps(box))
  }
}
