// Helpers for the tests that open the page.
import test_tabs { BrowserTab, TestColor, css, open_blank_tab, wait }

// ## Opening it

// At this size the window is just the stage, with four pixels to a cell.
const window_width = 832
const window_height = 504

// Drawing is slow without a real GPU, so it's off until a test asks for a picture.
pub fn watch_camper(has_touch_screen: Bool = false) -> BrowserTab {
  tab = open_blank_tab()
  if has_touch_screen { tab.add_touch_screen() }
  tab.add_gpu()
  tab.resize(window_width, window_height)
  tab.set_frame_rate(4)
  tab.visit("/")
  tab.set_gpu_drawing(false)
  wait(500ms)
  tab
}

// The camper is sent back to her log, and the afternoon begins again.
pub fn open_camp() -> BrowserTab {
  tab = watch_camper()
  click(tab, "My turn")
  tab
}

pub fn resize(tab: BrowserTab, window: (Int, Int)) {
  tab.resize(window.0, window.1)
  wait(250ms)
}

// ## Buttons and keys. The page acts on each at its next frame, so these wait for that.

pub fn click(tab: BrowserTab, target: Str) {
  tab.click(target)
  wait(250ms)
}

// A quick second tap in the same place would be taken for a double one.
pub fn tap(tab: BrowserTab, target: Str) {
  tab.tap(target)
  wait(1s)
}

pub fn press(tab: BrowserTab, keys: [Str], times: Int = 1) {
  for _ in 0..times {
    for key in keys { tab.press(key) }
  }

  wait(250ms)
}

pub fn choose_afternoon(tab: BrowserTab, title: Str) {
  tab.click(css(".afternoon"))
  click(tab, css(".afternoons button", text: title))
}

// ## The camper's dinners

pub fn have_her_cook(tab: BrowserTab, afternoon: Str) {
  choose_afternoon(tab, afternoon)
  click(tab, "Show me")
}

// She cooks in a hurry, and slices it all open.
pub fn watch_until_sunset(tab: BrowserTab) {
  tab.press(".")
  wait(56s)
}

// From sunset, Z goes to 6:55 pm and then back by five minutes at a time.
pub fn cook_on_before_sunset(tab: BrowserTab, minutes: Int) {
  watch_until_sunset(tab)
  press(tab, ["z"], times: minutes / 5)
  click(tab, "Cook on from here")
}

// The account of her three potatoes at 4:15 pm, and what's left if the slab is packed then.
pub const with_slab = "4,776 kJ caught = 2,860 stored + 1,916 lost"
pub const without_slab = "4,776 kJ caught = 1,809 stored + 2,967 lost"

// ## The scene. Points are in the board's units.

pub fn point_at(tab: BrowserTab, x: F64, y: F64) {
  tab.point_at(css("canvas"), (x + 68.0) * 4.0, (y + 42.0) * 4.0)
}

// Presses at one point, and lets go at another a moment later.
pub fn drag(tab: BrowserTab, from: (F64, F64), to: (F64, F64), hold: Duration = 250ms) {
  point_at(tab, from.0, from.1)
  tab.pointer_down()
  point_at(tab, to.0, to.1)
  wait(hold)
  tab.pointer_up()
}

// ## What the page says

// A dialog hides the rest of the page from roles and labels, so this goes by CSS.
pub fn clock(tab: BrowserTab) -> Text { tab.texts(css(".clock"))[0] }

pub fn account(tab: BrowserTab) -> Text { tab.texts(css(".sunlight p")).join("") }

pub fn spoonfuls(tab: BrowserTab) -> Text { tab.texts(css(".spoonfuls"))[0] }

pub fn gear_out(tab: BrowserTab) -> List<Text> { tab.texts(css(".pack .out")) }

// Whether there's a piece of gear in the player's hand.
pub fn is_carrying(tab: BrowserTab) -> Bool { tab.has_text(css(".words"), "Set it down anywhere.") }

// What's read out of the cell that's being pointed at, which is "" if there's no readout.
pub fn reading(tab: BrowserTab) -> Text {
  readouts = tab.texts(css(".probe"))
  expect readouts.size <= 1 and not readouts.has("")
  readouts.join("")
}

pub fn reading_at(tab: BrowserTab, x: F64, y: F64) -> Text {
  point_at(tab, x, y)
  wait(250ms)
  reading(tab)
}

// ## What it draws

pub fn draw(tab: BrowserTab) {
  tab.set_gpu_drawing(true)
  wait(250ms)
  tab.set_gpu_drawing(false)
}

pub fn draw_after(tab: BrowserTab, time: Duration) {
  wait(time)
  draw(tab)
}

// The color at a point, in the picture that was last drawn.
pub fn color(tab: BrowserTab, x: F64, y: F64) -> TestColor {
  tab.color_at(css("canvas"), (x + 68.0) * 4.0, (y + 42.0) * 4.0)
}

pub fn brightness(seen: TestColor) -> Int { (seen.r + seen.g + seen.b) / 3 }

pub fn is_grass(seen: TestColor) -> Bool { seen.g > seen.r + 15 and seen.g > seen.b + 10 }

// ## Where things are

pub const controls = "button, aside, .forecast"

// Everything that the selector finds is inside the window, and clear of the rest.
pub fn expect_all_in_view(tab: BrowserTab, parts: Str, window: (Int, Int)) {
  boxes = tab.bounding_boxes(css(parts))
  for number, box in boxes {
    expect box.x >= 0.0 and box.x + box.width <= F64(window.0)
    expect box.y >= 0.0 and box.y + box.height <= F64(window.1)
    expect not boxes[..number].any(other => other.overlaps(box))
  }
}
