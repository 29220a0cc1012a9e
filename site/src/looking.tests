// Helpers for the tests that open the page and look at its picture.
import test_tabs { BrowserTab, TestColor, css, open_blank_tab, wait }

// At this size the window is just the stage, with four pixels to a cell.
const window_width = 832
const window_height = 504

// Drawing is slow without a real GPU, so it's off except while a test looks.
pub fn watch_camper(has_touch_screen: Bool = false) -> BrowserTab {
  tab = open_blank_tab()
  if has_touch_screen { tab.add_touch_screen() }
  tab.add_gpu()
  tab.resize(window_width, window_height)
  tab.set_frame_rate(4)
  tab.visit("/")
  tab.set_gpu_drawing(false)
  wait(500ms)
  tab
}

// The camper is sent back to her log, and the afternoon begins again.
pub fn open_camp() -> BrowserTab {
  tab = watch_camper()
  tab.click("My turn")
  wait(250ms)
  tab
}

// The page acts on a press at its next frame.
pub fn click(tab: BrowserTab, target: Str) {
  tab.click(target)
  wait(250ms)
}

// A quick second tap in the same place would be taken for a double one.
pub fn tap(tab: BrowserTab, target: Str) {
  tab.tap(target)
  wait(1s)
}

pub fn press(tab: BrowserTab, keys: [Str]) {
  for key in keys { tab.press(key) }
  wait(250ms)
}

// A dialog hides the rest of the page from roles and labels, so this goes by CSS.
pub fn clock(tab: BrowserTab) -> Text { tab.texts(css(".clock"))[0] }

// Whether there's a piece of gear in the player's hand.
pub fn is_carrying(tab: BrowserTab) -> Bool { tab.has_text(css(".words"), "Set it down anywhere.") }

pub fn choose_afternoon(tab: BrowserTab, title: Str) {
  tab.click(css(".afternoon"))
  tab.click(css(".afternoons button", text: title))
}

// Draws a fresh picture.
pub fn look(tab: BrowserTab) {
  tab.set_gpu_drawing(true)
  wait(250ms)
  tab.set_gpu_drawing(false)
}

pub fn look_away_for(tab: BrowserTab, time: Duration) {
  wait(time)
  look(tab)
}

// The color at a point in the board's units.
pub fn color(tab: BrowserTab, x: F64, y: F64) -> TestColor {
  tab.color_at(css("canvas"), (x + 68.0) * 4.0, (y + 42.0) * 4.0)
}

pub fn brightness(seen: TestColor) -> Int { (seen.r + seen.g + seen.b) / 3 }

pub fn point_at(tab: BrowserTab, x: F64, y: F64) {
  tab.point_at(css("canvas"), (x + 68.0) * 4.0, (y + 42.0) * 4.0)
}

pub fn reading_at(tab: BrowserTab, x: F64, y: F64) -> Text {
  point_at(tab, x, y)
  wait(250ms)
  tab.texts(css(".probe")).join("")
}

// Presses at one point, and lets go at another a moment later.
pub fn drag(tab: BrowserTab, from: (F64, F64), to: (F64, F64), hold: Duration = 250ms) {
  point_at(tab, from.0, from.1)
  tab.pointer_down()
  point_at(tab, to.0, to.1)
  wait(hold)
  tab.pointer_up()
}

pub fn is_grass(seen: TestColor) -> Bool { seen.g > seen.r + 15 and seen.g > seen.b + 10 }
