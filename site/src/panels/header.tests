// Closing the list of afternoons by a press on the scene.
import random
import test_tabs { BrowserTab, css, role, wait }
import ../page_helpers {
  account, click, clock, cook_on_before_sunset, drag, is_carrying, open_camp, point_at, press,
  reading_at, spoonfuls, tap, watch_camper, with_slab,
}
import ../rules/hand { Tool }

with test_tabs

const sky = (30.0, -10.0)

fn is_list_open(tab: BrowserTab) -> Bool { tab.count(css(".afternoons")) == 1 }

fn open_list(tab: BrowserTab) {
  click(tab, css(".afternoon"))
  expect is_list_open(tab)
}

fn click_at(tab: BrowserTab, point: (F64, F64)) {
  drag(tab, point, point)
  wait(250ms)
}

// From 3:25 pm, this is how the camper's dinner ends if the dish is left alone.
fn expect_two_potatoes_cooked(tab: BrowserTab) {
  click(tab, "Hurry")
  wait(43s)
  expect account(tab).starts_with("5,821 kJ caught")
  expect tab.texts(css(".stars"))[1..] == ["★★★", "★★★"]
  figures = tab.texts(css(".verdicts small"))
  expect figures[1].ends_with(" 89 °C") and figures[2].ends_with(" 88 °C")
}

test "a click on the sky that closes the list leaves the dish on the dinner" {
  set_time_limit(20m)
  tab = watch_camper()
  cook_on_before_sunset(tab, 215)
  expect clock(tab) == "3:25 pm"
  open_list(tab)
  click_at(tab, sky)
  expect not is_list_open(tab)

  tab.resize(1200, 800)  // A small window leaves out the figures under each verdict.
  expect_two_potatoes_cooked(tab)
}

test "a tap that closes the list leaves the camper cooking, and the next takes over" {
  set_time_limit(10m)
  tab = watch_camper(has_touch_screen: true)
  tap(tab, css(".afternoon"))
  expect is_list_open(tab)
  for button in ["My turn", "Start over"] {
    tab.finger_down(css("canvas"), 392.0, 128.0)
    tab.finger_up()
    wait(1s)
    expect not is_list_open(tab) and tab.is_visible(button)
  }
}

test "with Baste in hand, a press on a food that closes the list pours nothing, and the next does" {
  set_time_limit(20m)
  tab = watch_camper()
  cook_on_before_sunset(tab, 205)
  press(tab, ["4"])
  open_list(tab)
  for left in ["3", "2"] {
    click_at(tab, (126.0, 55.0))
    expect not is_list_open(tab) and spoonfuls(tab) == left
  }
}

// A press that's held for a while, dragged across the board, and lifted below the ground.
fn close_list_by_a_drag(tab: BrowserTab, from: (F64, F64), is_touch: Bool) {
  open_list(tab)
  if is_touch {
    tab.finger_down(css("canvas"), (from.0 + 68.0) * 4.0, (from.1 + 42.0) * 4.0)
  } else {
    point_at(tab, from.0, from.1)
    tab.pointer_down()
  }

  for (x, y) in [(110.0, 20.0), (20.0, 67.0)] {
    wait(500ms)
    if is_touch {
      tab.finger_move(css("canvas"), (x + 68.0) * 4.0, (y + 42.0) * 4.0)
    } else {
      point_at(tab, x, y)
    }
  }

  if is_touch { tab.finger_up() } else { tab.pointer_up() }
  wait(250ms)
  expect not is_list_open(tab)
}

// Any act on the camp would take over from her.
test "no press that closes the list is an act, with any tool, by mouse or finger" {
  set_time_limit(20m)
  is_touch = each(false, true)
  tab = watch_camper()
  for tool in Tool.all {
    click(tab, tool.label)
    for from in [sky, (127.0, 55.0)] {
      close_list_by_a_drag(tab, from, is_touch)
      expect tab.is_visible("My turn")
    }
  }
}

test "no press that closes the list moves, drops or packs what's held" {
  set_time_limit(20m)
  is_touch = each(false, true)
  tab = open_camp()
  for button in ["Pause", "Slab"] { click(tab, button) }

  // A mouse carries the slab wherever it goes before the press, so that's at the slab's middle.
  close_list_by_a_drag(tab, if is_touch { sky } else { (56.0, 56.0) }, is_touch)
  expect is_carrying(tab)
  press(tab, ["escape"])
  expect [40.0, 72.0].all(x => reading_at(tab, x, 56.0).starts_with("Slab"))
}

test "two fingers that close the list leave the camper cooking, and the next tap takes over" {
  set_time_limit(10m)
  tab = watch_camper(has_touch_screen: true)
  tap(tab, css(".afternoon"))
  for finger in 1..=2 {
    tab.finger_down(css("canvas"), 300.0 + 100.0 * F64(finger), 128.0, finger: finger)
  }

  for finger in 1..=2 { tab.finger_up(finger: finger) }
  wait(1s)
  expect not is_list_open(tab) and tab.is_visible("My turn")

  tap(tab, css("canvas"))
  expect tab.is_visible("Start over")
}

// The tests from here on are at 1280 by 720, and their points are in pixels.
const open_sky = (700.0, 150.0)
const burnt_potato = (1154.0, 554.0)
const soil_below_dish = (290.0, 625.0)

// These two are from the list's top left corner. The margin is beside Patchy sky.
const margin = (8.0, 69.0)
const corner = (4.0, 4.0)

fn watch_at_full_size(has_touch_screen: Bool = false) -> BrowserTab {
  tab = watch_camper(has_touch_screen: has_touch_screen)
  tab.resize(1280, 720)
  tab
}

fn press_at(tab: BrowserTab, target: Str, point: (F64, F64), is_touch: Bool) {
  if is_touch {
    tab.finger_down(target, point.0, point.1)
    tab.finger_up()
    wait(1s)
  } else {
    tab.point_at(target, point.0, point.1)
    tab.pointer_down()
    tab.pointer_up()
    wait(250ms)
  }
}

fn press_list(tab: BrowserTab, point: (F64, F64), is_touch: Bool = false) {
  press_at(tab, role(:dialog, "Afternoons"), point, is_touch)
  expect is_list_open(tab)
}

fn press_scene(tab: BrowserTab, point: (F64, F64), is_touch: Bool = false) {
  press_at(tab, css("canvas"), point, is_touch)
  expect not is_list_open(tab)
}

test "after a click on the list's margin, closing it by the sky leaves the dish on the dinner" {
  set_time_limit(20m)
  tab = watch_at_full_size()
  cook_on_before_sunset(tab, 215)
  expect clock(tab) == "3:25 pm"
  open_list(tab)
  press_list(tab, margin)
  press_scene(tab, open_sky)
  expect_two_potatoes_cooked(tab)
}

test "after a tap on the list's corner, one on the sky only closes it, and the next takes over" {
  set_time_limit(10m)
  tab = watch_at_full_size(has_touch_screen: true)
  tap(tab, css(".afternoon"))
  press_list(tab, corner, is_touch: true)
  for button in ["My turn", "Start over"] {
    press_scene(tab, open_sky, is_touch: true)
    expect tab.is_visible(button)
  }
}

test "after three clicks on the list's margin, closing it by a food pours nothing" {
  set_time_limit(20m)
  tab = watch_at_full_size()
  cook_on_before_sunset(tab, 205)
  press(tab, ["4"])
  open_list(tab)
  for _ in 0..3 { press_list(tab, margin) }
  for left in ["3", "2"] {
    press_scene(tab, burnt_potato)
    expect spoonfuls(tab) == left
  }
}

test "after a click on the list's margin, closing it by the soil doesn't pack the slab" {
  set_time_limit(20m)
  tab = watch_at_full_size()
  cook_on_before_sunset(tab, 165)
  click(tab, "Slab")
  open_list(tab)
  press_list(tab, margin)
  press_scene(tab, soil_below_dish)
  expect account(tab) == with_slab and is_carrying(tab)
}

test "once Escape, its button or a choice has closed the list, the first click takes over" {
  set_time_limit(10m)
  button = each(none, some(css(".afternoon")), some(css(".afternoons [aria-current=true]")))
  tab = watch_at_full_size()
  open_list(tab)
  press_list(tab, margin)
  if button is some(target) { click(tab, target) } else { press(tab, ["escape"]) }
  expect not is_list_open(tab) and tab.is_visible("My turn")

  press_scene(tab, open_sky)
  expect tab.is_visible("Start over")
}

// What a player can do while the list is open, short of acting on the camp.
table Step           | closes: Bool {
  corner             | false
  margin             | false
  between_choices    | false
  slide_off_choice   | false
  slide_off_button   | false
  right_click_list   | false
  right_click_button | false
  game_key           | false
  help               | false
  scene              | true
  right_click_scene  | true
  escape             | true
  button             | true
  choice             | true
  other_button       | true
  focus_elsewhere    | true
}

// A touch screen has taller choices.
fn below_first_choice(tab: BrowserTab) -> F64 {
  choice = tab.bounding_box(css(".afternoons > :first-child"))
  choice.y + choice.height + 2.0 - tab.bounding_box(role(:dialog, "Afternoons")).y
}

fn press_button(tab: BrowserTab, target: Str, is_touch: Bool) {
  if is_touch { tab.tap(target) } else { tab.click(target) }
}

// A press that's lifted somewhere else isn't a click.
fn slide_off(tab: BrowserTab, target: Str, is_touch: Bool) {
  if is_touch {
    tab.finger_down(target, 20.0, 16.0)
    tab.finger_move(css("canvas"), open_sky.0, open_sky.1)
    tab.finger_up()
  } else {
    tab.hover(target)
    tab.pointer_down()
    tab.point_at(css("canvas"), open_sky.0, open_sky.1)
    tab.pointer_up()
  }
}

fn take_step(tab: BrowserTab, step: Step, is_touch: Bool) {
  (button, choice) = (css(".afternoon"), css(".afternoons [aria-current=true]"))
  match step {
    :corner => press_list(tab, corner, is_touch: is_touch)
    :margin => press_list(tab, margin, is_touch: is_touch)

    // This is always the mouse. A fingertip can't fit the gap, so it presses one of the choices.
    :between_choices => press_list(tab, (150.0, below_first_choice(tab)))
    :slide_off_choice => slide_off(tab, choice, is_touch)
    :slide_off_button => slide_off(tab, button, is_touch)
    :right_click_list => tab.right_click(choice)
    :right_click_button => tab.right_click(button)
    :game_key => tab.press("h")

    // How to cook gives the focus back, and the list stays open only if that's to a part of it.
    :help => {
      tab.press_in(choice, "?")
      press_button(tab, "Back to the camp", is_touch)
    }
    :scene => press_scene(tab, open_sky, is_touch: is_touch)
    :right_click_scene => tab.right_click(css("canvas"))
    :escape => tab.press("escape")
    :button => press_button(tab, button, is_touch)
    :choice => press_button(tab, choice, is_touch)
    :other_button => press_button(tab, "Play", is_touch)
    :focus_elsewhere => tab.focus("Follow the sun")
  }
}

// The camper is cooking, so any act at all would take over from her. Every step has its turn at
// being the last before the press, and up to three that are drawn come before it.
test "whatever came before it, a press on the scene is an act just if the list was closed" {
  set_time_limit(20m)
  is_touch = each(false, true)
  var rng = random.new(if is_touch { 1 } else { 2 })
  tab = watch_at_full_size(has_touch_screen: is_touch)
  var pressed_camp_after = List<List<Step>>(), lost_press_after = List<List<Step>>()
  for last in Step.all {
    steps = List.filled_by(rng.below(4), _ => Step.all[rng.below(Step.all.size)]) + [last]
    for step in steps {
      wait(500ms)
      if not is_list_open(tab) {
        if rng.chance(0.5) { open_list(tab) } else { tab.press_in(css(".afternoon"), "enter") }
      }

      take_step(tab, step, is_touch)
      expect "{step.name} closes: {not is_list_open(tab)}" == "{step.name} closes: {step.closes}"
    }

    if not last.closes { press_scene(tab, open_sky, is_touch: is_touch) }
    if not tab.is_visible("My turn") { pressed_camp_after.push(steps) }

    press_scene(tab, open_sky, is_touch: is_touch)
    if tab.is_visible("My turn") {
      lost_press_after.push(steps)
    } else {
      for label in ["Show me", "Throw it away"] { click(tab, label) }
    }
  }

  expect pressed_camp_after == [] and lost_press_after == []
}
