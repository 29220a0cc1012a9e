// Which presses on the scene count. Most of these are about one that closes the list of afternoons.
import random
import test_tabs { BrowserTab, css, role, wait }
import ./page_helpers {
  Pointer, account, click, clock, color, cook_on_before_sunset, draw_after, full_window, gear_out,
  is_carrying, is_grass, lift, move, open_camp, press, press_at, press_on, put_down, put_down_on,
  reading_at, resize, small_window, spoonfuls, tap, watch_camper, with_slab,
}
import ./rules/hand { Tool }

with test_tabs

// These are points on the scene, in the board's units.
const sky = (30.0, -10.0)
const burnt_potato = (126.0, 55.0)
const soil_below_dish = (-25.0, 67.0)

// The list has no cells, so these are pixels from its top left corner. The margin is beside Patchy
// sky.
const margin = (8.0, 69.0)
const corner = (4.0, 4.0)

fn is_list_open(tab: BrowserTab) -> Bool { tab.count(css(".afternoons")) == 1 }

fn open_list(tab: BrowserTab, pointer: Pointer = :mouse) {
  if pointer == :mouse { click(tab, css(".afternoon")) } else { tap(tab, css(".afternoon")) }
  expect is_list_open(tab)
}

fn press_list(tab: BrowserTab, pixel: (F64, F64), pointer: Pointer = :mouse) {
  press_on(tab, role(:dialog, "Afternoons"), pixel, pointer: pointer)
  expect is_list_open(tab)
}

fn press_scene(tab: BrowserTab, point: (F64, F64), pointer: Pointer = :mouse) {
  press_at(tab, point, pointer: pointer)
  expect not is_list_open(tab)
}

test "a second finger doesn't snatch what the first is carrying" {
  set_time_limit(10m)
  tab = open_camp()
  put_down(tab, (89.0, 55.0), pointer: :finger)
  put_down(tab, (32.0, 8.0), pointer: :second_finger)
  lift(tab, pointer: :second_finger)
  move(tab, (89.0, 13.0), pointer: :finger)
  draw_after(tab, 1s)
  expect color(tab, 89.0, 13.0).r > color(tab, 89.0, 13.0).b + 15
  expect is_grass(color(tab, 92.0, 52.0))
}

test "with the list closed, a right click on the scene leaves the camper cooking" {
  set_time_limit(10m)
  tab = watch_camper(window: full_window)
  tab.right_click(css("canvas"))
  wait(15s)
  expect tab.is_visible("My turn") and gear_out(tab) == ["Big pot", "Glass dome", "Slab"]
}

test "a click on the sky that closes the list leaves the dish alone, even after one on its margin" {
  set_time_limit(20m)
  (window, margin_clicks) = each((small_window, 0), (full_window, 1))
  tab = watch_camper(window: window)
  cook_on_before_sunset(tab, 215)
  expect clock(tab) == "3:25 pm"
  open_list(tab)
  for _ in 0..margin_clicks { press_list(tab, margin) }
  press_scene(tab, sky)

  // This is how her dinner ends. A small window leaves out the figures under each verdict.
  resize(tab, full_window)
  click(tab, "Hurry")
  wait(43s)
  expect account(tab).starts_with("5,821 kJ caught")
  expect tab.texts(css(".stars"))[1..] == ["★★★", "★★★"]
  figures = tab.texts(css(".verdicts small"))
  expect figures[1].ends_with(" 89 °C") and figures[2].ends_with(" 88 °C")
}

test "a tap that closes the list leaves her cooking, even after one on its corner, but not the next" {
  set_time_limit(10m)
  (window, corner_taps) = each((small_window, 0), (full_window, 1))
  tab = watch_camper(window: window, has_touch_screen: true)
  open_list(tab, pointer: :finger)
  for _ in 0..corner_taps { press_list(tab, corner, pointer: :finger) }
  for button in ["My turn", "Start over"] {
    press_scene(tab, sky, pointer: :finger)
    expect tab.is_visible(button)
  }
}

test "closing the list by a food pours nothing, even after clicks on its margin, but the next does" {
  set_time_limit(20m)
  (window, margin_clicks) = each((small_window, 0), (full_window, 3))
  tab = watch_camper(window: window)
  cook_on_before_sunset(tab, 205)
  press(tab, ["4"])
  open_list(tab)
  for _ in 0..margin_clicks { press_list(tab, margin) }
  for left in ["3", "2"] {
    press_scene(tab, burnt_potato)
    expect spoonfuls(tab) == left
  }
}

// A press that's held for a while, dragged across the board, and lifted below the ground.
fn close_list_by_a_drag(tab: BrowserTab, from: (F64, F64), pointer: Pointer) {
  open_list(tab)
  put_down(tab, from, pointer: pointer)
  for point in [(110.0, 20.0), (20.0, 67.0)] {
    wait(500ms)
    move(tab, point, pointer: pointer)
  }

  lift(tab, pointer: pointer)
  wait(250ms)
  expect not is_list_open(tab)
}

// Any act on the camp would take over from her.
test "no press that closes the list is an act, with any tool, by mouse or finger" {
  set_time_limit(20m)
  pointer = each(Pointer.mouse, :finger)
  tab = watch_camper()
  for tool in Tool.all {
    click(tab, tool.label)
    for from in [sky, (127.0, 55.0)] {
      close_list_by_a_drag(tab, from, pointer)
      expect tab.is_visible("My turn")
    }
  }
}

test "no press that closes the list moves, drops or packs what's held" {
  set_time_limit(20m)
  pointer = each(Pointer.mouse, :finger)
  tab = open_camp()
  for button in ["Pause", "Slab"] { click(tab, button) }

  // A mouse carries the slab wherever it goes before the press, so that's at the slab's middle.
  close_list_by_a_drag(tab, if pointer == :mouse { (56.0, 56.0) } else { sky }, pointer)
  expect is_carrying(tab)
  press(tab, ["escape"])
  expect [40.0, 72.0].all(x => reading_at(tab, x, 56.0).starts_with("Slab"))
}

test "after a click on the list's margin, closing it by the soil doesn't pack the slab" {
  set_time_limit(20m)
  tab = watch_camper(window: full_window)
  cook_on_before_sunset(tab, 165)
  click(tab, "Slab")
  open_list(tab)
  press_list(tab, margin)
  press_scene(tab, soil_below_dish)
  expect account(tab) == with_slab and is_carrying(tab)
}

test "two fingers that close the list leave the camper cooking, and the next tap takes over" {
  set_time_limit(10m)
  tab = watch_camper(has_touch_screen: true)
  open_list(tab, pointer: :finger)
  put_down(tab, sky, pointer: :finger)
  put_down(tab, (57.0, -10.0), pointer: :second_finger)
  for pointer in [Pointer.finger, :second_finger] { lift(tab, pointer: pointer) }
  wait(1s)
  expect not is_list_open(tab) and tab.is_visible("My turn")

  tap(tab, css("canvas"))
  expect tab.is_visible("Start over")
}

test "once Escape, its button or a choice has closed the list, the first click takes over" {
  set_time_limit(10m)
  button = each(none, some(css(".afternoon")), some(css(".afternoons [aria-current=true]")))
  tab = watch_camper(window: full_window)
  open_list(tab)
  press_list(tab, margin)
  if button is some(target) { click(tab, target) } else { press(tab, ["escape"]) }
  expect not is_list_open(tab) and tab.is_visible("My turn")

  press_scene(tab, sky)
  expect tab.is_visible("Start over")
}

// What a player can do while the list is open, short of acting on the camp.
table Step           | closes: Bool {
  corner             | false
  margin             | false
  between_choices    | false
  slide_off_choice   | false
  slide_off_button   | false
  right_click_list   | false
  right_click_button | false
  game_key           | false
  help               | false
  scene              | true
  right_click_scene  | true
  escape             | true
  button             | true
  choice             | true
  other_button       | true
  focus_elsewhere    | true
}

// A touch screen has taller choices.
fn below_first_choice(tab: BrowserTab) -> F64 {
  choice = tab.bounding_box(css(".afternoons > :first-child"))
  choice.y + choice.height + 2.0 - tab.bounding_box(role(:dialog, "Afternoons")).y
}

fn press_button(tab: BrowserTab, target: Str, pointer: Pointer) {
  if pointer == :finger { tab.tap(target) } else { tab.click(target) }
}

// A press that's lifted somewhere else isn't a click.
fn slide_off(tab: BrowserTab, target: Str, pointer: Pointer) {
  put_down_on(tab, target, (20.0, 16.0), pointer: pointer)
  move(tab, sky, pointer: pointer)
  lift(tab, pointer: pointer)
}

fn take_step(tab: BrowserTab, step: Step, pointer: Pointer) {
  (button, choice) = (css(".afternoon"), css(".afternoons [aria-current=true]"))
  match step {
    :corner => press_list(tab, corner, pointer: pointer)
    :margin => press_list(tab, margin, pointer: pointer)

    // This is always the mouse. A fingertip can't fit the gap, so it presses one of the choices.
    :between_choices => press_list(tab, (150.0, below_first_choice(tab)))
    :slide_off_choice => slide_off(tab, choice, pointer)
    :slide_off_button => slide_off(tab, button, pointer)
    :right_click_list => tab.right_click(choice)
    :right_click_button => tab.right_click(button)
    :game_key => tab.press("h")

    // How to cook gives the focus back, and the list stays open only if that's to a part of it.
    :help => {
      tab.press_in(choice, "?")
      press_button(tab, "Back to the camp", pointer)
    }
    :scene => press_scene(tab, sky, pointer: pointer)
    :right_click_scene => tab.right_click(css("canvas"))
    :escape => tab.press("escape")
    :button => press_button(tab, button, pointer)
    :choice => press_button(tab, choice, pointer)
    :other_button => press_button(tab, "Play", pointer)
    :focus_elsewhere => tab.focus("Follow the sun")
  }
}

// The camper is cooking, so any act at all would take over from her. Every step has its turn at
// being the last before the press, and up to three that are drawn come before it.
test "whatever came before it, a press on the scene is an act just if the list was closed" {
  set_time_limit(20m)
  pointer = each(Pointer.mouse, :finger)
  var rng = random.new(if pointer == :finger { 1 } else { 2 })
  tab = watch_camper(window: full_window, has_touch_screen: pointer == :finger)
  var pressed_camp_after = List<List<Step>>(), lost_press_after = List<List<Step>>()
  for last in Step.all {
    steps = List.filled_by(rng.below(4), _ => Step.all[rng.below(Step.all.size)]) + [last]
    for step in steps {
      wait(500ms)
      if not is_list_open(tab) {
        if rng.chance(0.5) { open_list(tab) } else { tab.press_in(css(".afternoon"), "enter") }
      }

      take_step(tab, step, pointer)
      expect "{step.name} closes: {not is_list_open(tab)}" == "{step.name} closes: {step.closes}"
    }

    if not last.closes { press_scene(tab, sky, pointer: pointer) }
    if not tab.is_visible("My turn") { pressed_camp_after.push(steps) }

    press_scene(tab, sky, pointer: pointer)
    if tab.is_visible("My turn") {
      lost_press_after.push(steps)
    } else {
      for label in ["Show me", "Throw it away"] { click(tab, label) }
    }
  }

  expect pressed_camp_after == [] and lost_press_after == []
}
