import test_tabs { css, open_tab, role, wait }
import ./page_helpers {
  account, brightness, choose_afternoon, color, drag, draw, draw_after, gear_out, is_grass,
  open_camp, reading_at, switched_on, watch_camper,
}
import ./rules/camp_helpers { cooked_until }
import ./rules/recipes { recipe_for }

with test_tabs

test "the first picture has a sun in a blue sky, over a lake, grass and soil" {
  set_time_limit(10m)
  tab = open_camp()
  draw(tab)
  (sky, lake) = (color(tab, 70.0, -10.0), color(tab, 85.0, 30.0))
  (grass, soil) = (color(tab, 80.0, 41.0), color(tab, 30.0, 63.0))
  expect brightness(color(tab, 8.5, -29.5)) > 245
  expect sky.b > sky.r + 50 and lake.b > lake.r + 20
  expect grass.g > grass.r + 20 and grass.g > grass.b + 20
  expect soil.r > soil.g > soil.b and brightness(soil) < 90
}

test "gray clouds hide the sun, and at last it sets beneath them" {
  set_time_limit(20m)
  tab = open_camp()
  draw_after(tab, 135s)
  cloud = color(tab, 30.0, -25.0)
  expect brightness(cloud) < 190 and cloud.b - cloud.r < 50
  expect brightness(color(tab, 82.0, -16.0)) < 225

  draw_after(tab, 60s)
  glow = color(tab, 105.0, 13.0)
  expect brightness(color(tab, 124.5, 14.0)) > 220 and glow.r > glow.b + 80

  // Nobody has cooked anything.
  wait(12s)
  expect tab.texts(css(".verdicts strong")) == ["Raw", "Raw", "Raw"]
  tab.click("Next afternoon")
  wait(250ms)
  expect tab.texts(css(".afternoon")) == ["Patchy sky"] and tab.texts(role(:timer)) == ["2:00 pm"]
}

test "a browser with no WebGPU is told so" {
  tab = open_tab("/")
  wait(1s)
  expect tab.texts(role(:alert)) == ["This page needs a browser that has WebGPU."]
}

test "the dish stands at the left, and its beam narrows to a bright spot" {
  set_time_limit(10m)
  tab = open_camp()
  draw(tab)
  (foil, beside_it) = (color(tab, -17.0, 38.0), color(tab, -30.0, 46.0))
  expect foil.b > beside_it.b + 80

  (beam, narrower, above) = (color(tab, 15.0, 42.0), color(tab, 36.0, 48.0), color(tab, 44.0, 41.0))
  expect narrower.r > beam.r > above.r + 40
}

test "the slab and three raw potatoes are set out, and the slab glows where the beam lands" {
  set_time_limit(10m)
  tab = open_camp()
  draw(tab)
  cold = color(tab, 42.5, 57.5)
  expect (cold.r - cold.b).abs() < 25 and (cold.g - cold.b).abs() < 25
  for x in [89.0, 108.0, 127.0] {
    flesh = color(tab, x, 54.5)
    expect flesh.r > 170 and flesh.g > 170 and flesh.b > 130
  }

  draw_after(tab, 12s)
  (near_end, far_end) = (color(tab, 42.5, 57.5), color(tab, 71.5, 57.5))
  expect near_end.r > near_end.b + 40 and near_end.r > far_end.r + 25
}

test "a pot and a dome come out of the pack, and a potato can be dragged inside them" {
  set_time_limit(10m)
  tab = open_camp()
  tab.click("Big pot")
  drag(tab, (56.0, 10.0), (56.0, 40.0))
  drag(tab, (89.0, 55.0), (65.0, 44.0))
  tab.click("Glass dome")
  drag(tab, (56.0, 10.0), (56.0, 45.0))
  draw_after(tab, 500ms)

  (hollow, glass) = (color(tab, 47.0, 38.0), color(tab, 85.0, 48.0))
  expect brightness(hollow) < 70 and brightness(color(tab, 65.0, 44.0)) > 170
  expect glass.b > color(tab, 90.0, 48.0).b + 50
  expect is_grass(color(tab, 92.0, 52.0))
}

test "straw is strewn where the pointer is held, and raked away again" {
  set_time_limit(10m)
  tab = open_camp()
  tab.click("Straw")
  drag(tab, (117.0, 36.0), (117.0, 36.0), hold: 1s)
  draw_after(tab, 1s)
  heap = color(tab, 117.0, 46.0)
  expect heap.r > heap.g > heap.b + 20

  tab.click("Rake")
  for y in [26.0, 32.0, 38.0, 44.0, 48.0, 48.0] { drag(tab, (95.0, y), (135.0, y)) }
  draw(tab)
  expect is_grass(color(tab, 117.0, 46.0))
}

test "a pot that's dragged arrives with its straw, and leaves none where it was" {
  set_time_limit(10m)
  tab = open_camp()
  for button in ["Pause", "Big pot"] { tab.click(button) }
  drag(tab, (56.0, 10.0), (56.0, 40.0))
  tab.click("Straw")
  drag(tab, (48.0, 42.0), (48.0, 42.0))
  tab.click("Hand")
  drag(tab, (66.0, 40.0), (116.0, 20.0))
  draw(tab)
  (straw, hollow) = (color(tab, 98.0, 22.0), color(tab, 114.0, 22.0))
  expect straw.r > straw.g > straw.b + 20 and brightness(hollow) < 70

  expect reading_at(tab, 98.0, 22.0) == "Straw, 20 °C"
  expect reading_at(tab, 48.0, 42.0) == ""
}

test "a press in the open air sends the beam there, and marks it with a ring" {
  set_time_limit(10m)
  tab = open_camp()
  draw(tab)
  before = color(tab, 80.0, 23.5)
  tab.click("Follow the sun")
  drag(tab, (80.0, 23.5), (80.0, 23.5))
  draw_after(tab, 10s)
  expect brightness(before) < 90 and brightness(color(tab, 80.0, 23.5)) > 200
  expect brightness(color(tab, 80.0, 26.1)) > brightness(color(tab, 80.0, 28.0)) + 40
}

test "the camper sits by her tent and her pines, and takes the handle to follow the sun" {
  set_time_limit(10m)
  tab = open_camp()
  draw(tab)
  (shirt, tent, pine) = (color(tab, -57.0, 43.0), color(tab, 121.0, 36.0), color(tab, 136.5, 20.0))
  expect shirt.r > shirt.g + 50 and tent.b > tent.r + 50 and pine.g > pine.b and pine.g < 110

  resting = color(tab, -42.6, 37.6)
  tab.click("Follow the sun")
  draw_after(tab, 1s)
  expect color(tab, -42.6, 37.6).r > resting.r + 60
}

test "the camper cooks until the player touches something" {
  set_time_limit(10m)
  tab = watch_camper()
  expect tab.texts(css(".words")) == ["I'll show you how. Take over whenever you like."]

  // She's carrying the slab, with her red mitt.
  draw_after(tab, 4s)
  expect [66.0, 68.0, 70.0, 72.0, 74.0].any(
    x => color(tab, x, 12.0).r > color(tab, x, 12.0).b + 120
  )

  drag(tab, (30.0, 0.0), (30.0, 0.0))
  wait(10s)
  expect tab.is_visible("Start over") and not tab.is_visible("My turn")
  expect gear_out(tab) == ["Slab"]

  tab.click("Show me")
  wait(250ms)
  tab.click("Throw it away")
  wait(15s)
  expect gear_out(tab) == ["Big pot", "Glass dome", "Slab"]
}

test "another afternoon has other food, and less gear" {
  set_time_limit(10m)
  tab = open_camp()
  expect tab.is_enabled("Glass dome")
  choose_afternoon(tab, "Patchy sky")
  draw(tab)
  expect tab.is_disabled("Glass dome")
  expect tab.has_text(css(".brief"), "An egg and two apples.")
  expect tab.has_text(css(".words"), "Drag things into place")

  (yolk, apple_skin) = (color(tab, 89.0, 56.5), color(tab, 108.5, 59.7))
  expect yolk.r > yolk.b + 120 and apple_skin.r > apple_skin.g + 60
}

test "at sunset the camper's dinner is sliced open and judged, and she goes on to the next" {
  set_time_limit(20m)
  tab = watch_camper()
  draw_after(tab, 201s)
  skin = color(tab, 81.0, 43.0)
  expect skin.r > skin.g > skin.b and color(tab, 81.0, 12.0).b > color(tab, 81.0, 12.0).r
  expect tab.count(css(".verdicts strong")) == 0

  // The knife is partway through the first potato, and is the only pale thing there.
  expect [34.0, 38.0, 42.0, 46.0, 50.0].any(y => color(tab, -4.0, y).b > 160)

  draw_after(tab, 5s)
  (char, raw, cooked) = (color(tab, -20.0, 35.0), color(tab, -2.0, 45.0), color(tab, 81.0, 12.0))
  expect brightness(char) < 50 and raw.b > 140 and raw.g > 190
  expect cooked.r > 200 and cooked.b < 100
  expect tab.texts(css(".verdicts strong"))
    == ["Charred around a raw heart", "Cooked through, and hot", "Cooked through, and hot"]
  expect tab.texts(css(".stars")) == ["☆☆☆", "★★★", "★★★"]

  wait(15s)
  expect tab.texts(css(".afternoon")) == ["Patchy sky"]
}

test "the potato that was in the beam is black on that side, and later the pot steams" {
  set_time_limit(40m)
  tab = watch_camper()
  draw_after(tab, 50s)
  expect brightness(color(tab, 122.5, 51.5)) < 60 and brightness(color(tab, 129.0, 56.0)) > 130

  // These points are above the edge of the lid, against the dark trees across the lake.
  above_lid = [93.0, 95.0, 97.0, 99.0, 101.0]
  (before, cool_air) = (above_lid.sum(x => color(tab, x, 24.5).r), color(tab, 78.0, 36.5))
  draw_after(tab, 50s)
  expect above_lid.sum(x => color(tab, x, 24.5).r) > before + 150

  // The air in the pot has begun to glow too.
  expect color(tab, 78.0, 36.5).r > cool_air.r + 15
}

test "the clock runs, stops for a pause, and goes four times as fast in a hurry" {
  set_time_limit(10m)
  tab = open_camp()
  wait(10s)
  expect tab.texts(role(:timer)) == ["2:15 pm"]

  tab.click("Pause")
  wait(5s)
  expect tab.texts(role(:timer)) == ["2:15 pm"]

  tab.click("Hurry")
  wait(5s)
  expect tab.texts(role(:timer)) == ["2:45 pm"]
  expect tab.name_of(css(".forecast")) == "Clouds from 4:45 pm"
}

fn numbers_in(text: Str) -> List<Int> {
  text.replace(",", "").words().list().filter_map(word => word.to_int())
}

test "the gauges show each potato's heat, and an account that adds up" {
  set_time_limit(10m)
  tab = watch_camper()
  wait(30s)
  rows = tab.texts(css(".dinner li"))
  expect rows.size == 3 and rows.all(row => row.starts_with("Potato"))
  [in_beam, in_pot, _] =
    rows.flat_map(row => numbers_in(row)) else panic("a temperature is missing")
  expect 85 < in_beam < 105 and 25 < in_pot < 35

  [caught, stored, lost] = numbers_in(account(tab)) else panic("a figure is missing")
  expect caught == stored + lost and stored > 300 and lost > 300
}

test "at sunset each figure on the page is the one that the rules give, under its own name" {
  set_time_limit(10m)
  camp = cooked_until(200.0, :potatoes, recipe_for(:potatoes))
  tab = watch_camper()
  tab.resize(1200, 800)  // A small window leaves out the figures under each verdict.
  tab.click("Hurry")

  // The first potato stopped cooking long ago.
  wait(45s)
  first = camp.dinner()[0]
  expect tab.attribute(css(".dinner li:first-child"), "data-tip")
    == "{first.progress_percent - first.burnt_percent}% cooked, and {first.burnt_percent}% burnt"

  wait(13s)
  expect tab.texts(css(".verdicts small"))
    == camp.dinner().map(it => "{it.raw_percent}% raw, {it.burnt_percent}% burnt, {it.celsius} °C")

  heat = camp.hearth.heat
  in_food = heat.cells.filter(cell => cell.material == :tuber).sum(cell => cell.heat)
  stored = heat.cells.sum(cell => cell.heat)
  for (heading, label, amount) in [
    ("in-food", "Stored in the food", in_food),
    ("in-gear", "Stored in the gear", stored - in_food),
    ("as-steam", "Lost as steam", heat.lost_as_steam),
    ("to-air", "Lost to the air", heat.lost_to_air),
    ("to-ground", "Lost to the ground", heat.lost_to_ground),
  ] {
    share = css(".sunlight .{heading}")
    expect tab.attribute(share, "data-tip") == "{label}: {(amount / 1_000_000).with_commas()} kJ"
    expect tab.attribute(share, "style") == "width: {F64(amount * 1000 / heat.absorbed) / 10.0}%;"
  }

  expect numbers_in(account(tab))[..2] == [heat.absorbed / 1_000_000, stored / 1_000_000]
}

test "the heat view dims the scene, and shows the slab's hot end and its cold one" {
  set_time_limit(10m)
  tab = open_camp()
  tab.click("Follow the sun")
  tab.click("Heat view")
  draw_after(tab, 10s)
  (hot, cold) = (color(tab, 42.5, 55.5), color(tab, 73.5, 57.5))
  expect hot.r > hot.b + 60 and cold.b > cold.r + 30
  expect brightness(color(tab, 70.0, -10.0)) < 70
  expect tab.texts(css(".legend span")) == ["20", "60", "100", "200", "400 °C"]
}

test "the pointer reads the cell that it's over" {
  set_time_limit(10m)
  tab = open_camp()
  expect reading_at(tab, 108.0, 55.0) == "Potato, 20 °C, 0% cooked, 100% wet"
  expect reading_at(tab, 108.0, 20.0) == ""
}

test "keys work the controls, and the afternoon waits while the help is open" {
  set_time_limit(10m)
  tab = watch_camper()
  for key in ["2", "h", "up"] { tab.press(key) }
  wait(250ms)
  expect switched_on(tab) == ["Straw", "Heat view"]
  expect tab.is_visible("Start over")

  tab.press("?")
  before = tab.texts(css(".clock"))
  wait(5s)
  expect tab.has_text(role(:dialog), "Flatten the dish") and tab.texts(css(".clock")) == before

  tab.click("Back to the camp")
  wait(5s)
  expect tab.texts(css(".clock")) != before
}

test "the afternoon goes on from where it was after the GPU is lost" {
  set_time_limit(10m)
  tab = open_camp()
  wait(10s)
  tab.lose_gpu()
  wait(10s)
  tab.set_gpu_drawing(false)
  draw(tab)
  expect tab.texts(role(:timer))[0].starts_with("2:2") and is_grass(color(tab, 80.0, 41.0))
}

test "pushing a red grip back flattens the dish, and spreads the beam past the slab" {
  set_time_limit(10m)
  tab = open_camp()
  draw(tab)
  (grip, beyond_slab) = (color(tab, -33.0, -17.3), color(tab, 70.0, 49.0))
  expect grip.r > grip.b + 100

  drag(tab, (-33.0, -17.3), (-45.0, -14.0))
  draw(tab)
  expect color(tab, 70.0, 49.0).r > beyond_slab.r + 30
}

test "a passing cloud covers the sun, and the beam goes out" {
  set_time_limit(10m)
  tab = open_camp()
  choose_afternoon(tab, "Patchy sky")
  tab.click("Follow the sun")
  draw_after(tab, 12s)
  (beam, sky) = (color(tab, 15.0, 42.0), color(tab, 4.0, -23.0))
  draw_after(tab, 12s)
  expect color(tab, 15.0, 42.0).r < beam.r - 60 and color(tab, 4.0, -23.0).r > sky.r + 20
}
