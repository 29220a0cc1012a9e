import shading { vec2 }
import ./afternoon { big_pot }
import ./board { columns, rows, spot }
import ./camp_helpers { run_until }
import ./material { cooks_above }

fn advice_at(edit camp: Camp, seconds: F32) -> Advice {
  run_until(edit camp, seconds)
  advice_for(camp, Hand.new())
}

test "a player who does nothing is told of the wandering light, and then of the clouds" {
  var camp = Camp.new(:potatoes)
  expect advice_at(edit camp, 1.0) == :begin
  expect advice_at(edit camp, 10.0) == :carry_on
  expect advice_at(edit camp, 70.0) == :missing
  expect advice_at(edit camp, 95.0) == :clouds_near
  expect advice_at(edit camp, 111.0) == :cover_up

  for x in 80..=134 by 6 {
    for y in [35.0, 45.0] { camp.strew(vec2(F32(x), F32(y))) }
  }

  expect advice_at(edit camp, 112.0) == :wait
}

test "a heap of straw at the other end of the camp doesn't tuck dinner in" {
  var camp = Camp.new(:early_front)
  expect advice_at(edit camp, 61.0) == :cover_up

  for _ in 0..60 {
    camp.strew(vec2(8.0, 10.0))
    camp.tick()
  }

  expect straw.strewn(camp.hearth.layout.board).size > enough_straw
  expect advice_at(edit camp, 65.0) == :cover_up
}

// Whether rain that fell on this column would land on dinner, with no straw above it.
fn is_dinner_bare_at(camp: Camp, x: Int) -> Bool {
  for y in 0..rows {
    id = camp.hearth.layout.board.at(spot(x, y)).cell() else continue
    material = camp.hearth.heat.cells[id].material
    if material == :straw { return false }
    if cooks_above(material) is not none { return true }
  }

  false
}

test "wherever straw is strewn, she says it's all tucked in just when no dinner is bare" {
  var clouded = Camp.new(each(:potatoes, :patchy, :windy, :early_front))
  _ = advice_at(edit clouded, clouded.weather.clouds_arrive)

  var tucked_in = 0
  for left in 0..columns by 12 {
    var camp = copy clouded
    for x in left..columns by 2 {
      camp.strew(vec2(F32(x), 40.0))
      camp.tick()

      is_bare = List.filled_by(columns, column => is_dinner_bare_at(camp, column)).has(true)
      is_covered = not is_bare and straw.strewn(camp.hearth.layout.board).size >= enough_straw
      expect advice_for(camp, Hand.new()) == if is_covered { :wait } else { :cover_up }
      if is_covered { tucked_in += 1 }
    }
  }

  expect tucked_in > 0
}

test "a potato at the focus gets a warning" {
  var camp = Camp.new(:potatoes)
  camp.aim(vec2(83.0, 52.0))
  camp.set_following(true)
  expect advice_at(edit camp, 15.0) == :scorching
}

test "a passing cloud isn't taken for the front" {
  var camp = Camp.new(:patchy)
  expect advice_at(edit camp, 24.0) == :sun_is_in
}

test "a player who's holding gear is told how to pack it" {
  var camp = Camp.new(:potatoes), hand = Hand.new()
  hand.fetch(edit camp, big_pot)
  expect advice_for(camp, hand) == :carrying
}
