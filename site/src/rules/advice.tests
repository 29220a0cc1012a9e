import shading { vec2 }

fn advice_at(edit camp: Camp, seconds: F32) -> Advice {
  while camp.seconds() < seconds { camp.tick() }
  advice_for(camp, Hand.new())
}

test "a player who does nothing is told of the wandering light, and then of the clouds" {
  var camp = Camp.new(:potatoes)
  expect advice_at(edit camp, 1.0) == :begin
  expect advice_at(edit camp, 10.0) == :carry_on
  expect advice_at(edit camp, 70.0) == :missing
  expect advice_at(edit camp, 95.0) == :clouds_near
  expect advice_at(edit camp, 111.0) == :cover_up

  for x in 1..=10 { camp.strew(vec2(F32(x) * 10.0, 20.0)) }
  expect advice_at(edit camp, 112.0) == :wait
}

test "a heap of straw at the other end of the camp doesn't tuck dinner in" {
  var camp = Camp.new(:early_front)
  expect advice_at(edit camp, 61.0) == :cover_up

  for _ in 0..60 {
    camp.strew(vec2(8.0, 10.0))
    camp.tick()
  }

  expect straw.strewn(camp.hearth.layout.board).size > enough_straw
  expect advice_at(edit camp, 65.0) == :cover_up
}

test "a potato at the focus gets a warning" {
  var camp = Camp.new(:potatoes)
  camp.aim(vec2(83.0, 52.0))
  camp.set_following(true)
  expect advice_at(edit camp, 15.0) == :scorching
}

test "a passing cloud isn't taken for the front" {
  var camp = Camp.new(:patchy)
  expect advice_at(edit camp, 24.0) == :sun_is_in
}

test "a player who's holding gear is told how to pack it" {
  var camp = Camp.new(:potatoes), hand = Hand.new()
  hand.fetch(edit camp, 0)
  expect advice_for(camp, hand) == :carrying
}
