import ./afternoon { big_pot, slab }
import ./camp_helpers { first_potato, run_until, yam }
import ./straw

fn drag(edit hand: Hand, edit camp: Camp, from: Vec2, to: Vec2) {
  hand.move_to(edit camp, from)
  hand.press(edit camp)
  hand.move_to(edit camp, to)
  hand.let_go_or_pack(edit camp)
  for _ in 0..40 { camp.tick() }
}

test "a potato keeps its place in the hand while it's dragged, and falls when it's let go" {
  var camp = Camp.new(:potatoes), hand = Hand.new()
  drag(edit hand, edit camp, vec2(92.0, 55.0), vec2(23.0, 10.0))
  expect camp.hearth.layout.pieces[first_potato].center() == vec2(20.5, 54.5)
}

test "dragging in the open air moves the focus" {
  var camp = Camp.new(:potatoes), hand = Hand.new()
  camp.set_following(true)
  drag(edit hand, edit camp, vec2(10.0, 10.0), vec2(90.0, 30.0))
  expect (camp.focus() - vec2(90.0, 30.0)).length() < 0.1
}

test "the ring is taken before the slab that it's on" {
  var camp = Camp.new(:potatoes), hand = Hand.new()
  hand.move_to(edit camp, camp.focus())
  expect hand.within_reach(camp) == :focus
  hand.move_to(edit camp, camp.focus() + vec2(8.0, 0.0))
  expect hand.within_reach(camp) is :piece(taken, _) and taken == slab
}

test "a yam can be picked up where the ring was, after the clouds have hidden it" {
  var camp = Camp.new(:early_front), hand = Hand.new()
  run_until(edit camp, 80.0)

  middle = place_to_fetch(camp, yam)
  camp.aim(middle)
  drag(edit hand, edit camp, middle, vec2(20.0, 10.0))
  expect camp.hearth.layout.pieces[yam].center()?.x == 20.0
}

test "once the clouds have come, a press on any cell of a piece takes it, wherever the dish points" {
  var camp = Camp.new(each(:potatoes, :patchy, :windy, :early_front)), hand = Hand.new()
  run_until(edit camp, camp.weather.clouds_arrive)

  for id, piece in copy camp.hearth.layout.pieces {
    corner = piece.place else continue
    for part in piece.parts {
      point = corner.shifted(part.offset).center()
      camp.aim(point)
      hand.move_to(edit camp, point)
      expect hand.within_reach(camp) is :piece(taken, _) and taken == id
    }
  }
}

test "pulling either rim forward bends the dish" {
  var camp = Camp.new(:potatoes), hand = Hand.new()
  (rim, before) = (copy camp.dish.rims()[each(0, 1)], copy camp.dish.bend)
  drag(edit hand, edit camp, rim, rim + vec2(6.0, 0.0))
  expect camp.dish.bend > before * 1.2
}

test "gear comes out of the pack into the hand, and goes back if it's let go under the ground" {
  var camp = Camp.new(:potatoes), hand = Hand.new()
  hand.fetch(edit camp, big_pot)
  for _ in 0..40 { camp.tick() }
  expect camp.hearth.layout.pieces[big_pot].place?.y == 0

  drag(edit hand, edit camp, vec2(30.0, 20.0), vec2(56.0, 30.0))
  expect camp.hearth.layout.pieces[big_pot].center() == vec2(56.0, 40.5)

  drag(edit hand, edit camp, vec2(66.0, 56.0), vec2(66.0, 75.0))
  expect camp.hearth.layout.pieces[slab].place is none
}

test "fetching one piece lets go of the last, which isn't packed even if it's under the ground" {
  var camp = Camp.new(:potatoes), hand = Hand.new()
  hand.fetch(edit camp, slab)
  hand.move_to(edit camp, vec2(56.0, 70.0))
  hand.fetch(edit camp, big_pot)
  expect camp.hearth.layout.pieces[slab].place is not none and camp.hearth.layout.held == [big_pot]
}

test "a second press doesn't pick up the potato that the pot in the hand has been put around" {
  var camp = Camp.new(:potatoes), hand = Hand.new()
  hand.fetch(edit camp, first_potato)
  hand.move_to(edit camp, vec2(22.0, 22.0))
  hand.fetch(edit camp, big_pot)
  hand.move_to(edit camp, vec2(22.0, 20.0))
  expect camp.hearth.layout.pieces[big_pot].holds(camp.hearth.layout.pieces[first_potato])

  hand.press(edit camp)
  expect camp.hearth.layout.held == [big_pot]
}

test "one quick sweep of the rake clears all the straw in its way" {
  var camp = Camp.new(:potatoes), hand = Hand.new()
  hand.tool = :straw
  drag(edit hand, edit camp, vec2(8.0, 30.0), vec2(25.0, 30.0))
  expect straw.strewn(camp.hearth.layout.board).size == 114

  hand.tool = :rake
  drag(edit hand, edit camp, vec2(0.0, 51.0), vec2(36.0, 51.0))
  drag(edit hand, edit camp, vec2(-4.0, 57.0), vec2(40.0, 57.0))
  expect straw.strewn(camp.hearth.layout.board).is_empty()
}

test "gear that was left at home can't be fetched" {
  var camp = Camp.new(:windy), hand = Hand.new()
  hand.fetch(edit camp, big_pot)
  expect camp.hearth.layout.pieces[big_pot].place is none and hand.grip == :empty
}
