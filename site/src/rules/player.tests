import ./afternoon { big_pot, cobble }
import ./camp_helpers { first_potato }

test "a nudge moves the piece that's held, or else the focus" {
  var camp = Camp.new(:potatoes), player = Player.new()
  player.nudge(edit camp, vec2(2.0, -4.0))
  expect (camp.focus() - vec2(54.0, 52.0)).length() < 0.1

  player.hand.fetch(edit camp, first_potato)
  player.nudge(edit camp, vec2(2.0, -4.0))
  expect camp.hearth.layout.pieces[first_potato].center() == vec2(91.5, 50.5)
  expect (camp.focus() - vec2(54.0, 52.0)).length() < 0.1
}

test "a cobble that's been pushed against the edge with the arrows comes back as promptly" {
  var camp = Camp.new(:potatoes), player = Player.new()
  player.hand.fetch(edit camp, cobble)
  for _ in 0..90 { player.nudge(edit camp, vec2(-2.0, 0.0)) }
  for _ in 0..10 { player.nudge(edit camp, vec2(2.0, 0.0)) }
  expect camp.hearth.layout.pieces[cobble].center() == vec2(20.0, 10.0)
}

test "however long the arrows are held, the hand stays by the board" (runs: [(u8, u8); 4]) {
  var camp = Camp.new(:potatoes), player = Player.new()
  player.hand.fetch(edit camp, each(big_pot, first_potato))
  for (way, presses) in runs {
    step = [vec2(2.0, 0.0), vec2(-2.0, 0.0), vec2(0.0, 2.0), vec2(0.0, -2.0)][Int(way) % 4]
    for _ in 0..Int(presses) % 64 {
      player.nudge(edit camp, step)
      expect 0.0 <= player.hand.at.x <= 136.0 and 0.0 <= player.hand.at.y <= 66.0
    }
  }
}
