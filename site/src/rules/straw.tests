import shading { vec2 }

fn pour(bale: Bale, edit board: Board, x: F32, handfuls: Int) {
  for _ in 0..handfuls {
    bale.strew(edit board, vec2(x, 5.0))
    while settle(edit board) {}
  }
}

test "straw falls into a heap, and can be raked up again" {
  var heat = Heat.new(), board = Board.new()
  bale = Bale.new(edit heat)
  pour(bale, edit board, 50.0, 2)
  expect strewn(board).size == 114
  expect strewn(board).all(((place, _)) => place.y > 40 and 40 < place.x < 60)

  for y in 40..60 {
    for x in 40..60 { rake(edit board, spot(x, y).center()) }
  }

  expect strewn(board).is_empty()
}

test "the bale runs out, and no wisp is ever in two places" {
  var heat = Heat.new(), board = Board.new()
  bale = Bale.new(edit heat)
  pour(bale, edit board, 0.0, 10)
  pour(bale, edit board, 90.0, 20)
  expect Set.of(strewn(board).map(((_, id)) => id)).size == wisp_count
  expect strewn(board).size == wisp_count
}
