import ./board { spot }
import ./shape { Kind }

test "each food's heart is the cell at its middle, or just right of or below it" {
  (kind, x, y) = each(
    (Kind.potato, 7, 5),
    (Kind.yam, 13, 6),
    (Kind.apple, 5, 5),
    (Kind.loaf, 10, 6),
    (Kind.egg, 4, 3),
  )
  var hearth = Hearth.new([kind])
  parts = copy hearth.layout.pieces[0].parts
  heart = parts.first_where(part => part.offset == spot(x, y)) else panic("it has no such cell")
  hearth.shine([heart.cell], 200_000)
  hearth.shine([parts[0].cell], 30_000_000)

  entry = Entry.of(hearth, 0)
  expect entry.heart == hearth.heat.cells[heart.cell].celsius()
  expect entry.hottest == hearth.heat.cells[parts[0].cell].celsius()
  expect 20 < entry.heart < 100 < entry.hottest
}

// A food that's added later needs a case above.
expect Kind.all.count(kind => kind.is_food()) == 5

// Each mark is given as its raw percent, its burnt percent and its temperature.
fn times_of(marks: [(Int, Int, Int)]) -> (Size?, Size?, Size?) {
  times = Times.of(marks.map(((raw_percent, burnt_percent, celsius)) => {
    Serving { kind: :potato, raw_percent, burnt_percent, celsius, is_heart_raw: false }
  }))

  (times.cooked_by, times.burnt_by, times.cold_from)
}

expect times_of([(100, 0, 20), (4, 6, 54)]) == (none, none, none)
expect times_of([(100, 0, 20), (4, 6, 55), (3, 6, 90), (0, 7, 55), (0, 9, 54)]) == (2, 3, 4)

test "a food that cooled and was warmed again is cold only from the last time" {
  rewarmed: List<(Int, Int, Int)> = [(100, 0, 20), (50, 0, 60), (50, 0, 40), (9, 0, 70)]
  expect times_of(rewarmed) == (none, none, none)
  expect times_of(rewarmed + [(9, 0, 50), (9, 0, 30)]) == (none, none, 4)
}
