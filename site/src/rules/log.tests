import ./shape { Kind }

test "each food's heart is the cell at its middle, or just right of or below it" {
  (kind, x, y) = each(
    (Kind.potato, 7, 5),
    (Kind.yam, 13, 6),
    (Kind.apple, 5, 5),
    (Kind.loaf, 10, 6),
    (Kind.egg, 4, 3),
  )
  var hearth = Hearth.new([kind])
  parts = copy hearth.layout.pieces[0].parts
  heart = parts.first_where(part => part.offset == spot(x, y)) else panic("it has no such cell")
  hearth.shine([heart.cell], 200_000)
  hearth.shine([parts[0].cell], 30_000_000)

  entry = Entry.of(hearth, 0)
  expect entry.heart == hearth.heat.cells[heart.cell].celsius()
  expect entry.hottest == hearth.heat.cells[parts[0].cell].celsius()
  expect 20 < entry.heart < 100 < entry.hottest
}

// A food that's added later needs a case above.
expect Kind.all.count(kind => kind.is_food()) == 5
