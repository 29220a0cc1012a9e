// The cook's log: how each food was doing at each mark.
import ./hearth { Hearth }
import ./layout { PieceId }
import ./serving { Serving }

// `heart` and `hottest` are the temperatures of two of the food's cells.
pub data Entry { serving: Serving, heart: Int, hottest: Int }

pub fn Entry.of(hearth: Hearth, id: PieceId) -> Entry {
  spec food = hearth.layout.pieces[id]

  claim any part in food.parts {
    food.has_at_heart(part) and hearth.heat.cells[part.cell].celsius() == result.heart
  }

  claim any part in food.parts { hearth.heat.cells[part.cell].celsius() == result.hottest }
  claim every part in food.parts { hearth.heat.cells[part.cell].celsius() <= result.hottest }

  piece = hearth.layout.pieces[id]
  heart = hearth.heat.cells[piece.heart()].celsius()
  var hottest = heart
  for part in piece.parts {
    hottest = max(hottest, hearth.heat.cells[part.cell].celsius())
  }

  Entry { serving: Serving.of(hearth, id), heart, hottest }
}

// When things happened to one food. Each is the number of a mark, where sunset counts as the last.
pub data Times { cooked_by: Size?, burnt_by: Size?, cold_from: Size? }

// `servings` is the food as it was at each mark.
pub fn Times.of(servings: [Serving]) -> Times {
  // The first two are the first mark at which it was so, by the stars' own limits.
  claim every mark in 0..(result.cooked_by else servings.size) { servings[mark].raw_percent > 3 }
  claim if result.cooked_by is some(mark) { servings[mark].raw_percent <= 3 }
  claim every mark in 0..(result.burnt_by else servings.size) { servings[mark].burnt_percent <= 6 }
  claim if result.burnt_by is some(mark) { servings[mark].burnt_percent > 6 }

  // The third is for a food that ends cold but was once hot, and is when it last went cold.
  claim (result.cold_from is not none)
    == ((any serving in servings { serving.celsius >= 55 })
      and servings[servings.size - 1].celsius < 55)
  claim if result.cold_from is some(mark) {
    servings[mark - 1].celsius >= 55
      and mark < servings.size
      and every later in mark..servings.size { servings[later].celsius < 55 }
  }

  last_hot = servings.find_last_where(serving => serving.is_hot())
  Times {
    cooked_by: servings.find_where(serving => serving.is_cooked_through()),
    burnt_by: servings.find_where(serving => serving.is_burnt()),
    cold_from: if last_hot is some(mark) and mark + 1 < servings.size { mark + 1 } else { none },
  }
}
