// The camp as it was at every five minutes of the afternoon.
import shading { Vec2 }
import ./art/stage { Stage }
import ./rules/camp { Camp }
import ./rules/hearth { ticks_per_second }
import ./rules/log { Entry, Times }
import ./rules/weather { clock_text, ticks_per_minute }

pub const ticks_per_mark = 5 * ticks_per_minute

// The whole camp is kept, and not a way to work it out again, so any mark can be shown at once.
// `stage` and `cooks_hand` are the rest of its picture, and `log` has an entry for each food.
pub type Mark {
  pub readonly camp: Camp,
  pub readonly stage: Stage,
  pub readonly cooks_hand: Vec2?,
  pub readonly log: List<Entry>,
}

pub fn Mark.of(camp: Camp, stage: Stage, cooks_hand: Vec2?) -> Mark {
  Mark { camp, stage, cooks_hand, log: camp.food().map(id => Entry.of(camp.hearth, id)) }
}

// The time on the camper's watch at a mark, given by its number.
pub fn time_of(mark: Size) -> Text {
  clock_text(F32(mark * ticks_per_mark) / F32(ticks_per_second))
}

// When each food was cooked, burnt and cold, over an afternoon that has reached its sunset.
pub fn times_over(marks: [Mark], sunset: Camp) -> List<Times> {
  dinner = sunset.dinner()
  List.filled_by(
    dinner.size,
    food => Times.of(marks.map(mark => mark.log[food].serving) + [dinner[food]]),
  )
}
