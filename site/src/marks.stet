// The camp as it was at every five minutes of the afternoon.
import shading { Vec2 }
import ./art/stage { Stage }
import ./rules/camp { Camp }
import ./rules/log { Entry }
import ./rules/weather { ticks_per_minute }

pub const ticks_per_mark = 5 * ticks_per_minute

// The whole camp is kept, and not a way to work it out again, so any mark can be shown at once.
// `stage` and `cooks_hand` are the rest of its picture, and `log` has an entry for each food.
pub type Mark {
  pub readonly camp: Camp,
  pub readonly stage: Stage,
  pub readonly cooks_hand: Vec2?,
  pub readonly log: List<Entry>,
}

pub fn Mark.of(camp: Camp, stage: Stage, cooks_hand: Vec2?) -> Mark {
  Mark { camp, stage, cooks_hand, log: camp.food().map(id => Entry.of(camp.hearth, id)) }
}
