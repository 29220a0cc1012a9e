// The camp as it's played: its clock, and the picture of it.
import browser
import ./art/picture
import ./rules/afternoon { Afternoon }
import ./rules/camp { Camp }
import ./rules/hearth { ticks_per_second }

const tick_seconds = 1.0 / F32(ticks_per_second)

// `owed` is the time that has passed and hasn't yet been made into ticks.
pub type World { camp: Camp, time: F32 = 0.0, owed: F32 = 0.0 }

pub fn World.new(afternoon: Afternoon) -> World { World { camp: Camp.new(afternoon) } }

pub fn World.advance(edit self, seconds: F32) {
  @time += seconds
  @owed += seconds
  while @owed >= tick_seconds {
    @camp.tick()
    @owed -= tick_seconds
  }
}

pub fn World.draw(self, canvas: HTMLCanvasElement) { picture.draw(canvas, @camp, @time) }
