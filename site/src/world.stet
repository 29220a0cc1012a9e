// The camp as it's played. The page sends it commands, moves it on, and has it drawn.
import browser
import shading { Vec2 }
import ./art/picture
import ./rules/afternoon { Afternoon }
import ./rules/camp { Camp }
import ./rules/hand { Hand, Tool }
import ./rules/hearth { ticks_per_second }
import ./rules/layout { PieceId }

const tick_seconds = 1.0 / F32(ticks_per_second)

// Points are in the board's units.
pub type Command = point(Vec2) | press | release | choose(Tool) | fetch(PieceId) | follow(Bool)

// `owed` is the time that has passed and hasn't yet been made into ticks.
pub type World {
  pub readonly camp: Camp,
  pub readonly hand: Hand = Hand.new(),
  time: F32 = 0.0,
  owed: F32 = 0.0,
}

pub fn World.new(afternoon: Afternoon) -> World { World { camp: Camp.new(afternoon) } }

pub fn World.obey(edit self, command: Command) {
  if @camp.has_sun_set() { return }

  match command {
    :point(at) => @hand.move_to(edit @camp, at)
    :press => @hand.press(edit @camp)
    :release => @hand.release(edit @camp)
    :choose(tool) => @hand.tool = tool
    :fetch(id) => @hand.fetch(edit @camp, id)
    :follow(is_following) => @camp.set_following(is_following)
  }
}

pub fn World.advance(edit self, seconds: F32) {
  @time += seconds
  @owed += seconds
  while @owed >= tick_seconds {
    @tick()
    @owed -= tick_seconds
  }

  // The beam keeps up with the hand, even between ticks.
  if @hand.grip != :empty { @camp.relight() }
}

// A hand that's held still goes on strewing, or holding the focus where it is.
fn World.tick(edit self) {
  if @hand.grip is :strewing | :raking | :focus { @hand.move_to(edit @camp, @hand.at) }
  @camp.tick()
}

pub fn World.draw(self, canvas: HTMLCanvasElement) { picture.draw(canvas, @camp, @hand, @time) }
