// The camp as it's played. The page sends it commands, moves it on, and has it drawn.
import browser
import shading { Vec2 }
import ./art/picture
import ./art/stage { Stage }
import ./rules/afternoon { Afternoon }
import ./rules/camp { Camp }
import ./rules/cook { Cook }
import ./rules/hand { Hand, Tool }
import ./rules/hearth { ticks_per_second }
import ./rules/layout { PieceId }
import ./rules/recipes { recipe_for }

const tick_seconds = 1.0 / F32(ticks_per_second)

// Points are in the board's units.
pub type Command =
  | point(Vec2)
  | press
  | release
  | choose(Tool)
  | fetch(PieceId)
  | follow(Bool)
  | start(Afternoon)
  | watch

// `cook` is the camper, for as long as she's doing the cooking. `owed` is the time that has passed
// and hasn't yet been made into ticks.
pub type World {
  pub readonly camp: Camp,
  pub readonly hand: Hand = Hand.new(),
  pub readonly cook: Cook? = none,
  stage: Stage = Stage.new(),
  owed: F32 = 0.0,
}

// The page opens with the camper at work on the first afternoon.
pub fn World.new() -> World {
  World { camp: Camp.new(:potatoes), cook: Cook.new(recipe_for(:potatoes)) }
}

pub fn World.obey(edit self, command: Command) {
  if @camp.has_sun_set() and command is not :start(_) | :watch { return }

  // The camper steps aside as soon as the player does anything to the camp.
  if command is :press | :fetch(_) | :follow(_) and @cook.take() is some(cook) {
    cook.stop(edit @camp)
  }

  match command {
    :start(afternoon) => @begin(afternoon, none)
    :watch => @begin(copy @camp.afternoon, Cook.new(recipe_for(@camp.afternoon)))
    :point(at) => @hand.move_to(edit @camp, at)
    :press => @hand.press(edit @camp)
    :release => @hand.release(edit @camp)
    :choose(tool) => @hand.tool = tool
    :fetch(id) => @hand.fetch(edit @camp, id)
    :follow(is_following) => @camp.set_following(is_following)
  }
}

fn World.begin(edit self, afternoon: Afternoon, take cook: Cook?) {
  self = World { camp: Camp.new(afternoon), cook }
}

pub fn World.advance(edit self, seconds: F32) {
  @stage.advance(@camp, seconds)
  @owed += seconds
  while @owed >= tick_seconds {
    @tick()
    @owed -= tick_seconds
  }

  // The beam keeps up with the hand, even between ticks.
  if @hand.grip != :empty { @camp.relight() }
}

// A hand that's held still goes on strewing, or holding the focus where it is.
fn World.tick(edit self) {
  if @hand.grip is :strewing | :raking | :focus { @hand.move_to(edit @camp, @hand.at) }
  if edit @cook is some(cook) { cook.tick(edit @camp) }
  @camp.tick()
}

pub fn World.draw(self, canvas: HTMLCanvasElement) {
  cooks_hand = if @cook is some(cook) and cook.is_busy() { some(cook.hand.at) } else { none }
  picture.draw(canvas, @camp, @hand, cooks_hand, @stage)
}
