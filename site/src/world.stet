// The camp as it's played. The page sends it commands, moves it on, and has it drawn.
import browser
import shading { Vec2 }
import ./art/picture
import ./art/stage { Stage }
import ./rules/afternoon { Afternoon }
import ./rules/camp { Camp }
import ./rules/cook { Cook }
import ./rules/hand { Hand, Tool }
import ./rules/hearth { ticks_per_second }
import ./rules/layout { PieceId }
import ./rules/recipes { recipe_for }

const tick_seconds = 1.0 / F32(ticks_per_second)

// Left to herself, the camper eats for this long, and then goes on to the next afternoon.
const dinner_seconds: F32 = 18.0

pub table Pace | label: Str | speed: F32 {
  paused       | "Pause"    | 0.0
  steady       | "Play"     | 1.0
  hurried      | "Hurry"    | 4.0
}

// Points are in the board's units.
pub type Command =
  | point(Vec2)
  | press
  | release
  | reach(Vec2)
  | press_or_release
  | nudge(Vec2)
  | bend(F32)
  | choose(Tool)
  | fetch(PieceId)
  | follow(Bool)
  | set_pace(Pace)
  | start(Afternoon)
  | watch

// `cook` is the camper, for as long as she's doing the cooking. `owed` is the time that has passed
// and hasn't yet been made into ticks.
pub type World {
  pub readonly camp: Camp,
  pub readonly hand: Hand = Hand.new(),
  pub readonly cook: Cook? = none,
  pub readonly stage: Stage = Stage.new(),
  pub readonly pace: Pace = :steady,
  owed: F32 = 0.0,
}

// An afternoon on which the camper does the cooking.
pub fn World.watching(afternoon: Afternoon) -> World {
  World { camp: Camp.new(afternoon), cook: Cook.new(recipe_for(afternoon)) }
}

pub fn World.obey(edit self, command: Command) {
  if @camp.has_sun_set() and command is not :start(_) | :watch { return }

  // The camper steps aside as soon as the player does anything to the camp.
  if command is :press | :press_or_release | :nudge(_) | :bend(_) | :fetch(_) | :follow(_)
      and @cook.take() is some(cook) {
    cook.stop(edit @camp)
  }

  match command {
    :start(afternoon) => self = World { camp: Camp.new(afternoon) }
    :watch => self = World.watching(@camp.afternoon)
    :point(at) => {
      @hand.is_keyed = false
      @hand.move_to(edit @camp, at)
    }
    :press => @hand.press(edit @camp)
    :release => @hand.release(edit @camp)
    :reach(by) => @hand.reach(edit @camp, by)
    :press_or_release => @hand.press_or_release(edit @camp)
    :nudge(by) => @hand.nudge(edit @camp, by)
    :bend(pull) => @camp.pull_rims(pull)
    :choose(tool) => @hand.tool = tool
    :fetch(id) => @hand.fetch(edit @camp, id)
    :set_pace(pace) => @pace = pace
    :follow(is_following) => @camp.set_following(is_following)
  }
}

pub fn World.advance(edit self, seconds: F32) {
  if @cook is not none and @stage.since_sunset > dinner_seconds {
    self = World.watching(@camp.afternoon.next())
  }

  // Dinner is never hurried.
  played = if @camp.has_sun_set() { seconds } else { seconds * @pace.speed }
  @stage.advance(@camp, played)
  @owed += played
  while @owed >= tick_seconds {
    @tick()
    @owed -= tick_seconds
  }

  // The beam keeps up with the hand, even between ticks.
  if @hand.grip != :empty or @pace == :paused { @camp.relight() }
}

// A hand that's held still goes on strewing, or holding the focus where it is.
fn World.tick(edit self) {
  if @camp.has_sun_set() { return }
  if @hand.grip is :strewing | :raking | :focus { @hand.move_to(edit @camp, @hand.at) }
  if edit @cook is some(cook) { cook.tick(edit @camp) }
  @camp.tick()
}

pub fn World.draw(self, canvas: HTMLCanvasElement, shows_heat: Bool) {
  cooks_hand = if @cook is some(cook) and cook.is_busy() { some(cook.hand.at) } else { none }
  picture.draw(canvas, @camp, @hand, cooks_hand, @stage, shows_heat)
}
