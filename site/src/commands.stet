// All that the page can ask of the world.
import shading { Vec2 }
import ./rules/afternoon { Afternoon }
import ./rules/hand { Tool }
import ./rules/layout { PieceId }

pub table Pace | label: Str | speed: F32 {
  paused       | "Pause"    | 0.0
  steady       | "Play"     | 1.0
  hurried      | "Hurry"    | 4.0
}

// The player lifts the pointer, or else the device interrupts the touch.
pub type PressEnd = lifted | interrupted

// Points are in the board's units, and `leave` is the pointer leaving the picture.
// `press_or_release` is G, and `escape` returns to now, or else lets go.
pub type Command =
  | point(Vec2)
  | leave
  | press
  | end_press(PressEnd)
  | escape
  | reach(Vec2)
  | press_or_release
  | nudge(Vec2)
  | bend(F32)
  | choose(Tool)
  | fetch(PieceId)
  | follow(Bool)
  | set_pace(Pace)
  | start(Afternoon)
  | watch
  | look_back
  | look_forward
  | look_near(tick: Int)
  | back_to_now
  | cook_on
  | keep_cooking
  | throw_away

// What can take a dinner's place: an afternoon from cold, for the player or the camper to cook, or
// this one from a mark.
pub type Restart = start(Afternoon) | watch | cook_on(mark: Size)
