// The camper, working through a recipe. She has a hand just like the player's, and no other powers.
import shading { Vec2, vec2 }
import ./camp { Camp }
import ./hand { Hand, Tool }
import ./layout { PieceId }

// In cells for each tick. She slows down to work with straw.
const brisk: F32 = 3.4
const careful: F32 = 0.9

// She lifts things this high to carry them over the rest.
pub const carrying_y: F32 = 14.0

pub type Step =
  | say(Text)
  | wait_until(seconds: F32)
  | fetch(PieceId)
  | reach_for_focus
  | lift
  | go(Vec2)
  | press(Tool)
  | release

// `words` is the last thing that she said.
pub type Cook {
  pub readonly hand: Hand = Hand.new(),
  pub readonly words: Text = "",
  steps: List<Step>,
  next: Size = 0,
}
  // She never bastes.
  claim @hand.tool != :baste and not @steps.has(:press(:baste))

pub fn Cook.new(take steps: List<Step>) -> Cook {
  proved require not steps.has(:press(:baste))

  Cook { steps }
}

// Whether her hand has anything to do just now.
pub fn Cook.is_busy(self) -> Bool { (@steps.get(@next) else return false) is not :wait_until(_) }

pub fn Cook.tick(edit self, edit camp: Camp) {
  step = copy (@steps.get(@next) else return)
  if @work_on(step, edit camp) { @next += 1 }
}

// She puts down whatever she's holding.
pub fn Cook.stop(take self, edit camp: Camp) { @hand.let_go_in_place(edit camp) }

// Returns whether the step is finished.
fn Cook.work_on(edit self, step: Step, edit camp: Camp) -> Bool {
  proved require step != :press(:baste)

  match step {
    :say(words) => @words = words
    :wait_until(seconds) => return camp.seconds() >= seconds
    :go(point) => return @move_toward(edit camp, point)
    :lift => return @move_toward(edit camp, vec2(@hand.at.x, carrying_y))
    :release => @hand.let_go_or_pack(edit camp)
    :press(tool) => {
      @hand.tool = tool
      @hand.press(edit camp)
    }
    :reach_for_focus => {
      camp.set_following(true)
      return @move_toward(edit camp, camp.focus())
    }
    :fetch(id) => {
      if not @move_toward(edit camp, hand.place_to_fetch(camp, id)) { return false }
      @hand.fetch(edit camp, id)
    }
  }

  true
}

// Returns whether the hand has got there.
fn Cook.move_toward(edit self, edit camp: Camp, goal: Vec2) -> Bool {
  speed = if @hand.grip is :strewing | :raking | :focus { careful } else { brisk }
  way = goal - @hand.at
  is_there = way.length() <= speed
  @hand.move_to(edit camp, if is_there { goal } else { @hand.at + way * (speed / way.length()) })
  is_there
}
