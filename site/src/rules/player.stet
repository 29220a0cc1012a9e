// The player's hand, which the pointer and the keys share, and where the player is pointing.
import shading { Vec2, vec2 }
import ./board { columns, rows }
import ./camp { Camp }
import ./hand { Hand, is_below_ground, pack_depth }

// Keys move the hand over the board, and just far enough below it to pack things.
const farthest_by_keys = vec2(F32(columns), F32(rows) + pack_depth + 1.0)

// `pointer` is where the mouse or a finger is, if it's over the picture. The hand isn't always
// there: it doesn't follow during a look, a question or a sunset, and the keys, the pack or a fresh
// start put it elsewhere. `is_keyed` is whether the keys have it.
pub type Player {
  pub hand: Hand = Hand.new(),
  pub pointer: Vec2? = none,
  pub readonly is_keyed: Bool = false,
}

// The place that the page reads out, and that G acts on if nothing is held.
pub data Pointing { at: Vec2, is_by_keys: Bool }

pub fn Player.new() -> Player { Player {} }

// A fresh start gives the player a new hand, but can't move the mouse.
pub fn Player.afresh(self) -> Player { Player { pointer: @pointer } }

pub spec fn Player.with_pointer_of(self, other: Player) -> Player {
  Player { ..self, pointer: other.pointer }
}

// ## Where the player is pointing

// During a look the hand stays where it was, so the pointer reads cells without it.
pub fn Player.pointing(self, is_looking_back: Bool = false) -> Pointing? {
  if @is_keyed and (@pointer is none or not is_looking_back) {
    return Pointing { at: @hand.at, is_by_keys: true }
  }

  Pointing { at: try @pointer, is_by_keys: false }
}

// An empty hand is shown where the player is pointing, and the keys take it from there.
pub fn Player.hand_shown(self, is_looking_back: Bool = false) -> Hand {
  if @hand.grip == :empty and @pointing(is_looking_back: is_looking_back) is some(pointing) {
    @hand.emptied_at(pointing.at)
  } else {
    @hand
  }
}

// ## The pointer

pub fn Player.bring_hand_to(edit self, edit camp: Camp, point: Vec2) {
  @is_keyed = false
  @hand.move_to(edit camp, point)
}

// The pointer may have gone up during a look or a question, and left the hand below the ground.
pub fn Player.lift_pointer(edit self, edit camp: Camp) {
  if @is_keyed or is_below_ground(@pointer else @hand.at) {
    @hand.let_go_or_pack(edit camp)
  } else {
    @hand.let_go_in_place(edit camp)
  }
}

// ## The keys

// Moves the hand, along with anything that it's holding.
pub fn Player.reach(edit self, edit camp: Camp, step: Vec2) {
  @give_hand_to_keys()
  @hand.move_to(edit camp, (@hand.at + step).max(Vec2.zero()).min(farthest_by_keys))
}

// Moves what's held, or else the focus.
pub fn Player.nudge(edit self, edit camp: Camp, step: Vec2) {
  if @hand.grip is :empty | :rim(_) {
    camp.aim(camp.focus() + step)
  } else {
    @reach(edit camp, step)
  }
}

pub fn Player.press_or_release(edit self, edit camp: Camp) {
  @give_hand_to_keys()
  @hand.press_or_release(edit camp)
}

fn Player.give_hand_to_keys(edit self) {
  @hand = @hand_shown()
  @is_keyed = true
}
