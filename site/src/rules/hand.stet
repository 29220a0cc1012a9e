// Turns pressing, moving and letting go into changes at the camp.
import shading { Vec2, vec2 }
import ./board { rows }
import ./camp { Camp }
import ./layout { PieceId }

pub table Tool | label: Str {
  hand         | "Hand"
  straw        | "Straw"
  rake         | "Rake"
  baste        | "Baste"
}

// How near a press has to be to the ring at the focus, or to a rim, to take hold of it.
const ring_reach: F32 = 3.0
const rim_reach: F32 = 6.0

// The dish is stiff, and its rims give only this share of a pull.
const rim_give: F32 = 0.2

// Gear that's dropped this far below the ground goes back in the pack.
pub const pack_depth: F32 = 5.0

// Where a piece waits when it has just come out of the pack.
const unpacked_at = vec2(68.0, 10.0)

// `offset` goes from the hand to the middle of the piece.
pub type Grip = empty | piece(id: PieceId, offset: Vec2) | focus | rim(Size) | strewing | raking

// The player has one, and so does the camper.
pub type Hand {
  pub tool: Tool = :hand,
  pub readonly at: Vec2 = unpacked_at,
  pub readonly grip: Grip = :empty,
}

pub fn Hand.new() -> Hand { Hand {} }

// A hand that's in the same place, with the same tool, and has hold of nothing.
pub fn Hand.emptied(self) -> Hand { Hand { ..self, grip: :empty } }

pub fn Hand.emptied_at(self, at: Vec2) -> Hand { Hand { ..self, at, grip: :empty } }

// Whether nothing has left the board but a piece that this hand was holding below the ground.
pub spec fn Hand.accounts_for_packing(self, before: Camp, after: Camp) -> Bool {
  every id, piece in before.hearth.layout.pieces {
    if piece.place is not none and after.hearth.layout.pieces[id].place is none {
      @grip is :piece(held, _) and held == id and @at.y > 65.0
    }
  }
}

// What a press would take hold of now. Anywhere that has nothing else, it's the focus.
pub fn Hand.within_reach(self, camp: Camp) -> Grip {
  if @grip != :empty { return @grip }
  if @tool == :straw { return :strewing }
  if @tool == :rake { return :raking }

  // A spoonful is poured all at once, so there's nothing to drag or to let go of.
  if @tool == :baste { return :empty }

  // The ring fades away with the sun, and then mustn't get in the way of what's behind it.
  if not camp.have_clouds_come() and (camp.focus() - @at).length() < ring_reach { return :focus }
  if camp.dish.rims().find_where(rim => (rim - @at).length() < rim_reach) is some(rim) {
    return :rim(rim)
  }

  id = camp.hearth.layout.piece_at(@at) else return :focus
  :piece(id, (camp.hearth.layout.pieces[id].center() else @at) - @at)
}

pub fn Hand.press(edit self, edit camp: Camp) {
  // A press with Baste takes hold of nothing, so no drag or wait can follow from it.
  claim if @tool == :baste {
    identical(self, old self)
      and identical(camp.hearth.layout, old camp.hearth.layout)
      and identical(camp.dish, old camp.dish)
  }

  claim camp.spoonfuls == old camp.spoonfuls
    or (@tool == :baste and camp.spoonfuls == old camp.spoonfuls - 1)
  claim @tool == old @tool

  if @grip != :empty { return }
  if @tool == :baste and camp.hearth.layout.piece_at(@at) is some(id) { camp.baste(id) }
  @grip = @within_reach(camp)
  if @grip is :piece(id, _) { camp.pick_up(id) }
  @move_to(edit camp, @at)
}

// Takes a piece by its middle, from the pack or from wherever it is.
pub fn Hand.fetch(edit self, edit camp: Camp, id: PieceId) {
  if not camp.afternoon.has(camp.hearth.layout.pieces[id].kind) { return }
  @let_go_in_place(edit camp)
  @at = place_to_fetch(camp, id)
  @grip = :piece(id, Vec2.zero())
  camp.pick_up(id)
  camp.carry_to(@at)
}

pub fn Hand.move_to(edit self, edit camp: Camp, point: Vec2) {
  claim camp.has_packed_nothing_since(old camp)
  claim camp.spoonfuls == old camp.spoonfuls

  from = replace(edit @at, point)
  match @grip {
    :empty => {}
    :piece(_, offset) => camp.carry_to(point + offset)
    :focus => camp.aim(point)
    :rim(_) => camp.pull_rims((point - from).dot(camp.dish.facing) * rim_give)
    :strewing => camp.strew(point)
    :raking => {
      for along in steps_between(from, point) { camp.rake(along) }
    }
  }
}

// One key both presses and lets go, so that it needn't be held down along with the arrows.
pub fn Hand.press_or_release(edit self, edit camp: Camp) {
  claim (old self).accounts_for_packing(old camp, camp)
  claim identical(@at, old @at)
  claim camp.spoonfuls == old camp.spoonfuls or camp.is_basted_at(@at, old camp)

  if @grip == :empty { @press(edit camp) } else { @let_go_or_pack(edit camp) }
}

// Leaves what's held where it is, even if the hand is below the ground.
pub fn Hand.let_go_in_place(edit self, edit camp: Camp) {
  if replace(edit @grip, :empty) is :piece(_, _) { camp.let_go() }
}

// Drops what's held, which packs it if the hand is below the ground.
pub fn Hand.let_go_or_pack(edit self, edit camp: Camp) {
  claim (old self).accounts_for_packing(old camp, camp)

  held = copy @grip
  @let_go_in_place(edit camp)
  if held is :piece(id, _) and is_below_ground(@at) { camp.pack(id) }
}

pub fn is_below_ground(point: Vec2) -> Bool { point.y > F32(rows) + pack_depth }

pub fn place_to_fetch(camp: Camp, id: PieceId) -> Vec2 {
  camp.hearth.layout.pieces[id].center() else unpacked_at
}

// A quick sweep of the rake jumps a long way between frames, and shouldn't leave gaps.
fn steps_between(from: Vec2, to: Vec2) -> List<Vec2> {
  count = ((to - from).length() / 2.0).to_int_clamped(1, 200)
  List.filled_by(count, step => from.mix(to, F32(step + 1) / F32(count)))
}
