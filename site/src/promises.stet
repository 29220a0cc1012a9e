// What `World.obey` promises of every command. These say it in their own words, and mustn't borrow
// the code's ways of sorting commands, or one slip would change both.
part of world

// One command, and the world that it's given to. Each promise is about the world `after` it.
spec data Turn { before: World, command: Command }

spec fn Turn.asks_for_a_restart(self) -> Bool {
  @command is :start(_) | :watch or (@command == :cook_on and @before.is_looking_back())
}

spec fn Turn.restarts(self) -> Bool {
  if @before.is_asking() {
    @command == :throw_away
  } else {
    @asks_for_a_restart() and not @before.is_dinner_under_way()
  }
}

// ## The question

// Only "Throw it away", in answer to the question, ends a dinner that's under way.
spec fn Turn.ends_no_dinner_unasked(self, after: World) -> Bool {
  if @before.is_dinner_under_way() and not (@before.is_asking() and @command == :throw_away) {
    after.is_dinner_under_way() and after.camp.is_same_moment_as(@before.camp)
  }
}

// The question is put just when a fresh start, or cooking on from a mark, would end one.
spec fn Turn.asks_just_when_a_dinner_would_end(self, after: World) -> Bool {
  if not @before.is_asking() {
    after.is_asking() == (@before.is_dinner_under_way() and @asks_for_a_restart())
  }
}

// The question changes nothing else, and nor does a key while it's open.
spec fn Turn.changes_nothing_during_the_question(self, after: World) -> Bool {
  if after.is_asking() and @command is not :end_press(_) {
    identical(after, World {
      ..@before,
      asked_for: after.asked_for,
      player: @before.player.with_pointer_of(after.player),
    })
  }
}

// "Keep cooking" only closes it, and returns to now.
spec fn Turn.keeps_cooking_by_only_closing_the_question(self, after: World) -> Bool {
  if @command == :keep_cooking {
    looking_at = if @before.is_asking() { none } else { @before.looking_at }
    identical(after, World { ..@before, asked_for: none, looking_at })
  }
}

// ## Looking back and cooking on

// Going to a mark, or back to now, changes nothing but what's shown.
spec fn Turn.looks_without_changing_anything(self, after: World) -> Bool {
  if @command is :look_back | :look_forward | :look_near(_) | :back_to_now {
    identical(after, World { ..@before, looking_at: after.looking_at })
  }
}

// Nor does anything else during a look, short of a restart or the end of a drag that began before
// it.
spec fn Turn.changes_nothing_during_a_look(self, after: World) -> Bool {
  if @before.is_looking_back()
      and not @restarts()
      and (@command is not :end_press(_) or @before.is_press_on_past) {
    identical(after, World {
      ..@before,
      looking_at: after.looking_at,
      asked_for: after.asked_for,
      player: @before.player.with_pointer_of(after.player),
      is_press_on_past: after.is_press_on_past,
    })
  }
}

spec fn Turn.cooks_on_from_the_mark_shown(self, after: World) -> Bool {
  if @before.asked_for is some(:cook_on(_)) or @command == :cook_on {
    @before.looking_at is some(mark) and after.cooks_on_from(@before, mark)
  }
}

spec fn World.cooks_on_from(self, before: World, mark: Size) -> Bool {
  then = before.marks[mark].camp
  (if then.hearth.layout.held.is_empty() {
    identical(@camp, then)
  } else {
    @camp.is_let_go_from(then)
  })
    and identical(@marks[..], before.marks[..=mark])
    and @is_dinner_under_way()
    and @pace == :paused
    and not @is_looking_back()
    and @player.hand.grip == :empty
    and @player.hand.tool == before.player.hand.tool
}

// ## Pointing and basting

// Whatever else is going on, the pointer is known to be where it last went.
spec fn Turn.tracks_the_pointer(self, after: World) -> Bool {
  match @command {
    :point(at) => identical(after.player.pointer, some(at))
    :leave => after.player.pointer is none
    else => identical(after.player.pointer, @before.player.pointer)
  }
}

// With nothing held, G acts on the cell that the page is reading, whatever the tool. So it spends a
// spoonful on no food but the one that's there.
spec fn Turn.puts_g_on_the_cell_being_read(self, after: World) -> Bool {
  is_in_play = not (@before.is_asking() or @before.is_looking_back() or @before.camp.has_sun_set())
  if @command == :press_or_release
      and is_in_play
      and @before.player.hand.grip == :empty
      and @before.player.pointing()?.at is some(at) {
    identical(after.player.hand.at, at)
      and if @before.cook is none and after.camp.spoonfuls != @before.camp.spoonfuls {
        after.camp.is_basted_at(at, @before.camp)
      }
  }
}

// No spoonful comes back. One goes only by a press with Baste in hand.
spec fn Turn.spends_spoonfuls_only_by_basting(self, after: World) -> Bool {
  if after.camp.spoonfuls != @before.camp.spoonfuls {
    after.camp.spoonfuls == @before.camp.spoonfuls - 1
      and @before.player.hand.tool == :baste
      and @command is :press | :press_or_release
  }
}

// ## Packing

// Gear goes back in the pack only if the player drops it below the ground.
spec fn Turn.packs_only_what_is_dropped_below_ground(self, after: World) -> Bool {
  if not after.camp.has_packed_nothing_since(@before.camp) {
    @command is :end_press(:lifted) | :press_or_release
      and @before.player.hand.accounts_for_packing(@before.camp, after.camp)
  }
}

// A pointer that has the hand packs nothing by being lifted anywhere else.
spec fn Turn.packs_nothing_by_a_lift_above_ground(self, after: World) -> Bool {
  if @command == :end_press(:lifted)
      and not @before.player.is_keyed
      and @before.player.pointer is some(at) {
    at.y > 65.0 or after.camp.has_packed_nothing_since(@before.camp)
  }
}

// Escape and an interrupted touch leave what's held where it is, and no heat is lost.
spec fn Turn.loses_nothing_by_escape_or_an_interruption(self, after: World) -> Bool {
  if @command is :escape | :end_press(:interrupted) {
    identical(after.camp, @before.camp) or after.camp.is_let_go_from(@before.camp)
  }
}
