// The camp as it's played. The page sends it commands, moves it on, and has it drawn.
import browser
import shading { Vec2 }
import ./art/picture
import ./art/splash { Splash }
import ./art/stage { Stage }
import ./commands { Command, Pace, PressEnd, Restart }
import ./marks { Mark, ticks_per_mark }
import ./rules/afternoon { Afternoon }
import ./rules/camp { Camp }
import ./rules/cook { Cook }
import ./rules/hearth { ticks_per_second }
import ./rules/player { Player }
import ./rules/recipes { recipe_for }

part promises

const tick_seconds = 1.0 / F32(ticks_per_second)

// Left to herself, the camper eats for this long, and then goes on to the next afternoon.
const dinner_seconds: F32 = 18.0

// `cook` is the camper, for as long as she's doing the cooking. `owed` is the time that has passed
// and hasn't yet been made into ticks. `asked_for` is what will take this dinner's place, if the
// player agrees to throw it away. `looking_at` is the mark that's shown in place of the present.
// `is_press_on_past` is whether the pointer is down, and went down during a look (see
// presses.stet). `splashes` aren't on the stage, since they play out even in a pause, and no mark
// should bring one back.
pub type World {
  pub readonly camp: Camp,
  pub readonly marks: List<Mark>,
  pub readonly player: Player = Player.new(),
  pub readonly cook: Cook? = none,
  pub readonly stage: Stage = Stage.new(),
  pub readonly pace: Pace = :steady,
  pub readonly looking_at: Size? = none,
  pub readonly asked_for: Restart? = none,
  pub readonly splashes: List<Splash> = [],
  is_press_on_past: Bool = false,
  owed: F32 = 0.0,
  has_player_acted: Bool = false,
}
  // The camper never has a hand in the player's dinner, so she can't move on from it.
  claim @cook is none or not @has_player_acted

  // She never bastes.
  claim @cook is none or @camp.spoonfuls == 3

  // The question is only ever about a dinner that's under way.
  claim @asked_for is none or (@has_player_acted and not @camp.has_sun_set())

  // There's a mark for every five minutes that the clock has reached, from 2:00 pm to 6:55 pm.
  claim @marks.size == min(@camp.ticks / 100 + 1, 60)
  claim every number, mark in @marks {
    mark.camp.ticks == number * 100 and mark.camp.afternoon == @camp.afternoon
  }

  // Only a mark that's there can be looked at, and the question names the one that's shown.
  claim if @looking_at is some(mark) { mark < @marks.size }
  claim if @asked_for is some(:cook_on(mark)) { @looking_at == mark }

pub fn World.new(afternoon: Afternoon) -> World {
  claim result.marks.size == 1 and identical(result.marks[0].camp, result.camp)

  camp = Camp.new(afternoon)
  World { camp, marks: [Mark.of(camp, Stage.new(), none)] }
}

// An afternoon on which the camper does the cooking.
pub fn World.watching(afternoon: Afternoon) -> World {
  World { ..World.new(afternoon), cook: Cook.new(recipe_for(afternoon)) }
}

fn World.is_dinner_under_way(self) -> Bool { @has_player_acted and not @camp.has_sun_set() }

// Whether the player has still to say if this dinner should be thrown away.
pub fn World.is_asking(self) -> Bool { @asked_for is not none }

pub fn World.is_looking_back(self) -> Bool { @looking_at is not none }

pub fn World.camp_shown(self) -> read Camp {
  if @looking_at is some(mark) { @marks[mark].camp } else { @camp }
}

pub fn World.obey(edit self, command: Command) {
  // promises.stet spells out each of these.
  spec turn = Turn { before: old self, command }
  claim turn.tracks_the_pointer(self)
  claim turn.ends_no_dinner_unasked(self)
  claim turn.asks_just_when_a_dinner_would_end(self)
  claim turn.changes_nothing_during_the_question(self)
  claim turn.keeps_cooking_by_only_closing_the_question(self)
  claim turn.looks_without_changing_anything(self)
  claim turn.changes_nothing_during_a_look(self)
  claim turn.packs_nothing_by_a_lift_above_ground(self)
  claim turn.puts_g_on_the_cell_being_read(self)
  claim turn.loses_nothing_by_escape_or_an_interruption(self)
  claim if turn.restarts() { turn.cooks_on_from_the_mark_shown(self) }
  claim if not turn.restarts() { identical(@marks, old @marks) }
  claim if not turn.restarts() { turn.spends_spoonfuls_only_by_basting(self) }
  claim if not turn.restarts() { turn.packs_only_what_is_dropped_below_ground(self) }

  spoonfuls = @camp.spoonfuls
  match command {
    // These are heard at any time.
    :point(at) => {
      @player.pointer = at
      if @can_touch_camp() { @player.bring_hand_to(edit @camp, at) }
    }
    :leave => @player.pointer = none
    :end_press(how) => @end_press(how)
    :keep_cooking => if @asked_for.take() is not none { @looking_at = none }
    :throw_away => if @asked_for is some(restart) { @restart(restart) }

    // The question shuts out all that's below.
    _ if @is_asking() => {}
    :start(afternoon) => @restart_or_ask(:start(afternoon))
    :watch => @restart_or_ask(:watch)
    :cook_on => if @looking_at is some(mark) { @restart_or_ask(:cook_on(mark)) }
    :look_back => @looking_at = max((@looking_at else @marks.size) - 1, 0)
    :look_forward => if @looking_at is some(mark) {
      @looking_at = if mark + 1 < @marks.size { mark + 1 } else { none }
    }
    :look_near(tick) => @looking_at = @mark_near(tick)
    :back_to_now => @looking_at = none
    :escape if @is_looking_back() => @looking_at = none
    :press if @is_looking_back() => @is_press_on_past = true

    // A look or the sunset shuts out all that's below.
    _ if not @can_touch_camp() => {}
    :escape => @player.hand.let_go_in_place(edit @camp)
    :reach(by) => @player.reach(edit @camp, by)
    :choose(tool) => @player.hand.tool = tool
    :set_pace(pace) => @pace = pace

    // These are the acts on the camp.
    :press => {
      @take_over()
      @player.hand.press(edit @camp)
    }
    :press_or_release => {
      @take_over()
      @player.press_or_release(edit @camp)
    }
    :nudge(by) => {
      @take_over()
      @player.nudge(edit @camp, by)
    }
    :bend(pull) => {
      @take_over()
      @camp.pull_rims(pull)
    }
    :fetch(id) => {
      @take_over()
      @player.hand.fetch(edit @camp, id)
    }
    :follow(is_following) => {
      @take_over()
      @camp.set_following(is_following)
    }
  }

  if @camp.spoonfuls < spoonfuls and @splash_at_hand() is some(poured) { @splashes.push(poured) }
}

fn World.can_touch_camp(self) -> Bool {
  not (@is_asking() or @is_looking_back() or @camp.has_sun_set())
}

// The camper steps aside as soon as the player does anything to the camp.
fn World.take_over(edit self) {
  claim @camp.spoonfuls == old @camp.spoonfuls

  @has_player_acted = true
  if @cook.take() is some(cook) { cook.stop(edit @camp) }
}

// A drag across the past mustn't drop what the keys are holding. One that began in the present has
// to end, even during a look or a question, since the pointer won't be lifted again.
fn World.end_press(edit self, how: PressEnd) {
  claim @camp.spoonfuls == old @camp.spoonfuls

  if @is_press_on_past {
    @is_press_on_past = false
  } else if not @camp.has_sun_set() {
    match how {
      :lifted => @player.lift_pointer(edit @camp)
      :interrupted => @player.hand.let_go_in_place(edit @camp)
    }
  }
}

fn World.splash_at_hand(self) -> Splash? {
  layout = @camp.hearth.layout
  Splash.over(layout.pieces[try layout.piece_at(@player.hand.at)])
}

// This is none for any time that's past the present.
fn World.mark_near(self, tick: Int) -> Size? {
  if tick > @camp.ticks { return none }
  ((tick + ticks_per_mark / 2) / ticks_per_mark).clamp(0, @marks.size - 1)
}

fn World.restart_or_ask(edit self, restart: Restart) {
  proved require if restart is :cook_on(mark) { @looking_at == mark }

  if @is_dinner_under_way() { @asked_for = restart } else { @restart(restart) }
}

fn World.restart(edit self, restart: Restart) {
  proved require if restart is :cook_on(mark) { mark < @marks.size }

  match restart {
    :start(afternoon) => @begin_afresh(World.new(afternoon))
    :watch => @begin_afresh(World.watching(@camp.afternoon))
    :cook_on(mark) => @cook_on_from(mark)
  }
}

fn World.begin_afresh(edit self, take fresh: World) {
  self = World { ..fresh, player: @player.afresh() }
}

fn World.cook_on_from(edit self, mark: Size) {
  proved require mark < @marks.size

  claim @cooks_on_from(old self, mark)

  @marks.truncate(mark + 1)
  @camp = @marks[mark].camp
  @stage = @marks[mark].stage

  // Letting go of nothing would still stir the hearth, and the dinner would come out differently.
  if not @camp.hearth.layout.held.is_empty() { @camp.let_go() }
  @player.hand = @player.hand.emptied()
  @splashes.clear()
  @cook = none
  @has_player_acted = true
  @pace = :paused
  @owed = 0.0
  @looking_at = none
  @asked_for = none
}

pub fn World.advance(edit self, seconds: F32) {
  claim if (old self).is_asking() or (old self).is_looking_back() { identical(self, old self) }

  // Time ends a dinner only by bringing its sunset.
  claim if (old self).is_dinner_under_way() {
    @camp.afternoon == old @camp.afternoon and (@is_dinner_under_way() or @camp.has_sun_set())
  }

  // It uses no spoonful and gives none back, however long a press is held.
  claim @camp.spoonfuls == old @camp.spoonfuls

  // It keeps track of the pointer, even into the camper's next afternoon.
  claim identical(@player.pointer, old @player.pointer)

  // It packs nothing, unless the camper is cooking.
  claim (old self).cook is not none or @camp.has_packed_nothing_since(old @camp)

  // It never changes a mark, unless the camper has moved on to her next afternoon.
  claim @camp.afternoon != old @camp.afternoon or @keeps_marks_of(old self)

  if @is_asking() or @is_looking_back() { return }
  if @cook is not none and @stage.since_sunset > dinner_seconds {
    @begin_afresh(World.watching(@camp.afternoon.next()))
  }

  // Dinner is never hurried.
  played = if @camp.has_sun_set() { seconds } else { seconds * @pace.speed }
  @stage.advance(@camp, played)
  splash.advance(edit @splashes, seconds)
  @owed += played
  while @owed >= tick_seconds {
    invariant @camp.spoonfuls == old @camp.spoonfuls
    invariant @camp.afternoon != old @camp.afternoon or @keeps_marks_of(old self)
    invariant (old self).cook is not none
      or (@cook is none and @camp.has_packed_nothing_since(old @camp))

    @tick()
    @owed -= tick_seconds
  }

  // The beam keeps up with the hand, even between ticks.
  if @player.hand.grip != :empty or @pace == :paused { @camp.relight() }
}

spec fn World.keeps_marks_of(self, before: World) -> Bool {
  @marks.size >= before.marks.size
    and every number, mark in before.marks { identical(@marks[number], mark) }
}

// A hand that's held still goes on strewing, or holding the focus where it is.
fn World.tick(edit self) {
  proved require not @is_asking()

  claim (old self).cook is not none or (@cook is none and @camp.has_packed_nothing_since(old @camp))

  // A new mark is the whole camp, just as it is when the clock gets there.
  claim @keeps_marks_of(old self)
  claim every number in (old @marks.size)..@marks.size { identical(@marks[number].camp, @camp) }

  if @camp.has_sun_set() { return }
  if @player.hand.grip is :strewing | :raking | :focus {
    @player.hand.move_to(edit @camp, @player.hand.at)
  }

  if edit @cook is some(cook) { cook.tick(edit @camp) }
  cooks_hand = @cooks_hand()
  @camp.tick()
  if @camp.ticks % ticks_per_mark == 0 and not @camp.has_sun_set() {
    @marks.push(Mark.of(@camp, @stage, cooks_hand))
  }
}

fn World.cooks_hand(self) -> Vec2? {
  if @cook is some(cook) and cook.is_busy() { cook.hand.at } else { none }
}

pub fn World.draw(self, canvas: HTMLCanvasElement, shows_heat: Bool) {
  if @looking_at is some(number) {
    mark = @marks[number]
    var hand = @player.hand.emptied()
    hand.tool = :hand  // There's no brush to show, where nothing can be strewn or raked.
    picture.draw(canvas, mark.camp, hand, @mitts(mark.cooks_hand), mark.stage, [], shows_heat)
  } else {
    hand = @player.hand_shown()
    picture.draw(canvas, @camp, hand, @mitts(@cooks_hand()), @stage, @splashes, shows_heat)
  }
}

// The camper's hand is drawn while she's using it, and the player's while the keys have it.
fn World.mitts(self, cooks_hand: Vec2?) -> List<Vec2> {
  var mitts = List<Vec2>()
  if cooks_hand is some(at) { mitts.push(at) }
  if @player.is_keyed { mitts.push(@player.hand.at) }
  mitts
}
