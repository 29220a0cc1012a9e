// One afternoon at the camp, from two o'clock to sunset.
import shading { Vec2, vec2 }
import ./afternoon { Afternoon, first_food, gear, slab }
import ./dish { Dish }
import ./hearth { Hearth, ticks_per_second }
import ./layout { PieceId }
import ./light { Ray, are_traced_on }
import ./serving { Serving }
import ./weather { Sun, Weather, day_ticks }

const first_target = vec2(52.0, 56.0)

// How many times dinner can still be basted.
pub type Spoonfuls = Int where 0 <= it <= 3

// While `is_following`, the camper turns the dish to keep its focus on `target`. The rays are kept
// only to be looked at, since each tick follows its own.
pub type Camp {
  pub readonly afternoon: Afternoon,
  pub readonly weather: Weather,
  pub readonly hearth: Hearth,
  pub readonly dish: Dish,
  pub readonly is_following: Bool = false,
  pub readonly dish_rays: List<Ray> = [],
  pub readonly sky_rays: List<Ray> = [],
  pub readonly ticks: Size = 0,
  pub readonly spoonfuls: Spoonfuls = 3,
  target: Vec2,
}
  // Nothing that a hand does brings in heat.
  claim every pub method except [tick] { @hearth.heat.absorbed == old @hearth.heat.absorbed }

  // Only a tick moves the clock.
  claim every pub method except [tick] { @is_same_moment_as(old self) }

  // Water comes only by the spoonful, and no spoonful ever comes back.
  claim every pub method except [baste] {
    @spoonfuls == old @spoonfuls and @hearth.heat.poured == old @hearth.heat.poured
  }

  // Nothing goes back in the pack by being carried, let go or left to fall.
  claim every pub method except [pack] { @has_packed_nothing_since(old self) }

// The slab and the food are set out, and the rest of the gear is in the pack.
pub fn Camp.new(afternoon: Afternoon) -> Camp {
  claim result.spoonfuls == 3

  weather = afternoon.weather()
  var hearth = Hearth.new(gear + afternoon.menu(), weather.wind)
  hearth.put(slab, vec2(56.0, 60.0))
  for number, _ in afternoon.menu() {
    hearth.put(first_food + number, vec2(89.0 + F32(number) * 19.0, 60.0))
  }

  dish = Dish.focused_on(first_target, weather.sun_at(0.0).toward)
  var camp = Camp { afternoon, weather, hearth, dish, target: first_target }
  camp.relight()
  camp
}

pub fn Camp.seconds(self) -> F32 { F32(@ticks) / F32(ticks_per_second) }

pub fn Camp.sun(self) -> Sun { @weather.sun_at(@seconds()) }

pub fn Camp.have_clouds_come(self) -> Bool { @seconds() >= @weather.clouds_arrive }

pub fn Camp.has_sun_set(self) -> Bool { @ticks >= day_ticks }

pub spec fn Camp.is_same_moment_as(self, other: Camp) -> Bool {
  @afternoon == other.afternoon and @ticks == other.ticks
}

pub spec fn Camp.has_packed_nothing_since(self, before: Camp) -> Bool {
  layout.are_still_out(before.hearth.layout.pieces, @hearth.layout.pieces)
}

pub spec fn Camp.is_basted_at(self, point: Vec2, before: Camp) -> Bool {
  before.hearth.layout.piece_at(point) is some(id) and @hearth.is_basted_from(before.hearth, id)
}

// Whether this is just the other camp, with whatever was held there let go where it was.
pub spec fn Camp.is_let_go_from(self, other: Camp) -> Bool {
  identical(self, Camp { ..other, hearth: @hearth })
    and identical(@hearth.heat, other.hearth.heat)
    and identical(@hearth.doneness, other.hearth.doneness)
    and identical(@hearth.layout.pieces, other.hearth.layout.pieces)
    and identical(@hearth.layout.board, other.hearth.layout.board)
    and @hearth.layout.held.is_empty()
}

pub fn Camp.food(self) -> List<PieceId> {
  @hearth.layout.ids().filter(id => @hearth.layout.pieces[id].kind.is_food())
}

pub fn Camp.dinner(self) -> List<Serving> { @food().map(id => Serving.of(@hearth, id)) }

// ## The hearth. A hand can move things on it, but only a tick lights it or lets it settle.

pub fn Camp.pick_up(edit self, id: PieceId) { @hearth.pick_up(id) }

pub fn Camp.carry_to(edit self, point: Vec2) { @hearth.carry_to(point) }

pub fn Camp.let_go(edit self) { @hearth.let_go() }

pub fn Camp.pack(edit self, id: PieceId) { @hearth.pack(id) }

pub fn Camp.strew(edit self, point: Vec2) { @hearth.strew(point) }

pub fn Camp.rake(edit self, point: Vec2) { @hearth.rake(point) }

// Pours a spoonful over a piece, if there's one left and it's a food that has lost water.
pub fn Camp.baste(edit self, id: PieceId) {
  spec before = old self
  spec pours = before.spoonfuls > 0
    and before.hearth.layout.pieces[id].kind is :potato | :yam | :apple | :loaf | :egg
    and any part in before.hearth.layout.pieces[id].parts {
      before.hearth.heat.cells[part.cell].water
        != before.hearth.heat.cells[part.cell].material.water
    }

  claim if pours {
    @spoonfuls == before.spoonfuls - 1
      and @hearth.is_basted_from(before.hearth, id)
      and identical(self, Camp { ..before, hearth: @hearth, spoonfuls: @spoonfuls })
  } else {
    identical(self, before)
  }

  // It never undoes any cooking or burning.
  claim identical(@hearth.doneness, before.hearth.doneness)

  if @spoonfuls == 0 or not @hearth.can_baste(id) { return }
  @spoonfuls -= 1
  @hearth.baste(id)
}

// ## The dish

pub fn Camp.focus(self) -> Vec2 { @dish.focus(@sun().toward) }

pub fn Camp.aim(edit self, target: Vec2) {
  @dish = Dish.focused_on(target, @sun().toward)
  @target = @focus()
}

pub fn Camp.pull_rims(edit self, pull: F32) {
  @dish = @dish.with_rims_pulled(pull, @sun().toward)
  @target = @focus()
}

// The camper takes the dish as she finds it, and keeps the light where it is now.
pub fn Camp.set_following(edit self, is_following: Bool) {
  if not @is_following { @target = @focus() }
  @is_following = is_following
}

// She has nothing to follow once the clouds have come.
pub fn Camp.is_turning_dish(self) -> Bool { @is_following and not @have_clouds_come() }

// ## Time passing

pub fn Camp.tick(edit self) {
  claim @afternoon == old @afternoon
  claim @ticks == old @ticks + if (old self).has_sun_set() { 0 } else { 1 }

  // No more is absorbed than the rays brought.
  claim @hearth.heat.absorbed - old @hearth.heat.absorbed
    <= @dish_rays.sum(ray => Int(ray.energy)) + @sky_rays.sum(ray => Int(ray.energy))

  // All of it comes by way of `shine`, which takes only rays that fit the board as it is now.
  claim never uses Hearth.shine except [shine]

  // However fierce the beam, it leaves no straw that's hot enough to smoulder.
  claim (old self).has_sun_set() or @hearth.is_all_straw_below(450)

  if @has_sun_set() { return }
  if @is_turning_dish() { @dish = Dish.focused_on(@target, @sun().toward) }

  _ = @hearth.settle()
  @relight()
  shine(edit @hearth, @dish_rays)
  shine(edit @hearth, @sky_rays)
  @hearth.simmer()
  @hearth.smoulder()
  @ticks += 1
}

fn shine(edit hearth: Hearth, rays: [Ray]) {
  // A ray never heats by what used to be in its way.
  proved require are_traced_on(rays, hearth.layout.board)

  spec before = old hearth.heat

  claim hearth.heat.absorbed - before.absorbed <= rays.sum(ray => Int(ray.energy))
  claim every id, cell in before.cells {
    hearth.heat.cells.get(id) == cell or any ray in rays { ray.meets_first(id, before) }
  }

  for ray in rays {
    invariant every id, cell in before.cells { hearth.heat.cells[id].material == cell.material }

    hearth.shine(ray.path, ray.energy)
  }
}

// Follows the rays afresh. It heats nothing, so it can be called at any time.
pub fn Camp.relight(edit self) {
  (sun, board) = (@sun(), @hearth.layout.board)
  @dish_rays = light.from_dish(@dish, sun, board, @hearth.heat)
  @sky_rays = light.from_sky(sun, board)
}
