// Steam from whatever is boiling, and smoke from whatever is burning.
import gpu
import graphics { RenderPass }
import shading { Quad, Rgba, Vec2, noise, random, rgb, sin, smoothstep, vec2 }
import ../rules/camp { Camp }
import ../rules/hearth { Hearth }
import ../rules/layout { PieceId }
import ../rules/serving { hot_celsius }
import ./dinner
import ./scene { Scene }

const lifetime: F32 = 3.2
const most_puffs = 400

// One puff of steam stands for this much water, and this much heat in a dry cell makes it smoke.
const water_per_puff: F32 = 450_000.0
const smoking_celsius = 260

// Dinner is seen from closer than the rest, so its steam is larger.
type PuffKind = steam | smoke | dinner_steam

// `age` runs from 0.0 to 1.0.
data Puff { at: Vec2, kind: PuffKind, seed: F32, age: F32 = 0.0 }

// `water` is what each piece held when it was last looked at.
pub type Vapor { puffs: List<Puff> = [], water: List<Int> = [], rolls: Int = 0 }

pub fn Vapor.new() -> Vapor { Vapor {} }

pub fn Vapor.advance(edit self, camp: Camp, since_sunset: F32, seconds: F32) {
  breeze = -1.5 - F32(camp.weather.wind) * 0.16
  for edit puff in @puffs {
    puff.age += seconds / lifetime
    puff.at += vec2(breeze * puff.age + sin(puff.age * 7.0 + puff.seed) * 2.0, -7.0) * seconds
  }

  @puffs.retain(puff => puff.age < 1.0)
  if camp.has_sun_set() {
    @rise_from_dinner(camp, since_sunset, seconds)
  } else {
    @rise_from_boiling(camp.hearth)
    @rise_from_burning(camp.hearth, seconds)
  }
}

fn Vapor.rise_from_boiling(edit self, hearth: Hearth) {
  water =
    hearth.layout.pieces.map(piece => piece.parts.sum(part => hearth.heat.cells[part.cell].water))
  for id, before in copy @water {
    if before > water[id] and vent_of(hearth, id, @roll()) is some(vent) {
      @maybe_add(vent, :steam, F32(before - water[id]) / water_per_puff)
    }
  }

  @water = water
}

// Steam leaves from the top of the food, or from under the lid if it's in a pot.
fn vent_of(hearth: Hearth, id: PieceId, across: F32) -> Vec2? {
  food = hearth.layout.pieces[id]
  if hearth.layout.pieces.first_where(piece => piece.holds(food)) is some(pot) {
    half = pot.kind.half_size()
    return (try pot.center())
      + vec2(if across < 0.5 { 2.0 - half.x } else { half.x - 2.0 }, 5.0 - half.y)
  }

  (try food.center()) + food.kind.half_size() * vec2(across * 1.4 - 0.7, -0.9)
}

fn Vapor.rise_from_burning(edit self, hearth: Hearth, seconds: F32) {
  for ember in hearth.embers { @maybe_add(ember.center(), :smoke, seconds * 30.0) }
  for piece in hearth.layout.pieces {
    if not piece.kind.is_food() { continue }
    corner = piece.place else continue
    for part in piece.parts {
      if hearth.heat.cells[part.cell].celsius() < smoking_celsius { continue }
      @maybe_add(corner.shifted(part.offset).center(), :smoke, seconds * 0.9)
    }
  }
}

fn Vapor.rise_from_dinner(edit self, camp: Camp, since_sunset: F32, seconds: F32) {
  servings = camp.dinner()
  for number, portion in dinner.portions(camp, since_sunset) {
    if portion.open < 0.5 or servings[number].celsius < hot_celsius { continue }
    scatter = vec2(@roll() - 0.5, @roll() - 0.5) * vec2(22.0, 40.0)
    @maybe_add(portion.hinge + scatter, :dinner_steam, seconds * 4.0)
  }
}

fn Vapor.roll(edit self) -> F32 {
  @rolls += 1
  random(@rolls)
}

fn Vapor.maybe_add(edit self, at: Vec2, kind: PuffKind, likelihood: F32) {
  if @roll() >= likelihood or @puffs.size >= most_puffs { return }
  @puffs.push(Puff { at, kind, seed: @roll() * 50.0 })
}

pub fn Vapor.draw(self, edit pass: RenderPass, scene: Scene) {
  if @puffs.is_empty() { return }
  pass.draw_quads(
    gpu.Buffer.of(@puffs),
    :alpha,
    puff => Quad.square(puff.at, puff.radius()),
    (pixel, puff) => { puff.color_at(pixel.position_2d(), scene) },
  )
}

fn Puff.radius(self) -> F32 {
  if @kind == :dinner_steam { 6.0 + @age * 9.0 } else { 1.8 + @age * 6.0 }
}

fn Puff.color_at(self, point: Vec2, scene: Scene) -> Rgba {
  offset = (point - @at) / @radius()
  ragged = offset.length() + noise(offset * 2.0 + vec2(@seed, @age * 3.0)) * 0.5
  thickness = smoothstep(1.05, 0.35, ragged) * smoothstep(0.0, 0.08, @age) * (1.0 - @age).powi(2)
  if @kind == :smoke {
    return scene.lit(rgb(0.05, 0.045, 0.045), 0.5).with_alpha(thickness * 0.75)
  }

  (scene.lit(rgb(0.5, 0.5, 0.5), 0.6) + rgb(0.45, 0.43, 0.42)).with_alpha(thickness * 0.65)
}
