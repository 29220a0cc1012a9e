// The drops that fly off a food as it's basted.
import gpu
import graphics { RenderPass }
import shading { Quad, Rgba, Vec2, random, rgb, smoothstep, transparent, vec2 }
import ../rules/piece { Piece }
import ./paint { coat }
import ./scene { Scene }

const lifetime: F32 = 0.9
const drop_count = 19

const water = rgb(0.3, 0.68, 1.0)
const deep_water = rgb(0.01, 0.07, 0.25)
const glint = rgb(1.0, 1.0, 1.0)

// `at` is the top of the food, and `age` runs from 0.0 to 1.0.
pub type Splash { at: Vec2, half_width: F32, age: F32 = 0.0 }

data Drop { at: Vec2, radius: F32, opacity: F32 }

pub fn Splash.over(food: Piece) -> Splash? {
  half = food.kind.half_size()
  Splash { at: (try food.center()) - vec2(0.0, half.y - 1.0), half_width: half.x }
}

pub fn advance(edit splashes: List<Splash>, seconds: F32) {
  for edit splash in splashes { splash.age += seconds / lifetime }
  splashes.retain(splash => splash.age < 1.0)
}

pub fn draw(edit pass: RenderPass, splashes: [Splash], scene: Scene) {
  if splashes.is_empty() { return }
  pass.draw_quads(
    gpu.Buffer.of(splashes.flat_map(splash => List.filled_by(drop_count, at => splash.drop(at)))),
    :premultiplied,
    drop => Quad.square(drop.at, drop.radius + 1.0),
    (pixel, drop) => drop.color_at(pixel.position_2d() - drop.at, scene) * drop.opacity,
  )
}

// The drops fan out, high enough to be seen past a finger, and fall back over the food.
fn Splash.drop(self, number: Int) -> Drop {
  across = F32(number) / F32(drop_count - 1) * 2.0 - 1.0
  leap = 12.0 + random(number) * 48.0
  Drop {
    at: @at + vec2(across * (@half_width * 0.4 + @age * 13.0), (@age * 1.1 - 1.0) * @age * leap),
    radius: 0.7 + random(number + drop_count) * 0.6,
    opacity: smoothstep(1.0, 0.7, @age),
  }
}

// A dark edge lets a drop show against the sky or the beam.
fn Drop.color_at(self, offset: Vec2, scene: Scene) -> Rgba {
  outside = offset.length() - @radius
  edge = coat(transparent, deep_water, scene.inside(outside - 0.2) * 0.7)
  shine = scene.inside((offset + @radius * 0.35).length() - @radius * 0.3)
  coat(coat(edge, water, scene.inside(outside)), glint, shine)
}
