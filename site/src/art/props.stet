// The tent, the pines, the flowers and the birds, none of which has any part in the rules.
import gpu
import graphics { RenderPass }
import shading {
  Quad, Rgba, Vec2, abs, fract, modulo, noise, random, rgb, sin, smoothstep, srgb, step,
  transparent, vec2,
}
import ./paint { coat, stroke }
import ./scene { Scene }

const canvas = srgb(0x58aeb8)
const needles = srgb(0x1e5040)
const trunk = srgb(0x3a281c)
const pennant = srgb(0xd83828)
const buttercup = srgb(0xf8d040)
const daisy = srgb(0xe8e0f8)
const lantern = rgb(1.9, 0.95, 0.25)

type PropKind = tent | pine | flower | bird

// A prop stands with its foot `at`, and fits in a square that's `size` high.
data Prop { kind: PropKind, at: Vec2, size: F32 }

const pine_places: [F32; _] = [-150, -128, -112, -96, -79, -68, 143, 136, 158, 176, 190, 215]
const flower_count = 150

const fixtures: List<Prop> =
  pines() + [Prop { kind: :tent, at: vec2(116.0, 42.0), size: 32.0 }] + flowers()

fn pines() -> List<Prop> {
  List.filled_by(pine_places.size, number => Prop {
    kind: :pine,
    at: vec2(pine_places[number], 38.0 + random(number) * 5.0),
    size: 24.0 + random(number) * 20.0,
  })
}

fn flowers() -> List<Prop> {
  List.filled_by(flower_count, number => {
    (x, nearness) = (random(number * 2) * 380.0 - 150.0, random(number * 2 + 1))
    Prop { kind: :flower, at: vec2(x, 42.5 + nearness * 11.0), size: 1.0 + nearness }
  })
}

pub fn draw(edit pass: RenderPass, scene: Scene) {
  pass.draw_quads(
    gpu.Buffer.of(birds(scene.time) + fixtures),
    :premultiplied,
    prop => Quad.square(prop.at - vec2(0.0, prop.size / 2.0), prop.size * 0.55),
    (pixel, prop) => {
      at = pixel.position_2d() - prop.at
      match prop.kind {
        :tent => tent(at, scene)
        :pine => pine(at, prop, scene)
        :flower => flower(at, prop, scene)
        :bird => bird(at, prop, scene)
      }
    },
  )
}

fn birds(time: F32) -> List<Prop> {
  List.filled_by(5, number => {
    x = modulo(time * 3.5 + 210.0 - F32(number) * 4.5, 420.0) - 160.0
    y = -6.0 + abs(F32(number) - 1.0) * 1.6 + sin(time * 0.4 + F32(number)) * 1.2
    Prop { kind: :bird, at: vec2(x, y), size: 2.6 + random(number) * 0.6 }
  })
}

fn bird(at: Vec2, prop: Prop, scene: Scene) -> Rgba {
  wing = vec2(abs(at.x), at.y + prop.size / 2.0)
  tip = vec2(prop.size * 0.45, sin(scene.time * 6.0 + prop.size * 40.0) * 0.6 - 0.2)
  coat(transparent, rgb(0.03, 0.04, 0.08), scene.inside(stroke(wing, Vec2.zero(), tip, 0.13)) * 0.8)
}

// At dusk a lantern is lit inside.
fn tent(at: Vec2, scene: Scene) -> Rgba {
  gable = at + vec2(5.0, 0.0)
  front = max((abs(gable.x) * 1.5 - 14.0 - at.y) * 0.55, at.y)
  side = max(
    max((at.x - 7.0) * 0.83 - (at.y + 12.5) * 0.55, -gable.x),
    max(at.y + gable.x * 0.06, -14.0 + gable.x * 0.12 - at.y),
  )
  door = max((abs(gable.x) * 2.8 - 10.5 - at.y) * 0.33, at.y)
  flutter = sin(gable.x * 1.6 + scene.time * (3.0 + scene.wind * 9.0)) * 0.12 * gable.x
  flag = max(
    abs(at.y + 17.6 + flutter + gable.x * (0.5 - scene.wind * 0.5)) - 1.0 - gable.x * 0.22,
    gable.x,
  )

  lamp = lantern * smoothstep(0.3, 0.8, scene.dusk)
  var paint = coat(
    transparent,
    scene.lit(trunk, 0.5),
    scene.inside(stroke(gable, vec2(0.0, -13.0), vec2(0.0, -18.6), 0.16)),
  )
  paint = coat(paint, scene.lit(pennant, 0.8), scene.inside(flag))
  paint = coat(
    paint,
    scene.lit(canvas, 0.85 + sin(at.x * 1.1 - at.y * 0.7) * 0.1) + lamp * 0.05,
    scene.inside(side),
  )
  paint = coat(paint, scene.lit(canvas * 0.62, 0.2) + lamp * 0.11, scene.inside(front))
  coat(paint, scene.lit(trunk * 0.5, 0.0) + lamp, scene.inside(door))
}

fn pine(point: Vec2, prop: Prop, scene: Scene) -> Rgba {
  // This runs from 0.0 at the tip to 1.0 at the foot.
  down = 1.0 + point.y / prop.size
  x = point.x - sin(scene.time * 1.1 + prop.at.x) * (1.0 - down) * (0.15 + scene.wind)
  tier = fract(down * 7.0 - abs(x) * 0.07 + noise(vec2(x * 1.3, prop.at.x)) * 0.25)
  boughs = max(abs(x) - prop.size * down * (0.16 + tier * 0.11), (down - 0.9) * prop.size)
  bole = max(abs(x) - 0.7, max(point.y, (0.8 - down) * prop.size))
  green = scene.lit(needles * (0.5 + tier * 0.6), smoothstep(-2.0, 3.0, x) * 1.4)
  coat(coat(transparent, scene.lit(trunk, 0.3), scene.inside(bole)), green, scene.inside(boughs))
}

fn flower(at: Vec2, prop: Prop, scene: Scene) -> Rgba {
  nod = sin(scene.time * (1.5 + scene.wind * 3.0) + prop.at.x * 0.3) * (0.08 + scene.wind * 0.2)
  head = vec2(nod, -0.7) * prop.size
  petals = scene.lit(buttercup.mix(daisy, step(0.5, fract(prop.at.x))), 0.5)
  stem = coat(
    transparent,
    scene.lit(needles * 1.6, 0.8),
    scene.inside(stroke(at, Vec2.zero(), head, 0.06)),
  )
  coat(stem, petals * 0.8, scene.inside((at - head).length() - prop.size * 0.15))
}
