// At sunset, dinner is laid on a board and sliced open, one piece after another.
import gpu
import graphics { RenderPass }
import shading {
  Quad, Rgba, Vec2, abs, black, cos, noise, rgb, sin, smoothstep, srgb, transparent, vec2,
}
import ../rules/camp { Camp }
import ../rules/shape { box_distance }
import ./food
import ./paint { coat, rough }
import ./pieces { Figure }
import ./readings { SquareReading }
import ./scene { Scene }

// The board is driftwood, and gray enough to show up both a brown skin and a black one.
const pale_wood = srgb(0x5f7484)
const dark_wood = srgb(0x3a4856)
const blade_steel = srgb(0xd8dee8)
const lamplight = rgb(1.0, 0.9, 0.76)

const board_center = vec2(36.0, 27.0)
const board_half = vec2(72.0, 33.0)

// The board slides in, and then each piece gets a stroke of the knife and falls open.
const arriving_seconds: F32 = 1.5
const cutting_seconds: F32 = 0.7
const opening_seconds: F32 = 0.7

// A piece lies just below `hinge`, and its upper half swings over to lie above it. `cut` and `open`
// run from 0.0 to 1.0.
pub data Portion { figure: Figure, hinge: Vec2, scale: F32, cut: F32, open: F32 }

pub fn portions(camp: Camp, since_sunset: F32) -> List<Portion> {
  served = pieces.figures_of(camp.hearth.layout).filter(figure => figure.kind.is_food())
  room = (board_half.x * 2.0 - 8.0) / F32(served.size)
  List.filled_by(served.size, number => {
    figure = served.sorted_by(it => it.owner)[number]
    since_turn = since_sunset - arriving_seconds - F32(number) * (cutting_seconds + opening_seconds)
    Portion {
      figure,
      hinge: center_at(since_sunset)
        + vec2((F32(number) + 0.5 - F32(served.size) / 2.0) * room, 0.0),
      scale: min(min(27.0 / F32(figure.kind.height), (room - 7.0) / F32(figure.kind.width)), 3.0),
      cut: smoothstep(0.0, cutting_seconds, since_turn),
      open: smoothstep(0.0, opening_seconds, since_turn - cutting_seconds),
    }
  })
}

fn center_at(since_sunset: F32) -> Vec2 {
  board_center + vec2(0.0, 220.0 * max(1.0 - since_sunset / arriving_seconds, 0.0).powi(3))
}

pub fn draw(
  edit pass: RenderPass,
  camp: Camp,
  squares: gpu.Buffer<SquareReading>,
  since_sunset: F32,
  scene: Scene,
) {
  pass.draw_quads(
    gpu.Buffer.of([center_at(since_sunset)]),
    :premultiplied,
    center => Quad.rectangle(center, board_half * 2.0 + 12.0, 0.0),
    (pixel, center) => cutting_board(pixel.position_2d() - center, scene),
  )

  served = gpu.Buffer.of(portions(camp, since_sunset))
  pass.draw_quads(
    served,
    :premultiplied,
    portion => Quad.square(portion.hinge, 38.0),
    (pixel, portion) => { portion.color_at(pixel.position_2d(), squares, scene) },
  )

  pass.draw_quads(
    served,
    :premultiplied,
    portion => Quad.square(portion.knife_at(), 32.0),
    (pixel, portion) => {
      knife(pixel.position_2d() - portion.knife_at(), scene)
        * smoothstep(0.5, 0.42, abs(portion.cut - 0.5))
    },
  )
}

fn cutting_board(at: Vec2, scene: Scene) -> Rgba {
  distance = box_distance(at, board_half, 7.0)
  rings = sin(at.y * 1.3 + rough(at * vec2(0.018, 0.07)) * 22.0) * 0.5 + 0.5
  wood = pale_wood.mix(dark_wood, rings * 0.35 + noise(at * vec2(0.1, 2.5)) * 0.4)
  groove = smoothstep(0.7, 0.2, abs(distance + 2.6))
  shading = (1.0 - groove * 0.45) * (1.0 - smoothstep(-0.9, 0.0, distance) * 0.5)
  pool_of_light = 1.1 - (at / board_half).length_squared() * 0.33
  shadow = coat(transparent, black, smoothstep(5.0, -2.0, distance) * 0.6)
  coat(shadow, wood * lamplight * (shading * pool_of_light), scene.inside(distance))
}

fn Portion.color_at(self, point: Vec2, squares: gpu.Buffer<SquareReading>, scene: Scene) -> Rgba {
  (offset, swing) = ((point - @hinge) / @scale, cos(@open * 3.14159))
  down = vec2(0.0, @figure.kind.half_size().y + 0.2)
  lower = @half_at(offset - down, true, squares, scene)
  if abs(swing) < 0.02 { return lower }

  // The upper half shows its skin until it has swung past upright.
  upper = @half_at(vec2(offset.x, offset.y / swing) - down, swing < 0.0, squares, scene)
  lower * (1.0 - upper.a) + upper
}

fn Portion.half_at(
  self,
  at: Vec2,
  is_face_up: Bool,
  squares: gpu.Buffer<SquareReading>,
  scene: Scene,
) -> Rgba {
  distance = @figure.kind.distance(at) * @scale
  shadow = coat(transparent, black, smoothstep(2.6, -0.5, distance) * 0.55)
  if distance > 0.5 { return shadow }

  // The skin takes its color from the cells at the edge, and not from those that it hides.
  toward_edge = if is_face_up {
    at
  } else {
    at.normalize_or_zero() * (@figure.kind.half_size() - 1.0)
  }

  reading = readings.sample(
    squares,
    @figure.center + at.mix(toward_edge, smoothstep(0.0, 3.5, at.length())),
    @figure.owner,
  ).0
  color = if is_face_up {
    food.cut_face(@figure.kind, at, reading)
  } else {
    food.skin(@figure.kind, at, reading)
  }

  coat(shadow, color * lamplight * 0.92, scene.inside(distance))
}

fn Portion.knife_at(self) -> Vec2 {
  half = @figure.kind.half_size() * @scale
  @hinge + vec2(sin(@cut * 14.0) * 5.0 + 6.0, half.y * 2.0 * (1.0 - @cut))
}

fn knife(at: Vec2, scene: Scene) -> Rgba {
  curve = smoothstep(-8.0, -27.0, at.x).powi(2) * 6.0
  blade = max(max(at.y - 3.0, -3.0 + curve - at.y), max(at.x - 12.0, -27.0 - at.x))
  handle = box_distance(at - vec2(21.0, 1.2), vec2(9.5, 2.0), 1.6)
  rivets = vec2(abs(at.x - 21.0) - 4.0, at.y - 1.2).length() - 0.6
  sheen = 0.5 + smoothstep(-1.4, -2.0, at.y - curve) * 0.4 + sin(at.x * 0.2 + at.y * 0.3) * 0.12
  paint = coat(
    coat(transparent, blade_steel * sheen, scene.inside(blade)),
    dark_wood * 0.25,
    scene.inside(handle),
  )
  coat(paint, blade_steel * 0.7, scene.inside(rivets))
}
