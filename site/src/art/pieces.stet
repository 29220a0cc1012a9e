// Draws the pots, the glass, the stones and the food, cut away to show the heat inside them.
import gpu
import graphics { RenderPass }
import shading {
  Quad, Rgb, Rgba, Vec2, abs, exp, noise, rgb, sin, smoothstep, srgb, transparent, vec2,
}
import ../rules/board { columns, rows }
import ../rules/layout { Layout }
import ../rules/shape { Kind, dome_body_distance, pot_body_distance }
import ./food
import ./paint { coat, oval, rough }
import ./readings { Reading, SquareReading, cell_lines, glow }
import ./scene { Scene, ground_y }

const iron = srgb(0x33363e)
const pot_lining = srgb(0x17161a)
const basalt = srgb(0x666a72)
const glass = srgb(0xb8ecf0)

// `owner` is the number by which the readings know the piece.
pub data Figure { kind: Kind, center: Vec2, owner: F32 }

// The widest come first, since they're the ones that can have others inside them.
pub fn figures_of(layout: Layout) -> List<Figure> {
  layout.ids().sorted_by(id => -layout.pieces[id].kind.width).filter_map(id => {
    piece = layout.pieces[id]
    Figure { kind: piece.kind, center: try piece.center(), owner: F32(id) }
  })
}

pub fn Figure.quad(self) -> Quad { Quad.rectangle(@center, @kind.half_size() * 2.0 + 8.0, 0.0) }

// Draws the far side of each hollow thing, and the warm air in front of that.
pub fn draw_hollows(
  edit pass: RenderPass,
  figures: gpu.Buffer<Figure>,
  squares: gpu.Buffer<SquareReading>,
  scene: Scene,
) {
  pass.draw_quads(
    figures,
    :premultiplied,
    figure => figure.quad(),
    (pixel, figure) => { figure.far_side(pixel.position_2d(), scene) },
  )

  board_size = vec2(F32(columns), F32(rows))
  pass.draw_quads(
    gpu.Buffer.of([board_size]),
    :add,
    size => Quad.rectangle(size / 2.0, size, 0.0),
    (pixel, _) => { warm_air(pixel.position_2d(), squares, scene) },
  )
}

pub fn draw(
  edit pass: RenderPass,
  figures: gpu.Buffer<Figure>,
  squares: gpu.Buffer<SquareReading>,
  scene: Scene,
) {
  pass.draw_quads(
    figures,
    :premultiplied,
    figure => figure.quad(),
    (pixel, figure) => {
      at = pixel.position_2d()
      figure.cut_face(at, readings.sample(squares, at, figure.owner).0, scene)
    },
  )
}

fn Figure.far_side(self, point: Vec2, scene: Scene) -> Rgba {
  (at, half) = (point - @center, @kind.half_size())
  under = oval(point, vec2(@center.x - 1.5, ground_y - 0.6), vec2(half.x + 2.0, 2.2))
  shadow = transparent.mix(rgb(0.0, 0.0, 0.01).opaque(), smoothstep(0.2, -1.2, under) * 0.45)

  if @kind.is_pot() {
    sheen = exp(-((at.x / half.x + 0.45) * 3.0).powi(2)) + sin(at.y * 3.0) * 0.06
    lining = scene.lit(pot_lining * (0.8 + sheen * 1.2), 0.3)
    return coat(shadow, lining, scene.inside(pot_body_distance(at, half) + 0.5))
  }

  if @kind != :dome { return shadow }
  depth = -dome_body_distance(at, half)
  streak = smoothstep(1.0, 0.3, abs(depth - 5.0)) * smoothstep(0.0, -9.0, at.y)
    * smoothstep(6.0, 14.0, at.x)
  cover = scene.inside(max(-depth, at.y - half.y))
    * (0.07 + exp(max(depth, 0.0) * -0.22) * 0.22 + streak * 0.4)
  coat(transparent, scene.lit(glass, 0.7), cover)
}

fn warm_air(at: Vec2, squares: gpu.Buffer<SquareReading>, scene: Scene) -> Rgba {
  (reading, cover) = readings.sample(squares, at, readings.trapped_air)
  swirl = noise(vec2(at.x * 0.25 + sin(at.y * 0.3 + scene.time), at.y * 0.2 + scene.time * 0.9))
  glow(reading.celsius).with_alpha(smoothstep(0.0, 0.5, cover) * (0.05 + swirl * swirl * 0.3))
}

fn Figure.cut_face(self, point: Vec2, reading: Reading, scene: Scene) -> Rgba {
  at = point - @center
  distance = @kind.distance(at)
  if distance > 0.6 { return transparent }

  // An edge that faces the sun catches its light.
  sunward = smoothstep(-0.5, 0.3, @kind.distance(at + scene.toward_sun * 0.7))
  if @kind == :dome {
    edge = smoothstep(-0.45, -0.1, distance)
    color = scene.lit(glass, 0.5 + sunward) + glow(reading.celsius)
    return coat(transparent, color, scene.inside(distance) * (0.3 + edge * 0.5))
  }

  surface = if @kind.is_food() {
    @food_color(at, reading, scene)
  } else {
    @gear_color(at, reading, sunward, scene)
  }

  color = surface * (1.0 - cell_lines(point, scene.pixel) * 0.13)
  outlined = coat(transparent, rgb(0.012, 0.008, 0.008), scene.inside(distance - 0.25) * 0.8)
  coat(outlined, color, scene.inside(distance))
}

// Warm food blushes, in bands twenty degrees wide, and shines a little so that it shows at dusk.
fn Figure.food_color(self, at: Vec2, reading: Reading, scene: Scene) -> Rgb {
  face = food.cut_face(@kind, at, reading)
  band = ((reading.celsius - 20.0) / 20.0).clamp(0.0, 4.0)
  warmth = (band.floor() + smoothstep(0.85, 1.0, band - band.floor())) / 4.0
  blush = rgb(1.0, 1.0, 1.0).mix(rgb(1.05, 0.5, 0.32), warmth * (1.0 - reading.cooked * 0.75))
  face * blush * (scene.skylight * 0.5 + scene.sunlight * 0.3 + rgb(0.42, 0.36, 0.28))
}

fn Figure.gear_color(self, at: Vec2, reading: Reading, sunward: F32, scene: Scene) -> Rgb {
  speckle = rough(at * vec2(0.35, 0.6) + @owner * 9.0) * 0.7 + noise(at * 3.0) * 0.35
  color = if @kind.is_pot() { iron * (0.7 + speckle * 0.5) } else { basalt * (0.35 + speckle) }
  cold =
    scene.lit(color, 0.5 + sunward * 2.0) * (1.0 - smoothstep(30.0, 130.0, reading.celsius) * 0.85)

  // The glow keeps off the edge and comes through in patches, so that hot iron still looks dark.
  depth = smoothstep(0.0, -1.0, @kind.distance(at))
  mottle = rough(at * 0.55 + vec2(@owner * 5.0, scene.time * 0.12))
  cold + glow(reading.celsius) * (0.12 + depth * (0.25 + mottle * mottle * 2.6))
}
