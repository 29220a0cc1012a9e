// Draws one frame, from far to near, and then adds the glow around whatever is bright.
import browser
import gpu
import graphics { Frame, RenderPass, Texture }
import shading { Rgb, Vec2, black, direction, smoothstep, transparent, vec2 }
import ../rules/camp { Camp }
import ../rules/hand { Hand }
import ./beams
import ./camper
import ./dinner
import ./land
import ./markers
import ./mirror
import ./pieces
import ./props
import ./readings { SquareReading }
import ./scene { Scene }
import ./sky { Clouds }
import ./splash { Splash }
import ./stage { Stage }
import ./thermal
import ./wisps

const glow_width = 320
const glow_height = 200
const glow_samples = 28

// Turning by this much each time spreads samples evenly around a point.
const golden_angle: F32 = 2.39996

pub fn draw(
  canvas: HTMLCanvasElement,
  camp: Camp,
  hand: Hand,
  mitts: [Vec2],
  stage: Stage,
  splashes: [Splash],
  shows_heat: Bool,
) {
  var frame = Frame.new(canvas)
  scene =
    Scene.new(camp.weather, camp.seconds(), stage.time, vec2(F32(frame.width), F32(frame.height)))
  squares = readings.of_board(camp.hearth)
  sharp = frame.render_to_texture(frame.width, frame.height, transparent, (edit pass) => {
    pass.camera = scene.view
    draw_camp(edit pass, camp, stage, scene)
    draw_hearth(edit pass, camp, squares, scene)
    if shows_heat and not camp.has_sun_set() { thermal.draw(edit pass, camp.hearth, scene) }

    beams.draw(edit pass, camp, scene)
    if camp.has_sun_set() {
      dinner.draw(edit pass, camp, squares, stage.since_sunset, scene)
    } else {
      markers.draw(edit pass, camp, hand, mitts, scene)
      splash.draw(edit pass, splashes, scene)
    }

    stage.vapor.draw(edit pass, scene)
  })

  glow = glow_of(edit frame, sharp, scene)
  frame.render_to_screen(black, (edit pass) => pass.fill(pixel => {
    vignette = 1.04 - (pixel.uv - 0.5).length_squared() * 0.42
    light = pixel.sample(sharp, pixel.uv).rgb() + pixel.sample(glow, pixel.uv).rgb() * 0.5
    (light * vignette).map(film)
  }))
}

fn draw_camp(edit pass: RenderPass, camp: Camp, stage: Stage, scene: Scene) {
  clouds = Clouds.new(camp.weather, camp.seconds())
  pass.fill(pixel => land.color_at(pixel.position_2d(), scene, clouds))
  props.draw(edit pass, scene)
  mirror.draw(edit pass, camp.dish, scene)
  camper.draw(edit pass, mirror.handle_of(camp.dish), stage.effort, scene)
}

fn draw_hearth(
  edit pass: RenderPass,
  camp: Camp,
  squares: gpu.Buffer<SquareReading>,
  scene: Scene,
) {
  figures = gpu.Buffer.of(
    pieces.figures_of(camp.hearth.layout)
      .filter(figure => not (camp.has_sun_set() and figure.kind.is_food()))
  )
  pieces.draw_hollows(edit pass, figures, squares, scene)
  wisps.draw(edit pass, camp.hearth, scene)
  pieces.draw(edit pass, figures, squares, scene)
}

// The highlights are blurred twice, so that a small bright spot gets a smooth halo.
fn glow_of(edit frame: Frame, sharp: Texture, scene: Scene) -> Texture {
  (near, far) = (vec2(2.0, 2.0) / scene.view.size, vec2(7.0, 7.0) / scene.view.size)
  highlights = frame.render_to_texture(glow_width, glow_height, transparent, (edit pass) => {
    pass.fill(pixel => blurred(pixel.uv, near, uv => highlight(sharp.sample(uv).rgb())))
  })

  frame.render_to_texture(glow_width, glow_height, transparent, (edit pass) => {
    pass.fill(pixel => blurred(pixel.uv, far, uv => highlights.sample(uv).rgb()))
  })
}

fn blurred(uv: Vec2, reach: Vec2, color_at: fn(Vec2) -> Rgb) -> Rgb {
  var sum = black
  for number in 0..glow_samples {
    outward = direction(F32(number) * golden_angle) * (F32(number) / F32(glow_samples))
    sum += color_at(uv + outward * reach)
  }

  sum / F32(glow_samples)
}

fn highlight(color: Rgb) -> Rgb { color * smoothstep(1.0, 2.4, color.r) }

// Leaves most of a color as it is, and lets the brightest fade gently to white.
fn film(amount: F32) -> F32 {
  if amount < 0.6 { amount } else { 1.0 - 0.4 * ((0.6 - amount) / 0.4).exp() }
}
