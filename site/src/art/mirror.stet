// Draws the dish on its tripod. It's turned a little toward the viewer, so that its foil shows.
import gpu
import graphics { RenderPass }
import shading {
  Quad, Rgb, Rgba, Vec2, abs, clamp, fract, noise, rgb, sin, smoothstep, sqrt, srgb, transparent,
  vec2,
}
import ../rules/dish { Dish, half_length, hub }
import ./paint { coat, rough, stroke }
import ./scene { Scene, ground_y }

const old_paint = srgb(0xd8d4c8)
const rust = srgb(0x9a5228)
const steel = srgb(0x4a5058)
const wood = srgb(0x9a6a3c)
const tape = srgb(0xd8b060)

const pivot = hub + vec2(-9.0, 3.0)

// How far the bowl reaches from the line of its cut edge, forward to its far rim and to its back.
const bowl_width: F32 = 11.0
const back_depth: F32 = 4.6

pub fn draw(edit pass: RenderPass, dish: Dish, scene: Scene) {
  pass.draw_quads(
    gpu.Buffer.of([dish]),
    :premultiplied,
    _ => Quad.rectangle(hub + vec2(0.0, 3.0), vec2(64.0, 84.0), 0.0),
    (pixel, shape) => with_bowl(
      stand(pixel.position_2d(), shape, scene),
      pixel.position_2d(),
      shape,
      scene,
    ),
  )
}

// The end of the handle by which the camper turns the dish.
pub fn handle_of(dish: Dish) -> Vec2 {
  pivot - dish.facing * 8.0 + dish.facing.perpendicular() * 15.5
}

fn stand(at: Vec2, dish: Dish, scene: Scene) -> Rgba {
  fork = vec2(pivot.x, 41.0)
  legs = min(
    stroke(at, fork, vec2(pivot.x - 8.0, ground_y - 0.8), 0.8),
    stroke(at, fork, vec2(pivot.x + 10.0, ground_y - 0.8), 0.8),
  )
  post = stroke(at, pivot, vec2(pivot.x, ground_y - 2.5), 1.05)
  lashing = stroke(at, fork - vec2(0.0, 1.0), fork + vec2(0.0, 1.5), 1.6)
  struts = min(
    min(
      stroke(at, pivot, dish.point_at(-13.0) - dish.facing, 0.5),
      stroke(at, pivot, dish.point_at(13.0) - dish.facing, 0.5),
    ),
    min(stroke(at, pivot, hub - dish.facing, 1.1), stroke(at, pivot, handle_of(dish), 0.45)),
  )

  grain = 0.75 + noise(at * vec2(3.0, 0.4)) * 0.45
  var paint = coat(transparent, scene.lit(wood * grain, 0.5), scene.inside(legs))
  paint =
    coat(paint, scene.lit(steel, smoothstep(-0.6, 0.9, at.x - pivot.x) * 2.0), scene.inside(post))
  paint = coat(
    paint,
    scene.lit(tape * (0.7 + sin(at.y * 7.0 + at.x * 2.0) * 0.25), 0.6),
    scene.inside(lashing),
  )
  paint = coat(paint, scene.lit(steel, 0.5), scene.inside(min(struts, (at - pivot).length() - 2.1)))
  coat(paint, scene.lit(rust, 0.8), scene.inside((at - pivot).length() - 0.9))
}

fn with_bowl(behind: Rgba, at: Vec2, dish: Dish, scene: Scene) -> Rgba {
  (along, forward) = ((at - hub).dot(dish.facing.perpendicular()), (at - hub).dot(dish.facing))
  if abs(along) > half_length + 2.0 { return behind }

  // `across` runs from -1.0 at the top of the dish to 1.0 at the bottom.
  across = clamp(along / half_length, -1.0, 1.0)
  from_edge = forward - dish.depth_at(across * half_length)
  on_bowl = vec2(along / half_length, from_edge / bowl_width)
  past_rim = (on_bowl.length() - 1.0) * bowl_width
  cut_edge = vec2(along - across * half_length, from_edge).length()
  back = max(
    max(-from_edge - 0.8 - back_depth * (1.0 - across * across), from_edge),
    abs(along) - half_length,
  )

  painted = old_paint.mix(rust, smoothstep(0.62, 0.72, rough(vec2(along * 0.2, forward * 0.4))))
  shaded = scene.lit(painted * (0.62 + from_edge * 0.07 - across * 0.14), 0.3)
  var paint = coat(behind, shaded, scene.inside(back))
  paint = coat(paint, scene.lit(painted, 0.6), scene.inside(max(past_rim, -from_edge)))
  paint = coat(paint, foil(on_bowl, dish, scene), scene.inside(max(past_rim + 0.6, -from_edge)))
  paint = with_feed_arm(paint, vec2(along, forward), dish, scene)

  // This is the line that the rays bounce from.
  coat(paint, scene.skylight * 1.4 + scene.sunlight * 1.6, scene.inside(cut_edge - 0.35))
}

// The arm that once held the receiver. It's behind the light, and casts no shadow.
fn with_feed_arm(behind: Rgba, on_dish: Vec2, dish: Dish, scene: Scene) -> Rgba {
  (root, elbow) = (vec2(half_length - 2.0, dish.depth_at(half_length) + 2.0), vec2(17.0, 23.0))
  horn = stroke(on_dish, elbow - vec2(0.4, -0.6), elbow - vec2(2.6, 1.8), 1.5)
  paint = coat(behind, scene.lit(steel * 0.2, 0.4), scene.inside(stroke(on_dish, root, elbow, 0.5)))
  coat(paint, scene.lit(old_paint * 0.12, 0.5), scene.inside(horn))
}

// Wedges of crumpled foil, which meet at the middle of the bowl.
fn foil(on_bowl: Vec2, dish: Dish, scene: Scene) -> Rgb {
  wedge = on_bowl.x.atan2(max(on_bowl.y, 0.001)) * 2.2 + 0.5
  crumple = on_bowl * vec2(8.0, 4.5) + wedge.floor() * 13.0
  tilt = fract((rough(crumple) * 6.0).floor() * 0.37 + dish.facing.y * 0.6)

  // The top of the bowl mirrors the grass, and the bottom mirrors the sky.
  skyward = smoothstep(-1.1, 0.9, on_bowl.x + (tilt - 0.5) * 0.7)
  mirrored = rgb(0.03, 0.06, 0.09).mix(rgb(0.3, 0.46, 0.8), skyward)
  seam = smoothstep(0.05, 0.02, abs(fract(wedge) - 0.03))
  glint = smoothstep(0.86, 0.96, noise(crumple * 4.0 + scene.toward_sun * 14.0)) * tilt
  scene.lit(mirrored * (0.35 + on_bowl.length() * 0.7 + tilt * 0.25), 0.5) * (1.0 - seam * 0.6)
    + scene.sunlight * (glint * 2.4)
}
