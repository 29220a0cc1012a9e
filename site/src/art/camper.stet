// The camper, on her log behind the dish. She has a hand on its handle, or else on her mug.
import gpu
import graphics { RenderPass }
import shading {
  Quad, Rgb, Rgba, Vec2, direction, fract, sin, smoothstep, srgb, step, transparent, vec2,
}
import ./paint { coat, oval, stroke }
import ./scene { Scene }

const skin = srgb(0xd99a6c)
const hair = srgb(0x3a2016)
const flannel = srgb(0xc8402c)
const denim = srgb(0x3c5a8c)
const leather = srgb(0x5a3820)
const hat = srgb(0xe8c878)
const hatband = srgb(0x2c6c6c)
const bark = srgb(0x4a3020)
const sawn_wood = srgb(0xd0a468)
const enamel = srgb(0xf0f0e8)

const seat = vec2(-56.5, 54.0)
const hip = vec2(-56.0, 47.4)
const mug_rest = vec2(-48.5, 40.5)
const arm_length: F32 = 7.4

// `effort` runs from 0.0, when she's resting, to 1.0, when she has hold of the handle.
data Pose { shoulder: Vec2, head: Vec2, elbow: Vec2, hand: Vec2, effort: F32 }

pub fn draw(edit pass: RenderPass, handle: Vec2, effort: F32, scene: Scene) {
  pass.draw_quads(
    gpu.Buffer.of([pose_of(handle, effort, scene.time)]),
    :premultiplied,
    _ => Quad.rectangle(vec2(-50.0, 41.0), vec2(32.0, 40.0), 0.0),
    (pixel, pose) => {
      at = pixel.position_2d()
      pose.with_arm(pose.with_head(pose.body(at, scene), at, scene), at, scene)
    },
  )
}

fn pose_of(handle: Vec2, effort: F32, time: F32) -> Pose {
  shoulder = vec2(-56.0 + effort * 2.2, 38.4 + sin(time * 1.5) * 0.15)
  head = shoulder + vec2(0.9 + effort * 0.5, -6.4)

  // Every so often she takes a sip.
  sip = smoothstep(0.85, 0.97, sin(time * 0.5 - 1.0))
  hand = mug_rest.mix(head + vec2(4.2, 2.8), sip).mix(handle, effort)
  half = (hand - shoulder) / 2.0
  slack = max(arm_length * arm_length * 0.8 - half.length_squared(), 0.0).sqrt()
  elbow = shoulder + half + half.normalize_or_zero().perpendicular() * slack
  Pose { shoulder, head, elbow, hand, effort }
}

// Paints a shape, with the side of it that's toward the sun a little brighter.
fn rounded(under: Rgba, color: Rgb, distance: F32, sunward: F32, scene: Scene) -> Rgba {
  edge = 1.0 - smoothstep(-0.5, 0.0, distance) * 0.3
  coat(
    under,
    scene.lit(color * edge, 0.45 + smoothstep(-1.0, 2.0, sunward) * 0.6),
    scene.inside(distance),
  )
}

fn Pose.body(self, at: Vec2, scene: Scene) -> Rgba {
  (knee, ankle) = (vec2(-47.6, 46.6), vec2(-47.4, 55.0))
  from_heart = (at - seat).length()
  log = bark.mix(
    sawn_wood * (0.85 + sin(from_heart * 6.0) * 0.15),
    smoothstep(4.1, 3.9, from_heart),
  )
  far_leg = min(
    stroke(at, hip, knee + vec2(1.6, 1.4), 2.0),
    stroke(at, knee + vec2(1.6, 1.4), ankle + vec2(4.2, 0.0), 1.6),
  )
  near_leg = min(stroke(at, hip, knee, 2.4), stroke(at, knee, ankle, 1.8))
  boots = min(
    stroke(at, ankle + vec2(0.0, 2.2), ankle + vec2(2.4, 2.4), 1.6),
    stroke(at, ankle + vec2(4.4, 1.8), ankle + vec2(6.8, 1.4), 1.5),
  )

  var paint = rounded(transparent, log, from_heart - 4.8, 0.0, scene)
  paint = rounded(paint, denim * 0.6, far_leg, 0.0, scene)
  paint = rounded(paint, denim, near_leg, 47.0 - at.y, scene)
  paint = rounded(paint, leather, boots, 0.0, scene)
  rounded(
    paint,
    plaid(at - @shoulder),
    stroke(at, hip - vec2(0.0, 2.2), @shoulder + vec2(0.0, 0.6), 3.7),
    at.x - @shoulder.x,
    scene,
  )
}

fn plaid(at: Vec2) -> Rgb {
  flannel * (1.0 - step(0.55, fract(at.x * 0.45)) * 0.4)
    * (1.0 - step(0.55, fract(at.y * 0.45)) * 0.4)
}

// She tips her head back to watch the sky.
fn Pose.with_head(self, under: Rgba, point: Vec2, scene: Scene) -> Rgba {
  at = (point - @head).rotate(direction(0.2 + sin(scene.time * 0.3) * 0.08))
  sway = sin(scene.time * 2.0) * (0.2 + scene.wind) - scene.wind * 1.5
  braid = stroke(at, vec2(-2.6, 0.6), vec2(-4.6 + sway, 5.6), 1.0)
  face = min(at.length() - 3.3, (at - vec2(3.2, 0.6)).length() - 0.7)
  blink = 1.0 - step(0.96, fract(scene.time * 0.27)) * 0.8
  smile = max(((at - vec2(2.4, 0.9)).length() - 1.0).abs() - 0.11, max(1.45 - at.y, at.x - 2.9))
  crown = max(oval(at, vec2(-0.2, -2.2), vec2(3.4, 3.6)), at.y + 1.8)

  var paint = rounded(under, hair, min(braid, (at + vec2(0.7, 0.0)).length() - 3.3), 0.0, scene)
  paint = rounded(paint, skin, max(face, -0.9 - at.x + at.y * -0.3), at.x, scene)
  paint = coat(
    paint,
    hair * 0.4,
    scene.inside(min(oval(at, vec2(1.8, -0.3), vec2(0.34, 0.46 * blink)), smile)),
  )
  paint = rounded(paint, hat.mix(hatband, step(-3.4, at.y)), crown, at.x, scene)
  rounded(paint, hat, oval(at, vec2(0.2, -2.0), vec2(7.0, 0.8)), at.x, scene)
}

fn Pose.with_arm(self, under: Rgba, at: Vec2, scene: Scene) -> Rgba {
  wrist = @elbow.mix(@hand, 0.8)
  sleeve = min(stroke(at, @shoulder, @elbow, 1.7), stroke(at, @elbow, wrist, 1.3))

  // She stands the mug on her knee while she works.
  from_mug = at - (@hand + vec2(1.2, -0.6)).mix(vec2(-47.8, 42.8), @effort)
  mug = max(from_mug.x.abs() - 1.2, from_mug.y.abs() - 1.4)

  var paint = rounded(under, enamel.mix(denim, step(from_mug.y, -1.0)), mug, from_mug.x, scene)
  paint = rounded(paint, skin, (at - @hand).length() - 1.25, 1.0, scene)
  rounded(paint, plaid(at - @elbow) * 1.15, sleeve, 1.0, scene)
}
