// Draws the straw. Each wisp's square is covered by a dark tuft and a few stalks.
import gpu
import graphics { RenderPass }
import shading { Quad, Rgb, Vec2, direction, random, smoothstep, srgb, vec2 }
import ../rules/hearth { Hearth }
import ../rules/straw
import ./paint { stroke }
import ./readings { glow }
import ./scene { Scene }

const pale = srgb(0xffd670)
const dark = srgb(0xc07c24)
const shadowed = srgb(0x5c3c14)
const scorched = srgb(0x1c120a)

const stalks_per_wisp = 2

// `span` goes from the middle of a stalk to one of its ends.
data Stalk { center: Vec2, span: Vec2, radius: F32, color: Rgb, celsius: F32 }

pub fn draw(edit pass: RenderPass, hearth: Hearth, scene: Scene) {
  stalks = stalks_of(hearth)
  if stalks.is_empty() { return }

  pass.draw_quads(
    gpu.Buffer.of(stalks),
    :alpha,
    stalk => Quad.stroke(stalk.center - stalk.span, stalk.center + stalk.span, stalk.radius + 0.3),
    (pixel, stalk) => {
      distance = stroke(
        pixel.position_2d(),
        stalk.center - stalk.span,
        stalk.center + stalk.span,
        stalk.radius,
      )
      color = stalk.color.mix(scorched, smoothstep(150.0, 420.0, stalk.celsius))
      (scene.lit(color, 0.5) + color * 0.1 + glow(stalk.celsius)).with_alpha(scene.inside(distance))
    },
  )
}

fn stalks_of(hearth: Hearth) -> List<Stalk> {
  var tufts = List<Stalk>(), stalks = List<Stalk>()
  for (place, id) in straw.strewn(hearth.layout.board) {
    (center, celsius) = (place.center(), F32(hearth.heat.cells[id].celsius()))
    tufts.push(Stalk { center, span: vec2(0.1, 0.0), radius: 0.75, color: shadowed, celsius })
    for number in 0..stalks_per_wisp {
      seed = (id * stalks_per_wisp + number) * 3
      span = direction((random(seed) - 0.5) * 2.2) * (0.9 + random(seed + 1) * 1.1)
      stalks.push(Stalk {
        center,
        span,
        radius: 0.13,
        color: dark.mix(pale, random(seed + 2)),
        celsius,
      })
    }
  }

  tufts + stalks
}
