// Draws what can be taken hold of: the ring at the focus, the grips on the rims, and the brush.
// It also draws a mitt for each hand that no pointer shows.
import gpu
import graphics { RenderPass }
import shading { Quad, Rgb, Rgba, Vec2, abs, rgb, sin, transparent, vec2 }
import ../rules/camp { Camp }
import ../rules/hand { Hand }
import ../rules/straw
import ./paint { coat, stroke }
import ./scene { Scene }

const cream = rgb(1.0, 0.95, 0.8)
const red_tape = rgb(0.75, 0.09, 0.03)
const ink = rgb(0.02, 0.012, 0.01)

type Style = ring | knob | dashes | mitt

data Marker { style: Style, at: Vec2, radius: F32, opacity: F32 = 1.0 }

pub fn draw(edit pass: RenderPass, camp: Camp, hand: Hand, mitts: [Vec2], scene: Scene) {
  markers = markers_of(camp, hand, scene) + mitts.map(mitt_at)
  pass.draw_quads(
    gpu.Buffer.of(markers),
    :premultiplied,
    marker => Quad.square(marker.at, marker.radius + 1.0),
    (pixel, marker) => marker.color_at(pixel.position_2d() - marker.at, scene) * marker.opacity,
  )
}

fn mitt_at(at: Vec2) -> Marker { Marker { style: :mitt, at, radius: 7.0 } }

fn markers_of(camp: Camp, hand: Hand, scene: Scene) -> List<Marker> {
  grip = hand.within_reach(camp)
  var markers = List<Marker>()
  for number, at in camp.dish.rims() {
    markers.push(Marker { style: :knob, at, radius: if grip == :rim(number) { 2.3 } else { 1.5 } })
  }

  // There's no focus to speak of once the sun has gone for good.
  radius: F32 = if hand.grip == :focus { 3.4 } else { 2.6 }
  markers.push(Marker { style: :ring, at: camp.focus(), radius, opacity: 1.0 - scene.overcast })
  if grip is :strewing | :raking {
    markers.push(Marker { style: :dashes, at: hand.at, radius: F32(straw.reach) + 0.5 })
  }

  markers
}

fn Marker.color_at(self, offset: Vec2, scene: Scene) -> Rgba {
  outside = offset.length() - @radius
  match @style {
    :mitt => mitt(offset, scene)
    :ring => edged(abs(outside) - 0.16, cream, scene)
    :dashes =>
      edged(max(abs(outside) - 0.13, sin(offset.y.atan2(offset.x) * 12.0) * 0.4), cream, scene)
    :knob => coat(
      edged(outside, scene.lit(cream, 0.7), scene),
      scene.lit(red_tape, 0.7),
      scene.inside(outside + 0.4),
    )
  }
}

// An oven mitt, which shows where a hand is.
fn mitt(offset: Vec2, scene: Scene) -> Rgba {
  palm = stroke(offset, vec2(0.0, -0.8), vec2(-1.8, -3.8), 2.0)
  thumb = stroke(offset, vec2(-2.0, -2.6), vec2(-3.3, -0.4), 0.95)
  cuff = stroke(offset, vec2(-4.2, -4.4), vec2(-1.2, -6.2), 0.95)
  quilting = 1.0 - max(sin(offset.x * 4.0), sin(offset.y * 4.0)).powi(8) * 0.25
  paint = edged(min(min(palm, thumb), cuff), red_tape * quilting, scene)
  coat(paint, cream * 0.85, scene.inside(cuff))
}

// A dark edge lets a pale mark show against the beam.
fn edged(distance: F32, color: Rgb, scene: Scene) -> Rgba {
  coat(coat(transparent, ink, scene.inside(distance - 0.2) * 0.6), color, scene.inside(distance))
}
