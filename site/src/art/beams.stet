// Draws the very rays that the rules follow, each as far as the place where it lands.
import gpu
import graphics { RenderPass }
import shading { Quad, Rgba, Vec2, exp, fract, random, rgb, saturate, smoothstep }
import ../rules/camp { Camp }
import ./scene { Scene }

const gold = rgb(1.0, 0.66, 0.22)

// Light from the sky is only drawn for the last of its way.
const arriving_at_dish: F32 = 62.0
const arriving_at_board: F32 = 11.0

// A beam brightens from `first` to `last` along its way. `phase` staggers the motes that ride it.
data Beam { from: Vec2, to: Vec2, first: F32, last: F32, phase: F32 }

data Landing { at: Vec2, brightness: F32 }

pub fn draw(edit pass: RenderPass, camp: Camp, scene: Scene) {
  if scene.sunshine == 0.0 { return }

  pass.draw_quads(
    gpu.Buffer.of(beams_of(camp, scene)),
    :add,
    beam => Quad.stroke(beam.from, beam.to, 1.2),
    (pixel, beam) => beam.color_at(pixel.position_2d(), scene),
  )

  landings =
    camp.dish_rays.map(ray => Landing { at: ray.end(camp.hearth.heat), brightness: scene.sunshine })
  pass.draw_quads(
    gpu.Buffer.of(landings),
    :add,
    landing => Quad.square(landing.at, 3.0),
    (pixel, landing) => {
      gold.with_alpha(
        exp((pixel.position_2d() - landing.at).length() * -3.6) * landing.brightness * 0.7
      )
    },
  )
}

fn beams_of(camp: Camp, scene: Scene) -> List<Beam> {
  var beams = List<Beam>()
  for number, ray in camp.dish_rays {
    sunward = ray.from + scene.toward_sun * arriving_at_dish
    end = ray.end(camp.hearth.heat)
    beams.push(Beam { from: sunward, to: ray.from, first: 0.0, last: 0.75, phase: random(number) })
    beams.push(Beam { from: ray.from, to: end, first: 0.9, last: 0.6, phase: random(number + 99) })
  }

  for number, ray in camp.sky_rays {
    if camp.hearth.heat.first_absorber(ray.path) is none { continue }
    end = ray.end(camp.hearth.heat)
    sunward = end + scene.toward_sun * arriving_at_board
    beams.push(Beam { from: sunward, to: end, first: 0.0, last: 0.3, phase: random(number) })
  }

  beams
}

// A thin line in a soft band, so that single rays show where they're apart and merge where they
// meet.
fn Beam.color_at(self, at: Vec2, scene: Scene) -> Rgba {
  (heading, length) = ((@to - @from).normalize_or_zero(), max((@to - @from).length(), 0.01))
  (along, aside) = ((at - @from).dot(heading), (at - @from).cross(heading).abs())
  width = max(0.16, scene.pixel)
  line = smoothstep(width, 0.0, aside) * 0.16 / width
  mote = smoothstep(0.94, 1.0, fract(along / 70.0 - scene.time * 0.4 + @phase))
  amount = smoothstep(1.2, 0.0, aside) * 0.1 + line * (0.13 + mote * 0.9)
  fade = @first + (@last - @first) * saturate(along / length)
  gold.with_alpha(amount * fade * scene.sunshine * scene.inside(max(-along, along - length)))
}
