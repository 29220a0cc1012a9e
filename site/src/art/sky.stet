// The sky, the sun and the clouds, which are placed to hide the sun just when the rules say so.
import shading { Rgb, Vec2, exp, fract, noise, rgb, saturate, smoothstep, srgb, vec2 }
import ../rules/weather { Weather, front_seconds }
import ./paint { rough }
import ./scene { Scene, horizon_y, sun_place }

const zenith = srgb(0x2468c4)
const haze = srgb(0xb4dcf0)
const late_haze = srgb(0xf6dcaa)
const dusk_zenith = srgb(0x2c2a5c)
const dusk_haze = srgb(0xff9a48)

// Clouds come from the right, at these many units a second.
const front_speed: F32 = 2.0
const passing_speed: F32 = 3.2

const most_passing = 4
const layer_count = 6

// `front` is the leading edge of the clouds that stay, and `passing` is the middles of the others.
pub data Clouds { front: Vec2, passing: [Vec2; 4] }

pub fn Clouds.new(forecast: Weather, seconds: F32) -> Clouds {
  var passing = [vec2(9999.0, 0.0); most_passing]
  for number in 0..min(forecast.passing.size, most_passing) {
    passing[number] = drifting(forecast, forecast.passing[number], seconds, passing_speed)
  }

  halfway = forecast.clouds_arrive - front_seconds / 2.0
  Clouds { front: drifting(forecast, halfway, seconds, front_speed), passing }
}

// Where a cloud is now, if it's to be in front of the sun at a given moment.
fn drifting(forecast: Weather, moment: F32, seconds: F32, speed: F32) -> Vec2 {
  sun_place(forecast.sun_at(moment).toward) + vec2((moment - seconds) * speed, 0.0)
}

// The sky without its clouds. The lake and the far hills take their color from this too.
pub fn open_sky(at: Vec2, scene: Scene) -> Rgb {
  height = saturate((horizon_y - at.y) / 75.0)
  from_sun = (at - scene.sun_at).length()
  day = haze.mix(late_haze, scene.overcast * 0.8).mix(zenith, height.pow(0.62))
  low_glow = dusk_haze.mix(rgb(0.62, 0.16, 0.22), smoothstep(10.0, 190.0, from_sun))
  evening = low_glow.mix(dusk_zenith, smoothstep(0.08, 0.7, height))
  day.mix(evening, scene.dusk) + scene.sunlight * rgb(0.6, 0.8, 0.5) * exp(from_sun * -0.05)
}

pub fn color_at(at: Vec2, scene: Scene, clouds: Clouds) -> Rgb {
  from_sun = (at - scene.sun_at).length()
  sun_color = rgb(3.6, 3.0, 1.7).mix(rgb(5.0, 1.9, 0.5), scene.dusk)
  sun = sun_color * (smoothstep(4.6, 4.1, from_sun) + exp(from_sun * -0.3) * 0.4)
  var sky = with_wisps(open_sky(at, scene), at, scene) + sun * max(scene.sunshine, scene.dusk)

  for layer in 0..layer_count { sky = with_bank(sky, at, scene, clouds.front, F32(layer)) }
  for center in clouds.passing { sky = with_puff(sky, at, scene, center) }
  sky
}

// High streaks, too thin to dim the sun.
fn with_wisps(sky: Rgb, at: Vec2, scene: Scene) -> Rgb {
  slanted = vec2(at.x * 0.016 + scene.seconds * 0.006, at.y * 0.13 + at.x * 0.014)
  streak = smoothstep(0.52, 0.9, rough(slanted))
  sky.mix(rgb(0.95, 0.95, 1.0).mix(rgb(1.2, 0.5, 0.25), scene.dusk), streak * 0.42)
}

// The front is a stack of banks, each nearer, higher and faster than the last. The lowest stops
// short of the horizon, and leaves a gap there for the sunset.
fn with_bank(sky: Rgb, at: Vec2, scene: Scene, front: Vec2, layer: F32) -> Rgb {
  (base_y, scale) = (4.0 - layer * (6.5 + layer * 1.5), 0.7 + layer * 0.22)
  nose_x = front.x - 9.0 + (base_y - front.y - 8.0).abs() * 0.8
  (behind_nose, above_base) = ((at.x - nose_x) * 0.45, base_y - at.y)
  if min(behind_nose, above_base) < -7.0 * scale { return sky }

  drift = vec2(scene.seconds * (1.1 + layer * 0.3) + layer * 57.0, 0.0)
  rounded = 12.0 - vec2(max(12.0 - behind_nose, 0.0), max(12.0 - above_base, 0.0)).length()
  depth = rounded / scale + billows((at + drift) / scale)
  gloom = smoothstep(0.0, 26.0, behind_nose) * (0.7 + layer * 0.06)
  sky.mix(cloud_color(at, scene, depth, gloom), smoothstep(0.0, 0.5, depth))
}

// A fair-weather cloud, heaped above and flat below.
fn with_puff(sky: Rgb, at: Vec2, scene: Scene, center: Vec2) -> Rgb {
  offset = at - center
  squashed = (offset - vec2(0.0, 3.0)) / vec2(23.0, if offset.y > 3.0 { 6.0 } else { 14.0 })
  if squashed.length() > 1.7 { return sky }

  depth = (1.0 - squashed.length()) * 12.0 + billows(offset * 1.3 + center.y * 9.0) * 0.8
  shade = smoothstep(-8.0, 9.0, offset.y + billows(offset * 1.1 + 31.0))
  sky.mix(cloud_color(at, scene, shade * 7.0, 0.0), smoothstep(0.0, 0.5, depth))
}

// Round heaps of two sizes, which push an outline in and out by a few units.
fn billows(at: Vec2) -> F32 {
  heaps((at * vec2(0.045, 0.075)).rotate(vec2(0.9, 0.43))) * 7.0
    + heaps((at * vec2(0.15, 0.2)).rotate(vec2(0.8, -0.6))) * 2.4
    + noise(at * 0.6) * 0.5
    - 6.8
}

// Domes of height 1.0, scattered about one unit apart.
fn heaps(at: Vec2) -> F32 {
  var nearest: F32 = 1.0
  for corner in [vec2(0.0, 0.0), vec2(1.0, 0.0), vec2(0.0, 1.0), vec2(1.0, 1.0)] {
    node = at.map(F32.floor) + corner
    chance = fract(node.dot(vec2(12.99, 78.23)).sin() * 437.585)
    center = node + (vec2(chance, fract(chance * 17.0)) - 0.5) * 0.4
    nearest = min(nearest, (at - center).length_squared() * 1.8)
  }

  1.0 - nearest
}

// A cloud is bright at its edge and gray in its depths. `gloom` darkens it, far behind the front.
fn cloud_color(at: Vec2, scene: Scene, depth: F32, gloom: F32) -> Rgb {
  from_sun = (at - scene.sun_at).length()
  edge = exp(max(depth, 0.0) * -0.24)
  day_shade = rgb(0.42, 0.5, 0.68).mix(rgb(0.1, 0.13, 0.21), gloom)
  day_edge = rgb(1.0, 0.98, 0.95).mix(rgb(0.26, 0.3, 0.4), gloom)
  dusk_edge = rgb(0.17, 0.07, 0.2).mix(rgb(1.5, 0.42, 0.16), exp(from_sun * -0.013))
  silver = rgb(1.0, 0.8, 0.5) * (exp(from_sun * -0.08) * (0.25 + edge * 0.8))
  day_shade.mix(day_edge, edge).mix(rgb(0.05, 0.035, 0.11).mix(dusk_edge, edge), scene.dusk)
    + silver
}
