// The mountains, the lake and the meadow, and the ground that's cut away in front of them.
import shading {
  Rgb, Vec2, abs, exp, floor, fract, mix, noise, saturate, sin, smoothstep, srgb, vec2,
}
import ./paint { rough, wobble }
import ./scene { Scene, ground_y, horizon_y }
import ./sky { Clouds, open_sky }

const rock = srgb(0x5a6c92)
const snow = srgb(0xf2f4fa) * 1.3
const hillside = srgb(0x35607a)
const pines = srgb(0x17403f)
const deep_water = srgb(0x0f3d52)
const far_grass = srgb(0x4c7a3c)
const near_grass = srgb(0x27502e)
const sand = srgb(0x8c7350)
const topsoil = srgb(0x4a3324)
const subsoil = srgb(0x251a16)
const pebble = srgb(0x5c4a3e)

// Everything that's behind the camp.
pub fn color_at(at: Vec2, scene: Scene, clouds: Clouds) -> Rgb {
  if at.y >= ground_y { return soil(at, scene) }
  if at.y < horizon_y {
    return with_hills(sky.color_at(at, scene, clouds), at, scene)
  }

  shore = shore_y(at.x) - at.y
  if shore < -1.0 { return meadow(at, scene) }
  lake(at, scene).mix(meadow(at, scene), scene.inside(shore))
}

fn shore_y(x: F32) -> F32 { 35.0 + sin(x * 0.028 + 0.6) * 3.0 + wobble(x * 0.12) * 1.6 }

// The range dips on the right, to let the sun go down.
fn peak_y(x: F32) -> F32 {
  crags = abs(wobble(x * 0.026 + 3.3) - 0.5) * 26.0 + abs(wobble(x * 0.09) - 0.5) * 7.0
  height =
    (27.0 - crags - wobble(x * 0.45) * 1.0) * mix(0.26, 1.0, smoothstep(6.0, 62.0, abs(x - 124.0)))
  horizon_y - height
}

fn with_hills(behind: Rgb, at: Vec2, scene: Scene) -> Rgb {
  if at.y < -4.0 { return behind }

  air = open_sky(vec2(at.x, 16.0), scene) * (1.0 - scene.overcast * 0.45)
  foothill_y =
    horizon_y - 1.5 - rough(vec2(at.x * 0.022, 5.0)) * 10.0 * smoothstep(135.0, 70.0, at.x)
  foothill = scene.lit(hillside, 0.3 + rough(at * vec2(0.3, 0.6)) * 0.5).mix(air, 0.1)
  behind
    .mix(
      mountain(at, scene).mix(air, 0.14 + smoothstep(2.0, 25.0, at.y) * 0.24),
      scene.inside(peak_y(at.x) - at.y),
    )
    .mix(foothill, scene.inside(foothill_y - at.y))
    .mix(scene.lit(pines, 0.5).mix(air, 0.03), scene.inside(treetop_y(at.x) - at.y))
}

// Ridges wander down from the skyline, and the slopes to the right of them face the sun.
fn mountain(at: Vec2, scene: Scene) -> Rgb {
  below_skyline = at.y - peak_y(at.x)
  x = at.x + (rough(at * vec2(0.12, 0.3)) - 0.5) * below_skyline * 2.4
  facing_sun = smoothstep(-0.1, 0.2, peak_y(x + 1.5) - peak_y(x - 1.5))
  snowline = 2.0 + rough(at * vec2(0.5, 0.2)) * 9.0
  scene.lit(rock.mix(snow, smoothstep(0.3, -0.3, at.y - snowline)), facing_sun * 1.1) * 0.85
}

fn treetop_y(x: F32) -> F32 {
  spire = 1.0 - abs(fract(x * 0.7) - 0.5) * 2.0
  horizon_y - 0.8 - wobble(x * 0.07) * 2.4 - spire * (0.8 + wobble(floor(x * 0.7) * 3.7) * 2.0)
}

fn lake(at: Vec2, scene: Scene) -> Rgb {
  out = at.y - horizon_y
  ripple =
    noise(vec2(at.x * 0.14 + scene.time * (0.15 + scene.wind), at.y * 2.6 - scene.time * 0.4))
  mirrored = vec2(at.x + (ripple - 0.5) * (1.0 + out * 0.5), horizon_y - out * 1.5)
  sky_above = open_sky(mirrored - vec2(0.0, 10.0), scene) * (1.0 - scene.overcast * 0.4)
  water = scene.lit(deep_water, 0.6).mix(with_hills(sky_above, mirrored, scene), 0.42)

  // The sun lays a path of glitter toward the viewer.
  sparks = noise(vec2(at.x * 0.6 - scene.time * 0.7, at.y * 4.0 + scene.time))
  path = exp(-((at.x - scene.sun_at.x) / (7.0 + out)).powi(2))
  water + scene.sunlight * (
    smoothstep(0.5, 0.8, ripple * sparks + path * scene.dusk * 0.3)
      * (0.1 + path * (0.8 + scene.dusk * 3.0))
  )
}

fn meadow(at: Vec2, scene: Scene) -> Rgb {
  nearness = saturate((at.y - 34.0) / (ground_y - 34.0))
  patches = rough(vec2(at.x * 0.035, at.y * 0.3))
  gust = noise(vec2(at.x * 0.04 + scene.time * (0.2 + scene.wind * 1.2), at.y * 0.2))
  blades = noise(vec2((at.x + at.y * gust * 0.1) * 2.2, at.y * 0.7))
  grass = far_grass.mix(near_grass, saturate(nearness * 1.2 + (patches - 0.5) * 1.3))
    * (0.84 + blades * nearness * 0.3)

  // The grass is worn away where the cooking is done.
  worn = scene.inside(54.0 + patches * 4.0 + blades * 1.6 - at.y)
  bare = sand * (0.82 + noise(at * vec2(1.2, 3.5)) * 0.3)
  beach = smoothstep(1.2, 0.5, at.y - shore_y(at.x) + blades * 0.4)
  scene.lit(grass.mix(bare, max(worn, beach * 0.8)), 0.55 + gust * 0.45)
}

fn soil(at: Vec2, scene: Scene) -> Rgb {
  depth = at.y - ground_y
  strata = depth + rough(at * vec2(0.04, 0.1)) * 7.0
  earth =
    topsoil.mix(subsoil, smoothstep(3.0, 20.0, strata) * 0.75 + smoothstep(8.8, 9.2, strata) * 0.25)
  stones = smoothstep(0.8, 0.82, noise(at.rotate(vec2(0.3, 0.13)) * vec2(1.0, 1.5)))
  crust = scene.inside(depth - 0.7 - wobble(at.x * 0.8) * 0.7)
  color =
    earth.mix(pebble, stones * 0.4 * smoothstep(20.0, 4.0, depth)) * (0.88 + noise(at * 2.5) * 0.24)
  scene.lit(color.mix(sand * 0.62, crust), 0.5)
}
