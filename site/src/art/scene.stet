// The light and the view at one moment. Every shader is given this, so that all the parts of the
// picture look like one place. The picture uses the board's units, with y running down.
import shading { Camera2d, Rgb, Vec2, rgb, smoothstep, sqrt, vec2 }
import ../rules/board { rows }
import ../rules/dish { hub }
import ../rules/weather { Weather }

pub const ground_y = F32(rows)
pub const horizon_y: F32 = 25.0

// Whatever the window's shape, it shows at least this much.
const stage = Camera2d { top_left: vec2(-68.0, -42.0), size: vec2(208.0, 126.0) }

// `time` runs on even when the afternoon is paused, and `seconds` is the afternoon's own.
// `pixel` is the size of one in the picture's units. The other numbers run from 0.0 to 1.0.
pub data Scene {
  view: Camera2d,
  pixel: F32,
  time: F32,
  seconds: F32,
  sun_at: Vec2,
  toward_sun: Vec2,
  sunshine: F32,
  overcast: F32,
  dusk: F32,
  wind: F32,
  sunlight: Rgb,
  skylight: Rgb,
}

pub fn Scene.new(forecast: Weather, seconds: F32, time: F32, window: Vec2) -> Scene {
  (view, sun, progress) = (view_for(window), forecast.sun_at(seconds), weather.progress(seconds))
  overcast = smoothstep(-16.0, 14.0, seconds - forecast.clouds_arrive)
  dusk = smoothstep(0.68, 1.0, progress)
  noon_to_gold = rgb(0.62, 0.55, 0.42).mix(rgb(0.8, 0.52, 0.24), smoothstep(0.1, 0.7, progress))

  // At the very end the sun slips under the clouds. It's lovely, but too weak to cook with.
  afterglow = rgb(0.55, 0.2, 0.06) * smoothstep(0.86, 0.96, progress)
  Scene {
    view,
    pixel: view.size.y / window.y,
    time,
    seconds,
    sun_at: sun_place(sun.toward),
    toward_sun: sun.toward,
    sunshine: sun.strength,
    overcast,
    dusk,
    wind: F32(forecast.wind) / 100.0,
    sunlight: noon_to_gold * sun.strength + afterglow,
    skylight: rgb(0.5, 0.56, 0.66)
      .mix(rgb(0.52, 0.58, 0.7), overcast)
      .mix(rgb(0.2, 0.18, 0.36), dusk),
  }
}

// A tall window gets mostly more sky, and a wide one gets more of the shore on both sides.
pub fn view_for(window: Vec2) -> Camera2d {
  size = window * max(stage.size.x / window.x, stage.size.y / window.y)
  Camera2d { top_left: stage.top_left - (size - stage.size) * vec2(0.5, 0.55), size }
}

// The sun is drawn on a flat arc, in the very direction that the dish sees it.
pub fn sun_place(toward: Vec2) -> Vec2 {
  hub + toward / sqrt((toward.x / 152.0).powi(2) + (toward.y / 48.0).powi(2))
}

// How a color looks when this share of the sun reaches it.
pub fn Scene.lit(self, color: Rgb, exposure: F32) -> Rgb {
  color * (@skylight + @sunlight * exposure)
}

// How much of a pixel is inside an outline, given its distance from it.
pub fn Scene.inside(self, distance: F32) -> F32 {
  smoothstep(@pixel * 0.7, @pixel * -0.7, distance)
}
