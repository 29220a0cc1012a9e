// The sun's path, and the clouds that get in its way. Times are in seconds of play.
import shading { Vec2, direction, saturate, smoothstep }
import ./hearth { ticks_per_second }
import ./material { Percent }

// The afternoon runs from two o'clock until the sun sets at seven.
pub const day_seconds = 200
const first_hour = 14
const seconds_per_hour = 40
pub const day_ticks = day_seconds * ticks_per_second
pub const ticks_per_minute = ticks_per_second * seconds_per_hour / 60

const first_elevation: F32 = 0.92

// The front takes this long to hide the sun, and a passing cloud twice this to go by.
pub const front_seconds: F32 = 8.0
pub const passing_seconds: F32 = 7.0

// The front has hidden the sun by `clouds_arrive`, and stays. `passing` is when each smaller cloud
// is squarely in front of it.
pub data Weather { clouds_arrive: F32, passing: List<F32> = [], wind: Percent = 0 }

// `toward` points at the sun, and `strength` runs from 0.0 to 1.0.
pub data Sun { toward: Vec2, strength: F32 }

pub fn Weather.sun_at(self, seconds: F32) -> Sun {
  var strength = smoothstep(@clouds_arrive, @clouds_arrive - front_seconds, seconds)
  for moment in @passing {
    strength *= smoothstep(passing_seconds * 0.5, passing_seconds, (seconds - moment).abs())
  }

  Sun { toward: direction(-first_elevation * (1.0 - progress(seconds))), strength }
}

// How much of the afternoon has gone, from 0.0 to 1.0.
pub fn progress(seconds: F32) -> F32 { saturate(seconds / F32(day_seconds)) }

// The time on the camper's watch, as in "4:05 pm".
pub fn clock_text(seconds: F32) -> Text {
  // A tick's time in seconds can fall just short of its minute, so this goes by the nearest tick.
  ticks = (seconds * F32(ticks_per_second)).round().to_int_clamped(0, 600 * ticks_per_minute)
  minutes = ticks / ticks_per_minute
  "{first_hour - 12 + minutes / 60}:{(minutes % 60).zero_pad(2)} pm"
}
