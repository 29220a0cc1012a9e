// Everything in the picture that the rules know nothing about, and that has to be remembered from
// one frame to the next.
import shading { mix }
import ../rules/camp { Camp }
import ./vapor { Vapor }

// `effort` is how far the camper has reached for the dish's handle, from 0.0 to 1.0.
// `since_sunset` is in seconds.
pub type Stage {
  pub readonly time: F32 = 0.0,
  pub readonly effort: F32 = 0.0,
  pub readonly since_sunset: F32 = 0.0,
  pub readonly vapor: Vapor = Vapor.new(),
}

pub fn Stage.new() -> Stage { Stage {} }

pub fn Stage.advance(edit self, camp: Camp, seconds: F32) {
  @time += seconds
  if camp.has_sun_set() { @since_sunset += seconds }
  @vapor.advance(camp, @since_sunset, seconds)
  @effort = mix(@effort, if camp.is_turning_dish() { 1.0 } else { 0.0 }, min(seconds * 4.0, 1.0))
}
