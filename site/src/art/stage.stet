// Everything in the picture that the rules know nothing about, and that has to be remembered from
// one frame to the next.
import shading { mix }
import ../rules/camp { Camp }

// `effort` is how far the camper has reached for the dish's handle, from 0.0 to 1.0.
pub type Stage { pub readonly time: F32 = 0.0, pub readonly effort: F32 = 0.0 }

pub fn Stage.new() -> Stage { Stage {} }

pub fn Stage.advance(edit self, camp: Camp, seconds: F32) {
  @time += seconds
  @effort = mix(@effort, if camp.is_turning_dish() { 1.0 } else { 0.0 }, min(seconds * 4.0, 1.0))
}
