// The old satellite dish, lined with foil. It turns on its post, and bends.
import shading { Vec2, clamp, direction, sqrt, vec2 }

// The dish stands to the left of the board, in the board's units.
pub const hub = vec2(-27.0, 17.0)
pub const half_length: F32 = 35.0

// It can't be bent or turned so far that one part of it would get in the light of another.
const nearest_focus: F32 = 48.0
const farthest_focus: F32 = 400.0
const highest_aim: F32 = -0.45
const lowest_aim: F32 = 0.85

// The dish is an offset piece of a parabola, as a real one is. `facing` is the way that its middle
// looks, `bend` is how sharply it curves there, and `lean` is how far to one side the parabola's
// axis points.
pub data Dish { facing: Vec2, bend: F32, lean: F32 }

// The shape that brings the sun to a point, or as near to it as the dish can manage.
pub fn Dish.focused_on(target: Vec2, toward_sun: Vec2) -> Dish {
  offset = target - hub
  aim = direction(clamp(offset.y.atan2(offset.x), highest_aim, lowest_aim))
  distance = clamp(offset.length(), nearest_focus, farthest_focus)
  facing = (aim + toward_sun).normalize_or_zero()
  squareness = facing.dot(toward_sun)
  Dish {
    facing,
    bend: squareness / (4.0 * distance),
    lean: facing.perpendicular().dot(toward_sun) / squareness,
  }
}

// Where the light is tightest now. It wanders as the sun moves, unless the dish follows.
pub fn Dish.focus(self, toward_sun: Vec2) -> Vec2 {
  hub + mirrored(toward_sun, @facing) * (@facing.dot(toward_sun) / (4.0 * @bend))
}

// The dish after its rims have been pulled forward this far, or pushed back if it's below zero.
pub fn Dish.with_rims_pulled(self, pull: F32, toward_sun: Vec2) -> Dish {
  bend = max(@bend + pull / (half_length * half_length), 0.0001)
  Dish.focused_on(Dish { ..self, bend }.focus(toward_sun), toward_sun)
}

// How far the foil stands forward of the hub, at a distance along the dish from its middle.
pub fn Dish.depth_at(self, along: F32) -> F32 {
  skew = @bend * @lean * along
  2.0 * @bend * along * along / (1.0 + 2.0 * skew + sqrt(max(1.0 + 4.0 * skew, 0.0)))
}

pub fn Dish.point_at(self, along: F32) -> Vec2 {
  hub + @facing.perpendicular() * along + @facing * @depth_at(along)
}

// The way that the foil looks there. Its length is how much foil there is for each unit along.
pub fn Dish.normal_at(self, along: F32) -> Vec2 {
  off_axis = along - @lean * @depth_at(along)
  slope = 2.0 * @bend * off_axis / (1.0 + 2.0 * @bend * @lean * off_axis)
  @facing - @facing.perpendicular() * slope
}

pub fn Dish.rims(self) -> [Vec2; 2] { [@point_at(-half_length), @point_at(half_length)] }

// The way that sunlight leaves a mirror.
pub fn mirrored(toward_sun: Vec2, normal: Vec2) -> Vec2 {
  normal * (2.0 * normal.dot(toward_sun) / normal.length_squared()) - toward_sun
}
