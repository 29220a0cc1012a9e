// Brushes that the shaders share. A distance is to an outline, and is below zero inside it.
import shading { Rgb, Rgba, Vec2, noise, saturate, vec2 }

// Lays a color over what's been painted so far, which is premultiplied by its alpha.
pub fn coat(under: Rgba, color: Rgb, cover: F32) -> Rgba { under.mix(color.opaque(), cover) }

// The distance to a line with round ends.
pub fn stroke(at: Vec2, from: Vec2, to: Vec2, radius: F32) -> F32 {
  along = saturate((at - from).dot(to - from) / max((to - from).length_squared(), 0.0001))
  (at - from.mix(to, along)).length() - radius
}

pub fn oval(at: Vec2, center: Vec2, radii: Vec2) -> F32 {
  (((at - center) / radii).length() - 1.0) * min(radii.x, radii.y)
}

// Noise at three scales. Each is turned against the last, which hides the grid that it's made on.
pub fn rough(at: Vec2) -> F32 {
  noise(at) * 0.57
    + noise(at.rotate(vec2(1.7, 1.2)) + 7.0) * 0.29
    + noise(at.rotate(vec2(1.9, -4.1)) + 3.0) * 0.14
}

// Noise along a line.
pub fn wobble(x: F32) -> F32 { noise(vec2(x, 0.5)) }
