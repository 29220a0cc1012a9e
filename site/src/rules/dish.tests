fn sun_from(elevation: u8) -> Vec2 { direction(F32(elevation) / -255.0 * 0.92) }

// The farthest that any ray passes from a point.
fn blur_at(dish: Dish, toward_sun: Vec2, point: Vec2) -> F32 {
  var widest: F32 = 0.0
  for step in -10..=10 {
    along = F32(step) / 10.0 * half_length
    ray = mirrored(toward_sun, dish.normal_at(along))
    widest = max(widest, ray.cross(point - dish.point_at(along)).abs())
  }

  widest
}

test "every ray passes through the point that the dish is focused on" (x: u8, y: u8, sun: u8) {
  target = vec2(20.0 + F32(x) * 0.45, F32(y) * 0.235)
  dish = Dish.focused_on(target, sun_from(sun))
  expect blur_at(dish, sun_from(sun), target) < 0.6
  expect (dish.focus(sun_from(sun)) - target).length() < 0.8
}

test "as the sun sinks, the light climbs away from a dish that's left alone" {
  dish = Dish.focused_on(vec2(60.0, 50.0), sun_from(255))
  expect dish.focus(sun_from(215)).y < 40.0
}

test "pulling the rims brings the focus nearer along the same line, and pushing sends it off" {
  (target, sun) = (vec2(60.0, 50.0), sun_from(200))
  dish = Dish.focused_on(target, sun)
  nearer = dish.with_rims_pulled(1.0, sun).focus(sun) - hub
  expect 60.0 < nearer.length() < 75.0 and nearer.cross(target - hub).abs() < 0.1
  expect (dish.with_rims_pulled(-99.0, sun).focus(sun) - hub).length() > 399.0
}

// The light relies on this, since it follows a ray through only one reflection.
test "however it's aimed, the dish never shades itself or catches its own light" (
  x: i8,
  y: i8,
  sun_then: u8,
  sun_now: u8,
) {
  dish = Dish.focused_on(hub + vec2(F32(x), F32(y)), sun_from(sun_then))
  sun = sun_from(min(sun_then, sun_now))
  [top, bottom] = dish.rims()
  for step in -9..=9 {
    along = F32(step) / 10.0 * half_length
    point = dish.point_at(along)
    for way in [sun, mirrored(sun, dish.normal_at(along))] {
      expect (top - point).cross(way) > 0.0 and way.cross(bottom - point) > 0.0
    }
  }
}
