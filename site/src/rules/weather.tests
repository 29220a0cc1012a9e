test "the sun is hidden by a passing cloud for a while, and by the front for good" {
  weather = Weather { clouds_arrive: 120.0, passing: [50.0] }
  moments: List<F32> = [0.0, 42.0, 50.0, 58.0, 112.0, 116.0, 120.0, 199.0]
  expect moments.map(moment => weather.sun_at(moment).strength)
    == [1.0, 1.0, 0.0, 1.0, 1.0, 0.5, 0.0, 0.0]
}

test "the sun sinks to the horizon on the right" {
  weather = Weather { clouds_arrive: 120.0 }
  expect weather.sun_at(0.0).toward.y < weather.sun_at(100.0).toward.y < 0.0
  expect weather.sun_at(200.0).toward.x == 1.0
}

expect clock_text(0.0) == "2:00 pm"
expect clock_text(124.0) == "5:06 pm"
expect clock_text(200.0) == "7:00 pm"

test "each minute begins on its own tick, and not on the next" {
  for tick in 0..=6000 {
    expect clock_text(F32(tick) / 30.0) == "{2 + tick / 1200}:{(tick / 20 % 60).zero_pad(2)} pm"
  }
}
