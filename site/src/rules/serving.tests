fn verdict_of(raw_percent: Int, burnt_percent: Int, celsius: Int) -> Verdict {
  Serving { kind: :potato, raw_percent, burnt_percent, celsius }.verdict()
}

expect verdict_of(3, 6, 55) == :perfect
expect verdict_of(0, 0, 54) == :cold
expect verdict_of(0, 7, 90) == :burnt
expect verdict_of(4, 0, 90) == :underdone
expect verdict_of(61, 0, 90) == :raw
expect verdict_of(4, 7, 90) == :charred_and_raw
