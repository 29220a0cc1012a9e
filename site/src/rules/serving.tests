fn verdict_of(
  raw_percent: Int,
  burnt_percent: Int,
  celsius: Int,
  is_heart_raw: Bool = true,
) -> Verdict {
  Serving { kind: :potato, raw_percent, burnt_percent, celsius, is_heart_raw }.verdict()
}

expect verdict_of(3, 6, 55) == :perfect
expect verdict_of(0, 0, 54) == :cold
expect verdict_of(0, 7, 90) == :burnt
expect verdict_of(4, 0, 90) == :underdone
expect verdict_of(60, 0, 90) == :underdone
expect verdict_of(61, 0, 90) == :raw
expect verdict_of(4, 7, 90) == :charred_and_raw
expect verdict_of(4, 7, 90, is_heart_raw: false) == :burnt_and_raw

// Burns some of a potato's 135 cells, boils others and leaves the rest cold. It stays in the pack,
// where no heat can spread.
fn potato_with(cooked: Int, burnt: Int) -> Serving {
  var hearth = Hearth.new([:potato])
  for number, part in copy hearth.layout.pieces[0].parts {
    if number < burnt {
      hearth.shine([part.cell], 27_692_308)  // This boils it dry, and takes it to 270 °C.
    } else if number < burnt + cooked {
      hearth.shine([part.cell], 5_000_000)
    }
  }

  for _ in 0..1100 { hearth.simmer() }
  Serving.of(hearth, 0)
}

test "a serving is measured cell by cell" {
  expect potato_with(cooked: 54, burnt: 54) == Serving {
    kind: :potato,
    raw_percent: 20,
    burnt_percent: 40,
    celsius: 152,
    is_heart_raw: false,
    progress_percent: 80,
  }

  expect potato_with(cooked: 0, burnt: 135).burnt_percent == 100
  expect potato_with(cooked: 0, burnt: 0).raw_percent == 100
}

test "one cell past either limit costs the third star" {
  expect potato_with(cooked: 123, burnt: 8).verdict() == :perfect

  // Nine cells are 6.7% of it, and five are 3.7%.
  expect potato_with(cooked: 126, burnt: 9).verdict() == :burnt
  expect potato_with(cooked: 130, burnt: 0).verdict() == :underdone
}

// The heart is the 67th of its cells.
test "a heart that's cooked or burnt isn't raw, though the very next cell is" {
  expect potato_with(cooked: 46, burnt: 20).verdict() == :charred_and_raw
  expect potato_with(cooked: 47, burnt: 20).verdict() == :burnt_and_raw
  expect potato_with(cooked: 0, burnt: 67).verdict() == :burnt_and_raw
}

expect Verdict.all.map(verdict => verdict.stars) == [3, 2, 1, 1, 0, 0, 0]
