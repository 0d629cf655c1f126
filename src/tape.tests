fn shown(millimetres: u16, rounding: Rounding, tape: Tape = Tape {}) -> Text {
  tape.show(tape.round(Int(millimetres) * millimetre, rounding))
}

test "lengths are written in feet, inches and lowest terms" {
  expect shown(0, :nearest) == `0"`
  expect shown(5, :nearest) == `3/16"`
  expect shown(140, :nearest) == `5 1/2"`
  expect shown(305, :nearest) == `1' 0"`
  expect shown(2400, :nearest) == `7' 10 1/2"`
  expect shown(2445, :nearest) == `8' 0 1/4"`
  expect shown(2400, :nearest, Tape { shows_feet: false }) == `94 1/2"`
}

test "each rounding picks its own mark" {
  expect shown(100, :nearest) == `3 15/16"`
  expect shown(100, :up) == `3 15/16"`
  expect shown(100, :down) == `3 7/8"`
  expect shown(100, :up, Tape { fraction: 4 }) == `4"`
}

test "a length that's on a mark stays there" {
  expect shown(254, each(Rounding.all), Tape { fraction: each(1, 16, 64) }) == `10"`
}

test "a tie goes up" { expect Tape {}.round(inch / 32, :nearest) == 1 }

test "what's written reads back as the same length" (tape: Tape, steps: u32) {
  var total = 0
  for word in tape.show(steps).trim_suffix("\"").words() {
    total += if word.strip_suffix("'") is some(feet) {
      feet.parse_int() * 12 * inch
    } else if word.cut('/') is (numerator, some(denominator)) {
      numerator.parse_int() * inch / denominator.parse_int()
    } else {
      word.parse_int() * inch
    }
  }

  expect total == steps * tape.step()
}
