// Lengths, and how they're rounded to the marks of an inch tape and written down.

// Lengths are whole nanometres, in which metric figures and the tape's marks are both exact.
pub const inch = 25_400_000
pub const millimetre = 1_000_000

// The upper end, 100,000 km, is only there to keep the arithmetic within an Int.
pub type Length = Int where 0 <= it <= 100_000_000_000_000_000

// How many marks the tape has to the inch.
pub type Fraction = Int
  where it is 1 | 2 | 4 | 8 | 16 | 32 | 64, "has to be 1, 2, 4, 8, 16, 32 or 64"

pub type Rounding = nearest | up | down

pub data Tape { fraction: Fraction = 16, shows_feet: Bool = true }

// The distance between two marks.
pub fn Tape.step(self) -> Int {
  claim result * @fraction == inch
  claim 396_875 <= result <= inch

  inch / @fraction
}

// Returns a length as a number of the tape's steps. A tie goes up.
pub fn Tape.round(self, length: Length, rounding: Rounding) -> Size {
  spec error = result * @step() - length
  claim if rounding is :up { 0 <= error < @step() }
  claim if rounding is :down { -@step() < error <= 0 }
  claim if rounding is :nearest { -@step() < 2 * error <= @step() }

  step = @step()
  match rounding {
    :nearest => (2 * length + step) / (2 * step)
    :up => length.ceil_div(step)
    :down => length / step
  }
}

data Imperial { feet: Int, inches: Int, numerator: Int, denominator: Int }

fn Tape.split(self, steps: Size) -> Imperial {
  // The feet, inches and fraction come to the same length, and the fraction is in lowest terms.
  claim ((result.feet * 12 + result.inches) * result.denominator + result.numerator) * @fraction
    == steps * result.denominator
  claim 0 <= result.numerator < result.denominator <= @fraction
  claim result.numerator == 0 or result.numerator % 2 == 1
  claim if @shows_feet { 0 <= result.inches < 12 } else { result.feet == 0 }

  inches = steps / @fraction
  feet = if @shows_feet { inches / 12 } else { 0 }
  var numerator = steps % @fraction, denominator: Int = @fraction
  while numerator > 0 and numerator % 2 == 0 {
    invariant denominator is 1 | 2 | 4 | 8 | 16 | 32 | 64
    invariant numerator * @fraction == steps % @fraction * denominator

    numerator /= 2
    denominator /= 2
  }

  Imperial { feet, inches: inches - feet * 12, numerator, denominator }
}

// Writes a number of steps as a carpenter would, such as 3/16", 5 1/2" or 8' 0 1/4".
pub fn Tape.show(self, steps: Size) -> Text {
  Imperial { feet, inches, numerator, denominator } = @split(steps)
  var words = List<Text>()
  if feet > 0 { words.push("{feet}'") }
  if feet > 0 or inches > 0 or numerator == 0 { words.push("{inches}") }
  if numerator > 0 { words.push("{numerator}/{denominator}") }
  words.join(" ") + "\""
}

// Whether `tape` is the shop's, or differs only by having more marks.
pub spec fn is_as_fine(tape: Tape, shop: Tape) -> Bool {
  tape.fraction >= shop.fraction and tape.shows_feet == shop.shows_feet
}

// This tape and each finer one, from the coarsest.
pub fn Tape.and_finer(self) -> List<Tape> {
  claim every tape: Tape { result.has(tape) == is_as_fine(tape, self) }
  claim every later in 0..result.size {
    every at in 0..later { result[at].fraction < result[later].fraction }
  }

  fractions.filter(fraction => fraction >= @fraction).map(fraction => Tape { ..self, fraction })
}

const fractions: List<Fraction> = [1, 2, 4, 8, 16, 32, 64]

// Returns this tape, or a finer one if this would round a real length to nothing.
pub fn Tape.fine_enough_for(self, length: Length, rounding: Rounding) -> Tape? {
  claim if result is some(tape) { length == 0 or tape.round(length, rounding) > 0 }

  // It's no finer than it has to be.
  claim if result is some(tape) {
    is_as_fine(tape, self) and every other: Tape {
      if is_as_fine(other, self) and other.fraction < tape.fraction {
        length > 0 and other.round(length, rounding) == 0
      }
    }
  }

  // Only a maximum under 1/64" is refused, or a plain length under half of that.
  claim (result is none) == match rounding {
    :up => false
    :down => 0 < 64 * length < inch
    :nearest => 0 < 128 * length < inch
  }

  @and_finer().first_where(tape => length == 0 or tape.round(length, rounding) > 0)
}

// Returns this tape, or a finer one if this has no mark from `low` to `high`.
pub fn Tape.with_mark_between(self, low: Length, high: Length) -> Tape? {
  claim if result is some(tape) { tape.round(low, :up) <= tape.round(high, :down) }

  // If this tape or a finer one has a mark in the range, the answer is no finer than that one.
  claim if result is some(tape) { is_as_fine(tape, self) }
  claim every other: Tape {
    every mark: Size {
      if is_as_fine(other, self) and low <= mark * other.step() <= high {
        result is some(tape) and tape.fraction <= other.fraction
      }
    }
  }

  @and_finer().first_where(tape => tape.round(low, :up) <= tape.round(high, :down))
}
