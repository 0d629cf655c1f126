// Rows such as "14 risers @ 178.6 = 2500 mm", whose size is their total divided and rounded.
import ./layout { Part, keeps_limit }
import ./number { Precision }
import ./tape { Length, millimetre }

spec fn ten_to_the(power: Int) -> Int {
  claim result >= 1

  if power <= 0 { 1 } else { 10 * ten_to_the(power - 1) }
}

// Whether `size` is `total / count` rounded to its last digit, with a tie going either way, and is
// within 0.5 mm of that.
pub fn is_rounded_size(size: Length, precision: Precision, count: Int, total: Length) -> Bool {
  claim result
    == (count >= 2
      and 2 * (count * size - total).abs() * ten_to_the(precision.decimals)
        <= count * precision.unit.nanometres
      and count * (size - 500_000) <= total <= count * (size + 500_000))

  // The last digit may be finer than a nanometre, so it's multiplied by the count first.
  var last_digits = i128(count) * precision.unit.nanometres
  for done in 0..precision.decimals {
    invariant if count >= 0 {
      0 <= count * precision.unit.nanometres - last_digits * ten_to_the(done) < ten_to_the(done)
    }

    last_digits /= 10
  }

  error = (i128(count) * size - total).abs()
  count >= 2 and 2 * error <= min(last_digits, i128(count) * millimetre)
}

// A part of such a row has two lengths, the printed one and the exact one. Returns it with the
// stricter of them if it's a limit, and with the longer if it's plain, so that it can't vanish.
pub fn strictest(printed: Part, count: Int, total: Length) -> Part {
  require count > 0
  claim result.rounding == printed.rounding
  claim every converted: Int {
    keeps_limit(converted, result.length, printed.rounding)
      == (keeps_limit(converted, printed.length, printed.rounding)
        and keeps_limit(converted * count, total, printed.rounding))
  }

  length = if printed.rounding is :down {
    min(printed.length, total / count)
  } else {
    max(printed.length, total.ceil_div(count))
  }

  Part { ..printed, length }
}

const tenth = millimetre / 10

// The position to print after `done` of such a row's parts. Only the last one is unrounded.
pub fn shown_position(done: Int, count: Int, total: Length) -> Int {
  require 0 < done <= count
  claim if done == count {
    result == total
  } else {
    result % 100_000 == 0 and -50_000 * count < result * count - done * total <= 50_000 * count
  }

  if done == count { return total }
  tenth * (total.mul_div(done, count * tenth, :half_up) else panic("it's less than the total"))
}
