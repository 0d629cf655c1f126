import ./tape { millimetre }

fn part(millimetres: u16, rounding: Rounding = :nearest) -> Part {
  Part { length: Int(millimetres) * millimetre, rounding }
}

fn sizes(parts: [Part], rounding: Rounding = :nearest) -> List<Int>? {
  lay_out(parts, parts.sum(each_part => each_part.length), rounding, Tape {})?.sizes
}

test "equal parts differ by a step where that keeps the marks true" {
  // 100 mm is 62.99 sixteenths, and 4 mm is 2.52.
  expect sizes([part(100), part(100)]) == [63, 63]
  expect sizes([part(4), part(4), part(4), part(4)]) == [3, 2, 3, 2]
}

test "a plain part takes up what the limits round" {
  expect sizes([part(5, :up), part(140), part(5, :up)]) == [4, 86, 4]
  expect sizes([part(100, :down), part(100), part(100)]) == [62, 64, 63]
}

test "the total can be a limit" {
  expect sizes([part(100), part(100)], :down) == [63, 62]
  expect sizes([part(5), part(5)], :up) == [3, 4]
}

test "a chain that the tape is too coarse for is refused" {
  expect sizes([part(1), part(1), part(1)]) is none
  expect sizes([part(5, :up), part(5, :up), part(1)]) is none
  expect sizes([part(5, :up), part(5, :up)], :down) is none
}

test "the last mark of a long deck is as true as the first" {
  parts = List.filled_by(2000, at => part(if at % 2 == 0 { 140 } else { 5 }))

  // 145 m is 91,338.6 sixteenths. Rounding each part alone would give 91,000.
  expect sizes(parts)?.sum() == 91_339
}

fn marks(count: u16, size: u16, whole: Length, tape: Tape = Tape {}) -> List<Int> {
  lay_out(List.filled(count, part(size)), whole, :nearest, tape)?.marks else panic("the row fits")
}

test "equal parts that miss their total take their positions from it" {
  // Half of 178.4 m is 56,188.98 sixteenths. 500 parts of 178 mm would be 56,063.
  row = marks(1000, 178, 178_400 * millimetre)
  expect row[499] == 56_189 and row[999] == 112_378
}

test "a position that's no whole nanometre is rounded exactly" {
  // A 128th of 505" is halfway between two 64ths.
  fine = Tape { fraction: 64 }
  expect marks(128, 100, 12_827 * millimetre, fine)[0] == 253
  expect marks(128, 100, 12_827 * millimetre - 1, fine)[0] == 252
}
