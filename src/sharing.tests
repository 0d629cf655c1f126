import ./tape { millimetre }

fn part(millimetres: u16, rounding: Rounding = :nearest) -> Part {
  Part { length: Int(millimetres) * millimetre, rounding }
}

// It's really 5 1/2", which is 139.7 mm or 88 sixteenths.
fn board(millimetres: u16) -> Part { Part { ..part(millimetres), stock: 11 * inch / 2 } }

fn try_fit(parts: [Part], rounding: Rounding = :nearest, tape: Tape = Tape {}) -> Fitted? {
  fit(parts, parts.sum(each_part => each_part.length), rounding, tape)
}

fn fitted(parts: [Part], rounding: Rounding = :nearest, tape: Tape = Tape {}) -> Fitted {
  try_fit(parts, rounding, tape) else panic("the stock fits")
}

fn sizes(parts: [Part], rounding: Rounding = :nearest) -> List<Int> {
  fitted(parts, rounding).layout.sizes
}

test "the plain parts get equal shares, whatever their lengths" {
  // Each gains 4.625 mm, which is half of what the boards lose, less what the limit takes.
  expect sizes([board(145), part(5), board(145), part(100), part(5, :up)]) == [88, 6, 88, 66, 4]
}

test "with no plain part, minimums grow or maximums shrink" {
  expect sizes([board(145), part(5, :up), part(100, :down)]) == [88, 7, 62]
  expect sizes([board(135), part(5, :up), part(100, :down)]) == [88, 4, 59]
}

test "a total's limit is rounded before the sharing" {
  parts = [part(5), board(140), part(5)]
  expect sizes(parts) == [3, 88, 3]
  expect sizes(parts, :up) == [4, 88, 3]  // The first mark is halfway, at 3.5.
}

test "the total misses only if no part can share" {
  expect fitted([board(145), board(145)]).excess == -7
  expect fitted([board(145), part(100, :down)]).excess == -4
  expect fitted([board(135), part(5, :up)]).excess == 4
  expect fitted([board(145), part(5, :up)]).excess == 0
  expect fitted([board(140), board(140)]).excess == 0
}

test "a share of over an eighth of an inch changes the spacing" {
  (sign, beyond) = (each(1, -1), each(0, 1))
  stock = Part { ..board(140), length: 11 * inch / 2 + sign * (inch / 4 + beyond) }
  expect fitted([part(50), stock, part(50)]).changes_spacing == (beyond > 0)
  expect not fitted([stock, stock]).changes_spacing
}

test "a finer tape is used for a stock size, a part or a total's limit" {
  expect fitted([board(140), part(100)], tape: Tape { fraction: 1 }).tape.fraction == 2
  expect fitted([board(139), part(2), board(139)]).tape.fraction == 32
  expect fitted([board(140), part(5, :up)], :down).tape.fraction == 64
}

test "stock that no tape has room for is refused" {
  expect try_fit([board(135), part(5), board(135)]) is none
  expect try_fit([board(135), board(135)], :down) is none
  expect try_fit([board(145), board(145)], :up) is none
}

test "a part of no length can stay at nothing, but can't go below it" {
  expect sizes([board(140), part(0)]) == [88, 0]
  expect try_fit([part(0), board(135)]) is none
}
