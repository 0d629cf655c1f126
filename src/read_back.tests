// Reads the printed text back, and works out the marks that it should have. Nothing here uses the
// program's own arithmetic. Lengths are in 640ths of a millimetre.
//
// A `side` is 1 for a minimum, -1 for a maximum and 0 for a plain length.
import ./tape { Tape }

pub const per_millimetre = 640
pub const per_inch = 16_256
pub const per_tenth = 64

// Reads the feet, inches and fraction at the end of a text.
pub fn read_inches(text: Str) -> Int {
  var total = 0, has_inches = false
  for word in text.trim().trim_suffix("\"").words().list().reversed() {
    if word.strip_suffix("'") is some(feet) {
      total += feet.parse_int() * 12 * per_inch
    } else if word.cut('/') is (numerator, some(denominator)) {
      total += numerator.parse_int() * per_inch / denominator.parse_int()
    } else {
      if has_inches { break }
      total += (word.to_int() else break) * per_inch
      has_inches = true
    }
  }

  total
}

// The converted figures of a line, each of which comes before a bracket.
pub fn figures_in(line: Str) -> List<Int> {
  spaced = line.replace("]-", "] - ").replace("(", "( ")  // Neither is part of the next figure.
  parts = spaced.split('[').list()
  var found = List<Int>()
  for part in parts[..parts.size - 1] { found.push(read_inches(part)) }
  found
}

// Checks that a chain's line and its table add up, and returns the sizes and the marks.
pub fn read_chain(text: Str, count: Int) -> (List<Int>, List<Int>) {
  lines = text.lines()
  expect lines.size == count + 3
  in_line = figures_in(lines[0])
  var marks = List<Int>()
  for at in 0..count {
    marks.push(in_line[..at + 1].sum())
    (size, rest) = lines[at + 2].cut('[')
    expect read_inches(size.split_text("  ").filter(cell => not cell.is_blank()).last() else "")
      == in_line[at]
    expect figures_in(rest else "") == [marks[at]]
  }

  expect in_line[count..] == [marks[count - 1]]
  expect figures_in(lines[count + 2]) == [marks[count - 1]]
  (copy in_line[..count], marks)
}

// Checks that the sizes in a chain's table add up to each mark and to the total, and returns them.
pub fn read_table(text: Str) -> List<Int> {
  lines = text.lines()
  expect lines.size > 3
  var sizes = List<Int>()
  for row in lines[2..lines.size - 1] {
    (_, some(cells)) = row.trim().cut_text("  ") else panic("a row has cells")
    [size, mark] = figures_in(cells) else panic("a row has a size and a mark")
    sizes.push(size)
    expect mark == sizes.sum()
  }

  expect figures_in(lines[lines.size - 1]) == [sizes.sum()]
  sizes
}

// The steps of a tape and of each finer one.
pub fn steps_from(tape: Tape) -> List<Int> {
  [1, 2, 4, 8, 16, 32, 64].filter(marks => marks >= tape.fraction).map(marks => per_inch / marks)
}

// The nearest mark to a length on one side of it, or on either if `side` is 0.
pub fn mark_for(tenths: Int, side: Int, step: Int) -> Int {
  length = tenths * per_tenth
  past = length % step
  goes_up = if side == 0 { 2 * past >= step } else { side > 0 and past > 0 }
  length - past + (if goes_up { step } else { 0 })
}

pub fn sixteenth(millimetres: Int, side: Int) -> Int {
  mark_for(10 * millimetres, side, per_inch / 16)
}
