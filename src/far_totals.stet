// Notices a row whose total is in another passage. The two can't be rounded together, so the row is
// left with a warning.
import ./phrases { phrase }
import ./rows { Repeat }
import ./shapes { Figure, Measure, figure_at }
import ./sums { find_sums, find_totals }
import ./tape { Length }
import ./tokens { Span, Token, number_at }

// A block is the lines between two blank ones.
pub data Place { block: Int, line: Int }

type StairSide = rise | run

table stair_part(word: Str) -> StairSide? {
  "risers" or "rises"  => :rise
  "treads" or "goings" => :run
  else                 => none
}

table stair_total(word: Str) -> StairSide? {
  "rise"           => :rise
  "run" or "going" => :run
  else             => none
}

// The length at `at`, if it's converted by itself.
fn lone_measure(found: [Figure], at: Int) -> Measure? {
  :lengths([measure]) = (try figure_at(found, at)).shape else return none
  if measure.at == at { measure } else { none }
}

// The rows that have no total in their own passage, each with the length of its parts.
fn loose_rows(tokens: [Token], found: [Figure]) -> List<(Repeat, Length)> {
  find_sums(tokens, found).filter_map(sum => {
    :row(repeat) = sum else return none
    if not repeat.is_joined(tokens) { return none }
    (repeat, (try lone_measure(found, repeat.size)).length)
  })
}

// A plan's totals that have no row or chain in their own passages.
pub type FarTotals {
  lengths: Set<Int> = Set(),
  last_lines: Map<(Int, Int), Int> = Map(),  // by block and length
  stairs: Set<(Int, StairSide)> = Set(),     // by block
}

pub fn FarTotals.new() -> FarTotals { FarTotals {} }

pub fn FarTotals.add(edit self, place: Place, tokens: [Token], found: [Figure]) {
  for total in find_totals(tokens, found, find_sums(tokens, found)) {
    if not total.is_named { continue }
    Measure { at, length } = lone_measure(found, total.at) else continue
    @lengths.add(length)
    @last_lines[(place.block, length)] = place.line
    for word in phrase(tokens, Span.at(at)) {
      if stair_total(word.spelling) is some(side) { @stairs.add((place.block, side)) }
    }
  }
}

// A cut list's line can come to some total by chance, so only a stair's can be anywhere, or wrong.
fn FarTotals.has_total_of(self, place: Place, tokens: [Token], row: Repeat, size: Length) -> Bool {
  count = (number_at(tokens, row.count) else panic("a count is a number")).digits.to_int()
    else return false
  if count < 2 { return false }
  whole = count.checked_mul(size) else return false
  match phrase(tokens, row.span()).filter_map(word => stair_part(word.spelling)).first() {
    some(side) => @lengths.has(whole) or @stairs.has((place.block, side))
    none => @last_lines.get((place.block, whole)) is some(line) and line > place.line
  }
}

// Marks each of a passage's rows that has such a total as unreadable.
pub fn FarTotals.leave_rows(self, place: Place, tokens: [Token], edit found: [Figure]) {
  if @lengths.is_empty() { return }
  for (row, size) in loose_rows(tokens, found) {
    if not @has_total_of(place, tokens, row, size) { continue }
    index = found.partition_point(earlier => earlier.span.end <= row.size)
    found[index].shape = :unreadable(:far_total)
  }
}
