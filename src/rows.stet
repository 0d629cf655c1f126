// Finds a row of equal parts with a stated total, such as "13 risers @ 190 mm = 2470 mm".
// It has no plus sign to show that it's a chain, so it has to be told from a cut list's line.
import ./division
import ./lumber { Names, Section }
import ./number { Unit }
import ./phrases { phrase }
import ./quantities { could_be_length, is_short_label }
import ./tokens { Span, Token, has_unit, is_opening_label, number_at, spelling_at }
import ./vocabulary { ends_clause, is_times }

// The tokens of two numbers that may be a count and a length.
pub data Repeat { count: Int, size: Int }

pub fn Repeat.span(self) -> Span {
  Span { first: min(@count, @size), end: max(@count, @size) + 1 }
}

// The tokens of its three numbers.
pub data Row { count: Int, size: Int, total: Int }

pub fn Row.repeat(self) -> Repeat { Repeat { count: @count, size: @size } }

// The row, and any number that's attached to it, as in "7200 mm = 2 @ 3600 mm x 38x184".
fn Row.reach(self, tokens: [Token]) -> Span {
  (first, last) = (min(@repeat().span().first, @total), max(@repeat().span().end - 1, @total))
  Span {
    first: if is_times(spelling_at(tokens, first - 1)) { first - 2 } else { first },
    end: if is_times(spelling_at(tokens, last + 1)) { last + 3 } else { last + 2 },
  }
}

// Pairs a number with the next one, if they could be a count and a length.
pub fn Repeat.of(tokens: [Token], left: Int, right: Int) -> Repeat? {
  if is_opening_label(tokens, left) { return none }
  is_count_last = has_unit(tokens, left) and is_times(spelling_at(tokens, right - 1))
  (count, size) = if is_count_last { (right, left) } else { (left, right) }
  is_after_of = spelling_at(tokens, size - 1) == "of"
  if has_unit(tokens, count) or not could_be_length(tokens, size, could_count: is_after_of) {
    return none
  }

  Repeat { count, size }
}

// Whether a sign or a word ties a count to a length. "4 risers of" does, and "2 has a rise of" not.
pub fn Repeat.is_joined(self, tokens: [Token]) -> Bool {
  span = @span()
  words = tokens[span.first + 1..span.end - 1]
  if words.any(word => ends_clause(word.spelling) or word.spelling is ":" | "=") { return false }
  if words.any(word => is_times(word.spelling) or word.spelling is "@" | "at") { return true }
  of = words.find_where(word => word.spelling == "of") else return false
  of == 0 or words[of - 1].spelling.ends_with("s") or words[of - 1].spelling == "each"
}

// Whether its words alone make it a repeat.
pub fn Repeat.is_sure(self, tokens: [Token]) -> Bool {
  if @count > @size { return false }
  words = tokens[@count + 1..@size]
  if is_times(spelling_at(words, 0)) { return spelling_at(words, 1) == "(" }
  joiner = words.find_where(word => word.spelling is "@" | "of" | ":") else return false
  match words[joiner].spelling {
    ":" => false
    "of" if joiner == 0 => has_unit(tokens, @size)  // "Post 1 of 4 = 900 mm" is no repeat.
    else => joiner == 0 or words[0].kind is :word
  }
}

// How a sum compares with a total. Only a row's size can have been rounded.
pub type Fit = exact | rounded | wrong

// `unit` is for a size or a total that has none.
pub fn Repeat.fit(self, tokens: [Token], total_at: Int, unit: Unit) -> Fit {
  [some(count), some(size), some(total)] =
    [@count, @size, total_at].map(at => number_at(tokens, at)) else panic("a row has three numbers")
  times = count.digits.to_int() else return :wrong
  (part, precision, whole) = (size.length(unit), size.precision(unit), total.length(unit)) catch _ {
    return :wrong
  }

  if times.checked_mul(part) == whole { return :exact }
  if division.is_rounded_size(part, precision, times, whole) { :rounded } else { :wrong }
}

// Whether it's in the lumber table, or is written as lumber is.
fn Repeat.is_lumber(self, tokens: [Token], names: Names) -> Bool {
  [left, sign, right] = tokens[@span().first..@span().end] else return false
  (:number(a), :number(b)) = (left.kind, right.kind) else return false
  unit = b.unit else :mm
  section = Section(a.length(unit), b.length(unit)) catch _ { return false }
  is_unspaced = left.end == sign.start and sign.end == right.start
  is_times(sign.spelling)
    and (names.get(section) is not none or (is_unspaced and section.could_be_lumber()))
}

pub fn Repeat.is_in_worded_sum(self, tokens: [Token]) -> Bool {
  words = phrase(tokens, @span())
  any at, word in words {
    word.spelling is "plus" | "minus"
      or (word.spelling == "less"
        and spelling_at(words, at - 1) != "or"
        and spelling_at(words, at + 1) != "than")
  }
}

// Whether the words make it a repeat with a total, even if that's wrong.
fn Row.is_sure(self, tokens: [Token], assumed: Unit?) -> Bool {
  // A number with no unit may be a label, as in "Room 101 = 4 @ 900 mm".
  could_be_label = @total < @count and not has_unit(tokens, @total) and assumed is none
  not could_be_label and @repeat().is_sure(tokens)
}

// How well the total shows that it's a repeat. A label can agree with the figures by chance, as in
// "Step 2: 190 mm = 380 mm" and "Post 1 height 900 mm = 0.9 m".
pub fn Row.fit(self, tokens: [Token], assumed: Unit? = none) -> Fit {
  words = tokens[@repeat().span().first + 1..@repeat().span().end - 1]
  is_one = number_at(tokens, @count)?.digits.to_int() == 1
  is_label = spelling_at(words, 0) == ":"
    or (is_one and not words.any(word => is_times(word.spelling) or word.spelling == "at"))
  if is_label { return :wrong }
  unit = number_at(tokens, @size)?.unit
    else number_at(tokens, @total)?.unit
    else assumed
    else return :wrong
  @repeat().fit(tokens, @total, unit)
}

// A rounded size only fits by chance in "38x89 = 3400 mm" and "5 mm plus 20 boards at 140 = 2805
// mm".
fn Row.is_confirmed(self, tokens: [Token], names: Names, assumed: Unit?) -> Bool {
  match @fit(tokens, assumed) {
    :exact => true
    :rounded => not (@repeat().is_lumber(tokens, names) or @repeat().is_in_worded_sum(tokens))
    :wrong => false
  }
}

// The numbers of a clause, in a list for each side of its equals signs.
fn sides_of(tokens: [Token], clause: Span) -> List<List<Int>> {
  var sides: List<List<Int>> = [[]]
  for at in clause.first..clause.end {
    if tokens[at].spelling == "=" { sides.push([]) }
    if tokens[at].kind is :number(_) { sides[sides.size - 1].push(at) }
  }

  sides
}

// Pairs each number with the next, and with the total on either side of them.
fn candidates(tokens: [Token], clause: Span) -> List<Row> {
  sides = sides_of(tokens, clause)
  var rows = List<Row>()
  for index, side in sides {
    // In "3600 mm = 3.6 m with 4 posts @ 900 mm", the equation is over before the repeat.
    first_length = side.find_where(at => has_unit(tokens, at)) else side.size
    for position in 1..side.size {
      Repeat { count, size } = Repeat.of(tokens, side[position - 1], side[position]) else continue
      before: Int? = if position <= first_length or count > size {
        sides.get(index - 1)?.last()
      } else {
        none
      }

      after: Int? = sides.get(index + 1)?.first()
      for found in [before, after] {
        if found is some(total) and could_be_length(tokens, total, could_count: true) {
          rows.push(Row { count, size, total })
        }
      }
    }
  }

  rows
}

// The rows that a clause's words or totals show it to have. Some may turn out to be lumber.
// `assumed` is the unit of a plan that leaves its units out.
pub fn find(tokens: [Token], clause: Span, names: Names, assumed: Unit?) -> List<Row> {
  if not tokens[clause.first..clause.end].any(token => token.spelling == "=") { return [] }
  var rows = candidates(tokens, clause)
  rows.retain(row => row.total > row.count or not is_short_label(tokens, row.total))
  rows.retain(row => row.is_sure(tokens, assumed) or row.is_confirmed(tokens, names, assumed))
  rows
}

// Returns the row nearest to a clause's first total, leaving out any with a lumber size in it.
pub fn choose(tokens: [Token], take rows: List<Row>, lumber_sizes: [Span]) -> Row? {
  counted = Set.of(rows.filter(row => row.count < row.size).map(row => row.size))
  rows.retain(row => {
    reach = row.reach(tokens)
    first = lumber_sizes.partition_point(span => span.end <= reach.first)
    end = lumber_sizes.partition_point(span => span.first < reach.end)

    // 13 x 190 only looks like lumber, unless it has a count of its own, as in "4 @ 50x100 = 5 m".
    lumber_sizes[first..end].all(
      span => span == row.repeat().span() and not counted.has(span.first)
    )
  })

  rows.min_by(row => (row.total, (row.count - row.total).abs()))
}
