// For --assume-mm: picks the numbers that are in millimetres, in a plan that leaves its units out.
import ./chains { Chain }
import ./figures
import ./lumber { Names }
import ./number { Number, Unit }
import ./quantities { could_be_length, is_before_plural, is_other_quantity, smallest_length }
import ./rows { Repeat, Row }
import ./tape
import ./tokens { Span, Token, has_unit, number_at, spelling_at }
import ./totals
import ./vocabulary { is_times }

fn is_millimetres(tokens: [Token], at: Int) -> Bool {
  number = number_at(tokens, at) else return false
  if number.unit is not none or is_other_quantity(tokens, at) { return false }
  (before, after) = (spelling_at(tokens, at - 1), spelling_at(tokens, at + 1))

  // In a range, a size or a chain, the last number gives the others their unit.
  is_joined = is_times(after) or after is "-" | "to" | "/" | "or" | "@" | "+"
  if is_joined and (number_at(tokens, at + 2) is not none or spelling_at(tokens, at + 2) == "(") {
    return false
  }

  length = number.length(:mm) catch _ { return false }
  length >= smallest_length * tape.millimetre
    or (before == "+" and number.digits.to_int() is not none)
}

fn give_millimetres(edit token: Token) {
  if edit token.kind is :number(number) { number.unit = :mm }
}

// The tokens of the figures that can be read with the units that the plan gives them.
fn already_measured(tokens: [Token], names: Names) -> Set<Int> {
  var measured = Set<Int>()
  has_larger_unit = tokens.any(token => {
    unit = if token.kind is :number(number) { number.unit } else { Unit.from_word(token.spelling) }
    unit is some(:cm | :m)
  })

  if not has_larger_unit { return measured }
  for figure in figures.find(tokens, names) {
    if figure.shape is :unreadable(_) | :total { continue }

    // In "1.2 m + 90 post + 1.2 m", the plan gives its unit to each part that has it.
    own = tokens[figure.span.first..figure.span.end]
    if own.count(token => token.kind is :number(number) and number.unit is not none) > 1 {
      continue
    }

    for at in figure.span.first..figure.span.end { measured.add(at) }
  }

  measured
}

// From here up, a number that nothing else shows to be a count is a length, as in "3600 joists @
// 400".
const smallest_sure_length = 1000

// Whether its words alone show a repeat's first number to be a count.
fn is_counted(tokens: [Token], repeat: Repeat, is_sum: Bool) -> Bool {
  count = number_at(tokens, repeat.count)?.digits.to_int() else return false
  has_plural = any at in repeat.count..repeat.size - 1 { is_before_plural(tokens, at) }
  is_sure = repeat.is_sure(tokens)
  if is_sure and count < smallest_length { return true }
  has_plural and repeat.is_joined(tokens) and (is_sum or (is_sure and count < smallest_sure_length))
}

// The tokens of counts such as that of "120 boards at 127, total 15240". One with no noun after it
// is plainly a count anyway.
fn counts_shown_by_totals(tokens: [Token]) -> Set<Int> {
  has_noun = any at in 1..tokens.size {
    tokens[at].kind is :word
      and tokens[at - 1].kind is :number(Number { unit: none, .. })
      and not is_times(tokens[at].spelling)
  }

  if not has_noun { return Set() }

  // No figure can be read until its numbers have their units.
  ties = totals.find_ties(tokens, found: [], assumed: :mm)
  Set.of(ties.filter_map(tie => if tie.sum is :row(repeat) { repeat.count } else { none }))
}

// The tokens of a clause's counts, even if its chain or its row is going to be refused.
fn counts_in(tokens: [Token], clause: Span, chain: Chain?, is_sum: Bool) -> Set<Int> {
  var counts = Set<Int>(), previous: Int? = none
  for at in clause.first..clause.end {
    if tokens[at].kind is not :number(_) { continue }
    if previous is some(count)
        and Repeat.of(tokens, count, at) is some(repeat)
        and not tokens[count..at].any(token => token.spelling is "+" | "=")
        and is_counted(tokens, repeat, is_sum) {
      counts.add(repeat.count)
    }

    previous = at
  }

  if chain is some(found) {
    for term in found.terms {
      repeat = Repeat { count: term.span.first, size: term.pieces[0].at }
      if repeat.count < repeat.size and repeat.is_joined(tokens) { counts.add(repeat.count) }
    }
  }

  counts
}

// Gives a unit to the last part of a chain such as "3 boards @ 140 + 2 gaps @ 5", however small it
// is.
fn finish_repeats(edit tokens: [Token], clause: Span, chain: Chain, counts: Set<Int>) {
  if chain.terms.all(term => term.span.first == term.pieces[0].at) { return }
  _ = chains.read(tokens, clause) catch problem {
    pieces = chain.terms[chain.terms.size - 1].pieces
    last = pieces[pieces.size - 1].at
    is_bare = not has_unit(tokens, last) and could_be_length(tokens, last, could_count: true)
    if problem is :unclear_unit and is_bare and not counts.has(last) {
      give_millimetres(edit tokens[last])
    }
  }
}

pub fn assume_millimetres(edit tokens: [Token], names: Names) {
  settled = counts_shown_by_totals(tokens).union(already_measured(tokens, names))
  var first = 0
  while first < tokens.size {
    clause = chains.clause_at(tokens, first)
    is_sum = chains.first_plus(tokens, clause) is not none

    // A row's count is no length however large it is, and its total is one however small.
    found: Row? = if is_sum { none } else { figures.find_row(tokens, clause, names, assumed: :mm) }
    chain = chains.read(tokens, clause, assumed: :mm) catch _ { none }
    counts = counts_in(tokens, clause, chain, is_sum)

    // What ends the clause may only look like a label, as "(2400)" does.
    for at in clause.first..=clause.end {
      if at == found?.count or counts.has(at) or settled.has(at) { continue }
      if is_millimetres(tokens, at) { give_millimetres(edit tokens[at]) }
    }

    if found is some(row) and [row.size, row.total].all(at => number_at(tokens, at)?.unit is none) {
      give_millimetres(edit tokens[row.total])
    }

    if chain is some(sum) { finish_repeats(edit tokens, clause, sum, counts) }
    first = clause.end + 1
  }
}
