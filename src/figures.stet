// Groups a line's numbers into figures, and works out what each one measures.
part sizes

import ./chains { Chain }
import ./lists
import ./lumber { Names, Section }
import ./number { Number, Unit }
import ./phrases { ends_phrase, names_total, phrase }
import ./problem { Problem }
import ./rows { Repeat, Row }
import ./shapes { Figure, Measure, Shape }
import ./tokens { Span, Token, has_unit, number_at, spelling_at }
import ./totals
import ./vocabulary { is_times }

// Whether the table has this name for a size of `a` by `b`. With no unit, that's in mm or cm.
spec fn is_name_for(name: Text, a: Number, b: Number, names: Names) -> Bool {
  any unit: Unit {
    (if b.unit is some(own) { unit == own } else { unit is :mm | :cm })
      and a.length(unit) returns first
      and b.length(unit) returns second
      and names.get(Section(first, second)) == name
  }
}

// Whether each lumber name is the table's, for the two numbers that it stands beside.
spec fn are_named_by_table(figures: [Figure], tokens: [Token], names: Names) -> Bool {
  every figure in figures {
    if figure.shape is :lumber(name) {
      figure.span.end == figure.span.first + 3
        and number_at(tokens, figure.span.first) is some(a)
        and number_at(tokens, figure.span.end - 1) is some(b)
        and is_name_for(name, a, b, names)
    }
  }
}

// Numbers with the same word or symbol between each two, such as 400/450/600.
data Run { first: Int, numbers: List<Number> }

// The token of one of the numbers.
fn Run.position(self, index: Int) -> Int { @first + 2 * index }

fn Run.span(self) -> Span { Span { first: @first, end: @position(@numbers.size) - 1 } }

// A number with no unit takes that of the next one that has one.
fn Run.measure(self, index: Int) -> Measure {
  unit = @numbers[index..].first_where(number => number.unit is not none)?.unit
    else fail Problem.unclear_unit
  Measure { at: @position(index), length: @numbers[index].length(unit) }
}

fn Run.measure_all(self) -> Shape {
  var measures = List<Measure>()
  for index in 0..@numbers.size { measures.push(@measure(index)) }
  :lengths(measures)
}

// `is_joiner` is given the position of the token after each number.
fn read_run(tokens: [Token], first: Int, is_joiner: fn(Int) -> Bool) -> Run {
  claim result.first == first
  claim every index, number in result.numbers {
    tokens.get(first + 2 * index) is some(token) and token.kind is :number(own) and own == number
  }

  var run = Run { first, numbers: [] }
  while number_at(tokens, run.position(run.numbers.size)) is some(number) {
    run.numbers.push(number)
    if not is_joiner(run.span().end) { break }
  }

  run
}

// Reads "5-8 mm", and returns none for what only looks like a range, such as "Post 1 - 2400 mm".
fn read_range(run: Run) -> Shape? {
  if run.numbers.size != 2 { return none }
  (low, high) = (run.measure(0), run.measure(1))
  is_far_apart = run.numbers[0].unit is none and 0 < 10 * low.length < high.length
  if low.length >= high.length or is_far_apart { return none }
  :range(low, high)
}

// Whether the number at `at` could be a label, as in "Post 1 - 2400 mm".
fn could_be_label(tokens: [Token], at: Int) -> Bool {
  number_at(tokens, at) is some(Number { unit: none, .. })
    and spelling_at(tokens, at + 1) == "-"
    and tokens[at].end < tokens[at + 1].start
}

// Reads numbers that are joined by `joiner`. Returns none if the first is only a label.
fn read_joined(tokens: [Token], run: Run, joiner: Str) -> Shape? {
  if joiner == "or" or run.numbers.size == 1 { return run.measure_all() }
  if joiner != "/" and read_range(run) is some(range) { return range }
  if run.numbers.all(number => number.unit is not none) { return run.measure_all() }
  if could_be_label(tokens, run.first) { return none }

  // 2-2400 mm and 2/2400 mm may be a count and a length, and 1/2 m may be a fraction.
  fail Problem.unclear_unit
}

// Whether the sign at `at` sets off a row's total, as in "4 @ 190 mm - 760 mm total", and so makes
// no range or pair of its two lengths.
fn is_before_total(tokens: [Token], at: Int) -> Bool {
  (size, total) = (at - 1, at + 1)
  unit = number_at(tokens, size)?.unit else return false
  if not has_unit(tokens, total) { return false }
  count = tokens[..size].find_last_where(ends_phrase) else return false
  tokens[count].kind is :number(Number { unit: none, .. })
    and names_total(phrase(tokens, Span.at(total)))
    and Repeat { count, size }.fit(tokens, total, unit) is not :wrong
}

// Reads the figure that starts with the number at `first`, and returns the token after it.
fn read_figure(edit figures: List<Figure>, tokens: [Token], first: Int) -> Int {
  claim (old figures).is_prefix_of(figures)
  claim every figure in figures[(old figures).size..] { figure.shape is not :lumber(_) }

  // A label before another is in no range, so the rest of the run needn't be read for it.
  if could_be_label(tokens, first) and could_be_label(tokens, first + 2) { return first + 1 }

  joiner = spelling_at(tokens, first + 1)
  is_joiner = joiner is "-" | "to" | "/" | "or"
    or (joiner == "and" and spelling_at(tokens, first - 1) == "between")
  var run = read_run(tokens, first, at => {
    is_joiner
      and spelling_at(tokens, at) == joiner
      and not starts_size(tokens, at + 1)
      and not is_before_total(tokens, at)
  })

  last = run.numbers.find_last_where(number => number.unit is not none) else return run.span().end
  run.numbers.truncate(last + 1)

  shape = read_joined(tokens, run, joiner) catch problem { Shape.unreadable(problem) }
  figures.push(Figure { span: run.span(), shape: shape else return first + 1 })
  run.span().end
}

// Reads the figures from `first` to the end of `tokens`, where there's no chain.
fn read_figures(edit figures: List<Figure>, tokens: [Token], first: Int, names: Names) {
  claim (old figures).is_prefix_of(figures)
  claim are_named_by_table(figures[(old figures).size..], tokens, names)

  var at = first
  while at < tokens.size {
    at = if tokens[at].kind is not :number(_) {
      at + 1
    } else if starts_size(tokens, at) {
      read_size(edit figures, tokens, at, names)
    } else {
      read_figure(edit figures, tokens, at)
    }
  }
}

// What would be lumber sizes in a clause, if it had no chain.
fn lumber_sizes(tokens: [Token], clause: Span, names: Names) -> List<Span> {
  var figures = List<Figure>()
  read_figures(edit figures, tokens[..clause.end], clause.first, names)
  figures.filter(figure => figure.is_lumber()).map(figure => figure.span)
}

// The row of equal parts in a clause. `assumed` is the unit of a plan that leaves its units out.
pub fn find_row(tokens: [Token], clause: Span, names: Names, assumed: Unit? = none) -> Row? {
  found = rows.find(tokens, clause, names, assumed)
  if found.is_empty() { return none }
  rows.choose(tokens, found, lumber_sizes(tokens, clause, names))
}

fn read_chain(tokens: [Token], clause: Span, names: Names) -> Chain? {
  chain = chains.read(tokens, clause)
    else return chains.read_row(tokens, clause, try find_row(tokens, clause, names))

  // A clause has only one chain, so a row before it wouldn't add up.
  lead = Span { first: clause.first, end: chain.span.first + 1 }
  if find_row(tokens, lead, names) is not none { fail Problem.unclear_chain }
  chain
}

// A sum that can't be read is left whole, since its parts wouldn't add up if each were converted.
fn find_chain(tokens: [Token], clause: Span, names: Names) -> Figure? {
  claim if result is some(figure) { figure.shape is not :lumber(_) }

  found = read_chain(tokens, clause, names) catch problem {
    var span = clause
    while tokens[span.first].kind is not :number(_) { span.first += 1 }
    while tokens[span.end - 1].kind is not :number(_) { span.end -= 1 }
    return Figure { span, shape: :unreadable(problem) }
  }

  chain = try found
  Figure { span: chain.span, shape: :chain(chain) }
}

// Returns a line's figures in order, with a total by itself unless an equals sign joins it on.
pub fn find_apart(tokens: [Token], names: Names) -> List<Figure> {
  claim are_named_by_table(result, tokens, names)

  var figures = List<Figure>(), at = 0
  while at < tokens.size {
    clause = chains.clause_at(tokens, at)
    if find_chain(tokens, clause, names) is some(chain) {
      read_figures(edit figures, tokens[..chain.span.first], at, names)
      figures.push(chain)
      at = chain.span.end
    }

    read_figures(edit figures, tokens[..clause.end], at, names)
    at = clause.end + 1
  }

  figures
}

// Returns a line's figures in order.
pub fn find(tokens: [Token], names: Names) -> List<Figure> {
  // A lumber size is renamed only to what the table says.
  claim are_named_by_table(result, tokens, names)

  totals.tie(tokens, lists.leave_whole(tokens, find_apart(tokens, names)))
}
