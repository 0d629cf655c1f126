// Reads chains, such as "board 140 + gap 5 + board 140 = 285 mm" and "20 x (140 + 5) + 140 mm".
import ./division
import ./number { Number, Precision, Unit }
import ./problem { Problem }
import ./rows { Repeat, Row }
import ./tape { Length }
import ./tokens { Span, Token, is_opening_label, number_at, spelling_at }
import ./vocabulary { ends_clause, is_times }

// A repeat lets a few characters ask for any number of rows, so a slip could use up the memory.
const max_repeated_parts = 100_000

// One length of a chain. `context` covers it and the words that go with it.
pub data Piece { at: Int, context: Span, length: Length = 0 }

// What stands between two plus signs: a piece, or a repeat of one or more.
pub data Term { span: Span, context: Span, count: Int = 1, pieces: List<Piece> }

pub data Chain { span: Span, terms: List<Term>, stated_total: Piece?, whole: Length = 0 }

// The chain, with the words that go with its first and last terms.
pub fn Chain.context(self) -> Span {
  Span {
    first: min(@span.first, @terms[0].context.first),
    end: max(@span.end, @terms[@terms.size - 1].context.end),
  }
}

pub fn Chain.is_row(self) -> Bool { @terms is [term] and term.pieces.size == 1 }

// Whether its total is a figure of its own, which no equals sign joins it to.
pub fn Chain.has_total_apart(self) -> Bool {
  @stated_total is some(total) and not (@span.first <= total.at < @span.end)
}

// Whether it's a row such as "4 @ 190 mm max, total 760 mm". With no total, its size would be a
// length by itself, and stating one mustn't change that length's limit. So only the size is its
// figure, and parts.stet reads its limits in another way.
pub fn Chain.is_detached_row(self) -> Bool { @is_row() and @has_total_apart() }

// Whether it's a row that doesn't come to its total, since its size was printed rounded.
pub fn Chain.has_rounded_size(self) -> Bool {
  @is_row() and @terms[0].count * @terms[0].pieces[0].length != @whole
}

// Makes a stated total the chain's length. `precision` is that of its last part.
fn Chain.accept_total(edit self, total: Length, precision: Precision) {
  // Only a row can miss its total, and only by the rounding of its size.
  claim succeeds
    == (total == old @whole
      or (@terms is [term]
        and term.pieces is [piece]
        and division.is_rounded_size(piece.length, precision, term.count, total)))
  claim if succeeds { @whole == total }

  is_rounded = @is_row()
    and division.is_rounded_size(@terms[0].pieces[0].length, precision, @terms[0].count, total)
  if total != @whole and not is_rounded { fail Problem.wrong_total }
  @whole = total
}

type Parser {
  tokens: [Token],
  clause: Span,
  at: Int,
  is_loose: Bool = false,  // takes "5 risers at 190" for a repeat too
  assumed: Unit? = none,  // the unit of a plan that leaves its units out
  known_total: Int? = none,  // the token of a number that's a total even if it has no unit
  has_bare_times: Bool = false,  // as in 20 x 140, which could also be a lumber size
  group_units: Map<Int, Unit> = Map(),  // the unit of "(140 + 5) mm", by the last number's token
}

fn Parser.next(self) -> Str {
  if @at < @clause.end { @tokens[@at].spelling } else { "" }
}

fn Parser.eat(edit self, spelling: Str) -> Bool {
  is_next = @next() == spelling
  if is_next { @at += 1 }
  is_next
}

// Whether a token can be part of a label.
fn Parser.is_filler(self, at: Int) -> Bool {
  if not (@clause.first <= at < @clause.end) { return false }
  token = @tokens[at]
  token.kind is not :number(_) and token.spelling is not "+" | "=" | "@" | "x" | "*"
}

fn Parser.is_number(self, at: Int) -> Bool {
  @clause.first <= at < @clause.end and @tokens[at].kind is :number(_)
}

// The first token after a run of filler.
fn Parser.after_filler(self, from: Int) -> Int {
  var at = from
  while @is_filler(at) { at += 1 }
  at
}

// The last token before a run of filler.
fn Parser.before_filler(self, from: Int) -> Int {
  var at = from
  while @is_filler(at) { at -= 1 }
  at
}

// If the number at `at` is a count, returns the token after its "x", "@" or "boards of".
fn Parser.after_count(self, at: Int) -> Int? {
  if not @is_number(at) or number_at(@tokens, at)?.unit is not none { return none }
  if is_times(spelling_at(@tokens, at + 1)) { return at + 2 }
  var next = at + 1
  while @is_filler(next) and @tokens[next].kind is :word and @tokens[next].spelling != "of" {
    next += 1
  }

  if next < @clause.end and @tokens[next].spelling is "@" | "of" { return next + 1 }
  if @is_loose { @after_loose_count(at) } else { none }
}

// Allows any label after the count, and an "at" or an "x" after that.
fn Parser.after_loose_count(self, at: Int) -> Int? {
  if spelling_at(@tokens, at + 1) == ":" { return none }
  end = @after_filler(at + 1)
  if spelling_at(@tokens, end) is "@" | "x" | "*" { return end + 1 }
  joiner = at + 1 + try @tokens[at + 1..end].find_where(token => token.spelling is "at" | "of")
  if spelling_at(@tokens, joiner + 1) is "least" | "most" { joiner } else { joiner + 1 }
}

// The words from `first` to here that go with a figure. Those of an aside beside it don't.
fn Parser.context(self, first: Int, figure: Span) -> Span {
  (left, right) = (@tokens[figure.first].aside, @tokens[figure.end - 1].aside)
  before = @tokens[first..figure.first].find_last_where(token => token.is_aside_from(left)) else -1
  after =
    @tokens[figure.end..@at].find_where(token => token.is_aside_from(right)) else (@at - figure.end)
  Span { first: first + before + 1, end: figure.end + after }
}

// Reads a number and the filler around it, up to `stop` if that comes first.
fn Parser.read_piece(edit self, stop: Str = "") -> Piece {
  first = @at
  at = @after_filler(first)
  if not @is_number(at) { fail Problem.unclear_chain }
  @at = at + 1
  while @is_filler(@at) and @next() != stop { @at += 1 }
  Piece { at, context: @context(first, Span.at(at)) }
}

// Reads what follows the opening bracket of a repeat.
fn Parser.read_group(edit self) -> List<Piece> {
  var pieces: List<Piece> = [@read_piece(stop: ")")]
  while @eat("+") { pieces.push(@read_piece(stop: ")")) }
  if not @eat(")") { fail Problem.unclear_chain }
  if Unit.from_word(@next()) is some(unit) {
    @group_units[pieces[pieces.size - 1].at] = unit
    @at += 1
  }

  pieces
}

fn Parser.read_term(edit self) -> Term {
  first = @at
  start = @after_filler(first)
  body = @after_count(start) else {
    piece = @read_piece()
    return Term { span: Span.at(piece.at), context: piece.context, pieces: [piece] }
  }

  number = number_at(@tokens, start) else panic("a count is a number")
  count = number.digits.to_int() else fail Problem.unclear_chain
  if count == 0 or number.is_unclear { fail Problem.unclear_chain }
  @at = body
  is_group = @eat("(")
  pieces: List<Piece> = if is_group { @read_group() } else { [@read_piece()] }
  if not is_group and is_times(@tokens[body - 1].spelling) { @has_bare_times = true }
  end = if is_group { @at } else { pieces[0].at + 1 }
  @at = @after_filler(@at)
  span = Span { first: start, end }
  Term { span, context: @context(first, span), count, pieces }
}

// Finds the chain's first number, which may be the count of a repeat.
fn Parser.find_start(self, plus: Int) -> Int {
  last = @before_filler(plus - 1)
  if not @is_number(last) { fail Problem.unclear_chain }
  var count = last - 1
  while count >= @clause.first and not @is_number(count) { count -= 1 }
  if @after_count(count) is some(body) and @after_filler(body) == last { count } else { last }
}

fn is_arithmetic(spelling: Str) -> Bool {
  is_times(spelling) or spelling is "(" | ")" | "-" | "/" | "@" | "to" | "or"
}

// Whether only arithmetic lies between the chain's end at `at` and another number, in the direction
// of `step`. Such a chain is part of some larger sum, as in "2400 - 38 + 5 mm".
fn Parser.is_tied_to_number(self, at: Int, step: Int) -> Bool {
  var next = at + step
  while is_arithmetic(spelling_at(@tokens, next)) { next += step }

  next != at + step and @is_number(next)
}

// Reads the total of "285 mm = 140 + 5 + 140". A number with no unit is a label, as in "Row 2 =".
fn Parser.total_before(self, equals: Int) -> Piece? {
  if spelling_at(@tokens, equals) != "=" { return none }
  at = @before_filler(equals - 1)
  is_length = @is_number(at) and number_at(@tokens, at)?.unit is not none
  if not is_length and at != @known_total { return none }
  Piece { at, context: Span { first: @before_filler(at - 1) + 1, end: equals } }
}

fn Parser.read_chain(edit self, start: Int) -> Chain {
  before = @before_filler(start - 1)

  // Words before a colon are about the whole chain, and not its first part.
  colon = @tokens[before + 1..start].find_last_where(token => token.spelling == ":")
  @at = before + 1 + (colon.map(offset => offset + 1) else 0)
  var terms: List<Term> = [@read_term()]
  while @eat("+") { terms.push(@read_term()) }

  var span = Span { first: start, end: terms[terms.size - 1].span.end }
  stated_total = if @eat("=") { @read_piece() } else { @total_before(before) }
  if stated_total is some(total) {
    span = Span { first: min(span.first, total.at), end: max(span.end, total.at + 1) }
  }

  is_unfinished = @tokens[@at..@clause.end].any(token => token.spelling is "+" | "=")
    or @is_tied_to_number(span.first, -1)
    or @is_tied_to_number(span.end - 1, 1)

  // Only a total can show that 20 x 140 is a repeat.
  if is_unfinished or (@has_bare_times and stated_total is none) { fail Problem.unclear_chain }
  Chain { span, terms, stated_total }
}

fn Parser.number(self, piece: Piece) -> Number {
  number_at(@tokens, piece.at) else panic("a piece is a number")
}

// Works out each length. A number with no unit takes the next one in the chain.
fn Parser.measure(self, edit chain: Chain) {
  var unit: Unit? = if chain.stated_total is some(total) { @number(total).unit } else { none }
  var last_unit: Unit? = none, whole: i128 = 0, repeated: i128 = 0
  for index in reverse 0..chain.terms.size {
    edit term = chain.terms[index]
    for position in reverse 0..term.pieces.size {
      edit piece = term.pieces[position]
      unit = @number(piece).unit else @group_units.get(piece.at) else unit else @assumed
      last_unit = last_unit else unit
      piece.length = @number(piece).length(unit else fail Problem.unclear_unit)
      if term.count > 1 { repeated += term.count }
      if repeated > max_repeated_parts { fail Problem.too_many_parts }
      whole += i128(term.count) * piece.length
    }
  }

  chain.whole = Length.of(whole) else fail Problem.out_of_range
  if edit chain.stated_total is some(total) {
    shared_unit = last_unit else panic("a chain has a part")
    total.length = @number(total).length(shared_unit)
    last_term = chain.terms[chain.terms.size - 1]
    precision = @number(last_term.pieces[last_term.pieces.size - 1]).precision(shared_unit)
    chain.accept_total(total.length, precision)
  }
}

// The clause that starts at `first`. A label that opens a line ends one, and so is in no chain.
pub fn clause_at(tokens: [Token], first: Int) -> Span {
  var end = first
  while end < tokens.size
      and not (ends_clause(tokens[end].spelling) or is_opening_label(tokens, end)) {
    end += 1
  }

  Span { first, end }
}

// Returns none if a clause doesn't add numbers.
pub fn first_plus(tokens: [Token], clause: Span) -> Int? {
  var pluses = List<Int>(), numbers = List<Int>()
  for at in clause.first..clause.end {
    if tokens[at].spelling == "+" { pluses.push(at) }
    if tokens[at].kind is :number(_) { numbers.push(at) }
  }

  (first, last) = (try numbers.first(), try numbers.last())
  if not pluses.any(plus => first < plus < last) { return none }

  // The one plus of "Level 2 +150 mm" is a sign.
  if pluses is [plus]
      and tokens[plus - 1].end < tokens[plus].start
      and tokens[plus].end == tokens[plus + 1].start {
    return none
  }

  pluses[0]
}

fn read_sum(tokens: [Token], clause: Span, plus: Int, is_loose: Bool, assumed: Unit?) -> Chain {
  var parser = Parser { tokens, clause, at: clause.first, is_loose, assumed }
  var chain = parser.read_chain(parser.find_start(plus))
  parser.measure(edit chain)
  chain
}

// Returns none if a clause doesn't add numbers, and fails if it does but can't be read as a chain.
pub fn read(tokens: [Token], clause: Span, assumed: Unit? = none) -> Chain? {
  plus = try first_plus(tokens, clause)

  // Only a total can show that the loose reading is the right one.
  if tokens[clause.first..clause.end].any(token => token.spelling == "=") {
    for is_loose in [false, true] {
      chain = read_sum(tokens, clause, plus, is_loose, assumed) catch _ { continue }
      if chain.stated_total is not none { return chain }
    }
  }

  read_sum(tokens, clause, plus, is_loose: false, assumed: assumed)
}

// Reads a row of equal parts, and fails if it can't be read as a chain.
pub fn read_row(tokens: [Token], clause: Span, row: Row) -> Chain {
  var parser = Parser { tokens, clause, at: clause.first, is_loose: true, known_total: row.total }
  if parser.after_count(row.count) is none { fail Problem.unclear_chain }
  var chain = parser.read_chain(row.count)
  if chain.stated_total is none { fail Problem.unclear_chain }
  parser.measure(edit chain)

  // In "570 mm = 3 x 190 = 571 mm", it's the other total that shows this to be a row.
  if chain.has_rounded_size() and row.fit(tokens) is :exact and not row.repeat().is_sure(tokens) {
    fail Problem.wrong_total
  }

  chain
}

// Reads a row whose total is elsewhere in the line, at the token `total`.
pub fn read_repeat(tokens: [Token], repeat: Repeat, total: Int) -> Chain {
  clause = Span { first: repeat.count, end: tokens.size }
  var parser = Parser { tokens, clause, at: repeat.count, is_loose: true }
  body = parser.after_count(repeat.count) else fail Problem.unclear_chain
  if parser.after_filler(body) != repeat.size { fail Problem.unclear_chain }
  term = parser.read_term()
  if term.pieces.size > 1 { fail Problem.unclear_chain }
  stated_total = Piece { at: total, context: Span.at(total) }
  var chain = Chain { span: term.span, terms: [term], stated_total }
  parser.measure(edit chain)
  chain
}

// Gives a chain the total that's elsewhere in the line, at the token `at`.
pub fn Chain.with_total(self, tokens: [Token], at: Int) -> Chain {
  number = number_at(tokens, at) else panic("a total is a number")
  length = number.length(number.unit else fail Problem.unclear_unit)
  if length != @whole { fail Problem.wrong_total }
  Chain { ..self, stated_total: Piece { at, context: Span.at(at), length } }
}
