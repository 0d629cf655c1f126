// Ties a row or a chain to a total that no equals sign joins it to, as in
// "4 risers @ 190 mm (760 mm total)". Converted one by one, the figures wouldn't add up.
import ./chains { Chain }
import ./cues
import ./figures
import ./lumber { Names }
import ./number { Number, Unit }
import ./phrases { Dimension, dimension_of, ends_phrase, names_total, phrase }
import ./quantities { could_be_length, is_before_plural, is_short_label }
import ./rows { Fit, Repeat }
import ./shapes { Figure, Measure, figure_at }
import ./tape { Length }
import ./tokens { Span, Token, has_unit, number_at, spelling_at }
import ./vocabulary { ends_sentence, is_times }

// How many possible totals are tried on each side of a sum. This keeps a long line quick.
const totals_tried = 8

// A line's tokens, and the figures that they'd be if no total were tied to anything.
// `assumed` is the unit of a plan that leaves its units out.
data Scene { tokens: [Token], found: [Figure], assumed: Unit? = none }

fn Scene.number(self, at: Int) -> Number {
  number_at(@tokens, at) else panic("counts, sizes and totals are numbers")
}

// Whether a span's numbers are no part of a lumber size, a range, a chain or a larger figure.
fn Scene.is_free(self, span: Span) -> Bool {
  [span.first, span.end - 1].all(at => {
    figure = figure_at(@found, at) else return true
    span.first <= figure.span.first
      and figure.span.end <= span.end
      and figure.shape is :lengths(_) | :unreadable(_)
      and not figure.is_lumber()
  })
}

fn Scene.between(self, span: Span, at: Int) -> [Token] {
  if at < span.first { @tokens[at + 1..span.first] } else { @tokens[span.end..at] }
}

fn Scene.could_be_row(self, repeat: Repeat) -> Bool {
  span = repeat.span()
  is_of_lumber = is_times(spelling_at(@tokens, span.end))
    or (figure_at(@found, span.end) is some(next) and next.is_lumber())

  // The 4 of "2x4, total 8 m" is no length.
  could_be_name = is_short_label(@tokens, repeat.size)
    and not repeat.is_sure(@tokens)
    and not (@assumed is not none and is_before_plural(@tokens, repeat.count))
  @is_free(span) and not is_of_lumber and not could_be_name
}

// Something that could have a total.
type Sum = row(Repeat) | chain(Chain)

fn Sum.span(self) -> Span {
  match self {
    :row(repeat) => repeat.span()
    :chain(chain) => chain.span
  }
}

// Returns them in order. `numbers` has the token of each of the line's numbers.
fn Scene.sums(self, numbers: [Int]) -> List<Sum> {
  var sums = List<Sum>()
  for index in 1..numbers.size {
    repeat = Repeat.of(@tokens, numbers[index - 1], numbers[index]) else continue
    if @could_be_row(repeat) { sums.push(:row(repeat)) }
  }

  for figure in @found {
    if figure.shape is :chain(chain) and chain.stated_total is none { sums.push(:chain(chain)) }
  }

  sums.sort_by(sum => sum.span().first)
  sums
}

// A length that stands by itself, and so could be a total.
data Total {
  at: Int,
  is_named: Bool,  // by a word such as "overall"
  dimension: Dimension?,
}

fn Scene.totals(self, numbers: [Int], sums: [Sum]) -> List<Total> {
  var counted = Set<Int>()
  for sum in sums {
    if sum is :row(repeat) and repeat.is_joined(@tokens) {
      counted.extend([repeat.count, repeat.size])
    }
  }

  var totals = List<Total>()
  for at in numbers {
    if counted.has(at) or not @is_free(Span.at(at)) { continue }
    words = phrase(@tokens, Span.at(at))
    is_named = names_total(words)
    is_length = could_be_length(@tokens, at, could_count: true) and not is_short_label(@tokens, at)
    if is_length and (is_named or has_unit(@tokens, at) or @assumed is not none) {
      totals.push(Total { at, is_named, dimension: dimension_of(words) })
    }
  }

  totals
}

// The unit of a repeat's length, which may be outside its brackets, as in "4 x (19) cm".
fn Scene.unit_of(self, repeat: Repeat) -> Unit? {
  if @number(repeat.size).unit is some(unit) { return unit }
  if spelling_at(@tokens, repeat.size + 1) != ")" { return none }
  Unit.from_word(spelling_at(@tokens, repeat.size + 2))
}

fn Scene.fit(self, sum: Sum, at: Int) -> Fit {
  match sum {
    :chain(chain) => if @length_at(at) == chain.whole { :exact } else { :wrong }
    :row(repeat) => {
      unit = @unit_of(repeat) else @number(at).unit else @assumed else return :wrong
      repeat.fit(@tokens, at, unit)
    }
  }
}

// The length of a number that has its own unit.
fn Scene.length_at(self, at: Int) -> Length? {
  number = @number(at)
  number.length(try number.unit) catch _ { return none }
}

// Ten joists at 400 mm centres don't span 4000 mm.
fn Scene.is_spacing(self, sum: Sum) -> Bool {
  sum is :row(repeat) and cues.find(phrase(@tokens, repeat.span())).any(cue => cue.is_spacing())
}

// Whether the words let a length that a sum comes to be its total, and not an accident.
fn Scene.could_belong(self, sum: Sum, total: Total) -> Bool {
  if sum is :row(repeat) {
    if total.at == repeat.count or total.at == repeat.size { return false }

    // The number may be a label, as in "Post 2 height 900 mm, length 1800 mm".
    is_count = repeat.is_joined(@tokens)
      or is_before_plural(@tokens, repeat.count)
      or spelling_at(@tokens, repeat.count - 1) is "/" | "÷"
    is_one = @number(repeat.count).digits == "1"
    is_label = spelling_at(@tokens, repeat.count + 1) == ":" and repeat.count < repeat.size
    if is_label or (is_one and not repeat.is_joined(@tokens)) { return false }
    if is_one or not is_count { return total.is_named }
  }

  if total.is_named { return true }
  is_apart = @between(sum.span(), total.at).any(token => {
    (ends_phrase(token) and token.spelling != "|") or token.spelling is "and" | "or"
  })

  // In a cut list, "2 @ 1200 mm, 2400 mm" is three pieces.
  is_stair =
    phrase(@tokens, sum.span()).any(word => word.spelling is "risers" | "treads" | "goings")
  is_equated = @between(sum.span(), total.at) is [_, sign] and sign.spelling == "="
  if @is_spacing(sum) {
    beside =
      spelling_at(@tokens, if total.at < sum.span().first { total.at + 1 } else { total.at - 1 })
    is_set_off = (beside is "(" | "→" and not is_apart)
      or (@between(sum.span(), total.at) is [.., comma, _]
        and comma.spelling == ","
        and beside == "=")
    return is_set_off and total.dimension != :length
  }

  total.dimension is not none or is_stair or is_equated or not is_apart
}

// A sum, and the token of its total.
data Tie { sum: Sum, total: Int }

// The totals that are no more than `reach` from a sum, on either side.
fn totals_near(totals: [Total], span: Span, reach: Int) -> [Total] {
  next = totals.partition_point(total => total.at < span.first)
  totals[max(next - reach, 0)..min(next + reach, totals.size)]
}

fn Scene.confirmed_ties(self, sums: [Sum], totals: [Total]) -> List<Tie> {
  var ties = List<Tie>(), used = Set<Int>()
  for sum in sums {
    first = sum.span().first
    near = totals_near(totals, sum.span(), totals_tried)
    fitting = near.filter(total => @fit(sum, total.at) is :exact and @could_belong(sum, total))
    best = fitting.min_by(
      total => (not total.is_named, used.has(total.at), (total.at - first).abs())
    ) else continue
    used.add(best.at)
    ties.push(Tie { sum, total: best.at })
  }

  ties
}

// Whether the words alone make a length a sum's total, so that it's a mistake if they disagree.
fn Scene.surely_belongs(self, sum: Sum, total: Total) -> Bool {
  if not total.is_named or not has_unit(@tokens, total.at) or @is_spacing(sum) { return false }
  if sum is :row(repeat) and not (repeat.is_sure(@tokens) and repeat.is_joined(@tokens)) {
    return false
  }

  span = sum.span()
  is_apart = @between(span, total.at).any(token => {
    token.kind is :number(_) or (total.at < span.first and ends_sentence(token.spelling))
  })

  // Treads don't add up to a total rise, nor the boards' lengths to an overall width.
  measured = dimension_of(phrase(@tokens, span)) else :length
  not is_apart and (total.dimension else measured) == measured
}

// Whether a row is only part of a total, by a word such as "plus", or since one of `others` makes
// up the rest, as in "20 @ 140 mm and 5 mm, width 2805 mm".
fn Scene.is_only_part(self, sum: Sum, total: Total, others: [Total]) -> Bool {
  :row(repeat) = sum else return false
  if repeat.is_in_worded_sum(@tokens) { return true }
  count = @number(repeat.count).digits.to_int() else return false
  [some(size), some(whole)] = [repeat.size, total.at].map(at => @length_at(at)) else return false
  others.any(
    other => other.at != repeat.size
      and @length_at(other.at) is some(rest)
      and count.checked_mul(size) == whole - rest
  )
}

// Ties each sum that has no total yet to one that its size was rounded from, or else to one beside
// it that it ought to have come to.
fn Scene.inexact_ties(self, sums: [Sum], totals: [Total], confirmed: [Tie]) -> List<Tie> {
  used = Set.of(confirmed.flat_map(done => [done.sum.span().first, done.total]))
  var ties = List<Tie>(), taken = copy used
  for sum in sums {
    span = sum.span()
    if used.has(span.first) { continue }
    beside = totals_near(totals, span, 1)
    expected = beside.filter(total => not used.has(total.at) and @surely_belongs(sum, total))

    // Neither another row's total nor a distant one excuses a wrong total beside a row.
    tried = if expected.is_empty() {
      copy totals_near(totals, span, totals_tried)
    } else {
      beside.filter(total => not taken.has(total.at))
    }

    fitting = tried.filter(total => {
      @fit(sum, total.at) is :rounded
        and (expected.has(total)
          or (@could_belong(sum, total) and not @is_only_part(sum, total, beside)))
    })

    best = fitting.min_by(total => {
      (not total.is_named, taken.has(total.at), @between(span, total.at).size, -total.at)
    })

    if best is some(own) {
      taken.add(own.at)
      ties.push(Tie { sum, total: own.at })
    } else if expected.last() is some(last) {
      ties.push(Tie { sum, total: last.at })
    }
  }

  ties
}

fn Scene.numbers(self) -> List<Int> {
  var numbers = List<Int>()
  for at, token in @tokens {
    if token.kind is :number(_) { numbers.push(at) }
  }

  numbers
}

fn Scene.ties(self) -> List<Tie> {
  numbers = @numbers()
  if numbers.size < 3 { return [] }
  sums = @sums(numbers)
  if sums.is_empty() { return [] }
  totals = @totals(numbers, sums)
  confirmed = @confirmed_ties(sums, totals)
  confirmed + @inexact_ties(sums, totals, confirmed)
}

// The tokens of counts such as that of "120 boards at 127, total 15240", in a line whose lengths
// are millimetres with no unit. One with no noun after it is plainly a count anyway.
pub fn counts(tokens: [Token]) -> Set<Int> {
  has_noun = any at in 1..tokens.size {
    tokens[at].kind is :word
      and tokens[at - 1].kind is :number(Number { unit: none, .. })
      and not is_times(tokens[at].spelling)
  }

  if not has_noun { return Set() }
  ties = Scene { tokens, found: [], assumed: :mm }.ties()
  Set.of(ties.filter_map(found => if found.sum is :row(repeat) { repeat.count } else { none }))
}

// The length at `at`, if it's converted by itself.
fn lone_measure(found: [Figure], at: Int) -> Measure? {
  :lengths([measure]) = (try figure_at(found, at)).shape else return none
  if measure.at == at { measure } else { none }
}

// The rows that have been tied to no total, each with the length of its parts.
pub fn loose_rows(tokens: [Token], found: [Figure]) -> List<(Repeat, Length)> {
  scene = Scene { tokens, found }
  scene.sums(scene.numbers()).filter_map(sum => {
    :row(repeat) = sum else return none
    if not repeat.is_joined(tokens) { return none }
    (repeat, (try lone_measure(found, repeat.size)).length)
  })
}

// The named totals that have been tied to no sum.
pub fn loose_totals(tokens: [Token], found: [Figure]) -> List<Measure> {
  scene = Scene { tokens, found }
  numbers = scene.numbers()
  scene.totals(numbers, scene.sums(numbers))
    .filter(total => total.is_named)
    .filter_map(total => lone_measure(found, total.at))
}

// A total on another line has to have one of these words.
pub fn mentions_total(line: Str) -> Bool {
  lower = line.lower_ascii()
  lower.contains("total") or lower.contains("overall")
}

// Whether the sign at `at` sets off a row's total, as in "4 @ 190 mm - 760 mm total", and so makes
// no range or pair of its two lengths.
pub fn is_before_total(tokens: [Token], at: Int) -> Bool {
  if not (has_unit(tokens, at - 1) and has_unit(tokens, at + 1)) { return false }
  count = tokens[..at - 1].find_last_where(ends_phrase) else return false
  scene = Scene { tokens, found: [] }
  tokens[count].kind is :number(Number { unit: none, .. })
    and names_total(phrase(tokens, Span.at(at + 1)))
    and scene.fit(:row(Repeat { count, size: at - 1 }), at + 1) is not :wrong
}

// Whether a line's only number is a total, which a row or a chain on another line comes to.
pub fn is_total_of(line: Str, other: Str) -> Bool {
  if not mentions_total(line) { return false }
  if tokens.split(line).count(token => token.kind is :number(_)) != 1 { return false }

  both = tokens.split("{line} .\n{other}")
  scene = Scene { tokens: both, found: figures.find_apart(both, Names()), assumed: :mm }
  total = scene.numbers().first()
  scene.ties()
    .any(found => found.total == total and scene.fit(found.sum, found.total) is not :wrong)
}

fn Tie.figure(self, tokens: [Token]) -> Figure {
  claim result.shape is not :lumber(_)

  span = @sum.span()
  {
    match @sum {
      :chain(chain) => Figure { span, shape: :chain(chain.with_total(tokens, @total)) }
      :row(repeat) => Figure {
        span: Span.at(repeat.size),
        shape: :row(chains.read_repeat(tokens, repeat, @total)),
      }
    }
  } catch problem {
    Figure { span, shape: :unreadable(problem) }
  }
}

// Returns a line's figures in order, with each sum and its total in place of what they had been.
pub fn tie(tokens: [Token], take found: List<Figure>) -> List<Figure> {
  // It names no lumber.
  claim every figure in result { figure.shape is not :lumber(_) or (old found).has(figure) }

  ties = Scene { tokens, found }.ties()
  if ties.is_empty() { return found }
  var tied = List<Figure>(), taken = Set<Int>(), totals = Set<Int>()
  for each_tie in ties {
    span = each_tie.sum.span()
    ends = [span.first, span.end - 1]

    // Two sums can share a total, but no number has two other jobs.
    if ends.any(at => taken.has(at) or totals.has(at)) or taken.has(each_tie.total) { continue }
    taken.extend(ends)
    totals.add(each_tie.total)
    tied.push(each_tie.figure(tokens))
  }

  for at in totals { tied.push(Figure { span: Span.at(at), shape: :total }) }
  tied.append(
    found.filter(figure => not (taken.has(figure.span.first) or totals.has(figure.span.first)))
  )
  tied.sorted_by(figure => figure.span.first)
}
