// Ties a row or a chain to a total that no equals sign joins it to, as in
// "4 risers @ 190 mm (760 mm total)". Converted one by one, the figures wouldn't add up.
import ./chains
import ./cues
import ./number { Number, Unit }
import ./phrases { dimension_of, ends_phrase, phrase }
import ./quantities { is_before_plural }
import ./rows { Fit, Repeat }
import ./shapes { Figure }
import ./sums { Sum, Total, find_sums, find_totals }
import ./tape { Length }
import ./tokens { Span, Token, has_unit, number_at, spelling_at }
import ./vocabulary { ends_sentence }

// How many possible totals are tried on each side of a sum. This keeps a long line quick.
const totals_tried = 8

// A line, and the unit to assume if its plan leaves units out.
data Scene { tokens: [Token], assumed: Unit? }

fn Scene.number(self, at: Int) -> Number {
  number_at(@tokens, at) else panic("counts, sizes and totals are numbers")
}

fn Scene.between(self, span: Span, at: Int) -> [Token] {
  if at < span.first { @tokens[at + 1..span.first] } else { @tokens[span.end..at] }
}

// The unit of a repeat's length, which may be outside its brackets, as in "4 x (19) cm".
fn Scene.unit_of(self, repeat: Repeat) -> Unit? {
  if @number(repeat.size).unit is some(unit) { return unit }
  if spelling_at(@tokens, repeat.size + 1) != ")" { return none }
  Unit.from_word(spelling_at(@tokens, repeat.size + 2))
}

fn Scene.fit(self, sum: Sum, at: Int) -> Fit {
  match sum {
    :chain(chain) => if @length_at(at) == chain.whole { :exact } else { :wrong }
    :row(repeat) => {
      unit = @unit_of(repeat) else @number(at).unit else @assumed else return :wrong
      repeat.fit(@tokens, at, unit)
    }
  }
}

// The length of a number that has its own unit.
fn Scene.length_at(self, at: Int) -> Length? {
  number = @number(at)
  number.length(try number.unit) catch _ { return none }
}

// Ten joists at 400 mm centres don't span 4000 mm.
fn Scene.is_spacing(self, sum: Sum) -> Bool {
  sum is :row(repeat) and cues.find(phrase(@tokens, repeat.span())).any(cue => cue.is_spacing())
}

// Whether the words let a length that a sum comes to be its total, and not an accident.
fn Scene.could_belong(self, sum: Sum, total: Total) -> Bool {
  if sum is :row(repeat) {
    if total.at == repeat.count or total.at == repeat.size { return false }

    // The number may be a label, as in "Post 2 height 900 mm, length 1800 mm".
    is_count = repeat.is_joined(@tokens)
      or is_before_plural(@tokens, repeat.count)
      or spelling_at(@tokens, repeat.count - 1) is "/" | "÷"
    is_one = @number(repeat.count).digits == "1"
    is_label = spelling_at(@tokens, repeat.count + 1) == ":" and repeat.count < repeat.size
    if is_label or (is_one and not repeat.is_joined(@tokens)) { return false }
    if is_one or not is_count { return total.is_named }
  }

  if total.is_named { return true }
  is_apart = @between(sum.span(), total.at).any(token => {
    (ends_phrase(token) and token.spelling != "|") or token.spelling is "and" | "or"
  })

  // In a cut list, "2 @ 1200 mm, 2400 mm" is three pieces.
  is_stair =
    phrase(@tokens, sum.span()).any(word => word.spelling is "risers" | "treads" | "goings")
  is_equated = @between(sum.span(), total.at) is [_, sign] and sign.spelling == "="
  if @is_spacing(sum) {
    beside =
      spelling_at(@tokens, if total.at < sum.span().first { total.at + 1 } else { total.at - 1 })
    is_set_off = (beside is "(" | "→" and not is_apart)
      or (@between(sum.span(), total.at) is [.., comma, _]
        and comma.spelling == ","
        and beside == "=")
    return is_set_off and total.dimension != :length
  }

  total.dimension is not none or is_stair or is_equated or not is_apart
}

// A sum, the token of its total, and how the two compare.
pub data Tie { sum: Sum, total: Int, fit: Fit }

// The totals that are no more than `reach` from a sum, on either side.
fn totals_near(totals: [Total], span: Span, reach: Int) -> [Total] {
  next = totals.partition_point(total => total.at < span.first)
  totals[max(next - reach, 0)..min(next + reach, totals.size)]
}

// Ties each sum to the likeliest of the totals that it comes to exactly.
fn Scene.exact_ties(self, sums: [Sum], totals: [Total]) -> List<Tie> {
  var ties = List<Tie>(), used = Set<Int>()
  for sum in sums {
    first = sum.span().first
    near = totals_near(totals, sum.span(), totals_tried)
    fitting = near.filter(total => @fit(sum, total.at) is :exact and @could_belong(sum, total))
    best = fitting.min_by(
      total => (not total.is_named, used.has(total.at), (total.at - first).abs())
    ) else continue
    used.add(best.at)
    ties.push(Tie { sum, total: best.at, fit: :exact })
  }

  ties
}

// Whether the words alone make a length a sum's total, so that it's a mistake if they disagree.
fn Scene.surely_belongs(self, sum: Sum, total: Total) -> Bool {
  if not total.is_named or not has_unit(@tokens, total.at) or @is_spacing(sum) { return false }
  if sum is :row(repeat) and not (repeat.is_sure(@tokens) and repeat.is_joined(@tokens)) {
    return false
  }

  span = sum.span()
  is_apart = @between(span, total.at).any(token => {
    token.kind is :number(_) or (total.at < span.first and ends_sentence(token.spelling))
  })

  // Treads don't add up to a total rise, nor the boards' lengths to an overall width.
  measured = dimension_of(phrase(@tokens, span)) else :length
  not is_apart and (total.dimension else measured) == measured
}

// Whether a row is only part of a total, by a word such as "plus", or since one of `others` makes
// up the rest, as in "20 @ 140 mm and 5 mm, width 2805 mm".
fn Scene.is_only_part(self, sum: Sum, total: Total, others: [Total]) -> Bool {
  :row(repeat) = sum else return false
  if repeat.is_in_worded_sum(@tokens) { return true }
  count = @number(repeat.count).digits.to_int() else return false
  [some(size), some(whole)] = [repeat.size, total.at].map(at => @length_at(at)) else return false
  others.any(
    other => other.at != repeat.size
      and @length_at(other.at) is some(rest)
      and count.checked_mul(size) == whole - rest
  )
}

// Ties each sum that has no total yet to one that its size was rounded from, or else to one beside
// it that it ought to have come to.
fn Scene.inexact_ties(self, sums: [Sum], totals: [Total], exact: [Tie]) -> List<Tie> {
  used = Set.of(exact.flat_map(done => [done.sum.span().first, done.total]))
  var ties = List<Tie>(), taken = copy used
  for sum in sums {
    span = sum.span()
    if used.has(span.first) { continue }
    beside = totals_near(totals, span, 1)
    expected = beside.filter(total => not used.has(total.at) and @surely_belongs(sum, total))

    // Neither another row's total nor a distant one excuses a wrong total beside a row.
    tried = if expected.is_empty() {
      copy totals_near(totals, span, totals_tried)
    } else {
      beside.filter(total => not taken.has(total.at))
    }

    fitting = tried.filter(total => {
      @fit(sum, total.at) is :rounded
        and (expected.has(total)
          or (@could_belong(sum, total) and not @is_only_part(sum, total, beside)))
    })

    best = fitting.min_by(total => {
      (not total.is_named, taken.has(total.at), @between(span, total.at).size, -total.at)
    })

    if best is some(own) {
      taken.add(own.at)
      ties.push(Tie { sum, total: own.at, fit: :rounded })
    } else if expected.last() is some(last) {
      ties.push(Tie { sum, total: last.at, fit: @fit(sum, last.at) })
    }
  }

  ties
}

// Pairs a line's sums with their totals. `found` has the figures that have been read so far, whose
// numbers may be taken.
pub fn find_ties(tokens: [Token], found: [Figure], assumed: Unit? = none) -> List<Tie> {
  if tokens.count(token => token.kind is :number(_)) < 3 { return [] }
  sums = find_sums(tokens, found, assumed)
  if sums.is_empty() { return [] }
  totals = find_totals(tokens, found, sums, assumed)
  scene = Scene { tokens, assumed }
  exact = scene.exact_ties(sums, totals)
  exact + scene.inexact_ties(sums, totals, exact)
}

fn Tie.figure(self, tokens: [Token]) -> Figure {
  claim result.shape is not :lumber(_)

  span = @sum.span()
  {
    match @sum {
      :chain(chain) => Figure { span, shape: :chain(chain.with_total(tokens, @total)) }
      :row(repeat) => Figure {
        span: Span.at(repeat.size),
        shape: :chain(chains.read_repeat(tokens, repeat, @total)),
      }
    }
  } catch problem {
    Figure { span, shape: :unreadable(problem) }
  }
}

// Returns a line's figures in order, with each sum and its total in place of what they had been.
pub fn tie(tokens: [Token], take found: List<Figure>) -> List<Figure> {
  // It names no lumber.
  claim every figure in result { figure.shape is not :lumber(_) or (old found).has(figure) }

  ties = find_ties(tokens, found)
  if ties.is_empty() { return found }
  var tied = List<Figure>(), taken = Set<Int>(), totals = Set<Int>()
  for each_tie in ties {
    span = each_tie.sum.span()
    ends = [span.first, span.end - 1]

    // Two sums can share a total, but no number has two other jobs.
    if ends.any(at => taken.has(at) or totals.has(at)) or taken.has(each_tie.total) { continue }
    taken.extend(ends)
    totals.add(each_tie.total)
    tied.push(each_tie.figure(tokens))
  }

  for at in totals { tied.push(Figure { span: Span.at(at), shape: :total }) }
  tied.append(
    found.filter(figure => not (taken.has(figure.span.first) or totals.has(figure.span.first)))
  )
  tied.sorted_by(figure => figure.span.first)
}
