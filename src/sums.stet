// Finds what could have a total in a line, and what could be one. totals.stet pairs them up.
import ./chains { Chain }
import ./number { Unit }
import ./phrases { Dimension, dimension_of, names_total, phrase }
import ./quantities { could_be_length, is_before_plural, is_short_label }
import ./rows { Repeat }
import ./shapes { Figure, figure_at }
import ./tokens { Span, Token, has_unit, spelling_at }
import ./vocabulary { is_times }

// Something that could have a total.
pub type Sum = row(Repeat) | chain(Chain)

pub fn Sum.span(self) -> Span {
  match self {
    :row(repeat) => repeat.span()
    :chain(chain) => chain.span
  }
}

// A length that stands by itself, and so could be a total.
pub data Total {
  at: Int,
  is_named: Bool,  // by a word such as "overall"
  dimension: Dimension?,
}

fn numbers_in(tokens: [Token]) -> List<Int> {
  var numbers = List<Int>()
  for at, token in tokens {
    if token.kind is :number(_) { numbers.push(at) }
  }

  numbers
}

// Whether a span's numbers are no part of a lumber size, a range, a chain or a larger figure.
fn is_free(found: [Figure], span: Span) -> Bool {
  [span.first, span.end - 1].all(at => {
    figure = figure_at(found, at) else return true
    span.first <= figure.span.first
      and figure.span.end <= span.end
      and figure.shape is :lengths(_) | :unreadable(_)
      and not figure.is_lumber()
  })
}

fn could_be_row(tokens: [Token], found: [Figure], repeat: Repeat, assumed: Unit?) -> Bool {
  span = repeat.span()
  is_of_lumber = is_times(spelling_at(tokens, span.end))
    or (figure_at(found, span.end) is some(next) and next.is_lumber())

  // The 4 of "2x4, total 8 m" is no length.
  could_be_name = is_short_label(tokens, repeat.size)
    and not repeat.is_sure(tokens)
    and not (assumed is not none and is_before_plural(tokens, repeat.count))
  is_free(found, span) and not is_of_lumber and not could_be_name
}

// The rows and chains that have no total among the figures found so far, in order. `assumed` is the
// unit of a plan that leaves its units out.
pub fn find_sums(tokens: [Token], found: [Figure], assumed: Unit? = none) -> List<Sum> {
  numbers = numbers_in(tokens)
  var sums = List<Sum>()
  for index in 1..numbers.size {
    repeat = Repeat.of(tokens, numbers[index - 1], numbers[index]) else continue
    if could_be_row(tokens, found, repeat, assumed) { sums.push(:row(repeat)) }
  }

  for figure in found {
    if figure.shape is :chain(chain) and chain.stated_total is none { sums.push(:chain(chain)) }
  }

  sums.sort_by(sum => sum.span().first)
  sums
}

// The lengths that could be the totals of those sums, in order.
pub fn find_totals(
  tokens: [Token],
  found: [Figure],
  sums: [Sum],
  assumed: Unit? = none,
) -> List<Total> {
  var counted = Set<Int>()
  for sum in sums {
    if sum is :row(repeat) and repeat.is_joined(tokens) {
      counted.extend([repeat.count, repeat.size])
    }
  }

  var totals = List<Total>()
  for at, token in tokens {
    if token.kind is not :number(_) or counted.has(at) or not is_free(found, Span.at(at)) {
      continue
    }

    words = phrase(tokens, Span.at(at))
    is_named = names_total(words)
    is_length = could_be_length(tokens, at, could_count: true) and not is_short_label(tokens, at)
    if is_length and (is_named or has_unit(tokens, at) or assumed is not none) {
      totals.push(Total { at, is_named, dimension: dimension_of(words) })
    }
  }

  totals
}
