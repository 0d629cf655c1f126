// Finds lengths that come to a total with no plus signs between them, as in
// "140 mm, 4 mm, 140 mm, total 284 mm". Converted one by one, they wouldn't add up. They aren't
// made a chain, since a limit before a list is on each length, and one before a chain is on its
// total.
import ./phrases { names_total, phrase }
import ./rows { Repeat }
import ./shapes { Figure, figure_at }
import ./tape { Length }
import ./tokens { Span, Token, has_unit, is_opening_label, number_at }
import ./vocabulary { ends_clause }

// A length, or a repeat of one, and what it comes to.
data Item { span: Span, length: Length }

// `previous` is the token of the number before the one at `at`.
fn read_item(tokens: [Token], previous: Int?, at: Int) -> Item? {
  number = try number_at(tokens, at)
  length = number.length(try number.unit) catch _ { return none }
  if previous is some(count) and not (has_unit(tokens, count) or is_opening_label(tokens, count)) {
    repeat = Repeat { count, size: at }
    if repeat.is_joined(tokens) {
      times = try (try number_at(tokens, count)).digits.to_int()
      return Item { span: repeat.span(), length: try Length.of(try times.checked_mul(length)) }
    }
  }

  Item { span: Span.at(at), length }
}

// A lumber size, a range or a chain ends a list. A row with a rounded size doesn't, since the total
// of "5 mm plus 20 @ 140 mm = 2805 mm" only fits the row by chance.
fn read_lists(tokens: [Token], found: [Figure]) -> List<List<Item>> {
  var lists: List<List<Item>> = [[]], previous: Int? = none
  for at, token in tokens {
    :number(number) = token.kind else continue
    is_free = if figure_at(found, at) is some(figure) {
      (figure.shape is :lengths([_]) | :unreadable(_) and not figure.is_lumber())
        or (figure.shape is :chain(chain) and chain.has_rounded_size())
    } else {
      true
    }

    if is_free and read_item(tokens, previous, at) is some(item) {
      lists[lists.size - 1].push(item)
    } else if number.unit is not none or not is_free {
      lists.push([])
    }

    previous = at
  }

  lists
}

// Whether an item is named as a total, or an equals sign joins it to the one on the side of `step`.
// That of "A = 5 mm, B = 10 mm" doesn't.
fn is_total(tokens: [Token], items: [Item], at: Int, step: Int) -> Bool {
  own = items[at].span
  other = (items.get(at + step) else return false).span
  if own != Span.at(own.first) { return false }
  between = tokens[min(own.end, other.end)..max(own.first, other.first)]
  names_total(phrase(tokens, own))
    or (between.any(word => word.spelling == "=")
      and not between.any(word => ends_clause(word.spelling)))
}

// The span of a total and of two or more items beside it that come to it. `step` says which side.
fn sum_beside(tokens: [Token], items: [Item], total: Int, step: Int) -> Span? {
  if not is_total(tokens, items, total, step) { return none }
  var left: Int = items[total].length, at = total
  while left > 0 {
    at += step
    left -= (try items.get(at)).length
  }

  if left < 0 or (at - total).abs() < 2 { return none }
  Span { first: items[min(at, total)].span.first, end: items[max(at, total)].span.end }
}

fn find_lists(tokens: [Token], found: [Figure]) -> List<Span> {
  var sums = List<Span>()
  if not (names_total(tokens) or tokens.any(token => token.spelling == "=")) { return sums }
  for items in read_lists(tokens, found) {
    for at in 0..items.size {
      sums.push(
        sum_beside(tokens, items, at, -1) else sum_beside(tokens, items, at, 1) else continue
      )
    }
  }

  sums
}

// Returns a line's figures in order, with each such list and its total as one that can't be read.
pub fn leave_whole(tokens: [Token], take found: List<Figure>) -> List<Figure> {
  // It names no lumber.
  claim every figure in result { figure.shape is not :lumber(_) or (old found).has(figure) }

  sums = find_lists(tokens, found).map(span => Figure { span, shape: :unreadable(:unclear_chain) })
  if sums.is_empty() { return found }
  var merged = List<Figure>()
  for figure in (found + sums).sorted_by(other => other.span.first) {
    if edit merged.last() is some(last) and figure.span.first < last.span.end {
      last.span.end = max(last.span.end, figure.span.end)
      last.shape = :unreadable(:unclear_chain)
    } else {
      merged.push(figure)
    }
  }

  merged
}
