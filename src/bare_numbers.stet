// Finds the numbers in a list that may be missing their unit, so that each gets a warning.
import ./headings
import ./number { Number }
import ./quantities { is_other_quantity, smallest_length }
import ./shapes { Figure, figure_at }
import ./tokens { Token, has_unit }

// Whether a number is large enough to be a length, or has decimals as no count does.
fn looks_measured(number: Number) -> Bool {
  if number.digits.count(".") > 1 { return false }  // 9.8.7 is a section.
  (number.digits.to_int() else return true) >= smallest_length
}

// Whether the number at `at` is a length, by its own unit or by one that it shares.
fn is_length(tokens: [Token], found: [Figure], at: Int) -> Bool {
  figure = figure_at(found, at) else return false
  match figure.shape {
    :lengths(measures) =>
      measures.first() is some(first) and first.at <= at <= measures[measures.size - 1].at
    :chain(chain) => at != chain.terms[0].span.first or at == chain.terms[0].pieces[0].at
    :range(_, _) | :total => true
    :lumber(_) | :unreadable(_) => has_unit(tokens, at) and not figure.is_lumber()
  }
}

// The tokens of numbers such as the first two of "2400, 3000, 3600 mm". They could be lengths, or
// counts or years.
pub fn listed_before_lengths(text: Str, tokens: [Token], found: [Figure]) -> List<Int> {
  var bare = List<Int>(), is_before_length = false
  for at, token in reverse tokens {
    if token.spelling is "," | "and" | "or" { continue }
    :number(number) = token.kind else {
      is_before_length = false
      continue
    }

    if is_length(tokens, found, at) {
      is_before_length = true
      continue
    }

    is_before_length = is_before_length
      and looks_measured(number)
      and not is_other_quantity(tokens, at)
      and figure_at(found, at)?.shape is not some(:lumber(_) | :unreadable(_))
    if is_before_length { bare.push(at) }
  }

  if bare.is_empty() { return bare }
  start = headings.after_label(text, tokens)
  bare.filter(at => at >= start).reversed()
}
