// Finds asides: words in round brackets, or after "with", that have a limit on a figure or a count
// of their own, as in "spacing 100 mm (min height 1070 mm)". The "(min)" of "1070 mm (min)" is
// none.
import ./cues { Cue }
import ./labels
import ./tokens { Aside, Span, Token, has_unit, number_at, spelling_at }
import ./vocabulary {
  ends_clause, ends_sentence, is_label_word, is_min_or_max, is_times, leads_to_description,
}

fn is_count_word(word: Str) -> Bool {
  word is "one" | "two" | "three" | "four" | "five" | "six" | "seven" | "eight" | "nine" | "ten"
    | "eleven" | "twelve"
}

// Whether a token is a number that a limit could be on. Those of "Table 9" and "9.8.7" aren't.
fn is_quantity(words: [Token], at: Int) -> Bool {
  word = words[at]
  is_bolt_size = word.spelling == "m" and word.end - word.start > "m".size  // as in M12
  number = number_at(words, at) else return is_bolt_size or is_count_word(word.spelling)
  is_small = number.digits.size <= 2
  number.unit is not none
    or not (number.digits.count(".") > 1 or is_label_word(spelling_at(words, at - 1), is_small))
}

fn is_preposition(word: Str) -> Bool {
  leads_to_description(word) or word is "at" | "to" | "in" | "per" | "over" | "under"
}

fn is_verb(word: Str) -> Bool { word is "is" | "are" | "shall" | "must" | "should" }

// The number that a cue is about, among the words after it. It passes over one that only describes
// something, as in "max for 38 mm boards" and "min to BS 6180".
fn number_after(words: [Token], cue: Cue) -> Int? {
  var depth = 0, preposition: Str = ""
  for at in cue.span.end..words.size {
    (before, word, after) = (words[at - 1].spelling, words[at].spelling, spelling_at(words, at + 1))
    if word == "(" { depth += 1 }
    if word == ")" { depth -= 1 }
    if depth < 0 or ends_clause(word) or word is "if" | "when" | "where" | "unless" | "see" {
      break
    }

    if is_preposition(word) and not (word == "at" and before is "spaced" | "spacing") {
      preposition = words[at].spelling
    }

    if not is_quantity(words, at) { continue }
    if preposition == "" or before is ":" | "=" | "is" { return at }

    // The preposition of "min distance from edge 50 mm" has had its noun. That of "max for boards
    // of 38 mm" or "max for boards 38 mm thick" goes on.
    names_case = preposition is "for" | "with" | "using" | "at"
    has_noun = words[at - 1].kind is :word
      and not (is_preposition(before) or is_times(before) or before is "than" | "the" | "a" | "an")
      and not (before == "of" and names_case)
    is_last = after is "" | ")" | "and" or ends_clause(after)
    if has_noun and has_unit(words, at) and (is_last or not names_case) { return at }
  }

  none
}

// The number that a cue is about, among the words from `first` up to it.
fn number_before(words: [Token], first: Int, cue: Cue) -> Int? {
  var could_count = true
  for at in reverse first..cue.span.first {
    if has_unit(words, at) { return at }
    if ends_clause(words[at].spelling) { could_count = false }

    // That of "NBC 2020 min" is no count.
    is_short = (number_at(words, at)?.digits.size else 0) <= 3
    if could_count and is_short and is_quantity(words, at) {
      return if at > first and is_preposition(words[first].spelling) { none } else { at }
    }
  }

  none
}

// The number that one of a line's cues is about, from the token `first` on. It's nearer than the
// next cue of its kind.
fn own_number(tokens: [Token], found: [Cue], index: Int, first: Int) -> Int? {
  cue = found[index]
  end = found[index + 1..].first_where(next => next.is_stated == cue.is_stated)?.span.first
    else tokens.size
  (before, after) = (number_before(tokens, first, cue), number_after(tokens[..end], cue))
  looks_back = before == cue.span.first - 1
    or is_verb(spelling_at(tokens, cue.span.end))
    or spelling_at(tokens, cue.span.end) == ":"
  if looks_back { before else after } else { after else before }
}

// Whether words only give a limit again in feet and inches, as in `1070 mm (42" min)`.
fn is_in_inches(words: [Token]) -> Bool {
  names = labels.names_in(words)
  names.all(name => name is "in" | "inch" | "inches" | "ft" | "feet")
    and (not names.is_empty() or words.any(word => word.spelling is "\"" | "'" | "”" | "\u{2033}"))
}

// Whether a word such as "centres" is only part of a limit that's stated around its brackets, as in
// "Min spacing (50 mm centres)" and "Bolts (50 mm centres) min". `lead` is the words before them.
fn is_stated_outside(tokens: [Token], lead: Span, cue: Cue) -> Bool {
  if cue.is_stated { return false }
  has_length = any at in lead.first..lead.end {
    has_unit(tokens, at) and not leads_to_description(spelling_at(tokens, at - 1))
  }

  earlier = cues.find(tokens[lead.first..lead.end])
  is_stated_before = earlier.any(other => other.is_stated and other.rounding != cue.rounding)
    and earlier.any(other => not other.is_stated and other.rounding == cue.rounding)
  end = cue.span.end
  is_stated_after = spelling_at(tokens, end) == ")"
    and is_min_or_max(spelling_at(tokens, end + 1))
    and (end + 2 == tokens.size or ends_clause(spelling_at(tokens, end + 2)))
  not has_length and (is_stated_before or is_stated_after)
}

// Words that a bracket or a "with" has opened, and that are an aside once they have a limit.
data Opened { is_bracket: Bool, lead: Span, first: Int, has_limit: Bool = false }

// Whether words that began at a "with" end before this one. Their limit holds past a comma, as any
// does, but not past the verb of "Max span with min 2 bolts is 3 m".
fn Opened.ends_before(self, word: Str, is_after_number: Bool) -> Bool {
  if @is_bracket { return false }
  if word is ")" | ";" | "|" or ends_sentence(word) { return true }
  if not @has_limit { return word == "," or is_verb(word) }
  is_after_number and (word == ":" or is_verb(word))
}

// Returns them in the order that they end, so an inner one comes first.
fn find(tokens: [Token]) -> List<Span> {
  found = cues.find(tokens)
  var asides = List<Span>(), open = List<Opened>(), index = 0, lead_start = 0, last_number = 0
  for at, token in tokens {
    word = token.spelling
    while open.last() is some(inner) and inner.ends_before(word, last_number < at) {
      close(edit asides, edit open, at)
    }

    if word == ")" { close(edit asides, edit open, at + 1) }
    if word is "(" | "with" {
      open.push(Opened {
        is_bracket: word == "(",
        lead: Span { first: lead_start, end: at },
        first: at,
      })
    }

    if word is "(" | "with" or ends_clause(word) { lead_start = at + 1 }
    if found.get(index)?.span.first != at { continue }
    cue = found[index]
    if edit open.last() is some(inner) and not inner.has_limit {
      if own_number(tokens, found, index, inner.first + 1) is some(number)
          and not is_stated_outside(tokens, inner.lead, cue) {
        inner.has_limit = true
        last_number = number
      } else {
        // The "min" of "1070 mm (min, max gap 100 mm)" is in no aside.
        inner.first = cue.span.end
      }
    }

    index += 1
  }

  while not open.is_empty() { close(edit asides, edit open, tokens.size) }
  asides
}

fn close(edit asides: List<Span>, edit open: List<Opened>, end: Int) {
  if open.pop() is some(inner) and inner.has_limit { asides.push(Span { first: inner.first, end }) }
}

// Tells each token which aside it's in.
pub fn mark(edit tokens: [Token]) {
  if not tokens.any(token => token.spelling is "(" | "with") { return }
  var waiting = find(tokens).sorted_by(aside => -aside.first), open = List<Span>()
  for at in 0..tokens.size {
    while open.last() is some(inner) and inner.end <= at { _ = open.pop() }
    while waiting.last()?.first == at and waiting.pop() is some(aside) {
      end = min(aside.end, waiting.last()?.first else aside.end)
      if not is_in_inches(tokens[at..end]) { open.push(aside) }
    }

    if open.last() is some(inner) { tokens[at].aside = Aside(inner) }
  }
}
