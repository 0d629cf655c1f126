// Splits a plan into passages, which are converted one at a time. A passage is a line, together
// with any lines that its sentence or its chain wraps onto, or that has its total.
import ./headings
import ./lumber { Names }
import ./rows
import ./tokens { Span, Token }
import ./totals

pub data Passage {
  text: Str,
  line: Int,
  stop: Size?,  // where a total's own line meets the line that it's the total of
}

// A full stop is put between a total's line and its row's, so that neither takes the other's limit.
pub fn Passage.tokens(self) -> List<Token> {
  var words = tokens.split(@text)
  if @stop is some(at) {
    full_stop = Token { kind: :symbol, spelling: ".", start: at, end: at }
    words.insert(words.partition_point(word => word.start < at), full_stop)
  }

  words
}

// A line this long that stops without punctuation was probably wrapped, and isn't a list's item.
const wrapped_line_bytes = 60

fn is_connecting_word(word: Str) -> Bool {
  word is "a" | "an" | "the" | "of" | "at" | "to" | "than" | "be" | "is" | "are" | "not" | "and"
    | "or" | "with" | "x" | "exceed"
}

const label_punctuation = ascii_set("().#")

// Whether a word is a list's bullet, or a label such as "3.", "#3" or "(b)".
fn is_list_marker(word: Str) -> Bool {
  if word is "-" | "*" | "•" { return true }
  label = word.trim_chars(label_punctuation)
  word.size > label.size and (label.size == 1 or label.to_int() is some(0..=99))
}

fn is_total_of_row(above: Str, below: Str) -> Bool {
  if not (below.starts_with("=") and below.bytes.any(byte => byte.is_digit())) { return false }
  joined = tokens.split("{above} {below}")
  rows.find(joined, Span { first: 0, end: joined.size }, Names(), assumed: :mm) is not none
}

fn continues(line: Str, next: Str) -> Bool {
  (above, below) = (line.trim(), next.trim())
  if above.is_empty() or below.is_empty() { return false }
  if above.ends_with("+") or above.ends_with("=") {
    // A ruled line such as +---+ or ==== is no chain.
    return above.bytes.any(byte => byte.is_digit())
  }

  if is_total_of_row(above, below) { return true }

  // A plus at the start of each line is a list's bullet.
  if below.starts_with("+") or below.starts_with("=") {
    return above.trim_prefix("+").has('+') and above.bytes.any(byte => byte.is_digit())
  }

  words = above.words().list().reversed()
  if is_connecting_word(words[0]) { return true }
  if is_list_marker(below.cut(' ').0) { return false }

  // "At least" can end a note too, and then the next one begins with a capital.
  is_capitalized = below.bytes is ['A'..='Z', second, ..] and not second.is_digit()
  is_limit_to_come = words is ["min" | "max" | "minimum" | "maximum" | "least" | "most", word, ..]
    and is_connecting_word(word)
  if is_limit_to_come and not is_capitalized { return true }

  last = above[above.size - 1]
  above.size >= wrapped_line_bytes
    and (last.is_letter() or last.is_digit() or last == ',')
    and below[0] is 'a'..='z'
}

pub fn split(text: Str) -> List<Passage> {
  // The passages are the whole plan, in order.
  claim result.flat_map(passage => passage.text.bytes) == text.bytes

  lines = text.split_inclusive('\n')
  prove lines.sum(line => line.size) == text.size
  var passages = List<Passage>(), start: Size = 0, end: Size = 0, first_line = 1
  var stop: Size? = none
  for index, line in lines {
    invariant start <= end <= text.size and (index < lines.size or start == end)
    invariant passages.flat_map(passage => passage.text.bytes) == text.bytes[..start]

    end += line.size
    if lines.get(index + 1) is some(next) and not headings.has_mark(next) {
      if continues(line, next) { continue }
      above = text[start..end]
      if stop is none and (totals.is_total_of(next, above) or totals.is_total_of(above, next)) {
        stop = above.size
        continue
      }
    }

    passages.push(Passage { text: text[start..end], line: first_line, stop })
    stop = none
    start = end
    first_line = index + 2
  }

  passages
}
