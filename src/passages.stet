// Splits a plan into passages, which are converted one at a time. A passage is a line, together
// with any lines that its sentence or its chain wraps onto, or that has its total.
import ./figures
import ./headings
import ./lumber { Names }
import ./phrases { mentions_total }
import ./tokens { Span, Token }
import ./totals
import ./vocabulary { ends_sentence, is_label_word, is_min_or_max }

pub data Passage {
  text: Str,
  line: Int,
  stop: Size?,  // where a total's own line meets the line that it's the total of
}

// A full stop is put between a total's line and its row's, so that neither takes the other's limit.
pub fn Passage.tokens(self) -> List<Token> {
  var words = tokens.split(@text)
  if @stop is some(at) {
    full_stop = Token { kind: :symbol, spelling: ".", start: at, end: at }
    words.insert(words.partition_point(word => word.start < at), full_stop)
  }

  words
}

// A line this long that stops without punctuation was probably wrapped, and isn't a list's item.
const wrapped_line_bytes = 60

// `word` is in lower case.
fn is_connecting_word(word: Str) -> Bool {
  word is "a" | "an" | "the" | "of" | "at" | "to" | "than" | "be" | "is" | "are" | "not" | "and"
    | "or" | "with" | "x" | "exceed" | "no" | "shall" | "must"
}

// Units such as mm and kPa, and the x of 38x89 are often small, even among capitals.
fn is_in_capitals(line: Str) -> Bool {
  line.bytes.any(byte => byte is 'A'..='Z')
    and line.bytes.split_where(byte => byte is not 'a'..='z').all(small => {
      ["", "x", "m", "cm", "mm", "mmx", "k", "a", "kg"].any(usual => small == usual.bytes)
    })
}

const label_punctuation = ascii_set("().#")

// Whether a word is a list's bullet, or a label such as "3.", "#3" or "(b)".
fn is_list_marker(word: Str) -> Bool {
  if word is "-" | "*" | "•" { return true }
  label = word.trim_chars(label_punctuation)
  word.size > label.size and (label.size == 1 or label.to_int() is some(0..=99))
}

// Whether the line below is like the "= 2470 mm" of a row.
fn is_total_of_row(above: Str, below: Str) -> Bool {
  if not (below.starts_with("=") and below.bytes.any(byte => byte.is_digit())) { return false }
  joined = tokens.split("{above} {below}")
  figures.find_row(joined, Span { first: 0, end: joined.size }, Names(), assumed: :mm) is not none
}

// Whether a line break comes between a number and its unit.
fn parts_unit(above: Str, below: Str) -> Bool {
  if above.trim_suffix("-").bytes.last() is not some('0'..='9') { return false }
  if tokens.read_unit(below) is none { return false }

  // These are a list's item and a name.
  if below.starts_with("m)") and not above.has('(') { return false }
  if below.starts_with("M.") and not is_in_capitals(below) { return false }
  tokens.split(above.trim_suffix("-")).last()?.kind is some(:number(_))
}

// Whether a line's last word leaves its sentence unfinished. `words` is in lower case.
fn ends_in_connecting_word(line: Str, words: [Str]) -> Bool {
  match words {
    [.., "a" | "x"] => line[line.size - 1] is 'a' | 'x'  // The capitals label grids.

    // These are a table's cell and the count "12 no", unlike "at level 2 no".
    [.., "|", "no"] => false
    [.., name, count, "no"] if count.to_int() is some(1..=999) =>
      is_label_word(name.trim_suffix("."), true)
    else => is_connecting_word(words[words.size - 1])
  }
}

// Whether a line ends in a limit whose figure is still to come. `words` is in lower case.
fn is_limit_to_come(above: Str, words: [Str], below: Str) -> Bool {
  if words is ["least" | "most"] { return true }
  [.., word, last] = words else return false
  if not (is_min_or_max(last) or last is "least" | "most") { return false }

  // "At least" can end a note too, and then the next one begins with a capital. Where every word
  // does, only an article shows that "WITH A MINIMUM" goes on.
  is_capitalized = below.bytes is ['A'..='Z', second, ..] and not second.is_digit()
  if not is_capitalized { return is_connecting_word(word) }
  word is "a" | "the"
    and words is not [.., "is" | "are" | "as" | "grid", _, _]
    and is_in_capitals(above)
    and is_in_capitals(below)
}

// Whether a line carries on to the next.
type Carry = no | yes | if_it_reaches_a_stop

fn Carry.only_if(condition: Bool) -> Carry {
  if condition { :yes } else { :no }
}

fn carry_between(line: Str, next: Str) -> Carry {
  (above, below) = (line.trim(), next.trim())
  if above.is_empty() or below.is_empty() or headings.has_mark(next) { return :no }
  if above.ends_with("+") or above.ends_with("=") {
    // A ruled line such as +---+ or ==== is no chain.
    return Carry.only_if(above.bytes.any(byte => byte.is_digit()))
  }

  if is_total_of_row(above, below) or parts_unit(above, below) { return :yes }

  // A plus at the start of each line is a list's bullet.
  if below.starts_with("+") or below.starts_with("=") {
    return Carry.only_if(
      above.trim_prefix("+").has('+') and above.bytes.any(byte => byte.is_digit())
    )
  }

  lower = above.lower_ascii()
  words = lower.words().list()
  if ends_in_connecting_word(above, words) { return :yes }
  if is_list_marker(below.cut(' ').0) { return :no }
  if is_limit_to_come(above, words, below) { return :yes }

  if above.size < wrapped_line_bytes { return :no }
  last = above[above.size - 1]
  is_unfinished =
    last.is_letter() or last.is_digit() or last == ',' or tokens.ends_in_abbreviation(above, below)
  if not is_unfinished { return :no }
  match below[0] {
    'a'..='z' => :yes
    'A'..='Z' if is_in_capitals(above) and is_in_capitals(below) => :if_it_reaches_a_stop
    else => :no
  }
}

// An abbreviation's dot is a full stop too if it ends its line.
fn has_full_stop(line: Str) -> Bool {
  line.trim_end().ends_with(".") or tokens.split(line).any(token => ends_sentence(token.spelling))
}

// For each line, whether its sentence or its chain carries on to the next.
fn find_wraps(lines: [Str]) -> List<Bool> {
  var wraps = List.filled(lines.size, false), reaches_stop = false
  for index in reverse 1..lines.size {
    carry = carry_between(lines[index - 1], lines[index])
    reaches_stop = carry is not :no and (reaches_stop or has_full_stop(lines[index]))
    wraps[index - 1] = carry is :yes or reaches_stop
  }

  wraps
}

// Whether a line's only number is a total, which a row or a chain on another line comes to.
fn is_lone_total_of(line: Str, other: Str) -> Bool {
  if not mentions_total(line) { return false }
  if tokens.split(line).count(token => token.kind is :number(_)) != 1 { return false }

  both = tokens.split("{line} .\n{other}")
  total = both.find_where(token => token.kind is :number(_))
  ties = totals.find_ties(both, figures.find_apart(both, Names()), assumed: :mm)
  ties.any(tie => tie.total == total and tie.fit is not :wrong)
}

pub fn split(text: Str) -> List<Passage> {
  // The passages are the whole plan, in order.
  claim result.flat_map(passage => passage.text.bytes) == text.bytes

  lines = text.split_inclusive('\n')
  prove lines.sum(line => line.size) == text.size
  wraps = find_wraps(lines)
  var passages = List<Passage>(), start: Size = 0, end: Size = 0, first_line = 1
  var stop: Size? = none
  for index, line in lines {
    invariant start <= end <= text.size and (index < lines.size or start == end)
    invariant passages.flat_map(passage => passage.text.bytes) == text.bytes[..start]

    end += line.size
    if lines.get(index + 1) is some(next) and not headings.has_mark(next) {
      if wraps[index] { continue }
      above = text[start..end]
      if stop is none and (is_lone_total_of(next, above) or is_lone_total_of(above, next)) {
        stop = above.size
        continue
      }
    }

    passages.push(Passage { text: text[start..end], line: first_line, stop })
    stop = none
    start = end
    first_line = index + 2
  }

  passages
}
