// Splits a plan's text into numbers, words and symbols. A number includes its unit.
part dots

import scan { Scanner }
import unicode
import ./cues
import ./number { Number, Unit }
import ./vocabulary { is_centres, is_min_or_max, is_short_centres, is_short_min_or_max, is_times }

pub type Kind = number(Number) | word | symbol

// An aside is words in brackets, or after "with", that have a limit of their own. asides.stet finds
// them. They're ordered by where they begin, so one comes after any that it's inside.
pub type Aside { first: Int }

pub Aside is Ordered

pub fn Aside.new(span: Span) -> Aside { Aside { first: span.first } }

// The rest of a line, which all of its asides are inside.
pub const no_aside = Aside { first: -1 }

pub data Token {
  kind: Kind,
  spelling: Text,  // one spelling for all the ways to write a word or a symbol, and "" for a number
  start: Size,     // where it is in the text, in bytes
  end: Size,
  aside: Aside = no_aside,  // the innermost that it's in
}

// Whether a token is set aside from the words of `aside`, by being in one that begins later.
pub fn Token.is_aside_from(self, aside: Aside) -> Bool { @aside.first > aside.first }

// The tokens first..end of a list.
pub data Span { first: Int, end: Int }

pub fn Span.at(first: Int) -> Span { Span { first, end: first + 1 } }

// The spelling of the token at `at`, or "" past either end.
pub fn spelling_at(tokens: [Token], at: Int) -> Str {
  if tokens.get(at) is some(token) { token.spelling } else { "" }
}

pub fn number_at(tokens: [Token], at: Int) -> Number? {
  :number(number) = (try tokens.get(at)).kind else return none
  number
}

pub fn has_unit(tokens: [Token], at: Int) -> Bool { number_at(tokens, at)?.unit is not none }

// Whether the token at `at` is the number of a label such as "3.", "3)", "(3)" or "#3".
pub fn is_opening_label(tokens: [Token], at: Int) -> Bool {
  tokens.get(at) is some(token)
    and token.kind is :number(Number { opens_line: true, unit: none, .. })
}

const digit = ascii_set("0123456789")
const letter = ascii_set_where(c => c is 'a'..='z' | 'A'..='Z')

// No-break and thin spaces, which only ever group digits.
fn is_group_space(c: Char) -> Bool { c is '\u{a0}' | '\u{2009}' | '\u{202f}' }

fn is_fraction_sign(c: Char) -> Bool { c is '¼'..='¾' | '⅐'..='⅞' }

fn leading_digits(text: Str) -> Int { text.skip(0, digit) }

fn is_alphanumeric(c: Char?) -> Bool { c is some(it) and (it.is_digit() or unicode.is_letter(it)) }

fn first_char(text: Str) -> Char? {
  var rest = text
  rest.next_char()
}

fn last_char(text: Str) -> Char? {
  var rest = text
  rest.next_back()
}

// The most tokens that a limit takes, as "centre-to-centre" does.
const longest_limit = 5

// Whether a text that comes right after a length starts with a limit word.
fn starts_with_limit(text: Str) -> Bool {
  length = Token {
    kind: :number(Number { digits: "1", unit: :mm }),
    spelling: "",
    start: 0,
    end: 0,
  }

  var words: List<Token> = [length], rest = text
  while words.size <= longest_limit and not rest.is_empty() {
    word = read_word_or_symbol(rest, 0)
    rest = rest[word.end..].trim_start()
    words.push(word)
  }

  cues.find(words).any(cue => cue.span.first == 1)
}

// Reads a unit that has a limit word joined to it, as in "mmMAX", and returns it with its size.
fn read_joined_unit(text: Str) -> (Unit, Int)? {
  for size in 1..min(text.skip(0, letter), "millimetres".size + 1) {
    unit = Unit.from_word(text[..size].lower_ascii()) else continue
    if starts_with_limit(text[size..]) { return (unit, size) }
  }

  none
}

// Reads the unit at the start of `text`, and returns it with the number of bytes that it takes.
pub fn read_unit(text: Str) -> (Unit, Int)? {
  var scanner = scan.new(text)
  if not scanner.eat("-") {
    _ = scanner.eat_chars_while(c => c == ' ' or is_group_space(c))
  }

  gap = text[scanner.offset()..]
  if gap[..gap.size - gap.trim_start().size].has('\n') {
    _ = scanner.eat_chars_while(c => c.is_space())
  }

  start = scanner.offset()

  // The x of 38mmx89mm isn't part of the word.
  word = scanner.eat_chars_while(c => unicode.is_letter(c) and c is not 'x' | 'X')
  unit = Unit.from_word(word.lower_ascii()) else {
    (joined, size) = try read_joined_unit(text[start..])
    return (joined, start + size)
  }

  rest = text[scanner.offset()..]
  is_before_times =
    first_char(rest) is some('x' | 'X') and leading_digits(rest[1..].trim_start()) > 0
  if is_alphanumeric(first_char(rest)) and not is_before_times { return none }

  // An area, a volume or a speed isn't a length.
  if ["²", "³", "^", "/s"].any(suffix => rest.starts_with(suffix)) { return none }
  (unit, scanner.offset())
}

// Whether a number that has come this far could go on after a space, as 2 400 does. The 89 of
// 38x89 900 mm can't.
fn could_have_group(digits: Str, is_after_times: Bool) -> Bool {
  digits.size <= (if is_after_times { 1 } else { 2 }) and leading_digits(digits) == digits.size
}

fn read_number(text: Str, start: Size, before: [Token]) -> Token {
  var scanner = scan.new(text[start..]), digits = "", is_unclear = false
  previous = last_char(text[..start])
  is_after_times = spelling_at(before, before.size - 1) == "x"
  loop {
    digits += scanner.eat_while(digit)
    rest = text[start + scanner.offset()..]
    next = first_char(rest) else break
    group = leading_digits(rest[next.utf8_size()..])
    if next is '.' | ',' and group > 0 {
      // A comma may end a field, as in joist,4,900 mm and 38x89,900 mm.
      may_end_field =
        next == ',' and (previous == ',' or (is_after_times and digits.size >= 2 and group >= 3))
      if may_end_field and group > 3 { break }
      if may_end_field { is_unclear = true }
      digits.push_char(next)
    } else if is_fraction_sign(next) or (next is '\'' | '’' and group == 3) {
      is_unclear = true
    } else if next == ' ' and group == 3 and could_have_group(digits, is_after_times) {
      if is_alphanumeric(previous) and not is_after_times { break }
      if previous == '#' and is_first_on_line(text, start, before) { break }
      is_unclear = true
    } else if not (is_group_space(next) and group == 3) {
      break
    }

    _ = scanner.next()
  }

  var end = start + scanner.offset(), unit: Unit? = none
  if read_unit(text[end..]) is some((named, size)) {
    // 3M is a brand, and 10M is a size of rebar.
    if text[end..end + size] == "M" and not digits.has('.') { is_unclear = true }
    unit = named
    end += size
    if digits.has(',') and text.get(end) == ',' and is_alphanumeric(first_char(text[end + 1..])) {
      is_unclear = true
    }
  }

  is_parted = text[start..end].has('\n')
  Token { kind: :number(Number { digits, unit, is_unclear, is_parted }), spelling: "", start, end }
}

const spellings: List<(Text, Text)> = [
  ("×", "x"),
  ("–", "-"),
  ("—", "-"),
  ("−", "-"),
  ("->", "→"),
  ("=>", "→"),
  ("<=", "<"),
  ("≤", "<"),
  ("≦", "<"),
  ("⩽", "<"),
  (">=", ">"),
  ("≥", ">"),
  ("≧", ">"),
  ("⩾", ">"),
  ("+/-", "±"),
  ("+-", "±"),
  ("o.c", "oc"),
  ("o/c", "oc"),
  ("o. c", "oc"),
  ("o-c", "oc"),
  ("c/c", "oc"),
  ("c.c", "oc"),
  ("c. c", "oc"),
  ("'t", "not"),
  ("’t", "not"),
]

// Reads initials such as "A.F.F" or "A. F. F" as one word. Their last dot is left, since it may be
// a full stop.
fn read_initials(text: Str, start: Size) -> Token? {
  if not text[start].is_letter() or text.get(start + 1) != '.' { return none }
  separator: Str = if text.get(start + 2) == ' ' { ". " } else { "." }
  var end = start + 1
  while text[end..].strip_prefix(separator) is some(rest) and rest.skip(0, letter) == 1 {
    if is_alphanumeric(first_char(rest[1..])) { break }

    // With spaces, the letter could begin something else, as in "grid A. O.C.".
    is_alone = rest[1..].starts_with(".") and not is_alphanumeric(first_char(rest[2..]))
    if separator == ". " and not is_alone { break }
    end += separator.size + 1
  }

  if end == start + 1 { return none }
  Token { kind: :word, spelling: text[start..end].replace(separator, "").lower_ascii(), start, end }
}

pub fn is_initials(text: Str, word: Token) -> Bool {
  word.kind is :word and word.spelling.size > 1 and text[word.start + 1] == '.'
}

fn read_word_or_symbol(text: Str, start: Size) -> Token {
  rest = text[start..]
  for (written, spelling) in spellings {
    if not rest.first_bytes(written.size).equals_no_case_ascii(written) { continue }
    is_word = spelling is "oc" | "not"
    if is_word and is_alphanumeric(first_char(rest[written.size..])) { continue }
    if rest.first_bytes("c.c.a".size).equals_no_case_ascii("c.c.a") { continue }  // a preservative
    kind: Kind = if is_word { :word } else { :symbol }
    return Token { kind, spelling, start, end: start + written.size }
  }

  if read_initials(text, start) is some(initials) { return initials }
  (word, _) = unicode.split_prefix_where(rest, c => unicode.is_letter(c))
  if not word.is_empty() {
    return Token { kind: :word, spelling: word.lower_ascii(), start, end: start + word.size }
  }

  symbol = rest.first_chars(1)
  Token { kind: :symbol, spelling: symbol, start, end: start + symbol.size }
}

// Whether a number with no unit is the end of a name, such as M12 or H3.2.
fn is_part_of_name(token: Token, previous: Token) -> Bool {
  token.kind is :number(Number { unit: none, .. })
    and previous.kind is :word
    and previous.end == token.start
    and previous.spelling != "x"
}

fn is_operator(spelling: Str) -> Bool { is_times(spelling) or spelling is "+" | "=" | "@" }

// Whether only bullets come before `start` on its line, and no sum runs on from the line above.
fn is_first_on_line(text: Str, start: Size, before: [Token]) -> Bool {
  last = before.last_where(token => token.spelling is not "(" | "#" | "-" | "*" | "•" | "\u{feff}")
    else return true
  text[last.end..start].has('\n') and not is_operator(last.spelling)
}

// Whether the number at `at` is set off as a label at the start of its line.
fn opens_line(text: Str, tokens: [Token], at: Int) -> Bool {
  is_set_off = if spelling_at(tokens, at - 1) == "#" and tokens[at - 1].end == tokens[at].start {
    not is_times(spelling_at(tokens, at + 1))
  } else {
    spelling_at(tokens, at + 1) is "." | ")" and not is_operator(spelling_at(tokens, at + 2))
  }

  is_set_off and is_first_on_line(text, tokens[at].start, tokens[..at])
}

fn mark_labels(text: Str, edit tokens: [Token]) {
  var depth = 0
  for at in 0..tokens.size {
    if tokens[at].spelling == "(" { depth += 1 }
    if tokens[at].spelling == ")" and depth > 0 { depth -= 1 }
    if tokens[at].kind is not :number(Number { unit: none, is_unclear: false, .. }) { continue }

    // The "5)" of "2 x (140 + 5)" is no label, even if it has been wrapped onto a new line.
    is_label = depth == (if spelling_at(tokens, at - 1) == "(" { 1 } else { 0 })
      and opens_line(text, tokens, at)
    if is_label and edit tokens[at].kind is :number(number) { number.opens_line = true }
  }
}

pub fn split(text: Str) -> List<Token> {
  var tokens = List<Token>(), at: Size = 0
  while first_char(text[at..]) is some(c) {
    if c.is_space() or is_group_space(c) {
      at += c.utf8_size()
      continue
    }

    is_point = c == '.'
      and leading_digits(text[at + 1..]) > 0
      and (not is_alphanumeric(last_char(text[..at]))
        or spelling_at(tokens, tokens.size - 1) == "x")
      and last_char(text[..at]) != '.'
    token = if c.is_digit() or is_point {
      read_number(text, at, tokens)
    } else if spelling_at(tokens, tokens.size - 1) == ")"
        and read_joined_unit(text[at..]) is some((_, size)) {
      read_word_or_symbol(text[..at + size], at)  // the unit of "2 x (140 + 5) mmMAX"
    } else {
      read_word_or_symbol(text, at)
    }

    at = token.end
    is_dot = is_abbreviation_dot(text, token, tokens)
    if edit tokens.last() is some(previous) and (is_dot or is_part_of_name(token, previous)) {
      previous.end = token.end
    } else {
      tokens.push(token)
    }
  }

  mark_labels(text, edit tokens)
  tokens
}
