// Tells a heading, whose limit is for the lines below it, from a note that has a limit of its own.
import unicode
import ./cues { Cue }
import ./labels
import ./quantities { is_other_quantity }
import ./shapes { Figure }
import ./tokens { Token, is_opening_label, number_at, spelling_at }
import ./vocabulary { ends_sentence, is_label_word }

// Whether a line begins with a heading's mark. The # of "#2 pine" is none.
pub fn has_mark(line: Str) -> Bool {
  unicode.trim(line.trim_prefix("\u{feff}")).strip_prefix("#") is some(rest)
    and rest.get(0) is not some('0'..='9')
}

// The token after a label's number, which may go on as in 2-1 or 3a.
fn after_label_number(tokens: [Token], at: Int) -> Int {
  var end = at + 1
  while tokens.get(end) is some(next) and next.start == tokens[end - 1].end {
    if next.spelling == "-" and number_at(tokens, end + 1) is not none {
      end += 2
    } else if next.kind is :word and next.spelling.size == 1 and next.spelling != "x" {
      end += 1
    } else {
      break
    }
  }

  end
}

// Whether a line's first number, which is at `at`, only labels the line.
fn is_label(text: Str, tokens: [Token], at: Int) -> Bool {
  if is_opening_label(tokens, at) and tokens[..at].all(token => token.kind is :symbol) {
    return true
  }

  number = number_at(tokens, at) else panic("a label has a number")
  is_small = number.digits.size <= 2
  end = after_label_number(tokens, at)
  next = spelling_at(tokens, end)
  if tokens[..at].any(token => token.spelling == ":") { return false }

  // A single letter is part of the label, as in "Table A-2".
  words = tokens[..at].filter(token => token.kind is :word and token.spelling.size > 1)
  if words is [word] { return next == ":" or is_label_word(word.spelling, is_small) }
  if not words.is_empty() { return false }
  if next is "." | ")" | ":" { return true }

  // "3.1 Joists" and "3 Maximum spans" are titles, but "17.5 MPa min" and "2 Bolts min" aren't.
  title = if next == "-" { end + 1 } else { end }
  word = tokens.get(title) else return false
  is_limit = not cues.find(tokens[title..title + 1]).is_empty()
  text[word.start] is 'A'..='Z'
    and word.spelling is not "and" | "or"
    and not is_other_quantity(tokens, at)
    and (number.digits.has('.') or (is_small and is_limit))
}

// The token after the number of a label that opens a line, or 0 if there's none.
pub fn after_label(text: Str, tokens: [Token]) -> Int {
  at = tokens.find_where(token => token.kind is :number(_)) else return 0
  if is_label(text, tokens, at) { after_label_number(tokens, at) } else { 0 }
}

// The token of a line's first number, apart from a label that opens the line.
fn first_number(text: Str, tokens: [Token]) -> Int? {
  end = after_label(text, tokens)
  end + try tokens[end..].find_where(token => token.kind is :number(_))
}

// The token of a "See" or "Refer" that's the first word of its line, leaving out a label's letter.
fn find_reference(text: Str, tokens: [Token]) -> Int? {
  var last_end: Size = 0
  for at, token in tokens {
    if token.kind is not :word or token.spelling.size == 1 { continue }
    is_first = last_end == 0 or text[last_end..token.start].has('\n')
    is_compound = text[token.end..].bytes is ['-', next, ..] and next.is_letter()  // see-through
    if is_first and token.spelling is "see" | "refer" and not is_compound { return at }
    last_end = token.end
  }

  none
}

// Returns the cues of a line that has no lengths, such as "Maximum spans:", for the lines below it.
// A whole sentence isn't a heading, nor is a reference. The cue of "min 2 screws" is spent, and so
// is that of "25 MPa min" unless the line is marked as a heading.
fn cues_of(text: Str, tokens: [Token]) -> List<Cue> {
  last = spelling_at(tokens, tokens.size - 1)
  if ends_sentence(last) { return [] }
  is_marked = last == ":" or has_mark(text)
  end = if is_marked { tokens.size } else { first_number(text, tokens) else tokens.size }
  reference = find_reference(text, tokens) else tokens.size
  cues.find(tokens).filter(cue => {
    cue.span.first < min(end, reference)
      and cue.side is :either_side | :later
      and number_at(tokens, cue.span.end) is none
  })
}

// The limit that a heading puts on the lines below it, as far as the next blank line.
pub type Heading {
  pub readonly cues: List<Cue> = [],
  is_about_whole: Bool = false,
  has_lines: Bool = false,
}

pub fn Heading.new() -> Heading { Heading {} }

// As much of it as is about a chain's parts.
pub fn Heading.part_cues(self) -> [Cue] {
  if @is_about_whole { [] } else { @cues }
}

// The heading that holds below a line.
pub fn Heading.after(take self, text: Str, line: [Token], found: [Figure]) -> Heading {
  // A blank line may set a heading off from its own list.
  if line.is_empty() {
    return if @has_lines { Heading {} } else { self }
  }

  if found.all(figure => figure.is_lumber()) {
    new_cues = cues_of(text, line)
    if not new_cues.is_empty() {
      return Heading { cues: new_cues, is_about_whole: labels.is_about_whole(line) }
    }
  }

  // The rule under a title isn't one of its lines.
  Heading { ..self, has_lines: @has_lines or line.any(token => token.kind is not :symbol) }
}
