// Puts converted figures into a plan's text. This is the only code that changes the text.
import ./tape { Rounding }
import ./tokens { Span, Token }

// What follows a figure's original.
pub table Note | suffix: Str {
  plain        | ""
  up           | ", up"
  down         | ", down"
  stock        | ", stock"
}

pub table note_for(rounding: Rounding) -> Note {
  :nearest => :plain
  :up      => :up
  :down    => :down
}

// A figure at start..end of the text, and what it has been converted to.
pub data Edit { start: Size, end: Size, converted: Text, note: Note }

pub fn Edit.new(tokens: [Token], figure: Span, converted: Str, note: Note) -> Edit {
  Edit { start: tokens[figure.first].start, end: tokens[figure.end - 1].end, converted, note }
}

// Writes a converted figure with its original beside it, as in 1" [25 mm, up].
pub fn beside(converted: Str, original: Str, note: Note) -> Text {
  "{converted} [{original}{note.suffix}]"
}

// Whether a fraction would be read as part of the number before it, as in 4 1/2" or 4-1/2".
fn runs_together(lead: [u8], converted: Str) -> Bool {
  is_fraction = converted.has('/') and not converted.has(' ')
  is_fraction and lead.last_where(byte => not could_be_gap(byte)) is some('0'..='9')
}

// Whether a byte is in one of the spaces or dashes.
fn could_be_gap(byte: u8) -> Bool { " \t\u{a0}\u{2009}\u{202f}-–—".bytes.has(byte) }

// What a reader sees in place of a figure: its conversion, and then its original in brackets.
spec fn pair_for(text: [u8], change: Edit) -> [u8] {
  if not (change.start <= change.end <= text.size) { return [] }
  closing = match change.note {
    :plain => "]"
    :up => ", up]"
    :down => ", down]"
    :stock => ", stock]"
  }

  change.converted.bytes + " [".bytes + text[change.start..change.end] + closing.bytes
}

// The text as far as `end`, with each of these figures made a pair. Nothing else is changed, but
// for a space or round brackets that part a pair from a word or a number before it.
spec fn annotated(text: [u8], edits: [Edit], end: Int) -> [u8] {
  if not (0 <= end <= text.size) { return [] }
  last = edits.last() else return text[..end]
  if last.end > end { return [] }
  lead = annotated(text, edits[..edits.size - 1], last.start)
  is_joined = lead.last() is some('a'..='z' | 'A'..='Z' | '0'..='9')
  spaced = if is_joined { lead + [' '] } else { lead }
  is_after_number = lead.last_where(byte => not could_be_gap(byte)) is some('0'..='9')
  if is_after_number and last.converted.has('/') and not last.converted.has(' ') {
    spaced + ['('] + pair_for(text, last) + [')'] + text[last.end..end]
  } else {
    spaced + pair_for(text, last) + text[last.end..end]
  }
}

fn in_order(edits: [Edit]) -> List<Edit> { edits.sorted_by(change => change.start) }

// The edits can't overlap.
pub fn apply(text: Str, edits: [Edit]) -> Text {
  // Nothing in the text is lost or moved.
  claim result.bytes == annotated(text, in_order(edits), text.size)

  // No figure is converted without its original beside it.
  claim every change in edits { result.bytes.contains(pair_for(text, change)) }

  sorted = in_order(edits)
  var output = "", done: Size = 0
  for at, Edit { start, end, converted, note } in sorted {
    invariant done <= text.size and done == (if at == 0 { 0 } else { sorted[at - 1].end })
    invariant output.bytes == annotated(text, sorted[..at], done)
    invariant every change in sorted[..at] { output.bytes.contains(pair_for(text, change)) }

    output += text[done..start]
    needs_brackets = runs_together(output, converted)

    // Without a space, L300mm would become L11 13/16".
    if output.bytes.last() is some(byte) and (byte.is_letter() or byte.is_digit()) { output += " " }

    if needs_brackets { output += "(" }
    output += beside(converted, text[start..end], note)
    if needs_brackets { output += ")" }
    done = end
  }

  output + text[done..]
}
