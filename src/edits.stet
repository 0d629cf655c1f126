// Puts converted figures into a plan's text. This is the only code that changes the text.
import ./tape { Rounding }
import ./tokens { Span, Token }

// A figure at start..end of the text, and what it has been converted to.
pub data Edit { start: Size, end: Size, converted: Text, rounding: Rounding }

pub fn Edit.new(tokens: [Token], figure: Span, converted: Str, rounding: Rounding) -> Edit {
  Edit { start: tokens[figure.first].start, end: tokens[figure.end - 1].end, converted, rounding }
}

table note(rounding: Rounding) -> Str {
  :nearest => ""
  :up      => ", up"
  :down    => ", down"
}

// Writes a converted figure with its original beside it, as in 1" [25 mm, up].
pub fn beside(converted: Str, original: Str, rounding: Rounding) -> Text {
  "{converted} [{original}{note(rounding)}]"
}

// The edits can't overlap.
pub fn apply(text: Str, edits: [Edit]) -> Text {
  var output = "", done: Size = 0
  for Edit { start, end, converted, rounding } in edits.sorted_by(change => change.start) {
    output += text[done..start]

    // Without a space, L300mm would become L11 13/16".
    if output.bytes.last() is some(byte) and (byte.is_letter() or byte.is_digit()) { output += " " }

    output += beside(converted, text[start..end], rounding)
    done = end
  }

  output + text[done..]
}
