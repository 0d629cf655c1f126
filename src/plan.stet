// Converts a whole plan, a line at a time.
import ./edits { Edit }
import ./problem { Problem }
import ./tape { Tape }
import ./tokens

// How the shop wants its figures.
pub data Shop { tape: Tape = Tape {} }

pub data Warning { line: Int, figure: Text, problem: Problem }

pub data Converted { text: Text = "", warnings: List<Warning> = [] }

fn Converted.add_line(edit self, text: Str, line: Int, shop: Shop) {
  var changes = List<Edit>()
  for token in tokens.split(text) {
    :number(number) = token.kind else continue
    unit = number.unit else continue
    length = number.length(unit) catch problem {
      @warnings.push(Warning { line, figure: text[token.start..token.end], problem })
      continue
    }

    converted = shop.tape.show(shop.tape.round(length, :nearest))
    changes.push(Edit { start: token.start, end: token.end, converted })
  }

  @text += edits.apply(text, changes)
}

pub fn convert(text: Str, shop: Shop) -> Converted {
  var converted = Converted {}
  for index, line in text.split_inclusive('\n') { converted.add_line(line, index + 1, shop) }
  converted
}
