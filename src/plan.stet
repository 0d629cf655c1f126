// Converts a whole plan, a line at a time.
import ./edits { Edit }
import ./limits { Reading }
import ./problem { Problem }
import ./tape { Tape }
import ./tokens { Span, Token, number_at }

// How the shop wants its figures.
pub data Shop { tape: Tape = Tape {} }

pub data Warning { line: Int, figure: Text, problem: Problem }

pub data Converted { text: Text = "", warnings: List<Warning> = [] }

fn convert_length(token: Token, reading: Reading, tape: Tape) -> Edit {
  :number(number) = token.kind else panic("a figure is a number")
  rounding = reading.rounding() else fail Problem.unclear_limit
  converted = tape.show(tape.round(number.length(:mm), rounding))
  Edit { start: token.start, end: token.end, converted, rounding }
}

fn Converted.add_line(edit self, text: Str, line: Int, shop: Shop) {
  found = tokens.split(text)
  var figures = List<Span>(), changes = List<Edit>()
  for at in 0..found.size {
    if number_at(found, at)?.unit is not none { figures.push(Span { first: at, end: at + 1 }) }
  }

  for index, reading in limits.read(found, figures) {
    token = found[figures[index].first]
    changes.push(convert_length(token, reading, shop.tape)) catch problem {
      @warnings.push(Warning { line, figure: text[token.start..token.end], problem })
    }
  }

  @text += edits.apply(text, changes)
}

pub fn convert(text: Str, shop: Shop) -> Converted {
  var converted = Converted {}
  for index, line in text.split_inclusive('\n') { converted.add_line(line, index + 1, shop) }
  converted
}
