// Converts a whole plan, a line at a time.
import ./line { Line }
import ./lumber { Names }
import ./problem { Problem }
import ./tape { Tape }
import ./tokens

// How the shop wants its figures.
pub data Shop { tape: Tape = Tape {}, lumber: Names = Names() }

pub data Warning { line: Int, figure: Text, problem: Problem }

pub data Converted { text: Text = "", warnings: List<Warning> = [] }

fn Converted.add_line(edit self, text: Str, line_number: Int, shop: Shop) {
  found = tokens.split(text)
  var line = Line(text, found, shop.tape)
  @text += line.convert(shop.lumber)
  for (figure, problem) in line.problems {
    @warnings.push(Warning { line: line_number, figure, problem })
  }
}

pub fn convert(text: Str, shop: Shop) -> Converted {
  var converted = Converted {}
  for index, line in text.split_inclusive('\n') { converted.add_line(line, index + 1, shop) }
  converted
}
