// Converts a whole plan, a passage at a time.
import ./line { Line }
import ./lumber { Names }
import ./passages { Passage }
import ./problem { Problem }
import ./tape { Tape }
import ./tokens

// How the shop wants its figures.
pub data Shop { tape: Tape = Tape {}, lumber: Names = Names() }

pub data Warning { line: Int, figure: Text, problem: Problem }

pub data Converted { text: Text = "", warnings: List<Warning> = [] }

fn Converted.add_passage(edit self, passage: Passage, shop: Shop) {
  found = tokens.split(passage.text)
  var line = Line(passage.text, found, shop.tape)
  @text += line.convert(shop.lumber)
  for (figure, problem) in line.problems {
    @warnings.push(Warning { line: passage.line, figure, problem })
  }
}

pub fn convert(text: Str, shop: Shop) -> Converted {
  var converted = Converted {}
  for passage in passages.split(text) { converted.add_passage(passage, shop) }
  converted
}
