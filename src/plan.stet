// Converts a whole plan, a passage at a time.
import ./asides
import ./far_totals { FarTotals, Place }
import ./figures
import ./headings { Heading }
import ./line { Line }
import ./lumber { Names }
import ./passages { Passage }
import ./phrases { mentions_total }
import ./problem { Problem }
import ./stock { Stock }
import ./tape { Tape }
import ./tokens { Token }
import ./unitless

// How the shop wants its figures.
pub data Shop {
  tape: Tape = Tape {},
  lumber: Names = Names(),
  stock: Stock = Stock(),
  assumes_mm: Bool = false,
}

pub data Warning { line: Int, figure: Text, problem: Problem }

pub data Converted { text: Text = "", warnings: List<Warning> = [] }

fn read_words(passage: Passage, shop: Shop) -> List<Token> {
  var words = passage.tokens()
  if shop.assumes_mm { unitless.assume_millimetres(edit words, shop.lumber) }
  asides.mark(edit words)
  words
}

fn places_of(notes: [Passage]) -> List<Place> {
  var places = List<Place>(), block = 0
  for passage in notes {
    if passage.text.is_blank() { block += 1 }
    places.push(Place { block, line: passage.line })
  }

  places
}

fn find_far_totals(notes: [Passage], places: [Place], shop: Shop) -> FarTotals {
  var far = FarTotals()
  for index, passage in notes {
    if not mentions_total(passage.text) { continue }
    words = read_words(passage, shop)
    far.add(places[index], words, figures.find(words, shop.lumber))
  }

  far
}

pub fn convert(text: Str, shop: Shop) -> Converted {
  notes = passages.split(text)
  places = places_of(notes)
  far = find_far_totals(notes, places, shop)
  var converted = Converted {}, heading = Heading()
  for index, passage in notes {
    if headings.has_mark(passage.text) { heading = Heading() }
    words = read_words(passage, shop)
    var found = figures.find(words, shop.lumber)
    far.leave_rows(places[index], words, edit found)
    conversion = Line(passage.text, words, found, heading).convert(shop.tape, shop.stock)
    converted.text += conversion.write(passage.text)
    for (figure, problem) in conversion.problems {
      converted.warnings.push(Warning { line: passage.line, figure, problem })
    }

    heading = heading.after(passage.text, words, found)
  }

  converted
}
