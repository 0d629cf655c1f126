import ./helpers { converted, directions }
import ./plan { Shop }
import ./read_back { figures_in, mark_for, per_inch, sixteenth }
import ./tape { Tape }
import ./wordings { Notation, OverAStep, Tenths }

// Shows how each length in a line is to be rounded.
pub fn roundings(text: Str) -> Text {
  line = tokens.split(text)
  var figures = List<Span>()
  for at in 0..line.size {
    if tokens.has_unit(line, at) { figures.push(Span.at(at)) }
  }

  read(line, cues.find(line), figures)
    .map(reading => if reading.rounding() is some(rounding) { "{rounding.name}" } else { "?" })
    .join(" ")
}

test "ways to write a minimum" {
  expect roundings(
    each(
      "min 25 mm",
      "25 mm MIN.",
      "25 mm (min)",
      "at least 25 mm",
      "≥ 25 mm",
      "25 mm or more",
      "Minimum height of the guard is 900 mm",
      "Guard 900 mm high, minimum.",
      "Min. Height: 900 mm",
      "no less than 25 mm",
      "must not be closer than 25 mm",
      "No screws within 20 mm of an end",
      "25 mm clearance",
      "Keep 50 mm clear of the wall",
      "lower limit 25 mm",
      "Clearance to the wall: 25 mm",
      "min spacing 50 mm",
      "50 mm min centres",
      "Minimum bolt spacing is 50 mm centres",
      "Bolt spacing 50 mm min",
      "| gap | 5 mm | min |",
    )
  ) == "up"
}

test "ways to write a maximum" {
  expect roundings(
    each(
      "max 400 mm",
      "400 mm max",
      "at most 400 mm",
      "<= 400 mm",
      "up to 400 mm",
      "400 mm or less",
      "shall not exceed a height of 190 mm",
      "No gap wider than 100 mm",
      "mustn't be over 100 mm",
      "Keep gaps under 100 mm",
      "No. 2 pine spans less than 3 m",
      "± 2 mm",
      "400 mm o.c.",
      "Posts 1.8 m apart",
      "Limit the overhang to 300 mm",
      "A 100 mm sphere must not pass",
      "Joist spacing 400 mm",
      "at 400 mm centres",
      "400 mm on center",
      "every 400 mm",
      "max clearance 100 mm",
      "Min 38x89 joists at 400 mm c/c",
      "25 boards over 400 mm centres",
    )
  ) == "down"
}

// A word that was dropped or misplaced would lose its limit without a warning.
test "every comparison is a limit, which a \"not\" turns round" {
  (words, rounding, opposite) = each(
    ("less fewer smaller shorter narrower lower closer nearer thinner shallower", "down", "up"),
    ("more greater larger bigger longer wider higher taller deeper thicker", "up", "down"),
    ("further farther", "up", "down"),
  )

  for word in words.words() {
    expect roundings("{word} than 25 mm") == rounding
    expect roundings("25 mm or {word}") == rounding
    expect roundings("not {word} than 25 mm") == opposite
  }
}

test "every other limit word is known" {
  for word in "minimums minima clearances > >= exceeds exceeding".words() {
    expect roundings("{word} 25 mm") == "up"
  }

  for word in "maximums maxima limited spacings spaced centers ctrs cts intervals".words() {
    expect roundings("25 mm {word}") == "down"
  }

  for word in "not never cannot nor avoid nothing no don't".words() {
    expect roundings("{word} below 25 mm") == "up"
    expect roundings("{word} above 25 mm") == "down"
  }
}

test "words that only look like limits" {
  expect roundings(
    each(
      "600 mm above grade",
      "50 mm longer than the joist",
      "Use min 2 screws. Boards 140 mm",
      "Run up to the wall, 300 mm",
      "A -> 300 mm",
      "Section C-C: 300 mm",
      "The minimalist 300 mm step",
    )
  ) == "nearest"
}

test "each cue finds its own figure" {
  expect roundings(
    each(
      "min 25 mm max 50 mm",
      "25 mm min 50 mm max",
      "Minimum gap 5 mm maximum gap 8 mm",
      "Clearance 25 mm spacing 400 mm",
      "Minimum 25 mm clearance, joists at 400 mm centres",
      "not less than 5 mm or more than 8 mm",
      "not less than 5 mm and less than 8 mm",
      "5 mm min gap at 400 mm centres",
    )
  ) == "up down"
  expect roundings("Joists 3600 mm at max 400 mm centres") == "nearest down"
  expect roundings("Max span 2400 mm with 25 mm clearance") == "down up"
  expect roundings("Gap 5 mm (min 3 mm, max 6 mm)") == "nearest up down"
  expect roundings("Clearance of 50 mm below the 140 mm fascia") == "up nearest"
  expect roundings("Gap 5 mm min. Boards 140 mm") == "up nearest"
  expect roundings("Spacing 400 mm, length 3600 mm") == "down nearest"
}

test "a limit holds for the rest of its sentence" {
  expect roundings("Max span 2 m for pine, 3 m for oak. Posts 1 m") == "down down nearest"
  expect roundings("Max spans: pine 2 m; oak 3 m") == "down down"
  expect roundings("Min spacing: bolts 50 mm, screws 30 mm") == "up up"
  expect roundings("Gap min 5 mm; boards 140 mm") == "up nearest"
  expect roundings("Max spacing for 25 mm boards is 400 mm") == "nearest down"
}

test "a cue between two figures goes to both" {
  expect roundings("Joists 3600 mm max overhang 300 mm") == "down down"
}

test "cues that disagree aren't settled by a guess" {
  expect roundings(each("min 25 mm max", "min/max 25 mm", "Min joist size at 400 mm centres"))
    == "?"
  expect roundings("min 50 mm centres for M10, 60 mm centres for M12") == "up ?"
}

test "a limit that opens a sentence isn't the last one's" {
  expect roundings("Spacing 400 mm. {each("Min. two screws.", "MIN. TWO SCREWS", "min. 2 screws")}")
    == "down"
  expect roundings("Clearance 5 mm. {each("max. span", "max. ht.", "Max.", "MAX. =", "max")} 3 m")
    == "up down"
}

test "a limit after a size or a list is on all of it" {
  expect roundings("Opening 100 mm wide x 200 mm high max") == "down down"
  expect roundings("Joists at 300 mm, 400 mm and 600 mm centres") == "down down down"
  expect roundings("Joists 3600 mm{each(", 400 mm centres", " (400 mm centres)")}")
    == "nearest down"
}

test "a limit word in one cell is about the figure in the next" {
  expect roundings("| Clearance | 5 mm |") == "up"
  expect roundings("| Joist spacing | 400 mm | Length | 3600 mm |") == "down nearest"
  expect roundings(each("Joists @ 400 o/c, 3600 mm", "Check the spacing, 140 mm boards"))
    == "nearest"
}

test "a figure that ends its clause describes nothing" {
  expect roundings("Min clearance all around 5 mm") == "up"
}

test "a limit is the same with spaces, hyphens or dots, and in capitals" {
  (phrases, gaps, rounding) = each(
    ("on center,on centre,center to center,centre to centre,at most", " -", "down"),
    ("o c,c c", "./-", "down"),
    ("or less,or under,or below,and less,and under,and below", " ", "down"),
    ("or more,or over,or above,and more,and over,and above,and up", " ", "up"),
    ("at least", " -", "up"),
  )

  for words in phrases.split(',') {
    for gap in gaps.chars {
      written = words.replace(" ", "{gap}")
      for form in [written, written.upper_ascii(), written.replace(".", ". ") + "."] {
        expect roundings("25 mm {form}") == rounding
      }
    }
  }
}

test "a limit is the same with any sign" {
  expect roundings("Gap {each("<", "<=", "=<", "≤", "≦", "⩽", "NTE")} 25 mm") == "down"
  expect roundings("Gap {each(">", ">=", "≥", "≧", "⩾")} 25 mm") == "up"
}

test "a limit is the same with its sign after its figure" {
  expect roundings("5 mm ≤ gap ≤ 10 mm") == "up down"
  expect roundings("10 mm > gap > 5 mm") == "down up"
  expect roundings("Span 2400 mm < 3000 mm") == "nearest down"
}

test "the trade's other words for a limit are known" {
  expect directions(
    each("Joists 400 mm on-center", "400 mm centre to centre", "Gaps 100 mm and under")
  ) == "down"
  expect directions(each("Lay 140 mm and over the beam", "Holes 50 mm from the centre")) == "-"
}

test "a limit about something else is kept off a plain length" {
  expect directions(
    each(
      "Fascia 140 mm above and below",
      "Posts 600 mm deep, at the frost line or below",
      "Posts 2400 mm C.C.A. treated",
      "Keep to a min size. 140 mm boards",
      "Check max post ht. Boards 4800 mm long",
      "Max gap as req. Guard 1070 mm",
    )
  ) == "-"
  expect converted("Gap 5 mm max. Glue + screw 140 mm boards").lines().size == 1
  expect converted("Joists 3600 mm long and 400 mm o.c.").contains("[3600 mm]")
  expect converted("Minimum sizes\n2 @ 400 mm o.c. = 800 mm").contains("[2 @ 400 mm]")
}

test "a list that ends in a choice shares its limit" {
  expect converted("Joists at 300 mm, 400 mm or 600 mm centres").count(", down]") == 3
}

table PairWording | words: Str                                | side: Int {
  range_max       | "max FIRST to SECOND"                     | -1
  range_min       | "FIRST - SECOND min"                      | 1
  choice          | "FIRST or SECOND max"                     | -1
  size            | "Deck FIRST x SECOND"                     | 0
  size_min        | "Landing at least FIRST by SECOND"        | 1
  sentence        | "Max span FIRST for pine, SECOND for oak" | -1
  heading         | "Maximum spans:\npine FIRST\noak SECOND"  | -1
  clearances      | "Clearances\nwall FIRST\ntree SECOND"     | 1
}

test "two lengths that share their words are each rounded as those say" (
  wording: PairWording,
  low: Tenths,
  width: Tenths,
  notations: (Notation, Notation),
  tape: Tape,
) {
  // They're over a metre, so that the two can't be a lumber size.
  (first, second) = (10_000 + low, 10_000 + low + width)
  text = wording.words
    .replace("FIRST", notations.0.written(first))
    .replace("SECOND", notations.1.written(second))
  expect figures_in(converted(text, Shop { tape }))
    == [first, second].map(tenths => mark_for(tenths, wording.side, per_inch / tape.fraction))
}

test "a limit word reaches each of its figures, however the note is laid out" (
  a: OverAStep,
  b: OverAStep,
) {
  (word, side) =
    each(("min", 1), ("maximum", -1), ("clearance", 1), ("spacing", -1), ("min spacing", 1))
  words = each(
    "Opening FIRST wide x SECOND high LIMIT",
    "FIRST long by SECOND deep, LIMIT",
    "Rails at FIRST and SECOND LIMIT",
    "Rails FIRST high or SECOND wide (LIMIT)",
    "Gap FIRST (SECOND) LIMIT",
    "| Rail LIMIT | FIRST | SECOND |",
    "| 3 | LIMIT of rails | FIRST | SECOND |",
    "LIMIT;FIRST;SECOND",
    "Rail LIMIT, FIRST, SECOND",
    "LIMIT\tFIRST\tSECOND",
    "LIMIT above FIRST and below SECOND",
    "LIMIT:\nall around FIRST\nin between SECOND.",
  )

  text = words.replace("LIMIT", word).replace("FIRST", "{a} mm").replace("SECOND", "{b} mm")
  expect figures_in(converted(text).replace(";", " ")) == [sixteenth(a, side), sixteenth(b, side)]
}
