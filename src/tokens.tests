import ./helpers { converted, directions }

// Shows each token, with a number as <digits unit>, and with a ? if it's unclear.
fn shown(text: Str) -> Text {
  split(text)
    .map(token => {
      :number(number) = token.kind else return token.spelling
      unit = if number.unit is some(named) { " {named.name}" } else { "" }
      "<{number.digits}{unit}{if number.is_unclear { "?" } else { "" }}>"
    })
    .join(" ")
}

test "a number takes the unit after it" {
  expect shown("Cut 2400mm, 2.4 M and .5 metres.") == "cut <2400 mm> , <2.4 m> and <.5 m> ."
  expect shown("38x89x.9 m") == "<38> x <89> x <.9 m>"
  expect shown("a 900-mm guard") == "a <900 mm> guard"
  expect shown("38mmx89mm × 2") == "<38 mm> x <89 mm> x <2>"
}

test "other units aren't lengths" {
  expect shown("20 m2 5 m² 30 min 40 m/s 2 mx") == "<20> m <5> m ² <30> min <40> m / s <2> mx"
}

test "only a limit word is parted from a unit" {
  expect shown("5 mins 2 members 4mmxl 9mmOCTAGON 2 max")
    == "<5> mins <2> members <4> mmxl <9> mmoctagon <2> max"
  expect shown("2mmin 2mmmin") == "<2 m> min <2 mm> min"
}

test "a name keeps its digits" {
  expect shown("4 M12 bolts in H3.2") == "<4> m bolts in h"
  expect shown("J1 900 mm") == "j <900 mm>"
}

test "only a special space is sure to group digits" {
  expect shown("2\u{202f}400\u{a0}mm") == "<2400 mm>"
  expect shown("2 400 mm") == "<2400 mm?>"
  expect shown("2 2400 mm") == "<2> <2400 mm>"
  expect shown("38x89 900 mm") == "<38> x <89> <900 mm>"
}

test "a comma between fields isn't taken for part of a number" {
  expect shown("joist,12,3600 mm") == "joist , <12> , <3600 mm>"
  expect shown("joist,4,900 mm") == "joist , <4,900 mm?>"
  expect shown("38x89,3600 mm") == "<38> x <89> , <3600 mm>"
  expect shown("38x89,900 mm") == "<38> x <89,900 mm?>"
  expect shown("4,900 mm,joist") == "<4,900 mm?> , joist"
}

test "brands and fraction signs are unclear" {
  expect shown("3M tape, 1½ m") == "<3 m?> tape , <1 m?>"
}

test "abbreviations and signs have one spelling" {
  expect shown("Max. Span O.C. c/c ≤ <= +/- don't") == "max span oc oc < < ± don not"
  expect shown("5 mm min. Boards") == "<5 mm> min . boards"
}

test "tokens are in order, and leave out only spaces" (text: Text) {
  var at = 0
  for token in split(text) {
    expect at <= token.start < token.end
    expect text[at..token.start].char_list().all(c => c.is_space() or is_group_space(c))
    at = token.end
  }
}

test "initials are one word" {
  expect shown("A.F.F. min, A. F. F. min, P.T.post, grid A. O.C.")
    == "aff min , aff min , pt post , grid a oc"
}

test "shorthand can still end a sentence" {
  text = each(
    "Max gap 5 mm typ. Guard 1070 mm",
    "MAX GAP 5 MM TYP. GUARD 1070 MM",
    "Max gap 5 mm, bolts galv. Guard 1070 mm",
    "Max gap 5 mm, see the dwg. Guard 1070 mm",
    "Max gap 5 mm U.N.O. A guard is 1070 mm",
    "RAIL 900 MM MAX A.F.F. GUARD 1070 MM",
    "SPACING 400 MM TYP. AT LEAST 2 BOLTS. GUARD 1070 MM",
    "SPACING 400 MM EXT. MIN 2 BOLTS. GUARD 1070 MM",
    "Max gap 5 mm at grid A. Guard 1070 mm",
    "Max gap 5 mm\nCheck the spacing on dwg.\nGuard 1070 mm",
  )

  expect directions(text) == "down -"
  expect directions("10 {each("", "joists ")}@ 400 mm o.c. Span = 3200 mm") == "down -"
}

test "shorthand doesn't end a note that can't be whole yet" {
  expect directions("NO GAP IN 38 MM {each("P.T.", "TYP.")} BOARDS SHALL EXCEED 5 MM") == "- down"
  expect directions("No gap {each("per J. Smith", "(see N.B.C. Table 9)")} shall exceed 5 mm")
    == "down"
  expect directions("GUARD 1070 MM A.F.F. MINIMUM{each("", " HEIGHT")}. POSTS 2400 MM") == "up -"
  expect converted("3 TYP. DECK BOARDS @ 180 MM = 540 MM").lines().size == 6
}

test "shorthand at the end of a long line carries it on, unless a new note could begin" {
  lead = "No opening between the balusters or in the rail or the gate of"
  text = "{lead} {each("the upper ext.", "the galv.", "a P.T.")}\nguard shall exceed 100 mm."
  expect directions(each(text, text.upper_ascii())) == "down"
  expect directions("{lead.upper_ascii()} STEEL {each("GALV.", "U.N.O.")}\nGAP UNDER 5 MM.")
    == "down"
}
