// Shows each token, with a number as <digits unit>, and with a ? if it's unclear.
fn shown(text: Str) -> Text {
  split(text)
    .map(token => {
      :number(number) = token.kind else return token.spelling
      unit = if number.unit is some(named) { " {named.name}" } else { "" }
      "<{number.digits}{unit}{if number.is_unclear { "?" } else { "" }}>"
    })
    .join(" ")
}

test "a number takes the unit after it" {
  expect shown("Cut 2400mm, 2.4 M and .5 metres.") == "cut <2400 mm> , <2.4 m> and <.5 m> ."
  expect shown("38x89x.9 m") == "<38> x <89> x <.9 m>"
  expect shown("a 900-mm guard") == "a <900 mm> guard"
  expect shown("38mmx89mm × 2") == "<38 mm> x <89 mm> x <2>"
}

test "other units aren't lengths" {
  expect shown("20 m2 5 m² 30 min 40 m/s 2 mx") == "<20> m <5> m ² <30> min <40> m / s <2> mx"
}

test "only a limit word is parted from a unit" {
  expect shown("5 mins 2 members 4mmxl 9mmOCTAGON 2 max")
    == "<5> mins <2> members <4> mmxl <9> mmoctagon <2> max"
  expect shown("2mmin 2mmmin") == "<2 m> min <2 mm> min"
}

test "a name keeps its digits" {
  expect shown("4 M12 bolts in H3.2") == "<4> m bolts in h"
  expect shown("J1 900 mm") == "j <900 mm>"
}

test "only a special space is sure to group digits" {
  expect shown("2\u{202f}400\u{a0}mm") == "<2400 mm>"
  expect shown("2 400 mm") == "<2400 mm?>"
  expect shown("2 2400 mm") == "<2> <2400 mm>"
  expect shown("38x89 900 mm") == "<38> x <89> <900 mm>"
}

test "a comma between fields isn't taken for part of a number" {
  expect shown("joist,12,3600 mm") == "joist , <12> , <3600 mm>"
  expect shown("joist,4,900 mm") == "joist , <4,900 mm?>"
  expect shown("38x89,3600 mm") == "<38> x <89> , <3600 mm>"
  expect shown("38x89,900 mm") == "<38> x <89,900 mm?>"
  expect shown("4,900 mm,joist") == "<4,900 mm?> , joist"
}

test "brands and fraction signs are unclear" {
  expect shown("3M tape, 1½ m") == "<3 m?> tape , <1 m?>"
}

test "abbreviations and signs have one spelling" {
  expect shown("Max. Span O.C. c/c ≤ <= +/- don't") == "max span oc oc < < ± don not"
  expect shown("5 mm min. Boards") == "<5 mm> min . boards"
}

test "tokens are in order, and leave out only spaces" (text: Text) {
  var at = 0
  for token in split(text) {
    expect at <= token.start < token.end
    expect text[at..token.start].char_list().all(c => c.is_space() or is_group_space(c))
    at = token.end
  }
}
