import ./helpers { converted, problems_in, without_spaces }
import ./lumber
import ./plan { Shop }
import ./read_back { figures_in }
import ./tape { Tape }
import ./wordings { Notation, OverAStep, Tenths }

// Shows each token, with a number as <digits unit>, and with a ? if it's unclear.
fn shown(text: Str) -> Text {
  split(text)
    .map(token => {
      :number(number) = token.kind else return token.spelling
      unit = if number.unit is some(named) { " {named.name}" } else { "" }
      "<{number.digits}{unit}{if number.is_unclear { "?" } else { "" }}>"
    })
    .join(" ")
}

test "a number takes the unit after it" {
  expect shown("Cut 2400mm, 2.4 M and .5 metres.") == "cut <2400 mm> , <2.4 m> and <.5 m> ."
  expect shown("38x89x.9 m") == "<38> x <89> x <.9 m>"
  expect shown("a 900-mm guard") == "a <900 mm> guard"
  expect shown("38mmx89mm × 2") == "<38 mm> x <89 mm> x <2>"
}

test "other units aren't lengths" {
  expect shown("20 m2 5 m² 30 min 40 m/s 2 mx") == "<20> m <5> m ² <30> min <40> m / s <2> mx"
}

test "only a limit word is parted from a unit" {
  expect shown("5 mins 2 members 4mmxl 9mmOCTAGON 2 max")
    == "<5> mins <2> members <4> mmxl <9> mmoctagon <2> max"
  expect shown("2mmin 2mmmin") == "<2 m> min <2 mm> min"
}

test "a name keeps its digits" {
  expect shown("4 M12 bolts in H3.2") == "<4> m bolts in h"
  expect shown("J1 900 mm") == "j <900 mm>"
}

test "only a special space is sure to group digits" {
  expect shown("2\u{202f}400\u{a0}mm") == "<2400 mm>"
  expect shown("2 400 mm") == "<2400 mm?>"
  expect shown("2 2400 mm") == "<2> <2400 mm>"
  expect shown("38x89 900 mm") == "<38> x <89> <900 mm>"
}

test "a comma between fields isn't taken for part of a number" {
  expect shown("joist,12,3600 mm") == "joist , <12> , <3600 mm>"
  expect shown("joist,4,900 mm") == "joist , <4,900 mm?>"
  expect shown("38x89,3600 mm") == "<38> x <89> , <3600 mm>"
  expect shown("38x89,900 mm") == "<38> x <89,900 mm?>"
  expect shown("4,900 mm,joist") == "<4,900 mm?> , joist"
}

test "brands and fraction signs are unclear" {
  expect shown("3M tape, 1½ m") == "<3 m?> tape , <1 m?>"
}

test "abbreviations and signs have one spelling" {
  expect shown("Max. Span O.C. c/c ≤ <= +/- don't") == "max span oc oc < < ± don not"
  expect shown("5 mm min. Boards") == "<5 mm> min . boards"
}

test "tokens are in order, and leave out only spaces" (text: Text) {
  var at = 0
  for token in split(text) {
    expect at <= token.start < token.end
    expect text[at..token.start].char_list().all(c => c.is_space() or is_group_space(c))
    at = token.end
  }
}

test "initials are one word" {
  expect shown("A.F.F. min, A. F. F. min, P.T.post, grid A. O.C.")
    == "aff min , aff min , pt post , grid a oc"
}

test "a limit word can be joined to its unit" {
  expect converted("Joists 400mmOC\nJoists 400mmO.C.\nGap 100mmMAX\nGuard 1070mmMIN") == """
    Joists 1' 3 11/16" [400mm, down]OC
    Joists 1' 3 11/16" [400mm, down]O.C.
    Gap 3 7/8" [100mm, down]MAX
    Guard 3' 6 3/16" [1070mm, up]MIN
    """
}

test "a note means the same with no space between a unit and a limit word" (
  tenths: Tenths,
  notation: Notation,
  is_in_capitals: Bool,
) {
  // The ~ is where the space can go.
  words = each(
    "Gap SIZE~LIMIT",
    "SIZE~LIMIT, post 1 m",
    "SIZE~LIMIT + 90 mm",
    "2 x (9 + 5) cm~LIMIT + SIZE",
  )
  limits = "min,max.,minimum,maximum,nte,oc,o.c.,o/c,c/c,c-c,crs,centres,on center,spacing,apart,"
    + "clearance,at least,or less"
  for limit in limits.split(',') {
    note = words.replace("SIZE", notation.written(tenths)).replace("LIMIT", limit)
    text = if is_in_capitals { note.upper_ascii() } else { note }
    (joined, spaced) =
      (plan.convert(text.replace("~", ""), Shop {}), plan.convert(text.replace("~", " "), Shop {}))
    expect without_spaces(joined.text) == without_spaces(spaced.text)
    expect joined.text.size == spaced.text.size - 1
    expect problems_in(joined) == problems_in(spaced)
  }
}

test "a length reads the same whatever number comes before it" (size: OverAStep, tape: Tape) {
  lead = each(
    "4 ",
    "12  ",
    "4\t",
    "4\u{a0}",
    "Step 2 ",
    "M12 ",
    "B1-",
    "B1 - ",
    "2x4 ",
    "38x89 ",
    "No. 10 ",
  )
  shop = Shop { tape, lumber: lumber.parse_table("38x89 = 2x4") }

  // It's in metres, since the 2 400 of "Step 2 400 mm" may be one number.
  length = Notation.m.written(10 * size)
  expect figures_in(
    plan.convert(lead + length, shop).text.replace("B1-", "1 ").replace("\u{a0}", " ")
  ).last() == figures_in(plan.convert(length, shop).text)[0]
}
