import server/scenarios { CommandResult, run_command }
import ./helpers { converted, directions, problems_in, without_spaces }
import ./main { with_tool }
import ./plan { Shop }
import ./wordings { Notation, OverAStep, Tenths }

test "a wrapped sentence or chain is one passage" {
  expect split(
    each(
      "140 + 5 +\n140 mm",
      "140 + 5\n  + 140 mm\n",
      "140 + 5 mm\r\n= 145 mm",
      "13 risers @ 190 mm\n= 2470 mm",
      "2470 mm\n= 13 x 190",
      "no more than\n400 mm",
      "with a minimum\n5 mm gap",
      "The posts are at most\n2m.",
      "with a minimum\nM12 bolt spacing of 50 mm",
      "The guard along the north side of the deck has to be 900 mm high\nminimum.",
    )
  ).size == 1
}

test "a list's items are separate" {
  expect split(
    each(
      "gap 5 mm min\nboard 140 mm",
      "+ 5 mm\n+ 140 mm",
      "140 + 5 mm\n90 + 5 mm",
      "140 +\n\n",
      "+----+\n| 140 mm |",
      "13 @ 3560 mm\n=====",
      "gap 5 mm min\n= 140 mm",
      "Gap 100 mm at most\nBoard 140 mm",
      "a) gap 5 mm at least\nb) board 140 mm",
      "Row A\n140 mm",
    )
  ).map(passage => passage.line) == [1, 2]
}

test "the passages are the whole plan" (text: Text) {
  expect split(text).map(passage => copy passage.text).join("") == text
}

test "a limit and a chain reach across the break" {
  expect converted("no more than\n100 mm") == "no more than\n3 7/8\" [100 mm, down]"
  expect converted("4 +\n4 mm").starts_with("3/16\" [4] +\n1/8\" [4 mm]\n")
}

test "a total on a line of its own goes with the row or the chain that comes to it" {
  (parts, total) =
    (each("4 risers @ 190 mm", "380 +\n380 mm"), each("Total rise 760 mm", "- 0.76 m OVERALL"))
  expect split("{parts}\n{total}\n{parts}\n{total}").size == 2
  expect split("{total}\n4 risers @ 190 mm").size == 1
  expect split("{parts}\n{each("Total 990 mm", "Post 760 mm", "Total 760 mm, 900 mm wide")}").size
    == 2
  expect split("4 risers @ 190 mm = 760 mm\n{total}").size == 2
}

test "a row and a total on separate lines add up, and each keeps its own limit" {
  expect converted("2 @ 100 mm\nMax total 200 mm")
    .starts_with("7 13/16\" [2 @ 100 mm]\nMax total 7 13/16\" [200 mm, down]\n")
  expect converted("Total 200 mm max\n2 @ 100 mm")
    .starts_with("Total 7 13/16\" [200 mm, down] max\n7 13/16\" [2 @ 100 mm]\n")
}

const long_line = "THE GUARD ALONG THE NORTH SIDE OF THE UPPER DECK HAS 38x89 POSTS"

test "a long line in capitals carries on only if its sentence reaches a full stop" {
  expect split(
    "{long_line}\n{long_line}\n{each("THROUGHOUT.", "ONLY. GAP 5 mm", "AT\n1 M O.C.")}"
  ).size == 1
  expect split("{long_line}\n{long_line}\nGAP 5.5 MM\nPOST 900 MM.").size == 4
  expect split("{long_line}\n{each("MAX. GAP 5 MM", "B. GAP 5 MM.", "Gap 5 mm.", "# GAPS.")}").size
    == 2
}

test "what only looks like a connecting word or a unit carries nothing on" {
  text = each(
    "MAX 5 MM AT GRID A\nPOST 900 MM",
    "MAX 5 MM AT GRID X\n900 MM POST",
    "GAP 100 MM AT MOST\nBOARD 140 MM.",
    "100 MM IS THE MAXIMUM\nBOARD 140 MM.",
    "Joists max 3600 mm, 12 no\nPosts 900 mm",
    "Gap | 5 mm max | No\nBoard | 140 mm | Yes",
    "l) bolts 12\nm) rail 900 mm",
    "Sheet 3\nM. Smith",
    "Post 2\nM12 bolts",
  )

  expect split(text).size == 2
}

test "a note that ends in a limit doesn't wrap onto the next" {
  expect directions("Concrete 25 MPa at least\nBoard 140 mm") == "-"
}

test "a note doesn't wrap onto a line that opens with a label" {
  expect directions("Concrete 25 MPa at least\n{each("2.", "#2")} pine 140 mm") == "-"
}

test "a wrapped note keeps its limit, in capitals too" with scenarios {
  with_tool(() => {
    input = """
      GUARD SHALL NOT BE
      LESS THAN 1070 MM HIGH.

      The guard shall be no
      less than 1070 mm high.

      No opening in the guard shall
      exceed 100 mm.

      NO OPENING BETWEEN THE BALUSTERS OR UNDER THE RAIL OF THE UPPER DECK
      GUARD SHALL EXCEED 100 MM.

      OPENINGS SHALL NOT EXCEED
      100 MM.
      GUARD 900 MM HIGH.

      MAXIMUM JOIST SPAN FOR THE UPPER DECK AND THE LANDING IS 3200 MM
      GUARD 900 MM HIGH

      """
    stdout = """
      GUARD SHALL NOT BE
      LESS THAN 3' 6 3/16" [1070 MM, up] HIGH.

      The guard shall be no
      less than 3' 6 3/16" [1070 mm, up] high.

      No opening in the guard shall
      exceed 3 7/8" [100 mm, down].

      NO OPENING BETWEEN THE BALUSTERS OR UNDER THE RAIL OF THE UPPER DECK
      GUARD SHALL EXCEED 3 7/8" [100 MM, down].

      OPENINGS SHALL NOT EXCEED
      3 7/8" [100 MM, down].
      GUARD 2' 11 7/16" [900 MM] HIGH.

      MAXIMUM JOIST SPAN FOR THE UPPER DECK AND THE LANDING IS 10' 5 15/16" [3200 MM, down]
      GUARD 2' 11 7/16" [900 MM] HIGH

      """
    expect run_command("", input: input) == CommandResult { stdout }
  })
}

test "a wrapped note converts as it does on one line, and so does the note below it" (
  size: OverAStep,
  breaks: [Bool; 8],
) {
  // Each ~ is where a line can end.
  words = each(
    "Guard shall~not~be~less than~SIZE high.",
    "The~guard must~be~no~less than~SIZE high.",
    "No~opening in the~guard shall~exceed~SIZE.",
    "Openings are~not~to~exceed~SIZE",
    "Rails are~at~least~SIZE high and~gaps SIZE or~less.",
    "Joists at~SIZE centres with~a minimum~bearing of~SIZE.",
    "Provide a minimum~SIZE bearing.",
    "Stair is~2 risers of~SIZE = TWICE",
    "No opening between the balusters or under the rail of the upper deck~guard shall~exceed SIZE.",
    "No opening between the balusters or under the rail of the upper deck,~"
      + "landing or stair, whether it is made of timber, of glass or of steel~wire, may exceed SIZE.",
  )

  note = words.replace("SIZE", "{size} mm").replace("TWICE", "{2 * size} mm") + "\nPost 900 mm."
  text = each(note, note.upper_ascii(), note.upper_ascii().replace(" MM", " mm"))
  ending = each("\n", " \r\n  ")
  var wrapped = ""
  for index, piece in text.split('~').list() {
    if index > 0 {
      wrapped += if breaks[index] { ending } else { " " }
    }

    wrapped += piece
  }

  (result, expected) =
    (plan.convert(wrapped, Shop {}), plan.convert(text.replace("~", " "), Shop {}))
  expect without_spaces(result.text) == without_spaces(expected.text)
  expect problems_in(result) == problems_in(expected)
}

test "a number that's parted from its unit is left, with a warning" with scenarios {
  with_tool(() => {
    input = """
      The guard around the upper deck is to be built to a height of 1070
      mm minimum.

      """
    result = run_command("", input: input)
    expect result.exit_code == 1 and result.stdout == input
    expect result.stderr.contains("1070")
  })
}

test "any number that's parted from its unit is left, with a warning" (
  tenths: Tenths,
  notation: Notation,
  assumes_mm: Bool,
) {
  words = each("Guard SIZE min.", "(SIZE)", "90 mm + SIZE", "2 @ SIZE", "38x89 x SIZE", "1 to SIZE")
  parted = notation.digits(10_000 + tenths) + each("\n", " \r\n\t") + notation.unit.trim()
  length = each(parted, parted.upper_ascii())
  shop = Shop { lumber: lumber.parse_table("38x89 = 2x4"), assumes_mm }
  result = plan.convert(words.replace("SIZE", length), shop)
  expect result.text.contains(length) and not result.text.contains("{length}]")
  expect result.warnings is [warning] and warning.figure.ends_with(length)
}
