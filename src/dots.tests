import server/scenarios { CommandResult, run_command }
import ./helpers { converted, directions, problems_in, without_spaces }
import ./lumber
import ./main { with_tool }
import ./plan { Shop }
import ./wordings { Few, OverAStep }

test "an abbreviation's dot doesn't end a sentence" {
  expect directions(each("Max. ht. 190 mm", "Joists 400 mm. o.c.", "Hole 100 mm DIA. MAX."))
    == "down"
  expect converted("4 mm. + 4 mm. = 8 mm.")
    .starts_with(`3/16" [4 mm.] + 1/8" [4 mm.] = 5/16" [8 mm].`)
}

test "an abbreviation can still end a sentence" {
  text = each(
    "Max gap 5 mm typ. Guard 1070 mm",
    "MAX GAP 5 MM TYP. GUARD 1070 MM",
    "Max gap 5 mm, bolts galv. Guard 1070 mm",
    "Max gap 5 mm, see the dwg. Guard 1070 mm",
    "Max gap 5 mm U.N.O. A guard is 1070 mm",
    "RAIL 900 MM MAX A.F.F. GUARD 1070 MM",
    "SPACING 400 MM TYP. AT LEAST 2 BOLTS. GUARD 1070 MM",
    "SPACING 400 MM EXT. MIN 2 BOLTS. GUARD 1070 MM",
    "Max gap 5 mm at grid A. Guard 1070 mm",
    "Max gap 5 mm\nCheck the spacing on dwg.\nGuard 1070 mm",
  )

  expect directions(text) == "down -"
  expect directions("10 {each("", "joists ")}@ 400 mm o.c. Span = 3200 mm") == "down -"
}

test "an abbreviation doesn't end a note that can't be whole yet" {
  expect directions("NO GAP IN 38 MM {each("P.T.", "TYP.")} BOARDS SHALL EXCEED 5 MM") == "- down"
  expect directions("No gap {each("per J. Smith", "(see N.B.C. Table 9)")} shall exceed 5 mm")
    == "down"
  expect directions("GUARD 1070 MM A.F.F. MINIMUM{each("", " HEIGHT")}. POSTS 2400 MM") == "up -"
  expect converted("3 TYP. DECK BOARDS @ 180 MM = 540 MM").lines().size == 6
}

test "an abbreviation at the end of a long line carries it on, unless a new note could begin" {
  lead = "No opening between the balusters or in the rail or the gate of"
  text = "{lead} {each("the upper ext.", "the galv.", "a P.T.")}\nguard shall exceed 100 mm."
  expect directions(each(text, text.upper_ascii())) == "down"
  expect directions("{lead.upper_ascii()} STEEL {each("GALV.", "U.N.O.")}\nGAP UNDER 5 MM.")
    == "down"
}

test "an abbreviation's dot doesn't cut a row, a chain or a limit" with scenarios {
  with_tool(() => {
    input = """
      3 EQ. RISERS @ 180 MM = 540 MM

      post 90 mm + ext. rail 1200 mm + post 90 mm

      No opening (see Fig. 2) shall exceed 100 mm

      Guard 1070 mm A.F.F. min

      """
    stdout = """
      1' 9 1/4" [3 EQ. RISERS @ 180 MM] = 1' 9 1/4" [540 MM]
          part   size                mark from start
          1      7 1/16" [180 mm]    7 1/16" [180 mm]
          2      7 1/8" [180 mm]     1' 2 3/16" [360 mm]
          3      7 1/16" [180 mm]    1' 9 1/4" [540 mm]
          total  1' 9 1/4" [540 mm]

      post 3 9/16" [90 mm] + ext. rail 3' 11 1/4" [1200 mm] + post 3 1/2" [90 mm]
          part         size                  mark from start
          1 post       3 9/16" [90 mm]       3 9/16" [90 mm]
          2 ext. rail  3' 11 1/4" [1200 mm]  4' 2 13/16" [1290 mm]
          3 post       3 1/2" [90 mm]        4' 6 5/16" [1380 mm]
          total        4' 6 5/16" [1380 mm]

      No opening (see Fig. 2) shall exceed 3 7/8" [100 mm, down]

      Guard 3' 6 3/16" [1070 mm, up] A.F.F. min

      """
    expect run_command("", input: input) == CommandResult { stdout }
  })
}

test "an abbreviation's dot doesn't hide a wrong total" with scenarios {
  with_tool(() => {
    input = """
      14 eq. risers @ 170 mm = 2520 mm

      """
    result = run_command("", input: input)
    expect result.exit_code == 1 and result.stdout == input
    expect result.stderr.contains("total")
  })
}

test "a note means the same with dots after its abbreviations" (a: OverAStep, b: OverAStep) {
  // Each ~ is where a dot can go.
  words = each(
    "Max~ ht~ FIRST mm",
    "Min~ dist~ from edge FIRST mm",
    "MIN~ CLR~ HT~ ABOVE GRADE FIRST mm",
    "Max~ cantil~ FIRST mm",
    "Min~ post embed~: FIRST mm",
    "Gap FIRST mm~ min~",
    "Guard FIRST mm~ min~ above the deck; posts SECOND mm",
    "GUARD FIRST MM~ HT~ MIN~",
    "Hole FIRST mm DIA~ MAX~, post SECOND mm",
    "Joists FIRST mm~ O.C~ throughout",
    "Max FIRST mm~, SECOND mm for oak",
    "FIRST mm~ + SECOND mm~ = TOTAL mm",
    "FIRST mm MIN~ GAP + SECOND mm MAX~ BAY = TOTAL mm",
    "38 mm~ x 89 mm~ x FIRST mm",
  )

  text = words.replace("FIRST", "{a}").replace("SECOND", "{b}").replace("TOTAL", "{a + b}")
  shop = Shop { lumber: lumber.parse_table("38x89 = 2x4") }
  (dotted, bare) =
    (plan.convert(text.replace("~", "."), shop), plan.convert(text.replace("~", ""), shop))
  expect without_spaces(dotted.text.replace(".", "")) == without_spaces(bare.text.replace(".", ""))
  expect problems_in(dotted) == problems_in(bare)
}

test "no known abbreviation's dot cuts a note, wherever it is" (count: Few, size: OverAStep) {
  short = each("eq.", "ext.", "Int.", "fig.", "dwg.", "galv.", "typ.", "A.F.F.", "p.t.")

  // The ~ is where the abbreviation goes.
  words = each(
    "COUNT ~ risers @ SIZE = TOTAL",
    "COUNT ~ risers @ SIZE = 99 m",
    "COUNT @ SIZE ~ risers = TOTAL",
    "post 90 mm + ~ rail SIZE + post 90 mm",
    "90 mm ~ post + SIZE ~ rail",
    "No opening (see ~ 2) shall exceed SIZE",
    "No opening in a ~ guard shall exceed SIZE",
    "No 12 mm ~ bolt head shall exceed SIZE",
    "Guard SIZE ~ min",
    "Guard SIZE ~ min at stairs",
    "Guard SIZE ~ height min",
    "Gap SIZE ~ or less",
    "Max ~ span SIZE",
  )

  note = words
    .replace("COUNT", "{count}")
    .replace("SIZE", "{size} mm")
    .replace("TOTAL", "{count * size} mm")
  is_in_capitals = each(false, true)
  [dotted, bare] = [copy short, short.replace(".", "")].map(word => {
    text = note.replace("~", word)
    plan.convert(if is_in_capitals { text.upper_ascii() } else { text }, Shop {})
  }) else panic("there are two notes")

  expect without_spaces(dotted.text.replace(".", "")) == without_spaces(bare.text.replace(".", ""))
  expect problems_in(dotted) == problems_in(bare)
}
