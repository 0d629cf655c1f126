import ./helpers { converted, directions, refusal }
import ./lumber
import ./plan { Shop }
import ./wordings { Count, LengthWording, Millimetres, OverAStep, written }

fn limits_of(text: Str) -> Text {
  cues_of(text, tokens.split(text)).map(cue => "{cue.rounding.name}").join(" ")
}

test "a label that opens a line isn't a number" {
  label = each(
    "3.",
    "3)",
    "(3)",
    "#3",
    "#2 pine",
    "- 3a.",
    "3",
    "3 -",
    "3.1",
    "9.8.7 Joists,",
    "A.3.",
    "Table 2",
    "TABLE 507.6 -",
    "Table A-2-1",
    "Fig. 2",
    "Stair 2",
    "Landing 2:",
  )
  expect limits_of("{label} Maximum spans") == "down"
  expect limits_of("{label} Joists 38x184 @ 400 o/c") == ""
}

test "what only looks like a label" {
  expect limits_of(
    each(
      "2 Bolts min",
      "2-ply beam min",
      "2.4 max",
      "17.5 MPa min",
      "400 O.C.",
      "Joists 400 max",
      "Step 190 max",
      "Note: 2 screws min",
      "No. 2 pine min",
      "Section 38x184 min",
      "Slope 1:50 min",
    )
  ) == ""
}

test "a colon or a # keeps a limit that comes after a number" {
  expect limits_of(each("38x184 spans, max: \r\n", "## 38x184 max", "\u{feff}# 38x184 max"))
    == "down"
}

test "only the limit words before a number make the heading" {
  expect limits_of("Clearances for 38x184 @ 400 o/c") == "up"
}

test "only a first word of See or Refer makes a reference" {
  expect limits_of(each("See-through panel spacing", "Reference spacing", "Spacing (see plan)"))
    == "down"
}

test "a heading's limit holds for its list" {
  expect directions("Maximum spans for pine:\n- joists 2 m\n- beams 3 m\n\nPosts 1 m")
    == "down down -"
  expect directions("Clearances\n=====\n\nwall 25 mm\ngap max 9 mm\n# Cuts\n1 m") == "up down -"
  expect directions("Minimum spacings:\nbolts 50 mm") == "up"
  expect directions("Min clearances and max spacings:\njoists 400 mm o.c.") == "down"
}

test "a sentence isn't a heading" {
  expect directions(each("Keep cuts to a minimum.", "Use min 2 screws") + "\nPosts 1 m") == "-"
}

fn shop() -> Shop {
  Shop { lumber: lumber.parse_table("38x184 = 2x8\n140x140 = 6x6") }
}

test "a note's limit stays on its own line" {
  expect converted("Joists 38x184 @ 400 O.C.\nBeam length 4800 mm.\nGuard height 900 mm.", shop())
    == """
      Joists 2x8 [38x184] @ 400 O.C.
      Beam length 15' 9" [4800 mm].
      Guard height 2' 11 7/16" [900 mm].
      """
  expect converted("Joists 38x184 @ 400 o/c\nBeam length 4800 mm\nGuard 1070 mm high min", shop())
    == """
      Joists 2x8 [38x184] @ 400 o/c
      Beam length 15' 9" [4800 mm]
      Guard 3' 6 3/16" [1070 mm, up] high min
      """
  expect converted(
    "Posts 140x140 min.\nBoard 140 mm.\n\nConcrete 25 MPa min.\nBoard 140 mm.",
    shop(),
  ) == """
    Posts 6x6 [140x140] min.
    Board 5 1/2" [140 mm].

    Concrete 25 MPa min.
    Board 5 1/2" [140 mm].
    """
}

test "a heading can have a number in it" {
  heading = each(
    "3. Maximum spans",
    "Table 2 Maximum spans",
    "Maximum spans for 38x184",
    "38x184 spans, max:",
    "# 38x184 spans, max",
  )
  expect converted("{heading}\nJoist 3400 mm", shop())
    == "{heading.replace("38x184", "2x8 [38x184]")}\nJoist 11' 1 13/16\" [3400 mm, down]"
}

test "a heading that leaves a figure in doubt" {
  expect refusal("Gap | Min | Max\nboards | 5 mm") == :unclear_limit
  expect refusal("Minimum sizes:\njoists at 400 mm centres") == :unclear_limit
}

test "a # before a digit is a label, and no mark" {
  expect converted("Maximum spans\n#2 pine\nJoist 3000 mm")
    == "Maximum spans\n#2 pine\nJoist 9' 10 1/16\" [3000 mm, down]"
  expect converted("#10 screws @ 400 o/c\nGuard 900 mm")
    == "#10 screws @ 400 o/c\nGuard 2' 11 7/16\" [900 mm]"
  expect converted("#2 pine maximum spans\nJoist 3000 mm")
    == "#2 pine maximum spans\nJoist 9' 10 1/16\" [3000 mm, down]"
}

test "a reference is a note" {
  expect converted("Minimum heights\nSee baluster spacing table\nGuard 1070 mm")
    == "Minimum heights\nSee baluster spacing table\nGuard 3' 6 3/16\" [1070 mm, up]"
}

test "a mark ends the old heading, even on a line with lengths" {
  expect converted("Maximum spans\n# Guards 900 mm\nPost 3000 mm")
    == "Maximum spans\n# Guards 2' 11 7/16\" [900 mm]\nPost 9' 10 1/8\" [3000 mm]"
}

// The parts of a note whose limit comes after a number.
const note_parts: List<List<Text>> = [
  ["", "- ", "3. ", "b) ", "(4) ", "Note 5: ", "#6 ", "  #10 screws, "],
  [
    "Joists 38x184 @ 400",
    "Posts 140x140",
    "38x89 studs",
    "Concrete 25 MPa",
    "17.5 MPa",
    "2 Bolts",
    "Step 190",
    "400",
    "Gap 5 mm",
    "Pressure treated joists on galvanised hangers, 38x184 @ 400",
  ],
  [" "],
  ["min", "MAX", "o/c", "O.C", "crs", "centres", "clearance", "(minimum)", "at least", "at most"],
  ["", ".", " typ.", ", see plan"],
]

test "a note never changes how the notes below it are rounded" (
  picks: [u8; 5],
  below: List<(LengthWording, Millimetres)>,
) {
  parts =
    List.filled_by(picks.size, at => copy note_parts[at][Int(picks[at]) % note_parts[at].size])
  heading = each("", "Maximum spans:\n", "Clearances\n")
  rest = below.map(((wording, size)) => "{parts[0]}North {written(wording, size)}\n").join("")
  without = plan.convert("{heading}{rest}", Shop {}).text.trim_prefix(heading)
  expect plan.convert("{heading}{parts.join("")}\n{rest}", Shop {}).text.ends_with("\n{without}")
}

test "a reference or a grade never changes how the notes below it are rounded" (
  number: Count,
  below: (LengthWording, OverAStep),
) {
  heading = each("", "Maximum spans\n", "Minimum heights\n")
  note = each(
    "#{number} pine",
    "#{number}",
    "#{number}a pine:",
    "See LIMIT table",
    "SEE LIMIT:",
    "refer to LIMIT",
    "- Refer to table {number} for LIMIT:",
    "{number}. See LIMIT",
    "b) (see LIMIT)",
    "All of the guards are to be built from treated pine throughout,\nsee LIMIT",
  ).replace("LIMIT", each("spacing", "maximum spans", "min clearances"))

  rest = written(below.0, below.1)
  without = plan.convert("{heading}{rest}", Shop {}).text.trim_prefix(heading)
  expect plan.convert("{heading}{note}\n{rest}", Shop {}).text == "{heading}{note}\n{without}"
}

test "what's above a heading mark never changes how the notes below it are rounded" (
  own: (LengthWording, OverAStep)?,
  below: (LengthWording, OverAStep),
) {
  above = each("Maximum spans\n", "Clearances:\n")
    + each("", "Joist 3000 mm\n", "Joists and\n", "2 @ 100 mm\n")
  title = if own is some((wording, size)) { written(wording, size) } else { "" }
  mark =
    each("# Guards {title}", "#Guards {title}", " ## 2. {title}", "##2. {title}", "# Total 200 mm")
  rest = "{mark}\n{written(below.0, below.1)}"
  expect plan.convert(above + rest, Shop {}).text.ends_with("\n{plan.convert(rest, Shop {}).text}")
}
