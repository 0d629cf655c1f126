fn limits_of(text: Str) -> Text {
  cues_of(text, tokens.split(text)).map(cue => "{cue.rounding.name}").join(" ")
}

test "a label that opens a line isn't a number" {
  label = each(
    "3.",
    "3)",
    "(3)",
    "#3",
    "#2 pine",
    "- 3a.",
    "3",
    "3 -",
    "3.1",
    "9.8.7 Joists,",
    "A.3.",
    "Table 2",
    "TABLE 507.6 -",
    "Table A-2-1",
    "Fig. 2",
    "Stair 2",
    "Landing 2:",
  )
  expect limits_of("{label} Maximum spans") == "down"
  expect limits_of("{label} Joists 38x184 @ 400 o/c") == ""
}

test "what only looks like a label" {
  expect limits_of(
    each(
      "2 Bolts min",
      "2-ply beam min",
      "2.4 max",
      "17.5 MPa min",
      "400 O.C.",
      "Joists 400 max",
      "Step 190 max",
      "Note: 2 screws min",
      "No. 2 pine min",
      "Section 38x184 min",
      "Slope 1:50 min",
    )
  ) == ""
}

test "a colon or a # keeps a limit that comes after a number" {
  expect limits_of(each("38x184 spans, max: \r\n", "## 38x184 max", "\u{feff}# 38x184 max"))
    == "down"
}

test "only the limit words before a number make the heading" {
  expect limits_of("Clearances for 38x184 @ 400 o/c") == "up"
}

test "only a first word of See or Refer makes a reference" {
  expect limits_of(each("See-through panel spacing", "Reference spacing", "Spacing (see plan)"))
    == "down"
}
