import ./helpers { converted, converted_despite, first_line, refusal }

test "a chain is converted in place, with its marks below it" {
  expect converted("Row A: board 140 + gap 4 + board 140 + gap 4 = 288 mm\nNext\n") == """
    Row A: board 5 1/2" [140] + gap 3/16" [4] + board 5 1/2" [140] + gap 1/8" [4] = 11 5/16" [288 mm]
        part     size               mark from start
        1 board  5 1/2" [140 mm]    5 1/2" [140 mm]
        2 gap    3/16" [4 mm]       5 11/16" [144 mm]
        3 board  5 1/2" [140 mm]    11 3/16" [284 mm]
        4 gap    1/8" [4 mm]        11 5/16" [288 mm]
        total    11 5/16" [288 mm]
    Next

    """
}

test "a repeat becomes its sum in the line, and is written out in the table" {
  expect converted("2 x (4.5 mm) + 10 cm") == """
    3/8" [2 x (4.5 mm)] + 3 15/16" [10 cm]
        part   size               mark from start
        1      3/16" [4.5 mm]     3/16" [4.5 mm]
        2      3/16" [4.5 mm]     3/8" [9 mm]
        3      3 15/16" [100 mm]  4 5/16" [109 mm]
        total  4 5/16" [109 mm]

    """
}

test "the table has the plan's line endings" {
  output = converted("140 + 5 mm\r\n")
  expect output.count("\r\n") == 5 and output.count("\n") == 5
}

test "a part keeps its own limit" {
  expect first_line("clearance 5 + board 140 + gap 5 min + board 140 mm")
    == `clearance 1/4" [5, up] + board 5 7/16" [140] + gap 1/4" [5, up] min + board 5 1/2" [140 mm]`
  expect first_line("2 x (6) min + 140 mm") == `1/2" [2 x (6), up] min + 5 1/2" [140 mm]`
}

test "a repeat's limit can be anywhere in its words" {
  expect first_line("2 clearances of 6 + 140 mm")
    == `1/2" [2 clearances of 6, up] + 5 1/2" [140 mm]`
  expect converted_despite(:drift, "2 bays max @ (50 + 5) + 140 mm").lines()[0]
    == `4 1/4" [2 bays max @ (50 + 5), down] + 5 9/16" [140 mm]`
  expect first_line("Min spacing 2 @ 6 mm centres + 6 mm")
    == `Min spacing 1/2" [2 @ 6 mm, up] centres + 1/4" [6 mm, up]`
}

test "the ends of a chain can have opposite limits" {
  expect first_line("min 5 + 140 + 6 mm max")
    == `min 1/4" [5, up] + 5 1/2" [140] + 3/16" [6 mm, down] max`
  expect first_line("at least 6 mm + max 100 mm = 106 mm or less")
    == `at least 1/4" [6 mm, up] + max 3 7/8" [100 mm, down] = 4 1/8" [106 mm, down] or less`
}

test "a limit around a chain is on its total" {
  expect first_line("Max width: 100 + 100 = 200 mm")
    == `Max width: 3 15/16" [100] + 3 7/8" [100] = 7 13/16" [200 mm, down]`
  expect first_line("5 + 5 = min 10 mm") == `3/16" [5] + 1/4" [5] = min 7/16" [10 mm, up]`
}

test "a clearance is a chain's minimum, unless it's one of the parts" {
  expect converted_despite(:drift, "Clearance: 5 + 5 = 10 mm").lines()[0]
    == `Clearance: 1/4" [5, up] + 1/4" [5, up] = 1/2" [10 mm, up]`
  expect first_line("clearance 5 + 5 = 10 mm") == `clearance 1/4" [5, up] + 1/8" [5] = 3/8" [10 mm]`
}

test "the first part's limit doesn't cancel the chain's" {
  expect first_line("Max width: min 10 + 190 = 200 mm")
    == `Max width: min 7/16" [10, up] + 7 3/8" [190] = 7 13/16" [200 mm, down]`
}

test "a maximum spacing is on each part, and a mere spacing isn't a limit" {
  expect first_line("Max spacing: 50 + 50 mm")
    == `Max spacing: 1 15/16" [50, down] + 1 15/16" [50 mm, down]`
  expect first_line("100 + 100 mm centres") == `3 15/16" [100] + 3 15/16" [100 mm] centres`
}

test "limits that pull the marks away from the plan are reported" {
  expect converted_despite(:drift, "Max spacing: 400 + 400 + 400 mm")
    .contains(`3' 11 1/16" [1200 mm]`)
}

test "a part that would vanish gets a finer fraction" {
  expect converted_despite(:finer_fraction, "1 + 1 mm").starts_with(`1/32" [1] + 1/16" [1 mm]`)
  expect refusal("5 min + 5 min = 10 mm max") == :too_fine
}

test "a chain that can't be trusted is left whole" {
  expect refusal("140 mm + 5 mm = 150 mm") == :wrong_total
  expect refusal("2400 mm - 38 mm + 5 mm") == :unclear_chain
}

test "other figures can share a chain's clause" {
  expect first_line("At 254 mm lay 127 + 127 mm over 508 mm")
    == `At 10" [254 mm] lay 5" [127] + 5" [127 mm] over 1' 8" [508 mm]`
}

test "a label's maximum is on each part of a chain" {
  expect converted_despite(:drift, "Max risers: 190 + 185 + 190 = 565 mm\n") == """
    Max risers: 7 7/16" [190, down] + 7 1/4" [185, down] + 7 7/16" [190, down] = 1' 10 1/8" [565 mm, down]
        part   size                       mark from start
        1      7 7/16" [190 mm, down]     7 7/16" [190 mm]
        2      7 1/4" [185 mm, down]      1' 2 11/16" [375 mm]
        3      7 7/16" [190 mm, down]     1' 10 1/8" [565 mm]
        total  1' 10 1/8" [565 mm, down]

    """
}

test "a label's or a heading's minimum is on each part of a chain" {
  label = each("Min gaps: ", "Minimum gaps\n")
  expect converted("{label}5 + 11 = 16 mm\n") == """
    {label}1/4" [5, up] + 7/16" [11, up] = 11/16" [16 mm, up]
        part   size                mark from start
        1      1/4" [5 mm, up]     1/4" [5 mm]
        2      7/16" [11 mm, up]   11/16" [16 mm]
        total  11/16" [16 mm, up]

    """
}

test "a maximum width isn't on each part of a chain" {
  expect first_line("Max width: 190 + 190 + 190 = 570 mm")
    == `Max width: 7 1/2" [190] + 7 7/16" [190] + 7 1/2" [190] = 1' 10 7/16" [570 mm, down]`
}

test "a label with no colon is on each part and on the total" {
  expect first_line("Min gap 5 + 11 = 16 mm")
    == `Min gap 1/4" [5, up] + 7/16" [11, up] = 11/16" [16 mm, up]`
}

test "a part's own words are no label, and don't change what a label is about" {
  expect first_line(
    each(
      "- min 5 + 140 + 5 mm",
      "Min gap 5 + board 140 + gap 5 mm",
      "Min gap 5 + 140 mm board",
      "Max width: board 140 + gap 5 + board 140 = 285 mm",
      "Max height: board 140 + gap 5 + board 140 = 285 mm",
    )
  )
    .replace(" mm]", "]")
    .contains("[140]")
}

test "a maximum is on each of a row's spacings, unless it's about the whole" {
  row = each("2 @ 50 mm o.c. = 100 mm", "50 + 50 mm o.c. = 100 mm")
  expect converted("Max bays: {row}").contains("[50 mm, down]")
  expect not converted("Max width: {row}").contains("[50 mm, down]")
}

test "a dash sets a label off from parts that have names" {
  expect first_line("Min gaps - wall 11 + post 5 mm")
    == `Min gaps - wall 7/16" [11, up] + post 1/4" [5 mm, up]`
  expect first_line("Min-gap 5 + board 140 mm").ends_with("[140 mm]")
}

test "a label with no colon limits the same parts in a row as in a chain" {
  (words, part) = each(
    ("Min spacing PARTS o.c. = 12 mm", `1/4" [6 mm, up]`),
    ("Min gaps = 12 mm = PARTS", `1/4" [6 mm, up]`),
    ("Min width PARTS = 12 mm min", `1/4" [6 mm]`),
  )

  output = converted(words.replace("PARTS", each("2 @ 6 mm", "6 + 6 mm")))
  expect output.count("{part}  ") == 2
}
