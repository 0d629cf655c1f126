import ./helpers { converted, converted_despite, first_line, refusal }

test "a chain is converted in place, with its marks below it" {
  expect converted("Row A: board 140 + gap 4 + board 140 + gap 4 = 288 mm\nNext\n") == """
    Row A: board 5 1/2" [140] + gap 3/16" [4] + board 5 1/2" [140] + gap 1/8" [4] = 11 5/16" [288 mm]
        part     size               mark from start
        1 board  5 1/2" [140 mm]    5 1/2" [140 mm]
        2 gap    3/16" [4 mm]       5 11/16" [144 mm]
        3 board  5 1/2" [140 mm]    11 3/16" [284 mm]
        4 gap    1/8" [4 mm]        11 5/16" [288 mm]
        total    11 5/16" [288 mm]
    Next

    """
}

test "a repeat becomes its sum in the line, and is written out in the table" {
  expect converted("2 x (4.5 mm) + 10 cm") == """
    3/8" [2 x (4.5 mm)] + 3 15/16" [10 cm]
        part   size               mark from start
        1      3/16" [4.5 mm]     3/16" [4.5 mm]
        2      3/16" [4.5 mm]     3/8" [9 mm]
        3      3 15/16" [100 mm]  4 5/16" [109 mm]
        total  4 5/16" [109 mm]

    """
}

test "the table has the plan's line endings" {
  output = converted("140 + 5 mm\r\n")
  expect output.count("\r\n") == 5 and output.count("\n") == 5
}

test "limits that pull the marks away from the plan are reported" {
  expect converted_despite(:drift, "Max spacing: 400 + 400 + 400 mm")
    .contains(`3' 11 1/16" [1200 mm]`)
}

test "a part that would vanish gets a finer fraction" {
  expect converted_despite(:finer_fraction, "1 + 1 mm").starts_with(`1/32" [1] + 1/16" [1 mm]`)
  expect refusal("5 min + 5 min = 10 mm max") == :too_fine
}

test "a chain that can't be trusted is left whole" {
  expect refusal("140 mm + 5 mm = 150 mm") == :wrong_total
  expect refusal("2400 mm - 38 mm + 5 mm") == :unclear_chain
}

test "other figures can share a chain's clause" {
  expect first_line("At 254 mm lay 127 + 127 mm over 508 mm")
    == `At 10" [254 mm] lay 5" [127] + 5" [127 mm] over 1' 8" [508 mm]`
}
