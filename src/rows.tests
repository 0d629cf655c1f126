import ./helpers { converted, converted_despite, first_line, problems_in, refusal }
import ./lumber
import ./plan { Shop }
import ./read_back { figures_in, per_inch, per_millimetre, read_table }
import ./tape { Fraction, Tape }
import ./wordings { Count, EqualParts, Few, Millimetres, TotalWording }

fn shop() -> Shop {
  Shop { lumber: lumber.parse_table("38x184 = 2x8\n100x100 = 4x4") }
}

test "a repeat with a stated total is a chain" {
  expect converted("13 risers @ 190 mm = 2470 mm\n") == """
    8' 1 1/4" [13 risers @ 190 mm] = 8' 1 1/4" [2470 mm]
        part   size                 mark from start
        1      7 1/2" [190 mm]      7 1/2" [190 mm]
        2      7 7/16" [190 mm]     1' 2 15/16" [380 mm]
        3      7 1/2" [190 mm]      1' 10 7/16" [570 mm]
        4      7 1/2" [190 mm]      2' 5 15/16" [760 mm]
        5      7 7/16" [190 mm]     3' 1 3/8" [950 mm]
        6      7 1/2" [190 mm]      3' 8 7/8" [1140 mm]
        7      7 1/2" [190 mm]      4' 4 3/8" [1330 mm]
        8      7 7/16" [190 mm]     4' 11 13/16" [1520 mm]
        9      7 1/2" [190 mm]      5' 7 5/16" [1710 mm]
        10     7 1/2" [190 mm]      6' 2 13/16" [1900 mm]
        11     7 1/2" [190 mm]      6' 10 5/16" [2090 mm]
        12     7 7/16" [190 mm]     7' 5 3/4" [2280 mm]
        13     7 1/2" [190 mm]      8' 1 1/4" [2470 mm]
        total  8' 1 1/4" [2470 mm]

    """
}

test "the total can come first" {
  expect converted("950 mm = 5 risers of 190 mm\n") == """
    3' 1 3/8" [950 mm] = 3' 1 3/8" [5 risers of 190 mm]
        part   size                mark from start
        1      7 1/2" [190 mm]     7 1/2" [190 mm]
        2      7 7/16" [190 mm]    1' 2 15/16" [380 mm]
        3      7 1/2" [190 mm]     1' 10 7/16" [570 mm]
        4      7 1/2" [190 mm]     2' 5 15/16" [760 mm]
        5      7 7/16" [190 mm]    3' 1 3/8" [950 mm]
        total  3' 1 3/8" [950 mm]

    """
}

test "a total confirms a repeat that could be something else" {
  expect converted("3 x 190 = 570 mm\n\n3 risers at 190 mm = 570 mm\n") == """
    1' 10 7/16" [3 x 190] = 1' 10 7/16" [570 mm]
        part   size                  mark from start
        1      7 1/2" [190 mm]       7 1/2" [190 mm]
        2      7 7/16" [190 mm]      1' 2 15/16" [380 mm]
        3      7 1/2" [190 mm]       1' 10 7/16" [570 mm]
        total  1' 10 7/16" [570 mm]

    1' 10 7/16" [3 risers at 190 mm] = 1' 10 7/16" [570 mm]
        part   size                  mark from start
        1      7 1/2" [190 mm]       7 1/2" [190 mm]
        2      7 7/16" [190 mm]      1' 2 15/16" [380 mm]
        3      7 1/2" [190 mm]       1' 10 7/16" [570 mm]
        total  1' 10 7/16" [570 mm]

    """
}

test "a repeat with a wrong total is left whole" {
  expect refusal("5 risers @ 190 mm = 990 mm") == :wrong_total
}

test "a repeat that only its exact total confirms can't have a second total that's only close" {
  expect refusal("570 mm = 3 x 190 = 571 mm") == :wrong_total
}

test "a count with no total, or with a lumber size, is a cut list's" {
  expect converted("13 @ 3560 mm") == `13 @ 11' 8 3/16" [3560 mm]`
  expect converted("13 @ 38x184 x 3560 mm", shop()) == `13 @ 2x8 [38x184] x 11' 8 3/16" [3560 mm]`
}

test "a total doesn't make a chain of lumber" {
  text = each(
    "13 @ 38x184 x 3560 mm = 46280 mm",
    "13 joists 38x184 @ 3560 mm = 46280 mm",
    "46280 mm = 13 @ 3560 mm 38x184",
    "7120 mm = 2 @ 3560 mm x 38x184",
    "Joists 38x184 mm = 13 @ 3560 mm",
    "2 x 38x184 = 76 mm",
    "4 @ 100x100 = 10 m",
  )

  expect converted(text, shop()).replace("=", ";") == converted(text.replace("=", ";"), shop())
}

test "a lumber size can come before a row, and a row can look like one" {
  expect first_line("Stringer 38x184: 2 risers @ 127 = 254 mm", shop())
    == `Stringer 2x8 [38x184]: 10" [2 risers @ 127] = 10" [254 mm]`
  expect first_line("13 x 190 = 2470 mm", shop()) == `8' 1 1/4" [13 x 190] = 8' 1 1/4" [2470 mm]`
}

test "a row's lengths share a unit" {
  expect first_line("Rise = 2 @ 127 mm = 254", shop()) == `Rise = 10" [2 @ 127 mm] = 10" [254]`
  expect first_line("254 = 2 @ 127 mm", shop()) == `10" [254] = 10" [2 @ 127 mm]`
  expect first_line("25.4 cm = 2 x 12.7", shop()) == `10" [25.4 cm] = 10" [2 x 12.7]`
  expect refusal("2 @ 127 = 254") == :unclear_unit
}

test "what only looks like a row is read as if it had no total" {
  text = each(
    "5 x 190 mm = 990 mm",
    "5 risers at 190 mm = 990 mm",
    "3 x 183.4 mm = 550 mm",
    "3 risers at 183.4 mm = 550 mm",
    "5 mm plus 20 boards at 140 = 2805 mm",
    "2795 mm = 20 boards at 140 mm less 5 mm",
    "12 boards @ 3600 mm = $540",
    "5 @ 2 m = 10 m²",
    "5 @ 2 m = 10 square metres",
    "5 posts @ 1800 mm = 4 bays",
    "4 bags of 25 kg = 100 kg",
    "2 boxes of 100 screws = 200",
    "3 x 4 = 12",
    "Post 1 of 4 = 2400 mm",
    "Beam 6 = 2 @ 3 m",
    "Room 101 = 4 @ 900 mm",
    "Row 2: joists @ 400 mm = 800 mm",
    "Post 1 height 900 mm = 0.9 m",
    "3600 mm = 3.6 m with 4 posts @ 900 mm",
  )

  expect converted(text).replace("=", ";") == converted(text.replace("=", ";"))
}

test "a row has a chain's limits" {
  expect first_line("2 gaps at least 6 mm = 12 mm", shop())
    == `1/2" [2 gaps at least 6 mm, up] = 1/2" [12 mm]`
  expect first_line("2 @ 190 = 380 mm min", shop()) == `1' 3" [2 @ 190] = 1' 3" [380 mm, up] min`
  expect first_line("2 @ 400 mm o.c. = 800 mm", shop())
    == `2' 7 1/2" [2 @ 400 mm] o.c. = 2' 7 1/2" [800 mm]`
  expect refusal("100001 {each("@", "x")} 1 mm = 100001 mm") == :too_many_parts
}

test "a row that's part of some other arithmetic is left whole" {
  expect refusal(
    each(
      "2400 mm - 2 @ 190 mm = 2020 mm",
      "2 @ 190 mm with 25 mm nosing = 380 mm",
      "2660 mm = 2 flights of 7 risers @ 190 mm",
      "2 x 190 mm = 380 mm and 2 x 250 mm = 500 mm",
      "2 @ 190 mm = 380 mm and 140 + 5 = 145 mm",
      "2.5 @ 190 mm = 475 mm",
      "190 mm x 13 = 2470 mm",
      "2 mm = 1 mm x 2",
      "1 mm x 1 = 1 mm",
    )
  ) == :unclear_chain
}

test "a limit before a row is on each of its parts, unless it's about the whole" {
  expect not plan.convert("Maximum risers: 4 @ 190 = 760 mm", shop()).text.contains(`7 1/2"`)
  expect first_line(
    each(
      "Max width: 4 @ 190 = 760 mm",
      "Max total of risers: 4 @ 190 = 760 mm",
      "Stair: max 760 mm = 4 @ 190",
    ),
    shop(),
  ).contains(`2' 5 7/8" [4 @ 190]`)
}

test "a label that opens a line is no part of its row or chain" {
  expect converted("1) 3 risers @ 190 mm = 570 mm\n\n(2) 140 + 5 + 140 = 285 mm\n") == """
    1) 1' 10 7/16" [3 risers @ 190 mm] = 1' 10 7/16" [570 mm]
        part   size                  mark from start
        1      7 1/2" [190 mm]       7 1/2" [190 mm]
        2      7 7/16" [190 mm]      1' 2 15/16" [380 mm]
        3      7 1/2" [190 mm]       1' 10 7/16" [570 mm]
        total  1' 10 7/16" [570 mm]

    (2) 5 1/2" [140] + 3/16" [5] + 5 9/16" [140] = 11 1/4" [285 mm]
        part   size              mark from start
        1      5 1/2" [140 mm]   5 1/2" [140 mm]
        2      3/16" [5 mm]      5 11/16" [145 mm]
        3      5 9/16" [140 mm]  11 1/4" [285 mm]
        total  11 1/4" [285 mm]

    """
}

test "a rounded size confirms a repeat, unless that's lumber" {
  repeat = each("3 x 183.3 mm", "3 risers at 183.3 mm")
  expect first_line("{repeat} = 550 mm", shop()) == "1' 9 5/8\" [{repeat}] = 1' 9 5/8\" [550 mm]"
  expect first_line("{each("38x184", "38 x 184")} = 7000 mm", shop()).starts_with("2x8 [")
  _ = converted_despite(:unknown_lumber, "38x89 = 3400 mm")
}

test "a row of equal parts adds up to its total, or is left whole with a warning" (
  row: EqualParts,
  fraction: Fraction,
) {
  text = row.written(row.count * row.size)
  result = plan.convert(text, Shop { tape: Tape { fraction } })

  // Only an equals sign shows that 13 x 190 isn't lumber.
  (thickness, width) = (min(row.count, row.size), max(row.count, row.size))
  is_like_lumber =
    row.wording is :times | :count_last and 15 <= width < 1000 and width <= 25 * thickness
  if is_like_lumber and row.stated is not :equals | :equals_first {
    expect result.text.contains(row.repeat()) and figures_in(result.text).size == 1
    expect problems_in(result) == [:unknown_lumber]
    return
  }

  // With no sign after it, a 1 is taken for a label. Nor is one length a row just by recurring.
  if row.count == 1 and (row.wording is :unjoined or not row.stated.is_named) {
    [part, total] = figures_in(result.text) else panic("there are two figures")
    expect part == total
    return
  }

  if not row.wording.is_read {
    expect result.text == text and result.warnings.size == 1
    return
  }

  sizes = read_table(result.text)
  expect sizes.size == row.count
  expect figures_in(result.text.lines()[0]) == [sizes.sum(), sizes.sum()]
  for count in 1..=row.count {
    error = sizes[..count].sum() - count * row.size * per_millimetre
    expect 2 * error.abs() <= per_inch / fraction
  }
}

test "a note converts the same with a label that opens its line" (
  count: Few,
  other: Count?,
  size: Millimetres,
  stated: TotalWording,
) {
  // The label is often the number that would make a row of a single length.
  number = other else count
  label = each("{number}. ", "{number}) ", "({number}) ", "  - {number}) ", "#{number} ")
  above = each("", "The stairs are\n")

  // It's over an inch, or it would get round brackets after a number.
  length = size + 26
  parts = each(
    "{count} risers @ {length} mm",
    "risers @ {length} mm",
    "{count} x ({length} mm)",
    "{(count - 1) * length} + {length} mm",
    "boards of {(count - 1) * length} + {length} mm",
  )

  note = stated.written(parts, "{count * length} mm")
  bare = plan.convert(note, Shop {})
  labeled = plan.convert("{above}{label}{note}", Shop {})
  expect labeled.text == "{above}{label}{bare.text}"
  expect problems_in(labeled) == problems_in(bare)
}
