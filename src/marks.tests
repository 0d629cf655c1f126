import ./helpers { converted, converted_despite, first_line, refusal }
import ./plan { Shop }
import ./read_back { figures_in, per_inch, per_millimetre, read_chain, read_table }
import ./tape { Fraction }
import ./wordings { Count, LengthWording, Millimetres, written }

test "a chain is converted in place, with its marks below it" {
  expect converted("Row A: board 140 + gap 4 + board 140 + gap 4 = 288 mm\nNext\n") == """
    Row A: board 5 1/2" [140] + gap 3/16" [4] + board 5 1/2" [140] + gap 1/8" [4] = 11 5/16" [288 mm]
        part     size               mark from start
        1 board  5 1/2" [140 mm]    5 1/2" [140 mm]
        2 gap    3/16" [4 mm]       5 11/16" [144 mm]
        3 board  5 1/2" [140 mm]    11 3/16" [284 mm]
        4 gap    1/8" [4 mm]        11 5/16" [288 mm]
        total    11 5/16" [288 mm]
    Next

    """
}

test "a repeat becomes its sum in the line, and is written out in the table" {
  expect converted("2 x (4.5 mm) + 10 cm") == """
    3/8" [2 x (4.5 mm)] + 3 15/16" [10 cm]
        part   size               mark from start
        1      3/16" [4.5 mm]     3/16" [4.5 mm]
        2      3/16" [4.5 mm]     3/8" [9 mm]
        3      3 15/16" [100 mm]  4 5/16" [109 mm]
        total  4 5/16" [109 mm]

    """
}

test "the table has the plan's line endings" {
  output = converted("140 + 5 mm\r\n")
  expect output.count("\r\n") == 5 and output.count("\n") == 5
}

test "limits that pull the marks away from the plan are reported" {
  expect converted_despite(:drift, "Max spacing: 400 + 400 + 400 mm")
    .contains(`3' 11 1/16" [1200 mm]`)
}

test "a part that would vanish gets a finer fraction" {
  expect converted_despite(:finer_fraction, "1 + 1 mm").starts_with(`1/32" [1] + 1/16" [1 mm]`)
  expect refusal("5 min + 5 min = 10 mm max") == :too_fine
}

test "a chain that can't be trusted is left whole" {
  expect refusal("140 mm + 5 mm = 150 mm") == :wrong_total
  expect refusal("2400 mm - 38 mm + 5 mm") == :unclear_chain
}

test "other figures can share a chain's clause" {
  expect first_line("At 254 mm lay 127 + 127 mm over 508 mm")
    == `At 10" [254 mm] lay 5" [127] + 5" [127 mm] over 1' 8" [508 mm]`
}

test "a chain adds up, and each mark is the nearest to the plan's" (
  first: Millimetres,
  second: Millimetres,
  rest: List<Millimetres>,
  fraction: Fraction,
) {
  parts = [first, second] + rest
  text = "{parts.map(part => "{part}").join(" + ")} = {parts.sum()} mm"
  result = plan.convert(text, Shop { tape: Tape { fraction } })
  (_, marks) = read_chain(result.text, parts.size)
  for at, mark in marks {
    expect 2 * (mark - parts[..at + 1].sum() * per_millimetre).abs() <= per_inch / fraction
  }
}

test "a chain with limits adds up and keeps them, or is left as it is" (
  first: (LengthWording, Millimetres),
  second: (LengthWording, Millimetres),
  rest: List<(LengthWording, Millimetres)>,
  total: LengthWording,
) {
  parts = [first, second] + rest
  whole = parts.sum(part => part.1)
  text = "{parts.map(part => written(part.0, part.1)).join(" + ")} = {written(total, whole)}"
  result = plan.convert(text, Shop {})
  if result.warnings.any(warning => warning.problem is :too_fine) {
    expect result.text == text
    expect parts.all(part => part.0.side != 0) or parts.any(part => part.1 <= parts.size)
    return
  }

  (sizes, _) = read_chain(result.text, parts.size)
  for at, (wording, millimetres) in parts {
    expect sizes[at] > 0
    expect (sizes[at] - millimetres * per_millimetre) * wording.side >= 0
  }

  expect (sizes.sum() - whole * per_millimetre) * total.side >= 0
}

test "each repeat in a chain's line is the sum of its own rows in the table" (
  groups: [(Count, Millimetres, Millimetres); 3],
) {
  text = groups.map(((count, board, gap)) => "{count} x ({board} + {gap} mm)").join(" + ")
  output = plan.convert(text, Shop {}).text
  var left = read_table(output), sums = List<Int>()
  for (count, _, _) in groups {
    sums.push(left[..2 * count].sum())
    left.remove_range(0, 2 * count)
  }

  expect left.is_empty() and figures_in(output.lines()[0]) == sums
}
