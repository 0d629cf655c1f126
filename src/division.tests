import server/scenarios { CommandResult, run_command }
import ./helpers { converted, converted_despite, problems_in, refusal }
import ./main { with_tool }
import ./number { Number, Unit }
import ./plan { Shop }
import ./read_back { read_table, sixteenth }
import ./stock
import ./wordings { EqualParts, Few, Millimetres, RowWording, TotalWording }

// `total` is in millimetres.
fn fits(count: Int, digits: Str, total: Str, unit: Unit = :mm) -> Bool {
  size = Number { digits, unit: none }
  whole = Number { digits: total, unit: none }.length(:mm)
  is_rounded_size(size.length(unit), size.precision(unit), count, whole)
}

test "a size is rounded to its last written digit, even if that's a zero" {
  expect fits(3, each("183", "183.3", "183,3", "183.33", "183.333333"), "550")
  expect not fits(3, each("180", "184", "183.0", "183.4", "183.30", "183.3333330"), "550")
  expect fits(3, each("1,667", "1,666.7", "1.666,67"), "5000")
}

test "a tie can have gone either way" {
  expect fits(4, each("187", "188"), "750")
  expect fits(4, each("187.2", "187.3"), "749")
  expect not fits(4, "187.2", "749.000001")
  expect not fits(4, "187.3", "748.999999")
}

test "a size in any unit has to be within half a millimetre" {
  expect fits(3, "1.667", "5000", :m)
  expect not fits(3, "1.67", "5000", :m)
  expect fits(2, "18", each("359", "361"), :cm)
  expect not fits(2, "18", each("358.999999", "361.000001"), :cm)
}

test "one part isn't a total divided" { expect not fits(1, "183", "183.3") }

test "a last digit can be finer than a nanometre" {
  expect fits(20, "100.0000000", "2000.000001")
  expect not fits(19, "100.0000000", "1900.000001")
  expect not fits(20, "100.{"0".repeat(50)}", "2000.000001")
}

test "the last mark and the total keep all of the total's digits" {
  expect converted("2 @ 127 = 254.25 mm\n") == """
    10" [2 @ 127] = 10" [254.25 mm]
        part   size             mark from start
        1      5" [127 mm]      5" [127.1 mm]
        2      5" [127 mm]      10" [254.25 mm]
        total  10" [254.25 mm]

    """
}

test "a part's limit holds for both its printed size and its exact one" {
  // 7" is 177.8 mm, and 7 1/16" is 179.3875 mm.
  (size, total, cell) = each(
    ("179 mm max", "358.8", `7" [179 mm, down]`),
    ("178 mm max", "355.4", `6 15/16" [178 mm, down]`),
    ("178 mm min", "355.4", `7 1/16" [178 mm, up]`),
    ("179 mm min", "358.8", `7 1/8" [179 mm, up]`),
  )

  text = "2 @ {size}{each(" =", ", total")} {total} mm"
  expect plan.convert(text, Shop {}).text.count("  {cell}") == 2
}

test "a total's limit is on the stated total" {
  // The printed sizes come to 356 mm and 358 mm, which are on the other side of a mark.
  expect converted("Max width: 2 @ 178 = 355.4 mm").contains(`total  1' 1 15/16" [355.4 mm, down]`)
  expect converted("2 @ 179 mm, total 358.8 mm min").contains(`total  1' 2 3/16" [358.8 mm, up]`)
  expect refusal("2 @ 178 mm min, total 355.4 mm max") == :too_fine
}

test "a limit's drift is measured from the total's positions" {
  _ = converted("4 @ 178 mm max = 712.7 mm")
  _ = converted_despite(:drift, "4 @ 178 mm max = 712.8 mm")
}

test "a part that's printed as nothing doesn't vanish" {
  expect converted_despite(:finer_fraction, "3 @ 0 = 1 mm").count(`1/64" [0 mm]`) == 3
}

test "the printed size decides whether a part is stock" {
  shop = Shop { stock: stock.parse_table("140 = 5 1/2\n88.9 = 3 1/2") }
  expect not converted("2 @ 89 = 177.8 mm", shop).contains("stock")
  expect converted_despite(:total_short(`1/16"`), "3 @ 140 = 421 mm\n", shop) == """
    1' 4 1/2" [3 @ 140, stock] = 1' 4 1/2" [421 mm]
        part   size                    mark from start
        1      5 1/2" [140 mm, stock]  5 1/2" [140.3 mm]
        2      5 1/2" [140 mm, stock]  11" [280.7 mm]
        3      5 1/2" [140 mm, stock]  1' 4 1/2" [421 mm]
        total  1' 4 1/2" [421 mm]

    """
}

test "a row's size can be its total divided and rounded" with scenarios {
  with_tool(() => {
    stdout = """
      Stair: 8' 2 7/16" [14 risers @ 178.6] = 8' 2 7/16" [2500 mm]
          part   size                  mark from start
          1      7" [178.6 mm]         7" [178.6 mm]
          2      7 1/16" [178.6 mm]    1' 2 1/16" [357.1 mm]
          3      7" [178.6 mm]         1' 9 1/16" [535.7 mm]
          4      7 1/16" [178.6 mm]    2' 4 1/8" [714.3 mm]
          5      7" [178.6 mm]         2' 11 1/8" [892.9 mm]
          6      7 1/16" [178.6 mm]    3' 6 3/16" [1071.4 mm]
          7      7" [178.6 mm]         4' 1 3/16" [1250 mm]
          8      7 1/16" [178.6 mm]    4' 8 1/4" [1428.6 mm]
          9      7" [178.6 mm]         5' 3 1/4" [1607.1 mm]
          10     7 1/16" [178.6 mm]    5' 10 5/16" [1785.7 mm]
          11     7" [178.6 mm]         6' 5 5/16" [1964.3 mm]
          12     7 1/16" [178.6 mm]    7' 0 3/8" [2142.9 mm]
          13     7" [178.6 mm]         7' 7 3/8" [2321.4 mm]
          14     7 1/16" [178.6 mm]    8' 2 7/16" [2500 mm]
          total  8' 2 7/16" [2500 mm]

      """
    expect run_command("", input: "Stair: 14 risers @ 178.6 = 2500 mm\n")
      == CommandResult { stdout }
  })
}

test "a rounded size can be whole millimetres" with scenarios {
  with_tool(() => {
    stdout = """
      Joists: 8' 10 5/16" [7 spaces of 386] = 8' 10 5/16" [2700 mm]
          part   size                   mark from start
          1      1' 3 3/16" [386 mm]    1' 3 3/16" [385.7 mm]
          2      1' 3 3/16" [386 mm]    2' 6 3/8" [771.4 mm]
          3      1' 3 3/16" [386 mm]    3' 9 9/16" [1157.1 mm]
          4      1' 3 3/16" [386 mm]    5' 0 3/4" [1542.9 mm]
          5      1' 3 3/16" [386 mm]    6' 3 15/16" [1928.6 mm]
          6      1' 3 3/16" [386 mm]    7' 7 1/8" [2314.3 mm]
          7      1' 3 3/16" [386 mm]    8' 10 5/16" [2700 mm]
          total  8' 10 5/16" [2700 mm]

      """
    expect run_command("", input: "Joists: 7 spaces of 386 = 2700 mm\n") == CommandResult { stdout }
  })
}

test "a rounded row's total can be set apart" with scenarios {
  with_tool(() => {
    stdout = """
      1' 9 5/8" [3 risers @ 183.3 mm] (1' 9 5/8" [550 mm] total)
          part   size                mark from start
          1      7 3/16" [183.3 mm]  7 3/16" [183.3 mm]
          2      7 1/4" [183.3 mm]   1' 2 7/16" [366.7 mm]
          3      7 3/16" [183.3 mm]  1' 9 5/8" [550 mm]
          total  1' 9 5/8" [550 mm]

      """
    expect run_command("", input: "3 risers @ 183.3 mm (550 mm total)\n")
      == CommandResult { stdout }
  })
}

test "a rounded row's positions are written to a tenth, and halfway goes up" with scenarios {
  with_tool(() => {
    stdout = """
      Total rise 2' 5 1/2" [749 mm], 2' 5 1/2" [4 risers @ 187 mm]
          part   size                mark from start
          1      7 3/8" [187 mm]     7 3/8" [187.3 mm]
          2      7 3/8" [187 mm]     1' 2 3/4" [374.5 mm]
          3      7 3/8" [187 mm]     1' 10 1/8" [561.8 mm]
          4      7 3/8" [187 mm]     2' 5 1/2" [749 mm]
          total  2' 5 1/2" [749 mm]

      """
    expect run_command("", input: "Total rise 749 mm, 4 risers @ 187 mm\n")
      == CommandResult { stdout }
  })
}

test "a rounded size can take its unit from the total" with scenarios {
  with_tool(() => {
    stdout = """
      196 7/8" [5 m] = 196 7/8" [3 bays @ 1.667]
          part   size                mark from start
          1      65 5/8" [1667 mm]   65 5/8" [1666.7 mm]
          2      65 5/8" [1667 mm]   131 1/4" [3333.3 mm]
          3      65 5/8" [1667 mm]   196 7/8" [5000 mm]
          total  196 7/8" [5000 mm]

      """
    expect run_command("-f 8 -i", input: "5 m = 3 bays @ 1.667\n") == CommandResult { stdout }
  })
}

test "a size that was halfway can have been rounded either way" with scenarios {
  with_tool(() => {
    stdout = """
      2' 5 1/2" [4 @ 187] = 2' 5 1/2" [750 mm]
          part   size                mark from start
          1      7 3/8" [187 mm]     7 3/8" [187.5 mm]
          2      7 3/8" [187 mm]     1' 2 3/4" [375 mm]
          3      7 3/8" [187 mm]     1' 10 1/8" [562.5 mm]
          4      7 3/8" [187 mm]     2' 5 1/2" [750 mm]
          total  2' 5 1/2" [750 mm]

      2' 5 1/2" [4 @ 188] = 2' 5 1/2" [750 mm]
          part   size                mark from start
          1      7 3/8" [188 mm]     7 3/8" [187.5 mm]
          2      7 3/8" [188 mm]     1' 2 3/4" [375 mm]
          3      7 3/8" [188 mm]     1' 10 1/8" [562.5 mm]
          4      7 3/8" [188 mm]     2' 5 1/2" [750 mm]
          total  2' 5 1/2" [750 mm]

      """
    expect run_command("", input: "4 @ 187 = 750 mm\n\n4 @ 188 = 750 mm\n")
      == CommandResult { stdout }
  })
}

test "any other row or chain that doesn't add up is left whole" with scenarios {
  with_tool(() => {
    input = """
      3 @ 183.0 = 550 mm

      3 @ 183.4 = 550 mm

      3 @ 184 = 550 mm

      3 @ 1.67 = 5 m

      1 @ 183 = 183.3 mm

      183.3 + 183.3 + 183.3 = 550 mm

      3 x (140 + 5) = 436 mm

      """
    result = run_command("", input: input)
    expect result.exit_code == 1
    expect result.stderr.count("the parts don't add up to the stated total\n") == 7
    expect result.stdout == input
  })
}

test "a row that adds up has its positions written in full" with scenarios {
  with_tool(() => {
    stdout = """
      2' 5 1/2" [4 @ 187.25] = 2' 5 1/2" [749 mm]
          part   size                mark from start
          1      7 3/8" [187.25 mm]  7 3/8" [187.25 mm]
          2      7 3/8" [187.25 mm]  1' 2 3/4" [374.5 mm]
          3      7 3/8" [187.25 mm]  1' 10 1/8" [561.75 mm]
          4      7 3/8" [187.25 mm]  2' 5 1/2" [749 mm]
          total  2' 5 1/2" [749 mm]

      """
    expect run_command("", input: "4 @ 187.25 = 749 mm\n") == CommandResult { stdout }
  })
}

test "a rounded row is marked out in other wordings" with scenarios {
  with_tool(() => {
    input = """
      3 risers at 183.3 mm = 550 mm

      3 risers @ 183.3 mm (550 mm)

      Balusters 3 @ 117.3 mm o.c., total 352 mm

      3 risers @ 183.3 mm - 550 mm total

      """
    stdout = """
      1' 9 5/8" [3 risers at 183.3 mm] = 1' 9 5/8" [550 mm]
          part   size                mark from start
          1      7 3/16" [183.3 mm]  7 3/16" [183.3 mm]
          2      7 1/4" [183.3 mm]   1' 2 7/16" [366.7 mm]
          3      7 3/16" [183.3 mm]  1' 9 5/8" [550 mm]
          total  1' 9 5/8" [550 mm]

      1' 9 5/8" [3 risers @ 183.3 mm] (1' 9 5/8" [550 mm])
          part   size                mark from start
          1      7 3/16" [183.3 mm]  7 3/16" [183.3 mm]
          2      7 1/4" [183.3 mm]   1' 2 7/16" [366.7 mm]
          3      7 3/16" [183.3 mm]  1' 9 5/8" [550 mm]
          total  1' 9 5/8" [550 mm]

      Balusters 1' 1 7/8" [3 @ 117.3 mm] o.c., total 1' 1 7/8" [352 mm]
          part   size                mark from start
          1      4 5/8" [117.3 mm]   4 5/8" [117.3 mm]
          2      4 5/8" [117.3 mm]   9 1/4" [234.7 mm]
          3      4 5/8" [117.3 mm]   1' 1 7/8" [352 mm]
          total  1' 1 7/8" [352 mm]

      1' 9 5/8" [3 risers @ 183.3 mm] - 1' 9 5/8" [550 mm] total
          part   size                mark from start
          1      7 3/16" [183.3 mm]  7 3/16" [183.3 mm]
          2      7 1/4" [183.3 mm]   1' 2 7/16" [366.7 mm]
          3      7 3/16" [183.3 mm]  1' 9 5/8" [550 mm]
          total  1' 9 5/8" [550 mm]

      """
    expect run_command("", input: input) == CommandResult { stdout }
  })
}

test "a row with a wrong total is a chain only if its size is rounded" (
  row: EqualParts,
  other: Millimetres,
) {
  sum = row.count * row.size
  total = each(other, sum + row.count / 2, sum + row.count / 2 + 1)
  if total == sum { return }
  text = row.written(total)
  result = plan.convert(text, Shop {})

  // Only risers are sure to come to a total rise.
  is_its_total = row.stated.is_named and (row.stated is not :far or text.contains("risers"))
  if row.wording.is_sure and is_its_total and 2 * (total - sum).abs() <= row.count {
    expect read_table(result.text).size == row.count
    expect not problems_in(result).has(:wrong_total)
  } else if row.wording.is_sure and is_its_total {
    expect result.text == text
    expect result.warnings.map(warning => warning.problem) == [:wrong_total]
  } else if 2 * (total - sum).abs() <= row.count {
    exact = plan.convert(row.written(sum), Shop {}).text
    expect result.text.lines().size == exact.lines().size
    expect result.text.contains("[{total} mm]") == exact.contains("[{sum} mm]")
  } else {
    expect result.text.lines().size == 1 and result.text.contains("[{total} mm]")
  }
}

test "a rounded row is read in every wording as an exact one is" (
  count: Few,
  size: Millimetres,
  wording: RowWording,
  is_over: Bool,
) {
  others: List<Text> = ["PARTS - TOTAL total", "PARTS / TOTAL overall", "PARTS\nTotal TOTAL"]
  words = each(TotalWording.all.map(stated => "{stated.words}") + others)

  // The size is over a metre, so that the row can't be lumber.
  parts = EqualParts { wording, count, size: 1001 + size / 2, stated: :equals }
  note = words.replace("PARTS", parts.repeat() + each("", " o.c."))
  sum = count * parts.size
  total = if is_over { sum + count / 2 } else { sum - count / 2 }
  exact = plan.convert(note.replace("TOTAL", "{sum} mm"), Shop {})
  rounded = plan.convert(note.replace("TOTAL", "{total} mm"), Shop {})
  expect problems_in(rounded) == problems_in(exact)
  expect rounded.text.lines().size == exact.text.lines().size
  if exact.text.contains("mark from start") {
    // An "o.c." that touches only the total makes that a maximum.
    side = if exact.text.ends_with(", down]\n") { -1 } else { 0 }
    expect read_table(rounded.text.replace("\nTotal", " Total")).sum() == sixteenth(total, side)
  }
}
