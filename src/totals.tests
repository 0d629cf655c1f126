import ./helpers { converted, converted_despite, first_line, refusal }
import ./lumber
import ./plan { Shop }
import ./read_back { figures_in, mark_for, per_inch, read_table }
import ./tape { Tape }
import ./wordings { Notation, Tenths, TotalWording }

test "a row adds up to a total that no equals sign joins it to" {
  words = each(
    "ROW, total = TOTAL",
    "ROW (TOTAL total)",
    "ROW - TOTAL total",
    "ROW / TOTAL overall",
    "ROW, TOTAL",
  )
  text = words.replace("ROW", "4 risers @ 190 mm").replace("TOTAL", "760 mm")
  line =
    words.replace("ROW", `2' 5 15/16" [4 risers @ 190 mm]`).replace("TOTAL", `2' 5 15/16" [760 mm]`)
  expect converted(text) == """
    {line}
        part   size                  mark from start
        1      7 1/2" [190 mm]       7 1/2" [190 mm]
        2      7 7/16" [190 mm]      1' 2 15/16" [380 mm]
        3      7 1/2" [190 mm]       1' 10 7/16" [570 mm]
        4      7 1/2" [190 mm]       2' 5 15/16" [760 mm]
        total  2' 5 15/16" [760 mm]

    """
}

test "a row and its total share a unit" {
  expect first_line("2 @ 127, total 254 mm") == `10" [2 @ 127], total 10" [254 mm]`
  expect first_line("2 @ 127 mm, total 254") == `10" [2 @ 127 mm], total 10" [254]`
  expect first_line("2 x (12.7) cm, total 254 mm") == `10" [2 x (12.7) cm], total 10" [254 mm]`
}

test "a comma before an equals sign, or a division, doesn't hide a total" {
  expect first_line("2 @ 127 mm, = 254 mm") == `10" [2 @ 127 mm], = 10" [254 mm]`
  expect first_line("2 @ 127 mm o.c., = 254 mm") == `10" [2 @ 127 mm] o.c., = 10" [254 mm]`
  expect refusal(each("760 mm / 4 = 190 mm", "4 risers, 190 mm each, total 760 mm"))
    == :unclear_chain
}

test "each row finds its own total" {
  expect first_line("3 risers @ 127 mm and 2 treads @ 254 mm, rise 381 mm, run 508 mm")
    == `1' 3" [3 risers @ 127 mm] and 1' 8" [2 treads @ 254 mm], rise 1' 3" [381 mm], run 1' 8" [508 mm]`
}

test "two rows can share a total only if they come to the same mark" {
  expect first_line("2 @ 127 mm or 4 @ 63.5 mm, total 254 mm")
    == `10" [2 @ 127 mm] or 10" [4 @ 63.5 mm], total 10" [254 mm]`
  expect converted_despite(:unclear_chain, "Total 12 mm: 3 @ 4 mm; 2 @ 6 mm max").lines()[0]
    == `Total 1/2" [12 mm]: 1/2" [3 @ 4 mm]; 2 @ 6 mm max`
}

test "a chain adds up to such a total too, and takes its limit" {
  expect first_line("100 + 100 mm, total 200 mm max")
    == `3 15/16" [100] + 3 7/8" [100 mm], total 7 13/16" [200 mm, down] max`
}

test "a total is left if its row is" {
  expect refusal("2 @ 5 mm min, total 10 mm max") == :too_fine
  expect refusal("2 @ 5 mm, min/max total 10 mm") == :unclear_limit
  expect refusal("100001 @ 1 mm, total 100001 mm") == :too_many_parts
}

test "a total that's named and is wrong leaves its row or chain whole" {
  expect refusal(
    each(
      "5 risers @ 190 mm, total = 990 mm",
      "5 risers @ 190 mm (990 mm total)",
      "Total rise 990 mm, 5 risers of 190 mm",
      "140 + 5 mm, total 150 mm",
      "4 @ 900 mm, overall length 3.7 m",
    )
  ) == :wrong_total
  expect refusal("4 @ 600 mm, total 2.400 mm") == :unclear_number
}

test "what only looks like a row and its total gets no marks" {
  text = each(
    "2 posts @ 1200 mm, beam 2400 mm",
    "2 posts @ 1200 mm and a beam of 2400 mm",
    "2 @ 1200 mm, 2400 mm, 900 mm",
    "2 @ 1200 mm long, 4 @ 2400 mm long",
    "Deck 4000 mm wide, 10 joists @ 400 mm centres",
    "Joists 4000 mm long (10 @ 400 mm centres)",
    "10 joists @ 400 mm centres (4000 mm long)",
    "Post 2 height 900 mm, length 1800 mm",
    "Post 1 height 900 mm, overall 0.9 m",
    "1 @ 900 mm (0.9 m)",
    "13 @ 38x184 x 3560 mm, total 46280 mm",
    "13 @ 3560 mm 38x184, total 46280 mm",
    "Posts 100x100, total 10 m",
    "2x4, total 8 m",
    "2 gaps @ 5 mm - 10 mm",
    "2 guards @ 900 mm - 1000 mm overall",
    "140 = 140 total of 0 mm",
    "2 gaps 0 mm",
    "4 treads @ 250 mm, total rise 950 mm",
    "12 boards @ 3600 mm, overall width 1735 mm",
    "4 posts @ 1800 mm centres, total 5400 mm",
    "Total 4800 mm. 5 posts @ 900 mm",
    "4 @ 3600 mm, total 120",
    "4 @ 100 mm, total $400",
    "4 @ 100 mm, total 400 screws",
  )

  shop = Shop { lumber: lumber.parse_table("38x184 = 2x8\n100x100 = 4x4") }
  expect converted(text, shop).lines().size == 1
}

test "a rounded row between two totals takes the one that it fits" {
  expect first_line("Total 253 mm, 2 @ 127 mm; total 509 mm, 4 @ 127 mm")
    == `Total 9 15/16" [253 mm], 9 15/16" [2 @ 127 mm]; total 1' 8 1/16" [509 mm], 1' 8 1/16" [4 @ 127 mm]`
}

test "rounded rows that fit each other's totals keep their own" {
  words = each("Total TOTAL mm, 2 @ 127 mm", "2 @ 127 mm, total TOTAL mm")
  notes = ["253", "255"].map(total => words.replace("TOTAL", total))
  expect first_line(notes.join("; ")) == "{first_line(notes[0])}; {first_line(notes[1])}"
}

test "a rounded row's total doesn't excuse the next row's wrong one" {
  text = "2 @ 127 mm, total 253 mm; 2 @ 127 mm, total 900 mm"
  expect converted_despite(:wrong_total, text).lines()[0].ends_with("; 2 @ 127 mm, total 900 mm")
}

test "a rounded size shows that a length is a row's total, and a wrong one doesn't" {
  text = each(
    "3 @ 183.3 mm (550 mm)",
    "3 x 183.3 mm, total 550 mm",
    "3 @ 183.3 mm - 550 mm total",
    "3 @ 183.3 mm, total 550",
    "7 @ 386 mm o.c., total 2700 mm",
    "3 @ 183.3 mm\nTotal 550 mm",
  )

  expect converted(text).contains("mark from start")
  wrong = text.replace("183.3", "183.4").replace("386", "385")
  expect converted(wrong).lines().size == text.lines().size
}

test "a rounded stair's total can be on the next line" {
  expect converted("3 risers @ 183.3 mm\nTotal rise 550 mm").contains("mark from start")
  _ = converted_despite(:far_total, "3 risers @ 183.4 mm\nTotal rise 550 mm")
}

test "a rounded row finds its total past another row, and before a wrong one" {
  text = "14 risers @ 178.6 mm, 13 treads @ 250 mm, total rise 2500 mm, total run 3250 mm"
  expect converted(text).count("mark from start") == 2
  expect first_line("Overall height 3500 mm, 14 risers @ 178.6 mm (2500 mm)").contains("[14 risers")
}

test "a row doesn't take a total that it comes to exactly with the length beside it" {
  expect converted("20 @ 140 mm and a 5 mm gap, width 2805 mm").lines().size == 1
  expect refusal("| 2 risers 1 mm high | 3 mm |") == :unclear_chain  // Its own size doesn't count.
}

test "a chain in mixed units adds up to its total however that's stated, and keeps its limit" (
  first: (Tenths, Notation),
  rest: List<(Tenths, Notation)>,
  last: (Tenths, Notation),
  stated: TotalWording,
  notation: Notation,
  tape: Tape,
) {
  (word, side) = each(("", 0), (" min", 1), (" max", -1))

  // Each part is over two inches, so that no tape is too coarse for it.
  parts = ([first] + rest + [last]).map(part => (part.0 + 510, part.1))
  whole = parts.sum(part => part.0)
  sum = parts.map(part => "board {part.1.written(part.0)}").join(" + ")
  text = stated.written(sum, notation.written(whole) + word)

  // With only a bracket between them, it could be a product, as "2 (140 + 5 mm)" is.
  if stated is :bare | :brackets {
    expect refusal(text) == :unclear_chain
    return
  }

  output = plan.convert(text, Shop { tape }).text
  sizes = read_table(output)
  expect sizes.sum() == mark_for(whole, side, per_inch / tape.fraction)
  expect figures_in(output.lines()[0]).sorted() == (sizes + [sizes.sum()]).sorted()

  // The table's originals are the plan's lengths and running positions.
  for at, row in output.lines()[2..parts.size + 2] {
    position = parts[..at + 1].sum(part => part.0)
    expect row.contains("[{Notation.mm.written(parts[at].0)}")
    expect row.ends_with("[{Notation.mm.written(position)}]")
  }
}
