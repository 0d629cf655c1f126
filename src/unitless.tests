import server/scenarios { CommandResult, run_command }
import ./helpers { converted, problems_in, refusal }
import ./lumber
import ./main { with_tool }
import ./plan { Shop }
import ./wordings { Count, Millimetres, OverAStep }

fn assumed(text: Str) -> Text {
  converted(text, Shop { assumes_mm: true, lumber: lumber.parse_table("38x140 = 2x6") })
}

test "large numbers are lengths, and small ones are counts" {
  expect assumed("Joist | 12 | 3600") == `Joist | 12 | 11' 9 3/4" [3600]`
  expect assumed("38x140 at 400 crs") == `2x6 [38x140] at 1' 3 11/16" [400, down] crs`
  expect assumed("120 @ 254") == `120 @ 10" [254]`
}

test "a chain needs no unit" {
  expect assumed("140 + 5 + 140 + 5")
    .starts_with(`5 1/2" [140] + 3/16" [5] + 5 9/16" [140] + 3/16" [5]`)
  expect assumed("2 x (140 + 5) + 140").starts_with(`11 7/16" [2 x (140 + 5)] + 5 1/2" [140]`)
}

test "a row of equal parts needs no unit" {
  expect assumed("13 risers @ 190 = 2470")
    .starts_with(`8' 1 1/4" [13 risers @ 190] = 8' 1 1/4" [2470]`)
  expect assumed("3 x 25 = 75").starts_with(`2 15/16" [3 x 25] = 2 15/16" [75]`)
  expect assumed("15240 = 120 boards at 127")
    .starts_with(`50' 0" [15240] = 50' 0" [120 boards at 127]`)
  expect assumed("3 @ 25 = 76").starts_with(`3" [3 @ 25] = 3" [76]`)
  expect assumed("15241 = 120 boards of 127")
    .starts_with(`50' 0 1/16" [15241] = 50' 0 1/16" [120 boards of 127]`)
  expect refusal(each("3 @ 25 = 77", "15301 = 120 boards of 127"), Shop { assumes_mm: true })
    == :wrong_total
}

test "nor does a row whose total has no equals sign" {
  expect assumed("13 risers @ 190 (2470 total)")
    .starts_with(`8' 1 1/4" [13 risers @ 190] (8' 1 1/4" [2470] total)`)
  expect assumed("120 boards at 127, width 15240")
    .starts_with(`50' 0" [120 boards at 127], width 50' 0" [15240]`)
  expect refusal("5 risers @ 190, total 990", Shop { assumes_mm: true }) == :wrong_total
}

test "other numbers are left alone" {
  text = "2027-01-08, 200 kg, 150 m², $450, No. 1234, 500 pcs"
  expect assumed(text) == text
  expect assumed("300 x 400 cm") == converted("300 x 400 cm")
}

test "a unit outside a repeat's brackets isn't replaced by millimetres" {
  expect assumed("2 x (14 + 5) cm").starts_with(`1' 2 15/16" [2 x (14 + 5) cm]`)
}

test "a bare number among parts that have their own units is in millimetres" {
  expect assumed("1.2 m + 90 post + 1.2 m").contains(`3 9/16" [90] post`)
}

test "a large number in brackets is a length, even if it opens a line" {
  expect assumed("(254) beam") == `(10" [254]) beam`
  expect assumed("1) 2 @ 127 = 254").starts_with(`1) 10" [2 @ 127] = 10" [254]`)
}

test "the count of a chain's second repeat isn't a part" {
  output = assumed("20 boards @ 140 + 19 gaps @ 5\n")
  expect output.lines().size == 39 + 3 and output.ends_with("9' 6\" [2895 mm]\n")
}

test "a count stays a count with no total, or with one that makes no chain" {
  expect assumed("120 boards @ 254") == `120 boards @ 10" [254]`
  expect assumed("127 gaps at 4, total 508") == `127 gaps at 4, total 1' 8" [508]`
  text = each("20 boards x 140 + 19 gaps x 5", "20 boards @ 140 + 19 mid-span gaps @ 5")
  _ = refusal(text, Shop { assumes_mm: true })
}

test "a length that only looks like a count is converted" {
  expect assumed("2540 joists @ 254 crs") == `8' 4" [2540] joists @ 10" [254, down] crs`
  expect assumed("254 high @ 254 crs") == `10" [254] high @ 10" [254, down] crs`
  expect assumed("127 + 254 {each("post at 1800 crs", "top of step 2")}").contains(`10" [254] `)
}

test "a chain's counts stay counts when millimetres are assumed" with scenarios {
  with_tool(() => {
    input = """
      3 boards @ 140 + 2 gaps @ 5

      3 boards @ 140 mm + 2 gaps @ 5 mm

      """
    stdout = """
      1' 4 9/16" [3 boards @ 140] + 3/8" [2 gaps @ 5]
          part   size                  mark from start
          1      5 1/2" [140 mm]       5 1/2" [140 mm]
          2      5 1/2" [140 mm]       11" [280 mm]
          3      5 9/16" [140 mm]      1' 4 9/16" [420 mm]
          4      3/16" [5 mm]          1' 4 3/4" [425 mm]
          5      3/16" [5 mm]          1' 4 15/16" [430 mm]
          total  1' 4 15/16" [430 mm]

      1' 4 9/16" [3 boards @ 140 mm] + 3/8" [2 gaps @ 5 mm]
          part   size                  mark from start
          1      5 1/2" [140 mm]       5 1/2" [140 mm]
          2      5 1/2" [140 mm]       11" [280 mm]
          3      5 9/16" [140 mm]      1' 4 9/16" [420 mm]
          4      3/16" [5 mm]          1' 4 3/4" [425 mm]
          5      3/16" [5 mm]          1' 4 15/16" [430 mm]
          total  1' 4 15/16" [430 mm]

      """
    expect run_command("--assume-mm", input: input) == CommandResult { stdout }
  })
}

test "assuming millimetres changes no figure that has a unit to share" (a: Count, more: Count) {
  words = each(
    "between FIRST and SECOND UNIT",
    "FIRST to SECOND UNIT",
    "FIRST or SECOND UNIT",
    "FIRST + SECOND UNIT",
    "board FIRST + gap SECOND UNIT",
    "FIRST wide + SECOND UNIT",
    "FIRST + SECOND = SUM UNIT",
    "SUM UNIT = FIRST + SECOND",
    "FIRST + SECOND UNIT = SUM",
    "2 x (FIRST + SECOND) UNIT",
    "2 @ FIRST = TWICE UNIT",
    "2 @ FIRST, total TWICE UNIT",
  )

  (first, second) = (a + 20, a + 20 + more)
  text = words
    .replace("FIRST", "{first}")
    .replace("SECOND", "{second}")
    .replace("SUM", "{first + second}")
    .replace("TWICE", "{2 * first}")
    .replace("UNIT", each("mm", "cm"))
  expect plan.convert(text, Shop { assumes_mm: true }) == plan.convert(text, Shop {})
}

test "assuming millimetres gives a chain or a row the marks that it has with its units" (
  counts: (Count, Count),
  board: Millimetres,
  gap: OverAStep,
  error: Bool,
) {
  // Each ~ is where a unit can go.
  words = each(
    "BOARDS + GAPS",
    "BOARDS + GAPS + trim 20~",
    "post 190~ + GAPS + BOARDS",
    "BOARDS + GAPS = SUM",
    "SUM = BOARDS + GAPS",
    "BOARDS + GAPS, total SUM",
    "BOARDS = WIDTH",
    "BOARDS, total WIDTH",
  )

  joiner = each("@", "boards @", "equal bays of", "boards at")

  // Only a total makes it a repeat.
  if joiner == "boards at" and (error or not words.has('=')) { return }
  width = counts.0 * (board + 100) + (if error { 500 } else { 0 })
  text = words
    .replace("BOARDS", "{counts.0} {joiner} {board + 100}~")
    .replace("GAPS", "{counts.1} {joiner} {gap}~")
    .replace("SUM", "{width + counts.1 * gap}~")
    .replace("WIDTH", "{width}~")
  expected = plan.convert(text.replace("~", " mm"), Shop {})
  result = plan.convert(text.replace("~", each("", " mm")), Shop { assumes_mm: true })
  expect result.text.replace(" mm", "") == expected.text.replace(" mm", "")
  expect problems_in(result) == problems_in(expected)
}
