import ./helpers { converted, converted_despite, first_line }
import ./plan { Shop }
import ./read_back { figures_in, mark_for, per_inch, per_millimetre, read_table, sixteenth }
import ./tape { Tape }
import ./wordings { Count, Few, Millimetres, OverAStep, TotalWording }

test "a part keeps its own limit" {
  expect first_line("clearance 5 + board 140 + gap 5 min + board 140 mm")
    == `clearance 1/4" [5, up] + board 5 7/16" [140] + gap 1/4" [5, up] min + board 5 1/2" [140 mm]`
  expect first_line("2 x (6) min + 140 mm") == `1/2" [2 x (6), up] min + 5 1/2" [140 mm]`
}

test "a repeat's limit can be anywhere in its words" {
  expect first_line("2 clearances of 6 + 140 mm")
    == `1/2" [2 clearances of 6, up] + 5 1/2" [140 mm]`
  expect converted_despite(:drift, "2 bays max @ (50 + 5) + 140 mm").lines()[0]
    == `4 1/4" [2 bays max @ (50 + 5), down] + 5 9/16" [140 mm]`
  expect first_line("Min spacing 2 @ 6 mm centres + 6 mm")
    == `Min spacing 1/2" [2 @ 6 mm, up] centres + 1/4" [6 mm, up]`
}

test "the ends of a chain can have opposite limits" {
  expect first_line("min 5 + 140 + 6 mm max")
    == `min 1/4" [5, up] + 5 1/2" [140] + 3/16" [6 mm, down] max`
  expect first_line("at least 6 mm + max 100 mm = 106 mm or less")
    == `at least 1/4" [6 mm, up] + max 3 7/8" [100 mm, down] = 4 1/8" [106 mm, down] or less`
}

test "a limit around a chain is on its total" {
  expect first_line("Max width: 100 + 100 = 200 mm")
    == `Max width: 3 15/16" [100] + 3 7/8" [100] = 7 13/16" [200 mm, down]`
  expect first_line("5 + 5 = min 10 mm") == `3/16" [5] + 1/4" [5] = min 7/16" [10 mm, up]`
}

test "a clearance is a chain's minimum, unless it's one of the parts" {
  expect converted_despite(:drift, "Clearance: 5 + 5 = 10 mm").lines()[0]
    == `Clearance: 1/4" [5, up] + 1/4" [5, up] = 1/2" [10 mm, up]`
  expect first_line("clearance 5 + 5 = 10 mm") == `clearance 1/4" [5, up] + 1/8" [5] = 3/8" [10 mm]`
}

test "the first part's limit doesn't cancel the chain's" {
  expect first_line("Max width: min 10 + 190 = 200 mm")
    == `Max width: min 7/16" [10, up] + 7 3/8" [190] = 7 13/16" [200 mm, down]`
}

test "a maximum spacing is on each part, and a mere spacing isn't a limit" {
  expect first_line("Max spacing: 50 + 50 mm")
    == `Max spacing: 1 15/16" [50, down] + 1 15/16" [50 mm, down]`
  expect first_line("100 + 100 mm centres") == `3 15/16" [100] + 3 15/16" [100 mm] centres`
}

table Around     | words: Str                               | side: Int {
  label          | "Max width: FIRST + SECOND"              | -1
  heading        | "Minimum widths\nFIRST + SECOND"         | 1
  after          | "FIRST + SECOND, maximum."               | -1
  clearance      | "Clearance: FIRST + SECOND"              | 1
  clearance_is   | "Clearance = FIRST + SECOND"             | 1
  clearances     | "Clearances\nwall FIRST + tree SECOND"   | 1
  opposite_first | "Max width: min FIRST + SECOND"          | -1
  opposite_label | "Min width: bay max FIRST + post SECOND" | 1
}

test "a chain's total keeps the limit that's around the chain" (
  around: Around,
  first: Millimetres,
  second: Millimetres,
  tape: Tape,
) {
  // The second part is long enough to take up the first one's rounding.
  text = around.words.replace("FIRST", "{first}").replace("SECOND", "{second + 100} mm")
  output = plan.convert(text, Shop { tape }).text
  total = output.lines().last() else panic("there's a table")
  error = figures_in(total)[0] - (first + second + 100) * per_millimetre
  step = per_inch / tape.fraction
  if around is :heading | :clearance | :clearance_is | :clearances {
    // These are on each part too.
    expect figures_in(total)
      == [mark_for(10 * first, 1, step) + mark_for(10 * (second + 100), 1, step)]
  } else {
    expect 0 <= error * around.side < step
  }
}

table LimitedRepeat | words: Str                          | side: Int {
  noun              | "COUNT clearances of SIZE"          | 1
  before            | "max COUNT @ SIZE"                  | -1
  after_count       | "COUNT bays max @ SIZE"             | -1
  phrase            | "COUNT gaps with a minimum of SIZE" | 1
  before_size       | "COUNT gaps of at least SIZE"       | 1
  after             | "COUNT x (SIZE) or less"            | -1
  spacing           | "COUNT spacings of SIZE"            | -1
  min_spacing       | "min spacing COUNT @ SIZE centres"  | 1
}

fn LimitedRepeat.written(self, count: Int, millimetres: Int) -> Text {
  @words.replace("COUNT", "{count}").replace("SIZE", "{millimetres} mm")
}

test "each part of a repeat keeps its limit, wherever the words are" (
  limited: LimitedRepeat,
  count: Count,
  millimetres: Millimetres,
) {
  text = "{limited.written(count, millimetres)} + 1000 mm"
  for size in read_table(plan.convert(text, Shop {}).text)[..count] {
    expect (size - millimetres * per_millimetre) * limited.side >= 0
  }
}

test "a row's parts keep their limit however its total is stated" (
  count: Count,
  size: Millimetres,
  stated: TotalWording,
) {
  (repeat, side) = each(
    ("{count} clearances of {size} mm", 1),
    ("{count} gaps @ {size} mm min", 1),
    ("{count} risers @ max {size} mm", -1),
  )

  output = plan.convert(stated.written(repeat, "{count * size} mm"), Shop {}).text
  in_line = figures_in(output.lines()[0])
  if count == 1 and not stated.is_named {
    part = in_line[if stated is :bare_first { 1 } else { 0 }]
    expect (part - size * per_millimetre) * side >= 0
    return
  }

  sizes = read_table(output)
  expect sizes.all(part => (part - size * per_millimetre) * side >= 0)
  expect in_line == [sizes.sum(), sizes.sum()]
}

test "a row's length keeps the limit that it would have with no total, but for centres" {
  expect first_line("2 @ 50 mm centres, total 100 mm")
    == `3 15/16" [2 @ 50 mm] centres, total 3 15/16" [100 mm]`
  expect first_line("2 @ 50 mm max centres, total 100 mm")
    == `3 7/8" [2 @ 50 mm, down] max centres, total 3 7/8" [100 mm]`
  expect first_line("Clearances: 2 @ 6 mm (12 mm total)")
    == `Clearances: 1/2" [2 @ 6 mm, up] (1/2" [12 mm, up] total)`
}

test "the last of a row's centres lands on its total" {
  expect converted("3 @ 400 mm o.c., total 1200 mm\n") == """
    3' 11 1/4" [3 @ 400 mm] o.c., total 3' 11 1/4" [1200 mm]
        part   size                  mark from start
        1      1' 3 3/4" [400 mm]    1' 3 3/4" [400 mm]
        2      1' 3 3/4" [400 mm]    2' 7 1/2" [800 mm]
        3      1' 3 3/4" [400 mm]    3' 11 1/4" [1200 mm]
        total  3' 11 1/4" [1200 mm]

    """
}

test "a max between a row's centres and its total is on each part" {
  expect plan.convert("2 @ 1195 mm o/c max (2390 mm total)", Shop {}).text
    .contains("[1195 mm, down]")
}

test "a row of centres lands on its total however that's stated, unless it says max" (
  count: Few,
  size: OverAStep,
  stated: TotalWording,
) {
  // A length that's only beside a row of spacings may be that of the joists.
  if stated is :verb | :columns | :dimension { return }
  (words, side) = each(
    ("COUNT @ SIZE o/c", 0),
    ("COUNT joists @ SIZE O.C", 0),
    ("COUNT joists at SIZE centres", 0),
    ("COUNT @ SIZE on center", 0),
    ("COUNT joists at centres of SIZE", 0),
    ("Centres: COUNT @ SIZE", 0),
    ("Joist spacing: COUNT @ SIZE", 0),
    ("COUNT spacings of SIZE", -1),
    ("COUNT @ SIZE o/c max", -1),
    ("COUNT @ max SIZE centres", -1),
  )

  row = words.replace("COUNT", "{count}").replace("SIZE", "{size} mm")
  sizes = read_table(plan.convert(stated.written(row, "{count * size} mm"), Shop {}).text)
  expect sizes.size == count
  for end in 1..=count {
    mark = if side == 0 { sixteenth(end * size, 0) } else { end * sixteenth(size, side) }
    expect sizes[..end].sum() == mark
  }
}
