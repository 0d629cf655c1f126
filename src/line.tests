import ./helpers { converted, converted_despite, problems_in, refusal }
import ./plan { Shop }
import ./read_back { figures_in, mark_for, per_inch, per_millimetre, per_tenth, steps_from }
import ./tape { Fraction }
import ./wordings { LengthWording, Millimetres, Notation, Tenths, written }

test "a range is rounded inward" {
  expect converted("Gap 5-8 mm") == `Gap 1/4" [5, up]-5/16" [8 mm, down]`
  expect converted("between 5 and 8 mm") == `between 1/4" [5, up] and 5/16" [8 mm, down]`
  expect converted("900 mm to 1 m") == `2' 11 7/16" [900 mm, up] to 3' 3 5/16" [1 m, down]`
}

test "a limit of its own applies to both ends of a range, and to each choice" {
  expect converted("max 5 – 8 mm") == `max 3/16" [5, down] – 5/16" [8 mm, down]`
  expect converted("5 or 8 mm min") == `1/4" [5, up] or 3/8" [8 mm, up] min`
}

test "what only looks like a range" {
  expect converted("Post 1 - 254 mm") == `Post 1 - 10" [254 mm]`
  expect converted("254 mm - 2 off") == `10" [254 mm] - 2 off`
  expect converted("from 8 mm to 5 mm") == `from 5/16" [8 mm] to 3/16" [5 mm]`
  expect refusal(each("2-2400 mm", "1/2 m", "400/600 mm", "900 to 1.2 m")) == :unclear_unit
}

test "each range in a plan is rounded by its own words" {
  expect converted("Gap 5-8 mm\nHandrail between 865 and 965 mm\nOverhang max 400-450 mm") == """
    Gap 1/4" [5, up]-5/16" [8 mm, down]
    Handrail between 2' 10 1/16" [865, up] and 3' 1 15/16" [965 mm, down]
    Overhang max 1' 3 11/16" [400, down]-1' 5 11/16" [450 mm, down]
    """
}

test "a minimum never ends up above its maximum" {
  expect converted_despite(:finer_fraction, "5-6 mm") == `7/32" [5, up]-7/32" [6 mm, down]`
  expect plan.convert("max 6 mm, min 5 mm", Shop {}).text
    == `max 7/32" [6 mm, down], min 7/32" [5 mm, up]`
  expect refusal("5.2-5.3 mm") == :too_fine
}

test "a minimum and its maximum don't cross when other figures are about" {
  expect plan.convert("min 5 mm for 38x89, max 6 mm", Shop {}).text
    == `min 7/32" [5 mm, up] for 38x89, max 7/32" [6 mm, down]`
  expect plan.convert("min 5 mm, max 6 mm, min 5.9 mm", Shop {}).text
    == `min 7/32" [5 mm, up], max 15/64" [6 mm, down], min 15/64" [5.9 mm, up]`
}

test "a real length never becomes nothing" {
  expect converted_despite(:finer_fraction, "max 1 mm") == `max 1/32" [1 mm, down]`
  expect refusal("0.1 mm") == :too_fine
  expect converted("0 mm") == `0" [0 mm]`
}

table RangeWording | words: Str                             | shares_unit: Bool {
  dash             | "LOW-HIGH"                             | true
  between          | "between LOW and HIGH"                 | true
  to               | "LOW to HIGH"                          | false
  long_dash        | "LOW – HIGH"                           | false
  before           | "min LOW, max HIGH"                    | false
  after            | "LOW min HIGH max"                     | false
  negated          | "not less than LOW or more than HIGH"  | false
  apart            | "min LOW for 2540 mm boards, max HIGH" | false
}

test "both ends of a range are marks inside it, on the coarsest tape that has one" (
  bounds: RangeWording,
  low: Tenths,
  width: Tenths,
  notations: (Notation, Notation),
  tape: Tape,
) {
  high = low + width
  start = if bounds.shares_unit { notations.1.digits(low) } else { notations.0.written(low) }
  text = "Gap " + bounds.words.replace("LOW", start).replace("HIGH", notations.1.written(high))
  result = plan.convert(text, Shop { tape })

  // 2-2400 mm may be a count and a length.
  if bounds.shares_unit and high > 10 * low {
    expect result.text == text and problems_in(result) == [:unclear_unit]
    return
  }

  ends = result.text.replace(`8' 4" [2540 mm]`, "2540 mm").replace(`100" [2540 mm]`, "2540 mm")
  step = steps_from(tape).first_where(size => mark_for(low, 1, size) <= high * per_tenth) else {
    expect ends == text and Set.of(problems_in(result)).keys() == [:too_fine]
    return
  }

  expect figures_in(ends) == [mark_for(low, 1, step), mark_for(high, -1, step)]
  expect result.warnings.is_empty() == (step == per_inch / tape.fraction)
}

test "a length goes to the nearest mark on its safe side" (
  wording: LengthWording,
  millimetres: Millimetres,
  fraction: Fraction,
) {
  result = plan.convert(written(wording, millimetres), Shop { tape: Tape { fraction } })
  [converted] = figures_in(result.text) else panic("there's one figure")
  (error, step) = (converted - millimetres * per_millimetre, per_inch / fraction)
  expect converted > 0
  expect error * wording.side >= 0
  expect if wording.side == 0 { 2 * error.abs() <= step } else { error.abs() < step }
  expect (converted % step == 0) == result.warnings.is_empty()
}

test "a length in any unit gets its mark on the coarsest tape that doesn't lose it" (
  wording: LengthWording,
  tenths: Tenths,
  notation: Notation,
  tape: Tape,
) {
  text = "{wording.before}{notation.written(tenths)}{wording.after}"
  result = plan.convert(text, Shop { tape })
  step = steps_from(tape).first_where(size => mark_for(tenths, wording.side, size) > 0) else {
    expect result.text == text and problems_in(result) == [:too_fine]
    return
  }

  expect figures_in(result.text) == [mark_for(tenths, wording.side, step)]
  expect result.warnings.is_empty() == (step == per_inch / tape.fraction)
}
