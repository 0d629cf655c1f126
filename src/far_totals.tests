import ./helpers { converted, converted_despite }
import ./plan { Shop }
import ./read_back { read_inches }
import ./wordings { Count, LengthWording, Millimetres, OverAStep, written }

test "a stair's total can be anywhere, and another row's is below it in its block" {
  expect converted_despite(:far_total, "Overall height 508 mm\n\nStair\n4 risers @ 127 mm")
    == "Overall height 1' 8\" [508 mm]\n\nStair\n4 risers @ 127 mm"
  expect converted_despite(:far_total, "4 boards @ 127 mm\nCedar\nTotal 508 mm")
    == "4 boards @ 127 mm\nCedar\nTotal 1' 8\" [508 mm]"
}

test "a cut list's line isn't left for a total that's something else's" {
  _ = converted(
    each(
      "Overall length 4800 mm\nBeams\n2 @ 2400 mm",
      "2 @ 2400 mm\n\nOverall length 4800 mm",
      "2 @ 3 m\n4 @ 2 m\nTotal 14 m",
      "Total run 750 mm\n\n3 treads @ 900 mm",
      "Total rise 760 mm\n3 treads @ 250 mm",
      "3 goings @ 250 mm, total run 750 mm\n3 treads @ 900 mm",
      "1 @ 900 mm\nPost\nOverall 900 mm",
    )
  )
}

test "a row isn't converted without a word when its total is on another line" {
  text = each(
    "4 risers @ 190 mm\n3 treads @ 250 mm\nTotal rise 760 mm\nTotal run 750 mm",
    "4 risers @ 190 mm\nTotal rise 790 mm",
  )

  result = plan.convert(text, Shop {})
  expect result.text.starts_with("4 risers @ 190 mm\n") and result.warnings.first()?.line == 1
}

test "risers add up to a total rise anywhere in their notes, or are left with a warning" (
  count: Count,
  size: OverAStep,
  error: Millimetres?,
  between: List<(LengthWording, OverAStep)>,
  is_total_first: Bool,
) {
  row = "{count + 1} risers {each("@", "of", "at")} {size} mm"
  whole = (count + 1) * size + (error else 0)
  total = each("Total rise {whole} mm", "2. Overall rise: {whole} mm, width 1 m")
  var lines = [row] + between.map(((wording, length)) => written(wording, length)) + [total]
  if is_total_first { lines.reverse() }
  result = plan.convert(lines.join("\n"), Shop {})
  if result.text.cut_text(" [{row}]") is (lead, some(_)) {
    expect read_inches(lead) == read_inches(result.text.cut_text(" [{whole} mm]").0)
  } else {
    expect result.text.lines().has(row) and not result.warnings.is_empty()
  }
}
