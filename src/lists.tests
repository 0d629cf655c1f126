import ./helpers { converted, converted_despite, refusal }
import ./wordings { Count, Millimetres, TotalWording }

test "a list that comes to its total is left whole" {
  expect refusal(
    each(
      "140 mm, 4 mm, 140 mm, 4 mm, total 288 mm",
      "4 mm plus 4 mm = 8 mm",
      "4 mm +4 mm = 8 mm",
      "2 @ 3 m, 4 @ 2 m, total 14 m",
      "bay 1 mm, 2 bays @ 1 mm = 3 mm",
      "5 mm plus 20 @ 140 mm = 2805 mm",
      "2805 mm = 20 @ 140 mm and 5 mm",
      "Gap 5 mm, 20 @ 140 mm, total 2805 mm",
    )
  ) == :unclear_chain
}

test "only the list is left, and only if its words name a total" {
  expect converted_despite(:unclear_chain, "Post 254 mm, 4 mm, 4 mm, total 8 mm, rail 254 mm")
    == `Post 10" [254 mm], 4 mm, 4 mm, total 8 mm, rail 10" [254 mm]`
  _ = converted(
    each(
      "1200 mm, 2400 mm, 3600 mm",
      "1200 mm, 2400 mm, overall 3700 mm",
      "3600 mm = 3.6 m",
      "A = 100 mm, B = 200 mm, C = 300 mm",
      "100 mm, 154 mm, 2 @ 127 mm, total 254 mm",
    )
  )
}

test "parts that are listed with their total are never converted one by one" (
  first: Millimetres,
  rest: List<(Count?, Millimetres)>,
  last: (Count?, Millimetres),
  stated: TotalWording,
) {
  if not stated.is_named { return }
  parts: List<(Count?, Millimetres)> = [(none, first)] + rest + [last]
  list = parts
    .map(((count, size)) => if count is some(times) {
      "{times} bays @ {size} mm"
    } else {
      "bay {size} mm"
    })
    .join(each(", ", "; ", " and ", " plus ", " | ", " "))
  whole = parts.sum(((count, size)) => (count else 1) * size)
  _ = refusal(stated.written(list, "{whole} mm"))
}
