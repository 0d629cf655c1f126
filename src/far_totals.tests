import ./helpers { converted, converted_despite }

test "a stair's total can be anywhere, and another row's is below it in its block" {
  expect converted_despite(:far_total, "Overall height 508 mm\n\nStair\n4 risers @ 127 mm")
    == "Overall height 1' 8\" [508 mm]\n\nStair\n4 risers @ 127 mm"
  expect converted_despite(:far_total, "4 boards @ 127 mm\nCedar\nTotal 508 mm")
    == "4 boards @ 127 mm\nCedar\nTotal 1' 8\" [508 mm]"
}

test "a cut list's line isn't left for a total that's something else's" {
  _ = converted(
    each(
      "Overall length 4800 mm\nBeams\n2 @ 2400 mm",
      "2 @ 2400 mm\n\nOverall length 4800 mm",
      "2 @ 3 m\n4 @ 2 m\nTotal 14 m",
      "Total run 750 mm\n\n3 treads @ 900 mm",
      "Total rise 760 mm\n3 treads @ 250 mm",
      "3 goings @ 250 mm, total run 750 mm\n3 treads @ 900 mm",
      "1 @ 900 mm\nPost\nOverall 900 mm",
    )
  )
}
