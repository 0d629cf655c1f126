import ./helpers { converted }

test "a wrapped sentence or chain is one passage" {
  expect split(
    each(
      "140 + 5 +\n140 mm",
      "140 + 5\n  + 140 mm\n",
      "140 + 5 mm\r\n= 145 mm",
      "13 risers @ 190 mm\n= 2470 mm",
      "2470 mm\n= 13 x 190",
      "no more than\n400 mm",
      "with a minimum\n5 mm gap",
      "The posts are at most\n2m.",
      "with a minimum\nM12 bolt spacing of 50 mm",
      "The guard along the north side of the deck has to be 900 mm high\nminimum.",
    )
  ).size == 1
}

test "a list's items are separate" {
  expect split(
    each(
      "gap 5 mm min\nboard 140 mm",
      "+ 5 mm\n+ 140 mm",
      "140 + 5 mm\n90 + 5 mm",
      "140 +\n\n",
      "+----+\n| 140 mm |",
      "13 @ 3560 mm\n=====",
      "gap 5 mm min\n= 140 mm",
      "Gap 100 mm at most\nBoard 140 mm",
      "a) gap 5 mm at least\nb) board 140 mm",
      "Row A\n140 mm",
    )
  ).map(passage => passage.line) == [1, 2]
}

test "the passages are the whole plan" (text: Text) {
  expect split(text).map(passage => copy passage.text).join("") == text
}

test "a limit and a chain reach across the break" {
  expect converted("no more than\n100 mm") == "no more than\n3 7/8\" [100 mm, down]"
  expect converted("4 +\n4 mm").starts_with("3/16\" [4] +\n1/8\" [4 mm]\n")
}

test "a total on a line of its own goes with the row or the chain that comes to it" {
  (parts, total) =
    (each("4 risers @ 190 mm", "380 +\n380 mm"), each("Total rise 760 mm", "- 0.76 m OVERALL"))
  expect split("{parts}\n{total}\n{parts}\n{total}").size == 2
  expect split("{total}\n4 risers @ 190 mm").size == 1
  expect split("{parts}\n{each("Total 990 mm", "Post 760 mm", "Total 760 mm, 900 mm wide")}").size
    == 2
  expect split("4 risers @ 190 mm = 760 mm\n{total}").size == 2
}

test "a row and a total on separate lines add up, and each keeps its own limit" {
  expect converted("2 @ 100 mm\nMax total 200 mm")
    .starts_with("7 13/16\" [2 @ 100 mm]\nMax total 7 13/16\" [200 mm, down]\n")
  expect converted("Total 200 mm max\n2 @ 100 mm")
    .starts_with("Total 7 13/16\" [200 mm, down] max\n7 13/16\" [2 @ 100 mm]\n")
}

const long_line = "THE GUARD ALONG THE NORTH SIDE OF THE UPPER DECK HAS 38x89 POSTS"

test "a long line in capitals carries on only if its sentence reaches a full stop" {
  expect split(
    "{long_line}\n{long_line}\n{each("THROUGHOUT.", "ONLY. GAP 5 mm", "AT\n1 M O.C.")}"
  ).size == 1
  expect split("{long_line}\n{long_line}\nGAP 5.5 MM\nPOST 900 MM.").size == 4
  expect split("{long_line}\n{each("MAX. GAP 5 MM", "B. GAP 5 MM.", "Gap 5 mm.", "# GAPS.")}").size
    == 2
}

test "what only looks like a connecting word or a unit carries nothing on" {
  text = each(
    "MAX 5 MM AT GRID A\nPOST 900 MM",
    "MAX 5 MM AT GRID X\n900 MM POST",
    "GAP 100 MM AT MOST\nBOARD 140 MM.",
    "100 MM IS THE MAXIMUM\nBOARD 140 MM.",
    "Joists max 3600 mm, 12 no\nPosts 900 mm",
    "Gap | 5 mm max | No\nBoard | 140 mm | Yes",
    "l) bolts 12\nm) rail 900 mm",
    "Sheet 3\nM. Smith",
    "Post 2\nM12 bolts",
  )

  expect split(text).size == 2
}
