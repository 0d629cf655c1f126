// Shows a chain's terms in millimetres, such as "20(140 5) 140 = 3040".
fn shown(text: Str) -> Text {
  line = tokens.split(text)
  chain = read(line, clause_at(line, 0)) else return "none"
  terms = chain.terms.map(term => {
    pieces = term.pieces.map(piece => "{piece.length / tape.millimetre}").join(" ")
    if term.count == 1 { pieces } else { "{term.count}({pieces})" }
  })

  "{terms.join(" ")} = {chain.whole / tape.millimetre}"
}

test "ways to write a chain" {
  expect shown(
    each(
      "140 + 5 + 140 mm",
      "140mm+5mm+0.14m",
      "140 +5 +140 mm",
      "14 cm + 5 + 140 mm",
      "Row 1: board 140 + gap (min) 5 + board 140 mm from the 38x89 ledger",
      "140 + 5 + 140 = 285 mm overall",
      "140 + 5 + 140 mm = 285",
      "285 mm = 140 + 5 + 140",
      "Row 2 = (140 + 5 + 140 mm)",
    )
  ) == "140 5 140 = 285"
}

test "ways to write a repeat" {
  expect shown(each("20 x (140 + 5) + 140 mm", "20 × (board 140 + gap 5) mm + 14 cm"))
    == "20(140 5) 140 = 3040"
  expect shown(
    each(
      "3 @ 140 + 2 @ 5 mm",
      "3 boards of 140 mm + 2 gaps of 5 mm",
      "3 x (140) + 2 x (5 mm)",
      "3 x 140 + 2 x 5 = 430 mm",
    )
  ) == "3(140) 2(5) = 430"
}

test "only a total makes a repeat of 3 boards at 140" {
  expect shown(
    each(
      "3 boards at 140 + 5 = 425 mm",
      "425 mm = 3 boards at 140 + 5 mm",
      "3 boards x 140 + 5 = 425 mm",
    )
  ) == "3(140) 5 = 425"
  expect shown(each("3 boards at 140 + 5 mm", "3 boards at 140 + 5 = 145 mm")) == "140 5 = 145"
  expect shown(
    each("3 boards at 140 + 5 = 426 mm", "Row 3: boards at 140 + 5 = 425 mm")
  ) fails Problem.wrong_total
}

test "a plus that doesn't add lengths" {
  expect shown(each("glue + 50 mm screws", "Level 2 +150 mm", "900 mm +/- 2 mm", "+", "")) == "none"
}

test "a sum that isn't simply a chain is refused" {
  expect shown(
    each(
      "2400 - 38 + 5 mm",
      "140 + 5 - 3 mm",
      "(140 + 5 mm) x 20",
      "2 (140 + 5 mm)",
      "140 + 5 mm +",
      "end + 140 + 5 mm",
      "45x90 joists + 75 mm screws",
      "140 + 5 6 + 140 mm",
      "0 @ 5 + 140 mm",
      "38 mm by 89 mm + 5 mm",
      "38x140 boards @ 140 + 5 mm",
      "2 x (140 + 5 mm",
      "140 + 5 mm in 3 bays = 435 mm",
    )
  ) fails Problem.unclear_chain
  expect shown(each("140 + 5", "140 mm + 2 screws", "140 + 1.2 m")) fails Problem.unclear_unit
}

test "a stated total has to be the sum of the parts" {
  expect shown(each("140 + 5 = 146 mm", "146 mm = 140 + 5")) fails Problem.wrong_total
}

test "a chain that's too large is refused" {
  expect shown("50000 x (1 + 2) mm") == "50000(1 2) = 150000"
  expect shown(
    each("50001 x (1 + 2) mm", "9223372036854775807 x (1 + 2) mm")
  ) fails Problem.too_many_parts
  expect shown("100000000 m + 1 mm") fails Problem.out_of_range
}

test "a chain's own brackets make no label" {
  expect shown("2 x (140 +\n5) mm") == "2(140 5) = 290"
  expect shown("2 x\n(140) + 5 mm") == "2(140) 5 = 285"
  expect shown(each("(140) + 5 mm", "140 mm +\n(5) gap = 145 mm")) == "140 5 = 145"
}
