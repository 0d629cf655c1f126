import ./tape { millimetre }

// The size, in 64ths of an inch, that a table gives to a part with these words.
fn size_in(lines: Str, millimetres: u16, words: Str = "") -> Int? {
  stock = parse_table(lines)
  named = stock.words_in(words, tokens.split(words))
  stock.size_of(Int(millimetres) * millimetre, named).map(size => size * 64 / inch)
}

test "inches are a whole number, a fraction or both" {
  (inches, size) = each(("1", 64), ("3/4", 48), ("1 1/2", 96), ("1\t 1/64", 65), ("6/4", 96))
  expect size_in("25 = {inches}{each("", "\"")}", 25) == size
}

test "any size is read back from its line" (whole: u8, numerator: u8, fraction: Fraction) {
  denominator = max(fraction, 2)
  size = 64 * (Int(whole) + 1) + 64 * Int(numerator) / denominator
  drawn = u16(size * 254 / 640)
  expect size_in("{drawn} = {Int(whole) + 1} {numerator}/{denominator}", drawn) == size
}

test "a stock table can have comments and blank lines" {
  lines = "\u{feff}# Decking\r\n \r\n  # 90 = 3\r\n140=5 1/2\r\n 145.0 mm = 5 3/4 "
  expect [size_in(lines, 140), size_in(lines, 145), size_in(lines, 90)] == [352, 368, none]
}

test "a line's word is found in any case, with or without a final s" {
  lines = "{each("post", "Posts")} 90 = 3 1/2\nSTÄB 40 = 1 1/2\nP1 50 = 2"
  expect size_in(lines, 90, each("post", "POSTS", "corner Post", "end-post")) == 224
  expect size_in(lines, 90, each("", "gatepost", "poster", "stäb")) is none
  expect size_in(lines, 40, "stäb") == 96
  expect size_in(lines, 50, "p1") == 128
  expect size_in(lines, 50, "P2") is none
}

test "the first line that fits wins" {
  lines = "post 90 = 3 1/2\n90 = 3 9/16\nrail 90 = 3 5/8"
  expect size_in(lines, 90, "rail post") == 224
  expect size_in(lines, 90, each("", "rail")) == 228
}

test "any other line is reported with its number" {
  drawn = each("", "post", "14 cm", "-140", "38x140", "deck board 140", "140 board", "1.400")
  expect parse_table("\n{drawn} = 5 1/2") fails TableError { line: 2, mistake: :bad_line }
  rest = each(
    "",
    "=",
    "= \"",
    "= 5.5",
    "= 5-1/2",
    "= +5",
    "= 5 1/3",
    "= 5 1/128",
    "= 5 1/0",
    "= 5/1",
    "= 5 1",
    "= 1/2 5",
    "= 5 in",
    "= 5\"\"",
    "= 5 # board",
    "= 5 = 5",
    "= 99999999999999999",
  )
  expect parse_table("\n140 {rest}") fails TableError { line: 2, mistake: :bad_line }
}

test "a size can't be zero, or more than an inch from the plan's" {
  expect parse_table(each("0 = 1/2", "5 = 0", "5 = 0 0/2")) fails TableError {
    line: 1,
    mistake: :zero,
  }

  expect parse_table(each("127.001 = 4", "126.999 = 6")) fails TableError {
    line: 1,
    mistake: :far_apart,
  }

  expect parse_table("127 = 4\n127 = 6") succeeds
}
