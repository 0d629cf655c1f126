fn section(a: u16, b: u16) -> Section { Section(Int(a) * millimetre, Int(b) * millimetre) }

test "a table names each size, whichever way round it's written" {
  names = parse_table("# Framing\r\n38x89 = 2x4\r\n\r\n14 × 2,5 cm = 5/4x6 #1\n89x38=2x4")
  expect names.get(section(89, 38)) == "2x4"
  expect names.get(section(25, 140)) == "5/4x6 #1"
  expect names.get(section(38, 90)) is none
}

test "a mistake in a table is reported with its line" {
  expect parse_table(
    "\n" + each("38x89", "38x89 =", "38 = 2x4", "1x2x3 = a", "2.400x38 = a")
  ) fails TableError { line: 2, mistake: :bad_line }
  expect parse_table("38x89 = 2x4\n89x38 = 4x2") fails TableError { line: 2, mistake: :two_names }
}
