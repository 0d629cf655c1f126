import ./helpers { converted, converted_despite, refusal }
import ./plan { Shop }

fn shop() -> Shop {
  Shop { lumber: lumber.parse_table("38x89 = 2x4\n38x184 = 2x8") }
}

test "a lumber size gets the table's name, however it's written" {
  size = each("38x89", "89 X 38", "38×89 mm", "38mmx89mm", "38 mm by 89 mm", "3.8 x 8.9 cm")
  expect converted("min {size} studs", shop()) == "min 2x4 [{size}] studs"
}

test "a lumber size can have a count and a length" {
  expect converted("2-38x184, 2/38x184, 2 x 38 x 184", shop())
    == "2-2x8 [38x184], 2/2x8 [38x184], 2 x 2x8 [38 x 184]"
  expect converted("12 x 38x89 x 2.4 m", shop()) == `12 x 2x4 [38x89] x 7' 10 1/2" [2.4 m]`
  expect converted("38x89x2400", shop()) == `2x4 [38x89]x 7' 10 1/2" [2400]`
  expect converted("450 x 89 x 38 mm", shop()) == `1' 5 11/16" [450] x 2x4 [89 x 38 mm]`
  expect converted("38x89 - 254 mm", shop()) == `2x4 [38x89] - 10" [254 mm]`
  expect converted_despite(:unclear_unit, "38x89x2.4", shop()) == "2x4 [38x89]x2.4"
}

test "a limit passes over a lumber size" {
  expect converted("Span 100 mm for 38x89 max", shop())
    == `Span 3 7/8" [100 mm, down] for 2x4 [38x89] max`
}

test "a lumber size that isn't in the table is never converted" {
  expect refusal(each("45x90", "90 x 45 mm", "45 mm x 90 mm", "130x760 mm", "45x90x450 mm"), shop())
    == :unknown_lumber
  expect converted_despite(:unknown_lumber, "45x90 x 2.4 m", shop()) == `45x90 x 7' 10 1/2" [2.4 m]`
}

test "only the table changes a lumber size" (thickness: u8, width: u8, has_unit: Bool) {
  (a, b) = (Int(thickness) + 15, Int(width) + 15)
  size = "{a}x{b}{if has_unit { " mm" } else { "" }}"
  expect refusal(size) == :unknown_lumber
  expect converted(size, Shop { lumber: lumber.parse_table("{b}x{a} = N") }) == "N [{size}]"
}

test "a measured size is converted" {
  expect converted("3.6 x 4.8 m") == `11' 9 3/4" [3.6] x 15' 9" [4.8 m]`
  expect converted("400 x 400 mm max") == `1' 3 11/16" [400, down] x 1' 3 11/16" [400 mm, down] max`
}

test "a count isn't converted" {
  expect converted("12 x 3600 mm") == `12 x 11' 9 3/4" [3600 mm]`
  expect converted("3600 mm x 12") == `11' 9 3/4" [3600 mm] x 12`
  expect converted("4 @ 5 m") == `4 @ 16' 4 7/8" [5 m]`
  expect converted("a 2x4x12") == "a 2x4x12"
  expect refusal(each("4 x 5 m", "18 x 1200 x 2400 mm")) == :unclear_count
  expect refusal(each("3600 x 4800", "1200 mm x 2400", "900 x 1.2 m")) == :unclear_unit
}

test "a length or a side before a size with no spaces isn't a count" {
  expect converted("2540 x 38x89", shop()) == `8' 4" [2540] x 2x4 [38x89]`
  expect converted("254 mm x 38x89", shop()) == `10" [254 mm] x 2x4 [38x89]`
  expect converted("38 x 89x2540", shop()) == `2x4 [38 x 89]x 8' 4" [2540]`
}
