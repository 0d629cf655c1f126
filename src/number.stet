// Metric numbers as people write them.
import ./problem { Problem }
import ./tape { Length, millimetre }

pub table Unit | nanometres: Int {
  mm           | millimetre
  cm           | 10 * millimetre
  m            | 1000 * millimetre
}

// `word` is in lower case.
pub fn Unit.from_word(word: Str) -> Unit? {
  match word {
    "mm" | "millimetre" | "millimetres" | "millimeter" | "millimeters" => :mm
    "cm" | "centimetre" | "centimetres" | "centimeter" | "centimeters" => :cm
    "m" | "metre" | "metres" | "meter" | "meters" => :m
    else => none
  }
}

pub data Number {
  // The digits are kept as text, because what a comma or a point means depends on the unit, and a
  // number may take its unit from a neighbor.
  digits: Text,
  unit: Unit?,
  is_unclear: Bool = false,  // what's around it gives it a second reading
  is_parted: Bool = false,   // from its unit, by a line break
  opens_line: Bool = false,  // it's written as a list's number is, such as 3) or #3
}

// Returns the digits before and after the decimal point.
fn split_at_point(digits: Str, unit: Unit) -> (Text, Str) {
  (head, some(tail)) = digits.cut_in(separators) else return (digits, "")
  separator = digits[head.size]
  could_be_thousands = 1 <= head.size <= 2 and not head.starts_with("0")

  // 2,400.5 and 2.400,5 have both separators.
  if tail.cut_in(separators) is (group, some(decimals)) {
    is_well_formed = could_be_thousands
      and group.size == 3
      and tail[3] != separator
      and decimals.find_in(separators) is none
    if not is_well_formed { fail Problem.unclear_number }
    return ("{head}{group}", decimals)
  }

  if separator == ',' and tail.size >= 3 and head != "0" {
    if could_be_thousands and tail.size == 3 and unit is :mm { return ("{head}{tail}", "") }
    fail Problem.unclear_number
  }

  // In much of Europe, 2.400 mm is 2.4 m.
  if could_be_thousands and tail.size == 3 and unit is :mm { fail Problem.unclear_number }
  (head, tail)
}

const separators = ascii_set(".,")

// Returns the exact length. `shared_unit` is for a number that has no unit of its own.
pub fn Number.length(self, shared_unit: Unit) -> Length {
  if @is_parted { fail Problem.parted_unit }
  if @is_unclear { fail Problem.unclear_number }
  unit = @unit else shared_unit
  (whole, padded) = split_at_point(@digits, unit)
  decimals = padded.trim_end_chars("0")
  scale = 10.checked_pow(decimals.size) else fail Problem.out_of_range
  if unit.nanometres % scale != 0 { fail Problem.out_of_range }
  scaled = "0{whole}{decimals}".to_int() else fail Problem.out_of_range
  nanometres = scaled.checked_mul(unit.nanometres / scale) else fail Problem.out_of_range

  // The 900 of "900 x 1.2 m" can't be metres, and it would be a guess to call it millimetres.
  if @unit is none and unit is :m and nanometres >= 100 * unit.nanometres {
    fail Problem.unclear_unit
  }

  Length.of(nanometres) else fail Problem.out_of_range
}

// How finely a number is written. Its decimals include any trailing zeros.
pub data Precision { unit: Unit, decimals: Size }

pub fn Number.precision(self, shared_unit: Unit) -> Precision {
  unit = @unit else shared_unit
  (_, decimals) = split_at_point(@digits, unit)
  Precision { unit, decimals: decimals.size }
}
