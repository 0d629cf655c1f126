import ./helpers { converted, refusal }
import ./read_back { figures_in, sixteenth }

fn micrometres(digits: Str, unit: Unit) -> Int { Number { digits, unit }.length(:mm) / 1000 }

test "a point or a comma can mark the decimals" {
  expect micrometres(each("2.4", "2,4", "2.400", "2,40"), :m) == 2_400_000
  expect micrometres(each(".125", "0.125", "0,125"), :m) == 125_000
  expect micrometres("12.5", :cm) == 125_000
  expect micrometres("0.125", :mm) == 125
}

test "millimetres can have a thousands separator" {
  expect micrometres("2,400", :mm) == 2_400_000
  expect micrometres(each("2,400.5", "2.400,5"), :mm) == 2_400_500
}

test "a number with two readings is refused" {
  expect micrometres("2,400", :m) fails Problem.unclear_number
  expect micrometres(
    each("2.400", "12,3600", "400,450", "400,450,600", "1.2.3"),
    :mm,
  ) fails Problem.unclear_number
}

test "a number that can't be held exactly is refused" {
  expect micrometres(
    each("99999999999999999999", "100000000001", "0.0000001"),
    :mm,
  ) fails Problem.out_of_range
  expect micrometres("100000000000", :mm) == 100_000_000_000_000
}

test "the same length in each unit" (millimetres: u32) {
  expected = Int(millimetres) * 1000
  expect micrometres("{millimetres}", :mm) == expected
  expect micrometres("{millimetres / 10},{millimetres % 10}", :cm) == expected
  expect micrometres("{millimetres / 1000}.{Int(millimetres % 1000).zero_pad(3)}", :m) == expected
}

test "the end of a grouped number isn't converted by itself" {
  expect refusal("1'200 mm") == :unclear_number
}

type Thousands = Int where 1000 <= it <= 99_999

test "a number with its thousands set off is read whole, or is left" (size: Thousands) {
  (separator, is_sure) = each(
    (",", true),
    ("\u{a0}", true),
    ("\u{202f}", true),
    (".", false),
    (" ", false),
    ("'", false),
    ("’", false),
  )
  text = "Span {size.with_commas().replace(",", separator)} mm"
  if is_sure {
    expect figures_in(converted(text)) == [sixteenth(size, 0)]
  } else {
    expect refusal(text) == :unclear_number
  }
}
