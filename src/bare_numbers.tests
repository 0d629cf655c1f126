import ./lumber
import ./plan { Shop, Warning }
import ./wordings { Count }

test "a number that's listed before a length, with no unit, gets a warning" {
  result = plan.convert("Lengths 2400, 3000, 3600 mm", Shop {})
  expect result.text == `Lengths 2400, 3000, 11' 9 3/4" [3600 mm]`
  expect result.warnings
    == ["2400", "3000"].map(figure => Warning { line: 1, figure, problem: :unclear_unit })
  expect plan.convert("2400 and 3600 mm", Shop {}).warnings.size == 1
  expect plan.convert("2.4, 3.0, 3.6 m", Shop {}).warnings.size == 2
}

table Separator | words: Str  | is_in_list: Bool {
  comma         | ", "        | true
  word          | " AND "     | true
  both          | ", or "     | true
  spaces        | "  "        | true
  semicolon     | "; "        | false
  noun          | " screws, " | false
}

test "each large or decimal number that's listed before a length gets a warning" (
  numbers: List<(Count, Bool, Separator)>,
  assumes_mm: Bool,
) {
  var list = "", expected = List<Text>(), waiting = List<Text>()
  for (whole, has_point, separator) in numbers {
    number = if has_point { "{whole}.5" } else { "{whole}" }
    list += number + separator.words
    is_length = assumes_mm and whole >= 100
    if is_length { expected.extend(waiting) }
    waiting.push(number)
    if is_length or not separator.is_in_list or not (has_point or whole >= 100) { waiting.clear() }
  }

  lead = each("", "Lengths ", "#120 ", "120. ", "Section 9.8, ", "38x140 ", "38x140, ", "$450, ")
  shop = Shop { lumber: lumber.parse_table("38x140 = 2x6"), assumes_mm }
  result = plan.convert("{lead}{list}3600 mm", shop)
  expect result.warnings
    == (expected + waiting).map(figure => Warning { line: 1, figure, problem: :unclear_unit })
  expect assumes_mm or result.text.ends_with(list + `11' 9 3/4" [3600 mm]`)
}
