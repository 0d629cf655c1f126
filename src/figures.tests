import server/scenarios { CommandResult, run_command, write_file }
import ./helpers { converted, converted_despite, refusal }
import ./main { with_tool }
import ./plan { Shop, Warning }
import ./wordings { Count }

fn shop() -> Shop {
  Shop { lumber: lumber.parse_table("38x89 = 2x4\n38x184 = 2x8") }
}

test "a lumber size gets the table's name, however it's written" {
  size = each("38x89", "89 X 38", "38×89 mm", "38mmx89mm", "38 mm by 89 mm", "3.8 x 8.9 cm")
  expect converted("min {size} studs", shop()) == "min 2x4 [{size}] studs"
}

test "a lumber size can have a count and a length" {
  expect converted("2-38x184, 2/38x184, 2 x 38 x 184", shop())
    == "2-2x8 [38x184], 2/2x8 [38x184], 2 x 2x8 [38 x 184]"
  expect converted("12 x 38x89 x 2.4 m", shop()) == `12 x 2x4 [38x89] x 7' 10 1/2" [2.4 m]`
  expect converted("38x89x2400", shop()) == `2x4 [38x89]x 7' 10 1/2" [2400]`
  expect converted("450 x 89 x 38 mm", shop()) == `1' 5 11/16" [450] x 2x4 [89 x 38 mm]`
  expect converted("38x89 - 254 mm", shop()) == `2x4 [38x89] - 10" [254 mm]`
  expect converted_despite(:unclear_unit, "38x89x2.4", shop()) == "2x4 [38x89]x2.4"
}

test "a limit passes over a lumber size" {
  expect converted("Span 100 mm for 38x89 max", shop())
    == `Span 3 7/8" [100 mm, down] for 2x4 [38x89] max`
}

test "a lumber size that isn't in the table is never converted" {
  expect refusal(each("45x90", "90 x 45 mm", "45 mm x 90 mm", "130x760 mm", "45x90x450 mm"), shop())
    == :unknown_lumber
  expect converted_despite(:unknown_lumber, "45x90 x 2.4 m", shop()) == `45x90 x 7' 10 1/2" [2.4 m]`
}

test "only the table changes a lumber size" (thickness: u8, width: u8, has_unit: Bool) {
  (a, b) = (Int(thickness) + 15, Int(width) + 15)
  size = "{a}x{b}{if has_unit { " mm" } else { "" }}"
  expect refusal(size) == :unknown_lumber
  expect converted(size, Shop { lumber: lumber.parse_table("{b}x{a} = N") }) == "N [{size}]"
}

test "a measured size is converted" {
  expect converted("3.6 x 4.8 m") == `11' 9 3/4" [3.6] x 15' 9" [4.8 m]`
  expect converted("400 x 400 mm max") == `1' 3 11/16" [400, down] x 1' 3 11/16" [400 mm, down] max`
}

test "a count isn't converted" {
  expect converted("12 x 3600 mm") == `12 x 11' 9 3/4" [3600 mm]`
  expect converted("3600 mm x 12") == `11' 9 3/4" [3600 mm] x 12`
  expect converted("4 @ 5 m") == `4 @ 16' 4 7/8" [5 m]`
  expect converted("a 2x4x12") == "a 2x4x12"
  expect refusal(each("4 x 5 m", "18 x 1200 x 2400 mm")) == :unclear_count
  expect refusal(each("3600 x 4800", "1200 mm x 2400", "900 x 1.2 m")) == :unclear_unit
}

test "a length or a side before a size with no spaces isn't a count" {
  expect converted("2540 x 38x89", shop()) == `8' 4" [2540] x 2x4 [38x89]`
  expect converted("254 mm x 38x89", shop()) == `10" [254 mm] x 2x4 [38x89]`
  expect converted("38 x 89x2540", shop()) == `2x4 [38 x 89]x 8' 4" [2540]`
}

test "a count before a lumber size is no part of its name" with scenarios {
  with_tool(() => {
    write_file(
      "lumber.txt",
      "19x89 = 1x4\n25x140 = 5/4x6\n38x38 = 2x2\n38x89 = 2x4\n38x140 = 2x6\n89x89 = 4x4\n",
    )
    input = """
      19 x 89x89 x 2400 mm

      38 x 38x89 x 2400 mm

      25 x 140x38 x 3600 mm

      38 x 89 x 2400 mm

      """
    stdout = """
      19 x 4x4 [89x89] x 7' 10 1/2" [2400 mm]

      38 x 2x4 [38x89] x 7' 10 1/2" [2400 mm]

      25 x 2x6 [140x38] x 11' 9 3/4" [3600 mm]

      2x4 [38 x 89] x 7' 10 1/2" [2400 mm]

      """
    expect run_command("--lumber lumber.txt", input: input) == CommandResult { stdout }
  })
}

// There are few sides, so that a table and a plan often have a size in common.
type LumberSide = Int where it is 19 | 38 | 89 | 140
type Name = Int where 1 <= it <= 3

type SizeSpelling = bare | spaced | one_unit | both_units | centimetres

data Timber { a: LumberSide, b: LumberSide, spelling: SizeSpelling }

fn Timber.written(self) -> Text {
  match @spelling {
    :bare => "{@a}x{@b}"
    :spaced => "{@a} X {@b}"
    :one_unit => "{@a}×{@b} mm"
    :both_units => "{@a}mm x {@b}mm"
    :centimetres => "{@a / 10}.{@a % 10} x {@b / 10}.{@b % 10} cm"
  }
}

fn Timber.is_same_size(self, other: Timber) -> Bool {
  (@a, @b) == (other.a, other.b) or (@a, @b) == (other.b, other.a)
}

// A name that's a size or a length itself mustn't be converted again.
const yard_names: List<Text> = ["2x4", "38x89", "90 mm post"]

table Cut | before: Str | after: Str            | converted_after: Str {
  alone   | "Joists "   | ""                    | ""
  limited | "Use min "  | " studs."             | " studs."
  counted | "12 @ "     | " x 254 mm"           | ` x 10" [254 mm]`
  doubled | "2/"        | " x 2540"             | ` x 8' 4" [2540]`
  spaced  | "- "        | " at 25.4 cm centres" | ` at 10" [25.4 cm, down] centres`
}

test "a plan's lumber gets the names in its table, and no others" (
  entries: List<(Timber, Name)>,
  cuts: List<(Timber, Cut)>,
) {
  var table_text = "# 19x19 = a comment\n", listed = List<(Timber, Text)>()
  for (timber, pick) in entries {
    name = yard_names[pick - 1]
    longer = "{table_text}{timber.written()} = {name}\n"
    if listed.any(((other, given)) => other.is_same_size(timber) and given != name) {
      expect lumber.parse_table(longer) fails lumber.TableError { mistake: :two_names, .. }
    } else {
      table_text = longer
      listed.push((timber, name))
    }
  }

  var text = "", expected = plan.Converted {}
  for index, (timber, cut) in cuts {
    size = timber.written()
    text += "{cut.before}{size}{cut.after}\n"
    if listed.first_where(entry => entry.0.is_same_size(timber)) is some((_, name)) {
      expected.text += "{cut.before}{name} [{size}]{cut.converted_after}\n"
    } else if cut is :counted {
      // A length under a metre could be a side, so there's no telling which two are the name.
      figure = "{size}{cut.after}"
      expected.text += "{cut.before}{figure}\n"
      expected.warnings.push(Warning { line: index + 1, figure, problem: :unknown_lumber })
    } else {
      expected.text += "{cut.before}{size}{cut.converted_after}\n"
      expected.warnings.push(Warning { line: index + 1, figure: size, problem: :unknown_lumber })
    }
  }

  expect plan.convert(text, Shop { lumber: lumber.parse_table(table_text) }) == expected
}

fn shop_with(sizes: [(LumberSide, LumberSide)]) -> Shop {
  Shop { lumber: lumber.parse_table(sizes.map(((a, b)) => "{a}x{b} = N{a * b}\n").join("")) }
}

test "lumber converts the same after any count" (
  listed: List<(LumberSide, LumberSide)>,
  sides: [LumberSide; 3],
  count: Count,
  assumes_mm: Bool,
) {
  shop = Shop { ..shop_with(listed), assumes_mm }
  cut = "{sides[1]}x{sides[2]}{each("", " mm", " x 2400 mm", "x2400", " x 2.4 m", " x 600 mm")}"
  lead = "{each(sides[0], 6 * count)}{each(" x ", " × ", "X ")}"
  bare = plan.convert(cut, shop)
  expect plan.convert(lead + cut, shop) == plan.Converted { ..bare, text: lead + bare.text }
}

test "four numbers that are spaced alike get a name only if the table has one reading" (
  listed: List<(LumberSide, LumberSide)>,
  sides: [LumberSide; 3],
) {
  text = (sides.map(side => "{side}") + ["2540 mm"]).join(each("x", " x "))
  readings = [0, 1].count(
    at => listed.has((sides[at], sides[at + 1])) or listed.has((sides[at + 1], sides[at]))
  )
  result = plan.convert(text, shop_with(listed))
  expect result.text.has('N') == (readings == 1)
  expect result.warnings.size == (if readings == 1 { 0 } else { 1 })
  expect result.text.ends_with(`8' 4" [2540 mm]`)
}
