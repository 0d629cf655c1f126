// Tests the rules in NOTES.md on generated plans, by reading the printed text back. Nothing here
// uses the program's own arithmetic. Lengths are in 640ths of a millimetre.
import ./helpers { without_spaces }
import ./lumber
import ./plan { Shop, Warning }
import ./stock
import ./wordings { Count }

// There are few sides, so that a table and a plan often have a size in common.
type LumberSide = Int where it is 19 | 38 | 89 | 140
type Name = Int where 1 <= it <= 3

data Timber { a: LumberSide, b: LumberSide, spelling: SizeSpelling }

type SizeSpelling = bare | spaced | one_unit | both_units | centimetres

fn Timber.written(self) -> Text {
  match @spelling {
    :bare => "{@a}x{@b}"
    :spaced => "{@a} X {@b}"
    :one_unit => "{@a}×{@b} mm"
    :both_units => "{@a}mm x {@b}mm"
    :centimetres => "{@a / 10}.{@a % 10} x {@b / 10}.{@b % 10} cm"
  }
}

fn Timber.is_same_size(self, other: Timber) -> Bool {
  (@a, @b) == (other.a, other.b) or (@a, @b) == (other.b, other.a)
}

// A name that's a size or a length itself mustn't be converted again.
const yard_names: List<Text> = ["2x4", "38x89", "90 mm post"]

table Cut | before: Str | after: Str            | converted_after: Str {
  alone   | "Joists "   | ""                    | ""
  limited | "Use min "  | " studs."             | " studs."
  counted | "12 @ "     | " x 254 mm"           | ` x 10" [254 mm]`
  doubled | "2/"        | " x 2540"             | ` x 8' 4" [2540]`
  spaced  | "- "        | " at 25.4 cm centres" | ` at 10" [25.4 cm, down] centres`
}

test "a plan's lumber gets the names in its table, and no others" (
  entries: List<(Timber, Name)>,
  cuts: List<(Timber, Cut)>,
) {
  var table_text = "# 19x19 = a comment\n", listed = List<(Timber, Text)>()
  for (timber, pick) in entries {
    name = yard_names[pick - 1]
    longer = "{table_text}{timber.written()} = {name}\n"
    if listed.any(((other, given)) => other.is_same_size(timber) and given != name) {
      expect lumber.parse_table(longer) fails lumber.TableError { mistake: :two_names, .. }
    } else {
      table_text = longer
      listed.push((timber, name))
    }
  }

  var text = "", expected = plan.Converted {}
  for index, (timber, cut) in cuts {
    size = timber.written()
    text += "{cut.before}{size}{cut.after}\n"
    if listed.first_where(entry => entry.0.is_same_size(timber)) is some((_, name)) {
      expected.text += "{cut.before}{name} [{size}]{cut.converted_after}\n"
    } else if cut is :counted {
      // A length under a metre could be a side, so there's no telling which two are the name.
      figure = "{size}{cut.after}"
      expected.text += "{cut.before}{figure}\n"
      expected.warnings.push(Warning { line: index + 1, figure, problem: :unknown_lumber })
    } else {
      expected.text += "{cut.before}{size}{cut.converted_after}\n"
      expected.warnings.push(Warning { line: index + 1, figure: size, problem: :unknown_lumber })
    }
  }

  expect plan.convert(text, Shop { lumber: lumber.parse_table(table_text) }) == expected
}

// Pieces of notes, to be put together in any order. None has a square bracket or a quote.
const scraps: List<Text> = [
  "140", "5", "38", "89", "2.4", "1,200", "0", "99999999999", " mm", " m", "cm", " ", " ", "x",
  " x ", " + ", "+", " = ", "@", "(", ")", "-", "/", ",", ".", ":", ";", "\n", "\r\n", " min ",
  " max ", " to ", " or ", " of ", " by ", " not ", " less than ", " centres ", " clearance ",
  "between ", " and ", "é", "×", "½", "140 mm", "38x89", "140 + 5 mm", "2 x (", " total ",
  " overall ", "2 @ 70 mm", "145 mm", "28 boards of ",
]

// Whether `output` is `input` with figures put in front of some of its parts, which are bracketed.
fn keeps_originals(input: Str, output: Str) -> Bool {
  var unmarked = List<Str>(), is_in_table = false
  for line in output.lines() {
    if line.starts_with("    part") { is_in_table = true }
    if not is_in_table { unmarked.push(line) }
    if line.starts_with("    total") { is_in_table = false }
  }

  text = unmarked.join("").replace(", up]", "]").replace(", down]", "]").replace("NAME", "\"")

  // each part of the input that may still be left to match
  var rests: List<Text> = [without_spaces(input)]
  for piece in without_spaces(text).split(']') {
    (lead, some(original)) = piece.cut_text("\"[") else return rests.has(piece)

    // What's copied is the start of `lead`, and the converted figure is its end.
    var next = List<Text>()
    for size in lead.trim_end_chars(figure_bytes).size..=lead.size {
      for rest in rests {
        if rest.strip_prefix("{lead[..size]}{original}") is some(left) { next.push_unique(left) }
      }
    }

    // A pair may have round brackets of its own, and then the next piece has to close them.
    if lead.trim_end_chars(figure_bytes).strip_suffix("(") is some(copied) {
      for rest in rests {
        if rest.strip_prefix("{copied}{original}") is some(left) { next.push_unique("){left}") }
      }
    }

    rests = next
  }

  false
}

const figure_bytes = ascii_set("0123456789/'")

test "nothing is lost from any notes" (picks: List<u8>, assumes_mm: Bool) {
  text = picks.map(pick => scraps[Int(pick) % scraps.size]).join("")
  shop = Shop { lumber: lumber.parse_table("38x89 = NAME"), assumes_mm }
  expect keeps_originals(text, plan.convert(text, shop).text)
}

// These often come to one another, so that rows, chains and totals compete for the same numbers.
const sum_scraps: List<Text> = [
  "1", "2", "100", "200", "0 mm", "100 mm", "200 mm", "0.4 m", "2 @ 100 mm", "2 x (100 mm)",
  "100 + 100 mm", "38x89", "@", "x", "+", "=", "(", ")", ",", ":", ".", "-", "\n", "bays of", "at",
  "total", "wide", "min", "max", "201 mm",
]

test "nothing is lost from notes that are crowded with totals" (picks: List<u8>, assumes_mm: Bool) {
  text = picks.map(pick => sum_scraps[Int(pick) % sum_scraps.size]).join(" ")
  shop = Shop { lumber: lumber.parse_table("38x89 = NAME"), assumes_mm }
  expect keeps_originals(text, plan.convert(text, shop).text)
}

test "nothing is lost from such notes with stock" (picks: List<u8>, assumes_mm: Bool) {
  text = picks.map(pick => sum_scraps[Int(pick) % sum_scraps.size]).join(" ")
  shop = Shop { stock: stock.parse_table("bay 200 = 8\n100 = 3 7/8"), assumes_mm }
  expect keeps_originals(text, plan.convert(text, shop).text.replace(", stock]", "]"))
}

test "any text can be converted" (text: Text) { _ = plan.convert(text, Shop {}) }

test "the check for lost text notices some" {
  expect keeps_originals("a 5 mm b", `a 3/16" [5 mm] b`)
  expect not keeps_originals("a 5 mm b", each(`a 3/16" b`, `a 3/16" [5] b`, `3/16" [5 mm] b`))
}

fn shop_with(sizes: [(LumberSide, LumberSide)]) -> Shop {
  Shop { lumber: lumber.parse_table(sizes.map(((a, b)) => "{a}x{b} = N{a * b}\n").join("")) }
}

test "lumber converts the same after any count" (
  listed: List<(LumberSide, LumberSide)>,
  sides: [LumberSide; 3],
  count: Count,
  assumes_mm: Bool,
) {
  shop = Shop { ..shop_with(listed), assumes_mm }
  cut = "{sides[1]}x{sides[2]}{each("", " mm", " x 2400 mm", "x2400", " x 2.4 m", " x 600 mm")}"
  lead = "{each(sides[0], 6 * count)}{each(" x ", " × ", "X ")}"
  bare = plan.convert(cut, shop)
  expect plan.convert(lead + cut, shop) == plan.Converted { ..bare, text: lead + bare.text }
}

test "four numbers that are spaced alike get a name only if the table has one reading" (
  listed: List<(LumberSide, LumberSide)>,
  sides: [LumberSide; 3],
) {
  text = (sides.map(side => "{side}") + ["2540 mm"]).join(each("x", " x "))
  readings = [0, 1].count(
    at => listed.has((sides[at], sides[at + 1])) or listed.has((sides[at + 1], sides[at]))
  )
  result = plan.convert(text, shop_with(listed))
  expect result.text.has('N') == (readings == 1)
  expect result.warnings.size == (if readings == 1 { 0 } else { 1 })
  expect result.text.ends_with(`8' 4" [2540 mm]`)
}
