import ./helpers { converted, without_spaces }
import ./lumber
import ./plan { Shop }
import ./stock

test "a fraction doesn't run into the number before it" {
  expect converted("4 12 mm bolts") == `4 (1/2" [12 mm]) bolts`
  expect converted("Shim S1-5 mm") == `Shim S1-(3/16" [5 mm])`
  expect converted("4 2540 mm joists") == `4 8' 4" [2540 mm] joists`
}

const figure_bytes = ascii_set("0123456789/'")

// Whether `output` is `input` with figures put in front of some of its parts, which are bracketed.
fn keeps_originals(input: Str, output: Str) -> Bool {
  var unmarked = List<Str>(), is_in_table = false
  for line in output.lines() {
    if line.starts_with("    part") { is_in_table = true }
    if not is_in_table { unmarked.push(line) }
    if line.starts_with("    total") { is_in_table = false }
  }

  text = unmarked.join("").replace(", up]", "]").replace(", down]", "]").replace("NAME", "\"")

  // each part of the input that may still be left to match
  var rests: List<Text> = [without_spaces(input)]
  for piece in without_spaces(text).split(']') {
    (lead, some(original)) = piece.cut_text("\"[") else return rests.has(piece)

    // What's copied is the start of `lead`, and the converted figure is its end.
    var next = List<Text>()
    for size in lead.trim_end_chars(figure_bytes).size..=lead.size {
      for rest in rests {
        if rest.strip_prefix("{lead[..size]}{original}") is some(left) { next.push_unique(left) }
      }
    }

    // A pair may have round brackets of its own, and then the next piece has to close them.
    if lead.trim_end_chars(figure_bytes).strip_suffix("(") is some(copied) {
      for rest in rests {
        if rest.strip_prefix("{copied}{original}") is some(left) { next.push_unique("){left}") }
      }
    }

    rests = next
  }

  false
}

test "the check for lost text notices some" {
  expect keeps_originals("a 5 mm b", `a 3/16" [5 mm] b`)
  expect not keeps_originals("a 5 mm b", each(`a 3/16" b`, `a 3/16" [5] b`, `3/16" [5 mm] b`))
}

// Pieces of notes, to be put together in any order. None has a square bracket or a quote.
const scraps: List<Text> = [
  "140", "5", "38", "89", "2.4", "1,200", "0", "99999999999", " mm", " m", "cm", " ", " ", "x",
  " x ", " + ", "+", " = ", "@", "(", ")", "-", "/", ",", ".", ":", ";", "\n", "\r\n", " min ",
  " max ", " to ", " or ", " of ", " by ", " not ", " less than ", " centres ", " clearance ",
  "between ", " and ", "é", "×", "½", "140 mm", "38x89", "140 + 5 mm", "2 x (", " total ",
  " overall ", "2 @ 70 mm", "145 mm", "28 boards of ",
]

test "nothing is lost from any notes" (picks: List<u8>, assumes_mm: Bool) {
  text = picks.map(pick => scraps[Int(pick) % scraps.size]).join("")
  shop = Shop { lumber: lumber.parse_table("38x89 = NAME"), assumes_mm }
  expect keeps_originals(text, plan.convert(text, shop).text)
}

// These often come to one another, so that rows, chains and totals compete for the same numbers.
const sum_scraps: List<Text> = [
  "1", "2", "100", "200", "0 mm", "100 mm", "200 mm", "0.4 m", "2 @ 100 mm", "2 x (100 mm)",
  "100 + 100 mm", "38x89", "@", "x", "+", "=", "(", ")", ",", ":", ".", "-", "\n", "bays of", "at",
  "total", "wide", "min", "max", "201 mm",
]

test "nothing is lost from notes that are crowded with totals" (picks: List<u8>, assumes_mm: Bool) {
  text = picks.map(pick => sum_scraps[Int(pick) % sum_scraps.size]).join(" ")
  shop = Shop { lumber: lumber.parse_table("38x89 = NAME"), assumes_mm }
  expect keeps_originals(text, plan.convert(text, shop).text)
}

test "nothing is lost from such notes with stock" (picks: List<u8>, assumes_mm: Bool) {
  text = picks.map(pick => sum_scraps[Int(pick) % sum_scraps.size]).join(" ")
  shop = Shop { stock: stock.parse_table("bay 200 = 8\n100 = 3 7/8"), assumes_mm }
  expect keeps_originals(text, plan.convert(text, shop).text.replace(", stock]", "]"))
}
