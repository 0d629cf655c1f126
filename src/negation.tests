import ./helpers { converted, directions, problems_in, refusal }
import ./limits { roundings }
import ./plan { Shop }
import ./read_back { figures_in, sixteenth }
import ./wordings { OverAStep }

test "a limit isn't turned round by where its \"not\" is" {
  expect roundings("Openings greater than 100 mm are not permitted") == "down"
  expect roundings("Guard not less than 900 mm high and gaps less than 100 mm") == "up down"
  expect roundings("No gap, hole or opening shall exceed 100 mm") == "?"
}

test "a \"not\" turns \"or more\" round too, unless it only says that something isn't needed" {
  expect roundings("Gaps of 100 mm or more aren't allowed") == "down"
  expect roundings("Guard not required for decks {each("600 mm or less", "under 600 mm")}")
    == "down"
  expect roundings("No gaps of 100 mm or more") == "?"
  expect roundings("Boards not painted need a gap of more than 5 mm") == "?"
  expect roundings("No gap wider than 5 mm, or longer than 8 mm") == "down down"
  expect roundings("No nails; gaps under 5 mm. Glue is not allowed") == "down"
}

test "a \"not\" about something else never turns a limit round" {
  (limit, rounding) =
    each(("longer than 75 mm", "up"), ("75 mm or more", "up"), ("under 75 mm", "down"))
  words = each(
    "Screws LIMIT as nails are not permitted",
    "Screws LIMIT (nails not allowed)",
    "Screws LIMIT so splits are avoided",
  )
  expect refusal(words.replace("LIMIT", limit)) == :unclear_limit
  expect directions("Screws (not nails) {limit}") == rounding
  expect refusal("Guard with no footholds 1070 mm or higher") == :unclear_limit
}

test "a comparison beyond a comma from its \"no\" is left" {
  expect refusal(
    each("No nails, lay boards over 38 mm battens.", "No gap, hole or opening over 100 mm.")
  ) == :unclear_limit
  expect converted("No opening over 100 mm.") == `No opening over 3 7/8" [100 mm, down].`
  expect converted("Lay boards over 38 mm battens.") == `Lay boards over 1 1/2" [38 mm] battens.`
}

test "an \"above\" with no figure leaves no chain in doubt" {
  expect converted("No nails, 127 above grade + 127 mm").starts_with(`No nails, 5" [127] above`)
}

// Ways to forbid what a comparison says. One that isn't sure has the shape of a sentence that asks
// for it, as "No nails, gaps less than 5 mm" does.
table Ban     | words: Str                                      | is_sure: Bool {
  verb        | "Gaps shall not be SIZE"                        | true
  subject     | "No gap may be SIZE"                            | true
  not_allowed | "Gaps SIZE are not allowed"                     | true
  not_used    | "Boards SIZE wide must not be used"             | true
  prohibited  | "Gaps SIZE are prohibited"                      | true
  late_noun   | "Gaps SIZE in the guard are prohibited"         | false
  aside       | "Gaps shall not, in any case, be SIZE"          | false
  subjects    | "No gap, hole or opening may be SIZE"           | false
  two_things  | "No gap between post and wall may be SIZE"      | false
  late_aside  | "Gaps SIZE, in any direction, aren't permitted" | false
}

table Comparison | words: Str   | side: Int {
  more           | "more than"  | 1
  wider          | "wider than" | 1
  exceeding      | "exceeding"  | 1
  less           | "less than"  | -1
  under          | "under"      | -1
}

test "a size that's forbidden is never allowed by rounding" (
  size: OverAStep,
  comparison: Comparison,
) {
  ban = each(Ban.all)
  text = ban.words.replace("SIZE", "{comparison.words} {size} mm")
  if ban.is_sure {
    expect figures_in(converted(text)) == [sixteenth(size, -comparison.side)]
  } else {
    expect refusal(text) == :unclear_limit
  }
}

test "a \"not\" that has its comparison turns a second one round only after an \"or\"" (
  size: OverAStep,
  first: Comparison,
  second: Comparison,
) {
  (link, sign) = each(
    (" or", -1),
    (", or be", -1),
    (" and", 1),
    (" high and gaps", 1),
    (" with gaps", 1),
    (", gaps", 1),
    (" but", 1),
  )

  text = "Rail shall not be {first.words} 9000 mm{link} {second.words} {size} mm"
  expect figures_in(converted(text))
    == [sixteenth(9000, -first.side), sixteenth(size, sign * second.side)]
}

test "any figure is left if a comma parts its comparison from a \"no\"" (size: OverAStep) {
  words = each(
    "No nails, lay boards SIZE battens",
    "No gap, hole or opening SIZE",
    "Do not glue and screw, fix SIZE",
    "Gaps shall not, in any case, be SIZE",
    "No gap over 9 m, rails at or SIZE",
    "Lay boards SIZE, nails are not allowed",
  )

  comparison = each("over", "above", "below", "under", "within", "more than", "exceeding", "<")
  figure = each(
    "{size} mm",
    "{size}-{2 * size} mm",
    "{size} + {size} mm",
    "2 @ {size} = {2 * size} mm",
    "2 @ {size} mm ({2 * size} mm total)",
  )

  result = plan.convert(words.replace("SIZE", "{comparison} {figure}"), Shop {})
  expect result.text.contains("{comparison} {figure}")
  expect problems_in(result) == [:unclear_limit]
}
