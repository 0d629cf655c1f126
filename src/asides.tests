import server/scenarios { CommandResult, run_command }
import ./helpers { converted, directions, refusal }
import ./main { with_tool }
import ./plan { Shop }
import ./read_back { figures_in, sixteenth }
import ./stock
import ./wordings { Count, OverAStep }

test "a limit with no figure or count of its own in its brackets reaches back" {
  words = each(
    "min per Table 9",
    "min to BS 6180",
    "min OBC 9.8.8",
    "NBC 2020 min",
    "min, 2 places",
    "min at stair 2",
    "min for 2 storeys",
    "42\" min",
    "min 42 in",
  )

  expect directions("Guard 1070 mm ({words})") == "up"
  expect directions("Guard 1070 mm (min, max gap 100 mm)") == "up down"
  expect directions("Guard 1070 mm (min where the drop exceeds 1800 mm)") == "up up"
  expect directions("Span 3200 mm (max {each("at 400 mm centres", "for boards of 38 mm")})")
    == "down down"
}

test "a limit's own count or figure can be written in many ways" {
  words = each(
    "at least two per board",
    "typ, min 2 each",
    "38 kg min",
    "min M12 bolts",
    "min step 190",
    "min screws per board: 2",
  )
  expect directions("Joists 400 mm o.c. ({words})") == "down"
  expect directions("Spacing 100 mm (min distance from edge 50 mm typ.)") == "down up"
}

test "the words on each side of an aside go together" {
  expect directions("Joists 400 mm (min bearing 38 mm) o.c.") == "down up"
  expect directions("Max span 3 m (min bearing 38 mm), 4 m for oak") == "down up down"
  expect directions("| Spacing | 100 mm (min height 1070 mm) | 90 mm |") == "down up down"
  expect directions("Max span with min 2 bolts, 3200 mm") == "down"
}

test "an aside's limit still reaches forward, and so does one before it" {
  expect directions("Max span 3 m with min bearing 38 mm on wood, 75 mm on brick") == "down up up"
  expect directions("Guard (max opening 100 mm), 150 mm at stairs") == "down down"
  expect directions("Max span (pine 2400 mm, min bearing 38 mm)") == "down up"
}

test "a spacing in brackets is a minimum if the words around them say just that" {
  expect directions(each("Minimum bolt spacing (50 mm centres)", "Bolts (50 mm centres) min"))
    == "up"
  expect directions(each("Min joist size (400 mm centres)", "Bolts (400 mm centres) min 2 each"))
    == "down"
  expect refusal("Minimum spacings\nBolts (50 mm centres)") == :unclear_limit
}

test "a \"no\" reaches into an aside only if it has had no comparison yet" {
  expect directions(each("No guard with openings over 100 mm", "No gap (wider than 100 mm)"))
    == "down"
  expect directions("No gap wider than 100 mm (guard higher than 1070 mm)") == "down up"
  expect directions("No gap wider than 100 mm (or longer than 200 mm)") == "down down"
  expect directions("No gap (height not less than 900 mm) shall exceed 100 mm") == "up down"
  aside = each("typ", "wood, steel", "wood or steel")
  expect directions("No deck over 600 mm ({aside}) may have rails under 900 mm") == "down up"
}

test "an aside's words are no part of a row's label" {
  expect converted("Max risers (guard 1 m high min): 2 @ 178 = 356 mm").contains("178, down]")
}

test "an aside can open inside a repeat of stock" {
  shop = plan.Shop { stock: stock.parse_table("bay 127 = 5") }
  expect converted("254 mm total 2 (bays of 127 mm min", shop).contains("127 mm, up]")
}

test "a \"no\" reaches into brackets that go on about the same thing" {
  expect directions("No opening under the rail (slots wider than 100 mm)") == "down"
  expect directions("No opening within 900 mm of the floor (wider than 100 mm)") == "up down"
  expect directions("No deck over 600 mm (with guards lower than 900 mm)") == "down up"
}

test "a limit in brackets or after \"with\" stays with its own figure" with scenarios {
  with_tool(() => {
    input = """
      Baluster spacing 100 mm (min height 1070 mm)

      Clearance 50 mm (max gap 100 mm)

      Joists at 400 mm o.c. with a minimum bearing of 38 mm

      Bolts at 400 mm centres (min 2 per board)

      Minimum heights
      Guard 1070 mm (max opening 100 mm)

      Guard 1070 mm (min)

      Gap 100 mm (max for 38 mm boards)

      """
    stdout = """
      Baluster spacing 3 7/8" [100 mm, down] (min height 3' 6 3/16" [1070 mm, up])

      Clearance 2" [50 mm, up] (max gap 3 7/8" [100 mm, down])

      Joists at 1' 3 11/16" [400 mm, down] o.c. with a minimum bearing of 1 1/2" [38 mm, up]

      Bolts at 1' 3 11/16" [400 mm, down] centres (min 2 per board)

      Minimum heights
      Guard 3' 6 3/16" [1070 mm, up] (max opening 3 7/8" [100 mm, down])

      Guard 3' 6 3/16" [1070 mm, up] (min)

      Gap 3 7/8" [100 mm, down] (max for 1 1/2" [38 mm] boards)

      """
    expect run_command("", input: input) == CommandResult { stdout }
  })
}

table AsidePhrase | words: Str                  | side: Int {
  min_noun        | "min height SIZE"           | 1
  min_phrase      | "a minimum bearing of SIZE" | 1
  min_last        | "guard SIZE high min"       | 1
  min_after       | "SIZE min"                  | 1
  clearance       | "clearance SIZE"            | 1
  at_least        | "rails at least SIZE high"  | 1
  max_noun        | "max gap SIZE"              | -1
  max_label       | "max opening: SIZE"         | -1
  max_last        | "SIZE overhang max"         | -1
  spacing         | "baluster spacing SIZE"     | -1
  centres         | "SIZE centres"              | -1
  min_spacing     | "min bolt spacing SIZE"     | 1
}

fn AsidePhrase.written(self, millimetres: Int) -> Text {
  @words.replace("SIZE", "{millimetres} mm")
}

test "each figure keeps its own limit, whatever is in brackets or after \"with\"" (
  limits: [AsidePhrase; 3],
  size: OverAStep,
) {
  words = each(
    "FIRST (SECOND) (THIRD)",
    "FIRST (SECOND with THIRD)",
    "FIRST with SECOND (THIRD)",
    "Deck with FIRST with SECOND with THIRD",
  )

  text = words
    .replace("FIRST", limits[0].written(size))
    .replace("SECOND", limits[1].written(size))
    .replace("THIRD", limits[2].written(size))
  expect figures_in(converted(text)) == limits.map(limit => sixteenth(size, limit.side))
}

test "a note rounds the same with a limit on something else in brackets or after \"with\"" (
  other: AsidePhrase,
  count: Count,
  size: OverAStep,
) {
  // The ~ is where the other limit goes.
  note = each(
    "Board SIZE~",
    "Bolts at SIZE centres~",
    "Clearance SIZE~",
    "Max span~ is SIZE",
    "Joist spacing~: SIZE",
    "Minimum heights\nGuard SIZE~",
    "Maximum spans\nJoists~ are SIZE",
    "board SIZE + gap SIZE~",
    "2 risers @ SIZE = TWICE~",
    "Total TWICE, 2 risers @ SIZE~",
    "Max risers~: 2 @ SIZE = TWICE",
  )
    .replace("SIZE", "{size} mm")
    .replace("TWICE", "{2 * size} mm")

  // This length is on a mark, and is longer than any of the note's.
  limit = each(other.written(25_400), "min {count} per board", "{count} screws max")
  aside = each(" ({limit})", " with {limit}")

  // With only a bracket between a chain and a number, it could be a product.
  if note.find_in(ascii_set("+=")) is not none and note.ends_with("~") and aside[2].is_digit() {
    expect refusal(note.replace("~", aside)) == :unclear_chain
    return
  }

  converted = "83' 4\" [25400 mm, {if other.side > 0 { "up" } else { "down" }}]"
  output = plan.convert(note.replace("~", aside), Shop {}).text.replace(converted, "25400 mm")
  expect output.replace(aside, "") == plan.convert(note.replace("~", ""), Shop {}).text
}
