import ./helpers { converted, converted_despite, first_line, refusal }
import ./plan { Shop }
import ./read_back { figures_in, mark_for, per_inch, read_table, sixteenth }
import ./wordings { Count, Few, LengthWording, Millimetres, OverAStep, TotalWording, written }

test "a label's maximum is on each part of a chain" {
  expect converted_despite(:drift, "Max risers: 190 + 185 + 190 = 565 mm\n") == """
    Max risers: 7 7/16" [190, down] + 7 1/4" [185, down] + 7 7/16" [190, down] = 1' 10 1/8" [565 mm, down]
        part   size                       mark from start
        1      7 7/16" [190 mm, down]     7 7/16" [190 mm]
        2      7 1/4" [185 mm, down]      1' 2 11/16" [375 mm]
        3      7 7/16" [190 mm, down]     1' 10 1/8" [565 mm]
        total  1' 10 1/8" [565 mm, down]

    """
}

test "a label's or a heading's minimum is on each part of a chain" {
  label = each("Min gaps: ", "Minimum gaps\n")
  expect converted("{label}5 + 11 = 16 mm\n") == """
    {label}1/4" [5, up] + 7/16" [11, up] = 11/16" [16 mm, up]
        part   size                mark from start
        1      1/4" [5 mm, up]     1/4" [5 mm]
        2      7/16" [11 mm, up]   11/16" [16 mm]
        total  11/16" [16 mm, up]

    """
}

test "a maximum width isn't on each part of a chain" {
  expect first_line("Max width: 190 + 190 + 190 = 570 mm")
    == `Max width: 7 1/2" [190] + 7 7/16" [190] + 7 1/2" [190] = 1' 10 7/16" [570 mm, down]`
}

test "a label with no colon is on each part and on the total" {
  expect first_line("Min gap 5 + 11 = 16 mm")
    == `Min gap 1/4" [5, up] + 7/16" [11, up] = 11/16" [16 mm, up]`
}

test "a part's own words are no label, and don't change what a label is about" {
  expect first_line(
    each(
      "- min 5 + 140 + 5 mm",
      "Min gap 5 + board 140 + gap 5 mm",
      "Min gap 5 + 140 mm board",
      "Max width: board 140 + gap 5 + board 140 = 285 mm",
      "Max height: board 140 + gap 5 + board 140 = 285 mm",
    )
  )
    .replace(" mm]", "]")
    .contains("[140]")
}

test "a maximum is on each of a row's spacings, unless it's about the whole" {
  row = each("2 @ 50 mm o.c. = 100 mm", "50 + 50 mm o.c. = 100 mm")
  expect converted("Max bays: {row}").contains("[50 mm, down]")
  expect not converted("Max width: {row}").contains("[50 mm, down]")
}

test "a dash sets a label off from parts that have names" {
  expect first_line("Min gaps - wall 11 + post 5 mm")
    == `Min gaps - wall 7/16" [11, up] + post 1/4" [5 mm, up]`
  expect first_line("Min-gap 5 + board 140 mm").ends_with("[140 mm]")
}

test "a label with no colon limits the same parts in a row as in a chain" {
  (words, part) = each(
    ("Min spacing PARTS o.c. = 12 mm", `1/4" [6 mm, up]`),
    ("Min gaps = 12 mm = PARTS", `1/4" [6 mm, up]`),
    ("Min width PARTS = 12 mm min", `1/4" [6 mm]`),
  )

  output = converted(words.replace("PARTS", each("2 @ 6 mm", "6 + 6 mm")))
  expect output.count("{part}  ") == 2
}

test "a row that fills its cell has the limit of the cell before it" {
  expect first_line("| Clearance | 2 @ 6 mm | total 12 mm |").contains("[2 @ 6 mm, up]")
}

test "stating a total never takes a label's or a heading's limit off a row's parts" (
  count: Count,
  size: OverAStep,
  stated: TotalWording,
) {
  (label, side) = each(
    ("Maximum risers: ", -1),
    ("Max riser height: ", -1),
    ("Min gap: ", 1),
    ("Clearances: ", 1),
    ("Maximum spans\n", -1),
    ("Clearances\n", 1),
  )

  row = stated.written("{count + 1} @ {size} mm", "{(count + 1) * size} mm")
  output = plan.convert(label + row, Shop {}).text
  expect read_table(output.trim_prefix(label)) == List.filled(count + 1, sixteenth(size, side))
}

// `side` is that of the limit on each part.
table Label     | words: Str                  | side: Int {
  risers        | "Max risers: "              | -1
  riser_height  | "Riser height (max): "      | -1
  clearance     | "Clearance: "               | 1
  no_colon      | "Min gaps "                 | 1
  singular      | "Max riser height "         | -1
  limit_last    | "Risers max "               | -1
  cell          | "| Min gaps | "             | 1
  two_labels    | "Max risers: north stair: " | -1
  heading       | "Maximum spans\n"           | -1
  rise_heading  | "Maximum rise\n"            | -1
  clearances    | "Clearances\n"              | 1
  over_heading  | "Maximum spans\nMin gaps: " | 1
  under_width   | "Max width\nMax boards: "   | -1
  part_width    | "Max baluster width\n"      | -1
  width         | "Max width: "               | 0
  total         | "Min total: "               | 0
  bare_width    | "Max width "                | 0
  width_cell    | "| Max width | "            | 0
  width_heading | "Max width\n"               | 0
  total_heading | "Minimum total:\n"          | 0
  spacing       | "Joist spacing: "           | 0
  centres       | "Centres\n"                 | 0
}

// The sizes in the table of a chain that has this label.
fn Label.sizes(self, chain: Str) -> List<Int> {
  output = plan.convert("{@words}{chain}", Shop {}).text
  read_table(if @words.has('\n') { output.cut('\n').1 else "" } else { output })
}

test "a label protects the same parts with plus signs as in a row" (
  count: Few,
  size: OverAStep,
  stated: TotalWording,
) {
  label = each(Label.all)

  // With no sign after it, a label would be the own words of a total that came first.
  if label is :no_colon | :singular | :limit_last and not stated.words.starts_with("PARTS") {
    return
  }

  // A length that's only beside a row of spacings isn't its total.
  if label is :spacing and stated is :verb | :dimension { return }
  (parts, total) = (List.filled(count, "{size} mm"), "{count * size} mm")

  // A total in a sentence of its own has the heading's maximum, which the minimums would break.
  if label is :over_heading and stated is :sentence and size % 127 != 0 {
    text = label.words + stated.written(each("{count} @ {size} mm", parts.join(" + ")), total)
    expect refusal(text) == :too_fine
    return
  }

  row = label.sizes(stated.written("{count} @ {size} mm", total))
  if label.side != 0 {
    expect row == List.filled(count, sixteenth(size, label.side))
  } else {
    // The total's limit can squeeze out a last part that's under two steps, so the tape gets finer.
    step =
      per_inch / (if size <= 3 and row.any(part => part % (per_inch / 16) != 0) { 32 } else { 16 })
    for end in 1..count {
      expect row[..end].sum() == mark_for(10 * end * size, 0, step)
    }
  }

  // A chain with only a bracket between it and its total is refused.
  if stated is :bare | :brackets | :bare_first { return }
  expect label.sizes(stated.written(parts.join(" + "), total)) == row
}

test "a label that's taken off the parts stays on the total" (count: Few, size: Millimetres) {
  (label, side) = each(("Max width", -1), ("Min total", 1), ("Clearance overall", 1))
  (part, whole) = (size + 10, count * (size + 10))
  parts = each("{count} @ {part} mm", List.filled(count, "{part} mm").join(" + "))
  text = "{label}{each(": ", " ", " | ", "\n")}{parts}{each(" =", ", in all", ". Sum")} {whole} mm"
  total = converted(text).lines().last() else panic("there's a table")
  expect figures_in(total) == [sixteenth(whole, side)]
}

test "a label protects each part that has no limit of its own" (
  label: Label,
  sizes: [OverAStep; 2],
  own: LengthWording,
  has_total: Bool,
) {
  if label is :no_colon | :singular | :limit_last or label.side == 0 { return }

  // The part with its own words is on a mark, so that it can't break the total's limit.
  at = each(0..=2)
  var parts = sizes.map(size => "{size} mm")
  var expected = sizes.map(size => sixteenth(size, label.side))
  parts.insert(at, written(own, 254))
  expected.insert(at, 10 * per_inch)

  // With no total after them, the last part's words may be the total's, and be at odds with a
  // label.
  total = if has_total or at == 2 { " = {sizes.sum() + 254} mm" } else { "" }
  expect label.sizes(parts.join(" + ") + total) == expected
}
