import ./helpers { converted, refusal }

test "each length is converted, with its original beside it" {
  expect converted("Cut 12 at 2400mm and 2 at 3,6 m.")
    == `Cut 12 at 7' 10 1/2" [2400mm] and 2 at 11' 9 3/4" [3,6 m].`
  expect converted("L300mm") == `L 11 13/16" [300mm]`
}

test "everything else is copied" {
  text = "\u{feff}Café deck, 2027-01-08\r\n\r\n\t18 m² at 2 kPa, 4 M12 bolts, 3600"
  expect converted(text) == text
  expect converted("") == ""
}

test "a figure that can't be read is left, with a warning that says where it is" {
  expect refusal("2,400 m") == :unclear_number
  expect refusal("99999999999999999999 m") == :out_of_range
  expect convert("Deck\nspan 2 400 mm\n", Shop {}).warnings
    == [Warning { line: 2, figure: "2 400 mm", problem: :unclear_number }]
}

test "minimums round up and maximums round down, and say so" {
  expect converted("Gap 5 mm, clearance 5 mm; gaps max 100 mm")
    == `Gap 3/16" [5 mm], clearance 1/4" [5 mm, up]; gaps max 3 7/8" [100 mm, down]`
  expect refusal("min/max 25 mm") == :unclear_limit
}

// Whether each line that has a figure was rounded up, down or neither.
fn directions(text: Str) -> Text {
  converted(text)
    .lines()
    .filter(line => line.has('['))
    .map(line => {
      if line.contains(", up]") { "up" } else if line.contains(", down]") { "down" } else { "-" }
    })
    .join(" ")
}

test "a heading's limit holds for its list" {
  expect directions("Maximum spans for pine:\n- joists 2 m\n- beams 3 m\n\nPosts 1 m")
    == "down down -"
  expect directions("Clearances\n=====\n\nwall 25 mm\ngap max 9 mm\n# Cuts\n1 m") == "up down -"
  expect directions("Minimum spacings:\nbolts 50 mm") == "up"
  expect directions("Min clearances and max spacings:\njoists 400 mm o.c.") == "down"
}

test "a sentence isn't a heading" {
  expect directions(each("Keep cuts to a minimum.", "Use min 2 screws") + "\nPosts 1 m") == "-"
}

test "a heading that leaves a figure in doubt" {
  expect refusal("Gap | Min | Max\nboards | 5 mm") == :unclear_limit
  expect refusal("Minimum sizes:\njoists at 400 mm centres") == :unclear_limit
}
