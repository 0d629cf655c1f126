import ./helpers { converted, refusal }

test "each length is converted, with its original beside it" {
  expect converted("Cut 12 at 2400mm and 2 at 3,6 m.")
    == `Cut 12 at 7' 10 1/2" [2400mm] and 2 at 11' 9 3/4" [3,6 m].`
  expect converted("L300mm") == `L 11 13/16" [300mm]`
}

test "a plan can mix units, separators, counts, tolerances and areas" {
  text = """
    Deck 3.6 x 4.8 m
    Post 2,4 m
    Beam 2,400 mm
    Tread 28 cm
    4 12 mm bolts
    Rail 900 mm ± 3 mm
    Area 17 m²
    """
  expect converted(text) == """
    Deck 11' 9 3/4" [3.6] x 15' 9" [4.8 m]
    Post 7' 10 1/2" [2,4 m]
    Beam 7' 10 1/2" [2,400 mm]
    Tread 11" [28 cm]
    4 (1/2" [12 mm]) bolts
    Rail 2' 11 7/16" [900 mm] ± 1/16" [3 mm, down]
    Area 17 m²
    """
}

test "everything else is copied" {
  text = "\u{feff}Café deck, 2027-01-08\r\n\r\n\t18 m² at 2 kPa, 4 M12 bolts, 3600"
  expect converted(text) == text
  expect converted("") == ""
}

test "a figure that can't be read is left, with a warning that says where it is" {
  expect refusal("2,400 m") == :unclear_number
  expect refusal("99999999999999999999 m") == :out_of_range
  expect convert("Deck\nspan 2 400 mm\n", Shop {}).warnings
    == [Warning { line: 2, figure: "2 400 mm", problem: :unclear_number }]
}

test "minimums round up and maximums round down, and say so" {
  expect converted("Gap 5 mm, clearance 5 mm; gaps max 100 mm")
    == `Gap 3/16" [5 mm], clearance 1/4" [5 mm, up]; gaps max 3 7/8" [100 mm, down]`
  expect refusal("min/max 25 mm") == :unclear_limit
}

test "any text can be converted" (text: Text) { _ = convert(text, Shop {}) }
