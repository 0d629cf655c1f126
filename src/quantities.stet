// Tells whether a number with no unit could be a length, or is a count, a label or something else.
import ./cues
import ./tokens { Token, has_unit, number_at, spelling_at }
import ./vocabulary { is_plural }

// Smaller numbers are more likely to be counts.
pub const smallest_length = 100

fn is_other_unit(spelling: Str) -> Bool {
  spelling is "%" | "°" | "kg" | "g" | "n" | "kn" | "pa" | "kpa" | "mpa" | "ml" | "pcs" | "off"
    | "m" | "mm" | "cm" | "sq" | "ft" | "lb" | "lbs" | "psf" | "\"" | "'"
}

// Whether the number at `at` is a price, a weight or the like.
pub fn is_other_quantity(tokens: [Token], at: Int) -> Bool {
  spelling_at(tokens, at - 1) is "$" | "£" | "€" | "#" | "no"
    or is_other_unit(spelling_at(tokens, at + 1))
}

// Whether a number before an equals sign is surely a label, as in "Beam 6 = 2 @ 3 m".
pub fn is_short_label(tokens: [Token], at: Int) -> Bool {
  number_at(tokens, at) is some(number) and number.unit is none and number.digits.size <= 2
}

// Whether a number counts things, as in "4 bays" but not "400 centres" or "950 across".
pub fn is_before_plural(tokens: [Token], at: Int) -> Bool {
  is_plural(spelling_at(tokens, at + 1)) and cues.find(tokens[at + 1..at + 2]).is_empty()
}

pub fn could_be_length(tokens: [Token], at: Int, could_count: Bool) -> Bool {
  if has_unit(tokens, at) { return true }
  is_area = spelling_at(tokens, at + 1) is "square" | "sqm"
  not (is_area or is_other_quantity(tokens, at) or (could_count and is_before_plural(tokens, at)))
}
