// The words that make a figure a minimum or a maximum.
part negation

import ./tape { Rounding }
import ./tokens { Span, Token, number_at, spelling_at }
import ./vocabulary { ends_clause, ends_sentence, is_centres, is_extent, min_or_max }

// Where a cue's figure can be.
pub type Side =
  | either_side
  | next_token  // as in "up to 400 mm"
  | later       // as in "not exceed a height of 190 mm"
  | earlier     // as in "900 mm high or more"

pub data Cue {
  span: Span,
  rounding: Rounding,
  side: Side = :either_side,
  is_stated: Bool = true,         // "min" states a limit, and "clearance" only implies one
  is_centres: Bool = false,       // it's one of the ways to write "centres"
  is_beyond_comma: Bool = false,  // from the "not" that it needs
}

fn Cue.centres(span: Span, side: Side = :either_side) -> Cue {
  Cue { span, rounding: :down, side, is_stated: false, is_centres: true }
}

pub fn Cue.is_spacing(self) -> Bool { not @is_stated and @rounding is :down }

// The token of the number that a comparison touches, on the side where its figure is.
pub fn Cue.number_beside(self, tokens: [Token]) -> Int? {
  at = if @side is :earlier { @span.first - 1 } else { @span.end }
  if number_at(tokens, at) is none { none } else { at }
}

table comparison(word: Str) -> Rounding? {
  "less" or "fewer" or "smaller" or "shorter" or "narrower" or "lower" => :down
  "closer" or "nearer" or "thinner" or "shallower" or "under" => :down
  "more" or "greater" or "larger" or "bigger" or "longer" or "wider" => :up
  "higher" or "taller" or "deeper" or "thicker" or "over" => :up
  "further" or "farther" => :up
  else                   => none
}

fn opposite(limit: Rounding) -> Rounding {
  if limit is :up { :down } else { :up }
}

// Reads a comparison, which a "not" turns round.
fn comparison_at(tokens: [Token], at: Int, is_negated: Bool) -> Cue? {
  word = spelling_at(tokens, at)
  has_than = spelling_at(tokens, at + 1) == "than"
  rounding: Rounding = match word {
    _ if has_than => try comparison(word)
    "<" | "under" | "within" => :down
    ">" | "exceed" | "exceeds" | "exceeding" => :up

    // Without a "not", these usually say where something is.
    "below" if is_negated => :down
    "over" | "above" if is_negated => :up
    else => return none
  }

  span = Span { first: at, end: at + (if has_than { 2 } else { 1 }) }
  if not is_negated { return Cue { span, rounding, side: :next_token } }
  side: Side = if has_than or word.starts_with("exceed") { :later } else { :next_token }
  Cue { span, rounding: opposite(rounding), side }
}

// Reads an "or less" or an "and over", but not that of "or over 5 mm" or "and over the beam".
fn closing_comparison(tokens: [Token], at: Int) -> Rounding? {
  (word, after) = (spelling_at(tokens, at + 1), spelling_at(tokens, at + 2))
  is_after_length = number_at(tokens, at - 1) is not none or is_extent(spelling_at(tokens, at - 1))
  if is_after_length and (at + 2 == tokens.size or ends_clause(after) or after == ")") {
    return match word {
      "above" | "up" => :up
      "below" => :down
      else => comparison(word)
    }
  }

  is_opening =
    after == "than" or (word is "under" | "over" and number_at(tokens, at + 2) is not none)
  if is_opening or tokens[at].spelling == "and" { none } else { comparison(word) }
}

// Whether the sign at `at` has a length before it and a word after it.
fn is_before_name(tokens: [Token], at: Int) -> Bool {
  number_at(tokens, at - 1)?.unit is not none and tokens.get(at + 1)?.kind is some(:word)
}

// The word after the one at `at`, which a hyphen may join to it.
fn word_after(tokens: [Token], at: Int) -> Int {
  if spelling_at(tokens, at + 1) == "-" { at + 2 } else { at + 1 }
}

fn cue_at(tokens: [Token], at: Int, is_negated: Bool) -> Cue? {
  one = Span.at(at)
  second = word_after(tokens, at)
  two = Span { first: at, end: second + 1 }
  next = spelling_at(tokens, second)
  word = spelling_at(tokens, at)
  if min_or_max(word) is some(rounding) { return Cue { span: one, rounding } }
  if is_centres(word) { return Cue.centres(one) }
  match word {
    "minimums" | "minima" => Cue { span: one, rounding: :up }
    "maximums" | "maxima" | "nte" => Cue { span: one, rounding: :down }
    "at" if next == "least" => Cue { span: two, rounding: :up }
    "at" if next == "most" => Cue { span: two, rounding: :down }
    "up" if next == "to" => Cue { span: two, rounding: :down, side: :next_token }
    "limit" | "limited" => {
      is_lower = spelling_at(tokens, at - 1) == "lower"
      Cue { span: one, rounding: if is_lower { :up } else { :down } }
    }
    "±" => Cue { span: one, rounding: :down, side: :next_token }
    "or" | "and" => {
      rounding = try closing_comparison(tokens, at)
      Cue {
        span: two,
        rounding: if is_negated { opposite(rounding) } else { rounding },
        side: :earlier,
      }
    }

    // The first sign of "5 mm < gap < 8 mm" is about the figure before it.
    "<" | ">" if is_before_name(tokens, at) => {
      Cue {
        span: one,
        rounding: if tokens[at].spelling == "<" { :up } else { :down },
        side: :earlier,
      }
    }
    "clearance" | "clearances" => Cue { span: one, rounding: :up, is_stated: false }
    "spacing" | "spacings" | "spaced" => Cue { span: one, rounding: :down, is_stated: false }
    "apart" | "intervals" => Cue { span: one, rounding: :down, side: :earlier, is_stated: false }
    "clear" if next == "of" => Cue { span: two, rounding: :up, side: :earlier, is_stated: false }

    // Building codes give a guard's largest opening as a sphere that mustn't pass through.
    "sphere" => Cue { span: one, rounding: :down, is_stated: false }
    "on" if next is "centre" | "center" => Cue.centres(two)
    "centre" | "center" if next == "to" => {
      third = word_after(tokens, second)
      if spelling_at(tokens, third) is not "centre" | "center" { return none }
      Cue.centres(Span { first: at, end: third + 1 })
    }

    // With no length before it, C-C is the name of a section.
    "c" if next == "c" and number_at(tokens, at - 1) is not none => Cue.centres(two, side: :earlier)
    "every" => Cue { span: one, rounding: :down, side: :next_token, is_stated: false }
    else => comparison_at(tokens, at, is_negated)
  }
}

// Whether an "or" begins "or under the rail", which says where something is and compares nothing.
fn is_before_place(tokens: [Token], at: Int) -> Bool {
  tokens[at].spelling == "or"
    and spelling_at(tokens, at + 1) is "under" | "over"
    and spelling_at(tokens, at + 2) is "the" | "a" | "an" | "any" | "each"
    and number_at(tokens, at - 1) is none
    and not is_extent(spelling_at(tokens, at - 1))
}

// A comparison that may or may not be negated gives a cue for each reading.
pub fn find(tokens: [Token]) -> List<Cue> {
  bans = find_bans(tokens)
  var cues = List<Cue>(), negator = Negator {}, at = 0
  while at < tokens.size {
    if is_before_place(tokens, at) { at += 2 }
    negated = cue_at(tokens, at, is_negated: true) else {
      negator.pass_token(tokens, at, cues)
      at += 1
      continue
    }

    plain = cue_at(tokens, at, is_negated: false)
    if plain == negated {
      cues.push(negated)
    } else {
      negation = negator.pass_comparison(tokens, negated) else bans[at]
      if negation is not :absent {
        cues.push(Cue { ..negated, is_beyond_comma: negation is :beyond_comma })
      }

      if negation is not :sure and plain is some(cue) { cues.push(cue) }
    }

    at = negated.span.end
  }

  cues
}
