// The words that make a figure a minimum or a maximum.
import ./tape { Rounding }
import ./tokens { Span, Token, number_at, spelling_at }

// Where a cue's figure can be.
pub type Side =
  | either_side
  | next_token  // as in "up to 400 mm"
  | later       // as in "not exceed a height of 190 mm"
  | earlier     // as in "900 mm high or more"

pub data Cue {
  span: Span,
  rounding: Rounding,
  side: Side = :either_side,
  is_stated: Bool = true,  // "min" states a limit, and "clearance" only implies one
}

pub fn Cue.is_spacing(self) -> Bool { not @is_stated and @rounding is :down }

table comparison(word: Str) -> Rounding? {
  "less" or "fewer" or "smaller" or "shorter" or "narrower" or "lower" => :down
  "closer" or "nearer" or "thinner" or "shallower" or "under" => :down
  "more" or "greater" or "larger" or "bigger" or "longer" or "wider" => :up
  "higher" or "taller" or "deeper" or "thicker" or "over" => :up
  "further" or "farther" => :up
  else                   => none
}

// Reads a comparison, which a "not" earlier in its clause turns round.
fn comparison_at(tokens: [Token], at: Int, is_negated: Bool) -> Cue? {
  word = spelling_at(tokens, at)
  has_than = spelling_at(tokens, at + 1) == "than"
  rounding: Rounding = match word {
    _ if has_than => try comparison(word)
    "<" | "under" | "within" => :down
    ">" | "exceed" | "exceeds" | "exceeding" => :up

    // Without a "not", these usually say where something is.
    "below" if is_negated => :down
    "over" | "above" if is_negated => :up
    else => return none
  }

  span = Span { first: at, end: at + (if has_than { 2 } else { 1 }) }
  if not is_negated { return Cue { span, rounding, side: :next_token } }
  side: Side = if has_than or word.starts_with("exceed") { :later } else { :next_token }
  Cue { span, rounding: if rounding is :up { :down } else { :up }, side }
}

fn cue_at(tokens: [Token], at: Int, is_negated: Bool) -> Cue? {
  one = Span.at(at)
  two = Span { first: at, end: at + 2 }
  next = spelling_at(tokens, at + 1)
  match spelling_at(tokens, at) {
    "min" | "minimum" | "minimums" | "minima" => Cue { span: one, rounding: :up }
    "max" | "maximum" | "maximums" | "maxima" => Cue { span: one, rounding: :down }
    "at" if next == "least" => Cue { span: two, rounding: :up }
    "at" if next == "most" => Cue { span: two, rounding: :down }
    "up" if next == "to" => Cue { span: two, rounding: :down, side: :next_token }
    "limit" | "limited" => {
      is_lower = spelling_at(tokens, at - 1) == "lower"
      Cue { span: one, rounding: if is_lower { :up } else { :down } }
    }
    "±" => Cue { span: one, rounding: :down, side: :next_token }
    "or" if spelling_at(tokens, at + 2) != "than" => {
      Cue { span: two, rounding: try comparison(next), side: :earlier }
    }
    "clearance" | "clearances" => Cue { span: one, rounding: :up, is_stated: false }
    "spacing" | "spacings" | "spaced" | "centres" | "centers" | "oc" | "crs" | "ctrs" | "cts" => {
      Cue { span: one, rounding: :down, is_stated: false }
    }
    "apart" | "intervals" => Cue { span: one, rounding: :down, side: :earlier, is_stated: false }
    "clear" if next == "of" => Cue { span: two, rounding: :up, side: :earlier, is_stated: false }

    // Building codes give a guard's largest opening as a sphere that mustn't pass through.
    "sphere" => Cue { span: one, rounding: :down, is_stated: false }
    "on" if next is "centre" | "center" => Cue { span: two, rounding: :down, is_stated: false }
    "every" => Cue { span: one, rounding: :down, side: :next_token, is_stated: false }
    else => comparison_at(tokens, at, is_negated)
  }
}

fn is_negation(tokens: [Token], at: Int) -> Bool {
  match spelling_at(tokens, at) {
    "not" | "never" | "cannot" | "nor" | "avoid" | "nothing" => true

    // "No. 2 pine" and "12 no. joists" are numbers.
    "no" => number_at(tokens, at + 1) is none and tokens[at].end - tokens[at].start == "no".size
    else => false
  }
}

pub fn ends_sentence(spelling: Str) -> Bool { spelling is "." | "!" | "?" }

pub fn ends_clause(spelling: Str) -> Bool { spelling is "," | ";" | "|" or ends_sentence(spelling) }

pub fn find(tokens: [Token]) -> List<Cue> {
  var cues = List<Cue>(), is_negated = false, at = 0
  while at < tokens.size {
    if cue_at(tokens, at, is_negated) is some(cue) {
      // "Not less than 5 mm or more than 8 mm" negates both, but "and" starts afresh.
      if spelling_at(tokens, cue.span.end + 1) == "and" { is_negated = false }
      at = cue.span.end
      cues.push(cue)
      continue
    }

    spelling = tokens[at].spelling
    if is_negation(tokens, at) { is_negated = true }
    if ends_clause(spelling) or spelling == "but" { is_negated = false }
    at += 1
  }

  cues
}
