// Chooses the figures that a cue could be describing. limits.stet then weighs the cues of each.
//
// A cue is given to too many figures rather than too few, since rounding a plain length one way
// costs less than a step, and rounding a limit the wrong way breaks it.
import ./cues { Cue }
import ./tokens { Span, Token, number_at, spelling_at }
import ./vocabulary { ends_clause, ends_sentence, leads_to_description }

// For each token, where the next token of some kind is.
fn next_positions(tokens: [Token], is_wanted: fn(Str) -> Bool) -> List<Int> {
  var positions = List.filled(tokens.size, 0), next: Int = tokens.size
  for at, token in reverse tokens {
    if is_wanted(token.spelling) { next = at }
    positions[at] = next
  }

  positions
}

pub type Punctuation {
  clause_end: List<Int>,
  part_end: List<Int>,
  sentence_end: List<Int>,
  colon: List<Int>,
}

pub fn Punctuation.new(tokens: [Token]) -> Punctuation {
  Punctuation {
    clause_end: next_positions(tokens, ends_clause),
    part_end: next_positions(tokens, spelling => spelling == ";" or ends_sentence(spelling)),
    sentence_end: next_positions(tokens, ends_sentence),
    colon: next_positions(tokens, spelling => spelling == ":"),
  }
}

// Whether nothing that matters comes between two spans.
pub fn touches(tokens: [Token], left: Span, right: Span) -> Bool {
  tokens[left.end..right.first].all(token => token.spelling is "(" | ")" | ":" | "=" | "-" | "of")
}

fn is_last_in_clause(tokens: [Token], figure: Span) -> Bool {
  figure.end == tokens.size or ends_clause(tokens[figure.end].spelling)
}

// Whether a figure is all that's in the cell after the bar, comma or semicolon at `at`.
pub fn fills_cell_after(tokens: [Token], at: Int, figure: Span) -> Bool {
  spelling_at(tokens, at) is "|" | "," | ";"
    and figure.first == at + 1
    and is_last_in_clause(tokens, figure)
}

// Whether a figure only describes something else, as in "max span for 25 mm boards".
pub fn is_description(tokens: [Token], figure: Span) -> Bool {
  if is_last_in_clause(tokens, figure) or tokens[figure.end].spelling == "and" { return false }
  has_article = spelling_at(tokens, figure.first - 1) is "the" | "a" | "an" | "each"
  leads_to_description(spelling_at(tokens, figure.first - (if has_article { 2 } else { 1 })))
}

// Whether a cue has a clause to itself, as in "900 mm high, minimum, and".
fn stands_alone(tokens: [Token], cue: Cue) -> Bool {
  ends_clause(spelling_at(tokens, cue.span.first - 1))
    and ends_clause(spelling_at(tokens, cue.span.end))
}

// A line, and the figures that its cues can choose from, in order.
pub data Scene { tokens: [Token], stops: read Punctuation, figures: [Span] }

// The index of the first figure after a cue.
fn Scene.next_figure(self, cue: Cue) -> Int {
  @figures.partition_point(figure => figure.first < cue.span.end)
}

// The nearest figure on one side of a cue.
data Neighbor { is_in_reach: Bool = false, is_in_clause: Bool = false, touches: Bool = false }

data Neighbors {
  before: Neighbor,
  after: Neighbor,
  is_label: Bool,  // a colon comes between the cue and the figure after it
  reach: Int,      // the token where the cue stops holding
}

fn Scene.neighbors(self, cue: Cue, next: Int) -> Neighbors {
  at = cue.span.first
  is_label = @figures.get(next) is some(figure)
    and @stops.colon[at] < min(figure.first, @stops.sentence_end[at])
  reach = if is_label {
    @stops.sentence_end[at]
  } else if cue.is_stated {
    @stops.part_end[at]
  } else {
    @stops.clause_end[at]
  }

  var before = Neighbor {}, after = Neighbor {}
  if @figures.get(next) is some(figure) and figure.first < reach {
    after = Neighbor {
      is_in_reach: true,
      is_in_clause: @stops.clause_end[at] > figure.first,
      touches: touches(@tokens, cue.span, figure),
    }
  }

  // The cue of "5 mm (min 3 mm)" stays inside its brackets.
  is_enclosed = after.touches
    and spelling_at(@tokens, at - 1) == "("
    and spelling_at(@tokens, cue.span.end) != ")"
  if @figures.get(next - 1) is some(figure)
      and @stops.sentence_end[figure.end - 1] >= at
      and not is_enclosed {
    before = Neighbor {
      is_in_reach: true,
      is_in_clause: @stops.clause_end[figure.end - 1] > at,
      touches: touches(@tokens, figure, cue.span),
    }
  }

  Neighbors { before, after, is_label, reach }
}

// Whether a cue goes to the figure before it, and whether it goes to the one after.
fn choose_sides(tokens: [Token], cue: Cue, near: Neighbors) -> (Bool, Bool) {
  Neighbors { before, after, is_label, .. } = near
  match cue.side {
    :next_token => (false, after.touches)
    :later => (false, after.is_in_reach)
    :earlier => (before.is_in_reach, false)
    :either_side if before.is_in_clause => {
      (before.touches or not after.touches, after.is_in_clause or is_label)
    }
    :either_side => {
      looks_back = not after.is_in_reach or stands_alone(tokens, cue)
      (before.is_in_reach and looks_back, after.is_in_reach)
    }
  }
}

// Whether one of these cues goes with a word such as "spacing", as the "min" of "min spacing" does.
fn Scene.has_noun(self, found: [Cue], index: Int) -> Bool {
  cue = found[index]
  [index - 1, index + 1].any(other => {
    noun = found.get(other) else return false
    not noun.is_stated
      and @stops.clause_end[noun.span.first] == @stops.clause_end[cue.span.first]
      and @next_figure(noun) == @next_figure(cue)
  })
}

pub data Target { figure: Int, touches: Bool }

// The figures that a cue goes to, by their indexes.
pub data Targets {
  before: Target? = none,
  after: Target? = none,
  cell: Int? = none,           // one that fills the next cell, as in "| Clearance | 5 mm |"
  first_carried: Int? = none,  // it holds for this one and the rest, up to the token `reach`
  reach: Int,
  is_shared: Bool,  // it goes both ways
  is_label: Bool,
  has_noun: Bool,
}

// Chooses the figures for one of a line's cues. Returns none if the cue is inside a figure.
pub fn Scene.targets(self, found: [Cue], index: Int) -> Targets? {
  cue = found[index]
  (at, next) = (cue.span.first, @next_figure(cue))
  if @figures.get(next - 1) is some(figure) and figure.end > at { return none }

  near = @neighbors(cue, next)
  (goes_before, goes_after) = choose_sides(@tokens, cue, near)
  var chosen = Targets {
    reach: near.reach,
    is_shared: goes_before and goes_after,
    is_label: near.is_label,
    has_noun: @has_noun(found, index),
  }

  if goes_before {
    chosen.before = Target { figure: next - 1, touches: near.before.touches }
  }

  is_before_number = number_at(@tokens, cue.span.end) is not none
  if goes_after {
    // In "min 38x89 joists" and "5 mm min gap at 400 mm centres", the cue has its figure already.
    is_spent = near.before.touches or is_before_number
    if near.after.touches or not (is_spent or is_description(@tokens, @figures[next])) {
      chosen.after = Target { figure: next, touches: near.after.touches }
    }

    if cue.side is not :next_token { chosen.first_carried = next }
  } else if cue.side is :either_side and @figures.get(next) is some(figure) {
    is_used = near.before.is_in_clause or is_before_number or number_at(@tokens, at - 1) is not none
    if not is_used and fills_cell_after(@tokens, @stops.clause_end[at], figure) {
      chosen.cell = next
    }
  }

  chosen
}
