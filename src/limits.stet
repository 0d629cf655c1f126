// Decides which of a line's figures are minimums and maximums.
//
// Each cue votes for the figures that it could be describing, and the votes with the best grip
// decide. A cue is given to too many figures rather than too few, since rounding a plain length one
// way costs less than a step, and rounding a limit the wrong way breaks it.
import ./cues { Cue }
import ./tape { Rounding }
import ./tokens { Span, Token, number_at, spelling_at }
import ./vocabulary { ends_clause, ends_sentence, is_extent, is_times, leads_to_description }

pub type Reading =
  | plain
  | stated(Rounding)   // by a word such as "max" of its own
  | carried(Rounding)  // by such a word further back
  | implied(Rounding)  // by a word such as "spacing"
  | unclear

pub fn Reading.rounding(self) -> Rounding? {
  match self {
    :plain => :nearest
    :stated(rounding) | :carried(rounding) | :implied(rounding) => rounding
    :unclear => none
  }
}

pub fn Reading.or_else(self, other: Reading) -> Reading {
  if self is :plain { other } else { self }
}

// How surely a cue belongs to a figure, from least to most.
type Grip = heading | carried | shared | own

// What happens to a stated limit when the opposite is implied, as in "min 50 mm spacing".
type Force = yields | ties | wins

data Vote { rounding: Rounding, is_stated: Bool, grip: Grip, force: Force }

// A vote that goes to every figure from the cue's own up to the token `end`.
data Carry { vote: Vote, end: Int }

data Ballot {
  votes: List<Vote> = [],
  carries: List<Carry> = [],
  from_cell: List<Vote> = [],   // of the cell before the figure's, as in "| Clearance | 5 mm |"
  from_after: List<Vote> = [],  // of the cues that come after the figure
}

// For each token, where the next token of some kind is.
fn next_positions(tokens: [Token], is_wanted: fn(Str) -> Bool) -> List<Int> {
  var positions = List.filled(tokens.size, 0), next: Int = tokens.size
  for at, token in reverse tokens {
    if is_wanted(token.spelling) { next = at }
    positions[at] = next
  }

  positions
}

data Punctuation {
  clause_end: List<Int>,
  part_end: List<Int>,
  sentence_end: List<Int>,
  colon: List<Int>,
}

fn Punctuation.new(tokens: [Token]) -> Punctuation {
  Punctuation {
    clause_end: next_positions(tokens, ends_clause),
    part_end: next_positions(tokens, spelling => spelling == ";" or ends_sentence(spelling)),
    sentence_end: next_positions(tokens, ends_sentence),
    colon: next_positions(tokens, spelling => spelling == ":"),
  }
}

// Whether nothing that matters comes between two spans.
pub fn touches(tokens: [Token], left: Span, right: Span) -> Bool {
  tokens[left.end..right.first].all(token => token.spelling is "(" | ")" | ":" | "=" | "-" | "of")
}

fn is_last_in_clause(tokens: [Token], figure: Span) -> Bool {
  figure.end == tokens.size or ends_clause(tokens[figure.end].spelling)
}

// Whether a figure is all that's in the cell after the bar, comma or semicolon at `at`.
fn fills_cell_after(tokens: [Token], at: Int, figure: Span) -> Bool {
  spelling_at(tokens, at) is "|" | "," | ";"
    and figure.first == at + 1
    and is_last_in_clause(tokens, figure)
}

// Whether a figure only describes something else, as in "max span for 25 mm boards".
fn is_description(tokens: [Token], figure: Span) -> Bool {
  if is_last_in_clause(tokens, figure) or tokens[figure.end].spelling == "and" { return false }
  has_article = spelling_at(tokens, figure.first - 1) is "the" | "a" | "an" | "each"
  leads_to_description(spelling_at(tokens, figure.first - (if has_article { 2 } else { 1 })))
}

// Whether a cue has a clause to itself, as in "900 mm high, minimum, and".
fn stands_alone(tokens: [Token], cue: Cue) -> Bool {
  ends_clause(spelling_at(tokens, cue.span.first - 1))
    and ends_clause(spelling_at(tokens, cue.span.end))
}

// Adds one cue's votes. `next` is the first figure after it, and `has_noun` says whether it goes
// with a word such as "spacing".
fn cast_votes(
  edit ballots: [Ballot],
  tokens: [Token],
  stops: Punctuation,
  figures: [Span],
  cue: Cue,
  next: Int,
  has_noun: Bool,
) {
  at = cue.span.first
  var before = figures.get(next - 1), after = figures.get(next)
  if before is some(figure) and stops.sentence_end[figure.end - 1] < at { before = none }
  is_label = after is some(figure) and stops.colon[at] < min(figure.first, stops.sentence_end[at])
  reach = if is_label {
    stops.sentence_end[at]
  } else if cue.is_stated {
    stops.part_end[at]
  } else {
    stops.clause_end[at]
  }

  if after is some(figure) and figure.first >= reach { after = none }

  touches_after = after is some(figure) and touches(tokens, cue.span, figure)

  // The cue of "5 mm (min 3 mm)" stays inside its brackets.
  if touches_after
      and spelling_at(tokens, at - 1) == "("
      and spelling_at(tokens, cue.span.end) != ")" {
    before = none
  }

  touches_before = before is some(figure) and touches(tokens, figure, cue.span)
  is_with_before = before is some(figure) and stops.clause_end[figure.end - 1] > at
  is_with_after = after is some(figure) and stops.clause_end[at] > figure.first
  (goes_before, goes_after) = match cue.side {
    :next_token => (false, touches_after)
    :later => (false, after is not none)
    :earlier => (before is not none, false)
    :either_side if is_with_before => {
      (touches_before or not touches_after, is_with_after or is_label)
    }
    :either_side => {
      (before is not none and (after is none or stands_alone(tokens, cue)), after is not none)
    }
  }

  vote = Vote {
    rounding: cue.rounding,
    is_stated: cue.is_stated,
    grip: if goes_before and goes_after { :shared } else { :own },
    force: if has_noun { :wins } else { :ties },
  }

  if goes_before {
    ballots[next - 1].from_after.push(
      if touches_before { Vote { ..vote, force: :wins } } else { vote }
    )
  }

  has_number = [at - 1, cue.span.end].any(beside => number_at(tokens, beside) is not none)
  is_unused = cue.side is :either_side and not (is_with_before or goes_after or has_number)
  if is_unused
      and figures.get(next) is some(figure)
      and fills_cell_after(tokens, stops.clause_end[at], figure) {
    ballots[next].from_cell.push(vote)
  }

  if not goes_after { return }
  edit ballot = ballots[next]

  // In "min 38x89 joists" and "5 mm min gap at 400 mm centres", the cue has its figure already.
  is_spent = touches_before or number_at(tokens, cue.span.end) is not none
  if touches_after {
    ballot.votes.push(Vote { ..vote, force: :wins })
  } else if not is_spent and not is_description(tokens, figures[next]) {
    ballot.votes.push(vote)
  }

  if cue.side is not :next_token {
    force: Force = if is_label or has_noun { :ties } else { :yields }
    ballot.carries.push(Carry { vote: Vote { ..vote, grip: :carried, force }, end: reach })
  }
}

type Verdict = no_votes | agreed(Vote) | split(Grip)

fn count_votes(votes: [Vote], is_stated: Bool) -> Verdict {
  counted = votes.filter(vote => vote.is_stated == is_stated)
  best = counted.max_by(vote => (Int(vote.grip), Int(vote.force))) else return :no_votes
  is_opposed = counted.any(vote => vote.grip == best.grip and vote.rounding != best.rounding)
  if is_opposed { :split(best.grip) } else { :agreed(best) }
}

// Weighs a stated limit against the opposite one that a word such as "spacing" implies.
fn settle(word: Vote, hint: Vote) -> Reading {
  // Both of "min spacing: bolts 50 mm, screws 30 mm" are carried, and are one phrase.
  is_one_phrase = word.grip is :heading | :carried and hint.grip == word.grip
  match word.force {
    :yields => :implied(hint.rounding)
    :ties if not is_one_phrase => :unclear
    :ties | :wins => word.reading()
  }
}

fn Vote.reading(self) -> Reading {
  if @grip is :heading | :carried { :carried(@rounding) } else { :stated(@rounding) }
}

fn decide(votes: [Vote]) -> Reading {
  match (count_votes(votes, true), count_votes(votes, false)) {
    (:no_votes, :no_votes) => :plain
    (:no_votes | :split(:heading | :carried), :agreed(hint)) => :implied(hint.rounding)
    (:agreed(word), :agreed(hint)) if word.rounding != hint.rounding => settle(word, hint)
    (:agreed(word), _) => word.reading()
    else => :unclear
  }
}

fn collect_ballots(
  tokens: [Token],
  stops: Punctuation,
  figures: [Span],
  found: [Cue],
) -> List<Ballot> {
  var ballots = List.filled(figures.size, Ballot {})
  for index, cue in found {
    next = figures.partition_point(figure => figure.first < cue.span.end)
    if figures.get(next - 1) is some(figure) and figure.end > cue.span.first { continue }
    has_noun = [index - 1, index + 1].any(other => {
      noun = found.get(other) else return false
      not noun.is_stated
        and stops.clause_end[noun.span.first] == stops.clause_end[cue.span.first]
        and figures.partition_point(figure => figure.first < noun.span.end) == next
    })

    cast_votes(edit ballots, tokens, stops, figures, cue, next, has_noun)
  }

  ballots
}

// Adds a limit that's a neighbor's. It gives way to a figure's own, but not to one that's carried.
fn Reading.sharing(self, other: Reading) -> Reading {
  match self {
    :plain => if other is :stated(rounding) { :carried(rounding) } else { other }
    :carried(rounding) if other is not :plain and other.rounding() != rounding => :unclear
    else => self
  }
}

// Gives the limit of "| Spacing | 400 mm | 600 mm |" to each cell that follows it.
fn share_along_cells(
  edit readings: [Reading],
  tokens: [Token],
  figures: [Span],
  ballots: [Ballot],
) {
  var label: Reading = :plain
  for index, figure in figures {
    is_next_cell =
      figures.get(index - 1) is some(last) and fills_cell_after(tokens, last.end, figure)
    if not is_next_cell {
      // The "min" of "| Min spacing |" has reached the figure already, and has the last word.
      label = if readings[index] is :stated(_) { :plain } else { decide(ballots[index].from_cell) }
    }

    readings[index] = readings[index].sharing(label)
  }
}

// Whether the words between two figures make them one size or one list. `next` is the word after
// the second, which tells "long and 90 mm wide" from "long and 400 mm apart".
fn is_link(words: [Token], next: Str) -> Bool {
  joiner = words.last() else return false
  is_size = is_times(joiner.spelling)
  (is_size or joiner.spelling is "and" | "&" | "or") and words[..words.size - 1].all(word => {
    word.spelling == "," or (is_extent(word.spelling) and (is_size or is_extent(next)))
  })
}

// Gives the limit at the end of "100 mm wide x 200 mm high max" to the figures before it.
fn share_backward(edit readings: [Reading], tokens: [Token], figures: [Span], ballots: [Ballot]) {
  var is_in_list = false
  for index in reverse 1..figures.size {
    (left, right) = (figures[index - 1], figures[index])
    words = tokens[left.end..max(left.end, right.first)]
    is_linked = match words {
      [sign] if sign.spelling == "," =>
        is_in_list or (right.end > right.first + 1 and tokens[right.first + 1].spelling == "or")
      [sign] if sign.spelling == "(" => spelling_at(tokens, right.end) == ")"
      else => is_link(words, spelling_at(tokens, right.end))
    }

    is_in_list = is_linked and (is_in_list or not ballots[index].from_after.is_empty())
    if is_in_list {
      readings[index - 1] = readings[index - 1].sharing(readings[index])
    }
  }
}

fn read_ballots(
  tokens: [Token],
  figures: [Span],
  heading: [Cue],
  ballots: [Ballot],
) -> List<Reading> {
  inherited = heading.map(cue => {
    Vote { rounding: cue.rounding, is_stated: cue.is_stated, grip: :heading, force: :ties }
  })

  var readings = List<Reading>(), carries = List<Carry>()
  for index, ballot in ballots {
    figure = figures[index]
    carries.retain(carry => {
      carry.end > figure.first
        and not ballot.carries.any(newer => newer.vote.is_stated == carry.vote.is_stated)
    })

    carries.extend(ballot.carries)

    var votes = ballot.votes + ballot.from_after
    if not is_description(tokens, figure) {
      votes.append(carries.map(carry => carry.vote))
      votes.extend(inherited)
    }

    reading = decide(votes)

    // After "min 50 mm centres", the next "centres" may be a minimum too.
    if reading is :stated(rounding)
        and votes.any(vote => vote.rounding != rounding and not vote.is_stated) {
      for edit carry in carries { carry.vote.force = :ties }
    }

    readings.push(reading)
  }

  share_along_cells(edit readings, tokens, figures, ballots)
  share_backward(edit readings, tokens, figures, ballots)
  readings
}

// The figures of one aside, or those that are in none, with their places among the line's.
data Group { places: List<Int> = [], figures: List<Span> = [], cues: List<Cue> = [] }

fn group_by_aside(tokens: [Token], figures: [Span], found: [Cue]) -> Map<Int, Group> {
  var groups = Map<Int, Group>()
  for place, figure in figures {
    aside = min(tokens[figure.first].aside, tokens[figure.end - 1].aside)
    edit group = groups.get_or_insert(aside, Group {})
    group.places.push(place)

    // A figure takes in an aside that follows it, so that it still touches the words after that.
    var end = figure.end
    while tokens.get(end) is some(next) and next.aside > aside {
      end = min(end + next.aside_left, tokens.size)  // These may be only some of a line's tokens.
    }

    group.figures.push(Span { ..figure, end })
  }

  for cue in found {
    if edit groups.get(tokens[cue.span.first].aside) is some(group) { group.cues.push(cue) }
  }

  groups
}

// Whether a heading is about just what an aside has, as "Minimum spacings" is for "(50 mm
// centres)".
fn Group.is_named_by(self, heading: [Cue]) -> Bool {
  @cues.all(own => {
    not own.is_stated and heading.any(cue => not cue.is_stated and cue.rounding == own.rounding)
  })
}

fn without_later_votes(take ballots: List<Ballot>) -> List<Ballot> {
  for edit ballot in ballots { ballot.from_after.clear() }
  ballots
}

// Each aside is read by itself, and the rest of the line without them. A figure that has no limit
// then takes that of any earlier word, so a limit reaches forward across a bracket, but not back.
fn read_groups(
  tokens: [Token],
  figures: [Span],
  heading: [Cue],
  reads_after: Bool,
) -> List<Reading> {
  (stops, found) = (Punctuation(tokens), cues.find(tokens))
  var readings = List.filled(figures.size, Reading.plain)
  if tokens.any(token => token.aside != 0) {
    ballots = without_later_votes(collect_ballots(tokens, stops, figures, found))
    readings = read_ballots(tokens, figures, heading, ballots)
  }

  for aside, group in group_by_aside(tokens, figures, found) {
    var ballots = collect_ballots(tokens, stops, group.figures, group.cues)
    if not reads_after { ballots = without_later_votes(ballots) }
    inherited: [Cue] = if aside == 0 or group.is_named_by(heading) { heading } else { [] }
    for index, own in read_ballots(tokens, group.figures, inherited, ballots) {
      edit reading = readings[group.places[index]]

      // The length of "Max span with min 2 bolts, 3 m" is in the aside, but has its own word.
      gives_way = aside != 0 and own is :carried(_) and reading is :stated(_) | :unclear
      if not gives_way { reading = own.or_else(reading) }
    }
  }

  readings
}

// Returns a reading for each figure. The figures have to be in order.
pub fn read(tokens: [Token], figures: [Span], heading: [Cue] = []) -> List<Reading> {
  read_groups(tokens, figures, heading, reads_after: true)
}

// The same, by only the heading and the words that come before each figure.
pub fn read_before(tokens: [Token], figures: [Span], heading: [Cue]) -> List<Reading> {
  read_groups(tokens, figures, heading, reads_after: false)
}
