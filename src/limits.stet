// Decides which of a line's figures are minimums and maximums.
//
// Each cue votes for the figures that it could be describing, and the votes with the best grip
// decide.
import ./cues { Cue }
import ./tape { Rounding }
import ./targets { Punctuation, Scene, Target, Targets, fills_cell_after, is_description }
import ./tokens { Aside, Span, Token, no_aside, spelling_at }
import ./vocabulary { is_extent, is_times }

pub type Reading =
  | plain
  | stated(Rounding)   // by a word such as "max" of its own
  | carried(Rounding)  // by such a word further back
  | implied(Rounding)  // by a word such as "spacing"
  | unclear

pub fn Reading.rounding(self) -> Rounding? {
  match self {
    :plain => :nearest
    :stated(rounding) | :carried(rounding) | :implied(rounding) => rounding
    :unclear => none
  }
}

pub fn Reading.or_else(self, other: Reading) -> Reading {
  if self is :plain { other } else { self }
}

// Whether it's a maximum only by a word such as "spacing" or "centres".
pub fn Reading.is_spacing(self) -> Bool { self is :implied(:down) }

pub fn Reading.without_spacing(self) -> Reading {
  if @is_spacing() { :plain } else { self }
}

// How surely a cue belongs to a figure, from least to most.
type Grip = heading | carried | shared | own

// What happens to a stated limit when the opposite is implied, as in "min 50 mm spacing".
type Force = yields | ties | wins

data Vote { rounding: Rounding, is_stated: Bool, grip: Grip, force: Force }

// A vote that goes to every figure from the cue's own up to the token `end`.
data Carry { vote: Vote, end: Int }

data Ballot {
  votes: List<Vote> = [],
  carries: List<Carry> = [],
  from_cell: List<Vote> = [],   // of the cell before the figure's, as in "| Clearance | 5 mm |"
  from_after: List<Vote> = [],  // of the cues that come after the figure
}

fn Vote.on(self, target: Target) -> Vote {
  if target.touches { Vote { ..self, force: :wins } } else { self }
}

fn cast_votes(edit ballots: [Ballot], cue: Cue, chosen: Targets) {
  vote = Vote {
    rounding: cue.rounding,
    is_stated: cue.is_stated,
    grip: if chosen.is_shared { :shared } else { :own },
    force: if chosen.has_noun { :wins } else { :ties },
  }

  if chosen.before is some(target) { ballots[target.figure].from_after.push(vote.on(target)) }
  if chosen.after is some(target) { ballots[target.figure].votes.push(vote.on(target)) }
  if chosen.cell is some(figure) { ballots[figure].from_cell.push(vote) }
  if chosen.first_carried is some(figure) {
    force: Force = if chosen.is_label or chosen.has_noun { :ties } else { :yields }
    carried = Vote { ..vote, grip: :carried, force }
    ballots[figure].carries.push(Carry { vote: carried, end: chosen.reach })
  }
}

type Verdict = no_votes | agreed(Vote) | split(Grip)

fn count_votes(votes: [Vote], is_stated: Bool) -> Verdict {
  counted = votes.filter(vote => vote.is_stated == is_stated)
  best = counted.max_by(vote => (Int(vote.grip), Int(vote.force))) else return :no_votes
  is_opposed = counted.any(vote => vote.grip == best.grip and vote.rounding != best.rounding)
  if is_opposed { :split(best.grip) } else { :agreed(best) }
}

// Weighs a stated limit against the opposite one that a word such as "spacing" implies.
fn settle(word: Vote, hint: Vote) -> Reading {
  // Both of "min spacing: bolts 50 mm, screws 30 mm" are carried, and are one phrase.
  is_one_phrase = word.grip is :heading | :carried and hint.grip == word.grip
  match word.force {
    :yields => :implied(hint.rounding)
    :ties if not is_one_phrase => :unclear
    :ties | :wins => word.reading()
  }
}

fn Vote.reading(self) -> Reading {
  if @grip is :heading | :carried { :carried(@rounding) } else { :stated(@rounding) }
}

fn decide(votes: [Vote]) -> Reading {
  match (count_votes(votes, true), count_votes(votes, false)) {
    (:no_votes, :no_votes) => :plain
    (:no_votes | :split(:heading | :carried), :agreed(hint)) => :implied(hint.rounding)
    (:agreed(word), :agreed(hint)) if word.rounding != hint.rounding => settle(word, hint)
    (:agreed(word), _) => word.reading()
    else => :unclear
  }
}

// Adds a limit that's a neighbor's. It gives way to a figure's own, but not to one that's carried.
fn Reading.sharing(self, other: Reading) -> Reading {
  match self {
    :plain => if other is :stated(rounding) { :carried(rounding) } else { other }
    :carried(rounding) if other is not :plain and other.rounding() != rounding => :unclear
    else => self
  }
}

// Gives the limit of "| Spacing | 400 mm | 600 mm |" to each cell that follows it.
fn share_along_cells(
  edit readings: [Reading],
  tokens: [Token],
  figures: [Span],
  ballots: [Ballot],
) {
  var label: Reading = :plain
  for index, figure in figures {
    is_next_cell =
      figures.get(index - 1) is some(last) and fills_cell_after(tokens, last.end, figure)
    if not is_next_cell {
      // The "min" of "| Min spacing |" has reached the figure already, and has the last word.
      label = if readings[index] is :stated(_) { :plain } else { decide(ballots[index].from_cell) }
    }

    readings[index] = readings[index].sharing(label)
  }
}

// Whether the words between two figures make them one size or one list. `next` is the word after
// the second, which tells "long and 90 mm wide" from "long and 400 mm apart".
fn is_link(words: [Token], next: Str) -> Bool {
  joiner = words.last() else return false
  is_size = is_times(joiner.spelling)
  (is_size or joiner.spelling is "and" | "&" | "or") and words[..words.size - 1].all(word => {
    word.spelling == "," or (is_extent(word.spelling) and (is_size or is_extent(next)))
  })
}

// Gives the limit at the end of "100 mm wide x 200 mm high max" to the figures before it.
fn share_backward(edit readings: [Reading], tokens: [Token], figures: [Span], ballots: [Ballot]) {
  var is_in_list = false
  for index in reverse 1..figures.size {
    (left, right) = (figures[index - 1], figures[index])
    words = tokens[left.end..max(left.end, right.first)]
    is_linked = match words {
      [sign] if sign.spelling == "," =>
        is_in_list or (right.end > right.first + 1 and tokens[right.first + 1].spelling == "or")
      [sign] if sign.spelling == "(" => spelling_at(tokens, right.end) == ")"
      else => is_link(words, spelling_at(tokens, right.end))
    }

    is_in_list = is_linked and (is_in_list or not ballots[index].from_after.is_empty())
    if is_in_list {
      readings[index - 1] = readings[index - 1].sharing(readings[index])
    }
  }
}

fn read_ballots(
  tokens: [Token],
  figures: [Span],
  heading: [Cue],
  ballots: [Ballot],
) -> List<Reading> {
  inherited = heading.map(cue => {
    Vote { rounding: cue.rounding, is_stated: cue.is_stated, grip: :heading, force: :ties }
  })

  var readings = List<Reading>(), carries = List<Carry>()
  for index, ballot in ballots {
    figure = figures[index]
    carries.retain(carry => {
      carry.end > figure.first
        and not ballot.carries.any(newer => newer.vote.is_stated == carry.vote.is_stated)
    })

    carries.extend(ballot.carries)

    var votes = ballot.votes + ballot.from_after
    if not is_description(tokens, figure) {
      votes.append(carries.map(carry => carry.vote))
      votes.extend(inherited)
    }

    reading = decide(votes)

    // After "min 50 mm centres", the next "centres" may be a minimum too.
    if reading is :stated(rounding)
        and votes.any(vote => vote.rounding != rounding and not vote.is_stated) {
      for edit carry in carries { carry.vote.force = :ties }
    }

    readings.push(reading)
  }

  share_along_cells(edit readings, tokens, figures, ballots)
  share_backward(edit readings, tokens, figures, ballots)
  readings
}

// `reads_after` says whether a cue can limit a figure that comes before it.
fn read_scene(scene: Scene, found: [Cue], heading: [Cue], reads_after: Bool) -> List<Reading> {
  var ballots = List.filled(scene.figures.size, Ballot {})
  for index, cue in found {
    if scene.targets(found, index) is some(chosen) { cast_votes(edit ballots, cue, chosen) }
  }

  if not reads_after {
    for edit ballot in ballots { ballot.from_after.clear() }
  }

  read_ballots(scene.tokens, scene.figures, heading, ballots)
}

// The figures of one aside, or those that are in none, with their places among the line's.
data Group { places: List<Int> = [], figures: List<Span> = [], cues: List<Cue> = [] }

// For each token, the next one that it's set aside from, or else the end of the line.
fn find_aside_ends(tokens: [Token]) -> List<Int> {
  var ends = List.filled(tokens.size, 0)
  for at, token in reverse tokens {
    var end: Int = at + 1
    while tokens.get(end) is some(next) and not token.is_aside_from(next.aside) { end = ends[end] }
    ends[at] = end
  }

  ends
}

fn group_by_aside(tokens: [Token], figures: [Span], found: [Cue]) -> Map<Aside, Group> {
  aside_ends = find_aside_ends(tokens)
  var groups = Map<Aside, Group>()
  for place, figure in figures {
    aside = min(tokens[figure.first].aside, tokens[figure.end - 1].aside)
    edit group = groups.get_or_insert(aside, Group {})
    group.places.push(place)

    // A figure takes in an aside that follows it, so that it still touches the words after that.
    var end = figure.end
    while tokens.get(end) is some(next) and next.is_aside_from(aside) { end = aside_ends[end] }

    group.figures.push(Span { ..figure, end })
  }

  for cue in found {
    if edit groups.get(tokens[cue.span.first].aside) is some(group) { group.cues.push(cue) }
  }

  groups
}

// Whether a heading is about just what an aside has, as "Minimum spacings" is for "(50 mm
// centres)".
fn Group.is_named_by(self, heading: [Cue]) -> Bool {
  @cues.all(own => {
    not own.is_stated and heading.any(cue => not cue.is_stated and cue.rounding == own.rounding)
  })
}

// Each aside is read by itself, and the rest of the line without them. A figure that has no limit
// then takes that of any earlier word, so a limit reaches forward across a bracket, but not back.
fn read_groups(
  tokens: [Token],
  found: [Cue],
  figures: [Span],
  heading: [Cue],
  reads_after: Bool,
) -> List<Reading> {
  stops = Punctuation(tokens)
  whole = Scene { tokens, stops, figures }
  if tokens.all(token => token.aside == no_aside) {
    return read_scene(whole, found, heading, reads_after)
  }

  var readings = read_scene(whole, found, heading, reads_after: false)
  for aside, group in group_by_aside(tokens, figures, found) {
    scene = Scene { tokens, stops, figures: group.figures }
    inherited: [Cue] = if aside == no_aside or group.is_named_by(heading) { heading } else { [] }
    for index, own in read_scene(scene, group.cues, inherited, reads_after) {
      edit reading = readings[group.places[index]]

      // The length of "Max span with min 2 bolts, 3 m" is in the aside, but has its own word.
      gives_way = aside != no_aside and own is :carried(_) and reading is :stated(_) | :unclear
      if not gives_way { reading = own.or_else(reading) }
    }
  }

  readings
}

// Returns a reading for each figure, by the cues that were found in a line. The figures have to be
// in order.
pub fn read(tokens: [Token], found: [Cue], figures: [Span], heading: [Cue] = []) -> List<Reading> {
  read_groups(tokens, found, figures, heading, reads_after: true)
}

// The same, by only the heading and the words that come before each figure.
pub fn read_before(
  tokens: [Token],
  found: [Cue],
  figures: [Span],
  heading: [Cue],
) -> List<Reading> {
  read_groups(tokens, found, figures, heading, reads_after: false)
}
