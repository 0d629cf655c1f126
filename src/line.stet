// Converts the figures of one line, which may have been wrapped.
import ./bare_numbers
import ./chains { Chain }
import ./cues { Cue }
import ./edits { Edit, note_for }
import ./labels { PartLimits }
import ./limits { Reading }
import ./marks
import ./parts { Surroundings }
import ./problem { Problem }
import ./shapes { Figure, Measure }
import ./stock { Stock }
import ./tape { Length, Rounding, Tape }
import ./tokens { Span, Token }

pub type Line {
  text: Str,
  tokens: [Token],
  tape: Tape,
  stock: read Stock,
  heading: [Cue],
  part_heading: [Cue],                 // as much of the heading as is about a chain's parts
  spacings: List<Span>,                // words such as "centres", in the order of their asides
  doubted: List<Int>,                  // in order, the numbers that is_doubted looks for
  beyond: Map<Span, Reading> = Map(),  // for each chain, what's said outside its own words
  parts: PartLimits = PartLimits {},
  total_readings: Map<Int, Reading> = Map(),  // of the totals that are figures, by their tokens
  totals: Map<Size, Edit> = Map(),            // the chains' totals, by where they start
  edits: List<Edit> = [],
  tables: List<Text> = [],
  pub readonly problems: List<(Text, Problem)> = [],  // each with the figure that it's about
}

pub fn Line.new(
  text: Str,
  tokens: [Token],
  heading: [Cue],
  part_heading: [Cue],
  tape: Tape,
  stock: Stock,
) -> Line {
  found = cues.find(tokens)
  spacings = found
    .filter(cue => cue.is_spacing())
    .map(cue => cue.span)
    .sorted_by(span => tokens[span.first].aside)
  doubted =
    found.filter(cue => cue.is_beyond_comma).filter_map(cue => cue.number_beside(tokens)).sorted()
  Line { text, tokens, tape, stock, heading, part_heading, spacings, doubted }
}

fn Line.warn(edit self, span: Span, problem: Problem) {
  @problems.push((@text[@tokens[span.first].start..@tokens[span.end - 1].end], problem))
}

data Rounded { measure: Measure, rounding: Rounding, tape: Tape }

fn round_alone(measure: Measure, rounding: Rounding, tape: Tape) -> Rounded {
  fine = tape.fine_enough_for(measure.length, rounding) else fail Problem.too_fine
  Rounded { measure, rounding, tape: fine }
}

fn tape_between(low: Length, high: Length, tape: Tape) -> Tape {
  tape.with_mark_between(low, high) else fail Problem.too_fine
}

fn round_range(low: Measure, high: Measure, reading: Reading, tape: Tape) -> List<Rounded> {
  // Both ends of "max 400-450 mm" are maximums. Any other range is rounded inward.
  if reading is :stated(_) { return round_each([low, high], reading, tape) }
  fine = tape_between(low.length, high.length, tape)
  [round_alone(low, :up, fine), round_alone(high, :down, fine)]
}

fn round_each(measures: [Measure], reading: Reading, tape: Tape) -> List<Rounded> {
  rounding = reading.rounding() else fail Problem.unclear_limit
  var rounded = List<Rounded>()
  for measure in measures { rounded.push(round_alone(measure, rounding, tape)) }
  rounded
}

fn Line.add_lengths(edit self, span: Span, lengths: [Rounded]) {
  for Rounded { measure, rounding, tape } in lengths {
    converted = tape.show(tape.round(measure.length, rounding))
    @edits.push(Edit(@tokens, Span.at(measure.at), converted, note_for(rounding)))
  }

  if lengths.any(rounded => rounded.tape != @tape) { @warn(span, :finer_fraction) }
}

fn Line.total_reading(self, chain: Chain) -> Reading {
  total = chain.stated_total else return :plain
  @total_readings.get(total.at) else :plain
}

fn Line.add_chain(edit self, figure: Span, chain: Chain, reading: Reading) {
  around = Surroundings {
    tokens: if chain.is_detached_row() { @tokens } else { @parts.tokens },
    reading,
    beyond: @beyond[figure],
    total: @total_reading(chain),
    label: @parts.label_of(@tokens, figure, chain),
    is_spacing: @parts.has_limit(figure) and @is_spacing(chain),
  }

  marked = marks.mark_out(@tokens, chain, parts.read(@text, chain, around, @stock), @tape)

  // Two chains may share a total, which can be written only one way.
  if marked.total is some(total) and @totals.get_or_insert(total.start, total) != total {
    fail Problem.unclear_chain
  }

  @edits.extend(marked.edits)
  @tables.push(marked.table)
  for problem in marked.problems { @warn(chain.span, problem) }
}

// Whether the words around a chain say that its parts are spacings.
fn Line.is_spacing(self, chain: Chain) -> Bool {
  aside = @tokens[chain.span.first].aside
  around =
    @spacings[..@spacings.partition_point(cue => not @tokens[cue.first].is_aside_from(aside))]
  @heading.any(cue => cue.is_spacing())
    or around.any(cue => cue.end <= chain.span.first or cue.first >= chain.span.end)
}

// Whether a figure is like that of "No nails, lay boards over 38 mm battens". Words alone can't
// tell that from "No gap, hole or opening over 100 mm".
fn Line.is_doubted(self, figure: Figure) -> Bool {
  match figure.shape {
    :lengths(_) | :range(_, _) => @has_doubt_in(figure.span)
    :chain(chain) => @has_doubt_in(chain.span)
      or (chain.stated_total is some(total) and @has_doubt_in(Span.at(total.at)))
    :lumber(_) | :total | :unreadable(_) => false
  }
}

fn Line.has_doubt_in(self, span: Span) -> Bool {
  @doubted.get(@doubted.partition_point(at => at < span.first)) is some(next) and next < span.end
}

fn Line.add_figure(edit self, figure: Figure, reading: Reading, tape: Tape) {
  if @is_doubted(figure) { fail Problem.unclear_limit }
  match figure.shape {
    :lengths(measures) => @add_lengths(figure.span, round_each(measures, reading, tape))
    :range(low, high) => @add_lengths(figure.span, round_range(low, high, reading, tape))
    :lumber(name) => @edits.push(Edit(@tokens, figure.span, name, :plain))
    :chain(chain) => @add_chain(figure.span, chain, reading)
    :total => {}
    :unreadable(problem) => fail problem
  }
}

// A line's single lengths that are limits, each list from the smallest.
data Bounds { minimums: List<Length> = [], maximums: List<Length> = [] }

fn Bounds.new(found: [Figure], readings: [Reading]) -> Bounds {
  var bounds = Bounds {}
  for index, figure in found {
    :lengths([measure]) = figure.shape else continue
    rounding = readings[index].rounding()
    if rounding == :up { bounds.minimums.push(measure.length) }
    if rounding == :down { bounds.maximums.push(measure.length) }
  }

  bounds.minimums.sort()
  bounds.maximums.sort()
  bounds
}

// A minimum and a larger maximum may be a range too, so their marks mustn't cross. A tape that
// parts a limit from the closest such one parts it from them all.
fn Bounds.tape_for(self, figure: Figure, reading: Reading, tape: Tape) -> Tape {
  :lengths([own]) = figure.shape else return tape
  above = @maximums.get(@maximums.partition_point(high => high <= own.length))
  below = @minimums.get(@minimums.partition_point(low => low < own.length) - 1)
  match reading.rounding() {
    some(:up) if above is some(high) => tape_between(own.length, high, tape)
    some(:down) if below is some(low) => tape_between(low, own.length, tape)
    else => tape
  }
}

// Returns a reading for each figure.
fn read_limits(tokens: [Token], found: [Figure], heading: [Cue]) -> List<Reading> {
  spans = found.filter(figure => not figure.is_lumber()).map(figure => figure.span)
  var remaining = limits.read(tokens, spans, heading).reversed()
  found.map(figure => {
    if figure.is_lumber() { return Reading.plain }
    remaining.pop() else panic("each length has a reading")
  })
}

// `seen` is the line as the parts see it. A limit that isn't there is no part's own.
fn read_beyond_chains(
  tokens: [Token],
  seen: [Token],
  found: [Figure],
  heading: [Cue],
) -> Map<Span, Reading> {
  if not found.any(figure => figure.shape is :chain(_)) { return Map() }
  lengths = found.filter(figure => not figure.is_lumber())
  spans = lengths.map(figure => {
    :chain(chain) = figure.shape else return figure.span
    if chain.is_detached_row() { return chain.span }
    Span { first, end } = chain.context()
    is_own = seen[first..chain.span.first] == tokens[first..chain.span.first]
    Span { first: if is_own { first } else { chain.span.first }, end }
  })

  readings = limits.read(tokens, spans, heading)
  Map.of_pairs(List.filled_by(lengths.size, index => (lengths[index].span, readings[index])))
}

// Returns the line with its figures converted, and the marks for each chain below it.
pub fn Line.convert(edit self, found: [Figure]) -> Text {
  // The line is changed only by edits, which keep their originals.
  claim result.starts_with(edits.apply(old @text, @edits))

  readings = read_limits(@tokens, found, @heading)
  @parts = PartLimits(@tokens, found, @part_heading)
  @beyond = read_beyond_chains(@tokens, @parts.tokens, found, @heading)
  for index, figure in found {
    if figure.shape is :total { @total_readings[figure.span.first] = readings[index] }
  }

  for at in bare_numbers.listed_before_lengths(@text, @tokens, found) {
    @warn(Span.at(at), :unclear_unit)
  }

  bounds = Bounds(found, readings)
  for index, figure in found {
    reading = readings[index]
    @add_figure(figure, reading, bounds.tape_for(figure, reading, @tape)) catch problem {
      @warn(figure.full_span(), problem)
    }
  }

  @edits.append(@totals.values())
  var output = edits.apply(@text, @edits)
  ending = if @text.ends_with("\r\n") { "\r\n" } else { "\n" }
  for marks_table in @tables {
    if not output.ends_with("\n") { output += ending }
    for row in marks_table.lines() { output += "    {row}{ending}" }
  }

  output
}
