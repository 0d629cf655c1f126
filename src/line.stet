// Converts the figures of one line, which may have been wrapped.
import ./bare_numbers
import ./chains { Chain }
import ./cues { Cue }
import ./edits { Edit, note_for }
import ./headings { Heading }
import ./limits { Reading }
import ./marks { Marked }
import ./parts
import ./problem { Problem }
import ./shapes { Figure, Measure }
import ./stock { Stock }
import ./survey { Survey }
import ./tape { Length, Rounding, Tape }
import ./tokens { Span, Token }

data Rounded { measure: Measure, rounding: Rounding, tape: Tape }

fn round_alone(measure: Measure, rounding: Rounding, tape: Tape) -> Rounded {
  fine = tape.fine_enough_for(measure.length, rounding) else fail Problem.too_fine
  Rounded { measure, rounding, tape: fine }
}

fn tape_between(low: Length, high: Length, tape: Tape) -> Tape {
  tape.with_mark_between(low, high) else fail Problem.too_fine
}

fn round_range(low: Measure, high: Measure, reading: Reading, tape: Tape) -> List<Rounded> {
  // Both ends of "max 400-450 mm" are maximums. Any other range is rounded inward.
  if reading is :stated(_) { return round_each([low, high], reading, tape) }
  fine = tape_between(low.length, high.length, tape)
  [round_alone(low, :up, fine), round_alone(high, :down, fine)]
}

fn round_each(measures: [Measure], reading: Reading, tape: Tape) -> List<Rounded> {
  rounding = reading.rounding() else fail Problem.unclear_limit
  var rounded = List<Rounded>()
  for measure in measures { rounded.push(round_alone(measure, rounding, tape)) }
  rounded
}

// A line's single lengths that are limits, each list from the smallest.
data Bounds { minimums: List<Length> = [], maximums: List<Length> = [] }

fn Bounds.new(found: [Figure], readings: [Reading]) -> Bounds {
  var bounds = Bounds {}
  for index, figure in found {
    :lengths([measure]) = figure.shape else continue
    rounding = readings[index].rounding()
    if rounding == :up { bounds.minimums.push(measure.length) }
    if rounding == :down { bounds.maximums.push(measure.length) }
  }

  bounds.minimums.sort()
  bounds.maximums.sort()
  bounds
}

// A minimum and a larger maximum may be a range too, so their marks mustn't cross. A tape that
// parts a limit from the closest such one parts it from them all.
fn Bounds.tape_for(self, figure: Figure, reading: Reading, tape: Tape) -> Tape {
  :lengths([own]) = figure.shape else return tape
  above = @maximums.get(@maximums.partition_point(high => high <= own.length))
  below = @minimums.get(@minimums.partition_point(low => low < own.length) - 1)
  match reading.rounding() {
    some(:up) if above is some(high) => tape_between(own.length, high, tape)
    some(:down) if below is some(low) => tape_between(low, own.length, tape)
    else => tape
  }
}

// Returns a reading for each figure.
fn read_limits(
  tokens: [Token],
  line_cues: [Cue],
  found: [Figure],
  heading: [Cue],
) -> List<Reading> {
  spans = found.filter(figure => not figure.is_lumber()).map(figure => figure.span)
  var remaining = limits.read(tokens, line_cues, spans, heading).reversed()
  found.map(figure => {
    if figure.is_lumber() { return Reading.plain }
    remaining.pop() else panic("each length has a reading")
  })
}

// A line, and all that's been read from it.
pub type Line {
  text: Str,
  tokens: [Token],
  figures: [Figure],
  readings: List<Reading>,  // one for each figure
  doubted: List<Int>,       // in order, the numbers that is_doubted looks for
  bounds: Bounds,
  survey: Survey,
}

pub fn Line.new(text: Str, tokens: [Token], figures: [Figure], heading: Heading) -> Line {
  found = cues.find(tokens)
  doubted =
    found.filter(cue => cue.is_beyond_comma).filter_map(cue => cue.number_beside(tokens)).sorted()
  readings = read_limits(tokens, found, figures, heading.cues)
  bounds = Bounds(figures, readings)
  survey = Survey(tokens, found, figures, readings, heading)
  Line { text, tokens, figures, readings, doubted, bounds, survey }
}

fn Line.has_doubt_in(self, span: Span) -> Bool {
  @doubted.get(@doubted.partition_point(at => at < span.first)) is some(next) and next < span.end
}

// Whether a figure is like that of "No nails, lay boards over 38 mm battens". Words alone can't
// tell that from "No gap, hole or opening over 100 mm".
fn Line.is_doubted(self, figure: Figure) -> Bool {
  match figure.shape {
    :lengths(_) | :range(_, _) => @has_doubt_in(figure.span)
    :chain(chain) => @has_doubt_in(chain.span)
      or (chain.stated_total is some(total) and @has_doubt_in(Span.at(total.at)))
    :lumber(_) | :total | :unreadable(_) => false
  }
}

// What converting a line's figures comes to.
pub type Conversion {
  edits: List<Edit> = [],
  totals: Map<Size, Edit> = Map(),  // the edits of the chains' totals, by where they start
  tables: List<Text> = [],
  pub readonly problems: List<(Text, Problem)> = [],  // each with the figure that it's about
}

fn Conversion.warn(edit self, line: Line, span: Span, problem: Problem) {
  (start, end) = (line.tokens[span.first].start, line.tokens[span.end - 1].end)
  @problems.push((line.text[start..end], problem))
}

fn Conversion.add_lengths(edit self, line: Line, span: Span, lengths: [Rounded], shop_tape: Tape) {
  for Rounded { measure, rounding, tape } in lengths {
    converted = tape.show(tape.round(measure.length, rounding))
    @edits.push(Edit(line.tokens, Span.at(measure.at), converted, note_for(rounding)))
  }

  if lengths.any(rounded => rounded.tape != shop_tape) { @warn(line, span, :finer_fraction) }
}

fn Conversion.add_chain(edit self, line: Line, chain: Chain, marked: Marked) {
  // Two chains may share a total, which can be written only one way.
  if marked.total is some(total) and @totals.get_or_insert(total.start, total) != total {
    fail Problem.unclear_chain
  }

  @edits.extend(marked.edits)
  @tables.push(marked.table)
  for problem in marked.problems { @warn(line, chain.span, problem) }
}

fn Conversion.add_figure(edit self, line: Line, index: Int, shop_tape: Tape, stock: Stock) {
  figure = line.figures[index]
  reading = line.readings[index]
  tape = line.bounds.tape_for(figure, reading, shop_tape)
  if line.is_doubted(figure) { fail Problem.unclear_limit }
  match figure.shape {
    :lengths(measures) =>
      @add_lengths(line, figure.span, round_each(measures, reading, tape), shop_tape)
    :range(low, high) =>
      @add_lengths(line, figure.span, round_range(low, high, reading, tape), shop_tape)
    :lumber(name) => @edits.push(Edit(line.tokens, figure.span, name, :plain))
    :chain(chain) => {
      expanded =
        parts.read(line.text, chain, line.survey.around(figure.span, chain, reading), stock)
      @add_chain(line, chain, marks.mark_out(line.tokens, chain, expanded, shop_tape))
    }
    :total => {}
    :unreadable(problem) => fail problem
  }
}

pub fn Line.convert(self, tape: Tape, stock: Stock) -> Conversion {
  var conversion = Conversion {}
  for at in bare_numbers.listed_before_lengths(@text, @tokens, @figures) {
    conversion.warn(self, Span.at(at), :unclear_unit)
  }

  for index, figure in @figures {
    conversion.add_figure(self, index, tape, stock) catch problem {
      conversion.warn(self, figure.full_span(), problem)
    }
  }

  conversion.edits.append(conversion.totals.values())
  conversion
}

// Returns a line's text with its figures converted, and the marks for each chain below it.
pub fn Conversion.write(self, text: Str) -> Text {
  // The line is changed only by edits, which keep their originals.
  claim result.starts_with(edits.apply(text, @edits))

  var output = edits.apply(text, @edits)
  ending = if text.ends_with("\r\n") { "\r\n" } else { "\n" }
  for marks_table in @tables {
    if not output.ends_with("\n") { output += ending }
    for row in marks_table.lines() { output += "    {row}{ending}" }
  }

  output
}
