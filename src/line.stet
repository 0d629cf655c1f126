// Converts the figures of one line.
import ./edits { Edit }
import ./figures { Figure, Measure }
import ./limits { Reading }
import ./lumber { Names }
import ./problem { Problem }
import ./tape { Length, Rounding, Tape }
import ./tokens { Span, Token }

pub type Line {
  text: Str,
  tokens: [Token],
  tape: Tape,
  edits: List<Edit> = [],
  pub readonly problems: List<(Text, Problem)> = [],  // each with the figure that it's about
}

pub fn Line.new(text: Str, tokens: [Token], tape: Tape) -> Line { Line { text, tokens, tape } }

fn Line.warn(edit self, span: Span, problem: Problem) {
  @problems.push((@text[@tokens[span.first].start..@tokens[span.end - 1].end], problem))
}

data Rounded { measure: Measure, rounding: Rounding, tape: Tape }

fn round_alone(measure: Measure, rounding: Rounding, tape: Tape) -> Rounded {
  fine = tape.fine_enough_for(measure.length, rounding) else fail Problem.too_fine
  Rounded { measure, rounding, tape: fine }
}

fn tape_between(low: Length, high: Length, tape: Tape) -> Tape {
  tape.with_mark_between(low, high) else fail Problem.too_fine
}

// Chooses how to round each of a figure's lengths.
fn choose_rounding(figure: Figure, reading: Reading, tape: Tape) -> List<Rounded> {
  match (figure.shape, reading) {
    (:unreadable(problem), _) => fail problem
    (:lumber(_), _) => []

    // Both ends of "max 400-450 mm" are maximums. Any other range is rounded inward.
    (:range(low, high), :stated(rounding)) => {
      [round_alone(low, rounding, tape), round_alone(high, rounding, tape)]
    }
    (:range(low, high), _) => {
      fine = tape_between(low.length, high.length, tape)
      [round_alone(low, :up, fine), round_alone(high, :down, fine)]
    }
    (:lengths(measures), _) => {
      rounding = reading.rounding() else fail Problem.unclear_limit
      var rounded = List<Rounded>()
      for measure in measures { rounded.push(round_alone(measure, rounding, tape)) }
      rounded
    }
  }
}

fn Line.convert_figure(edit self, figure: Figure, reading: Reading, tape: Tape) {
  if figure.shape is :lumber(name) {
    (start, end) = (@tokens[figure.span.first].start, @tokens[figure.span.end - 1].end)
    @edits.push(Edit { start, end, converted: name })
  }

  chosen = choose_rounding(figure, reading, tape)
  for Rounded { measure, rounding, tape: fine } in chosen {
    token = @tokens[measure.at]
    converted = fine.show(fine.round(measure.length, rounding))
    @edits.push(Edit { start: token.start, end: token.end, converted, rounding })
  }

  if chosen.any(rounded => rounded.tape != @tape) { @warn(figure.span, :finer_fraction) }
}

// A minimum and a maximum side by side are a range too, so their marks mustn't cross.
fn tape_for(index: Int, found: [Figure], readings: [Reading], tape: Tape) -> Tape {
  :lengths([own]) = found[index].shape else return tape
  for neighbor in [index - 1, index + 1] {
    some(:lengths([other])) = found.get(neighbor)?.shape else continue
    (low, high) = match (readings[index].rounding(), readings[neighbor].rounding()) {
      (some(:up), some(:down)) => (own.length, other.length)
      (some(:down), some(:up)) => (other.length, own.length)
      else => continue
    }

    if low >= high { continue }
    fine = tape_between(low, high, tape)
    if fine != tape { return fine }
  }

  tape
}

// Returns a reading for each figure.
fn read_limits(tokens: [Token], found: [Figure]) -> List<Reading> {
  spans = found.filter(figure => not figure.is_lumber()).map(figure => figure.span)
  var remaining = limits.read(tokens, spans).reversed()
  found.map(figure => {
    if figure.is_lumber() { return Reading.plain }
    remaining.pop() else panic("each length has a reading")
  })
}

// Returns the line with its figures converted.
pub fn Line.convert(edit self, names: Names) -> Text {
  found = figures.find(@tokens, names)
  readings = read_limits(@tokens, found)
  for index, figure in found {
    @convert_figure(
      figure,
      readings[index],
      tape_for(index, found, readings, @tape),
    ) catch problem {
      @warn(figure.span, problem)
    }
  }

  edits.apply(@text, @edits)
}
