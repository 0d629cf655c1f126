// Rounds a chain's parts, and writes the table of marks to make from its first end.
import unicode
import ./chains { Chain }
import ./division
import ./edits { Edit, Note, beside, note_for }
import ./layout { Layout, Part }
import ./parts { Parts }
import ./problem { Problem }
import ./sharing
import ./tape { Length, Rounding, Tape, millimetre }
import ./tokens { Span, Token }

pub data Marked { edits: List<Edit>, total: Edit?, table: Text, problems: List<Problem> }

fn in_millimetres(length: Int) -> Text {
  decimals = (length % millimetre).zero_pad(6)
  "{"{length / millimetre}.{decimals}".without_trailing_zeros()} mm"
}

fn note_of(part: Part) -> Note {
  if part.stock is none { note_for(part.rounding) } else { :stock }
}

fn write_table(chain: Chain, expanded: Parts, laid_out: Layout, tape: Tape) -> Text {
  var rows: List<List<Text>> = [["part", "size", "mark from start"]], position = 0
  for at, part in expanded.parts {
    position = if chain.has_rounded_size() {
      division.shown_position(at + 1, expanded.parts.size, chain.whole)
    } else {
      position + part.length
    }

    rows.push([
      "{at + 1} {expanded.names[at]}".trim_end(),
      beside(tape.show(laid_out.sizes[at]), in_millimetres(part.length), note_of(part)),
      beside(tape.show(laid_out.marks[at]), in_millimetres(position), :plain),
    ])
  }

  rows.push([
    "total",
    beside(tape.show(laid_out.total), in_millimetres(position), note_for(expanded.rounding)),
  ])
  unicode.format_table(rows, [])
}

// Each term becomes the sum of its parts, so that the line adds up as the table does.
fn edit_terms(
  tokens: [Token],
  chain: Chain,
  parts: [Part],
  sizes: [Int],
  tape: Tape,
) -> List<Edit> {
  var changes = List<Edit>(), first = 0
  for term in chain.terms {
    end = first + term.count * term.pieces.size
    is_uniform = parts[first..end].all(part => note_of(part) == note_of(parts[first]))
    note: Note = if is_uniform { note_of(parts[first]) } else { :plain }
    changes.push(Edit(tokens, term.span, tape.show(sizes[first..end].sum()), note))
    first = end
  }

  changes
}

data Placed { tape: Tape, laid_out: Layout, warning: Problem? }

fn place_as_drawn(parts: [Part], whole: Length, rounding: Rounding, shop_tape: Tape) -> Placed {
  (tape, laid_out) = layout.fit(parts, whole, rounding, shop_tape) else fail Problem.too_fine
  has_drifted = layout.has_drifted(parts, whole, laid_out.marks, tape)
  Placed { tape, laid_out, warning: if has_drifted { :drift } else { none } }
}

fn place_with_stock(parts: [Part], whole: Length, rounding: Rounding, shop_tape: Tape) -> Placed {
  fitted = sharing.fit(parts, whole, rounding, shop_tape) else fail Problem.stock_misfit

  // A total misses only if no part has a share, so there's one warning at most.
  warning: Problem? = if fitted.excess < 0 {
    :total_short(fitted.tape.show(-fitted.excess))
  } else if fitted.excess > 0 {
    :total_long(fitted.tape.show(fitted.excess))
  } else if fitted.changes_spacing {
    :stock_spacing
  } else {
    none
  }

  Placed { tape: fitted.tape, laid_out: fitted.layout, warning }
}

pub fn mark_out(tokens: [Token], chain: Chain, expanded: Parts, shop_tape: Tape) -> Marked {
  require chain.has_rounded_size() or chain.whole == expanded.parts.sum(part => part.length)

  rounding = expanded.rounding
  Placed { tape, laid_out, warning } = if expanded.parts.any(part => part.stock is not none) {
    place_with_stock(expanded.parts, chain.whole, rounding, shop_tape)
  } else if chain.has_rounded_size() {
    parts = expanded.parts.map(part => division.strictest(part, expanded.parts.size, chain.whole))
    place_as_drawn(parts, chain.whole, rounding, shop_tape)
  } else {
    place_as_drawn(expanded.parts, chain.whole, rounding, shop_tape)
  }

  var problems = List<Problem>()
  if tape != shop_tape { problems.push(:finer_fraction) }
  if warning is some(problem) { problems.push(problem) }
  Marked {
    edits: edit_terms(tokens, chain, expanded.parts, laid_out.sizes, tape),
    total: chain.stated_total.map(
      total => Edit(tokens, Span.at(total.at), tape.show(laid_out.total), note_for(rounding))
    ),
    table: write_table(chain, expanded, laid_out, tape),
    problems,
  }
}
