// Lays out a chain that has stock. The stock keeps its real size, and other parts share the
// difference from the plan's total.
import ./layout { Layout, Part }
import ./tape { Length, Rounding, Tape, inch }

// A share of more than this changes the spacing.
const largest_quiet_share = inch / 8

// A part's or a total's length before the sharing.
fn base_length(part: Part, tape: Tape) -> Int {
  if part.stock is some(real) { return real }
  if part.is_plain() { part.length } else { tape.round(part.length, part.rounding) * tape.step() }
}

fn is_sharer(part: Part, kind: Rounding) -> Bool { part.stock is none and part.rounding == kind }

// Each of the `count` parts of one kind gets an equal share of the difference.
data Sharing { difference: Int, kind: Rounding, count: Size }

fn Sharing.new(parts: [Part], whole: Length, rounding: Rounding, tape: Tape) -> Sharing {
  total = base_length(Part { length: whole, rounding }, tape)
  difference = total - parts.sum(part => base_length(part, tape))
  kind: Rounding = if parts.any(part => is_sharer(part, :nearest)) {
    :nearest
  } else if difference > 0 {
    :up
  } else {
    :down
  }

  Sharing { difference, kind, count: parts.count(part => is_sharer(part, kind)) }
}

// Lengths are multiplied by this, so that a share is exact even if it's no whole nanometre.
fn Sharing.scale(self) -> i128 { max(@count, 1) }

fn Sharing.scaled_length(self, part: Part, tape: Tape) -> i128 {
  @scale() * base_length(part, tape) + (if is_sharer(part, @kind) { @difference } else { 0 })
}

// Puts each running position on its nearest mark. A tie goes up.
fn round_positions(lengths: [i128], step: i128) -> Layout {
  var sizes = List<Int>(), marks = List<Int>(), total = 0, position: i128 = 0
  for length in lengths {
    position += length
    mark = Int((2 * position + step).floor_div(2 * step))
    sizes.push(mark - total)
    marks.push(mark)
    total = mark
  }

  Layout { sizes, marks, total }
}

// `whole` is the plan's total, and `rounding` says whether that's a limit. Returns none if a stock
// size isn't on the tape, a part would vanish, or the total's limit would break.
fn lay_out(parts: [Part], whole: Length, rounding: Rounding, tape: Tape) -> Layout? {
  if parts.any(part => part.stock is some(real) and real % tape.step() != 0) { return none }
  sharing = Sharing(parts, whole, rounding, tape)
  lengths = parts.map(part => sharing.scaled_length(part, tape))
  laid_out = round_positions(lengths, sharing.scale() * tape.step())
  if any at, part in parts { laid_out.sizes[at] < min(part.length, 1) } { return none }
  if rounding is :up and laid_out.total < tape.round(whole, :up) { return none }
  if rounding is :down and laid_out.total > tape.round(whole, :down) { return none }
  laid_out
}

pub data Fitted {
  tape: Tape,
  layout: Layout,
  changes_spacing: Bool,
  excess: Int,  // how many steps the total is over what it would be alone
}

// Lays a chain out on the shop's tape, or on a finer one if that's too coarse.
pub fn fit(parts: [Part], whole: Length, rounding: Rounding, shop_tape: Tape) -> Fitted? {
  for tape in shop_tape.and_finer() {
    laid_out = lay_out(parts, whole, rounding, tape) else continue
    Sharing { difference, count, .. } = Sharing(parts, whole, rounding, tape)
    return Fitted {
      tape,
      layout: laid_out,
      changes_spacing: count > 0 and difference.abs() > count * largest_quiet_share,
      excess: laid_out.total - tape.round(whole, rounding),
    }
  }

  none
}
