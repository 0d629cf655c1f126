// Lays out a chain that has stock. The stock keeps its real size, and other parts share the
// difference from the plan's total.
part proofs/sharing

import ./layout { Layout, Part, keeps_limit }
import ./tape { Length, Rounding, Tape, inch, is_as_fine }

// A share of more than this changes the spacing.
const largest_quiet_share = inch / 8

// A part's or a total's length before the sharing.
fn base_length(part: Part, tape: Tape) -> Int {
  if part.stock is some(real) { return real }
  if part.is_plain() { part.length } else { tape.round(part.length, part.rounding) * tape.step() }
}

fn is_sharer(part: Part, kind: Rounding) -> Bool { part.stock is none and part.rounding == kind }

// Each of the `count` parts of one kind gets an equal share of the difference.
data Sharing { difference: Int, kind: Rounding, count: Size }

fn Sharing.new(parts: [Part], whole: Length, rounding: Rounding, tape: Tape) -> Sharing {
  claim result.difference == difference_of(parts, whole, rounding, tape)
  claim result.kind == sharing_kind(parts, result.difference)
  claim result.count == sharers(parts, result.kind)

  total = base_length(Part { length: whole, rounding }, tape)
  difference = total - parts.sum(part => base_length(part, tape))
  kind: Rounding = if parts.any(part => is_sharer(part, :nearest)) {
    :nearest
  } else if difference > 0 {
    :up
  } else {
    :down
  }

  Sharing { difference, kind, count: parts.count(part => is_sharer(part, kind)) }
}

// Lengths are multiplied by this, so that a share is exact even if it's no whole nanometre.
fn Sharing.scale(self) -> i128 { max(@count, 1) }

fn Sharing.scaled_length(self, part: Part, tape: Tape) -> i128 {
  @scale() * base_length(part, tape) + (if is_sharer(part, @kind) { @difference } else { 0 })
}

// Puts each running position on its nearest mark. A tie goes up.
fn round_positions(lengths: [i128], step: i128) -> Layout {
  require step > 0
  claim result.sizes.size == lengths.size and result.marks.size == lengths.size
  claim result.total == result.sizes.sum() and is_nearest(result.total, lengths.sum(), step)
  claim every at, mark in result.marks { mark == result.sizes[..at + 1].sum() }
  claim every at, mark in result.marks { is_nearest(mark, lengths[..at + 1].sum(), step) }
  claim every at, size in result.sizes { -step < size * step - lengths[at] < step }

  var sizes = List<Int>(), marks = List<Int>(), total = 0, position: i128 = 0
  for length in lengths {
    position += length
    mark = Int((2 * position + step).floor_div(2 * step))
    sizes.push(mark - total)
    marks.push(mark)
    total = mark
  }

  Layout { sizes, marks, total }
}

// `whole` is the plan's total, and `rounding` says whether that's a limit. Returns none if a stock
// size isn't on the tape, a part would vanish, or the total's limit would break.
fn lay_out(parts: [Part], whole: Length, rounding: Rounding, tape: Tape) -> Layout? {
  spec step = tape.step()
  spec difference = difference_of(parts, whole, rounding, tape)
  spec kind = sharing_kind(parts, difference)
  spec scale = max(sharers(parts, kind), 1)

  // The parts add up exactly to the total, and to each mark on the way.
  claim if result is some(laid) {
    laid.sizes.size == parts.size
      and laid.marks.size == parts.size
      and laid.sizes.sum() == laid.total
      and every at, mark in laid.marks { mark == laid.sizes[..at + 1].sum() }
  }

  // Stock is exactly its real size, no limit is broken, and no part vanishes.
  claim if result is some(laid) {
    keeps_limit(laid.total * step, whole, rounding) and every at, part in parts {
      is_respected(part, laid.sizes[at] * step)
        and laid.sizes[at] >= (if part.length > 0 { 1 } else { 0 })
    }
  }

  // Parts that are the same in the plan differ by one step at most.
  claim if result is some(laid) {
    every at in 0..parts.size {
      every other in 0..parts.size {
        if parts[at] == parts[other] { laid.sizes[at] - laid.sizes[other] <= 1 }
      }
    }
  }

  // Errors don't pile up: each mark is the nearest to its position after the sharing.
  claim if result is some(laid) {
    every at, mark in laid.marks {
      is_nearest(mark, shared_length(parts[..at + 1], difference, kind, scale, tape), scale * step)
    }
  }

  // If any part can share, the total is what it would be alone.
  claim if result is some(laid) and sharers(parts, kind) > 0 {
    laid.total == tape.round(whole, rounding)
  }

  // A chain is refused only for stock that's off the tape, a part that's left with under a step,
  // or a total's limit that breaks because no part can share.
  claim if result is none {
    (any part in parts { part.stock is some(real) and real % step != 0 })
      or (any part in parts {
        scale * before_sharing(part, tape) + share_of(part, difference, kind) < scale * step
      })
      or (sharers(parts, kind) == 0 and not keeps_limit(0, difference, rounding))
  }

  if parts.any(part => part.stock is some(real) and real % tape.step() != 0) { return none }
  sharing = Sharing(parts, whole, rounding, tape)
  lengths = parts.map(part => sharing.scaled_length(part, tape))
  laid_out = round_positions(lengths, sharing.scale() * tape.step())
  prove every end in 0..=parts.size {
    lengths[..end].sum() == shared_length(parts[..end], difference, kind, scale, tape)
  } by {
    shares_add_up(parts, lengths, difference, kind, scale, tape, end)
  }

  prove every at, part in parts { is_respected(part, laid_out.sizes[at] * step) } by {
    part_is_respected(part, laid_out.sizes[at], share_of(part, difference, kind), scale, tape)
  }

  spec ending =
    limited(whole, rounding, tape) - (if sharers(parts, kind) > 0 { 0 } else { difference })
  prove lengths.sum() == scale * ending by {
    shares_add_up(parts, lengths, difference, kind, scale, tape, parts.size)
  }

  proof total_is_nearest(laid_out.total, ending, scale, whole, rounding, tape)
  if any at, part in parts { laid_out.sizes[at] < min(part.length, 1) } { return none }
  if rounding is :up and laid_out.total < tape.round(whole, :up) { return none }
  if rounding is :down and laid_out.total > tape.round(whole, :down) { return none }
  laid_out
}

pub data Fitted {
  tape: Tape,
  layout: Layout,
  changes_spacing: Bool,
  excess: Int,  // how many steps the total is over what it would be alone
}

// Lays a chain out on the shop's tape, or on a finer one if that's too coarse.
pub fn fit(parts: [Part], whole: Length, rounding: Rounding, shop_tape: Tape) -> Fitted? {
  claim if result is some(fitted) {
    is_as_fine(fitted.tape, shop_tape)
      and lay_out(parts, whole, rounding, fitted.tape) == fitted.layout
  }

  // No tape that would do is passed over.
  claim every other: Tape {
    if is_as_fine(other, shop_tape) and lay_out(parts, whole, rounding, other) returns some(_) {
      result is some(fitted) and fitted.tape.fraction <= other.fraction
    }
  }

  // A total that misses, and a share of over 1/8", are always noticed.
  claim if result is some(fitted) {
    difference = difference_of(parts, whole, rounding, fitted.tape)
    count = sharers(parts, sharing_kind(parts, difference))
    fitted.layout.total == fitted.tape.round(whole, rounding) + fitted.excess
      and fitted.changes_spacing == (0 < count * inch < 8 * difference.abs())
  }

  for tape in shop_tape.and_finer() {
    laid_out = lay_out(parts, whole, rounding, tape) else continue
    Sharing { difference, count, .. } = Sharing(parts, whole, rounding, tape)
    return Fitted {
      tape,
      layout: laid_out,
      changes_spacing: count > 0 and difference.abs() > count * largest_quiet_share,
      excess: laid_out.total - tape.round(whole, rounding),
    }
  }

  none
}
