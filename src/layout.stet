// Rounds the parts of a chain together, so that they add up and their errors don't.
part proofs/layout

import ./tape { Length, Rounding, Tape, is_as_fine }

// `stock` is the real size of a part that's stock. A chain that has one is laid out by
// sharing.stet.
pub data Part { length: Length, rounding: Rounding = :nearest, stock: Length? = none }
  where stock is none or rounding is :nearest

pub fn Part.is_plain(self) -> Bool {
  claim result == (@rounding is not :up | :down)  // The claims below rely on this.

  @rounding is :nearest
}

// All in steps of the tape. Each part has a size, and a mark where it ends.
pub data Layout { sizes: List<Int>, marks: List<Int>, total: Int }

// Whether a converted length is on the right side of its limit, if it has one.
pub spec fn keeps_limit(converted: Int, length: Int, rounding: Rounding) -> Bool {
  match rounding {
    :up => converted >= length
    :down => converted <= length
    :nearest => true
  }
}

spec fn is_within_half_step(converted: Int, length: Int, step: Int) -> Bool {
  -step <= 2 * (converted - length) <= step
}

// Where the plan ends the part at `at`, if its parts add up to its total.
spec fn position(parts: [Part], at: Int) -> Int { parts[..at + 1].sum(part => part.length) }

// Where any plan ends that part, times the number of parts.
spec fn scaled_position(parts: [Part], whole: Int, at: Int) -> Int {
  parts.size * position(parts, at) + (at + 1) * (whole - parts.sum(part => part.length))
}

spec fn is_nearest_mark(mark: Int, parts: [Part], whole: Int, at: Int, step: Int) -> Bool {
  is_within_half_step(
    mark * step * parts.size,
    scaled_position(parts, whole, at),
    step * parts.size,
  )
}

// The mark at which the part at `at` starts, or the last mark if `at` is past the end.
spec fn start_of(marks: [Int], at: Int) -> Int {
  if 0 < at <= marks.size { marks[at - 1] } else { 0 }
}

spec fn size_of(marks: [Int], at: Int) -> Int { start_of(marks, at + 1) - start_of(marks, at) }

spec fn has_plain(parts: [Part]) -> Bool { parts.any(part => part.rounding is :nearest) }

// A step for each part that's a limit, which is more than rounding those can move anything.
spec fn leeway(parts: [Part], step: Int) -> Int {
  parts.sum(part => if part.rounding is :nearest { 0 } else { step })
}

spec fn is_within(converted: Int, length: Int, distance: Int) -> Bool {
  -distance < converted - length < distance
}

// Whether a chain surely fits a tape. Each maximum is a step or more, each plain part can spare
// what the limits take, and the total's limit is shared by every part unless one of them is plain.
spec fn has_room(parts: [Part], rounding: Rounding, step: Int) -> Bool {
  is_long_enough = every part in parts {
    match part.rounding {
      :up => true
      :down => part.length >= step
      :nearest => part.length >= leeway(parts, step) + 2 * step
    }
  }

  is_long_enough
    and (rounding is :nearest or has_plain(parts) or parts.all(part => part.rounding == rounding))
}

// Returns the plan's position at the end of each part, times the number of parts so that it's
// exact. Parts whose size was printed rounded don't come to `whole`, and get equal shares of the
// rest.
fn scaled_positions(parts: [Part], whole: Length) -> List<i128> {
  claim result.size == parts.size
  claim every at, scaled in result { scaled == scaled_position(parts, whole, at) }

  difference = whole - parts.sum(part => part.length)
  var positions = List<i128>(), running = 0
  for at, part in parts {
    running += part.length
    positions.push(i128(parts.size) * running + i128(at + 1) * difference)
  }

  positions
}

// Returns the mark at the end of each part. A plain part ends at the mark nearest its running
// position. A minimum or a maximum is rounded by itself, and the next plain part takes up the
// difference. The last plain part also does so for the limits after it, so that the total is right.
fn place_marks(parts: [Part], whole: Length, rounding: Rounding, tape: Tape) -> List<Int> {
  claim result.size == parts.size
  claim every at, part in parts {
    if not part.is_plain() {
      result[at] - (if at == 0 { 0 } else { result[at - 1] })
        == tape.round(part.length, part.rounding)
    }
  }

  claim every at, part in parts {
    if part.is_plain() and parts[at + 1..].any(later => later.is_plain()) {
      is_nearest_mark(result[at], parts, whole, at, tape.step())
    }
  }

  claim if parts.any(part => part.is_plain()) {
    result[parts.size - 1] == tape.round(whole, rounding)
  }

  last_plain = parts.find_last_where(part => part.is_plain())
  positions = scaled_positions(parts, whole)
  scaled_step = i128(tape.step()) * parts.size
  var marks = List<Int>(), mark = 0
  for at, part in parts {
    invariant if last_plain is some(last) and at > last {
      mark + parts[at..].sum(limit => tape.round(limit.length, limit.rounding))
        == tape.round(whole, rounding)
    }

    mark = if not part.is_plain() {
      mark + tape.round(part.length, part.rounding)
    } else if at == last_plain {
      tape.round(whole, rounding)
        - parts[at + 1..].sum(limit => tape.round(limit.length, limit.rounding))
    } else {
      Int((2 * positions[at] + scaled_step).floor_div(2 * scaled_step))
    }

    marks.push(mark)
  }

  marks
}

// `whole` is the plan's total, and `rounding` says whether that's a limit. Returns none if the tape
// is too coarse: a part would vanish, or the parts' limits would break the total's.
pub fn lay_out(parts: [Part], whole: Length, rounding: Rounding, tape: Tape) -> Layout? {
  require parts.size > 0
  spec step = tape.step()
  spec adds_up = whole == parts.sum(part => part.length)

  // The parts add up exactly to the total, and to each mark on the way.
  claim if result is some(layout) {
    layout.sizes.size == parts.size
      and layout.marks.size == parts.size
      and layout.sizes.sum() == layout.total
      and every at, mark in layout.marks { mark == layout.sizes[..at + 1].sum() }
  }

  // No limit is broken, and no part vanishes.
  claim if result is some(layout) {
    keeps_limit(layout.total * step, whole, rounding) and every at, part in parts {
      keeps_limit(layout.sizes[at] * step, part.length, part.rounding)
        and layout.sizes[at] >= (if part.length > 0 { 1 } else { 0 })
    }
  }

  // Errors don't pile up: with no limits, every mark is within half a step of the plan's position.
  spec has_no_limits = rounding is :nearest and parts.all(part => part.is_plain())
  claim if has_no_limits and result is some(layout) {
    every at, mark in layout.marks { is_nearest_mark(mark, parts, whole, at, step) }
  }

  // In a row, that's an exact fraction of the total, whatever size was printed.
  spec is_row = parts.all(part => part.length == parts[0].length)
  claim if is_row and has_no_limits and result is some(layout) {
    every at, mark in layout.marks {
      is_within_half_step(mark * step * parts.size, (at + 1) * whole, step * parts.size)
    }
  }

  // With limits, that holds for each plain part but the last, which makes the total right.
  claim if result is some(layout) {
    every at, part in parts {
      if part.is_plain() and parts[at + 1..].any(later => later.is_plain()) {
        is_nearest_mark(layout.marks[at], parts, whole, at, step)
      }
    }
  }

  claim if result is some(layout) and parts.any(part => part.is_plain()) {
    layout.total == tape.round(whole, rounding)
  }

  // A limit moves by less than a step. The limits together move a mark by less than a step each and
  // one more, and a plain part by less than a step each and two more.
  claim if result is some(layout) {
    every at, part in parts {
      if not part.is_plain() {
        is_within(layout.sizes[at] * step, part.length, step)
      } else if adds_up {
        is_within(layout.sizes[at] * step, part.length, leeway(parts, step) + 2 * step)
      }
    }
  }

  claim if adds_up and result is some(layout) {
    every at, mark in layout.marks {
      is_within(mark * step, position(parts, at), leeway(parts, step) + step)
    }
  }

  // An ordinary chain is never refused, and nor is one with limits that has room for them.
  claim if adds_up and has_room(parts, rounding, step) { result is not none }
  claim if adds_up and has_no_limits and parts.all(part => part.length > step) {
    result is not none
  }

  claim if is_row and has_no_limits and whole > parts.size * step { result is not none }

  // Any other is refused only if a part would vanish, or the parts' limits would break the total's.
  spec placed = place_marks(parts, whole, rounding, tape)
  spec has_lost_part = any at, part in parts { size_of(placed, at) < min(part.length, 1) }
  claim if result is none and not has_lost_part {
    not has_plain(parts) and not keeps_limit(placed[parts.size - 1] * step, whole, rounding)
  }

  marks = place_marks(parts, whole, rounding, tape)
  proof if adds_up { exact_positions(parts, whole, marks, step) }
  proof if is_row { row_positions(parts, whole) }
  prove if is_row and has_no_limits and whole > parts.size * step {
    every at in 0..parts.size { size_of(marks, at) >= 1 }
  } by {
    row_keeps_parts(marks, whole, step)
  }

  proof if adds_up { limits_move_little(parts, marks, step) }
  proof shared_limit_holds(parts, marks, step, rounding, parts.size)
  var sizes = List<Int>(), total = 0
  for at, mark in marks {
    size = mark - total
    if size < (if parts[at].length > 0 { 1 } else { 0 }) { return none }
    sizes.push(size)
    total = mark
  }

  // This can only happen if every part is a limit.
  if rounding is :up and total < tape.round(whole, :up) { return none }
  if rounding is :down and total > tape.round(whole, :down) { return none }
  Layout { sizes, marks, total }
}

// Lays a chain out on the shop's tape, or on a finer one if that's too coarse.
pub fn fit(parts: [Part], whole: Length, rounding: Rounding, shop_tape: Tape) -> (Tape, Layout)? {
  require parts.size > 0
  claim if result is some((tape, layout)) {
    is_as_fine(tape, shop_tape) and lay_out(parts, whole, rounding, tape) == layout
  }

  // No tape that would do is passed over.
  claim every other: Tape {
    if is_as_fine(other, shop_tape) and lay_out(parts, whole, rounding, other) returns some(_) {
      result is some((tape, _)) and tape.fraction <= other.fraction
    }
  }

  for tape in shop_tape.and_finer() {
    if lay_out(parts, whole, rounding, tape) is some(layout) { return (tape, layout) }
  }

  none
}

pub fn has_drifted(parts: [Part], whole: Length, marks: [Int], tape: Tape) -> Bool {
  require marks.size == parts.size

  // A mark that's more than a step from the plan's position is always noticed.
  claim result == any at in 0..parts.size {
    (marks[at] * tape.step() * parts.size - scaled_position(parts, whole, at)).abs()
      > tape.step() * parts.size
  }

  scaled_step = i128(tape.step()) * parts.size
  for at, scaled in scaled_positions(parts, whole) {
    if (marks[at] * scaled_step - scaled).abs() > scaled_step { return true }
  }

  false
}
