// Why a chain's limits can't move its marks far. The error is small at each plain part's mark and
// at the chain's end, and each limit between there and another mark adds less than a step to it.
part of layout

spec fn error_at(parts: [Part], marks: [Int], step: Int, at: Int) -> Int {
  start_of(marks, at) * step - parts[..at].sum(part => part.length)
}

// What these proofs need of `place_marks`.
spec fn is_placed(parts: [Part], marks: [Int], step: Int) -> Bool {
  step > 0
    and marks.size == parts.size
    and (not has_plain(parts) or is_within(error_at(parts, marks, step, parts.size), 0, step))
    and every at, part in parts {
      if part.rounding is :nearest {
        not has_plain(parts[at + 1..]) or is_within(error_at(parts, marks, step, at + 1), 0, step)
      } else {
        is_within(size_of(marks, at) * step, part.length, step)
      }
    }
}

proof fn error_from_start(parts: [Part], marks: [Int], step: Int, at: Int) {
  require is_placed(parts, marks, step), 0 <= at <= parts.size
  require has_plain(parts[at..]) or not has_plain(parts)
  claim is_within(error_at(parts, marks, step, at), 0, leeway(parts[..at], step) + step)
  decreases at

  if at > 0 { error_from_start(parts, marks, step, at - 1) }
}

proof fn error_from_end(parts: [Part], marks: [Int], step: Int, at: Int) {
  require is_placed(parts, marks, step), 0 <= at <= parts.size
  require has_plain(parts) and not has_plain(parts[at..])
  claim is_within(error_at(parts, marks, step, at), 0, leeway(parts[at..], step) + step)
  decreases parts.size - at

  if at < parts.size { error_from_end(parts, marks, step, at + 1) }
}

proof fn part_moves_little(parts: [Part], marks: [Int], step: Int, at: Int) {
  require is_placed(parts, marks, step), 0 <= at < parts.size
  claim is_within(marks[at] * step, position(parts, at), leeway(parts, step) + step)
  claim is_within(size_of(marks, at) * step, parts[at].length, leeway(parts, step) + 2 * step)

  prove 0 <= leeway(parts[at + 1..], step)

  // From the last plain part on, marks are measured back from the total.
  if has_plain(parts[at + 1..]) or not has_plain(parts) {
    error_from_start(parts, marks, step, at + 1)
  } else {
    error_from_end(parts, marks, step, at + 1)
  }

  if parts[at].rounding is :nearest { error_from_start(parts, marks, step, at) }
}

proof fn limits_move_little(parts: [Part], marks: [Int], step: Int) {
  require is_placed(parts, marks, step)
  claim every at in 0..parts.size {
    is_within(marks[at] * step, position(parts, at), leeway(parts, step) + step)
      and is_within(size_of(marks, at) * step, parts[at].length, leeway(parts, step) + 2 * step)
  } by {
    part_moves_little(parts, marks, step, at)
  }
}

// If every part is on one side of the plan's, so is every mark.
proof fn shared_limit_holds(parts: [Part], marks: [Int], step: Int, rounding: Rounding, end: Int) {
  require marks.size == parts.size, 0 <= end <= parts.size
  claim if every at, part in parts {
    keeps_limit(size_of(marks, at) * step, part.length, rounding)
  } {
    keeps_limit(error_at(parts, marks, step, end), 0, rounding)
  }

  decreases end

  if end > 0 { shared_limit_holds(parts, marks, step, rounding, end - 1) }
}

proof fn exact_positions(parts: [Part], whole: Int, marks: [Int], step: Int) {
  require marks.size == parts.size, whole == parts.sum(part => part.length)
  claim every at, mark in marks {
    is_nearest_mark(mark, parts, whole, at, step)
      == is_within_half_step(mark * step, position(parts, at), step)
  }
}

proof fn row_length(parts: [Part], length: Int, end: Int) {
  require parts.all(part => part.length == length), 0 <= end <= parts.size
  claim parts[..end].sum(part => part.length) == end * length
  decreases end

  if end > 0 { row_length(parts, length, end - 1) }
}

// A row's printed size cancels out of its positions.
proof fn row_positions(parts: [Part], whole: Int) {
  require parts.size > 0, parts.all(part => part.length == parts[0].length)
  claim every at in 0..parts.size { scaled_position(parts, whole, at) == (at + 1) * whole } by {
    row_length(parts, parts[0].length, at + 1)
    row_length(parts, parts[0].length, parts.size)
  }
}

// Positions that are over a step apart can't have the same nearest mark.
proof fn row_keeps_parts(marks: [Int], whole: Int, step: Int) {
  require step > 0, whole > marks.size * step
  require every at, mark in marks {
    is_within_half_step(mark * step * marks.size, (at + 1) * whole, step * marks.size)
  }

  claim every at in 0..marks.size { size_of(marks, at) >= 1 }
}
