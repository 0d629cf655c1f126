// The terms of the claims about stock, and why they hold. Rounding moves a part by less than a
// step, so one that starts on a mark can't end up on the wrong side of it.
part of sharing

// Whether `mark` is the nearest one to a position. A tie goes up.
spec fn is_nearest(mark: Int, position: Int, step: Int) -> Bool {
  -step < 2 * (mark * step - position) <= step
}

spec fn is_respected(part: Part, converted: Int) -> Bool {
  keeps_limit(converted, part.length, part.rounding)
    and (if part.stock is some(real) { converted == real } else { true })
}

// A limit is rounded before the sharing, and any other length is the plan's.
spec fn limited(length: Length, rounding: Rounding, tape: Tape) -> Int {
  if rounding is :nearest { length } else { tape.round(length, rounding) * tape.step() }
}

spec fn before_sharing(part: Part, tape: Tape) -> Int {
  if part.stock is some(real) { real } else { limited(part.length, part.rounding, tape) }
}

spec fn difference_of(parts: [Part], whole: Length, rounding: Rounding, tape: Tape) -> Int {
  limited(whole, rounding, tape) - parts.sum(part => before_sharing(part, tape))
}

// How many of the parts that aren't stock are plain, or minimums, or maximums.
spec fn sharers(parts: [Part], kind: Rounding) -> Int {
  parts.count(part => part.stock is none and part.rounding == kind)
}

spec fn sharing_kind(parts: [Part], difference: Int) -> Rounding {
  if sharers(parts, :nearest) > 0 { :nearest } else if difference > 0 { :up } else { :down }
}

// The length of some parts after the sharing, times `scale`, which is the number of shares.
spec fn shared_length(
  parts: [Part],
  difference: Int,
  kind: Rounding,
  scale: Int,
  tape: Tape,
) -> Int {
  scale * parts.sum(part => before_sharing(part, tape)) + sharers(parts, kind) * difference
}

spec fn share_of(part: Part, difference: Int, kind: Rounding) -> Int {
  if part.stock is none and part.rounding == kind { difference } else { 0 }
}

proof fn shares_add_up(
  parts: [Part],
  lengths: [i128],
  difference: Int,
  kind: Rounding,
  scale: Int,
  tape: Tape,
  end: Int,
) {
  require lengths.size == parts.size, 0 <= end <= parts.size
  require every at, part in parts {
    lengths[at] == scale * before_sharing(part, tape) + share_of(part, difference, kind)
  }

  claim lengths[..end].sum() == shared_length(parts[..end], difference, kind, scale, tape)
  decreases end

  if end > 0 {
    shares_add_up(parts, lengths, difference, kind, scale, tape, end - 1)
  }
}

proof fn part_is_respected(part: Part, size: Int, share: Int, scale: Int, tape: Tape) {
  require scale > 0, keeps_limit(share, 0, part.rounding)
  require if part.stock is some(real) { share == 0 and real % tape.step() == 0 }
  require (size * (scale * tape.step()) - (scale * before_sharing(part, tape) + share)).abs()
    < scale * tape.step()
  claim is_respected(part, size * tape.step())
}

// `ending` is where the last part ends after the sharing.
proof fn total_is_nearest(
  total: Int,
  ending: Int,
  scale: Int,
  whole: Length,
  rounding: Rounding,
  tape: Tape,
) {
  require scale > 0, is_nearest(total, scale * ending, scale * tape.step())
  claim if ending >= limited(whole, rounding, tape) { total >= tape.round(whole, rounding) }
  claim if ending <= limited(whole, rounding, tape) { total <= tape.round(whole, rounding) }
}
