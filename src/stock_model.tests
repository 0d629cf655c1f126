// Compares chains that have stock with a slow model, which shares no code with sharing.stet.
import ./helpers { problems_in }
import ./plan { Shop }
import ./problem { Problem }
import ./read_back { mark_for, per_inch, per_tenth, read_chain, read_inches, steps_from }
import ./stock
import ./tape { Tape }
import ./wordings { LengthWording, Notation }

// Parts to build chains from. `real` is in 64ths of an inch, and is 0 for what the yard hasn't got.
table Member   | tenths: Int | real: Int {
  board        | 1400        | 352
  drawn_wide   | 1450        | 352
  drawn_narrow | 1350        | 352
  exact        | 889         | 224
  planed       | 380         | 95
  hairline     | 12          | 0
  gap          | 50          | 0
  half_inch    | 127         | 0
  opening      | 990         | 0
}

data Drawn { member: Member, wording: LengthWording }

fn Drawn.is_stock(self) -> Bool { @member.real > 0 and @wording.side == 0 }

fn size_before_sharing(tenths: Int, side: Int, step: Int) -> Int {
  if side == 0 { tenths * per_tenth } else { mark_for(tenths, side, step) }
}

data Modeled { step: Int, sizes: List<Int>, sharers: List<Drawn>, difference: Int }

// A slow model of a chain with stock on one tape. `side` is the total's.
fn model_stock(parts: [Drawn], side: Int, step: Int) -> Modeled? {
  whole = parts.sum(part => part.member.tenths)
  before = parts.map(part => {
    if part.is_stock() { return part.member.real * per_inch / 64 }
    size_before_sharing(part.member.tenths, part.wording.side, step)
  })

  difference = size_before_sharing(whole, side, step) - before.sum()
  var sharers = parts.filter(part => part.wording.side == 0 and not part.is_stock())
  if sharers.is_empty() {
    sharers = parts.filter(part => part.wording.side * difference > 0)
  }

  count = max(sharers.size, 1)
  var sizes = List<Int>()
  for at, part in parts {
    shares = parts[..at + 1].count(earlier => sharers.has(earlier))
    position = before[..at + 1].sum() * count + shares * difference

    // Step along the tape until the next mark is further away.
    var mark = sizes.sum()
    while ((mark + step) * count - position).abs() <= (mark * count - position).abs() {
      mark += step
    }

    if mark == sizes.sum() or (part.is_stock() and before[at] % step != 0) { return none }
    sizes.push(mark - sizes.sum())
  }

  if (sizes.sum() - whole * per_tenth) * side < 0 { return none }
  Modeled { step, sizes, sharers, difference }
}

fn yard() -> stock.Stock {
  stocked = Member.all.filter(member => member.real > 0)
  stock.parse_table(
    stocked.map(member => "{Notation.mm.digits(member.tenths)} = {member.real}/64").join("\n")
  )
}

test "a chain with stock is laid out as a slow model says" (
  first: Drawn,
  second: Drawn,
  rest: List<Drawn>,
  notation: Notation,
  tape: Tape,
) {
  total = each(LengthWording.plain, :at_least, :or_less)
  parts = [first, second] + rest.first_items(each(1, rest.size))
  whole = parts.sum(part => part.member.tenths)
  terms = parts.map(
    part => part.wording.before + notation.written(part.member.tenths) + part.wording.after
  )
  text = "{terms.join(" + ")} = {total.before}{notation.written(whole)}{total.after}"
  result = plan.convert(text, Shop { tape, stock: yard() })
  if not parts.any(part => part.is_stock()) {
    expect result == plan.convert(text, Shop { tape })
    return
  }

  // A limit word that opens a chain is its total's too, unless that has its own.
  side = if total.side == 0 and first.wording is :at_least | :max {
    first.wording.side
  } else {
    total.side
  }

  model = steps_from(tape).filter_map(step => model_stock(parts, side, step)).first() else {
    expect result.text == text and problems_in(result) == [:stock_misfit]
    return
  }

  expect read_chain(result.text, parts.size).0 == model.sizes
  expect result.text.count(", stock]") == 2 * parts.count(part => part.is_stock())

  var warnings = problems_in(result), expected = List<Problem>()
  excess = model.sizes.sum() - mark_for(whole, side, model.step)
  if excess < 0 {
    expect warnings.pop() is some(:total_short(amount)) and read_inches(amount) == -excess
  }

  if excess > 0 {
    expect warnings.pop() is some(:total_long(amount)) and read_inches(amount) == excess
  }

  if model.step != per_inch / tape.fraction { expected.push(:finer_fraction) }
  if 0 < model.sharers.size * per_inch < 8 * model.difference.abs() {
    expected.push(:stock_spacing)
  }

  expect warnings == expected
}
