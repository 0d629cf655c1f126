// Compares rows that have a rounded size with a slow model, which shares no code with
// division.stet.
import ./helpers { converted, refusal }
import ./plan { Shop }
import ./read_back { figures_in, mark_for, per_inch, per_tenth, read_table }
import ./tape { Tape }
import ./wordings { Count, Notation, Tenths, TotalWording }

type Decimals = Int where 0 <= it <= 4

// A row that's drawn by dividing its total. Each part is over two inches, so that no tape is too
// coarse for it.
data Divided { more: Count, share: Tenths, rest: Count, notation: Notation, decimals: Decimals }

fn Divided.count(self) -> Int { @more + 1 }

fn Divided.total(self) -> Int { @count() * (@share + 520) + @rest % @count() }

// What the size's last digit stands for, in tenths.
fn Divided.last_digit(self) -> Int { 10.pow(max(@notation.places - @decimals, 0)) }

// The sizes that can be printed on each side of the exact one.
fn Divided.sizes(self) -> List<Int> {
  below = @total() / @count() / @last_digit()
  [below, below + 1].map(digits => digits * @last_digit())
}

fn Divided.is_accepted(self, size: Int) -> Bool {
  error = (@count() * size - @total()).abs()
  error <= 5 * @count() and @sizes().all(other => (@count() * other - @total()).abs() >= error)
}

fn Divided.written(self, size: Int, stated: TotalWording, limit: Str = "") -> Text {
  scale = 10.pow(@notation.places)
  decimals = (size % scale).zero_pad(@notation.places)
  tail = if @decimals == 0 { "" } else { @notation.point + decimals.first_bytes(@decimals) }
  stated.written(
    "{@count()} risers @ {size / scale}{tail}{@notation.unit}{limit}",
    Notation.mm.written(@total()),
  )
}

test "a divided total is accepted and marked out as a slow model says" (
  row: Divided,
  stated: TotalWording,
  tape: Tape,
) {
  if not stated.is_named { return }
  (count, size, step) = (row.count(), each(row.sizes()), per_inch / tape.fraction)
  text = row.written(size, stated)
  if not row.is_accepted(size) {
    expect refusal(text, Shop { tape }) == :wrong_total
    return
  }

  output = converted(text, Shop { tape })
  (sizes, lines) = (read_table(output), output.lines())
  expect sizes.size == count and figures_in(lines[0]) == [sizes.sum(), sizes.sum()]
  for done in 1..=count {
    error = sizes[..done].sum() * count - done * row.total() * per_tenth
    expect -step * count < 2 * error <= step * count
    position = mark_for(done * row.total(), 0, count * per_tenth) / (count * per_tenth)
    expect lines[done + 1].contains("[{Notation.mm.written(size)}]  ")
    expect lines[done + 1].ends_with("[{Notation.mm.written(position)}]")
  }
}

test "a divided total's parts get the nearest mark that keeps both sizes' limit" (
  row: Divided,
  stated: TotalWording,
) {
  size = each(row.sizes())
  if not (stated.is_named and row.is_accepted(size)) { return }
  (word, side) = each((" min", 1), (" max", -1))
  (count, step) = (row.count(), per_inch / 16)
  var mark = mark_for(size, side, step)
  while (mark * count - row.total() * per_tenth) * side < 0 { mark += side * step }
  output = plan.convert(row.written(size, stated, word), Shop {}).text
  expect read_table(output) == List.filled(count, mark)
}
