import server/scenarios { run_command, write_file }
import ./main { with_tool }
import ./tape { millimetre }

fn part(millimetres: u16, rounding: Rounding = :nearest) -> Part {
  Part { length: Int(millimetres) * millimetre, rounding }
}

// It's really 5 1/2", which is 139.7 mm or 88 sixteenths.
fn board(millimetres: u16) -> Part { Part { ..part(millimetres), stock: 11 * inch / 2 } }

fn try_fit(parts: [Part], rounding: Rounding = :nearest, tape: Tape = Tape {}) -> Fitted? {
  fit(parts, parts.sum(each_part => each_part.length), rounding, tape)
}

fn fitted(parts: [Part], rounding: Rounding = :nearest, tape: Tape = Tape {}) -> Fitted {
  try_fit(parts, rounding, tape) else panic("the stock fits")
}

fn sizes(parts: [Part], rounding: Rounding = :nearest) -> List<Int> {
  fitted(parts, rounding).layout.sizes
}

test "the plain parts get equal shares, whatever their lengths" {
  // Each gains 4.625 mm, which is half of what the boards lose, less what the limit takes.
  expect sizes([board(145), part(5), board(145), part(100), part(5, :up)]) == [88, 6, 88, 66, 4]
}

test "with no plain part, minimums grow or maximums shrink" {
  expect sizes([board(145), part(5, :up), part(100, :down)]) == [88, 7, 62]
  expect sizes([board(135), part(5, :up), part(100, :down)]) == [88, 4, 59]
}

test "a total's limit is rounded before the sharing" {
  parts = [part(5), board(140), part(5)]
  expect sizes(parts) == [3, 88, 3]
  expect sizes(parts, :up) == [4, 88, 3]  // The first mark is halfway, at 3.5.
}

test "the total misses only if no part can share" {
  expect fitted([board(145), board(145)]).excess == -7
  expect fitted([board(145), part(100, :down)]).excess == -4
  expect fitted([board(135), part(5, :up)]).excess == 4
  expect fitted([board(145), part(5, :up)]).excess == 0
  expect fitted([board(140), board(140)]).excess == 0
}

test "a share of over an eighth of an inch changes the spacing" {
  (sign, beyond) = (each(1, -1), each(0, 1))
  stock = Part { ..board(140), length: 11 * inch / 2 + sign * (inch / 4 + beyond) }
  expect fitted([part(50), stock, part(50)]).changes_spacing == (beyond > 0)
  expect not fitted([stock, stock]).changes_spacing
}

test "a finer tape is used for a stock size, a part or a total's limit" {
  expect fitted([board(140), part(100)], tape: Tape { fraction: 1 }).tape.fraction == 2
  expect fitted([board(139), part(2), board(139)]).tape.fraction == 32
  expect fitted([board(140), part(5, :up)], :down).tape.fraction == 64
}

test "stock that no tape has room for is refused" {
  expect try_fit([board(135), part(5), board(135)]) is none
  expect try_fit([board(135), board(135)], :down) is none
  expect try_fit([board(145), board(145)], :up) is none
}

test "a part of no length can stay at nothing, but can't go below it" {
  expect sizes([board(140), part(0)]) == [88, 0]
  expect try_fit([part(0), board(135)]) is none
}

test "boards keep the yard's size, and the gaps take the difference" with scenarios {
  with_tool(() => {
    write_file("stock.txt", "# The yard's decking\n\n140 = 5 1/2\n")
    input = "Deck: 4 x (140 + 5) + 140 = 720 mm\n"
    result = run_command("--stock stock.txt", input: input)
    expect result.exit_code == 0
    expect result.stderr == ""
    expect result.stdout == """
      Deck: 1' 10 7/8" [4 x (140 + 5)] + 5 1/2" [140, stock] = 2' 4 3/8" [720 mm]
          part   size                    mark from start
          1      5 1/2" [140 mm, stock]  5 1/2" [140 mm]
          2      3/16" [5 mm]            5 11/16" [145 mm]
          3      5 1/2" [140 mm, stock]  11 3/16" [285 mm]
          4      1/4" [5 mm]             11 7/16" [290 mm]
          5      5 1/2" [140 mm, stock]  1' 4 15/16" [430 mm]
          6      3/16" [5 mm]            1' 5 1/8" [435 mm]
          7      5 1/2" [140 mm, stock]  1' 10 5/8" [575 mm]
          8      1/4" [5 mm]             1' 10 7/8" [580 mm]
          9      5 1/2" [140 mm, stock]  2' 4 3/8" [720 mm]
          total  2' 4 3/8" [720 mm]

      """
  })
}

test "minimums that grow by over an eighth get a warning" with scenarios {
  with_tool(() => {
    write_file("stock.txt", "145 = 5 1/2\n")
    input = "Deck: 3 x (145 + 5 min) + 145 = 595 mm\n"
    result = run_command("--stock stock.txt", input: input)
    expect result.exit_code == 1
    expect result.stderr
      == "tapemarks: line 1: 3 x (145 + 5 min) + 145 = 595 mm: the stock changes the spacing by more than 1/8\"\n"
    expect result.stdout == """
      Deck: 1' 5 15/16" [3 x (145 + 5 min)] + 5 1/2" [145, stock] = 1' 11 7/16" [595 mm]
          part   size                    mark from start
          1      5 1/2" [145 mm, stock]  5 1/2" [145 mm]
          2 min  1/2" [5 mm, up]         6" [150 mm]
          3      5 1/2" [145 mm, stock]  11 1/2" [295 mm]
          4 min  7/16" [5 mm, up]        11 15/16" [300 mm]
          5      5 1/2" [145 mm, stock]  1' 5 7/16" [445 mm]
          6 min  1/2" [5 mm, up]         1' 5 15/16" [450 mm]
          7      5 1/2" [145 mm, stock]  1' 11 7/16" [595 mm]
          total  1' 11 7/16" [595 mm]

      """
  })
}

test "a rail whose gaps can't grow says how short it is" with scenarios {
  with_tool(() => {
    write_file("stock.txt", "post 90 = 3 1/2\"\nbaluster 40 = 1 1/2\nboard 140 = 5 1/2\n")
    input = "Rail: post 90 + 2 x (gap 99 max + baluster 40) + gap 99 max + post 90 = 557 mm\n"
    result = run_command("--stock stock.txt", input: input)
    expect result.exit_code == 1
    expect result.stderr
      == "tapemarks: line 1: 90 + 2 x (gap 99 max + baluster 40) + gap 99 max + post 90 = 557 mm: with this stock, the total is 5/16\" short\n"
    expect result.stdout == """
      Rail: post 3 1/2" [90, stock] + 10 3/4" [2 x (gap 99 max + baluster 40)] + gap 3 7/8" [99, down] max + post 3 1/2" [90, stock] = 1' 9 5/8" [557 mm]
          part        size                   mark from start
          1 post      3 1/2" [90 mm, stock]  3 1/2" [90 mm]
          2 gap max   3 7/8" [99 mm, down]   7 3/8" [189 mm]
          3 baluster  1 1/2" [40 mm, stock]  8 7/8" [229 mm]
          4 gap max   3 7/8" [99 mm, down]   1' 0 3/4" [328 mm]
          5 baluster  1 1/2" [40 mm, stock]  1' 2 1/4" [368 mm]
          6 gap max   3 7/8" [99 mm, down]   1' 6 1/8" [467 mm]
          7 post      3 1/2" [90 mm, stock]  1' 9 5/8" [557 mm]
          total       1' 9 5/8" [557 mm]

      """
  })
}

test "stock that isn't on the shop's tape gets a finer fraction" with scenarios {
  with_tool(() => {
    write_file("stock.txt", "board 137 = 5 3/8\n")
    input = "Tread: board 137 + gap 6 + board 137 = 280 mm\n"
    result = run_command("--stock stock.txt -f 4", input: input)
    expect result.exit_code == 1
    expect result.stderr
      == "tapemarks: line 1: 137 + gap 6 + board 137 = 280 mm: it needed a finer fraction than the shop's\n"
    expect result.stdout == """
      Tread: board 5 3/8" [137, stock] + gap 1/4" [6] + board 5 3/8" [137, stock] = 11" [280 mm]
          part     size                    mark from start
          1 board  5 3/8" [137 mm, stock]  5 3/8" [137 mm]
          2 gap    1/4" [6 mm]             5 5/8" [143 mm]
          3 board  5 3/8" [137 mm, stock]  11" [280 mm]
          total    11" [280 mm]

      """
  })
}

test "a chain is left whole if its stock doesn't fit" with scenarios {
  with_tool(() => {
    write_file("stock.txt", "135 = 5 1/2\n")
    input = """
      Tread: 135 + 5 + 135 = 275 mm

      Max width: 135 + 135 = 270 mm

      """
    result = run_command("--stock stock.txt", input: input)
    expect result.exit_code == 1
    expect result.stderr == """
      tapemarks: line 1: 135 + 5 + 135 = 275 mm: left as it is: the stock doesn't fit
      tapemarks: line 3: 135 + 135 = 270 mm: left as it is: the stock doesn't fit

      """
    expect result.stdout == input
  })
}
