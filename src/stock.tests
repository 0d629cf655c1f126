import server/scenarios { run_command, write_file }
import ./helpers { converted_despite, refusal }
import ./lumber
import ./main { with_tool }
import ./plan { Shop }
import ./tape { millimetre }

// The size, in 64ths of an inch, that a table gives to a part with these words.
fn size_in(lines: Str, millimetres: u16, words: Str = "") -> Int? {
  stock = parse_table(lines)
  named = words_in(words, tokens.split(words))
  stock
    .size_of(Int(millimetres) * millimetre, word => is_among(word, named))
    .map(size => size * 64 / inch)
}

test "inches are a whole number, a fraction or both" {
  (inches, size) = each(("1", 64), ("3/4", 48), ("1 1/2", 96), ("1\t 1/64", 65), ("6/4", 96))
  expect size_in("25 = {inches}{each("", "\"")}", 25) == size
}

test "any size is read back from its line" (whole: u8, numerator: u8, fraction: Fraction) {
  denominator = max(fraction, 2)
  size = 64 * (Int(whole) + 1) + 64 * Int(numerator) / denominator
  drawn = u16(size * 254 / 640)
  expect size_in("{drawn} = {Int(whole) + 1} {numerator}/{denominator}", drawn) == size
}

test "a stock table can have comments and blank lines" {
  lines = "\u{feff}# Decking\r\n \r\n  # 90 = 3\r\n140=5 1/2\r\n 145.0 mm = 5 3/4 "
  expect [size_in(lines, 140), size_in(lines, 145), size_in(lines, 90)] == [352, 368, none]
}

test "a line's word is found in any case, with or without a final s" {
  lines = "{each("post", "Posts")} 90 = 3 1/2\nSTÄB 40 = 1 1/2\nP1 50 = 2"
  expect size_in(lines, 90, each("post", "POSTS", "corner Post", "end-post")) == 224
  expect size_in(lines, 90, each("", "gatepost", "poster", "stäb")) is none
  expect size_in(lines, 40, "stäb") == 96
  expect size_in(lines, 50, "p1") == 128
  expect size_in(lines, 50, "P2") is none
}

test "the first line that fits wins" {
  lines = "post 90 = 3 1/2\n90 = 3 9/16\nrail 90 = 3 5/8"
  expect size_in(lines, 90, "rail post") == 224
  expect size_in(lines, 90, each("", "rail")) == 228
}

test "any other line is reported with its number" {
  drawn = each("", "post", "14 cm", "-140", "38x140", "deck board 140", "140 board", "1.400")
  expect parse_table("\n{drawn} = 5 1/2") fails TableError { line: 2, mistake: :bad_line }
  rest = each(
    "",
    "=",
    "= \"",
    "= 5.5",
    "= 5-1/2",
    "= +5",
    "= 5 1/3",
    "= 5 1/128",
    "= 5 1/0",
    "= 5/1",
    "= 5 1",
    "= 1/2 5",
    "= 5 in",
    "= 5\"\"",
    "= 5 # board",
    "= 5 = 5",
    "= 99999999999999999",
  )
  expect parse_table("\n140 {rest}") fails TableError { line: 2, mistake: :bad_line }
}

test "a size can't be zero, or more than an inch from the plan's" {
  expect parse_table(each("0 = 1/2", "5 = 0", "5 = 0 0/2")) fails TableError {
    line: 1,
    mistake: :zero,
  }

  expect parse_table(each("127.001 = 4", "126.999 = 6")) fails TableError {
    line: 1,
    mistake: :far_apart,
  }

  expect parse_table("127 = 4\n127 = 6") succeeds
}

fn shop() -> Shop {
  Shop {
    lumber: lumber.parse_table("38x140 = 2x6"),
    stock: parse_table("post 90 = 3 1/2\n140 = 5 1/2\n145 = 5 1/2\n135 = 5 1/2"),
  }
}

// Which rows of a chain's table are stock.
fn stock_rows(text: Str) -> Text {
  rows = plan.convert(text, shop()).text.lines().filter(row => row.starts_with("    "))
  expect not rows.is_empty()
  rows.filter(row => row.contains(", stock]")).map(row => copy row.trim().cut(' ').0).join(" ")
}

test stock_rows {
  "0.14 m + 90.1 mm post"                      => "1"
  "Post 90 + 90 mm + 9 cm post"                => "1 3"
  "2 x (post 90 + 90) + 2 x (90 + 90 mm post)" => "1 3 6 8"
  "2 posts @ (5 + 90) + 90 mm"                 => "2 4"
  "2 x (90 + 5) mm posts + 90 mm"              => "1 3"
  "Posts: 90 + post: 90 + post 90 mm"          => "3"
  "Posts 180 mm = 90 + 90"                     => ""
  "90 + 90 = 180 mm posts"                     => ""
  "2 @ 90 mm, total between posts 180 mm"      => ""
  "Total 180 mm, 2 @ 90 mm. Posts are cedar."  => ""
  "2 gaps @ 90 mm (post to post: 180 mm)"      => ""
  "2 @ 90 mm posts: 180 mm total"              => "1 2"
  "140 + 140 max + clearance 140 mm"           => "1"
}

test "a row has the same stock however its total is written" {
  total = each(" = 180 mm", ", total 180 mm", " (180 mm overall)", "\nTotal 180 mm")
  (row, rows) = each(
    ("2 posts @ 90 mm", "1 2"),
    ("2 posts at 9 cm", "1 2"),
    ("2 @ 90 mm posts", "1 2"),
    ("Posts 2 @ 90 mm", "1 2"),
    ("Max width: 2 posts @ 90 mm", "1 2"),
    ("Posts: 2 @ 90 mm", ""),
    ("Max sizes: 2 posts @ 90 mm", ""),
    ("Minimum sizes\n2 posts @ 90 mm", ""),
  )

  expect stock_rows(row + total) == rows
}

test "a label's or a heading's limit keeps a chain's parts from being stock" {
  expect stock_rows(each("Max risers: ", "Minimum sizes\n") + "140 + 145 = 285 mm") == ""
}

test "a repeat is called stock if all of its parts are, and a total never is" {
  expect converted_despite(:total_short(`1/8"`), "2 x (140 + post 90) = 460 mm", shop()).lines()[0]
    == `1' 6" [2 x (140 + post 90), stock] = 1' 6" [460 mm]`
}

test "a total that's long says by how much, even if it isn't stated" {
  expect plan.convert("135 + 135 mm", shop()).warnings.map(warning => warning.problem.message())
    == [`with this stock, the total is 3/8" long`]
}

test "a stated total is checked against the plan's own figures" {
  expect refusal("140 + 140 = 279.4 mm", shop()) == :wrong_total
}

test "a total that's set apart is left with a row whose stock doesn't fit" {
  expect refusal("2 @ 135 mm, total 270 mm max", shop()) == :stock_misfit
}

test "a stock table changes nothing but chains that have stock" {
  text = each(
    "Cut a post 90 mm wide, 140 mm long.",
    "13 @ 140 mm",
    "2 @ 38x140 x 140 mm = 280 mm",
    "Gap 135-145 mm",
    "Max spacing: 400 + 400 + 400 + 140 mm",
  )

  expect plan.convert(text, shop()) == plan.convert(text, Shop { ..shop(), stock: Stock() })
}

test "stock is found by its word, and only in chains and rows" with scenarios {
  with_tool(() => {
    write_file("stock.txt", "post 90 = 3 1/2\"\nbaluster 40 = 1 1/2\nboard 140 = 5 1/2\n")
    input = """
      Rail: Post 90 + 2 x (gap 90 + baluster 40) + gap 90 + post 90 = 530 mm

      Step: 3 boards @ 140 + nosing 25 = 445 mm

      Stair: 3 risers @ 140 = 420 mm

      Cut a post 90 mm wide.

      """
    result = run_command("-s stock.txt", input: input)
    expect result.exit_code == 0
    expect result.stderr == ""
    expect result.stdout == """
      Rail: Post 3 1/2" [90, stock] + 10 1/4" [2 x (gap 90 + baluster 40)] + gap 3 5/8" [90] + post 3 1/2" [90, stock] = 1' 8 7/8" [530 mm]
          part        size                   mark from start
          1 Post      3 1/2" [90 mm, stock]  3 1/2" [90 mm]
          2 gap       3 5/8" [90 mm]         7 1/8" [180 mm]
          3 baluster  1 1/2" [40 mm, stock]  8 5/8" [220 mm]
          4 gap       3 5/8" [90 mm]         1' 0 1/4" [310 mm]
          5 baluster  1 1/2" [40 mm, stock]  1' 1 3/4" [350 mm]
          6 gap       3 5/8" [90 mm]         1' 5 3/8" [440 mm]
          7 post      3 1/2" [90 mm, stock]  1' 8 7/8" [530 mm]
          total       1' 8 7/8" [530 mm]

      Step: 1' 4 1/2" [3 boards @ 140, stock] + nosing 1" [25] = 1' 5 1/2" [445 mm]
          part      size                    mark from start
          1         5 1/2" [140 mm, stock]  5 1/2" [140 mm]
          2         5 1/2" [140 mm, stock]  11" [280 mm]
          3         5 1/2" [140 mm, stock]  1' 4 1/2" [420 mm]
          4 nosing  1" [25 mm]              1' 5 1/2" [445 mm]
          total     1' 5 1/2" [445 mm]

      Stair: 1' 4 9/16" [3 risers @ 140] = 1' 4 9/16" [420 mm]
          part   size                 mark from start
          1      5 1/2" [140 mm]      5 1/2" [140 mm]
          2      5 1/2" [140 mm]      11" [280 mm]
          3      5 9/16" [140 mm]     1' 4 9/16" [420 mm]
          total  1' 4 9/16" [420 mm]

      Cut a post 3 9/16" [90 mm] wide.

      """
  })
}

test "a part with a limit is never stock, but its total may have one" with scenarios {
  with_tool(() => {
    write_file("stock.txt", "90 = 3 1/2\n90 = 3 9/16\n")
    input = """
      Max width: 90 + 6 + 90 + 6 + 90 + 6 + 90 = 378 mm

      Row: 90 + 90 min + 6 = 186 mm

      """
    result = run_command("--stock stock.txt -i", input: input)
    expect result.exit_code == 0
    expect result.stderr == ""
    expect result.stdout == """
      Max width: 3 1/2" [90, stock] + 5/16" [6] + 3 1/2" [90, stock] + 1/4" [6] + 3 1/2" [90, stock] + 5/16" [6] + 3 1/2" [90, stock] = 14 7/8" [378 mm, down]
          part   size                    mark from start
          1      3 1/2" [90 mm, stock]   3 1/2" [90 mm]
          2      5/16" [6 mm]            3 13/16" [96 mm]
          3      3 1/2" [90 mm, stock]   7 5/16" [186 mm]
          4      1/4" [6 mm]             7 9/16" [192 mm]
          5      3 1/2" [90 mm, stock]   11 1/16" [282 mm]
          6      5/16" [6 mm]            11 3/8" [288 mm]
          7      3 1/2" [90 mm, stock]   14 7/8" [378 mm]
          total  14 7/8" [378 mm, down]

      Row: 3 1/2" [90, stock] + 3 9/16" [90, up] min + 1/4" [6] = 7 5/16" [186 mm]
          part   size                   mark from start
          1      3 1/2" [90 mm, stock]  3 1/2" [90 mm]
          2 min  3 9/16" [90 mm, up]    7 1/16" [180 mm]
          3      1/4" [6 mm]            7 5/16" [186 mm]
          total  7 5/16" [186 mm]

      """
  })
}
