// The numbers and the wordings that generated plans are made of. A `side` is as in read_back.tests.

pub type Millimetres = Int where 1 <= it <= 6000

// Millimetres that the usual tape never rounds to nothing.
pub type OverAStep = Int where 2 <= it <= 6000

// A length in tenths of a millimetre.
pub type Tenths = Int where 1 <= it <= 200_000

pub type Count = Int where 1 <= it <= 150

pub type Few = Int where 2 <= it <= 6

pub table Notation | unit: Str      | places: Int | point: Str {
  mm               | " mm"          | 1           | "."
  mm_comma         | "mm"           | 1           | ","
  cm               | " cm"          | 2           | "."
  cm_comma         | " centimetres" | 2           | ","
  m                | " m"           | 4           | "."
  m_in_full        | " meters"      | 4           | "."
}

pub fn Notation.digits(self, tenths: Int) -> Text {
  scale = 10.pow(@places)
  digits = "{tenths / scale}.{(tenths % scale).zero_pad(@places)}"
  digits.without_trailing_zeros().replace(".", @point)
}

pub fn Notation.written(self, tenths: Int) -> Text { "{@digits(tenths)}{@unit}" }

// Ways to write one length, with or without a limit.
pub table LengthWording | before: Str  | after: Str | side: Int {
  plain                 | "board "     | ""         | 0
  min                   | "gap "       | " min"     | 1
  clearance             | "clearance " | ""         | 1
  at_least              | "at least "  | ""         | 1
  max                   | "max "       | ""         | -1
  or_less               | "bay "       | " or less" | -1
}

pub fn written(wording: LengthWording, millimetres: Int) -> Text {
  "{wording.before}{millimetres} mm{wording.after}"
}

// Ways to state a total.
pub table TotalWording | words: Str                              | is_named: Bool {
  equals               | "PARTS = TOTAL"                         | true
  equals_first         | "TOTAL = PARTS"                         | true
  comma                | "PARTS, total = TOTAL"                  | true
  brackets             | "PARTS (TOTAL total)"                   | true
  overall              | "PARTS; TOTAL overall"                  | true
  in_all               | "PARTS, TOTAL in all"                   | true
  phrase               | "PARTS for a total of TOTAL"            | true
  sentence             | "PARTS. Total: TOTAL."                  | true
  label                | "Total TOTAL: PARTS"                    | true
  named_first          | "overall = TOTAL, in PARTS"             | true
  far                  | "PARTS, see detail B, total rise TOTAL" | true
  bare                 | "PARTS (TOTAL)"                         | false
  bare_first           | "TOTAL (PARTS)"                         | false
  arrow                | "PARTS -> TOTAL"                        | false
  verb                 | "PARTS makes TOTAL"                     | false
  columns              | "| PARTS | TOTAL |"                     | false
  dimension            | "PARTS, deck height TOTAL"              | false
}

pub fn TotalWording.written(self, parts: Str, total: Str) -> Text {
  @words.replace("PARTS", parts).replace("TOTAL", total)
}

// A sure wording is a repeat whatever its total is. One that isn't read has to get a warning.
pub table RowWording | words: Str                             | is_sure: Bool | is_read: Bool {
  at_sign            | "COUNT @ SIZE"                         | true          | true
  named              | "COUNT risers @ SIZE each"             | true          | true
  described          | "COUNT mid-span blocks (equal) @ SIZE" | true          | true
  of                 | "COUNT risers of SIZE"                 | true          | true
  group              | "COUNT x (SIZE)"                       | true          | true
  times              | "COUNT × SIZE"                         | false         | true
  named_times        | "COUNT risers x SIZE"                  | false         | true
  at                 | "COUNT equal risers at SIZE"           | false         | true
  unjoined           | "COUNT risers SIZE high"               | false         | false
  count_last         | "SIZE x COUNT"                         | false         | false
}

pub data EqualParts { wording: RowWording, count: Count, size: Millimetres, stated: TotalWording }

pub fn EqualParts.repeat(self) -> Text {
  @wording.words.replace("COUNT", "{@count}").replace("SIZE", "{@size} mm")
}

pub fn EqualParts.written(self, total: Int) -> Text {
  "Stair 2: {@stated.written(@repeat(), "{total} mm")}"
}
