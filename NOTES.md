# Notes

## Rules that must always hold

The known limits in README.md are the wordings where the program still misreads a plan, and so can
break one of these.

1. The converted parts of a chain add up exactly to its converted total. A row of equal parts with a
   stated total does too, or is left whole with a warning.
2. Errors don't pile up along a chain: each mark is the nearest one to the plan's running position,
   unless a limit forces it away. With stock, it's the nearest to its position after the sharing.
   With a rounded size, the position after K of N parts is exactly K/N of the total.
3. A minimum never comes out smaller than the plan's, and a maximum never comes out larger. A
   figure's own limit is never reversed by its neighbor's.
4. Any other length goes to the nearest mark of the shop's tape, unless it's in a chain with stock.
5. A lumber name changes only to what the supplied table says.
6. Every converted figure keeps its original beside it, and nothing in the plan is lost.
7. A note that isn't a heading never changes how the notes below it are rounded.
8. A limit in a label or a heading protects the same parts, whether they're written with plus signs
   or as a row.
9. A stock part is exactly the table's size, and a part with a limit is never stock.
10. Parts that share a chain's difference, and are equal in the plan, differ by one step at most.
11. The total of a chain with stock is what it would be alone, or a warning says by how much it
    misses. If the chain needs a finer fraction, the total is rounded to that fraction too.
12. A row of two or more equal parts that doesn't add up to its stated total is accepted exactly
    when its printed size is the total divided by the count, rounded to the size's last written
    digit (a tie either way), and is within 0.5 mm of the exact result, inclusive.
13. A note that's wrapped or abbreviated as README.md describes gets the figures and marks that it
    gets on one line, without the dots. Its limit ends where it would there.
14. The count of a chain's repeat or of a row is never taken for a length, with or without units.
    Nor is one that spaces set apart from a lumber size taken for a length or a side.

## Other rules

A figure that's *left* stays in metric, and gets a warning.

### Numbers and sizes
- A figure that could be read in two ways is left. `2,400 mm` has a thousands separator, and `2,4 m`
  has a decimal comma, but `2,400 m`, `2.400 mm`, `2 400 mm` with an ordinary space, `2'400 mm`,
  `1/2 m` and `3M` are left.
- `120 500 mm` is two numbers, and the first gets the warning for a bare number. So does a number
  with a decimal comma. A price, `No. 120`, `#120` and `9.8.7` don't.
- In `12 x 3600 mm`, a whole number under 300 is a count. `4 x 5 m` could be either, and is left.
- A size that isn't in the table is taken for lumber, and left, if it's under 300 mm thick, from
  15 mm to under 1 m wide, and at most 25 times as wide as it's thick. To have such a size
  converted, write `40 mm deep x 90 mm wide`.
- A sign is copied as text, so the limit of `-150 mm` is on its size. A tolerance (`± 2 mm`) is a
  maximum.
- A size's last written digit may be a zero, so `180` is to the millimetre, and `18.0 cm` is too.
- With `--assume-mm`, the last part of a chain with a repeat is millimetres, however small. With no
  chain or total, the first number of `120 boards @ 140` is a count if it's under 1000.
- A figure is left if it's over 100,000 km or finer than a nanometre, and so is a chain whose
  repeats come to more than 100,000 parts. These keep a slip from overflowing or using up memory.

### Rounding and output
- A plain length that's halfway between two marks goes up.
- If the shop's fraction would round a length or a part to nothing, or has no mark between a minimum
  and its maximum, a finer one is used, with a warning. If 1/64 won't do, the figure is left.
  Outside of chains and ranges, any larger maximum in the same passage counts as a minimum's own.
- A range is rounded inward, even under a heading, unless it has a limit word of its own.
- In a chain, a plain part takes up the rounding of the limits. Limits that put a mark more than a
  step from the plan's position get a warning.
- A length under an inch that follows a number is put in round brackets, as in
  `4 (1/2" [12 mm]) bolts`, so that the two aren't read as one length.
- A warning about a wrapped note names its first line.

### Limit words
- `Min 50 mm spacing` and `Bolts (50 mm centres) min` are minimums. Where limit words disagree less
  plainly, as for `(50 mm centres)` under the heading `Minimum spacings`, the figure is left.
- A limit word before a figure holds for the rest of its sentence. It stops at a semicolon, unless
  it's in a label with a colon. A word such as "spacing" holds only for its clause or label.
- A limit word between two figures may go to both. It passes over a figure that only describes
  something, as in "max span for 25 mm boards", unless "and" or its clause's end comes next.
- A limit word after a size or a list (`100 mm wide x 200 mm high max`, `400 mm and 600 mm centres`)
  is on each figure that has none of its own. One in a cell (`| Clearance | 5 mm |`) is on the
  figures that fill the next cells. If a heading or an earlier "min" or "max" says otherwise,
  they're left.
- A limit word that's joined to its unit is read as if a space came between, so `2mmax` is 2 m.
- A limit word that has its own number in brackets or after "with" reaches forward only to a figure
  with no other limit. A count in words, up to "twelve", or a bolt's size such as M12 will do. A
  number isn't its own if it's past a comma, an "if" or a "where", is a reference
  (`min per Table 9`), only describes something (`max at 400 mm centres`), or is the same limit in
  inches (`42" min`). The words after "with" end with their sentence, at a semicolon or a bar, or at
  the verb or colon of `Max span with min 2 bolts is 3 m`.
- A comparison is turned round by a "no" or "not" before it, or by "are not allowed" or the like
  right after its figure. It's left if those could be about something else: a "not" that's beyond an
  "and" or a "needed", or before "or more", or a ban that comes later in the sentence. "Over",
  "above" and "below" are limits only with a "not", and any that isn't beyond a comma turns them
  round.
- The "not" of "not less than" reaches a second comparison only by an "or", even `, or`. That of
  "not required" or "(not nails)" reaches none, and a comma after any of those gives no warning. A
  "no" that has had its figure doesn't reach into brackets that name something else, as in
  `No gap over 5 mm (rail higher than 1 m)`. "Or under the rail" is no comparison.

### Sentences, labels and headings
- No dot ends a sentence before `+`, `=`, "o.c." or a lone "max". Those of `5 mm min. Boards` and
  `post ht. Boards` do. So does a lone letter's, but for E, G and a name's after "by" or "per". A
  line that ends in "dwg.", "galv.", "U.N.O." or the like has a full stop, so it's no heading. Any
  abbreviation's dot at the end of a line can finish a wrapped note in capitals.
- A line is in capitals even if its units and the x of `38x89` are small.
- An opening `(3)` before `+`, `=`, `@` or `x` is arithmetic and no label, as `3.` is there. So is
  `#10` before `x`. With `--assume-mm`, an opening `(2400)` is a length.
- A label that opens a heading is `3.`, `3)`, `3:`, `#3`, a word and a number with a colon, or a
  number after a word such as "Table" or "Note". So is `3.1` before a capital, and `3` before
  "Maximum". A name such as M12 isn't a number either, so `Bolts M12 min` is a heading.
- No sentence, chain or total carries on into a line with a heading mark. If that line has lengths,
  or says "See", it ends the old heading and starts none. "See-through" isn't the word "See".

### Chains and repeats
- Plus signs make a chain, and so does a repeat with a stated total on either side of its `=`. A
  chain ends at a comma, a semicolon, a bar or a full stop.
- A chain is left whole if its stated total is wrong, if signs make it part of some other arithmetic
  (`2400 - 38 + 5 mm`), or if nothing ends it before the next chain. So is a row in other words
  whose total confirms it, exactly or rounded, such as `140 mm x 3 = 420 mm` or
  `550 mm / 3 = 183.3 mm`.
- A number with no unit takes the next one in the chain. Before the `=` it's a label, unless it has
  three digits or more and is exactly a lone repeat's total. A price, a weight, an area or a count
  of things (`= 4 bays`) is no total for a lone repeat.
- A repeat is `3 @ 140`, `3 boards @ 140`, `3 boards of 140` or `3 x (140 + 5)`. `3 x 140`,
  `3 boards x 140` and `3 boards at 140` are repeats only if a stated total confirms it, and then
  even if the lumber table has that size. The first number is the count.
- A lumber size before a row's count isn't in the row, so `Stringer 38x286: 13 @ 190 = 2470 mm` is a
  chain, and not a cut list's line.

### Totals that are set apart
- With no `=` to join them, a length that a row or a chain comes to is its total in these cases:
  - It has a word such as "total" or "overall". On another line, it has to be one of those two.
  - It has a word such as "rise" or "wide", or no other number, comma or "and" comes between them,
    or the row is of risers or treads. None of those will do for a row of spacings or of one part.
  - For spacings, it has a bracket, an arrow or `, =`, and isn't called "long" or the like.
- A row takes an exact total before one that its size was rounded from, and the nearer of two named
  totals that it was rounded from. If it fits none, or only one that an earlier row took, a named
  total beside it is a wrong one, or the later if there are two. That goes for a chain, and for a
  repeat with `@`, "of" or brackets. A total isn't wrong if it's another row's, measures something
  else (treads and a "total rise"), or is beside a row of spacings.
- A total that's alone on the line above or below is part of its row's note. For any other line, the
  row is left if it comes exactly to a total below it with no blank line between. Risers or treads
  are left if they come exactly to a total anywhere, or share their block with a total rise or run.
- Two rows can share a total, but the second is left if it comes to a different mark.
- Such a total doesn't make a row of what looks like lumber (`13 x 190 mm, total 2470 mm`). A chain
  with plus signs and only a bracket before its total is left, since that could be a product.

### The limits of a chain
- A limit in a repeat's own words is on each part, as in `3 clearances of 5`. One around a chain is
  on its total. If a row's total is set apart, its size and its total each keep the limit that
  they'd have alone, but for the next two rules.
- "Spacing" or "centres" alone around a chain is no limit, while "max spacing" is on each part and
  on the total. In a repeat's own words, `3 spacings of 400` limits each part, but a row's "centres"
  doesn't.
- A label's limit is on each part, and so is one from earlier in the sentence. A label needs no
  colon (`Max risers 190 + 185 mm`). These are the exceptions:
  - Any label that's about the whole, such as "Max height:" but not "Max riser height:", limits only
    the total if it's right before a chain with an `=` or with no total. As a heading, with no
    colon, or with the total set apart, it needs a word such as "total", or "width" alone or as that
    of the deck, stair, landing or row.
  - With no colon or dash, the words are the first part's own if another part has a name
    (`min gap 5 + board 140 mm`), or if they end in a lone limit word and have no plural.
  - A limit word beside a total with an `=` takes a heading's limit off the parts.

### Stock
- In a stock table, the millimetres may have decimals and "mm", but no other unit. The word is a
  single one, with no hyphen. A fraction needn't be in lowest terms, or under 1.
- For stock, a part's own words are those on both sides of its length, as far as a number, `+`, `=`,
  a colon, the clause's end or its repeat's bracket. A repeat's are those outside its brackets, and
  count for each part inside. After a length, a label with a colon starts at a bracket, a dash or a
  slash, so the "posts" of `2 @ 90 mm posts: 180 mm total` count.
- "Centres" that are no limit don't keep a part from being stock, and nor does a total's limit.
- A part of 0 mm takes its share like any other. It may stay at nothing, but can't go below it.
