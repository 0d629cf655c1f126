# Reviews

Bugs 1, 2 and 9 to 11 below are fixed, and so is the second case of 8. The others are open.

## 2027-01-08, at 9cec464

I read the code, and gave the built program about 300 notes: rounded rows, limits that meet, labels,
cut lists and stock. These found nothing wrong:
- 7,000 rows against an exact model of their acceptance, marks and originals, at every fraction.
- 300,000 random lines, with and without the tables and `--assume-mm`. None caused a panic.
- A 2.5 MB plan, a row of 100,000 parts and a 400 KB line. Each took under a second.
- Empty input, a byte order mark, CRLF, a file cut short, a link, a folder and a full disk.

### Bugs, worst first

Each exits with 0 and gives no warning, but for 8. The rules are those of NOTES.md.

**1. One figure's limit goes to its neighbor, so limits are rounded the wrong way.** SPEC.md and
rule 3 say that minimums round up and maximums down. In the first two notes both limits break, even
the one that says "min" or "max". The first is right with a comma in place of its brackets.

| Input | Right | Got |
|-|-|-|
| `Baluster spacing 100 mm (min height 1070 mm)` | 3 7/8" down, 3' 6 3/16" up | `3 15/16" [100 mm, up]`, `3' 6 1/8" [1070 mm, down]` |
| `Clearance 50 mm (max gap 100 mm)` | 2" up, 3 7/8" down | `1 15/16" [50 mm, down]`, `3 15/16" [100 mm, up]` |
| `Joists at 400 mm o.c. with a minimum bearing of 38 mm` | 1' 3 11/16" down | `1' 3 3/4" [400 mm, up]` |
| `Bolts at 400 mm centres (min 2 per board)` | 1' 3 11/16" down | `1' 3 3/4" [400 mm, up]` |
| `Guard 1070 mm (max opening 100 mm)`, under `Minimum heights` | 3' 6 3/16" up | `3' 6 1/8" [1070 mm, down]` |

Leaving the figures with a warning would do too.

**2. A count is taken for a side of the lumber, which gets the wrong name.** With
`--lumber examples/lumber.txt`, `38 x 38x89 x 2400 mm` is 38 pieces of 2x4, as `37 x 38x89 x 2400 mm`
gives `37 x 2x4 [38x89]`. It gives `2x2 [38 x 38]x89`. Likewise `25 x 140x38 x 3600 mm` should be
25 of 2x6, and gives `5/4x6 [25 x 140]x38`.

**3. A label's number repeats a chain's first part, so the marks are wrong.**
`Section 2 of deck: 140 + 5 + 140 mm` has three parts and comes to 11 1/4" (285 mm), as it does after
`Detail 3:`. It gives `Section 11" [2 of deck: 140]`, four parts and a total of 1' 4 3/4" (425 mm).
`Detail 3 @ stair: 140 + 5 + 140 mm` gives five parts and 565 mm.

**4. A chain drops a repeat's count.** `3 treads at 250 mm + 25 mm nosing` comes to 775 mm. With no
total to confirm the repeat, it should be left with a warning, as `20 x 140 mm + 5 mm` is. It gets a
table of two parts, with `total 10 13/16" [275 mm]`. `20 boards x 140 mm + 5 mm` gets a total of
145 mm, for 2805 mm.

**5. A wrong total on the same line passes if it's called a rise or a width.**
`190 + 190 + 190 mm, total rise 600 mm` is 30 mm out. NOTES.md says that such a chain is left whole,
and it is with `total 600 mm`. The line says `total rise 1' 11 5/8"`, and the table below it says
`total 1' 10 7/16"`. `board 140 + gap 5 + board 140 mm, overall width 300 mm` passes too. So does
`14 steps @ 170 mm, total rise 2500 mm`, which is 120 mm out, and is refused with "risers".

**6. A count or a label before a plus sign becomes a length.** `4 posts + 600 mm footings` should
keep its 4 and give 1' 11 5/8" (rule 4), or be left with a warning. It gives
`3/16" [4] posts + 1' 11 9/16" [600 mm] footings`, and a table of marks.
`Note 4: cut length + 10 mm` gives `Note 3/16" [4]:`.

**7. A sum in words is marked out as a rounded row if the row's size has no unit.**
`5 mm plus 20 @ 140 = 2805 mm` was refused before rounded sizes came in. README.md says that such a
list still is, and it is with `140 mm`. It gives
`3/16" [5 mm] plus 9' 2 7/16" [20 @ 140] = 9' 2 7/16" [2805 mm]`, which doesn't add up, and the row's
marks end 3/16" too far along. `2805 mm = 20 @ 140 plus gap 5 mm` does the same. Even with its unit,
`2795 mm = 20 @ 140 mm less 5 mm` is now accepted, and its row is marked out 3/16" short.

**8. A rounded stair is told to put its total on its line, where it already is.**
`Total rise 2500 mm. 14 risers @ 178.6 mm.` passes both tests of rule 13, and the same wording is
marked out if it's exact. It's left, with "put the row's total on its line". So are the risers of
`14 risers @ 178.6 mm, 13 treads @ 250 mm, total rise 2500 mm, total run 3250 mm`. README.md lists
neither as refused.

### Known gaps, for the owner to decide

README.md or NOTES.md allows each of these, but it could hurt a user. These give no warning:
- Unknown wording is plain, so `Gap less than or equal to 100 mm` gives 3 15/16", which is over it.
  So do "must not be in excess of 100 mm" and "a 100 mm ball must not pass through".
- A bare number takes the next unit, so `post 90 + 1.2 m + post 90 mm` has a post of 295' 3 5/16".
  In `not less than 865 nor more than 965 mm` it takes none, and the 865 stays metric.
- A rounded row in other words is converted figure by figure. `14 risers @ 178.6 mm` above
  `Total 2500 mm` gives 7 1/16", and 14 of those are 7/16" too high. So does
  `14 steps @ 178.6 mm, total rise 2500 mm`, which README.md doesn't list. With `--assume-mm`,
  `120 boards @ 127.1, total 15250` has its count converted too.
- A note with a limit word and no number or full stop is a heading. Under `Minimum heights`,
  `Check joist spacing on site` or `Drawn by Max Smith` rounds the `Guard 1070 mm` below it down.
- Columns aren't told apart, so under `| Item | Min height | Spacing |` a 100 mm spacing rounds up.
- A limit holds for the rest of its sentence, so the guard is rounded down in
  `Where the drop does not exceed 1800 mm, the guard shall be 900 mm high.`
- The tables go by numbers and single words, so `19 x 140 mm bolts` becomes `1x6`, and the
  `gap to post 90` of a chain is stock.
- Output that's converted again has its originals converted: `15' 9" [15' 9" [4.8 m]]`.
- The gaps that the owner has settled behave as README.md says: bare columns, a distant wrong total,
  `50 mm clear`, `1070 mm+`, `@ 400 mm`, equal limits that cross, and CR line ends.

These give a warning, but no marks that could be used:
- `Stair min 900 mm wide, 14 risers @ 178.6 = 2500 mm` makes each riser a minimum, and ends 7/16"
  high. After `Max riser 190 mm:`, the same row ends 7/16" low.
- `3 risers @ 183.3 = 550 mm. Guard 900 mm. Overall height 1450 mm.` is all left, as a list. It's
  converted if the row is exact, or if the overall height is a wrong 1451 mm.

## 2027-01-08, second review, at 7d74471

The code is the same as above, so bugs 1 to 8 are still open. I gave the built program about 700
notes where that review didn't look: wrapped lines, capitals, abbreviations, negations, signs,
fasteners, comma-separated lists and `--assume-mm`. These found nothing wrong:
- Tables with CRLF, centimetres, a size given twice or mistyped inches, and bad fractions.
- The arithmetic of chains with both stock and limits, in about 25 notes.
- Twelve kinds of long passage, of up to 4,000 lines or 300 KB. Each took under 0.1 s.

### Bugs, worst first

Each exits with 0 and gives no warning, unless it says so. `⏎` is a line break, and the rules are
those of NOTES.md.

**9. With `--assume-mm`, a repeat's count becomes a length, so the marks are wrong.**
`20 boards @ 140 + 19 gaps @ 5` has 39 parts and comes to 9' 6" (2895 mm), as it does with a closing
`mm` and no option. It gives `3/4" [19] gaps @ 5`, 21 parts and a total of 9' 3" (2819 mm). The option
also spoils a chain that has all its units: `120 boards @ 140 mm + 119 gaps @ 5 mm` is 57' 0 13/16"
without it, and two parts that total 10 3/16" with it.

**10. A line break turns a limit round, or drops it.** Each of these is right on one line, and
NOTES.md says that a sentence carries on after 60 bytes of prose or a word such as "than". The first
three are right in ordinary case too, but plans' notes are often in capitals. Rule 3 is broken.

| Input | Right | Got |
|-|-|-|
| `NO OPENING BETWEEN THE BALUSTERS OF THE UPPER DECK GUARD SHALL⏎EXCEED 100 MM.` | 3 7/8" down | `3 15/16" [100 MM, up]` |
| `GUARD SHALL NOT BE⏎LESS THAN 1070 MM HIGH.` | 3' 6 3/16" up | `3' 6 1/8" [1070 MM, down]` |
| `OPENINGS SHALL BE LESS THAN⏎100 MM.` | 3 7/8" down | `3 15/16" [100 MM]` |
| `The guard shall be no⏎less than 1070 mm high.` | 3' 6 3/16" up | `3' 6 1/8" [1070 mm, down]` |
| `The guard around the upper deck is to be built to a height of 1070⏎mm minimum.` | 3' 6 3/16" up | not converted |

I wrapped five such sentences at every width from 40 to 100. Of the 70 different wrappings, 15 were
read differently from the unwrapped sentence, and 27 in capitals. Those counts include short lines,
which are a gap below. A wrapped note can also limit the next one (rule 8): below
`OPENINGS SHALL NOT EXCEED⏎100 MM.`, the note `GUARD 1070 MM HIGH.` is rounded down.

**11. An abbreviation's dot cuts a row, a chain or a limit in two.** NOTES.md says that a common
abbreviation ends no sentence. Each of these is right without its dots.

| Input | Right | Got |
|-|-|-|
| `14 EQ. RISERS @ 180 MM = 2520 MM` | marks that add up (rule 7) | no marks, and 14 of 7 1/16", which is 5/16" short |
| `14 eq. risers @ 178.6 mm = 2500 mm` | marks from the total (rule 13) | no marks, and 14 of 7 1/16", which is 7/16" over |
| `14 eq. risers @ 170 mm = 2520 mm` | left, since it's 140 mm out | converted |
| `post 90 mm + ext. rail 1200 mm + post 90 mm` | three parts, 1380 mm | marks without the first post, and 1290 mm |
| `No opening (see Fig. 2) shall exceed 100 mm` | 3 7/8" down | `3 15/16" [100 mm, up]` |
| `Guard 1070 mm A.F.F. min` | 3' 6 3/16" up | `3' 6 1/8" [1070 mm]` |

**12. A "no" or "not" that only describes the subject turns its limit round.**
`Where there is no mesh the gap must be less than 100 mm` is a maximum, so 3 7/8", or left with a
warning (rule 3). It gives `3 15/16" [100 mm, up]`. Likewise
`Stairs not serving a dwelling shall be wider than 1070 mm` gives `3' 6 1/8" [1070 mm, down]`, for
3' 6 3/16". NOTES.md's list of doubtful negations doesn't have these, but no reader could take them so.

**13. A chain over three or more lines is cut short, or doesn't add up (rule 1).**
`140 mm + 4 mm⏎+ 140 mm⏎+ 4 mm⏎+ 140 mm⏎= 428 mm` has five parts. It gets a table of three, with
`total 11 3/16" [284 mm]`, in the middle of the sum. The column `140 mm⏎+ 140 mm⏎+ 140 mm⏎= 420 mm`
gives three of 5 1/2", `= 1' 4 9/16"`. A wrong total passes in `140 mm + 4 mm⏎+ 140 mm⏎= 300 mm`,
though it's refused if the parts are on one line.

**14. What's subtracted is added.** `600 mm + -150 mm` and `-150 mm + 600 mm` come to 450 mm. Both
get marks, with `total 2' 5 1/2" [750 mm]`. `2400 mm minus 38 mm + 5 mm` is 2367 mm, and gets a total
of 43 mm. NOTES.md says that other arithmetic is left whole, as `2400 mm - 38 mm + 5 mm` is.

**15. A name's digits are joined to the length after its comma.** In a comma-separated cut list,
`joist,J1,900 mm` is 2' 11 7/16", or is left with a warning as `joist,4,900 mm` is. It gives
`J 6' 2 13/16" [1,900 mm]`. `Bolt M12,150 mm` gives `M 39' 10 3/8" [12,150 mm]`, for 5 7/8".

**16. A note that ends in `mm+` is added to the next note.** README.md says that `900 mm+` is a plain
length. `Guard 900 mm+⏎Gap 4 mm` gets a table of marks that totals 904 mm, and its gap is 1/8", where
rules 4 and 8 give 3/16".

**17. An inch lumber name is split, and its width taken for a count.**
`2x10 joists @ 400 mm o.c., overall width 4000 mm` should keep its `2x10`, and round the spacing down
to 1' 3 11/16", as it does if the width is 4800 mm. It gives `2x 13' 1 1/2" [10 joists @ 400 mm]`.
`2x6 boards @ 3600 mm, total 36 m` is refused, with a warning that its 6 boards don't add up.

**18. A range after a lumber size isn't rounded inward.** With `--lumber examples/lumber.txt`,
`Post 89x89 x 865 to 965 mm` should end at 3' 1 15/16", as `Post 865-965 mm` does. It gives
`3' 2" [965 mm]`, which is outside the range.

**19. An area is converted as a length.** `Deck 12 m sq` and `Deck 12 m squared` should be copied, as
`12 sq m` is. They give `39' 4 7/16" [12 m] sq` and `39' 4 7/16" [12 m] squared`.

**20. With `--assume-mm`, some chains are refused for having no unit.** README.md says that the option
reads chains as millimetres. `board 140 + gap 5`, `post 90 + bay 1200 + post 90` and `140 + 5.5` are
left, with the warning "give each number its own unit". `140 + 5` is marked out.

### Known gaps, for the owner to decide

README.md or NOTES.md allows each of these, but it could hurt a user. None gives a warning:
- A heading with a length in it limits nothing below it, so under
  `Maximum spans at 400 mm centres:`, a span of 3200 mm becomes 10' 6", which is over it.
- A title with no limit word doesn't end a heading. After `Maximum spans:` and its lines,
  `Guard heights:⏎Guard 1070 mm` is rounded down.
- A short line doesn't carry on, so `No opening in the guard shall⏎exceed 100 mm.` is rounded up.
- With stock, `10 x (baluster 40 + gap 100) mm, max gap 100 mm` is marked out with 4" gaps, on the
  line that gives their maximum as 3 7/8". The maximum is a figure of its own.
- "Less than" and "up to" have to touch their figure, so `less than **100 mm**`,
  `less than about 100 mm` and `up to and including 100 mm` all give 3 15/16".
- A range with `~` or a non-breaking hyphen isn't one, so `865~965 mm` gives `865~3' 2" [965 mm]`.
- A count in words makes no row, so `fourteen risers @ 180 mm = 2520 mm` has risers of 7 1/16".
- A bare side takes the last unit, so `Deck 3.6 x 4.8 x 600 mm` is 1/8" by 3/16". But a lumber size is
  tried in millimetres first, so `Slab 140 x 140 x 10 cm` becomes a `6x6`.
- Some metric figures stay as they are: the 280 of `Tread 280 x 1000 mm`, the 300 of
  `Footing Ø300 x 600 mm`, the first two of `2.4, 3, 3.6 m`, and a length with a tab before its unit.
- `--assume-mm` converts any number from 100 up, as in `January 2027`, `1:100` and `120 inches`.
