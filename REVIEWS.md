# Reviews

## 2027-01-08, at 9cec464

I read the code, and gave the built program about 300 notes: rounded rows, limits that meet, labels,
cut lists and stock. These found nothing wrong:
- 7,000 rows against an exact model of their acceptance, marks and originals, at every fraction.
- 300,000 random lines, with and without the tables and `--assume-mm`. None caused a panic.
- A 2.5 MB plan, a row of 100,000 parts and a 400 KB line. Each took under a second.
- Empty input, a byte order mark, CRLF, a file cut short, a link, a folder and a full disk.

### Bugs, worst first

Each exits with 0 and gives no warning, but for 8. The rules are those of NOTES.md.

**1. One figure's limit goes to its neighbor, so limits are rounded the wrong way.** SPEC.md and
rule 3 say that minimums round up and maximums down. In the first two notes both limits break, even
the one that says "min" or "max". The first is right with a comma in place of its brackets.

| Input | Right | Got |
|-|-|-|
| `Baluster spacing 100 mm (min height 1070 mm)` | 3 7/8" down, 3' 6 3/16" up | `3 15/16" [100 mm, up]`, `3' 6 1/8" [1070 mm, down]` |
| `Clearance 50 mm (max gap 100 mm)` | 2" up, 3 7/8" down | `1 15/16" [50 mm, down]`, `3 15/16" [100 mm, up]` |
| `Joists at 400 mm o.c. with a minimum bearing of 38 mm` | 1' 3 11/16" down | `1' 3 3/4" [400 mm, up]` |
| `Bolts at 400 mm centres (min 2 per board)` | 1' 3 11/16" down | `1' 3 3/4" [400 mm, up]` |
| `Guard 1070 mm (max opening 100 mm)`, under `Minimum heights` | 3' 6 3/16" up | `3' 6 1/8" [1070 mm, down]` |

Leaving the figures with a warning would do too.

**2. A count is taken for a side of the lumber, which gets the wrong name.** With
`--lumber examples/lumber.txt`, `38 x 38x89 x 2400 mm` is 38 pieces of 2x4, as `37 x 38x89 x 2400 mm`
gives `37 x 2x4 [38x89]`. It gives `2x2 [38 x 38]x89`. Likewise `25 x 140x38 x 3600 mm` should be
25 of 2x6, and gives `5/4x6 [25 x 140]x38`.

**3. A label's number repeats a chain's first part, so the marks are wrong.**
`Section 2 of deck: 140 + 5 + 140 mm` has three parts and comes to 11 1/4" (285 mm), as it does after
`Detail 3:`. It gives `Section 11" [2 of deck: 140]`, four parts and a total of 1' 4 3/4" (425 mm).
`Detail 3 @ stair: 140 + 5 + 140 mm` gives five parts and 565 mm.

**4. A chain drops a repeat's count.** `3 treads at 250 mm + 25 mm nosing` comes to 775 mm. With no
total to confirm the repeat, it should be left with a warning, as `20 x 140 mm + 5 mm` is. It gets a
table of two parts, with `total 10 13/16" [275 mm]`. `20 boards x 140 mm + 5 mm` gets a total of
145 mm, for 2805 mm.

**5. A wrong total on the same line passes if it's called a rise or a width.**
`190 + 190 + 190 mm, total rise 600 mm` is 30 mm out. NOTES.md says that such a chain is left whole,
and it is with `total 600 mm`. The line says `total rise 1' 11 5/8"`, and the table below it says
`total 1' 10 7/16"`. `board 140 + gap 5 + board 140 mm, overall width 300 mm` passes too. So does
`14 steps @ 170 mm, total rise 2500 mm`, which is 120 mm out, and is refused with "risers".

**6. A count or a label before a plus sign becomes a length.** `4 posts + 600 mm footings` should
keep its 4 and give 1' 11 5/8" (rule 4), or be left with a warning. It gives
`3/16" [4] posts + 1' 11 9/16" [600 mm] footings`, and a table of marks.
`Note 4: cut length + 10 mm` gives `Note 3/16" [4]:`.

**7. A sum in words is marked out as a rounded row if the row's size has no unit.**
`5 mm plus 20 @ 140 = 2805 mm` was refused before rounded sizes came in. README.md says that such a
list still is, and it is with `140 mm`. It gives
`3/16" [5 mm] plus 9' 2 7/16" [20 @ 140] = 9' 2 7/16" [2805 mm]`, which doesn't add up, and the row's
marks end 3/16" too far along. `2805 mm = 20 @ 140 plus gap 5 mm` does the same. Even with its unit,
`2795 mm = 20 @ 140 mm less 5 mm` is now accepted, and its row is marked out 3/16" short.

**8. A rounded stair is told to put its total on its line, where it already is.**
`Total rise 2500 mm. 14 risers @ 178.6 mm.` passes both tests of rule 13, and the same wording is
marked out if it's exact. It's left, with "put the row's total on its line". So are the risers of
`14 risers @ 178.6 mm, 13 treads @ 250 mm, total rise 2500 mm, total run 3250 mm`. README.md lists
neither as refused.

### Known gaps, for the owner to decide

README.md or NOTES.md allows each of these, but it could hurt a user. These give no warning:
- Unknown wording is plain, so `Gap less than or equal to 100 mm` gives 3 15/16", which is over it.
  So do "must not be in excess of 100 mm" and "a 100 mm ball must not pass through".
- A bare number takes the next unit, so `post 90 + 1.2 m + post 90 mm` has a post of 295' 3 5/16".
  In `not less than 865 nor more than 965 mm` it takes none, and the 865 stays metric.
- A rounded row in other words is converted figure by figure. `14 risers @ 178.6 mm` above
  `Total 2500 mm` gives 7 1/16", and 14 of those are 7/16" too high. So does
  `14 steps @ 178.6 mm, total rise 2500 mm`, which README.md doesn't list. With `--assume-mm`,
  `120 boards @ 127.1, total 15250` has its count converted too.
- A note with a limit word and no number or full stop is a heading. Under `Minimum heights`,
  `Check joist spacing on site` or `Drawn by Max Smith` rounds the `Guard 1070 mm` below it down.
- Columns aren't told apart, so under `| Item | Min height | Spacing |` a 100 mm spacing rounds up.
- A limit holds for the rest of its sentence, so the guard is rounded down in
  `Where the drop does not exceed 1800 mm, the guard shall be 900 mm high.`
- The tables go by numbers and single words, so `19 x 140 mm bolts` becomes `1x6`, and the
  `gap to post 90` of a chain is stock.
- Output that's converted again has its originals converted: `15' 9" [15' 9" [4.8 m]]`.
- The gaps that the owner has settled behave as README.md says: bare columns, a distant wrong total,
  `50 mm clear`, `1070 mm+`, `@ 400 mm`, equal limits that cross, and CR line ends.

These give a warning, but no marks that could be used:
- `Stair min 900 mm wide, 14 risers @ 178.6 = 2500 mm` makes each riser a minimum, and ends 7/16"
  high. After `Max riser 190 mm:`, the same row ends 7/16" low.
- `3 risers @ 183.3 = 550 mm. Guard 900 mm. Overall height 1450 mm.` is all left, as a list. It's
  converted if the row is exact, or if the overall height is a wrong 1451 mm.
