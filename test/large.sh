#!/bin/sh
# Runs the built program, $PROGRAM, on a long plan, a long line and the longest repeat.
set -eu

awk 'BEGIN { for (i = 0; i < 50000; i++) print "Joists 3600 mm at max 400 mm centres." }' > plan
"$PROGRAM" plan > out
[ "$(grep -cF '11/16" [400 mm, down]' out)" = 50000 ]

tr '\n' ' ' < plan | "$PROGRAM" > out
[ "$(grep -oF '11/16" [400 mm, down]' out | wc -l)" -eq 50000 ]

# 7,250 m is 4,566,929.1 sixteenths, which is 23,786 feet and 17 sixteenths.
echo '50000 x (140 + 5) mm' | "$PROGRAM" > out
[ "$(wc -l < out)" -eq 100003 ]
tail -n 1 out | grep -qF "23786' 1 1/16\" [7250000 mm]"

# The longest row of equal parts has the same total.
echo '100000 boards at 72.5 mm = 7250 m' | "$PROGRAM" > out
[ "$(wc -l < out)" -eq 100003 ]
tail -n 1 out | grep -qF "23786' 1 1/16\" [7250000 mm]"

# So has one whose rounded size comes to 50 m more, and its middle mark is at half of the total.
echo '100000 @ 73 = 7250000 mm' | "$PROGRAM" > out
grep '^    50000 ' out | grep -qF "11893' 0 9/16\" [3625000 mm]"
tail -n 1 out | grep -qF "23786' 1 1/16\" [7250000 mm]"

# So has the longest repeat with stock, and every board is the same.
printf 'board 140 = 5 1/2\n1999995 = 78740\n' > stock
echo '50000 x (board 140 + 5) mm' | "$PROGRAM" --stock stock > out
[ "$(grep -cF ' 5 1/2" [140 mm, stock]' out)" = 50000 ]
tail -n 1 out | grep -qF "23786' 1 1/16\" [7250000 mm]"

# The most shares of the greatest length, 100,000 km, don't overflow.
echo '50000 x (1999995 + 5) mm' | "$PROGRAM" --stock stock --inches > out
tail -n 1 out | grep -qF '3937007874" [100000000000 mm]'

# Nor do the positions of such a length that's been divided.
echo '100000 @ 1000000 = 99999999999 mm' | "$PROGRAM" --inches > out
grep '^    50000 ' out | grep -qF '1968503937" [49999999999.5 mm]'

# Each part of a long chain has its words looked up.
awk 'BEGIN { for (i = 0; i < 50000; i++) printf "board 140 + gap 5 + "; print "5 mm" }' > plan
[ "$(timeout 20 "$PROGRAM" plan --stock stock | grep -cF '[140 mm, stock]')" = 50000 ]

# Each of many rows on one line finds its total.
awk 'BEGIN { for (i = 0; i < 20000; i++) printf "4 risers @ 190 mm, total 760 mm, " }' > plan
"$PROGRAM" plan > out
[ "$(grep -c '^    total .*15/16" \[760 mm\]' out)" = 20000 ]

# So does each of many rounded rows.
awk 'BEGIN { for (i = 9; i < 20009; i++) printf "total %d mm, 4 @ %d mm; ", 4 * i + 1, i }' > plan
timeout 20 "$PROGRAM" plan > out
[ "$(grep -c '^    total ' out)" = 20000 ]

# A long run of numbers is quick, whatever joins them.
for joiner in ' - ' '-' ' to ' '/' ', ' ' '; do
  awk -v joiner="$joiner" 'BEGIN { for (i = 0; i < 100000; i++) printf "5%s", joiner }' > plan
  echo '254 mm; post 508 mm' >> plan
  timeout 20 "$PROGRAM" plan 2> /dev/null | tail -c 20 | grep -qF '8" [508 mm]'
done

# Each number of a long list gets its warning.
awk 'BEGIN { for (i = 0; i < 100000; i++) printf "2400, "; print "3600 mm" }' > plan
[ "$(timeout 20 "$PROGRAM" plan 2>&1 > /dev/null | grep -c 'its own unit')" = 100000 ]

# Each of many chains on one line gets its label's limit.
awk 'BEGIN { for (i = 0; i < 20000; i++) printf "Min gaps: 5 + 11 = 16 mm; " }' > plan
[ "$(timeout 20 "$PROGRAM" plan | grep -cF '1/4" [5 mm, up]')" = 20000 ]

# Each of many asides keeps its own limit, even if each is inside the last.
awk 'BEGIN { for (i = 0; i < 50000; i++) printf "400 mm o.c. (min gap 5 mm) with " }' > plan
[ "$(timeout 20 "$PROGRAM" plan | grep -oF '[400 mm, down]' | wc -l)" -eq 50000 ]

# A sentence in capitals is followed to its full stop, however far that is.
awk 'BEGIN {
  print "NO"
  for (i = 0; i < 50000; i++) print "OPENING BETWEEN THE GALV. BALUSTERS OR UNDER THE RAIL OF THE UPPER DECK"
  print "SHALL EXCEED 100 MM."
}' > plan
timeout 20 "$PROGRAM" plan | tail -n 1 | grep -qF '[100 MM, down]'

# The longest chain of repeats keeps its counts, with no units.
echo '50000 boards @ 140 + 50000 gaps @ 5' | "$PROGRAM" --assume-mm > out
tail -n 1 out | grep -qF "23786' 1 1/16\" [7250000 mm]"
