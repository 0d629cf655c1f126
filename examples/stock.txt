# A plan's millimetres, and the real inches. Check these against your own yard's.
# A line with a word is only for parts that have that word. The first line that fits wins.
board 140 = 5 1/2
board 145 = 5 1/2
post 90 = 3 1/2
post 140 = 5 1/2
baluster 40 = 1 1/2
38 = 1 1/2
