# A metric size, and the name that the yard sells it by. Check these against your own supplier's.
19x89 = 1x4
19x140 = 1x6
25x140 = 5/4x6
38x38 = 2x2
38x89 = 2x4
38x140 = 2x6
38x184 = 2x8
38x235 = 2x10
38x286 = 2x12
89x89 = 4x4
140x140 = 6x6
