Deck 3.6 x 4.8 m, 600 mm above grade.
Joists 38x184 at 400 mm centres.
Guard at least 900 mm high. No opening wider than 100 mm.

Cut list
13 @ 38x184 x 3560 mm
4 @ 89x89 x 1.2 m

Tread: board 140 + gap 4 + board 140 + gap 4 + board 140 = 428 mm
