// Finds a row of equal parts with a stated total, such as "13 risers @ 190 mm = 2470 mm".
