import ./helpers { converted, refusal }
import ./plan { Shop }
import ./lumber

fn shop() -> Shop {
  Shop { lumber: lumber.parse_table("38x184 = 2x8\n100x100 = 4x4") }
}

test "a repeat with a stated total is a chain" {
  expect converted("13 risers @ 190 mm = 2470 mm\n") == """
    8' 1 1/4" [13 risers @ 190 mm] = 8' 1 1/4" [2470 mm]
        part   size                 mark from start
        1      7 1/2" [190 mm]      7 1/2" [190 mm]
        2      7 7/16" [190 mm]     1' 2 15/16" [380 mm]
        3      7 1/2" [190 mm]      1' 10 7/16" [570 mm]
        4      7 1/2" [190 mm]      2' 5 15/16" [760 mm]
        5      7 7/16" [190 mm]     3' 1 3/8" [950 mm]
        6      7 1/2" [190 mm]      3' 8 7/8" [1140 mm]
        7      7 1/2" [190 mm]      4' 4 3/8" [1330 mm]
        8      7 7/16" [190 mm]     4' 11 13/16" [1520 mm]
        9      7 1/2" [190 mm]      5' 7 5/16" [1710 mm]
        10     7 1/2" [190 mm]      6' 2 13/16" [1900 mm]
        11     7 1/2" [190 mm]      6' 10 5/16" [2090 mm]
        12     7 7/16" [190 mm]     7' 5 3/4" [2280 mm]
        13     7 1/2" [190 mm]      8' 1 1/4" [2470 mm]
        total  8' 1 1/4" [2470 mm]

    """
}

test "the total can come first" {
  expect converted("950 mm = 5 risers of 190 mm\n") == """
    3' 1 3/8" [950 mm] = 3' 1 3/8" [5 risers of 190 mm]
        part   size                mark from start
        1      7 1/2" [190 mm]     7 1/2" [190 mm]
        2      7 7/16" [190 mm]    1' 2 15/16" [380 mm]
        3      7 1/2" [190 mm]     1' 10 7/16" [570 mm]
        4      7 1/2" [190 mm]     2' 5 15/16" [760 mm]
        5      7 7/16" [190 mm]    3' 1 3/8" [950 mm]
        total  3' 1 3/8" [950 mm]

    """
}

test "a total confirms a repeat that could be something else" {
  expect converted("3 x 190 = 570 mm\n\n3 risers at 190 mm = 570 mm\n") == """
    1' 10 7/16" [3 x 190] = 1' 10 7/16" [570 mm]
        part   size                  mark from start
        1      7 1/2" [190 mm]       7 1/2" [190 mm]
        2      7 7/16" [190 mm]      1' 2 15/16" [380 mm]
        3      7 1/2" [190 mm]       1' 10 7/16" [570 mm]
        total  1' 10 7/16" [570 mm]

    1' 10 7/16" [3 risers at 190 mm] = 1' 10 7/16" [570 mm]
        part   size                  mark from start
        1      7 1/2" [190 mm]       7 1/2" [190 mm]
        2      7 7/16" [190 mm]      1' 2 15/16" [380 mm]
        3      7 1/2" [190 mm]       1' 10 7/16" [570 mm]
        total  1' 10 7/16" [570 mm]

    """
}

test "a repeat with a wrong total is left whole" {
  expect refusal("5 risers @ 190 mm = 990 mm") == :wrong_total
}

test "a count with no total, or with a lumber size, is a cut list's" {
  expect converted("13 @ 3560 mm") == `13 @ 11' 8 3/16" [3560 mm]`
  expect converted("13 @ 38x184 x 3560 mm", shop()) == `13 @ 2x8 [38x184] x 11' 8 3/16" [3560 mm]`
}
