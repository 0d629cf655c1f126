import ./helpers { converted, converted_despite, refusal }
import ./number { Number, Unit }
import ./plan { Shop }
import ./stock

// `total` is in millimetres.
fn fits(count: Int, digits: Str, total: Str, unit: Unit = :mm) -> Bool {
  size = Number { digits, unit: none }
  whole = Number { digits: total, unit: none }.length(:mm)
  is_rounded_size(size.length(unit), size.precision(unit), count, whole)
}

test "a size is rounded to its last written digit, even if that's a zero" {
  expect fits(3, each("183", "183.3", "183,3", "183.33", "183.333333"), "550")
  expect not fits(3, each("180", "184", "183.0", "183.4", "183.30", "183.3333330"), "550")
  expect fits(3, each("1,667", "1,666.7", "1.666,67"), "5000")
}

test "a tie can have gone either way" {
  expect fits(4, each("187", "188"), "750")
  expect fits(4, each("187.2", "187.3"), "749")
  expect not fits(4, "187.2", "749.000001")
  expect not fits(4, "187.3", "748.999999")
}

test "a size in any unit has to be within half a millimetre" {
  expect fits(3, "1.667", "5000", :m)
  expect not fits(3, "1.67", "5000", :m)
  expect fits(2, "18", each("359", "361"), :cm)
  expect not fits(2, "18", each("358.999999", "361.000001"), :cm)
}

test "one part isn't a total divided" { expect not fits(1, "183", "183.3") }

test "a last digit can be finer than a nanometre" {
  expect fits(20, "100.0000000", "2000.000001")
  expect not fits(19, "100.0000000", "1900.000001")
  expect not fits(20, "100.{"0".repeat(50)}", "2000.000001")
}

test "the last mark and the total keep all of the total's digits" {
  expect converted("2 @ 127 = 254.25 mm\n") == """
    10" [2 @ 127] = 10" [254.25 mm]
        part   size             mark from start
        1      5" [127 mm]      5" [127.1 mm]
        2      5" [127 mm]      10" [254.25 mm]
        total  10" [254.25 mm]

    """
}

test "a part's limit holds for both its printed size and its exact one" {
  // 7" is 177.8 mm, and 7 1/16" is 179.3875 mm.
  (size, total, cell) = each(
    ("179 mm max", "358.8", `7" [179 mm, down]`),
    ("178 mm max", "355.4", `6 15/16" [178 mm, down]`),
    ("178 mm min", "355.4", `7 1/16" [178 mm, up]`),
    ("179 mm min", "358.8", `7 1/8" [179 mm, up]`),
  )

  text = "2 @ {size}{each(" =", ", total")} {total} mm"
  expect plan.convert(text, Shop {}).text.count("  {cell}") == 2
}

test "a total's limit is on the stated total" {
  // The printed sizes come to 356 mm and 358 mm, which are on the other side of a mark.
  expect converted("Max width: 2 @ 178 = 355.4 mm").contains(`total  1' 1 15/16" [355.4 mm, down]`)
  expect converted("2 @ 179 mm, total 358.8 mm min").contains(`total  1' 2 3/16" [358.8 mm, up]`)
  expect refusal("2 @ 178 mm min, total 355.4 mm max") == :too_fine
}

test "a limit's drift is measured from the total's positions" {
  _ = converted("4 @ 178 mm max = 712.7 mm")
  _ = converted_despite(:drift, "4 @ 178 mm max = 712.8 mm")
}

test "a part that's printed as nothing doesn't vanish" {
  expect converted_despite(:finer_fraction, "3 @ 0 = 1 mm").count(`1/64" [0 mm]`) == 3
}

test "the printed size decides whether a part is stock" {
  shop = Shop { stock: stock.parse_table("140 = 5 1/2\n88.9 = 3 1/2") }
  expect not converted("2 @ 89 = 177.8 mm", shop).contains("stock")
  expect converted_despite(:total_short(`1/16"`), "3 @ 140 = 421 mm\n", shop) == """
    1' 4 1/2" [3 @ 140, stock] = 1' 4 1/2" [421 mm]
        part   size                    mark from start
        1      5 1/2" [140 mm, stock]  5 1/2" [140.3 mm]
        2      5 1/2" [140 mm, stock]  11" [280.7 mm]
        3      5 1/2" [140 mm, stock]  1' 4 1/2" [421 mm]
        total  1' 4 1/2" [421 mm]

    """
}
