import ./number { Number, Unit }

// `total` is in millimetres.
fn fits(count: Int, digits: Str, total: Str, unit: Unit = :mm) -> Bool {
  size = Number { digits, unit: none }
  whole = Number { digits: total, unit: none }.length(:mm)
  is_rounded_size(size.length(unit), size.precision(unit), count, whole)
}

test "a size is rounded to its last written digit, even if that's a zero" {
  expect fits(3, each("183", "183.3", "183,3", "183.33", "183.333333"), "550")
  expect not fits(3, each("180", "184", "183.0", "183.4", "183.30", "183.3333330"), "550")
  expect fits(3, each("1,667", "1,666.7", "1.666,67"), "5000")
}

test "a tie can have gone either way" {
  expect fits(4, each("187", "188"), "750")
  expect fits(4, each("187.2", "187.3"), "749")
  expect not fits(4, "187.2", "749.000001")
  expect not fits(4, "187.3", "748.999999")
}

test "a size in any unit has to be within half a millimetre" {
  expect fits(3, "1.667", "5000", :m)
  expect not fits(3, "1.67", "5000", :m)
  expect fits(2, "18", each("359", "361"), :cm)
  expect not fits(2, "18", each("358.999999", "361.000001"), :cm)
}

test "one part isn't a total divided" { expect not fits(1, "183", "183.3") }

test "a last digit can be finer than a nanometre" {
  expect fits(20, "100.0000000", "2000.000001")
  expect not fits(19, "100.0000000", "1900.000001")
  expect not fits(20, "100.{"0".repeat(50)}", "2000.000001")
}
