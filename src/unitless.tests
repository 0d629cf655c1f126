import ./helpers { converted }
import ./plan { Shop }
import ./lumber

fn assumed(text: Str) -> Text {
  converted(text, Shop { assumes_mm: true, lumber: lumber.parse_table("38x140 = 2x6") })
}

test "large numbers are lengths, and small ones are counts" {
  expect assumed("Joist | 12 | 3600") == `Joist | 12 | 11' 9 3/4" [3600]`
  expect assumed("38x140 at 400 crs") == `2x6 [38x140] at 1' 3 11/16" [400, down] crs`
  expect assumed("120 @ 254") == `120 @ 10" [254]`
}

test "a chain needs no unit" {
  expect assumed("140 + 5 + 140 + 5")
    .starts_with(`5 1/2" [140] + 3/16" [5] + 5 9/16" [140] + 3/16" [5]`)
  expect assumed("2 x (140 + 5) + 140").starts_with(`11 7/16" [2 x (140 + 5)] + 5 1/2" [140]`)
}

test "other numbers are left alone" {
  text = "2027-01-08, 200 kg, 150 m², $450, No. 1234, 500 pcs"
  expect assumed(text) == text
  expect assumed("300 x 400 cm") == converted("300 x 400 cm")
}
