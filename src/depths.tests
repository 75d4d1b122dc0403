fn band_at(bands: Bands, depth: Depth) -> Text { bands.name(bands.find(depth)) }

test "a depth on a boundary is in the deeper band" {
  bands = Bands.parse("70,300") else panic("those rise")
  expect band_at(bands, -2.0) == "<70"
  expect band_at(bands, 69.999) == "<70"
  expect band_at(bands, 70.0) == "70-300"
  expect band_at(bands, 300.0) == ">=300"
}

test "boundaries can be chosen" {
  expect Bands.parse("12.5, 60") is some(bands) and band_at(bands, 12.5) == "12.5-60"
  expect Bands.parse("none") is some(single) and band_at(single, 600.0) == "all"
  expect Bands.parse(each("", "70,70", "300,70", "70,", "deep", "70000")) is none
}
