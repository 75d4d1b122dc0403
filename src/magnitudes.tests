type Hundredths = Decimal(2)

test "every hundredth rounds to its nearest tenth, and a half goes up" {
  for units in -505..995 {
    expect parse(Hundredths.units(units).text()) == Magnitude((units + 5).floor_div(10))
  }
}

test "a magnitude reads back as it's printed" (magnitude: Magnitude) {
  expect parse(format(magnitude)) == magnitude
}

test "placeholders and words aren't magnitudes" {
  expect parse(each("9.99", "-9.9", "99", "1e300", "nan", "", "4,2", "M4")) is none
}

expect format(-3) == "-0.3"
expect format(40) == "4.0"
