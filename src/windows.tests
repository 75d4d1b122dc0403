const header = "mag,km,days\n"

test "an event has the window of the largest magnitude at or below its own" {
  windows = Windows.parse(header + "7,150,100\n4,30,10\n5.0,40.5,30\n")
  expect windows.find(39) is none
  expect windows.find(each(40, 49)) == Window { magnitude: 40, km: 30.0, days: 10 }
  expect windows.find(each(50, 69)) == Window { magnitude: 50, km: 40.5, days: 30 }
  expect windows.find(each(70, 99)) == Window { magnitude: 70, km: 150.0, days: 100 }
}

test "columns go by name, and values may be at their limits" {
  windows =
    Windows.parse("\u{feff}Days, note, KM, Mag\r\n0, a, 0, -5\r\n36500.0, b, 2000, 9.90\r\n")
  expect windows.rows == [
    Window { magnitude: -50, km: 0.0, days: 0 },
    Window { magnitude: 99, km: 2000.0, days: 36_500 },
  ]
}

fn refusal(text: Str) -> Text {
  _ = Windows.parse(text) catch error { return "{error}" }
  "accepted"
}

test "a bad row is refused by its line" {
  row = each(
    "4.05,1,1",
    "-5.1,1,1",
    "10,1,1",
    ",1,1",
    "5.0,1,1",
    "4,-1,1",
    "4,2000.1,1",
    "4,nan,1",
    "4,,1",
    "4,1,-1",
    "4,1,36501",
    "4,1,1.5",
    "4,1,",
    "4,1",
    "4,1,1,1",
    "4,\"1,1",
  )

  expect refusal("{header}5,40,30\n\n{row}\n").contains("line 4")
}

test "a bad header, or one with no rows, is refused by its line" {
  expect refusal(header) == "line 1: no rows follow the header"
  expect refusal("\nmag,km\n5,40\n") == "line 2: the header has no column named days"
  expect refusal(each("", "5,40,30\n")) == "line 1: the header has no column named mag"
  expect refusal("mag,km,days,MAG\n5,40,30,5\n").contains("line 1")
}
