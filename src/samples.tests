// Generates catalogs in every form that's allowed, with values that are often on a boundary.
import random { Rng }
import ./catalog { Columns }

// `count` columns, with the needed ones first as in a download, or else anywhere.
pub fn any_columns(edit rng: Rng) -> Columns {
  count = pick(edit rng, [5, 5, 6, 7, 22])
  var order = List.filled_by(count, at => Size(at))
  if rng.below(3) == 0 { rng.shuffle(edit order) }
  [time, latitude, longitude, depth, magnitude, ..] = order else panic("there are at least five")
  Columns { count, time, latitude, longitude, depth, magnitude }
}

// Rows that are all valid. One cell in `rarity` has an unusual form.
pub fn any_rows(edit rng: Rng, columns: Columns, count: Size, rarity: Int) -> List<u8> {
  var text = ""
  ending = pick(edit rng, ["\n", "\n", "\r\n"])
  for _ in 0..count {
    for column in 0..columns.count {
      if column > 0 { text.push(',') }
      cell = any_cell(edit rng, columns, column, rng.below(rarity) == 0)
      needs_quotes = cell.find_in(ascii_set(",\"\r\n")) is not none
      if needs_quotes or rng.below(4 * rarity) == 0 {
        text.add("\"{cell.replace("\"", "\"\"")}\"")
      } else {
        text.add(cell)
      }
    }

    text.add(
      if rng.below(rarity) == 0 { pick(edit rng, ["\r\n", "\n\n", "\n\r\n"]) } else { ending }
    )
  }

  text.into_bytes()
}

// Changes, adds or removes one byte.
pub fn damage(edit rng: Rng, edit text: List<u8>) {
  if text.is_empty() { return }
  at = rng.below(text.size)
  byte = if rng.below(5) == 0 {
    u8(rng.below(256))
  } else {
    pick(edit rng, ",\"\r\n-. 0369:/".bytes)
  }

  match rng.below(4) {
    0 => text.insert(at, byte)
    1 => _ = text.remove(at)
    else => text[at] = byte
  }
}

pub fn pick<T: Copy>(edit rng: Rng, choices: [T]) -> T { choices[rng.below(choices.size)] }

fn any_cell(edit rng: Rng, columns: Columns, column: Size, is_unusual: Bool) -> Text {
  if column == columns.time { return any_time(edit rng, is_unusual) }
  (usual, unusual): (List<Str>, List<Str>) = if column == columns.latitude {
    (["-30", "-29", "-20", "-19", "-0", "0", "4"], ["-90", "90.0", "89.99999", "-3e1", "-030.1"])
  } else if column == columns.longitude {
    (["-72", "-71", "-70", "-69", "-0", "0", "179"], ["-180", "180.00", "+1", "-.5", " -70. "])
  } else if column == columns.depth {
    (["69", "70", "299", "300", "0", "-0", "-9"], ["", " ", "\u{a0}", "1000", "-10", "7e1", "0070"])
  } else if column == columns.magnitude {
    (["0", "2", "4", "8", "-0", "-4"], ["", "\t4.25\n", "9.949", "-5.05", "04.2", "4.", ".35"])
  } else if is_unusual {
    return pick(edit rng, [
      "a \"b\"",
      "\"",
      "a\nb",
      "a\rb",
      " \r\n",
      ", a",
      "\",\n",
      " ",
      "x".repeat(70),
    ])
  } else {
    return pick(edit rng, ["", "mb", "0.5", "us70", "36 km W of Aysén, Chile"])
  }

  if is_unusual { pick(edit rng, unusual) } else { pick(edit rng, usual) + any_fraction(edit rng) }
}

fn any_fraction(edit rng: Rng) -> Text {
  places = pick(edit rng, [0, 1, 2, 2, 3, 4, 4, 5, 7, 12, 18])
  var text: Text = if places > 0 { "." } else { "" }

  // Runs of zeros and nines put a value just beside a boundary.
  run = pick(edit rng, ["0", "9", "", ""])
  for place in 0..places {
    is_free = run == "" or ((place == 0 or place == places - 1) and rng.below(2) == 0)
    if is_free { text.add_int(rng.below(10)) } else { text.add(run) }
  }

  text
}

fn any_time(edit rng: Rng, is_unusual: Bool) -> Text {
  day = pick(edit rng, ["2003-12-31", "2004-01-01", "2004-02-29", "2009-06-30", "2010-10-10"])
  if not is_unusual {
    return "{day}T{rng.below(24).zero_pad(2)}:59:{rng.below(60).zero_pad(2)}.{100 + rng.below(900)}Z"
  }

  if rng.below(8) == 0 {
    return pick(edit rng, ["2008-12-31T23:59:60Z", "2000-02-29", "0000-01-01", "9999-12-31"])
  }

  day + pick(edit rng, [
    "", " ", " 23:59:59", "t00:00:00z", "T22:00:00-03:00", "T00:30:00+01", " 12:00:00.5+00:00",
  ])
}
