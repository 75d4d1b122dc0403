import random { Rng }
import ./samples { pick }

// Some of the cells of an uneven checkerboard, whose lines may be very close together.
fn any_segments(edit rng: Rng) -> Segments {
  (parallels, meridians) = (any_lines(edit rng, 90.0), any_lines(edit rng, 180.0))
  var text = "name,south,north,west,east\n"
  for y in 1..parallels.size {
    for x in 1..meridians.size {
      if (x, y) != (1, 1) and rng.below(3) == 0 { continue }
      text.add(
        "{rng.below(9)},{parallels[y - 1]},{parallels[y]},{meridians[x - 1]},{meridians[x]}\n"
      )
    }
  }

  Segments.parse(text)
}

fn any_lines(edit rng: Rng, limit: F64) -> List<F64> {
  var lines: List<F64> = [pick(edit rng, [-limit, -30.1, -0.0002, 0.0, 17.00005])]
  for _ in 0..1 + rng.below(5) {
    gap = pick(edit rng, [0.00001, 0.0001, 0.0128, 0.1, 0.14, 3.0, 3.0, 400.0])
    lines.push(min((lines[lines.size - 1] + gap).round_to(5), limit))
  }

  lines.dedup()
  lines
}

fn units_around(edit rng: Rng, edges: [F64]) -> Column {
  var column = [i32(0); max_rows]
  for edit units in column {
    reach = pick(edit rng, [3, 3, 200, 4_000_000])
    units = i32(Int(unit_of(pick(edit rng, edges))) + rng.below(2 * reach) - reach)
  }

  column
}

fn located(segments: Segments, latitudes: Column, longitudes: Column) -> [Answer; max_rows] {
  var scratch = Scratch.new(), found = [Answer(0); max_rows]
  Grid.of(segments).locate(latitudes, longitudes, max_groups, edit scratch, edit found)
  found
}

// The least and greatest numbers with 12 decimals that start with these units.
fn ends_of_unit(units: Int) -> [F64; 2] {
  (exact, dropped) = (units * 100_000_000, 99_999_999)
  low = if units <= 0 { exact - dropped } else { exact }
  high = if units >= 0 { exact + dropped } else { exact }
  [F64.from_decimal(low, -12), F64.from_decimal(high, -12)]
}

test "an answer is the plain search's, wherever the place is in its unit" (seed: u32) {
  var rng = random.new(seed)
  segments = any_segments(edit rng)
  latitudes = units_around(edit rng, segments.boxes.souths + segments.boxes.norths)
  longitudes = units_around(edit rng, segments.boxes.wests + segments.boxes.easts)
  for at, answer in located(segments, latitudes, longitudes) {
    if answer == unsure { continue }
    for latitude in ends_of_unit(latitudes[at]) {
      for longitude in ends_of_unit(longitudes[at]) {
        expect (segments.find(latitude, longitude) else outside) == answer
      }
    }
  }
}

test "only the units that touch an edge are unsure" {
  segments = Segments.parse("name,south,north,west,east\nA,-30,-20,-72,-70\nB,-40,-30,-73,-71\n")
  var latitudes = [i32(-350_000); max_rows], longitudes = [i32(-715_000); max_rows]
  for at in 0..4 {
    (latitudes[at], longitudes[4 + at]) = (i32(-300_002 + at), i32(-710_002 + at))
  }

  expect located(segments, latitudes, longitudes)[..8] == [1, 1, unsure, 0, 1, 1, unsure, outside]
}
