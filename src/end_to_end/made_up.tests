// Made-up input files that the tests of several rules share.
import time { Date }
import ../clusters { date }
import ../magnitudes { Magnitude }
import ../synthetic { ideal }

pub const header = "time,latitude,longitude,depth,mag\n"
pub const segments_header = "name,south,north,west,east\n"
pub const maule = segments_header + "Maule,-38,-30,-75,-70\n"

pub const north_box = segments_header + "North,-25,-20,-72,-70\n"
pub const north_and_south_boxes = north_box + "South,-35,-31,-72,-70\n"

pub const three_segments =
  segments_header + "North,-30,-20,-75,-68\nCenter,-40,-30,-75,-68\nSouth,-50,-40,-75,-68\n"

pub fn catalog_of(lines: [Str]) -> Text { header + lines.map(line => "{line}\n").join("") }
pub fn changes_on(days: [Str]) -> Text { "date\n" + days.map(day => "{day}\n").join("") }

pub fn rows(day: Str, latitude: Int, events: [Magnitude]) -> Text {
  events.map(event => "{day},{latitude},-71,30,{magnitudes.format(event)}\n").join("")
}

// In 2004 the network's reach goes from magnitude 4 to 3. North stays as it was, with ten times the
// events on record. Center's activity doubles. South has too few events at first.
pub fn sample_catalog() -> Text {
  header
    + rows("2003-12-31", -25, ideal(100, 40))
    + rows("2004-01-01", -25, ideal(1000, 30))
    + rows("2001-05-05", -35, ideal(100, 40))
    + rows("2006-05-05", -35, ideal(2000, 30))
    + rows("2001-05-05", -45, ideal(10, 40))
    + rows("2006-05-05", -45, ideal(100, 30))
    + "1960-05-22,-38,-73,25,9.5\n2001-01-01,35,139,10,5\n2001-01-01,-35,-71,10,\n"
}

// The options for `sample_catalog`, and for a catalog of 2010.
pub const eight_years = "--depths none --from 2000-01-01 --through 2007-12-31"
pub const in_2010 = "--from 2010-01-01 --through 2010-12-31"

// A year of events, from the largest down. `counts` has how many there are of each tenth from
// `smallest` up.
pub fn year_of(year: Int, latitude: Int, smallest: Int, counts: [Int]) -> Text {
  start = Date { year, month: 1, day: 1 }.day_number()
  var lines = List<Text>()
  for step, count in reverse counts {
    magnitude = magnitudes.format(Magnitude(smallest + step))
    for _ in 0..count {
      lines.push("{date(start + lines.size * 37 % 360)},{latitude},-71,20,{magnitude}\n")
    }
  }

  lines.join("")
}

// North is steady, and its network's cutoff goes from 3.2 in 2021 to 3.0 in this year.
pub fn north_improving_in(year: Int) -> Text {
  year_of(2021, -22, 32, [5, 3, 2, 2, 1, 0, 0, 1])
    + year_of(year, -22, 30, [13, 7, 5, 4, 2, 1, 1, 0, 0, 1])
}

// The options for such years, which have few events.
pub const from_2021 = "--depths none --min-events 10 --margin 0 --from 2021-01-01"
pub const two_years = from_2021 + " --through 2022-12-31"
