// Made-up input files that the tests of several rules share.
import ../magnitudes { Magnitude }
import ../synthetic { ideal }

pub const header = "time,latitude,longitude,depth,mag\n"
pub const segments_header = "name,south,north,west,east\n"
pub const maule = segments_header + "Maule,-38,-30,-75,-70\n"

pub const three_segments =
  segments_header + "North,-30,-20,-75,-68\nCenter,-40,-30,-75,-68\nSouth,-50,-40,-75,-68\n"

pub fn catalog_of(lines: [Str]) -> Text { header + lines.map(line => "{line}\n").join("") }
pub fn changes_on(days: [Str]) -> Text { "date\n" + days.map(day => "{day}\n").join("") }

pub fn rows(day: Str, latitude: Int, events: [Magnitude]) -> Text {
  events.map(event => "{day},{latitude},-71,30,{magnitudes.format(event)}\n").join("")
}

// In 2004 the network's reach goes from magnitude 4 to 3. North stays as it was, with ten times the
// events on record. Center's activity doubles. South has too few events at first.
pub fn sample_catalog() -> Text {
  header
    + rows("2003-12-31", -25, ideal(100, 40))
    + rows("2004-01-01", -25, ideal(1000, 30))
    + rows("2001-05-05", -35, ideal(100, 40))
    + rows("2006-05-05", -35, ideal(2000, 30))
    + rows("2001-05-05", -45, ideal(10, 40))
    + rows("2006-05-05", -45, ideal(100, 30))
    + "1960-05-22,-38,-73,25,9.5\n2001-01-01,35,139,10,5\n2001-01-01,-35,-71,10,\n"
}

// The options for `sample_catalog`, and for a catalog of 2010.
pub const eight_years = "--depths none --from 2000-01-01 --through 2007-12-31"
pub const in_2010 = "--from 2010-01-01 --through 2010-12-31"
