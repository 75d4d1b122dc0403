// Fault segments. Each is one or more boxes of latitude and longitude, which include their edges.
import csv

pub type Latitude = F64 where -90.0 <= it <= 90.0, "must be from -90 to 90"
pub type Longitude = F64 where -180.0 <= it <= 180.0, "must be from -180 to 180"
type Name = Text where not it.is_blank(), "can't be blank"

data Area { name: Name, south: Latitude, north: Latitude, west: Longitude, east: Longitude }
Area is csv.Csv

// `segment` is a position in `names`.
data Part { area: Area, segment: Size }

pub type Segments { pub readonly names: List<Text>, parts: List<Part> }

pub type Problem = no_segments | empty_box(line: Size) | overlap(line: Size, other: Text)

Problem is Shown {
  fn text(self) -> Text {
    match self {
      :no_segments => "there are no segments"
      :empty_box(line) => "line {line}: south must be below north, and west below east"
      :overlap(line, other) => "line {line}: this box overlaps one of {other}"
    }
  }
}

pub fn Segments.parse(text: Str) -> Segments {
  var rows = csv.named_reader(text, ','), names = List<Text>(), parts = List<Part>()
  rows.rename_columns(name => name.trim().lower_ascii())
  while rows.next() {
    area = rows.decode<Area>(csv.RecordOptions { trim_cells: true })
    if area.south >= area.north or area.west >= area.east { fail Problem.empty_box(rows.line) }
    if parts.first_where(part => part.area.overlaps(area)) is some(other) {
      fail Problem.overlap(rows.line, other.area.name)
    }

    segment = names.find(area.name) else names.size
    if segment == names.size { names.push(area.name) }
    parts.push(Part { area, segment })
  }

  if names.is_empty() { fail Problem.no_segments }
  Segments { names, parts }
}

// The one segment that has this place. An edge that boxes share goes to the first that's listed.
pub fn Segments.find(self, latitude: Latitude, longitude: Longitude) -> Size? {
  // No place inside a box or on its edge is lost, and none outside is taken in.
  claim (result is not none) == any part in @parts { is_within(part.area, latitude, longitude) }
  claim if result is some(segment) {
    any at in 0..@parts.size {
      @parts[at].segment == segment
        and is_within(@parts[at].area, latitude, longitude)
        and every earlier in 0..at { not is_within(@parts[earlier].area, latitude, longitude) }
    }
  }

  for part in @parts {
    if part.area.has(latitude, longitude) { return part.segment }
  }

  none
}

spec fn is_within(area: Area, latitude: F64, longitude: F64) -> Bool {
  area.south <= latitude <= area.north and area.west <= longitude <= area.east
}

// A catalog is in order of time and not place, so four branches here would be hard to predict.
fn Area.has(self, latitude: Latitude, longitude: Longitude) -> Bool {
  (@south <= latitude) & (latitude <= @north) & (@west <= longitude) & (longitude <= @east)
}

// Sharing an edge or a corner isn't overlapping.
fn Area.overlaps(self, other: Area) -> Bool {
  @south < other.north and other.south < @north and @west < other.east and other.west < @east
}
