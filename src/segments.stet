// Fault segments. Each is one or more boxes of latitude and longitude, which include their edges.
import csv
import unicode
import ./small_files

pub type Latitude = F64 where -90.0 <= it <= 90.0, "must be from -90 to 90"
pub type Longitude = F64 where -180.0 <= it <= 180.0, "must be from -180 to 180"

// Bytes that aren't UTF-8 are all read as U+FFFD, which would make different names one.
type Name = Text
  where not it.is_blank(), "can't be blank", not it.contains("\u{fffd}"), "isn't UTF-8 text"

data Area { name: Name, south: Latitude, north: Latitude, west: Longitude, east: Longitude }
Area is csv.Csv

// The boxes in the order they're listed, with a list for each edge, so that vector code can search
// them. `segments` has positions in `names`.
pub data Boxes {
  souths: List<Latitude> = [],
  norths: List<Latitude> = [],
  wests: List<Longitude> = [],
  easts: List<Longitude> = [],
  segments: List<Size> = [],
} where souths.size == norths.size == wests.size == easts.size == segments.size

pub type Segments { pub readonly names: List<Text>, pub readonly boxes: Boxes }
  // Each box is part of a segment, and no two segments have one name.
  claim every segment in @boxes.segments { segment < @names.size }
  claim every later in 0..@names.size {
    every at in 0..later { @names[at] != @names[later] }
  }

  // Boxes share at most an edge, so their order decides nothing else.
  claim every later in 0..@boxes.segments.size {
    every at in 0..later { are_apart(@boxes, at, later) }
  }

spec fn are_apart(boxes: Boxes, one: Int, other: Int) -> Bool {
  require 0 <= one < other < boxes.segments.size

  boxes.norths[one] <= boxes.souths[other]
    or boxes.norths[other] <= boxes.souths[one]
    or boxes.easts[one] <= boxes.wests[other]
    or boxes.easts[other] <= boxes.wests[one]
}

pub type Problem = no_segments | empty_box(line: Size) | overlap(line: Size, other: Text)

Problem is Shown {
  fn text(self) -> Text {
    match self {
      :no_segments => "there are no segments"
      :empty_box(line) => "line {line}: south must be below north, and west below east"
      :overlap(line, other) => "line {line}: this box overlaps one of {other}"
    }
  }
}

pub fn Segments.parse(text: Str) -> Segments {
  var rows = small_files.open(text), names = List<Text>()
  var areas = List<Area>(), segments = List<Size>()
  while rows.next() {
    invariant every later in 0..areas.size {
      every at in 0..later { not areas[at].overlaps(areas[later]) }
    }

    area = small_files.decode<Area>(rows)
    if area.south >= area.north or area.west >= area.east { fail Problem.empty_box(rows.line) }
    if areas.first_where(earlier => earlier.overlaps(area)) is some(other) {
      fail Problem.overlap(rows.line, other.name)
    }

    name = unicode.nfc(unicode.trim(area.name))
    segment = names.find(name) else names.size
    if segment == names.size { names.push(name) }
    areas.push(area)
    segments.push(segment)
  }

  if names.is_empty() { fail Problem.no_segments }
  boxes = Boxes {
    souths: areas.map(area => area.south),
    norths: areas.map(area => area.north),
    wests: areas.map(area => area.west),
    easts: areas.map(area => area.east),
    segments,
  }

  Segments { names, boxes }
}

// The one segment that has this place. An edge that boxes share goes to the first that's listed.
pub simd fn Segments.find(self, latitude: F64, longitude: F64) -> Size? {
  claim if result is some(segment) { segment < @names.size }

  // No place inside a box or on its edge is lost, and none outside is taken in.
  claim (result is not none)
    == any at in 0..@boxes.segments.size { is_within(@boxes, at, latitude, longitude) }

  claim if result is some(segment) {
    any at in 0..@boxes.segments.size {
      @boxes.segments[at] == segment
        and is_within(@boxes, at, latitude, longitude)
        and every earlier in 0..at { not is_within(@boxes, earlier, latitude, longitude) }
    }
  }

  for at in 0..@boxes.segments.size {
    if @boxes.has(at, latitude, longitude) { return @boxes.segments[at] }
  }

  none
}

spec fn is_within(boxes: Boxes, at: Int, latitude: F64, longitude: F64) -> Bool {
  require 0 <= at < boxes.segments.size

  boxes.souths[at] <= latitude <= boxes.norths[at]
    and boxes.wests[at] <= longitude <= boxes.easts[at]
}

inline fn Boxes.has(self, at: Size, latitude: F64, longitude: F64) -> Bool {
  (@souths[at] <= latitude)
    & (latitude <= @norths[at])
    & (@wests[at] <= longitude)
    & (longitude <= @easts[at])
}

// Sharing an edge or a corner isn't overlapping.
fn Area.overlaps(self, other: Area) -> Bool {
  @south < other.north and other.south < @north and @west < other.east and other.west < @east
}
