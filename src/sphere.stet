// Distances on the globe. A place is a point in space, in whole centimeters from the center, so
// that comparing distances is exact. The nearer by a straight line is the nearer by great circle.
import ./segments { Latitude, Longitude }
import ./windows { Km }

const radius = 637_100_000
const cm_per_km = 100_000.0

// A distance is judged to within a meter, and errs toward near. Rounding two points changes theirs
// by less than 2 cm.
const slack = 98.0

pub type Coordinate = i32 where -radius <= it <= radius
pub data Point { x: Coordinate, y: Coordinate, z: Coordinate }

pub fn Point.at(latitude: Latitude, longitude: Longitude) -> Point {
  (north, east) = (latitude.to_radians(), longitude.to_radians())
  Point {
    x: coordinate(north.cos() * east.cos()),
    y: coordinate(north.cos() * east.sin()),
    z: coordinate(north.sin()),
  }
}

fn coordinate(radii: F64) -> Coordinate {
  Coordinate((radii * F64(radius)).round().to_int() else panic("it's from -1 to 1"))
}

pub fn Point.squared_distance(self, other: Point) -> Int {
  square(Int(@x) - other.x) + square(Int(@y) - other.y) + square(Int(@z) - other.z)
}

fn square(number: Int) -> Int { number * number }

// A distance by great circle, as the square of the straight line between its ends.
pub data Reach { squared: Int }

pub fn Reach.of(km: Km) -> Reach {
  chord = 2.0 * F64(radius) * ((km * cm_per_km + slack) / (2.0 * F64(radius))).sin()
  Reach { squared: (chord * chord).floor().to_int() else panic("it's less than the globe") }
}

pub fn Reach.spans(self, one: Point, other: Point) -> Bool {
  one.squared_distance(other) <= @squared
}
