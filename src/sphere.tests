import math { tau }
import random
import ./samples { pick }

test "a place is within no distance of itself, however it's written" {
  here = Reach.of(0.0)
  expect here.spans(Point.at(-17.3, 180.0), Point.at(-17.3, -180.0))
  expect here.spans(Point.at(90.0, 12.0), Point.at(90.0, -133.0))
  expect not here.spans(Point.at(-35.0, -72.0), Point.at(-35.00001, -72.0))  // That's 1.1 m.
}

// Where a great circle leads, by the navigator's formulas.
fn travel(latitude: F64, longitude: F64, bearing: F64, km: F64) -> Point {
  (start, arc) = (latitude.to_radians(), km / 6371.0)
  sine = start.sin() * arc.cos() + start.cos() * arc.sin() * bearing.cos()
  turn = (bearing.sin() * arc.sin() * start.cos()).atan2(arc.cos() - start.sin() * sine)
  east = longitude + turn.to_degrees()
  Point.at(
    Latitude(sine.asin().to_degrees()),
    Longitude(
      if east > 180.0 { east - 360.0 } else if east < -180.0 { east + 360.0 } else { east }
    ),
  )
}

test "a distance is right to within a meter, in any direction" (seed: u32) {
  var rng = random.new(seed)
  for _ in 0..100 {
    latitude = Latitude(rng.float() * 179.0 - 89.5)
    longitude = Longitude(pick(edit rng, [180.0, -179.9, rng.float() * 360.0 - 180.0]))
    km = Km(pick(edit rng, [0.0, 0.002, 40.0, 2000.0, rng.float() * 2000.0]))
    (start, bearing) = (Point.at(latitude, longitude), rng.float() * tau)
    expect Reach.of(km).spans(start, travel(latitude, longitude, bearing, km + 0.00096))
    expect not Reach.of(km).spans(start, travel(latitude, longitude, bearing, km + 0.001))
  }
}

test "no window reaches the far side of the globe" {
  expect not Reach.of(2000.0).spans(Point.at(35.26, 45.0), Point.at(-35.26, -135.0))
}
