// Generates catalogs whose events are so close that they often tie, or are on a window's last day.
import random { Rng }
import time { Date }
import ./catalog { Event }
import ./magnitudes { Magnitude }
import ./samples { pick }
import ./segments { Boxes, Latitude, Longitude, Segments }
import ./windows { Window, Windows }
import ./depths

pub fn date(number: Int) -> Date { Date.from_day_number(time.DayNumber(number)) }

// They're on days 0 to 29, within a degree of where the equator meets longitude 180.
pub fn any_events(edit rng: Rng, count: Size) -> List<Event> {
  List.filled_by(count, _ => Event {
    day: date(rng.below(30)),
    latitude: Latitude(0.25 * F64(rng.below(9) - 4)),
    longitude: Longitude(pick(edit rng, [179.0, 179.5, 179.75, 180.0, -180.0, -179.75, -179.0])),
    depth: pick(edit rng, [none, some(depths.Depth(20.0)), some(20.0), some(100.0), some(100.0)]),
    magnitude: if rng.below(10) == 0 { none } else { Magnitude(rng.below(1 + rng.below(8)) - 1) },
  })
}

// A larger magnitude may have a smaller window.
pub fn any_windows(edit rng: Rng) -> Windows {
  var sizes: List<Text> = ["-0.1", "0", "0.2", "0.3", "0.5"]
  rng.shuffle(edit sizes)
  rows = sizes[..1 + rng.below(4)].map(size => {
    "{size},{pick(edit rng, [0, 30, 30, 60, 2000])},{pick(edit rng, [0, 1, 2, 5, 5, 36_500])}\n"
  })

  Windows.parse("mag,km,days\n" + rows.join(""))
}

// The rest is the plain version, which checks every pair.

pub fn plain_window(event: Event, windows: Windows) -> Window? {
  for tenths in reverse magnitudes.lowest..=Int(try event.magnitude) {
    if windows.rows.first_where(row => row.magnitude == tenths) is some(row) { return row }
  }

  none
}

// By the haversine formula.
pub fn plain_km(event: Event, latitude: F64, longitude: F64) -> F64 {
  (one, other) = (event.latitude.to_radians(), latitude.to_radians())
  across = ((event.longitude - longitude).to_radians() / 2.0).sin().powi(2)
  2.0 * 6371.0
    * (((one - other) / 2.0).sin().powi(2) + one.cos() * other.cos() * across).sqrt().asin()
}

pub fn is_plain_aftershock(event: Event, all: [Event], windows: Windows) -> Bool {
  own = event.magnitude else return false
  all.any(other => {
    other.magnitude is some(theirs)
      and (own < theirs or (own == theirs and other.day < event.day))
      and plain_window(other, windows) is some(window)
      and 0 <= time.days_between(other.day, event.day) <= window.days
      and plain_km(other, event.latitude, event.longitude) <= window.km + 0.0005
  })
}

// They're near those events, on both sides of longitude 180. The last has nearly every longitude.
pub fn small_segments() -> Segments {
  Segments.parse(
    "name,south,north,west,east\nWest,-0.5,0.5,179.5,180\nEast,-0.5,0,-180,-179.5\n"
      + "East,0,0.5,-179.75,-179\nRing,0.75,2,-179.75,179\n"
  )
}

pub fn plain_pauses(
  event: Event,
  boxes: Boxes,
  segment: Int,
  windows: Windows,
  pause_mag: Magnitude?,
) -> Bool {
  window = plain_window(event, windows) else return false
  if (event.magnitude else return false) < (pause_mag else return false) { return false }
  for box, owner in boxes.segments {
    latitude = max(boxes.souths[box], min(event.latitude, boxes.norths[box]))
    for turn in [-360.0, 0.0, 360.0] {
      longitude = max(boxes.wests[box], min(event.longitude + turn, boxes.easts[box]))
      if owner == segment and plain_km(event, latitude, longitude) <= window.km + 0.0005 {
        return true
      }
    }
  }

  false
}

pub fn is_plain_paused(day: Date, pausing: [Event], windows: Windows) -> Bool {
  pausing.any(event => {
    plain_window(event, windows) is some(window)
      and 1 <= time.days_between(event.day, day) <= window.days
  })
}
