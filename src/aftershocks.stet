// Tells aftershocks from independent earthquakes.
import parallel
import ./catalog { Event }
import ./magnitudes { Magnitude, bin_count, lowest }
import ./nearby { Scale, Search, Spot, Tree }
import ./sphere { Point, Reach }
import ./windows { Days, Windows }

// The rule for one pair of rows.
pub spec fn is_aftershock_of(event: Event, cause: Event, windows: Windows) -> Bool {
  days_after = event.day.day_number() - cause.day.day_number()
  event.magnitude is some(own)
    and cause.magnitude is some(theirs)
    and windows.find(theirs) is some(window)
    and 0 <= days_after <= window.days
    and Reach.of(window.km).spans(place_of(event), place_of(cause))
    and (own < theirs or (own == theirs and days_after > 0))
}

// Every row that has a window, by magnitude, from the smallest up.
pub type Causes { levels: List<Level?> }

// With a tree for each magnitude, a search never has to pass over events that are too small.
type Level { reach: Reach, days: Days, tree: Tree }

pub fn Causes.of(events: [Event], windows: Windows) -> Causes {
  var by_magnitude = List.filled_by(bin_count, _ => List<Spot>())
  for event in events {
    magnitude = event.magnitude else continue
    by_magnitude[Int(magnitude) - lowest].push(spot_of(event))
  }

  levels = parallel.filled_by(bin_count, bin => {
    Level.of(by_magnitude[bin], Magnitude(bin + lowest), windows)
  })

  Causes { levels }
}

fn Level.of(spots: [Spot], magnitude: Magnitude, windows: Windows) -> Level? {
  window = try windows.find(magnitude)
  if spots.is_empty() { return none }
  tree = Tree.of(copy spots, Scale { km: window.km, days: window.days })
  Level { reach: Reach.of(window.km), days: window.days, tree }
}

pub fn Causes.has_aftershock(self, event: Event) -> Bool {
  own = Int(event.magnitude else return false) - lowest
  spot = spot_of(event)

  // The largest come first, since they're few and have most of the aftershocks.
  for bin in reverse own..bin_count {
    level = @levels[bin] else continue
    (first, last) = (spot.day - level.days, spot.day - Int(bin == own))
    if level.tree.has_any(Search { center: spot.place, reach: level.reach, first, last }) {
      return true
    }
  }

  false
}

fn spot_of(event: Event) -> Spot { Spot { place: place_of(event), day: event.day.day_number() } }

fn place_of(event: Event) -> Point { Point.at(event.latitude, event.longitude) }
