// Tells aftershocks from independent earthquakes.
import parallel
import ./catalog { Event }
import ./magnitudes { Magnitude, bin_count, lowest }
import ./nearby { Scale, Search, Spot, Tree }
import ./sphere { Point, Reach }
import ./windows { Days, Windows }

// The rule for one pair of rows.
pub spec fn is_aftershock_of(event: Event, cause: Event, windows: Windows) -> Bool {
  own = Shock.of(event) else return false
  theirs = Shock.of(cause) else return false
  extent = Extent.of(theirs.magnitude, windows) else return false
  days_after = own.spot.day - theirs.spot.day
  0 <= days_after <= extent.days
    and extent.reach.spans(own.spot.place, theirs.spot.place)
    and (own.magnitude < theirs.magnitude or (own.magnitude == theirs.magnitude and days_after > 0))
}

pub spec fn is_aftershock(event: Event, all: [Event], windows: Windows) -> Bool {
  any cause in all { is_aftershock_of(event, cause, windows) }
}

// A row that has a magnitude.
data Shock { magnitude: Magnitude, spot: Spot }

fn Shock.of(event: Event) -> Shock? {
  claim result?.magnitude == event.magnitude
  claim if result is some(shock) {
    shock.spot.day == event.day.day_number()
      and shock.spot.place == Point.at(event.latitude, event.longitude)
  }

  spot = Spot { place: Point.at(event.latitude, event.longitude), day: event.day.day_number() }
  Shock { magnitude: try event.magnitude, spot }
}

// A window, in the form that a search needs.
data Extent { reach: Reach, days: Days }

fn Extent.of(magnitude: Magnitude, windows: Windows) -> Extent? {
  claim match windows.find(magnitude) {
    some(window) => result == Extent { reach: Reach.of(window.km), days: window.days }
    none => result is none
  }

  window = try windows.find(magnitude)
  Extent { reach: Reach.of(window.km), days: window.days }
}

// Every row that has a window. With a tree for each magnitude, a search never has to pass over
// events that are too small.
pub type Causes {
  pub readonly events: ProofOnly<List<Event>>,
  pub readonly windows: ProofOnly<Windows>,
  levels: List<Level?>,
}
  claim @levels.size == bin_count and every bin, level in @levels {
    is_level_of(level, @events, Magnitude(bin + lowest), @windows)
  }

type Level { extent: Extent, tree: Tree }

spec fn is_level_of(
  level: Level?,
  events: [Event],
  magnitude: Magnitude,
  windows: Windows,
) -> Bool {
  if level is some(own) {
    Extent.of(magnitude, windows) == own.extent
      and every spot: Spot { own.tree.holds(spot) == has_shock(events, magnitude, spot) }
  } else {
    Extent.of(magnitude, windows) is none
      or every spot: Spot { not has_shock(events, magnitude, spot) }
  }
}

spec fn has_shock(events: [Event], magnitude: Magnitude, spot: Spot) -> Bool {
  any event in events { Shock.of(event) == Shock { magnitude, spot } }
}

pub fn Causes.of(events: [Event], windows: Windows) -> Causes {
  claim identical(result.events, copy events) and identical(result.windows, windows)

  var by_magnitude = List.filled_by(bin_count, _ => List<Spot>())
  for at, event in events {
    invariant every bin in 0..bin_count, spot: Spot {
      by_magnitude[bin].has(spot) == has_shock(events[..at], Magnitude(bin + lowest), spot)
    }

    shock = Shock.of(event) else continue
    by_magnitude[Int(shock.magnitude) - lowest].push(shock.spot)
  }

  levels = parallel.filled_by(bin_count, bin => {
    Level.of(by_magnitude[bin], Magnitude(bin + lowest), windows)
  })

  Causes { events: proof_only(copy events), windows: proof_only(windows), levels }
}

fn Level.of(spots: [Spot], magnitude: Magnitude, windows: Windows) -> Level? {
  claim if result is some(level) {
    Extent.of(magnitude, windows) == level.extent
      and every spot: Spot { level.tree.holds(spot) == spots.has(spot) }
  } else {
    Extent.of(magnitude, windows) is none or spots.is_empty()
  }

  extent = try Extent.of(magnitude, windows)
  if spots.is_empty() { return none }
  Level { extent, tree: Tree.of(copy spots, Scale { reach: extent.reach, days: extent.days }) }
}

pub fn Causes.has_aftershock(self, event: Event) -> Bool {
  // It's what checking every pair gives.
  claim result == is_aftershock(event, @events, @windows)

  shock = Shock.of(event) else return false
  own = Int(shock.magnitude) - lowest

  // The largest come first, since they're few and have most of the aftershocks.
  for bin in reverse own..bin_count {
    invariant every cause in @events {
      if Shock.of(cause) is some(theirs) and theirs.magnitude >= bin + lowest {
        not is_aftershock_of(event, cause, @windows)
      }
    }

    level = @levels[bin] else continue
    search = Search {
      center: shock.spot.place,
      reach: level.extent.reach,
      first: shock.spot.day - level.extent.days,
      last: shock.spot.day - Int(bin == own),
    }

    if level.tree.has_any(search) { return true }
  }

  false
}

// No smaller earthquake ever makes a larger one an aftershock.
pub proof fn smaller_is_no_cause(event: Event, others: [Event], smaller: Event, windows: Windows) {
  require event.magnitude is some(own) and smaller.magnitude is some(theirs) and theirs < own
  claim is_aftershock(event, others + [smaller], windows) == is_aftershock(event, others, windows)
}

// The order of the rows changes no aftershock.
pub proof fn order_is_ignored(event: Event, all: [Event], shuffled: [Event], windows: Windows) {
  require is_permutation(all, shuffled)
  claim is_aftershock(event, all, windows) == is_aftershock(event, shuffled, windows)
}
