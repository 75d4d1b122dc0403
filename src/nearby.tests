import random { Rng }
import ./samples { pick }
import ./segments { Latitude, Longitude }
import ./windows { Km }

// A few steps from one place and day, so that there are ties on every side.
fn any_spot(edit rng: Rng, steps: Int) -> Spot {
  latitude = Latitude(-35.0 + 0.1 * F64(rng.below(steps)))
  longitude = Longitude(-72.0 + 0.1 * F64(rng.below(steps)))
  Spot { place: Point.at(latitude, longitude), day: DayNumber(rng.below(steps) - 2) }
}

test "a tree finds a spot just when looking at every one does" (seed: u32) {
  var rng = random.new(seed)
  steps = pick(edit rng, [1, 2, 5, 30])
  spots = List.filled_by(1 + rng.below(300), _ => any_spot(edit rng, steps))
  usual = Reach.of(Km(pick(edit rng, [0.0, 20.0, 2000.0])))
  scale = Scale { reach: usual, days: pick(edit rng, [0, 3, 36_500]) }
  tree = Tree.of(spots, scale)
  for _ in 0..50 {
    near = any_spot(edit rng, steps + 2)
    reach = Reach.of(Km(pick(edit rng, [0.0, 10.0, 12.0, 40.0])))
    search = Search {
      center: near.place,
      reach,
      first: near.day + 1 - rng.below(5),
      last: near.day,
    }

    expect tree.has_any(search) == spots.any(spot => search.finds(spot))
  }
}
