// A k-d tree, which says whether any of many earthquakes was near a place on certain days.
import time { DayNumber }
import ./sphere { Point, Reach }

const leaf_size = 16

pub data Spot { place: Point, day: DayNumber }

// The days are numbers, and both are included.
pub data Search { center: Point, reach: Reach, first: Int, last: Int }

pub fn Search.finds(self, spot: Spot) -> Bool {
  @first <= spot.day <= @last and @reach.spans(@center, spot.place)
}

// A tree has a few spots of its own, or else two branches.
pub type Tree { bounds: Bounds, spots: List<Spot>, branches: List<Tree> }
  claim every spot in @spots { @bounds.has(spot) }
  claim every branch in @branches {
    @bounds.has(branch.bounds.low) and @bounds.has(branch.bounds.high)
  }

pub spec fn Tree.holds(self, spot: Spot) -> Bool {
  @spots.has(spot) or any branch in @branches { branch.holds(spot) }
}

proof fn bounds_have_all(tree: Tree, spot: Spot) {
  claim if tree.holds(spot) { tree.bounds.has(spot) }

  prove every branch in tree.branches {
    if branch.holds(spot) { branch.bounds.has(spot) }
  } by {
    bounds_have_all(branch, spot)
  }
}

pub fn Tree.has_any(self, search: Search) -> Bool {
  claim result == any spot: Spot { @holds(spot) and search.finds(spot) }

  prove every spot: Spot {
    if @holds(spot) { @bounds.has(spot) }
  } by {
    bounds_have_all(self, spot)
  }

  @bounds.may_have(search)
    and (@spots.any(spot => search.finds(spot)) or @branches.any(branch => branch.has_any(search)))
}

// How far its searches will go. It changes their speed, and never their answers.
pub data Scale { reach: Reach, days: Int }

// Each branch has half of a side, so a tree is never much over 100 deep.
pub fn Tree.of(take spots: List<Spot>, scale: Scale) -> Tree {
  require not spots.is_empty()
  claim every spot: Spot { result.holds(spot) == (old spots).has(spot) }
  claim result.bounds.is_tight(old spots)

  bounds = Bounds.of(spots)
  side = bounds.longest_side(scale)
  (low, high) = (bounds.low.along(side), bounds.high.along(side))

  // Spots that are all the same can't be split, but the first one settles any search.
  if spots.size <= leaf_size or low == high { return Tree { bounds, spots, branches: [] } }
  middle = (low + high).floor_div(2)
  lower = Tree.of(spots.filter(spot => spot.along(side) <= middle), scale)
  spots.retain(spot => spot.along(side) > middle)
  Tree { bounds, spots: [], branches: [lower, Tree.of(spots, scale)] }
}

type Side = x | y | z | day

fn Spot.along(self, side: Side) -> Int {
  match side {
    :x => @place.x
    :y => @place.y
    :z => @place.z
    :day => @day
  }
}

// Two opposite corners of a box in space and time.
data Bounds { low: Spot, high: Spot }

spec fn Bounds.has(self, spot: Spot) -> Bool {
  (low, place, high) = (@low.place, spot.place, @high.place)
  low.x <= place.x <= high.x
    and low.y <= place.y <= high.y
    and low.z <= place.z <= high.z
    and @low.day <= spot.day <= @high.day
}

// Whether any box that has all these spots has this one's corners.
spec fn Bounds.is_tight(self, spots: [Spot]) -> Bool {
  every outer: Bounds {
    if every spot in spots { outer.has(spot) } { outer.has(@low) and outer.has(@high) }
  }
}

fn Bounds.of(spots: [Spot]) -> Bounds {
  require not spots.is_empty()
  claim every spot in spots { result.has(spot) }
  claim result.is_tight(spots)

  var low = spots[0], high = spots[0]
  for spot in spots {
    low = lesser(low, spot)
    high = greater(high, spot)
  }

  Bounds { low, high }
}

// No spot in the box is nearer to the center than this point of it.
fn Bounds.may_have(self, search: Search) -> Bool {
  claim every spot: Spot {
    if @has(spot) and search.finds(spot) { result }
  }

  nearest = lesser(greater(Spot { place: search.center, day: @low.day }, @low), @high)
  max(search.first, @low.day) <= min(search.last, @high.day)
    and search.reach.spans(search.center, nearest.place)
}

fn Bounds.longest_side(self, scale: Scale) -> Side {
  Side.all.max_by(side => {
    usual = if side == :day { F64(scale.days) } else { F64(scale.reach.squared).sqrt() }
    F64(@high.along(side) - @low.along(side)) / (usual + 1.0)
  }) else panic("there are four")
}

fn lesser(one: Spot, other: Spot) -> Spot {
  (a, b) = (one.place, other.place)
  place = Point { x: min(a.x, b.x), y: min(a.y, b.y), z: min(a.z, b.z) }
  Spot { place, day: min(one.day, other.day) }
}

fn greater(one: Spot, other: Spot) -> Spot {
  (a, b) = (one.place, other.place)
  place = Point { x: max(a.x, b.x), y: max(a.y, b.y), z: max(a.z, b.z) }
  Spot { place, day: max(one.day, other.day) }
}
