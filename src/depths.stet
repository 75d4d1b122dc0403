// Depth bands. They cover every depth, and a boundary belongs to the band below it.

// In kilometers below sea level, from the highest summit to beneath the deepest earthquakes.
pub type Depth = F64 where -10.0 <= it <= 1000.0

pub type Bands { pub readonly boundaries: List<Depth> }

// The usual division into shallow, intermediate and deep.
pub fn Bands.standard() -> Bands { Bands { boundaries: [70.0, 300.0] } }

// Reads rising boundaries such as "70,300", or "none" for a single band.
pub fn Bands.parse(text: Str) -> Bands? {
  var boundaries = List<Depth>()
  if text == "none" { return Bands { boundaries } }
  for word in text.split(',') {
    depth = try Depth.of(try word.trim().to_float())
    if boundaries.last() is some(previous) and depth <= previous { return none }
    boundaries.push(depth)
  }

  Bands { boundaries }
}

pub fn Bands.count(self) -> Int { @boundaries.size + 1 }

pub fn Bands.find(self, depth: Depth) -> Size {
  claim result < @count()
  claim result == 0 or @boundaries[result - 1] <= depth
  claim result == @boundaries.size or depth < @boundaries[result]

  for band, bottom in @boundaries {
    if depth < bottom { return band }
  }

  @boundaries.size
}

pub fn Bands.name(self, band: Size) -> Text {
  require band < @count()

  match (@boundaries.get(band - 1), @boundaries.get(band)) {
    (none, none) => "all"
    (none, some(bottom)) => "<{bottom}"
    (some(top), some(bottom)) => "{top}-{bottom}"
    (some(top), none) => ">={top}"
  }
}
