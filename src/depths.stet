// Depth bands. They cover every depth, and a boundary belongs to the band below it.

// In kilometers below sea level, from the highest summit to beneath the deepest earthquakes.
pub type Depth = F64 where -10.0 <= it <= 1000.0

pub type Bands { pub readonly boundaries: List<Depth> }
  // The boundaries rise.
  claim every deeper in 0..@boundaries.size {
    every at in 0..deeper { @boundaries[at] < @boundaries[deeper] }
  }

// Reads rising boundaries such as "70,300", or "none" for a single band.
pub fn Bands.parse(text: Str) -> Bands? {
  var boundaries = List<Depth>()
  if text == "none" { return Bands { boundaries } }
  for word in text.split(',') {
    depth = try Depth.of(try word.trim().to_float())
    if boundaries.last() is some(previous) and depth <= previous { return none }
    boundaries.push(depth)
  }

  Bands { boundaries }
}

pub fn Bands.count(self) -> Int { @boundaries.size + 1 }

pub spec fn Bands.has(self, band: Int, depth: F64) -> Bool {
  0 <= band <= @boundaries.size
    and (band == 0 or @boundaries[band - 1] <= depth)
    and (band == @boundaries.size or depth < @boundaries[band])
}

pub fn Bands.find(self, depth: Depth) -> Size {
  claim result < @count()

  // The depth is in this band, and in no other.
  claim @has(result, depth)
  claim every band in 0..@count() { @has(band, depth) == (band == result) }

  for band, bottom in @boundaries {
    if depth < bottom { return band }
  }

  @boundaries.size
}

// An unknown depth has a band only if there's just one.
pub fn Bands.band_of(self, depth: Depth?) -> Size? {
  if depth is some(known) { return @find(known) }
  if @count() == 1 { 0 } else { none }
}

pub fn Bands.name(self, band: Size) -> Text {
  require band < @count()

  match (@boundaries.get(band - 1), @boundaries.get(band)) {
    (none, none) => "all"
    (none, some(bottom)) => "<{bottom}"
    (some(top), some(bottom)) => "{top}-{bottom}"
    (some(top), none) => ">={top}"
  }
}
