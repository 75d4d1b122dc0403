// A table for one coordinate. Edges divide it into stretches, and one lookup finds the answer for a
// unit's stretch. An edge is given as the unit that it's in.
import ./units { units_per_degree }

// Cuts the range of the edges into buckets of `1 << shift` units.
pub type Axis { origin: Units, last: Distance, shift: Shift }
type Units = i32 where -200 * units_per_degree <= it <= 200 * units_per_degree
type Distance = i32 where 0 <= it <= 400 * units_per_degree
type Shift = Int where 0 <= it <= 16

pub type Answer = i32 where 0 <= it <= 0xffff

// Four numbers of 16 bits, from the lowest: the first and last positions that may be on an edge,
// and the answers before and after those.
pub type Bucket = u64

// A bucket before it's packed, with the numbers of stretches in place of their answers.
data Part { first: u16, last: u16, before: u16, after: u16 }

// `samples` has the first unit of each stretch.
pub type Stretches { pub readonly samples: List<i32>, parts: List<Part> }

// Leaves a unit to spare on each side, which stands for everything beyond.
pub fn Axis.over(edges: [i32], most_buckets: Int) -> Axis {
  claim result.covers(edges)

  origin = (edges.min() else panic("there is a box")) - 1
  last = (edges.max() else panic("there is a box")) + 1 - origin
  var shift = 0
  while last >> shift >= most_buckets { shift += 1 }
  Axis { origin: Units(origin), last: Distance(last), shift }
}

pub spec fn Axis.covers(self, edges: [i32]) -> Bool {
  every edge in edges { @origin < edge < @origin + @last }
}

pub fn Axis.bucket_count(self) -> Int { (Int(@last) >> @shift) + 1 }

// Which bucket a unit is in.
pub inline fn Axis.index(self, units: i32) -> Distance {
  claim result < @bucket_count()

  @offset(units) >> @shift
}

inline fn Axis.position(self, units: i32) -> i32 {
  claim 0 <= result <= 0xffff

  @offset(units) & ((i32(1) << @shift) - 1)
}

inline fn Axis.offset(self, units: i32) -> Distance {
  min(max(units, @origin), @origin + @last) - @origin
}

pub inline fn Axis.answer(self, found: Bucket, units: i32, on_edge: Answer) -> Answer {
  (edge, answers) = (u32.wrap(found), u32(found >> 32))
  position = @position(units)
  before = i32(answers & 0xffff)
  after = if position > i32(edge >> 16) { i32(answers >> 16) } else { on_edge }
  if position < i32(edge & 0xffff) { before } else { after }
}

// Whether no edge is on either unit, or between them.
pub spec fn is_clear(edges: [i32], one: i32, other: i32) -> Bool {
  every edge in edges {
    (edge < one and edge < other) or (edge > one and edge > other)
  }
}

// It's none for a unit from a bucket's first edge to its last.
pub spec fn Axis.stretch_of(self, stretches: Stretches, units: i32) -> Size? {
  @choose(try stretches.parts.get(@index(units)), units)
}

spec fn Axis.choose(self, part: Part, units: i32) -> Size? {
  if @position(units) < part.first { return Size(part.before) }
  if @position(units) > part.last { Size(part.after) } else { none }
}

pub fn Axis.divide(self, edges: [i32]) -> Stretches {
  proved require @covers(edges)
  claim result.parts.size == @bucket_count()
  claim every sample in result.samples { sample.abs() <= 600 * units_per_degree }
  claim every units: i32 {
    if @stretch_of(result, units) is some(stretch) {
      result.samples.get(stretch) is some(sample) and is_clear(edges, sample, units)
    }
  }

  // A unit's bucket and position tell which side of an edge it's on.
  prove every edge in edges, units: i32 {
    (units < edge) == @is_before(units, edge) and (units > edge) == @is_before(edge, units)
  }

  var parts = List<Part>(), samples: List<i32> = [@origin]
  for at, outermost in @outermost(edges) {
    invariant parts.size == at and samples.size > 0
    invariant samples[samples.size - 1] == @origin
      or (edges.has(samples[samples.size - 1] - 1) and @index(samples[samples.size - 1] - 1) < at)
    invariant every edge in edges {
      if @index(edge) < at { edge < samples[samples.size - 1] }
    }

    // In the buckets so far, no edge parts a unit from its stretch's sample.
    invariant every units: i32 {
      if @index(units) < at and @choose(parts[@index(units)], units) is some(stretch) {
        samples.get(stretch) is some(sample) and is_clear(edges, sample, units)
      }
    }

    before = u16(samples.size - 1)
    if outermost is some((low, high)) {
      parts.push(Part {
        first: u16(@position(low)),
        last: u16(@position(high)),
        before,
        after: before + 1,
      })

      samples.push(high + 1)
    } else {
      parts.push(Part { first: 1, last: 0, before, after: before })
    }
  }

  Stretches { samples, parts }
}

// The first and last edges in each bucket.
fn Axis.outermost(self, edges: [i32]) -> List<(i32, i32)?> {
  claim result.size == @bucket_count()
  claim every edge in edges {
    result[@index(edge)] is some((low, high)) and low <= edge <= high
  }

  claim every at, pair in result {
    if pair is some((low, high)) {
      edges.has(low) and edges.has(high) and @index(low) == at == @index(high)
    }
  }

  var found: List<(i32, i32)?> = List.filled_by(@bucket_count(), _ => none)
  for edge in edges {
    (low, high) = found[@index(edge)] else (edge, edge)
    found[@index(edge)] = (min(low, edge), max(high, edge))
  }

  found
}

spec fn Axis.is_before(self, one: i32, other: i32) -> Bool {
  @index(one) < @index(other)
    or (@index(one) == @index(other) and @position(one) < @position(other))
}

// The table that gives each stretch its answer.
pub fn Axis.buckets(self, stretches: Stretches, answers: [u16]) -> List<Bucket> {
  require stretches.parts.size == @bucket_count()
  claim result.size == @bucket_count()
  claim every units: i32, on_edge: Answer {
    @answer(result[@index(units)], units, on_edge) == match @stretch_of(stretches, units) {
      some(stretch) => i32(answers.get(stretch) else 0)
      none => on_edge
    }
  }

  stretches.parts.map(
    part => bucket(part.first, part.last, answers[part.before], answers[part.after])
  )
}

pub fn bucket(first: u16, last: u16, before: u16, after: u16) -> Bucket {
  claim u32.wrap(result) & 0xffff == first and u32.wrap(result) >> 16 == last
  claim u32(result >> 32) & 0xffff == before and u32(result >> 32) >> 16 == after

  u64(first) | (u64(last) << 16) | (u64(before) << 32) | (u64(after) << 48)
}
