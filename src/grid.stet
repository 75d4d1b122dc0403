// Finds the segments of many places at once, with two table lookups for each. The first finds a
// strip of latitude that no box starts or ends in, and the second finds the box in that strip.
//
// The answers in the tables come from `Segments.find`. A place that may be on an edge gets none.
import ./lines { max_rows }
import ./segments { Segments }
import ./units { degrees, unit_of, units_per_degree }

// The answers that aren't segments.
pub const outside = 0xfffe
pub const unsure = 0xffff
pub type Answer = i32 where 0 <= it <= unsure

pub const lanes = 16
pub const max_groups = max_rows / lanes

// A number for each row of a batch, in groups that fill a vector.
pub type Column = [i32; max_rows]
pub type GroupCount = Int where 0 <= it <= max_groups

// Two edges in one bucket leave all that's between them unsure, so more buckets mean fewer such
// places, and larger tables. With 64 or more, a position in a bucket fits in 16 bits.
const latitude_buckets = 4096
const fewest_longitude_buckets = 64
const most_longitude_buckets = 256
const longitude_table_size = 8192

// Cuts the range of the edges into buckets of `1 << shift` units.
data Axis { origin: Units, last: Distance, shift: Shift }
type Units = i32 where -200 * units_per_degree <= it <= 200 * units_per_degree
type Distance = i32 where 0 <= it <= 400 * units_per_degree
type BucketCount = i32 where 1 <= it <= latitude_buckets
type Shift = Int where 0 <= it <= 16

// Four numbers of 16 bits, from the lowest: the first and last positions that may be on an edge,
// and the answers before and after those.
type Bucket = u64

pub type Grid { latitude: Axis, longitude: Axis, strips: List<Bucket>, boxes: List<Bucket> }

pub fn Grid.of(segments: Segments) -> Grid {
  all = segments.boxes
  parallels = all.souths + all.norths
  per_strip = (longitude_table_size / all.segments.size).clamp(
    fewest_longitude_buckets, most_longitude_buckets,
  )
  latitude = Axis.over(parallels, latitude_buckets)
  longitude = Axis.over(all.wests + all.easts, per_strip)

  // Strip 0 is for the latitudes that are unsure, and strip 1 for those south of every box.
  var boxes = List.filled(longitude.bucket_count(), bucket(0, 0, unsure, unsure))
  boxes.append(longitude.buckets([], outside, _ => outside))
  strips = latitude.buckets(parallels, 1, degrees_north => {
    var meridians = List<F64>()
    for at in 0..all.segments.size {
      if all.souths[at] <= degrees_north <= all.norths[at] {
        meridians.extend([all.wests[at], all.easts[at]])
      }
    }

    boxes.append(longitude.buckets(meridians, outside, degrees_east => {
      segment = segments.find(degrees_north, degrees_east) else return outside
      if segment < outside { u16(segment) } else { unsure }
    }))

    u16(boxes.size / longitude.bucket_count() - 1)
  })

  Grid { latitude, longitude, strips, boxes }
}

pub type Scratch { indexes: Column = [0; max_rows], buckets: [Bucket; max_rows] = [0; max_rows] }

pub fn Scratch.new() -> Scratch { Scratch {} }

// Sets each of `found` to a segment, `outside` or `unsure`.
pub simd fn Grid.locate(
  self,
  latitudes: Column,
  longitudes: Column,
  groups: GroupCount,
  edit scratch: Scratch,
  edit found: [Answer; max_rows],
) {
  (latitude, longitude) = (@latitude, @longitude)
  per_strip = BucketCount(longitude.bucket_count())
  for group in 0..groups {
    var index = [i32(0); lanes]
    for k in 0..lanes {
      index[k] = latitude.offset(latitudes[group * lanes + k]) >> latitude.shift
    }

    for k in 0..lanes { scratch.indexes[group * lanes + k] = index[k] }
  }

  look_up(@strips, scratch.indexes, groups, edit scratch.buckets)
  for group in 0..groups {
    var index = [i32(0); lanes]
    for k in 0..lanes {
      at = group * lanes + k
      strip = latitude.answer(scratch.buckets[at], latitudes[at], 0)
      index[k] = strip * per_strip + (longitude.offset(longitudes[at]) >> longitude.shift)
    }

    for k in 0..lanes { scratch.indexes[group * lanes + k] = index[k] }
  }

  look_up(@boxes, scratch.indexes, groups, edit scratch.buckets)
  for group in 0..groups {
    var answers = [Answer(0); lanes]
    for k in 0..lanes {
      at = group * lanes + k
      answers[k] = longitude.answer(scratch.buckets[at], longitudes[at], unsure)
    }

    for k in 0..lanes { found[group * lanes + k] = answers[k] }
  }
}

inline fn look_up(
  table: [Bucket],
  indexes: Column,
  groups: GroupCount,
  edit buckets: [Bucket; max_rows],
) {
  for group in 0..groups {
    for k in 0..lanes {
      buckets[group * lanes + k] = table[indexes[group * lanes + k]]
    }
  }
}

// Leaves a unit to spare on each side, which stands for everything beyond.
fn Axis.over(edges: [F64], most_buckets: Int) -> Axis {
  origin = Int(unit_of(edges.min() else panic("there is a box"))) - 1
  last = Int(unit_of(edges.max() else panic("there is a box"))) + 1 - origin
  var shift = 0
  while last >> shift >= most_buckets { shift += 1 }
  Axis { origin: Units(origin), last: Distance(last), shift }
}

fn Axis.bucket_count(self) -> Int { (Int(@last) >> @shift) + 1 }

// `answer_at` is asked once for each stretch that follows an edge.
fn Axis.buckets(self, edges: [F64], first_answer: u16, answer_at: fn(F64) -> u16) -> List<Bucket> {
  var near_edges = edges.map(edge => Int(unit_of(edge)) - @origin)
  near_edges.sort()
  var buckets = List<Bucket>(), answer = first_answer
  for near in near_edges.chunks_by(offset => offset >> @shift) {
    (low, high) = (near[0], near[near.size - 1])
    buckets.grow_to(low >> @shift, bucket(1, 0, answer, answer))
    next = answer_at(degrees(i32(@origin + high + 1)))
    mask = (1 << @shift) - 1
    buckets.push(bucket(u16(low & mask), u16(high & mask), answer, next))
    answer = next
  }

  buckets.grow_to(@bucket_count(), bucket(1, 0, answer, answer))
  buckets
}

fn bucket(first: u16, last: u16, before: u16, after: u16) -> Bucket {
  u64(first) | (u64(last) << 16) | (u64(before) << 32) | (u64(after) << 48)
}

inline fn Axis.offset(self, units: i32) -> Distance {
  min(max(units, @origin), @origin + @last) - @origin
}

inline fn Axis.answer(self, found: Bucket, units: i32, on_edge: Answer) -> Answer {
  (edge, answers) = (u32.wrap(found), u32(found >> 32))
  position = @offset(units) & ((i32(1) << @shift) - 1)
  before = i32(answers & 0xffff)
  after = if position > i32(edge >> 16) { i32(answers >> 16) } else { on_edge }
  if position < i32(edge & 0xffff) { before } else { after }
}
