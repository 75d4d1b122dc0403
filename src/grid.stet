// Finds the segments of many places at once, with two table lookups for each. The first finds a
// strip of latitude that no box starts or ends in, and the second finds the box in that strip.
//
// The answers in the tables come from `Segments.find`. A place that may be on an edge gets none.
import ./axis { Answer, Axis, Bucket }
import ./lines { max_rows }
import ./segments { Boxes, Segments }
import ./units { degrees, unit_of }

// The answers that aren't segments.
pub const outside = 0xfffe
pub const unsure = 0xffff

pub const lanes = 16
pub const max_groups = max_rows / lanes

// A number for each row of a batch, in groups that fill a vector.
pub type Column = [i32; max_rows]
pub type GroupCount = Int where 0 <= it <= max_groups

// Two edges in one bucket leave all that's between them unsure, so more buckets mean fewer such
// places, and larger tables. With 64 or more, a position in a bucket fits in 16 bits.
const latitude_buckets = 4096
const fewest_longitude_buckets = 64
const most_longitude_buckets = 256
const longitude_table_size = 8192

type BucketCount = i32 where 1 <= it <= latitude_buckets

pub type Grid { latitude: Axis, longitude: Axis, strips: List<Bucket>, boxes: List<Bucket> }

pub fn Grid.of(segments: Segments) -> Grid {
  all = segments.boxes
  parallels = (all.souths + all.norths).map(unit_of)
  per_strip = (longitude_table_size / all.segments.size).clamp(
    fewest_longitude_buckets, most_longitude_buckets,
  )
  latitude = Axis.over(parallels, latitude_buckets)
  longitude = Axis.over((all.wests + all.easts).map(unit_of), per_strip)

  // Strip 0 is for the latitudes that are unsure, and the stretches' strips follow.
  stretches = latitude.divide(parallels)
  var boxes = List.filled(longitude.bucket_count(), axis.bucket(0, 0, unsure, unsure))
  for sample in stretches.samples { boxes.append(strip_at(segments, longitude, degrees(sample))) }

  strips = latitude.buckets(stretches, List.filled_by(stretches.samples.size, at => u16(at + 1)))
  Grid { latitude, longitude, strips, boxes }
}

// The table of longitudes along one parallel.
fn strip_at(segments: Segments, longitude: Axis, degrees_north: F64) -> List<Bucket> {
  proved require covers_boxes(longitude, segments.boxes)

  all = segments.boxes
  var meridians = List<i32>()
  for at in 0..all.segments.size {
    invariant longitude.covers(meridians)

    if all.souths[at] <= degrees_north <= all.norths[at] {
      meridians.extend([unit_of(all.wests[at]), unit_of(all.easts[at])])
    }
  }

  stretches = longitude.divide(meridians)
  answers =
    stretches.samples.map(sample => answer_for(segments.find(degrees_north, degrees(sample))))
  longitude.buckets(stretches, answers)
}

spec fn covers_boxes(longitude: Axis, all: Boxes) -> Bool {
  every at in 0..all.segments.size {
    longitude.covers([unit_of(all.wests[at]), unit_of(all.easts[at])])
  }
}

fn answer_for(found: Size?) -> u16 {
  segment = found else return outside
  if segment < outside { u16(segment) } else { unsure }
}

pub type Scratch { indexes: Column = [0; max_rows], buckets: [Bucket; max_rows] = [0; max_rows] }

pub fn Scratch.new() -> Scratch { Scratch {} }

// Sets each of `found` to a segment, `outside` or `unsure`.
pub simd fn Grid.locate(
  self,
  latitudes: Column,
  longitudes: Column,
  groups: GroupCount,
  edit scratch: Scratch,
  edit found: [Answer; max_rows],
) {
  (latitude, longitude) = (@latitude, @longitude)
  per_strip = BucketCount(longitude.bucket_count())
  for group in 0..groups {
    var index = [i32(0); lanes]
    for k in 0..lanes { index[k] = latitude.index(latitudes[group * lanes + k]) }

    for k in 0..lanes { scratch.indexes[group * lanes + k] = index[k] }
  }

  look_up(@strips, scratch.indexes, groups, edit scratch.buckets)
  for group in 0..groups {
    var index = [i32(0); lanes]
    for k in 0..lanes {
      at = group * lanes + k
      strip = latitude.answer(scratch.buckets[at], latitudes[at], 0)
      index[k] = strip * per_strip + longitude.index(longitudes[at])
    }

    for k in 0..lanes { scratch.indexes[group * lanes + k] = index[k] }
  }

  look_up(@boxes, scratch.indexes, groups, edit scratch.buckets)
  for group in 0..groups {
    var answers = [Answer(0); lanes]
    for k in 0..lanes {
      at = group * lanes + k
      answers[k] = longitude.answer(scratch.buckets[at], longitudes[at], unsure)
    }

    for k in 0..lanes { found[group * lanes + k] = answers[k] }
  }
}

inline fn look_up(
  table: [Bucket],
  indexes: Column,
  groups: GroupCount,
  edit buckets: [Bucket; max_rows],
) {
  for group in 0..groups {
    for k in 0..lanes {
      buckets[group * lanes + k] = table[indexes[group * lanes + k]]
    }
  }
}
