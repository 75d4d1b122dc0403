// Finds the segments of many places at once, with two table lookups for each. The first finds a
// strip of latitude that no box starts or ends in, and the second finds the box in that strip.
//
// The answers in the tables come from `Segments.find`. A place that may be on an edge gets none.
part proofs/grid

import ./axis { Answer, Axis, Bucket }
import ./lines { max_rows }
import ./segments { Boxes, Segments }
import ./units { degrees, is_in_unit, unit_of }

// The answers that aren't segments.
pub const outside = 0xfffe
pub const unsure = 0xffff

pub const lanes = 16
pub const max_groups = max_rows / lanes

// A number for each row of a batch, in groups that fill a vector.
pub type Column = [i32; max_rows]
pub type GroupCount = Int where 0 <= it <= max_groups

// Two edges in one bucket leave all that's between them unsure, so more buckets mean fewer such
// places, and larger tables. With 64 or more, a position in a bucket fits in 16 bits.
const latitude_buckets = 4096
const fewest_longitude_buckets = 64
const most_longitude_buckets = 256
const longitude_table_size = 8192

type BucketCount = i32 where 1 <= it <= latitude_buckets

pub type Grid { latitude: Axis, longitude: Axis, strips: List<Bucket>, boxes: List<Bucket> }

// What the tables say of one place.
pub spec fn Grid.answer_at(self, north: i32, east: i32) -> Answer {
  bucket = @strips.get(@latitude.index(north)) else return unsure
  strip = @latitude.answer(bucket, north, 0)
  found = @boxes.get(strip * @longitude.bucket_count() + @longitude.index(east)) else return unsure
  @longitude.answer(found, east, unsure)
}

// Whether each answer is the search's, wherever the place is in its units.
pub spec fn Grid.agrees_with(self, segments: Segments) -> Bool {
  every north: i32, east: i32, latitude: F64, longitude: F64 {
    if is_in_unit(latitude, north) and is_in_unit(longitude, east) {
      may_stand_for(@answer_at(north, east), segments.find(latitude, longitude))
    }
  }
}

pub spec fn may_stand_for(answer: Int, found: Size?) -> Bool {
  answer == unsure
    or if answer == outside { found is none } else { found is some(segment) and segment == answer }
}

pub fn Grid.of(segments: Segments) -> Grid {
  claim result.agrees_with(segments)

  all = segments.boxes
  parallels = (all.souths + all.norths).map(unit_of)
  per_strip = (longitude_table_size / all.segments.size).clamp(
    fewest_longitude_buckets, most_longitude_buckets,
  )
  latitude = Axis.over(parallels, latitude_buckets)
  longitude = Axis.over((all.wests + all.easts).map(unit_of), per_strip)

  // Strip 0 is for the latitudes that are unsure, and the stretches' strips follow.
  stretches = latitude.divide(parallels)
  var boxes = List.filled(longitude.bucket_count(), axis.bucket(0, 0, unsure, unsure))
  spec width = longitude.bucket_count()
  for at, sample in stretches.samples {
    invariant boxes.size == (at + 1) * width
    invariant every done in 0..at {
      is_strip(boxes, (done + 1) * width, segments, longitude, degrees(stretches.samples[done]))
    }

    boxes.append(strip_at(segments, longitude, degrees(sample)))
  }

  strips = latitude.buckets(stretches, List.filled_by(stretches.samples.size, at => u16(at + 1)))
  grid = Grid { latitude, longitude, strips, boxes }
  prove every north: i32, east: i32, y: F64, x: F64 {
    if is_in_unit(y, north) and is_in_unit(x, east) {
      may_stand_for(grid.answer_at(north, east), segments.find(y, x))
    }
  } by {
    if latitude.stretch_of(stretches, north) is some(stretch) {
      parallels_decide(segments, parallels, stretches.samples[stretch], north, y, x)
      prove is_strip(
        grid.boxes,
        (stretch + 1) * width,
        segments,
        longitude,
        degrees(stretches.samples[stretch]),
      )
      prove latitude.answer(grid.strips[latitude.index(north)], north, 0) == stretch + 1
    } else {
      prove grid.answer_at(north, east) == unsure
    }
  }

  grid
}

// The table of longitudes along one parallel.
fn strip_at(segments: Segments, longitude: Axis, degrees_north: F64) -> List<Bucket> {
  proved require covers_boxes(longitude, segments.boxes)
  claim result.size == longitude.bucket_count()
  claim is_strip(result, 0, segments, longitude, degrees_north)

  all = segments.boxes
  var meridians = List<i32>()
  for at in 0..all.segments.size {
    if all.souths[at] <= degrees_north <= all.norths[at] {
      meridians.extend([unit_of(all.wests[at]), unit_of(all.easts[at])])
    }
  }

  stretches = longitude.divide(meridians)
  answers =
    stretches.samples.map(sample => answer_for(segments.find(degrees_north, degrees(sample))))
  prove every east: i32, x: F64 {
    if is_in_unit(x, east) and longitude.stretch_of(stretches, east) is some(stretch) {
      may_stand_for(answers[stretch], segments.find(degrees_north, x))
    }
  } by {
    if longitude.stretch_of(stretches, east) is some(stretch) {
      meridians_decide(segments, meridians, stretches.samples[stretch], east, degrees_north, x)
    }
  }

  longitude.buckets(stretches, answers)
}

fn answer_for(found: Size?) -> u16 {
  claim may_stand_for(result, found)

  segment = found else return outside
  if segment < outside { u16(segment) } else { unsure }
}

pub type Scratch { indexes: Column = [0; max_rows], buckets: [Bucket; max_rows] = [0; max_rows] }

pub fn Scratch.new() -> Scratch { Scratch {} }

// Sets each of `found` to a segment, `outside` or `unsure`.
pub simd fn Grid.locate(
  self,
  latitudes: Column,
  longitudes: Column,
  groups: GroupCount,
  edit scratch: Scratch,
  edit found: [Answer; max_rows],
) {
  claim every row in 0..groups * lanes { found[row] == @answer_at(latitudes[row], longitudes[row]) }

  (latitude, longitude) = (@latitude, @longitude)
  per_strip = BucketCount(longitude.bucket_count())
  for group in 0..groups {
    invariant every row in 0..group * lanes {
      scratch.indexes[row] == latitude.index(latitudes[row])
    }

    var index = [i32(0); lanes]
    for k in 0..lanes { index[k] = latitude.index(latitudes[group * lanes + k]) }

    for k in 0..lanes { scratch.indexes[group * lanes + k] = index[k] }
  }

  look_up(@strips, scratch.indexes, groups, edit scratch.buckets)
  for group in 0..groups {
    invariant every row in 0..group * lanes {
      scratch.indexes[row]
        == latitude.answer(scratch.buckets[row], latitudes[row], 0) * per_strip
          + longitude.index(longitudes[row])
    }

    var index = [i32(0); lanes]
    for k in 0..lanes {
      at = group * lanes + k
      strip = latitude.answer(scratch.buckets[at], latitudes[at], 0)
      index[k] = strip * per_strip + longitude.index(longitudes[at])
    }

    for k in 0..lanes { scratch.indexes[group * lanes + k] = index[k] }
  }

  look_up(@boxes, scratch.indexes, groups, edit scratch.buckets)
  for group in 0..groups {
    var answers = [Answer(0); lanes]
    for k in 0..lanes {
      at = group * lanes + k
      answers[k] = longitude.answer(scratch.buckets[at], longitudes[at], unsure)
    }

    for k in 0..lanes { found[group * lanes + k] = answers[k] }
  }
}

inline fn look_up(
  table: [Bucket],
  indexes: Column,
  groups: GroupCount,
  edit buckets: [Bucket; max_rows],
) {
  claim every row in 0..groups * lanes { table.get(indexes[row]) == buckets[row] }

  for group in 0..groups {
    for k in 0..lanes {
      buckets[group * lanes + k] = table[indexes[group * lanes + k]]
    }
  }
}
