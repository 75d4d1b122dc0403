// Why one sample of a stretch stands for every place in it.
part of grid

// Whether the buckets from `start` on have the answers along one parallel.
spec fn is_strip(
  buckets: [Bucket],
  start: Int,
  segments: Segments,
  longitude: Axis,
  degrees_north: F64,
) -> Bool {
  every east: i32, x: F64 {
    if is_in_unit(x, east) {
      buckets.get(start + longitude.index(east)) is some(found)
        and may_stand_for(longitude.answer(found, east, unsure), segments.find(degrees_north, x))
    }
  }
}

// Whether `meridians` has the sides of each of the first boxes that this parallel crosses.
spec fn has_sides(meridians: [i32], all: Boxes, count: Int, degrees_north: F64) -> Bool {
  require count <= all.segments.size

  every at in 0..count {
    if all.souths[at] <= degrees_north <= all.norths[at] {
      meridians.has(unit_of(all.wests[at])) and meridians.has(unit_of(all.easts[at]))
    }
  }
}

proof fn meridians_decide(
  segments: Segments,
  meridians: [i32],
  sample: i32,
  east: i32,
  y: F64,
  x: F64,
) {
  require has_sides(meridians, segments.boxes, segments.boxes.segments.size, y)
  require -(1 << 30) < sample < 1 << 30
    and axis.is_clear(meridians, sample, east)
    and is_in_unit(x, east)
  claim segments.find(y, x) == segments.find(y, degrees(sample))

  units.unit_has_its_degrees(sample)
}

proof fn parallels_decide(
  segments: Segments,
  parallels: [i32],
  sample: i32,
  north: i32,
  y: F64,
  x: F64,
) {
  require every at in 0..segments.boxes.segments.size {
    parallels.has(unit_of(segments.boxes.souths[at]))
      and parallels.has(unit_of(segments.boxes.norths[at]))
  }

  require -(1 << 30) < sample < 1 << 30
    and axis.is_clear(parallels, sample, north)
    and is_in_unit(y, north)
  claim segments.find(y, x) == segments.find(degrees(sample), x)

  units.unit_has_its_degrees(sample)
}

spec fn covers_boxes(longitude: Axis, all: Boxes) -> Bool {
  every at in 0..all.segments.size {
    longitude.covers([unit_of(all.wests[at]), unit_of(all.easts[at])])
  }
}
