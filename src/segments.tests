const header = "name,south,north,west,east\n"

fn name_at(segments: Segments, latitude: Latitude, longitude: Longitude) -> Text? {
  segments.names[try segments.find(latitude, longitude)]
}

test "an event on a boundary belongs to one segment" {
  segments = Segments.parse(
    header + "North,-30.1,-20,-72,-70\nSouth,-40,-30.1,-72,-70\nInland,-40,-20,-70,-68\n"
  )

  expect name_at(segments, -30.1, -71.0) == "North"
  expect name_at(segments, -30.100001, -71.0) == "South"
  expect name_at(segments, -35.0, -70.0) == "South"
  expect name_at(segments, -30.1, -70.0) == "North"   // Three boxes meet here.
  expect name_at(segments, -20.0, -68.0) == "Inland"  // The outer edges count too.
  expect name_at(segments, -40.0, -72.0) == "South"
  expect name_at(segments, -19.999999, -71.0) is none
}

test "rows with one name are one segment" {
  segments = Segments.parse(header + "Aysén,0,1,0,1\nOther,5,6,5,6\nAysén,1,2,1,2\n")
  expect segments.names == ["Aysén", "Other"]
  expect name_at(segments, 1.5, 1.5) == "Aysén"
  expect name_at(segments, 0.5, 1.5) is none
}

test "a name is the same however its accents and the spaces around it were typed" {
  retyped = each("Ayse\u{301}n", "Aysén\u{a0}")
  expect Segments.parse(header + "Aysén,0,1,0,1\n{retyped},1,2,1,2\n").names == ["Aysén"]
  expect Segments.parse(header + "{retyped},0,1,0,1\nAysen,1,2,1,2\n").names == ["Aysén", "Aysen"]
}

test "columns go by name, and spaces and capitals don't matter" {
  segments = Segments.parse("West, East, note, Name, South, North\n3, 4, x, A, 1, 2\n")
  expect name_at(segments, 1.5, 3.5) == "A"
}

test "boxes that overlap are refused" {
  second = each("1,3,1,3", "0,2,0,2", "-1,3,-1,3", "0.5,1,0.5,1", "-1,3,0.5,1")
  expect Segments.parse(header + "A,0,2,0,2\nB,{second}\n") fails Problem.overlap(3, "A")
}

test "boxes that can't hold anything are refused" {
  expect Segments.parse(header + each("A,2,1,0,1", "A,0,1,1,1")) fails Problem.empty_box(2)
  expect Segments.parse(header) fails Problem.no_segments
  expect Segments.parse(
    header + each("A,0,91,0,1", "A,0,1,0,181", " ,0,1,0,1", "A,nan,1,0,1")
  ) fails csv.RecordError { .. }
}
