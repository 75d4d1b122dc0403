import random
import system { FakeDisk }
import time { Date }
import ./completeness { Settings }
import ./depths { Bands }
import ./dittos
import ./periods { Changes, Span }
import ./report { Report }
import ./results
import ./row_days { Gap }
import ./samples { pick }
import ./segments { Segments }
import ./sorter { Sorter }

with Fs, Disk, FileInfo, FileControl = FakeDisk.new()

const header = "place,time,latitude,longitude,depth,mag\n"

fn small_plan() -> Plan {
  Plan {
    segments: Segments.parse("name,south,north,west,east\nA,0,1,0,1\n"),
    bands: Bands.parse("70,300") else panic("those rise"),
    changes: Changes.parse("date\n2003-01-01\n2006-01-01\n"),
    from: none,
    through: none,
  }
}

// The summary and every count, or else the error.
fn outcome(text: Str, piece_size: PieceSize) -> Text {
  Fs.files["catalog"] = copy text.bytes
  plan = small_plan()
  found = survey("catalog", plan, piece_size) catch error { return "{error}" }
  described(found, plan)
}

fn described(found: Survey, plan: Plan) -> Text {
  covered = found.covered(plan) else return "no events"
  all_series = results.all_series(found, plan, covered, Settings {})
  findings = Report { plan, survey: found, covered, all_series }
  findings.summary() + findings.as_csv(:counts)
}

table Place     | text: Str {
  plain         | "Iquique"
  after_blanks  | "\n\r\n"
  quoted        | "\"a \"\"b\"\", c\""
  like_two_rows | "\"a,2001-01-01,0,0,1,2\nb,2001-01-01,0,0,1,2\nc\""
}

type SmallPiece = Int where 1 <= it <= 100

// The years' rows are 364 or 365 days apart, so there's no gap.
fn rows_with(places: [Place]) -> Text {
  var text: Text = header
  for at, place in places {
    text.add("{place.text},200{at % 10}-01-{20 - at % 10},{at % 3},0,9,{at % 7}\n")
  }

  text
}

test "the pieces' size changes no count and no error" (places: List<Place>, size: SmallPiece) {
  ending = each("", "a,2001-01-01,0,0,1,2", "x\ny\n", "\"x\ny\n")
  text = rows_with(places) + ending
  expect outcome(text, size) == outcome(text, text.size)
  if ending.ends_with("y\n") {
    expect outcome(text, size).starts_with("line {text.count("\n") - 1}: ")
  } else if text != header {
    count = places.size + Int(ending != "")
    expect outcome(text, size).contains(" of {count} events")
  }
}

fn at_once(text: Str, piece_size: PieceSize) -> Size? {
  Fs.files["catalog"] = copy text.bytes
  var pieces = Pieces { reader: io.reader("catalog"), piece_size }
  job = Job.new(small_plan(), pieces.read_header())
  read_at_once(
    io.open("catalog"),
    Body { start: header.size, end: text.size, piece_size },
    job,
  )?.read
}

test "a file is read at once unless a cut is in a quoted cell or a long row" {
  size = each(1..50)
  expect at_once(rows_with([:plain, :quoted, :after_blanks, :plain]), size) == 4
  expect at_once(rows_with([:plain, :like_two_rows, :plain]), 10) is none

  long = header + "{"a".repeat(2 * overlap)},2001-01-01,0,0,1,2\n".repeat(2)
  expect at_once(long, size) is none
  expect outcome(long, size).starts_with("Counted 2 of 2")
}

test "cores that take turns in any order give the same counts" {
  text = rows_with(List.filled(20, each(Place.quoted, Place.like_two_rows)))
  expected = outcome(text, text.size)
  simulate(only: [], () => { expect outcome(text, 64) == expected })
}

test "a failing disk stops the run, or changes no count" {
  text = rows_with(List.filled(20, Place.quoted))
  expected = outcome(text, text.size)
  plan = small_plan()
  simulate(() => {
    found = survey("catalog", plan, each(64, 1000)) catch io.Error { .. } { return }
    expect described(found, plan) == expected
  })
}

test "a file that has shrunk isn't taken for a whole one" {
  text = rows_with(List.filled(20, Place.plain))
  kept = rows_with(List.filled(each(1, 10, 19), Place.plain))
  Fs.files["catalog"] = copy kept.bytes
  var pieces = Pieces { reader: io.reader("catalog"), piece_size: 64 }
  job = Job.new(small_plan(), pieces.read_header())
  body = Body { start: header.size, end: text.size, piece_size: 64 }
  expect read_at_once(io.open("catalog"), body, job) is none
}

test "cores find the latest gap, in any order of the rows and size of the pieces" (seed: u32) {
  var rng = random.new(seed), days = List<Date>(), number = 0, latest: Gap? = none
  for _ in 0..1 + rng.below(60) {
    step = pick(edit rng, if rng.below(25) == 0 { [366, 366, 730, 9000] } else { [0, 1, 200, 365] })
    number += step
    day = Date.from_day_number(time.DayNumber(number))
    if step > 365 and days.last() is some(before) { latest = Gap { before, after: day } }
    days.push(day)
  }

  whole = Span { first: days[0], last: days[days.size - 1] }
  match rng.below(3) {
    0 => rng.shuffle(edit days)
    1 => days.reverse()
    else => {}
  }

  // Vector code leaves the rows on the segment's edge to be read by themselves.
  rows = days.map(day => "a,{day},{pick(edit rng, ["0.5", "0.5", "7", "1"])},0.5,9,4\n")
  Fs.files["catalog"] = concat([header, rows.join("")])
  found = survey("catalog", small_plan(), PieceSize(pick(edit rng, [50, 300, 10_000])))
  expect found.seen.span() == whole
  expect found.seen.latest_gap(whole) == latest
}

fn listed(text: Str, piece_size: PieceSize) -> Text {
  Fs.files["catalog"] = copy text.bytes
  all = events("catalog", piece_size) catch error { return "{error}" }
  plan = small_plan()
  var sorter = Sorter.new(plan)
  for event in all { sorter.add(plan, event) }
  described(sorter.take_survey(), plan)
}

test "the list of events has the survey's rows, or its error" (
  places: List<Place>,
  size: SmallPiece,
) {
  text = rows_with(places) + each("", "a,2001-01-01,0,0,1,2", "x\ny\n", "\"x\ny\n")
  expect listed(text, size) == outcome(text, text.size)
}

test "a failing disk stops the run, or changes no event in the list" {
  Fs.files["catalog"] = rows_with(List.filled(20, Place.quoted)).into_bytes()
  expected = events("catalog")
  simulate(() => {
    found = events("catalog", 64) catch io.Error { .. } { return }
    expect found == expected
  })
}

test "however it's cut, the first mistake is named, be it a ditto mark or not" (
  places: List<Place>,
  size: SmallPiece,
) {
  (start, marked) = (rows_with(places), "\",2001-01-01,0,0,1,2\n")
  pair = marked + "a,2001-01-01,0,0,1,2\n".repeat(each(0, 9)) + marked
  (rest, reason) =
    each((pair + "x\n", dittos.reason), ("x\n" + pair, "expected 6 cells, but found 1"))

  expected = "line {start.count("\n") + 1}: {reason}"
  expect outcome(start + rest, size) == expected and listed(start + rest, size) == expected
}
