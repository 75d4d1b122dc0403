import random { Rng }
import time { Date }
import ./depths { Bands }
import ./dittos
import ./periods { Changes }
import ./samples { pick }
import ./segments { Segments }
import ./magnitudes

const five = Columns { count: 5, time: 0, latitude: 1, longitude: 2, depth: 3, magnitude: 4 }

const boxes = """
  name,south,north,west,east
  B,-30.1,-20,-72,-70.00005
  A,-40,-30.1,-72.5,-70
  B,-30.1,-19.5,-70.00005,-69
  C,-0.5,0,-0.5,0
  D,0,90,0,180
  """

fn plan_with(depths: Str, from: Str = "", through: Str = "") -> Plan {
  Plan {
    segments: Segments.parse(boxes),
    bands: Bands.parse(depths) else panic("those rise"),
    changes: Changes.parse("date\n2004-01-01\n2004-02-29\n2009-07-01\n"),
    from: Date.parse(from),
    through: Date.parse(through),
  }
}

fn any_plan(edit rng: Rng) -> Plan {
  plan_with(
    pick(edit rng, ["70,300", "none", "-9.5,0,0.05,69.95,70.1", "0.01,299.999"]),
    pick(edit rng, ["", "", "2004-01-01"]),
    pick(edit rng, ["", "", "2009-06-30"]),
  )
}

// The plain version has the CSV library read the rows, and places one event at a time.
fn expect_plain_answer(job: Job, text: [u8], following: [u8] = "\n".repeat(lines.margin)) {
  var plain = Sorter.new(job.plan), scanner = Scanner.new(job)
  padded = concat([text, following])
  events = job.columns.events(text, 2) catch expected {
    scanner.read(job, padded, 0, text.size, 2) catch error {
      expect error == expected
      return
    }

    panic("a bad row was accepted")
  }

  for event in events { plain.add(job.plan, event) }
  scanner.read(job, padded, 0, text.size, 2)
  expect scanner.take_survey() == plain.take_survey()
}

test "any catalog gets the plain version's survey or error" (seed: u32) {
  var rng = random.new(seed)
  job = Job.new(any_plan(edit rng), samples.any_columns(edit rng))
  count = pick(edit rng, [1, 10, 30, 300])
  var text = samples.any_rows(edit rng, job.columns, Size(count), pick(edit rng, [4, 50]))

  // Repeated rows meet shapes that are already known.
  if count < 300 { text = text.repeat(2) }
  expect_plain_answer(job, text, samples.any_rows(edit rng, job.columns, Size(rng.below(12)), 4))
  samples.damage(edit rng, edit text)
  expect_plain_answer(job, text)
}

// The fate and magnitude that a batch gives a row, unless it's odd.
fn vector_answer(edit batch: Batch, job: Job, row: Str) -> (Int, Int)? {
  batch.read(
    job.rules else panic("the plan is small"),
    job.columns,
    row.pad_end(row.size + lines.margin, '\n'),
    0,
    row.size,
  )
  if batch.next_odd(0) == 0 { none } else { (batch.fates()[0], batch.magnitudes()[0]) }
}

test "vector code takes every valid date, and no other" {
  (job, year) = (Job.new(plan_with("70"), five), each(0, 1900, 2003, 2004, 9999))
  var batch = Batch.new()
  for month in [0, 1, 2, 3, 4, 5, 6, 7, 8, 9, 10, 11, 12, 13, 17, 99] {
    for day in [0, 1, 28, 29, 30, 31, 32, 99] {
      row = "{year.zero_pad(4)}-{month.zero_pad(2)}-{day.zero_pad(2)},1,1,1,1\n"
      _ = vector_answer(edit batch, job, row)
      is_left_to_library = (year, month, day) == (0, 2, 29)
      expect batch.days?.first == if is_left_to_library { none } else { Date.of(year, month, day) }
    }
  }
}

type Hundredths = Decimal(2)

test "vector code takes every magnitude in range, and rounds it as the plain version does" {
  job = Job.new(plan_with("70"), five)
  var batch = Batch.new()
  for units in -999..=999 {
    text = Hundredths.units(units).text() + if units % 3 == 1 { "9999999999" } else { "" }
    expect vector_answer(edit batch, job, "2020-01-01,1,1,1,{text}\n")?.1
      == magnitudes.parse(text).map(magnitude => Int(magnitude))
  }
}

test "a value out of range is refused, though its shape is known" {
  good = "2020-01-01T23:59:59Z,89.5,179.5,999.5,9.5\n"
  (from, to) = each(
    ("T23", "T24"),
    (":59:", ":60:"),
    (":59Z", ":60Z"),
    ("89.5", "90.5"),
    ("179.5", "180.5"),
    ("01-01", "02-30"),
  )

  job = Job.new(plan_with("70"), five)
  expect job.columns.events(good.replace(from, to), 1) fails catalog.BadRow { .. }
  expect_plain_answer(job, good + good.replace(from, to) + good)
}

test "the digits of a row that isn't odd spell its event" (seed: u32) {
  var rng = random.new(seed), batch = Batch.new()
  job = Job.new(any_plan(edit rng), samples.any_columns(edit rng))
  text = samples.any_rows(edit rng, job.columns, 30, 20)
  batch.read(
    job.rules else panic("the plan is small"),
    job.columns,
    concat([text, "\n".repeat(lines.margin)]),
    0,
    text.size,
  )
  for at in 0..batch.count {
    if batch.next_odd(at) == at { continue }
    events = job.columns.events(text[batch.start_of(at)..batch.start_of(at + 1)], 1)
    expect events.size == 1
    claim batch.spells(at, events[0])
  }
}

test "a row of a download needs no slower way" {
  rest = ",mww,,21,0.5,1,us,us6,2020-01-01,\"3 km W of Aysén, Chile\",earthquake,1,2,0.1,9,a,b,c"
  (count, others) = each((5, ""), (22, rest))
  job = Job.new(plan_with("70,300"), Columns { ..five, count })
  var batch = Batch.new()
  row = "2004-01-01T06:34:11.530Z,-36.122,-71.898,70,8.8{others}{each("\n", "\r\n")}"
  expect vector_answer(edit batch, job, row) == (job.plan.cell(1, 1, 1), 88)
}

test "a long row, and a quoted cell that looks like rows, are each read as one" {
  job = Job.new(plan_with("70"), Columns { ..five, count: 6 })
  row = "2020-01-01,1,1,1,1,"
  long = each("x".repeat(20_000), "\"{"\n{row}x".repeat(each(3, 1000))}\"")
  expect_plain_answer(job, "{row}a\n{row}{long}\n{row}b\n")
  expect_plain_answer(Job.new(job.plan, five), "2020-01-01,1,1,1,\"1\n2021-01-01,1,1,1,1\n\"\n")
}

test "a plan with too many cells for vector code is still followed" {
  boundaries = List.filled_by(8192, at => "{F64(at) / 10.0}").join(",")
  plan = Plan {
    ..plan_with(boundaries),
    segments: Segments.parse("name,south,north,west,east\nA,0,2,0,2\n"),
  }

  job = Job.new(plan, five)
  expect job.rules is none
  expect_plain_answer(job, "2020-01-01,1,1,1,1\n2004-01-01,1,1,999,2\n")
}

test "a depth beside a boundary, or above the sea, gets the plain version's band" {
  job = Job.new(plan_with(each("70", "0", "-0.05,69.95", "-9.5,0.05,70.1")), five)
  for whole in ["-9", "-0", "0", "69", "70"] {
    for decimals in ["", ".04", ".05", ".1", ".5", ".94", ".95", ".999999999999"] {
      expect_plain_answer(job, "2020-01-01,1,1,{whole}{decimals},1\n")
    }
  }
}

test "a mistake after the needed cells is refused, though the shape is known" {
  job = Job.new(plan_with("70"), Columns { ..five, count: 7 })
  good = "2020-01-01,1,1,1,1,a,b\n"
  bad = good.replace(
    "a,b",
    each("a", "a,b,c", "\"a,b\"", "a,b\"c\"", "a,\"b\"c", "a,b\rc", "a,\"b"),
  )
  expect job.columns.events(good + bad + good, 1) fails catalog.BadRow { line: 2, .. }
  expect_plain_answer(job, good + bad + good)
}

test "ditto marks are refused in any column, though the shape is known" {
  job = Job.new(plan_with("70"), Columns { ..five, count: each(5, 6, 7) })
  cells = ["2020-01-01", "1", "1", "1", "1", "a", "b"][..job.columns.count].map(cell => "{cell}")
  var marked = copy cells
  marked[each(0..job.columns.count)] = "\""
  ending = each("\n", "\r\n")
  (good, bad) = (cells.join(",") + ending, marked.join(",") + ending)
  text = good.repeat(30) + bad + good.repeat(each(0, 1, 1000)) + bad + good
  expect job.columns.events(text, 1) fails catalog.BadRow { line: 31, reason: dittos.reason }
  expect_plain_answer(job, text)
}
