import ./catalog { Event }
import ./completeness { Settings }
import ./depths { Bands }
import ./periods { Changes }
import ./results
import ./segments { Segments }
import ./sorter { Sorter }

// So few values that most events are on a boundary.
type Step = Int where 0 <= it <= 5
data Sample { day: Step, latitude: Step, depth: Step?, magnitude: Step? }

fn january(step: Step) -> Date { Date { year: 2020, month: 1, day: step + 1 } }

fn small_plan(from: Step?, through: Step?) -> Plan {
  Plan {
    segments: Segments.parse("name,south,north,west,east\nA,2,4,0,1\nB,1,2,0,1\n"),
    bands: Bands.parse("1,3") else panic("those rise"),
    changes: Changes.parse("date\n2020-01-03\n2020-01-05\n"),
    from: from.map(january),
    through: through.map(january),
  }
}

fn survey_of(plan: Plan, samples: [Sample]) -> Survey {
  var sorter = Sorter.new(plan)
  for sample in samples {
    event = Event {
      day: january(sample.day),
      latitude: F64(sample.latitude),
      longitude: 0.0,
      depth: sample.depth.map(depth => depths.Depth(F64(depth))),
      magnitude: sample.magnitude.map(tenths => Magnitude(tenths)),
    }

    sorter.add(plan, event)
  }

  sorter.take_survey()
}

const segment_at: [Str; 6] = ["", "B", "A", "A", "A", ""]
const band_at: [Str; 6] = ["<1", "1-3", "1-3", ">=3", ">=3", ">=3"]

test "each cell has just its own events, and the rest are reported" (
  samples: List<Sample>,
  from: Step?,
  through: Step?,
) {
  plan = small_plan(from, through)
  survey = survey_of(plan, samples)
  dated = samples.filter(sample => (from else 0) <= sample.day <= (through else 5))
  placed = dated.filter(sample => segment_at[sample.latitude] != "")
  whole = placed.filter(sample => sample.depth is not none and sample.magnitude is not none)
  expect survey.outside_dates == samples.size - dated.size
  expect survey.outside_segments == dated.size - placed.size
  expect survey.incomplete.sum() == placed.size - whole.size
  expect survey.counted() == whole.size

  var tallied = 0
  all = if survey.covered(plan) is some(covered) {
    results.all_series(survey, plan, covered, Settings {})
  } else {
    []
  }

  for series in all {
    for period in series.periods {
      tallied += period.tally.total()
      for threshold in 0..=5 {
        expect period.tally.at_least(Magnitude(threshold)) == whole.count(sample => {
          segment_at[sample.latitude] == series.segment
            and sample.depth is some(depth)
            and band_at[depth] == series.band
            and period.span.first <= january(sample.day) <= period.span.last
            and sample.magnitude is some(tenths)
            and tenths >= threshold
        })
      }
    }
  }

  expect tallied == whole.size
}

test "the covered days come from every event, in any order, unless they're given" {
  samples = [3, 4, 1].map(day => Sample { day, latitude: 0, depth: none, magnitude: none })
  (open, from_start, too_late) = (small_plan(none, none), small_plan(0, none), small_plan(5, none))
  expect survey_of(open, samples).covered(open) == Span { first: january(1), last: january(4) }
  expect survey_of(from_start, samples).covered(from_start)?.first == january(0)
  expect survey_of(too_late, samples).covered(too_late) is none
  expect survey_of(open, []).covered(open) is none
}
