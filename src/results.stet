// What the report is given: each segment and depth band's periods, with their counts, cutoffs and
// slopes, and the events and days behind their rates.
import parallel
import ./completeness { Estimate, Settings }
import ./magnitudes { Magnitude }
import ./pauses { Pause, PausedDays }
import ./periods { Span }
import ./plans { Plan }
import ./survey { Survey }
import ./tally { Tally }

// What windows add to a survey.
pub data Background {
  independent: Survey,  // Just the counted events that aren't aftershocks.
  pauses: List<Pause>,
  paused_days: List<PausedDays>,  // By segment.
}

// The periods of one segment and depth band, in order.
pub data Series { segment: Text, band: Text, periods: List<Period> }

pub type Period {
  pub readonly span: Span,
  pub readonly tally: Frozen<Tally>,
  pub readonly estimate: Estimate,
  pub readonly basis: Basis,
}

// The events and the days that a period's rates rest on. Without windows, that's all of them.
pub data Basis { independent: Frozen<Tally>, days: Size }

pub fn Period.of(
  span: Span,
  take tally: Frozen<Tally>,
  take basis: Basis,
  settings: Settings,
) -> Period {
  claim result.span == span and result.tally == tally and result.basis == basis
  claim identical(result.estimate, completeness.estimate(tally, settings))
  claim result.has_enough_events(settings)

  estimate = completeness.estimate(tally, settings)
  Period { span, tally, estimate, basis }
}

spec fn Period.is_estimated_by(self, settings: Settings) -> Bool {
  identical(@estimate, completeness.estimate(@tally, settings))
}

spec fn Period.has_enough_events(self, settings: Settings) -> Bool {
  if @estimate is :found(cutoff, _) { @tally.at_least(cutoff) >= settings.min_events }
}

pub fn Period.cutoff(self) -> Magnitude? {
  if @estimate is :found(cutoff, _) { cutoff } else { none }
}

pub fn all_series(
  survey: Survey,
  plan: Plan,
  covered: Span,
  settings: Settings,
  background: read Background? = none,
) -> List<Series> {
  // Each segment and band is shown once, by its name, with its own counts.
  claim result.size == plan.segments.names.size * plan.bands.count()
  claim every at, series in result {
    spec segment = at / plan.bands.count()
    spec band = at % plan.bands.count()
    series.segment == plan.segments.names[segment]
      and series.band == plan.bands.name(band)
      and series.periods.map(period => period.span) == plan.changes.spans(covered)
      and every period in series.periods {
        period.shows(survey, plan, segment, band)
          and period.is_based_on(background, plan, segment, band)
      }
  }

  // Each period's cutoff and slope come from those counts, by the user's settings.
  claim every series in result, period in series.periods {
    period.is_estimated_by(settings) and period.has_enough_events(settings)
  }

  empty = Frozen.of(Tally.of([]))
  parallel.filled_by(plan.segments.names.size * plan.bands.count(), at => {
    (segment, band) = (at / plan.bands.count(), at % plan.bands.count())
    var in_order = List<Period>()
    for period in 0..plan.changes.period_count() {
      invariant in_order.map(each => each.span)
        == range_list(0, period).filter_map(each => plan.changes.span_of(each, covered))
      invariant every each in in_order {
        each.shows(survey, plan, segment, band)
          and each.is_based_on(background, plan, segment, band)
          and each.is_estimated_by(settings)
          and each.has_enough_events(settings)
      }

      span = plan.changes.span_of(period, covered) else continue
      cell = plan.cell(segment, band, period)
      tally = survey.tally_of(cell) else empty
      basis = if background is some(kept) {
        days = kept.paused_days[segment].count_unpaused(span)
        Basis { independent: kept.independent.tally_of(cell) else empty, days }
      } else {
        Basis { independent: tally, days: Size(span.days()) }
      }

      in_order.push(Period.of(span, tally, basis, settings))
    }

    Series { segment: plan.segments.names[segment], band: plan.bands.name(band), periods: in_order }
  })
}

// It has its own cell's counts.
spec fn Period.shows(self, survey: Survey, plan: Plan, segment: Int, band: Int) -> Bool {
  cell = plan.cell_number(segment, band, plan.changes.find_period(@span.first))
  every threshold: Magnitude {
    @tally.at_least(threshold) == survey.at_least(cell, threshold)
  }
}

// Its rates have its own cell's independent events, and each day that its segment isn't paused.
spec fn Period.is_based_on(
  self,
  background: read Background?,
  plan: Plan,
  segment: Int,
  band: Int,
) -> Bool {
  kept = background else return @basis.independent == @tally and @basis.days == @span.days()
  cell = plan.cell_number(segment, band, plan.changes.find_period(@span.first))
  kept.paused_days.get(segment) is some(paused)
    and @basis.days == paused.unpaused_in(@span)
    and every threshold: Magnitude {
      @basis.independent.at_least(threshold) == kept.independent.at_least(cell, threshold)
    }
}
