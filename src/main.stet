// completeness CATALOG --segments FILE --changes FILE
//
// Reads the files and prints the report.
import cli
import csv
import io
import system
import time { Date }
import ./catalog
import ./completeness { Settings }
import ./declustering { Windowing }
import ./depths { Bands }
import ./dittos
import ./magnitudes { Chosen, Magnitude }
import ./periods { Changes, Span }
import ./plans { Plan }
import ./reading
import ./report { Report }
import ./results { Background }
import ./row_days
import ./segments { Segments }
import ./survey { Survey }
import ./windows { Windows }

const default_pause_mag = "7.0"

// Finds the smallest earthquakes that a network reliably recorded in each period, and compares
// activity above them.
data Options {
  catalog: cli.FileOrDash,  // CSV with time, latitude, longitude, depth and mag, or - for stdin
  segments: cli.File,       // CSV with name, south, north, west and east
  changes: cli.File,        // CSV with a date for each change to the network
  depths: Text = "70,300",  // boundaries between depth bands, or none
  from: Date?,              // first day that the catalog covers, if not its first event's
  through: Date?,           // last day that the catalog covers, if not its last event's
  settings: Settings,
  min_mag: Chosen?,    // give rates from this magnitude up, unless a cutoff is higher
  windows: cli.File?,  // CSV with mag, km and days, to keep aftershocks out of the rates
  pause_mag: Text?,    // smallest magnitude that pauses segments, or none, if not 7.0
  csv: report.Table?,  // print just this table, as CSV
}

Options is cli.Cli {
  catalog as "CATALOG",
  depths as "--depths KM,KM",
  from as "--from DATE",
  through as "--through DATE",
  min_mag as "--min-mag MAG",
  pause_mag as "--pause-mag MAG",
  csv as "--csv"
}

table Trouble | exit_code: u8 {
  bad_input   | 1
  bad_usage   | 2
  unreadable  | 2
  output_lost | 3
}

data Failure { trouble: Trouble, message: Text }

fn bad_usage(message: Str) -> Failure { Failure { trouble: :bad_usage, message } }

// Refuses options that are each valid, but don't go together.
fn check_combination(options: Options) {
  if options.from is some(first) and options.through is some(last) and first > last {
    fail bad_usage("--from is after --through")
  }

  if options.windows is none {
    if options.pause_mag is not none { fail bad_usage("--pause-mag needs --windows") }
    if options.csv is some(:pauses) { fail bad_usage("--csv pauses needs --windows") }
  }
}

fn parse_depths(text: Str) -> Bands {
  Bands.parse(text)
    else fail bad_usage("--depths needs rising depths from -10 to 1000 km, such as 70,300, or none")
}

fn parse_pause_mag(text: Str) -> Magnitude? {
  if text == "none" { return none }
  magnitudes.parse_chosen(text)
    else fail bad_usage("--pause-mag needs whole tenths from -5.0 to 9.9, such as 7.5, or none")
}

// Reads all but the catalog. A wrong option is named before a mistake in any file.
fn read_setup(options: Options) -> (Plan, Windowing?) {
  check_combination(options)
  pause_mag = parse_pause_mag(options.pause_mag else default_pause_mag)
  bands = parse_depths(options.depths)
  plan = Plan {
    segments: read_small_file("segments", options.segments, Segments.parse),
    bands,
    changes: read_small_file("changes", options.changes, Changes.parse),
    from: options.from,
    through: options.through,
  }

  file = options.windows else return (plan, none)
  (plan, Windowing { windows: read_small_file("windows", file, Windows.parse), pause_mag })
}

// `name` is what a message calls the file.
fn read_small_file<T: Owned, E: Shown>(
  name: Str,
  file: cli.File,
  parse: fn(Str) -> T fails E | csv.ParseError,
) -> T {
  // Notes may be in Latin-1, as in the catalog. A damaged byte in a column that matters is refused.
  text = io.read(file.path()).utf8_lossy() catch error {
    fail Failure { trouble: :unreadable, message: "{error}" }
  }

  dittos.parse_or_refuse(text, parse) catch error {
    fail Failure { trouble: :bad_input, message: "{name}: {error}" }
  }
}

fn read_catalog(file: cli.FileOrDash, plan: Plan, windowing: Windowing?) -> (Survey, Background?) {
  {
    given = windowing else return (reading.survey(file.path(), plan), none)
    (found, background) = declustering.survey(reading.events(file.path()), plan, given)
    (found, some(background))
  } catch error {
    fail match error {
      catalog.BadRow(row) => Failure { trouble: :bad_input, message: "catalog: {row}" }
      io.Error(problem) => Failure { trouble: :unreadable, message: "{problem}" }
    }
  }
}

fn covered_days(found: Survey, plan: Plan) -> Span {
  covered = found.covered(plan) catch gap {
    message = "catalog: there are no rows between {gap.before} and {gap.after}, "
      + "which are more than {row_days.max_days_apart} days apart, "
      + "so give both --from and --through to say which days it covers"
    fail Failure { trouble: :bad_input, message }
  }

  covered
    else fail Failure { trouble: :bad_input, message: "catalog: there are no events to count" }
}

fn run(options: Options) {
  (plan, windowing) = read_setup(options)
  (found, background) = read_catalog(options.catalog, plan, windowing)
  covered = covered_days(found, plan)
  findings = Report {
    plan,
    survey: found,
    covered,
    all_series: results.all_series(found, plan, covered, options.settings, background),
    background,
    min_mag: options.min_mag.map(magnitudes.of_chosen),
  }

  output = if options.csv is some(which) {
    io.print_error(findings.summary().trim_end())
    findings.as_csv(which)
  } else {
    "{findings.summary()}\n{findings.for_people()}"
  }

  io.with_stdout(add => add(output)) catch error {
    fail Failure { trouble: :output_lost, message: "the output is incomplete: {error}" }
  }
}

fn main() -> u8 {
  options = cli.read<Options>("completeness") catch error { return cli.report(error) }
  run(options) catch failure {
    message = system.unquoted_line(failure.message)
    return io.report(failure.trouble.exit_code, "completeness: {message}")
  }

  0
}
