// Refusing a lone quote that would swallow rows, in each of the four files.
import random
import server/scenarios { read_file, run_command, write_file }
import ../main { Files, inputs, refusal, table_rows, windowed, with_files }
import ../samples { pick }
import ../synthetic { ideal }
import ./made_up { eight_years, header, north_and_south_boxes, north_box, north_improving_in, rows }

const ditto_reason = "a quote that looks like a ditto mark opens a cell of several lines"
const noted_header = "time,latitude,longitude,depth,mag,note,net\n"

test "ditto marks among the changes don't lose a change" with scenarios {
  catalog = header + north_improving_in(2022)
  changes = "date,note\n2021-03-01,new stations\n2021-05-01,\"\n2021-09-01,\"\n"
  with_files(Files { catalog, segments: north_box, changes }, () => {
    expect run_command(inputs) == refusal(1, "changes: line 3: {ditto_reason}")
  })
}

test "ditto marks in the catalog don't swallow rows" with scenarios {
  catalog = noted_header
    + "2021-01-01,-22,-71,20,3.9,felt,guc\n"
    + "2021-02-01,-22,-71,20,3.8,felt,guc\n"
    + "2021-03-01,-22,-71,20,3.9,\",guc\n"
    + "2021-04-01,-22,-71,20,3.8,,guc\n"
    + "2021-05-01,-22,-71,20,3.9,\",guc\n"
    + "2021-06-01,-22,-71,20,3.8,,guc\n"

  with_files(Files { catalog }, () => {
    expect run_command(inputs) == refusal(1, "catalog: line 4: {ditto_reason}")
  })
}

test "other quoted cells are read, even over several lines" with scenarios {
  catalog = noted_header
    + "2021-01-01,-22,-71,20,3.9,\"felt in\nCalama\",guc\n"
    + "2021-02-01,-22,-71,20,3.8,\"\"\"\",guc\n"
    + "2021-03-01,-22,-71,20,3.9,\", Chile\",guc\n"
    + "2021-04-01,-22,-71,20,3.8,\"\",guc\n"
    + "2021-05-01,-22,-71,20,3.9,\"\"\"\",guc\n"

  with_files(Files { catalog, changes: "date,note\n2021-04-01,\"new\nstations\"\n" }, () => {
    expect table_rows("--depths none --csv counts") == [
      "North,all,2021-01-01,2021-03-31,3.8,1,3",
      "North,all,2021-01-01,2021-03-31,3.9,2,2",
      "North,all,2021-04-01,2021-05-01,3.8,1,2",
      "North,all,2021-04-01,2021-05-01,3.9,1,1",
    ]
  })
}

test "no bytes in another column of any file change the report, unless they follow a ditto mark" (
  note: List<u8>,
) with scenarios {
  catalog = header + "2003-01-01,-25,-71,30,4\n2005-01-01,-25,-71,30,5\n"
  with_files(Files { catalog }, () => {
    expected = run_command("{inputs} {eight_years}")
    expect expected.stdout.starts_with("Counted 2 of 2")

    cell = concat(["\"", note.replace("\"", "\"\""), "\""])
    for name in ["catalog", "segments", "changes"] {
      text = read_file(name) else panic("it was written")
      var noted = List<u8>()
      for at, line in text.lines() {
        noted.extend(concat([line, ",", if at == 0 { "note".bytes } else { cell[..] }, "\n"]))
      }

      write_file(name, noted)
      if note is [',' | '\n', ..] | ['\r', '\n', ..] and note.has('\n') {
        expect run_command("{inputs} {eight_years}") == refusal(1, "{name}: line 2: {ditto_reason}")
        write_file(name, text)
      } else {
        expect run_command("{inputs} {eight_years}") == expected
      }
    }
  })
}

const harmless_notes: [Str; 7] = [
  "felt", "\"\"", "\"\"\"\"", "\", Chile\"", "\"a\nb\"", "\"\"\",\n\"", "\"\ra\r\n\"",
]

// The file's lines, with a column of notes at either end.
fn annotated(text: Str, notes: [Str], is_first: Bool, ending: Str) -> List<Text> {
  lines = text.lines()
  List.filled_by(lines.size, at => {
    if is_first { "{notes[at]},{lines[at]}{ending}" } else { "{lines[at]},{notes[at]}{ending}" }
  })
}

test "in any file, the first ditto mark is named, and no row is lost without one" (seed: u32)
    with scenarios {
  var rng = random.new(seed)
  files: List<(Str, Text)> = [
    // It has enough rows for vector code to read most of them.
    ("catalog", header + rows("2003-01-01", -25, ideal(60, 40))),
    ("segments", north_and_south_boxes + "Far,0,1,0,1\n"),
    ("changes", "date\n2002-01-01\n2004-01-01\n2006-01-01\n"),
    ("windows", "mag,km,days\n3,20,10\n4,30,30\n5,40,90\n"),
  ]

  (name, text) = pick(edit rng, files[..3 + rng.below(2)] + files[..1])
  command = if name == "windows" or rng.below(2) == 0 { windowed } else { inputs }
  (is_first, ending) = (rng.below(2) == 0, pick(edit rng, ["\n", "\r\n"]))
  var notes = text.lines().map(_ => {
    pick(edit rng, if rng.below(4) == 0 { harmless_notes[..] } else { harmless_notes[..1] })
  })

  with_files(Files {}, () => {
    for (each_name, each_text) in files { write_file(each_name, each_text) }
    expected = run_command(command)
    expect expected.exit_code == 0
    write_file(name, annotated(text, notes, is_first, ending).join(""))
    expect run_command(command) == expected

    // The header's note may be one too, and a later note may have quotes of its own.
    first = rng.below(notes.size - 1)
    notes[first] = "\""
    notes[first + 1 + rng.below(notes.size - first - 1)] = "\""
    lines = annotated(text, notes, is_first, ending)
    write_file(name, lines.join(""))
    line = 1 + lines[..first].sum(each => each.count("\n"))
    expect run_command(command) == refusal(1, "{name}: line {line}: {ditto_reason}")
  })
}
