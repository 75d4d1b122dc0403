// Reads a catalog on all cores.
import cores
import io
import ./catalog { PieceSize, Pieces }
import ./scanner { Job, Scanner }
import ./survey { Plan, Survey }

// A piece stays in a core's own cache between being read and being parsed.
const usual_piece_size = 1 << 18

// How far past its end a piece of a file looks for the end of its last row.
const overlap = 1 << 10

locked port Team = TeamState

port type TeamState {
  total: Survey,
  idle: List<Scanner> = [],
  pieces_dealt: Size = 0,
  has_given_up: Bool = false,
}

pub fn TeamState.hand_in(edit self, take survey: Survey) { @total.merge(survey) }
pub fn TeamState.take_total(edit self) -> Survey { replace(edit @total, Survey.new(0)) }
pub fn TeamState.take_idle(edit self) -> Scanner? { @idle.pop() }
pub fn TeamState.put_idle(edit self, take scanner: Scanner) { @idle.push(scanner) }
pub fn TeamState.give_up(edit self) { @has_given_up = true }

pub fn TeamState.deal(edit self) -> Size? {
  if @has_given_up { return none }
  @pieces_dealt += 1
  @pieces_dealt - 1
}

// Reads standard input if there's no path. It stops at the first bad row.
pub fn survey(path: Path?, plan: Plan, piece_size: PieceSize = usual_piece_size) -> Survey {
  file = if path is some(named) { some(io.open(named)) } else { io.open_stdin() }
  reader = if file is some(opened) { opened.reader() } else { io.stdin() }
  var pieces = Pieces { reader, piece_size }
  job = Job.new(plan, pieces.read_header())

  if file is some(opened) and pieces.reader.size() is some(end) {
    body = Body { start: pieces.reader.position(), end, piece_size }
    if body.end - body.start > piece_size and read_at_once(opened, body, job) is some(found) {
      return found
    }
  }

  read_in_order(pieces, job)
}

// One core at a time reads, and follows the quotes and the line numbers. All of them parse.
fn read_in_order(take pieces: Pieces, job: Job) -> Survey {
  with Team = TeamState { total: Survey.new(job.plan.cell_count()) } {
    _ = cores.fold_stream(
      pieces,
      Pieces.next,
      :in_order,
      (),
      piece => {
        var scanner = Team.take_idle() else Scanner.new(job)
        scanner.read(job, piece.bytes, 0, piece.bytes.size, piece.first_line)
        hand_in_finished(edit scanner, job)
        Team.put_idle(scanner)
      },
      (edit _, _) => {},
    )

    loop {
      var scanner = Team.take_idle() else return Team.take_total()
      Team.hand_in(scanner.take_survey())
    }
  }
}

fn hand_in_finished(edit scanner: Scanner, job: Job) {
  if scanner.take_finished(job.plan) is some(finished) { Team.hand_in(finished) }
}

// The part of a file that follows its header.
data Body { start: Int, end: Size, piece_size: PieceSize }

data NoLineEnd {}

// Every core reads pieces of its own, which are cut at line ends with no regard for quotes. The
// first cut inside a quoted cell would leave a piece with an unclosed quote, so if every piece
// parses, every cut was between rows. It returns none after any trouble, for `read_in_order` to get
// past or to explain.
fn read_at_once(file: io.File, body: Body, job: Job) -> Survey? {
  with Team = TeamState { total: Survey.new(job.plan.cell_count()) } {
    outcomes = cores.map(List.filled(cores.count(), 0), _ => {
      read_share(file, body, job) catch _ {
        Team.give_up()
        return false
      }

      true
    })

    if outcomes.has(false) { none } else { Team.take_total() }
  }
}

fn read_share(file: io.File, body: Body, job: Job) {
  var scanner = Scanner.new(job), buffer = List.filled(body.piece_size + overlap, u8(0))
  first = (body.start - 1).round_down(body.piece_size)
  while Team.deal() is some(piece) {
    // A piece has the lines that follow the line feeds in its range.
    at = first + piece * body.piece_size
    if at >= body.end { break }
    size = min(buffer.size, body.end - at)
    if file.read_at(at, edit buffer[..size]) < size { fail file.error(:changed) }

    (text, is_last) = (buffer[..size], at + size == body.end)
    start = if piece == 0 { body.start - at } else { next_line(text, 0, is_last) }
    scanner.read(job, text, start, next_line(text, min(body.piece_size, size), is_last), 1)
    hand_in_finished(edit scanner, job)
  }

  Team.hand_in(scanner.take_survey())
}

fn next_line(text: [u8], from: Size, is_last: Bool) -> Size {
  if text[from..].find('\n') is some(offset) { return from + offset + 1 }
  if is_last { text.size } else { fail NoLineEnd {} }
}
