// Reads a catalog on all cores.
import cores
import io
import ./catalog { Event, PieceSize, Pieces }
import ./plans { Plan }
import ./scanner { Job, Scanner }
import ./survey { Survey }

// A piece stays in a core's own cache between being read and being parsed.
const usual_piece_size = 1 << 18

// How far past its end a piece of a file looks for the end of its last row.
const overlap = 1 << 10

locked port Team = TeamState

port type TeamState {
  total: Survey,
  idle: List<Scanner> = [],
  pieces_dealt: Size = 0,
  has_given_up: Bool = false,
}

pub fn TeamState.hand_in(edit self, take survey: Survey) { @total.merge(survey) }
pub fn TeamState.take_total(edit self) -> Survey { replace(edit @total, Survey.new(0, 0)) }
pub fn TeamState.take_idle(edit self) -> Scanner? { @idle.pop() }
pub fn TeamState.put_idle(edit self, take scanner: Scanner) { @idle.push(scanner) }
pub fn TeamState.give_up(edit self) { @has_given_up = true }

pub fn TeamState.deal(edit self) -> Size? {
  // The pieces are dealt in order, each once.
  claim if old @has_given_up {
    result is none
  } else {
    result == old @pieces_dealt and @pieces_dealt == old @pieces_dealt + 1
  }

  if @has_given_up { return none }
  @pieces_dealt += 1
  @pieces_dealt - 1
}

// Reads standard input if there's no path. It stops at the first bad row.
pub fn survey(path: Path?, plan: Plan, piece_size: PieceSize = usual_piece_size) -> Survey {
  file = if path is some(named) { some(io.open(named)) } else { io.open_stdin() }
  reader = if file is some(opened) { opened.reader() } else { io.stdin() }
  var pieces = Pieces { reader, piece_size }
  job = Job.new(plan, pieces.read_header())

  if file is some(opened) and pieces.reader.size() is some(end) {
    start = Size(pieces.reader.position())
    if end - start > piece_size
        and read_at_once(opened, Body { start, end, piece_size }, job) is some(found) {
      return found
    }
  }

  read_in_order(pieces, job)
}

// Like `survey`, but it keeps every row, since any may have made another an aftershock.
pub fn events(path: Path?, piece_size: PieceSize = usual_piece_size) -> List<Event> {
  var pieces = Pieces { reader: io.reader_or_stdin(path), piece_size }
  columns = pieces.read_header()
  (all, _) = cores.fold_stream(
    pieces,
    Pieces.next,
    :in_order,
    List<Event>(),
    piece => columns.events(piece.bytes, piece.first_line),
    (edit so_far, more) => so_far.append(more),
  )

  all
}

// One core at a time reads, and follows the quotes and the line numbers. All of them parse.
fn read_in_order(take pieces: Pieces, job: Job) -> Survey {
  with Team = TeamState { total: Survey.empty_for(job.plan) } {
    _ = cores.fold_stream(
      pieces,
      Pieces.next,
      :in_order,
      (),
      piece => {
        var scanner = Team.take_idle() else Scanner.new(job)
        scanner.read(job, piece.bytes, 0, piece.bytes.size, piece.first_line)
        hand_in_finished(edit scanner, job)
        Team.put_idle(scanner)
      },
      (edit _, _) => {},
    )

    loop {
      var scanner = Team.take_idle() else return Team.take_total()
      Team.hand_in(scanner.take_survey())
    }
  }
}

fn hand_in_finished(edit scanner: Scanner, job: Job) {
  if scanner.take_finished(job.plan) is some(finished) { Team.hand_in(finished) }
}

// The part of a file that follows its header.
data Body { start: Size, end: Size, piece_size: PieceSize } where 0 < start <= end

data NoLineEnd {}

// Every core reads pieces of its own, which are cut at line ends with no regard for quotes. The
// first cut inside a quoted cell would leave a piece with an unclosed quote, so if every piece
// parses, every cut was between rows. It returns none after any trouble, for `read_in_order` to get
// past or to explain.
fn read_at_once(file: io.File, body: Body, job: Job) -> Survey? {
  with Team = TeamState { total: Survey.empty_for(job.plan) } {
    outcomes = cores.map(List.filled(cores.count(), 0), _ => {
      read_share(file, body, job) catch _ {
        Team.give_up()
        return false
      }

      true
    })

    if outcomes.has(false) { none } else { Team.take_total() }
  }
}

fn read_share(file: io.File, body: Body, job: Job) {
  // Each piece that this core is dealt is read, and no other.
  claim after Team.deal() returned some(number) { read_piece(piece: number) called }
  claim if succeeds { read_piece never failed }

  claim before read_piece(piece: number) {
    last Team.deal returned some(dealt)
      and dealt == number
      and read_piece.calls.size < Team.deal.calls.size
  }

  // It goes on until the file ends or the team gives up, and then hands in what it still holds.
  claim if succeeds {
    ((last Team.deal returned none) or (last read_piece returned false))
      and Scanner.take_survey called
      and Team.hand_in called
  }

  var scanner = Scanner.new(job), buffer = List.filled(body.piece_size + overlap, u8(0))
  while Team.deal() is some(piece) {
    if not read_piece(edit scanner, edit buffer, file, body, job, piece) { break }
    hand_in_finished(edit scanner, job)
  }

  Team.hand_in(scanner.take_survey())
}

// Returns false if the file ends before this piece.
fn read_piece(
  edit scanner: Scanner,
  edit buffer: [u8],
  file: io.File,
  body: Body,
  job: Job,
  piece: Size,
) -> Bool {
  require buffer.size >= body.piece_size
  claim never uses files except [files.read]
  claim if succeeds {
    result == (body.offset(piece) < body.end) and Scanner.read.calls.size == Int(result)
  }

  // The scanner gets the bytes from this piece's cut to the next one's.
  claim before Scanner.read(_, _, text, start, end, _) {
    every contents: List<u8> {
      if io.holds(file.name, contents) and contents.size == body.end {
        start <= end <= text.size
          and text[start..end] == contents[body.cut(contents, piece)..body.cut(contents, piece + 1)]
      }
    }
  }

  at = (body.start - 1).round_down(body.piece_size) + piece * body.piece_size
  if at >= body.end { return false }
  size = min(buffer.size, body.end - at)
  if file.read_at(at, edit buffer[..size]) < size { fail file.error(:changed) }

  (start, end) = body.find_rows(piece, buffer[..size], at)
  scanner.read(job, buffer[..size], start, end, 1)
  true
}

// Where a piece's rows start and end in `text`, which was read from `at`.
fn Body.find_rows(self, piece: Size, text: [u8], at: Int) -> (Size, Size) {
  proved require at == @offset(piece) and 0 <= at < @end
  proved require min(@piece_size, @end - at) <= text.size <= @end - at
  claim if succeeds { result.0 <= result.1 <= text.size }
  claim every contents: List<u8> {
    if succeeds and contents.size == @end and appears_at(contents, text, at) {
      at + result.0 == @cut(contents, piece) and at + result.1 == @cut(contents, piece + 1)
    }
  }

  is_last = at + text.size == @end
  start = if piece == 0 { @start - at } else { next_line(text, 0, is_last) }
  (start, next_line(text, min(@piece_size, text.size), is_last))
}

fn next_line(text: [u8], from: Size, is_last: Bool) -> Size {
  require from <= text.size
  claim if succeeds {
    result == line_after(text, from) and (is_last or text[from..].has('\n'))
  }

  if text[from..].find('\n') is some(offset) { return from + offset + 1 }
  if is_last { text.size } else { fail NoLineEnd {} }
}

// Where a piece's range starts.
spec fn Body.offset(self, piece: Int) -> Int { ((@start - 1) / @piece_size + piece) * @piece_size }

// Where a piece's rows start. It has the lines that follow the line feeds in its range.
spec fn Body.cut(self, contents: [u8], piece: Int) -> Int {
  if piece <= 0 { @start } else { line_after(contents, @offset(piece)) }
}

spec fn line_after(text: [u8], from: Int) -> Int {
  require from >= 0
  claim min(from + 1, text.size) <= result <= text.size
  claim result == text.size or text[result - 1] == '\n'
  claim every at in from..result - 1 { text[at] != '\n' }
  decreases text.size - from

  if from >= text.size { return text.size }
  if text[from] == '\n' { from + 1 } else { line_after(text, from + 1) }
}

// The pieces follow one another from the header to the end of the file, and split no line. So each
// line is in exactly one.
pub proof fn pieces_tile_the_body(body: Body, contents: [u8], piece: Size) {
  require contents.size == body.end
  claim body.cut(contents, 0) == body.start
  claim body.start <= body.cut(contents, piece) <= body.cut(contents, piece + 1) <= body.end
  claim if body.offset(piece) >= body.end { body.cut(contents, piece) == body.end }

  spec next = body.cut(contents, piece + 1)
  claim next == body.end or contents[next - 1] == '\n'
}
