// Reads a flat-colored PNG picture straight into runs, so its pixels are never in memory. Each of
// the three stages has to go in order, but they run side by side, and so does the work on the bands
// that they finish.
import parallel
import ./bands { Band, Banded, Cutter }
import ./inflate { Reader, Token, Unreadable }
import ./png_pixels { PixelFormat }
import ./png_runs { Unfilterer }
import ./raster { Side }
import ./stretches { Expander, Lines, Step }

// A batch is small enough to stay in the cache between stages.
const batch_tokens = 8192
const batch_bytes = 32 << 20

// A stage waits when it has this many results waiting for the next.
const max_waiting = 4

// Calls `make` with each band. It returns none for a picture that's busy, damaged or in an unusual
// format, all of which are left to be read as bytes. `stream` has `inflate.padding` after it.
pub fn map_bands<T: Owned>(
  stream: [u8],
  width: Side,
  height: Side,
  format: PixelFormat,
  make: pure fn(Band) -> T,
) -> Banded<T>? {
  step = try Step.of(try format.whole_bytes())
  line_size = 1 + width * step
  size = line_size * height
  start = Agenda<T> {
    reader: Reader(stream) catch _ { return none },
    expander: Expander(step, line_size, max_stretches(size)),
    rows: RowStage { unfilterer: Unfilterer(width, step), cutter: Cutter(width, height) },
  }

  done = parallel.work_through(
    start,
    at_once: 16,
    next: (edit agenda) => agenda.next(),
    run: job => run(job, stream, size, format, make) catch _ { :failed },
    finish: (edit agenda, result) => agenda.finish(result),
  )

  (some(reader), some(expander), some(rows)) =
    (done.reader, done.expander, done.rows) else return none
  if done.has_failed or expander.size != size or reader.checksum != rows.unfilterer.sum.checksum() {
    return none
  }

  Banded { width, height, bands: all_of(take done.made) }
}

fn all_of<T: Owned>(take made: List<T?>) -> List<T> {
  var results = List<T>()
  for result in take made { results.push(result else panic("every band was made")) }
  results
}

// With more stretches than this, bytes are quicker.
fn max_stretches(size: Size) -> Size { 4096 + size / 32 }

type RowStage { unfilterer: Unfilterer, cutter: Cutter }

// A job takes its stage's state with it, and its result brings that back.
type Job = read(Reader) | expand(Expander, List<Token>) | unfilter(RowStage, Lines) | make(Band)

type Result<T> =
  | read(Reader, List<Token>)
  | expanded(Expander, Lines)
  | unfiltered(RowStage, List<Band>)
  | made(number: Size, T)
  | failed

fn run<T: Owned>(
  take job: Job,
  stream: [u8],
  size: Size,
  format: PixelFormat,
  make: pure fn(Band) -> T,
) -> Result<T> {
  match take job {
    :read(taken) => {
      var reader = taken
      tokens = reader.next(stream, batch_tokens, batch_bytes)
      :read(reader, tokens)
    }
    :expand(taken, tokens) => {
      var expander = taken
      lines = expander.add(tokens)
      if expander.size > size { fail Unreadable {} }
      :expanded(expander, lines)
    }
    :unfilter(taken, lines) => {
      RowStage { unfilterer, cutter } = take taken
      var rows = unfilterer, bands = cutter
      rows.add(lines, row => bands.add(row))
      finished = bands.take_finished()
      :unfiltered(RowStage { unfilterer: rows, cutter: bands }, finished)
    }
    :make(taken) => {
      var band = taken
      format.read_runs(edit band)
      :made(band.number, make(band))
    }
  }
}

// A stage's state is none while its job is running.
type Agenda<T> {
  reader: Reader?,
  tokens: Deque<List<Token>> = Deque(),
  expander: Expander?,
  lines: Deque<Lines> = Deque(),
  rows: RowStage?,
  bands: Deque<Band> = Deque(),
  made: List<T?> = [],  // by each band's number
  has_failed: Bool = false,
}

// The stages come first, since no other core can help with one that falls behind.
fn Agenda.next(edit self) -> Job? {
  if @has_failed { return none }
  if @tokens.size < max_waiting and @reader is some(idle) and idle.checksum is none {
    return :read(try @reader.take())
  }

  if @lines.size < max_waiting and not @tokens.is_empty() and @expander.take() is some(expander) {
    return :expand(expander, try @tokens.pop_front())
  }

  if @bands.size < max_waiting and not @lines.is_empty() and @rows.take() is some(rows) {
    return :unfilter(rows, try @lines.pop_front())
  }

  :make(try @bands.pop_front())
}

fn Agenda.finish(edit self, take result: Result<T>) {
  match take result {
    :read(reader, tokens) => {
      @reader = reader
      @tokens.push_back(tokens)
    }
    :expanded(expander, lines) => {
      @expander = expander
      @lines.push_back(lines)
    }
    :unfiltered(rows, finished) => {
      @rows = rows
      for band in take finished { @bands.push_back(band) }
    }
    :made(number, value) => {
      while @made.size <= number { @made.push(none) }
      @made[number] = value
    }
    :failed => @has_failed = true
  }
}
