// Reads a stored trace in slices of whole lines. It keeps no file open and no slice in memory, so a
// job costs little while it waits for its turn.
//
// It gives out only what was uploaded. It first compares the whole file with the upload's hash, and
// then each slice with what it saw that time, since a file can also be damaged during a job.
import codec
import cores
import error
import io
import sha256 { Sha256 }
import server/slots
import ./state { TraceFile }
import ./trace_files
import ./trace_format

const worker_count = 4

// A slice takes some tens of milliseconds to replay, which is how long a worker's turn lasts.
const usual_window_bytes = 1 << 20

const damaged_code = "trace_damaged"

// Whether a call here failed because the file is missing, or isn't what was uploaded.
pub fn is_damage(failure: error.Error) -> Bool { failure.client_code() == damaged_code }

fn damaged() -> error.Error {
  error.conflict("a trace's file is missing, or isn't what was uploaded", code: damaged_code)
}

fn interrupted() -> error.Error { error.unavailable("reading the trace was interrupted") }

// For each place where a slice ends, `digests` has the upload's hash up to there.
pub type Slices { cursor: Cursor, digests: Frozen<Map<Int, [u8; 32]>> }

// Reads the whole file, taking turns between teams. Returns none if it stops being wanted.
pub fn Slices.verified(
  file: TraceFile,
  window_bytes: Size = usual_window_bytes,
  is_wanted: fn() -> Bool,
) -> Slices? {
  claim if succeeds and result is some(slices) { slices.cursor.is_at_start_of(file) }

  var cursor = Cursor { file, window_bytes }, digests = Map<Int, [u8; 32]>()
  while not cursor.is_finished {
    if not is_wanted() { return none }

    turn = slots.run_when_free("comparisons", () => worker_count, forever, () => cursor.next())
    if turn is none { fail interrupted() }
    digests[cursor.at] = cursor.hash.digest()
  }

  if codec.hex(cursor.hash.digest()) != file.sha256 { fail damaged() }
  Slices { cursor: Cursor { file, window_bytes }, digests: Frozen.of(digests) }
}

pub fn Slices.is_finished(self) -> Bool { @cursor.is_finished }

pub fn Slices.rewind(edit self) {
  claim @cursor.is_at_start_of(old @cursor.file)

  @cursor = Cursor { file: @cursor.file, window_bytes: @cursor.window_bytes }
}

// There's always a first slice, even of an empty file.
pub fn Slices.next(edit self) -> List<u8> {
  require not @is_finished()

  // Each slice begins where the last one ended, and they stop only at the end of the file.
  claim @cursor.file == old @cursor.file
  claim if succeeds {
    @cursor.at == old @cursor.at + result.size
      and last io.File.read_exact(_, from, _) returned some(window)
      and from == old @cursor.at
      and result.is_prefix_of(window)
      and (@cursor.is_finished or result.ends_with("\n") or not window.has('\n'))
  }

  slice = @cursor.next()
  if @digests.get(@cursor.at) != @cursor.hash.digest() { fail damaged() }
  slice
}

// A place in the file, with the hash of all that was read before it.
type Cursor {
  file: TraceFile,
  window_bytes: Size,
  at: Int = 0,
  hash: Sha256 = Sha256.new(),
  is_finished: Bool = false,
}
  claim 0 <= @at <= @file.size and (not @is_finished or @at == @file.size)

spec fn Cursor.is_at_start_of(self, file: TraceFile) -> Bool {
  @at == 0 and @file == file and not @is_finished
}

fn Cursor.next(edit self) -> List<u8> {
  require not @is_finished

  wanted = min(@window_bytes, @file.size - @at)
  var window = read_window(@file, @at, wanted) catch io.Error(e) {
    fail if e.reason is :missing { damaged() } else { e.no_effect_error() }
  }

  ends_trace = @at + wanted == @file.size
  window.truncate(trace_format.slice_size(window, ends_trace))
  @hash = cores.compute(() => extended(@hash, window)) else fail interrupted()
  @at += window.size
  @is_finished = ends_trace
  window
}

fn read_window(file: TraceFile, at: Int, size: Int) -> List<u8> {
  opened = trace_files.open(file)
  if opened.size() != file.size { fail damaged() }
  opened.read_exact(at, size) else fail damaged()
}

fn extended(take hash: Sha256, bytes: [u8]) -> Sha256 {
  hash.add(bytes)
  hash
}
