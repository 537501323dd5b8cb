// The files of uploaded traces, which are in DATA/traces. They aren't attachments, since those can
// only be sent to a client, and a replay has to read its trace.
//
// A file is on disk before the row that names it, and is removed after that row. So a crash can
// leave a file with no row, which the next start removes, but never a row with no file.
import codec
import error
import io
import sha256
import uuid
import server/jobs
import server/saved_state { Tx }
import ./state { database, TraceFile }

fn folder() -> Path { "{database.upload_folder().path}/traces" }

fn path_of(name: Str) -> Path { "{folder()}/{name}" }

// Stores what `source` returns. Each upload has a new name, so removing an old file is always safe.
pub fn store(source: fn() -> List<u8>? fails error.Error) -> TraceFile {
  name = "{uuid.v4(Random.bytes(16))}"
  var hash = sha256.Sha256.new(), size = 0
  io.save_with(path_of(name), add => {
    while source() is some(chunk) {
      hash.add(chunk)
      size += chunk.size
      add(chunk)
    }
  }) catch io.Error(e) {
    fail e.no_effect_error()
  }

  TraceFile { name, size, sha256: codec.hex(hash.digest()) }
}

pub fn open(file: TraceFile) -> io.File {
  io.open(path_of(file.name)) catch e { fail e.no_effect_error() }
}

// For a file that no row ever named. If this fails, the next start removes it.
pub fn discard(file: TraceFile) {
  io.remove(path_of(file.name)) catch e { Log.line("couldn't remove an unused upload: {e}") }
}

data Removals {}
Removals is jobs.Queue { name = "trace_removals" }

// Call this in the change that deletes the file's row.
pub fn remove_later(edit tx: Tx, team_id: Str, file: TraceFile) {
  Removals {}.add(edit tx, team_id, file.name)
}

pub fn run_removals() {
  Removals {}.run_calls(database, :exact, job => {
    io.remove(path_of(job.value)) catch e { fail e.error() }
  })
}

// Call this before serving, while no upload is under way.
pub fn prepare() {
  io.make_folders(folder())
  for name in io.list_names(folder()) {
    if not database.state().has_trace_file(name) { io.remove(path_of(name)) }
  }
}
