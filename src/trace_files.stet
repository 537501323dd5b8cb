// The files of uploaded traces, which are in DATA/traces. They aren't attachments, since those can
// only be sent to a client, and a replay has to read its trace.
//
// A file is on disk before the row that names it, and is removed after that row. So a crash can
// leave a file with no row, but never a row with no file. Having no row is no reason to remove a
// file, since the store may be empty or out of date, as it is halfway through a restore.
import codec
import error
import file_trees
import io
import sha256
import uuid
import server/jobs
import server/saved_state { Tx }
import ./state { database, TraceFile }

fn folder() -> Path { "{database.upload_folder().path}/traces" }

fn path_of(name: Str) -> Path { "{folder()}/{name}" }

// Stores what `source` returns. Each upload has a new name, so removing an old file is always safe.
pub fn store(source: fn() -> List<u8>? fails error.Error) -> TraceFile {
  name = "{uuid.v4(Random.bytes(16))}"
  var hash = sha256.Sha256.new(), size = 0
  io.save_with(path_of(name), add => {
    while source() is some(chunk) {
      hash.add(chunk)
      size += chunk.size
      add(chunk)
    }
  }) catch io.Error(e) {
    discard(name)  // A save can fail after the file has its name.
    fail e.no_effect_error()
  }

  TraceFile { name, size, sha256: codec.hex(hash.digest()) }
}

pub fn open(file: TraceFile) -> io.File { io.open(path_of(file.name)) }

// Moves a new upload of the same contents into the place of a trace's file. That keeps its name, so
// an older copy of the store still finds it.
pub fn mend(stored: TraceFile, upload: TraceFile) {
  require upload.sha256 == stored.sha256

  io.rename(path_of(upload.name), path_of(stored.name)) catch e {
    discard(upload.name)
    fail e.error()
  }

  // If the trace was deleted meanwhile, its removal may have come too early.
  if not database.state().has_trace_file(stored.name) { discard(stored.name) }
}

// For a file that's known not to be any trace's.
pub fn discard(name: Str) {
  as_cleanup(() => io.remove(path_of(name))) catch e {
    Log.line("couldn't remove an unused upload: {e}")
  }
}

data Removals {}
Removals is jobs.Queue { name = "trace_removals" }

// Call this in the change that deletes the file's row.
pub fn remove_later(edit tx: Tx, team_id: Str, file: TraceFile) {
  Removals {}.add(edit tx, team_id, file.name)
}

// A job is never given up, since nothing else removes a deleted trace's file.
pub fn run_removals() {
  Removals {}.run_calls(database, :exact, remove, jobs.Options { give_up: :not_ever })
}

fn remove(job: jobs.Job<Text>) {
  io.remove(path_of(job.value)) catch e { fail e.error() }
}

// Call this before serving, while no upload is under way.
pub fn prepare() {
  io.make_folders(folder())
  names = io.list_names(folder())
  for name in names {
    if is_partial_upload(name) { discard(name) }
  }

  kept = names.count(name => is_upload_name(name) and not database.state().has_trace_file(name))
  match kept {
    0 => {}
    1 => Log.line("kept 1 file in DATA/traces that this store has no trace for")
    else => Log.line("kept {kept} files in DATA/traces that this store has no trace for")
  }
}

fn is_upload_name(name: Str) -> Bool { uuid.parse(name) is not none }

// Until it's whole, `io.save_with` keeps the file NAME as .NAME.RANDOM.SUFFIX.
fn is_partial_upload(name: Str) -> Bool {
  name.split('.').list() is ["", final_name, _, _]
    and is_upload_name(final_name)
    and file_trees.is_unfinished(name)
    and io.stat_no_follow(path_of(name))?.kind == :file
}
