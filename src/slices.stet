// Reads a stored trace in slices of whole lines. It keeps no file open and no slice in memory, so a
// job costs little while it waits for its turn.
import error
import io
import ./state { TraceFile }
import ./trace_files
import ./trace_format

// A slice takes some tens of milliseconds to replay, which is how long a worker's turn lasts.
const usual_window_bytes = 1 << 20

pub type Slices {
  file: TraceFile,
  window_bytes: Size,
  at: Int = 0,
  pub readonly is_finished: Bool = false,
}
  claim 0 <= @at <= @file.size and (not @is_finished or @at == @file.size)

pub fn Slices.new(file: TraceFile, window_bytes: Size = usual_window_bytes) -> Slices {
  claim result.at == 0 and result.file == file and not result.is_finished

  Slices { file, window_bytes }
}

pub fn Slices.rewind(edit self) {
  claim @at == 0 and @file == old @file and not @is_finished

  @is_finished = false
  @at = 0
}

// There's always a first slice, even of an empty file.
pub fn Slices.next(edit self) -> List<u8> {
  require not @is_finished

  // Each slice begins where the last one ended, and they stop only at the end of the file.
  claim @file == old @file
  claim if succeeds {
    @at == old @at + result.size
      and last io.File.read_exact(_, from, _) returned some(window)
      and from == old @at
      and result.is_prefix_of(window)
      and (@is_finished or result.ends_with("\n") or not window.has('\n'))
  }

  wanted = min(@window_bytes, @file.size - @at)
  opened = trace_files.open(@file)
  found = opened.read_exact(@at, wanted) catch e { fail e.no_effect_error() }
  var window = found else fail error.other("a trace's file is shorter than when it was uploaded")

  @is_finished = @at + wanted == @file.size
  window.truncate(trace_format.slice_size(window, ends_trace: @is_finished))
  @at += window.size
  window
}
