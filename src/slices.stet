// Reads a stored trace in slices of whole lines.
import error
import io
import ./state { TraceFile }
import ./trace_files
import ./trace_format

// A slice takes some tens of milliseconds to replay, which is how long a worker's turn lasts.
const window_bytes = 1 << 20

pub type Slices { file: io.File, size: Int, at: Int = 0, is_finished: Bool = false }

pub fn Slices.new(stored: TraceFile) -> Slices {
  Slices { file: trace_files.open(stored), size: stored.size }
}

// There's always a first slice, even of an empty file.
pub fn Slices.next(edit self) -> List<u8>? {
  if @is_finished { return none }

  wanted = min(window_bytes, @size - @at)
  found = @file.read_exact(@at, wanted) catch e { fail e.no_effect_error() }
  var window = found else fail error.other("a trace's file is shorter than when it was uploaded")

  @is_finished = @at + wanted == @size
  window.truncate(trace_format.slice_size(window, ends_trace: @is_finished))
  @at += window.size
  window
}
