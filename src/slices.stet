// Reads a stored trace in slices of whole lines.
import error
import io
import ./state { TraceFile }
import ./trace_files
import ./trace_format

// A slice takes some tens of milliseconds to replay, which is how long a worker's turn lasts.
const window_bytes = 1 << 20

pub type Slices { file: io.File, size: Int, at: Int = 0, is_finished: Bool = false }
  claim 0 <= @at <= @size and (not @is_finished or @at == @size)

pub fn Slices.new(stored: TraceFile) -> Slices {
  claim if succeeds {
    result.at == 0 and result.size == stored.size and not result.is_finished
  }

  Slices { file: trace_files.open(stored), size: stored.size }
}

// There's always a first slice, even of an empty file.
pub fn Slices.next(edit self) -> List<u8>? {
  // Each slice begins where the last one ended, and they stop only at the end of the file.
  claim @size == old @size
  claim if succeeds { (result is none) == old @is_finished }
  claim if succeeds and result is some(slice) {
    @at == old @at + slice.size
      and last io.File.read_exact(_, from, _) returned some(window)
      and from == old @at
      and slice.is_prefix_of(window)
      and (@is_finished or slice.ends_with("\n") or not window.has('\n'))
  }

  if @is_finished { return none }

  wanted = min(window_bytes, @size - @at)
  found = @file.read_exact(@at, wanted) catch e { fail e.no_effect_error() }
  var window = found else fail error.other("a trace's file is shorter than when it was uploaded")

  @is_finished = @at + wanted == @size
  window.truncate(trace_format.slice_size(window, ends_trace: @is_finished))
  @at += window.size
  window
}
