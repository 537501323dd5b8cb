// Reads a stored trace in slices of whole lines.
import server/attachments
import server/blobs
import ./state { database }
import ./trace_format

// A slice takes some tens of milliseconds to replay, which is how long a worker's turn lasts.
const window_bytes = 1 << 20

pub type Slices { file: attachments.File, at: Int = 0, is_finished: Bool = false }

pub fn Slices.new(take file: attachments.File) -> Slices { Slices { file } }

// There's always a first slice, even of an empty file.
pub fn Slices.next(edit self) -> List<u8>? {
  if @is_finished { return none }

  end = min(@at + window_bytes, @file.blob.size)
  var window = List<u8>()
  blobs.read(database.upload_folder(), @file.blob, @at, end, chunk => window.extend(chunk))

  @is_finished = end == @file.blob.size
  window.truncate(trace_format.slice_size(window, ends_trace: @is_finished))
  @at += window.size
  window
}
