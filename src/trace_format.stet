// Reads a trace, which is CSV with a header and then a line for each packet:
//
//     time_us,channel,bytes
//     1500,imu,64
//
// A trace may be too large for memory, so it's read in slices, each of which has whole lines.
import ./packets { Micros, PacketBytes }

pub const header = "time_us,channel,bytes"
pub const max_line_bytes = 200

const byte_order_mark: [u8; 3] = [0xef, 0xbb, 0xbf]  // Spreadsheets put this before the header.

const name_characters =
  ascii_set_where(c => c is 'a'..='z' | 'A'..='Z' | '0'..='9' | '_' | '-' | '.' | '/')

pub data Packet { time_us: Micros, channel: Str, bytes: PacketBytes }

pub table Problem   | message: Str {
  no_header         | "the header must be time_us,channel,bytes"
  too_long          | "a line can have at most 200 bytes"
  not_three_fields  | "a line must have three fields"
  bad_time          | "time_us must be a whole number from 0 to 9007199254740991"
  bad_channel       | "a channel's name is a letter or digit, then up to 63 of those or _ - . /"
  bad_size          | "bytes must be a whole number from 1 to 1000000"
  out_of_order      | "the time is before that of the channel's previous packet"
  too_many_channels | "a trace can have at most 1000 channels"
}

pub data BadLine { number: Int, problem: Problem }

pub fn BadLine.describe(self) -> Text { "line {@number}: {@problem.message}" }

// How much of `window`, a part of a trace that begins with a line, is the next slice.
pub fn slice_size(window: [u8], ends_trace: Bool) -> Size {
  claim result <= window.size and (result > 0 or window.is_empty())
  claim if ends_trace { result == window.size }
  claim if not ends_trace and window.has('\n') { window[result - 1] == '\n' }

  if ends_trace { return window.size }

  // With no line's end in it, the window is one line, which will be refused as too long.
  last_newline = window.find_last('\n') else return window.size
  last_newline + 1
}

// Calls `use` with each packet of the next slice. It may fail with a Problem of its own.
pub fn each_packet(slice: [u8], edit lines_read: Int, use: fn(Packet) fails Problem) {
  var rest = slice
  loop {
    (ended, after) = rest.cut('\n')
    line = ended.strip_suffix("\r") else ended
    lines_read += 1
    read_line(line, lines_read, use) catch problem { fail BadLine { number: lines_read, problem } }

    rest = after else return
    if rest.is_empty() { return }
  }
}

fn read_line(line: [u8], number: Int, use: fn(Packet) fails Problem) {
  if line.size > max_line_bytes { fail Problem.too_long }
  if number == 1 {
    if (line.strip_prefix(byte_order_mark) else line) != header.bytes { fail Problem.no_header }
  } else if not line.is_empty() {
    use(parse_packet(line))
  }
}

fn parse_packet(line: [u8]) -> Packet {
  (time_field, after_time) = line.cut(',')
  (channel_field, after_channel) = (after_time else fail Problem.not_three_fields).cut(',')
  size_field = after_channel else fail Problem.not_three_fields
  if size_field.has(',') { fail Problem.not_three_fields }

  Packet {
    time_us: Micros.of(time_field.to_int() else fail Problem.bad_time) else fail Problem.bad_time,
    channel: parse_channel(channel_field) else fail Problem.bad_channel,
    bytes: PacketBytes.of(size_field.to_int() else fail Problem.bad_size)
      else fail Problem.bad_size,
  }
}

// A name needs no quotes in CSV, and can't begin a spreadsheet's formula.
fn parse_channel(field: [u8]) -> Str? {
  first = try field.first()
  is_name = (first.is_letter() or first.is_digit())
    and field.size <= 64
    and field.skip(0, name_characters) == field.size

  if is_name { field.utf8() } else { none }
}
