// Reads a trace, which is CSV with a header and then a line for each packet:
//
//     time_us,channel,bytes
//     1500,imu,64
//
// A trace may be too large for memory, so it's read in slices, each of which has whole lines.
import ./packets { Micros, PacketBytes }

pub const header = "time_us,channel,bytes"
pub const max_line_bytes = 200

const byte_order_mark: [u8; 3] = [0xef, 0xbb, 0xbf]  // Spreadsheets put this before the header.

const name_characters =
  ascii_set_where(c => c is 'a'..='z' | 'A'..='Z' | '0'..='9' | '_' | '-' | '.' | '/')

pub data Packet { time_us: Micros, channel: Str, bytes: PacketBytes }

pub table Problem   | message: Str {
  no_header         | "the header must be time_us,channel,bytes"
  too_long          | "a line can have at most 200 bytes"
  not_three_fields  | "a line must have three fields"
  bad_time          | "time_us must be a whole number from 0 to 9007199254740991"
  bad_channel       | "a channel's name is a letter or digit, then up to 63 of those or _ - . /"
  bad_size          | "bytes must be a whole number from 1 to 1000000"
  out_of_order      | "the time is before that of the channel's previous packet"
  too_many_channels | "a trace can have at most 1000 channels"
}

pub data BadLine { number: Int, problem: Problem }

pub fn BadLine.describe(self) -> Text { "line {@number}: {@problem.message}" }

// How much of `window`, a part of a trace that begins with a line, is the next slice.
pub fn slice_size(window: [u8], ends_trace: Bool) -> Size {
  claim result <= window.size and (result > 0 or window.is_empty())
  claim if ends_trace { result == window.size }
  claim if not ends_trace and window.has('\n') { window[result - 1] == '\n' }

  if ends_trace { return window.size }

  // With no line's end in it, the window is one line, which will be refused as too long.
  last_newline = window.find_last('\n') else return window.size
  last_newline + 1
}

// A packet as its line gives it.
pub spec data Recorded { time_us: Int, channel: List<u8>, bytes: Int }

pub spec fn Packet.recorded(self) -> Recorded {
  Recorded { time_us: @time_us, channel: @channel.bytes, bytes: @bytes }
}

// What a trace or a slice holds, for claims: a packet for each line that has a number, a name and a
// number. That leaves out the header and blank lines.
pub spec fn packets_in(text: [u8]) -> [Recorded] {
  text.parts('\n').flat_map(line => packets_on(line))
}

spec fn packets_on(line: [u8]) -> [Recorded] {
  from_fields((if line.ends_with("\r") { line[..line.size - 1] } else { line }).parts(','))
}

spec fn from_fields(fields: [[u8]]) -> [Recorded] {
  if fields.size != 3 { return [] }
  time_us = parsed_int(fields[0]) else return []
  bytes = parsed_int(fields[2]) else return []
  [Recorded { time_us, channel: fields[1], bytes }]
}

// Cutting a trace after any line loses no packet and repeats none.
pub proof fn slices_add_up(slice: [u8], rest: [u8]) {
  require slice.ends_with("\n")
  claim packets_in(slice + rest) == packets_in(slice) + packets_in(rest)

  lines = slice[..slice.size - 1]
  parts_join(lines, '\n', [])
  prove slice == lines + ['\n'] + []
}

// Reads the packets of one slice. `rest` is none once its last line has been read.
pub type Reader { rest: [u8]?, pub readonly lines_read: Int }

// `lines_read` is how many lines the earlier slices had.
pub fn Reader.new(slice: [u8], lines_read: Int) -> Reader {
  claim result.unread() == packets_in(slice)

  Reader { rest: slice, lines_read }
}

pub spec fn Reader.unread(self) -> [Recorded] {
  if @rest is some(rest) { packets_in(rest) } else { [] }
}

pub fn Reader.next(edit self) -> Packet? {
  claim if succeeds {
    if result is some(packet) {
      (old self).unread() == [packet.recorded()] + @unread()
    } else {
      (old self).unread() == [] and @unread() == []
    }
  }

  while @rest is some(rest) {
    invariant @unread() == (old self).unread()

    (line, after) = rest.cut('\n')
    @rest = if after is some(more) and not more.is_empty() { more } else { none }
    @lines_read += 1
    prove packets_in(rest) == packets_on(line) + @unread()
    found = read_line(line, @lines_read) catch problem { fail @bad_line(problem) }
    if found is not none { return found }
  }

  none
}

// Blames the line that was read last.
pub fn Reader.bad_line(self, problem: Problem) -> BadLine {
  BadLine { number: @lines_read, problem }
}

fn read_line(ended: [u8], number: Int) -> Packet? {
  claim if succeeds {
    packets_on(ended) == if result is some(packet) { [packet.recorded()] } else { [] }
  }

  line = ended.strip_suffix("\r") else ended
  if line.size > max_line_bytes { fail Problem.too_long }
  if number == 1 {
    if (line.strip_prefix(byte_order_mark) else line) != header.bytes { fail Problem.no_header }
    return none
  }

  if line.is_empty() { none } else { parse_packet(line) }
}

fn parse_packet(line: [u8]) -> Packet {
  claim if succeeds { from_fields(line.parts(',')) == [result.recorded()] }

  (time_field, after_time) = line.cut(',')
  (channel_field, after_channel) = (after_time else fail Problem.not_three_fields).cut(',')
  size_field = after_channel else fail Problem.not_three_fields
  if size_field.has(',') { fail Problem.not_three_fields }

  Packet {
    time_us: Micros.of(time_field.to_int() else fail Problem.bad_time) else fail Problem.bad_time,
    channel: parse_channel(channel_field) else fail Problem.bad_channel,
    bytes: PacketBytes.of(size_field.to_int() else fail Problem.bad_size)
      else fail Problem.bad_size,
  }
}

// A name needs no quotes in CSV, and can't begin a spreadsheet's formula.
fn parse_channel(field: [u8]) -> Str? {
  first = try field.first()
  is_name = (first.is_letter() or first.is_digit())
    and field.size <= 64
    and field.skip(0, name_characters) == field.size

  if is_name { field.utf8() } else { none }
}
