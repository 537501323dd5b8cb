// Checks a whole trace, and counts what each of its channels offers.
import json { Json }
import ./packets { Count, Micros }
import ./trace_format { Packet, Problem, Reader }

pub const max_channels = 1000

pub data ChannelTotal { channel: Text, offered: Count }
pub ChannelTotal is Json

data Seen { offered: Count = Count {}, last_arrival_us: Micros = 0 }

pub type Survey { lines_read: Int = 0, channels: Map<Text, Seen> = Map() }

pub fn Survey.new() -> Survey { Survey {} }

pub fn Survey.add_slice(edit self, slice: [u8]) {
  var reader = Reader(slice, @lines_read)
  while reader.next() is some(packet) {
    count(edit @channels, packet) catch problem { fail reader.bad_line(problem) }
  }

  @lines_read = reader.lines_read
}

// Channels don't affect each other, so only each one's own packets have to be in order of time.
fn count(edit channels: Map<Text, Seen>, packet: Packet) {
  if channels.size == max_channels and not channels.has(packet.channel) {
    fail Problem.too_many_channels
  }

  edit seen = channels.get_or_insert(packet.channel, Seen {})
  if packet.time_us < seen.last_arrival_us { fail Problem.out_of_order }
  seen.last_arrival_us = packet.time_us
  seen.offered.add_packet(packet.bytes)
}

// In the order of the channels' names.
pub fn Survey.totals(self) -> List<ChannelTotal> {
  @channels
    .map((channel, seen) => ChannelTotal { channel, offered: seen.offered })
    .sorted_by(total => total.channel[..])
}
