// Replays a whole trace, a slice at a time. It makes a report, which has a summary of each channel,
// and a ledger, which is CSV with a line for each packet.
import json { Json }
import ./packets { Count }
import ./shaper { Setting, Shaper }
import ./tally { Outcome }
import ./trace_format { Packet, Reader }

pub const ledger_header = "time_us,channel,bytes,outcome,delay_us"

pub data ChannelSetting { channel: Text, setting: Setting }
pub ChannelSetting is Json  // A replay's id is a hash of this JSON, so keep its form.

pub data ChannelReport {
  channel: Text,
  offered: Count,
  passed: Count,
  delayed: Count,
  dropped: Count,
  dropped_too_large: Count,
  dropped_queue_full: Count,
  max_delay_us: Int,
  mean_delay_us: Int,
  peak_queue_packets: Int,
}

pub ChannelReport is Json

pub type Replayer { lines_read: Int, shapers: Map<Text, Shaper> }

// `plan` has to have every channel of the trace.
pub fn Replayer.new(plan: [ChannelSetting]) -> Replayer {
  Replayer { lines_read: 0, shapers: Map.of(plan, each => (each.channel, Shaper(each.setting))) }
}

// Replays the next slice of a trace that has passed its survey, and returns its part of the ledger.
pub fn Replayer.add_slice(edit self, slice: [u8]) -> Text {
  var ledger = if @lines_read == 0 { "{ledger_header}\n" } else { "" }
  var reader = Reader(slice, @lines_read)
  loop {
    next = reader.next() catch bad { panic("a checked trace is bad at line {bad.number}") }
    packet = next else break
    edit shaper = @shapers.get(packet.channel) else panic("the plan has every channel")
    add_entry(edit ledger, packet, shaper.offer(packet.time_us, packet.bytes))
  }

  @lines_read = reader.lines_read
  ledger
}

fn add_entry(edit ledger: Text, packet: Packet, outcome: Outcome) {
  ledger.add("{packet.time_us},{packet.channel},{packet.bytes},")
  match outcome {
    :passed => ledger.add("passed,0\n")
    :delayed(delay_us) => ledger.add("delayed,{delay_us}\n")
    :too_large => ledger.add("dropped_too_large,\n")
    :queue_full => ledger.add("dropped_queue_full,\n")
  }
}

// In the order of the plan. A packet that's still waiting has already been counted as delayed.
pub fn Replayer.report(self) -> List<ChannelReport> { @shapers.map(report_on) }

fn report_on(channel: Text, shaper: Shaper) -> ChannelReport {
  claim result.offered == shaper.tally.offered
  claim result.passed == shaper.tally.passed and result.delayed == shaper.tally.delayed
  claim result.offered.bytes == result.passed.bytes + result.delayed.bytes + result.dropped.bytes
  claim result.offered.packets
    == result.passed.packets + result.delayed.packets + result.dropped.packets

  tally = shaper.tally
  ChannelReport {
    channel,
    offered: tally.offered,
    passed: tally.passed,
    delayed: tally.delayed,
    dropped: Count {
      packets: tally.too_large.packets + tally.queue_full.packets,
      bytes: tally.too_large.bytes + tally.queue_full.bytes,
    },
    dropped_too_large: tally.too_large,
    dropped_queue_full: tally.queue_full,
    max_delay_us: tally.max_delay_us,
    mean_delay_us: tally.mean_delay_us(),
    peak_queue_packets: shaper.peak_queue_packets,
  }
}
