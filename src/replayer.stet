// Replays a whole trace, a slice at a time. It makes a report, which has a summary of each channel,
// and a ledger, which is CSV with a line for each packet.
import json { Json }
import ./packets { Count }
import ./shaper { Setting, Shaper }
import ./tally { Fate, is_count_of, Outcome }
import ./trace_format { Packet, packets_in, Reader, Recorded }

pub const ledger_header = "time_us,channel,bytes,outcome,delay_us"

pub data ChannelSetting { channel: Text, setting: Setting }
pub ChannelSetting is Json  // A replay's id is a hash of this JSON, so keep its form.

pub data ChannelReport {
  channel: Text,
  offered: Count,
  passed: Count,
  delayed: Count,
  dropped: Count,
  dropped_too_large: Count,
  dropped_queue_full: Count,
  max_delay_us: Int,
  mean_delay_us: Int,
  peak_queue_packets: Int,
}

pub ChannelReport is Json

// A line of the ledger.
spec data Entry { packet: Recorded, outcome: Outcome }

// Only proofs have `plan` and `entries`, which is the ledger so far.
pub type Replayer {
  lines_read: Int,
  shapers: Map<Text, Shaper>,
  plan: ProofOnly<List<ChannelSetting>>,
  entries: ProofOnly<List<Entry>>,
}
  claim follows(@shapers, @plan)
  claim is_shared_out(@entries, @shapers)

// Whether there's a shaper for each of the plan's channels, in order and with its setting.
spec fn follows(shapers: Map<Text, Shaper>, plan: [ChannelSetting]) -> Bool {
  shapers.size == plan.size and every at, each in shapers.entry_list() {
    each.key == plan[at].channel and each.value.setting == plan[at].setting
  }
}

// Whether each packet went to a shaper, and each shaper was offered just its own, once and in
// order.
spec fn is_shared_out(entries: [Entry], shapers: Map<Text, Shaper>) -> Bool {
  every channel, shaper in shapers { shaper.fates == fates_on(channel, entries) }
    and every entry in entries {
      any channel, _ in shapers { channel.bytes == entry.packet.channel }
    }
}

spec fn fates_on(channel: [u8], entries: [Entry]) -> [Fate] {
  entries.filter(entry => entry.packet.channel == channel).map(entry => {
    Fate { time_us: entry.packet.time_us, bytes: entry.packet.bytes, outcome: entry.outcome }
  })
}

spec fn packets_of(entries: [Entry]) -> [Recorded] { entries.map(entry => entry.packet) }

// `plan` has to have every channel of the trace, once.
pub fn Replayer.new(plan: [ChannelSetting]) -> Replayer {
  claim result.plan == plan and result.entries.size == 0
  claim every _, shaper in result.shapers { shaper.is_new(shaper.setting) }

  shapers = Map.of(plan, each => (each.channel, Shaper(each.setting)))
  if shapers.size != plan.size { panic("a plan has each channel once") }
  Replayer { lines_read: 0, shapers, plan: proof_only(plan), entries: proof_only([]) }
}

// Replays the next slice of a trace that has passed its survey, and returns its part of the ledger.
pub fn Replayer.add_slice(edit self, slice: [u8]) -> Text {
  claim @plan == old @plan and (old @entries).is_prefix_of(@entries)
  claim packets_of(@entries) == packets_of(old @entries) + packets_in(slice)

  var ledger = if @lines_read == 0 { "{ledger_header}\n" } else { "" }
  var reader = Reader(slice, @lines_read)
  loop {
    invariant follows(@shapers, @plan) and is_shared_out(@entries, @shapers)
    invariant (old @entries).is_prefix_of(@entries)
    invariant packets_of(@entries) + reader.unread() == packets_of(old @entries) + packets_in(slice)

    next = reader.next() catch bad { panic("a checked trace is bad at line {bad.number}") }
    packet = next else break
    edit shaper = @shapers.get(packet.channel) else panic("the plan has every channel")
    outcome = shaper.offer(packet.time_us, packet.bytes)
    add_entry(edit ledger, packet, outcome)
    @entries = proof_only(@entries + [Entry { packet: packet.recorded(), outcome }])
  }

  @lines_read = reader.lines_read
  ledger
}

fn add_entry(edit ledger: Text, packet: Packet, outcome: Outcome) {
  ledger.add("{packet.time_us},{packet.channel},{packet.bytes},")
  match outcome {
    :passed => ledger.add("passed,0\n")
    :delayed(delay_us) => ledger.add("delayed,{delay_us}\n")
    :too_large => ledger.add("dropped_too_large,\n")
    :queue_full => ledger.add("dropped_queue_full,\n")
  }
}

// In the order of the plan. A packet that's still waiting has already been counted as delayed.
pub fn Replayer.report(self) -> List<ChannelReport> {
  claim result.size == @plan.size
  claim every at, row in result {
    row.channel == @plan[at].channel and row.is_of(fates_on(row.channel.bytes, @entries))
  }

  @shapers.map(report_on)
}

// Whether it counts just these packets, each under its own outcome.
spec fn ChannelReport.is_of(self, fates: [Fate]) -> Bool {
  is_count_of(@offered, fates)
    and is_count_of(@passed, fates.filter(fate => fate.outcome is :passed))
    and is_count_of(@delayed, fates.filter(fate => fate.outcome is :delayed(_)))
    and is_count_of(@dropped_too_large, fates.filter(fate => fate.outcome is :too_large))
    and is_count_of(@dropped_queue_full, fates.filter(fate => fate.outcome is :queue_full))
}

fn report_on(channel: Text, shaper: Shaper) -> ChannelReport {
  claim result.channel == channel and result.offered == shaper.tally.offered
  claim result.passed == shaper.tally.passed and result.delayed == shaper.tally.delayed
  claim result.offered.bytes == result.passed.bytes + result.delayed.bytes + result.dropped.bytes
  claim result.offered.packets
    == result.passed.packets + result.delayed.packets + result.dropped.packets

  claim result.dropped_too_large == shaper.tally.too_large
  claim result.dropped_queue_full == shaper.tally.queue_full
  claim result.max_delay_us == shaper.tally.max_delay_us
  claim result.mean_delay_us == shaper.tally.mean_delay_us()
  claim result.peak_queue_packets == shaper.peak_queue_packets

  tally = shaper.tally
  ChannelReport {
    channel,
    offered: tally.offered,
    passed: tally.passed,
    delayed: tally.delayed,
    dropped: Count {
      packets: tally.too_large.packets + tally.queue_full.packets,
      bytes: tally.too_large.bytes + tally.queue_full.bytes,
    },
    dropped_too_large: tally.too_large,
    dropped_queue_full: tally.queue_full,
    max_delay_us: tally.max_delay_us,
    mean_delay_us: tally.mean_delay_us(),
    peak_queue_packets: shaper.peak_queue_packets,
  }
}
