// Replays a whole trace, a slice at a time. It makes a report, which has a summary of each channel,
// and a ledger, which is CSV with a line for each packet.
part entries

import json { Json }
import ./arrivals { arrivals_on, meets }
import ./packets { Count }
import ./shaper { arrivals_of, Setting, Shaper }
import ./tally { Fate, is_count_of, is_longest_delay, is_mean, Outcome, total_delay }
import ./trace_format { Packet, packets_in, Reader, Recorded }

pub const ledger_header = "time_us,channel,bytes,outcome,delay_us"

pub data ChannelSetting { channel: Text, setting: Setting }
pub ChannelSetting is Json  // A replay's id is a hash of this JSON, so keep its form.

pub data ChannelReport {
  channel: Text,
  offered: Count,
  passed: Count,
  delayed: Count,
  dropped: Count,
  dropped_too_large: Count,
  dropped_queue_full: Count,
  max_delay_us: Int,
  mean_delay_us: Int,
  peak_queue_packets: Int,
}

pub ChannelReport is Json

// Whether what was offered is all passed, delayed or dropped, and each drop has one reason.
pub fn ChannelReport.adds_up(self) -> Bool {
  is_sum(@offered, @passed, @delayed, @dropped)
    and is_sum(@dropped, @dropped_too_large, @dropped_queue_full, Count {})
}

fn is_sum(total: Count, a: Count, b: Count, c: Count) -> Bool {
  total.packets == i128(a.packets) + b.packets + c.packets
    and total.bytes == i128(a.bytes) + b.bytes + c.bytes
}

// Only a Replayer makes one, so the change that saves it knows that it adds up.
pub type Report { pub readonly rows: List<ChannelReport> }
  claim @rows.all(row => row.adds_up())

// Only proofs have `plan` and `entries`, which is the ledger so far.
pub type Replayer {
  lines_read: Int,
  shapers: Map<Text, Shaper>,
  plan: ProofOnly<List<ChannelSetting>>,
  entries: ProofOnly<List<Entry>>,
}
  claim follows(@shapers, @plan)
  claim is_shared_out(@entries, @shapers)
  claim every _, shaper in @shapers { shaper.agrees_with_meets() }

// `plan` has to have every channel of the trace, once.
pub fn Replayer.new(plan: [ChannelSetting]) -> Replayer {
  claim result.plan == plan and result.entries.size == 0
  claim every _, shaper in result.shapers { shaper.is_new(shaper.setting) }

  shapers = Map.of(plan, each => (each.channel, Shaper(each.setting)))
  if shapers.size != plan.size { panic("a plan has each channel once") }
  Replayer { lines_read: 0, shapers, plan: proof_only(plan), entries: proof_only([]) }
}

// Replays the next slice of a trace that has passed its survey, and returns its part of the ledger.
pub fn Replayer.add_slice(edit self, slice: [u8]) -> Text {
  claim @plan == old @plan and (old @entries).is_prefix_of(@entries)
  claim packets_of(@entries) == packets_of(old @entries) + packets_in(slice)
  claim result.bytes == heading(old @lines_read) + lines_of(@entries[(old @entries).size..])

  var ledger = if @lines_read == 0 { "{ledger_header}\n" } else { "" }
  var reader = Reader(slice, @lines_read)
  loop {
    invariant follows(@shapers, @plan) and is_shared_out(@entries, @shapers)
    invariant every _, shaper in @shapers { shaper.agrees_with_meets() }
    invariant (old @entries).is_prefix_of(@entries)
    invariant ledger.bytes == heading(old @lines_read) + lines_of(@entries[(old @entries).size..])
    invariant packets_of(@entries) + reader.unread() == packets_of(old @entries) + packets_in(slice)

    next = reader.next() catch bad { panic("a checked trace is bad at line {bad.number}") }
    packet = next else break
    edit shaper = @shapers.get(packet.channel) else panic("the plan has every channel")
    outcome = shaper.offer(packet.time_us, packet.bytes)
    add_entry(edit ledger, packet, outcome)
    @entries = proof_only(@entries + [Entry { packet: packet.recorded(), outcome }])
  }

  @lines_read = reader.lines_read
  ledger
}

fn add_entry(edit ledger: Text, packet: Packet, outcome: Outcome) {
  claim ledger.bytes == (old ledger).bytes + line_of(Entry { packet: packet.recorded(), outcome })

  ledger.add("{packet.time_us},{packet.channel},{packet.bytes},")
  match outcome {
    :passed => ledger.add("passed,0\n")
    :delayed(delay_us) => ledger.add("delayed,{delay_us}\n")
    :too_large => ledger.add("dropped_too_large,\n")
    :queue_full => ledger.add("dropped_queue_full,\n")
  }
}

// In the order of the plan. A packet that's still waiting has already been counted as delayed.
pub fn Replayer.report(self) -> Report {
  claim result.rows.size == @plan.size
  claim every at, row in result.rows {
    row.channel == @plan[at].channel and row.is_of(fates_on(row.channel.bytes, @entries))
  }

  // A row meets just the goals that a sizing takes its setting to meet.
  claim every at, row in result.rows {
    offered = arrivals_on(row.channel.bytes, packets_of(@entries))
    every limit_us: Size {
      (row.dropped.packets == 0 and row.max_delay_us <= limit_us)
        == meets(offered, @plan[at].setting, limit_us)
    }
  }

  prove every channel, shaper in @shapers {
    arrivals_of(shaper.fates) == arrivals_on(channel.bytes, packets_of(@entries))
  } by {
    same_arrivals(channel.bytes, @entries)
  }

  Report { rows: @shapers.map(report_on) }
}

fn report_on(channel: Text, shaper: Shaper) -> ChannelReport {
  claim result.adds_up()
  claim result.channel == channel and result.offered == shaper.tally.offered
  claim result.passed == shaper.tally.passed and result.delayed == shaper.tally.delayed
  claim result.dropped_too_large == shaper.tally.too_large
  claim result.dropped_queue_full == shaper.tally.queue_full
  claim result.max_delay_us == shaper.tally.max_delay_us
  claim is_mean(result.mean_delay_us, shaper.tally.total_delay_us, result.delayed.packets)
  claim result.peak_queue_packets == shaper.peak_queue_packets

  tally = shaper.tally
  ChannelReport {
    channel,
    offered: tally.offered,
    passed: tally.passed,
    delayed: tally.delayed,
    dropped: Count {
      packets: tally.too_large.packets + tally.queue_full.packets,
      bytes: tally.too_large.bytes + tally.queue_full.bytes,
    },
    dropped_too_large: tally.too_large,
    dropped_queue_full: tally.queue_full,
    max_delay_us: tally.max_delay_us,
    mean_delay_us: tally.mean_delay_us(),
    peak_queue_packets: shaper.peak_queue_packets,
  }
}
