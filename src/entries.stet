// What a Replayer's claims say about the packets that it has replayed. None of this is built.
part of replayer

// A line of the ledger.
spec data Entry { packet: Recorded, outcome: Outcome }

// Whether there's a shaper for each of the plan's channels, in order and with its setting.
spec fn follows(shapers: Map<Text, Shaper>, plan: [ChannelSetting]) -> Bool {
  shapers.size == plan.size and every at, each in shapers.entry_list() {
    each.key == plan[at].channel and each.value.setting == plan[at].setting
  }
}

// Whether each packet went to a shaper, and each shaper was offered just its own, once and in
// order.
spec fn is_shared_out(entries: [Entry], shapers: Map<Text, Shaper>) -> Bool {
  every channel, shaper in shapers { shaper.fates == fates_on(channel, entries) }
    and every entry in entries {
      any channel, _ in shapers { channel.bytes == entry.packet.channel }
    }
}

spec fn fates_on(channel: [u8], entries: [Entry]) -> [Fate] {
  entries.filter(entry => entry.packet.channel == channel).map(entry => {
    Fate { time_us: entry.packet.time_us, bytes: entry.packet.bytes, outcome: entry.outcome }
  })
}

spec fn packets_of(entries: [Entry]) -> [Recorded] { entries.map(entry => entry.packet) }

proof fn same_arrivals(channel: [u8], entries: [Entry]) {
  claim arrivals_of(fates_on(channel, entries)) == arrivals_on(channel, packets_of(entries))

  if entries.size > 0 { same_arrivals(channel, entries[..entries.size - 1]) }
}

spec fn heading(lines_read: Int) -> [u8] {
  if lines_read == 0 { "time_us,channel,bytes,outcome,delay_us\n" } else { [] }
}

spec fn lines_of(entries: [Entry]) -> [u8] { entries.flat_map(entry => line_of(entry)) }

spec fn line_of(entry: Entry) -> [u8] {
  Recorded { time_us, channel, bytes } = entry.packet
  signed_decimal(time_us)
    + ","
    + channel
    + ","
    + signed_decimal(bytes)
    + ","
    + ending_of(entry.outcome)
}

spec fn ending_of(outcome: Outcome) -> [u8] {
  match outcome {
    :passed => "passed,0\n"
    :delayed(delay_us) => "delayed," + signed_decimal(delay_us) + "\n"
    :too_large => "dropped_too_large,\n"
    :queue_full => "dropped_queue_full,\n"
  }
}

// Whether it counts just these packets, each under its own outcome.
spec fn ChannelReport.is_of(self, fates: [Fate]) -> Bool {
  is_count_of(@offered, fates)
    and is_count_of(@passed, fates.filter(fate => fate.outcome is :passed))
    and is_count_of(@delayed, fates.filter(fate => fate.outcome is :delayed(_)))
    and is_count_of(@dropped_too_large, fates.filter(fate => fate.outcome is :too_large))
    and is_count_of(@dropped_queue_full, fates.filter(fate => fate.outcome is :queue_full))
    and is_longest_delay(@max_delay_us, fates)
    and is_mean(@mean_delay_us, total_delay(fates), @delayed.packets)
}
