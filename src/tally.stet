// The account of one channel's packets.
import ./packets { Count, PacketBytes }

// What became of a packet. The last two are the reasons to drop one.
pub type Outcome = passed | delayed(delay_us: Int) | too_large | queue_full

pub type Tally {
  pub readonly offered: Count = Count {},
  pub readonly passed: Count = Count {},
  pub readonly delayed: Count = Count {},
  pub readonly too_large: Count = Count {},
  pub readonly queue_full: Count = Count {},
  pub readonly max_delay_us: Int = 0,
  pub readonly total_delay_us: i128 = 0,
}
  claim @offered.bytes == @passed.bytes + @delayed.bytes + @too_large.bytes + @queue_full.bytes
  claim @offered.packets
    == @passed.packets + @delayed.packets + @too_large.packets + @queue_full.packets

pub fn Tally.new() -> Tally {
  claim result.is_empty()

  Tally {}
}

pub spec fn Tally.is_empty(self) -> Bool {
  every count in [@offered, @passed, @delayed, @too_large, @queue_full] {
    count.packets == 0 and count.bytes == 0
  }
    and @max_delay_us == 0
    and @total_delay_us == 0
}

pub fn Tally.record(edit self, bytes: PacketBytes, outcome: Outcome) {
  claim counts_once(old self, self, bytes, outcome)

  @offered.add_packet(bytes)
  match outcome {
    :passed => @passed.add_packet(bytes)
    :too_large => @too_large.add_packet(bytes)
    :queue_full => @queue_full.add_packet(bytes)
    :delayed(delay_us) => {
      @delayed.add_packet(bytes)
      @max_delay_us = max(@max_delay_us, delay_us)
      @total_delay_us += delay_us
    }
  }
}

// Whether `after` is `before` with one more packet offered, which is counted whole under its own
// outcome, and under no other. Its delay, if it has one, is counted once too.
pub spec fn counts_once(before: Tally, after: Tally, bytes: Int, outcome: Outcome) -> Bool {
  grows_if(true, before.offered, after.offered, bytes)
    and grows_if(outcome is :passed, before.passed, after.passed, bytes)
    and grows_if(outcome is :delayed(_), before.delayed, after.delayed, bytes)
    and grows_if(outcome is :too_large, before.too_large, after.too_large, bytes)
    and grows_if(outcome is :queue_full, before.queue_full, after.queue_full, bytes)
    and if outcome is :delayed(delay_us) {
      after.total_delay_us == before.total_delay_us + delay_us
        and after.max_delay_us == max(before.max_delay_us, delay_us)
    } else {
      after.total_delay_us == before.total_delay_us and after.max_delay_us == before.max_delay_us
    }
}

spec fn grows_if(is_counted: Bool, before: Count, after: Count, bytes: Int) -> Bool {
  if is_counted {
    after.packets == before.packets + 1 and after.bytes == before.bytes + bytes
  } else {
    after == before
  }
}

// A packet that a channel was offered, and what became of it.
pub spec data Fate { time_us: Int, bytes: Int, outcome: Outcome }

// Whether it counts just these packets, each under its own outcome.
pub spec fn Tally.is_of(self, fates: [Fate]) -> Bool {
  is_count_of(@offered, fates)
    and is_count_of(@passed, fates.filter(fate => fate.outcome is :passed))
    and is_count_of(@delayed, fates.filter(fate => fate.outcome is :delayed(_)))
    and is_count_of(@too_large, fates.filter(fate => fate.outcome is :too_large))
    and is_count_of(@queue_full, fates.filter(fate => fate.outcome is :queue_full))
    and is_longest_delay(@max_delay_us, fates)
    and @total_delay_us == total_delay(fates)
}

spec fn Fate.delay_us(self) -> Int {
  if @outcome is :delayed(delay_us) { delay_us } else { 0 }
}

pub spec fn total_delay(fates: [Fate]) -> Int { fates.sum(fate => fate.delay_us()) }

pub spec fn is_longest_delay(delay_us: Int, fates: [Fate]) -> Bool {
  delay_us >= 0
    and every fate in fates { fate.delay_us() <= delay_us }
    and (delay_us == 0 or any fate in fates { fate.delay_us() == delay_us })
}

pub spec fn is_mean(mean: Int, total: Int, count: Int) -> Bool {
  if count == 0 { mean == 0 } else { -count <= 2 * (mean * count - total) <= count }
}

pub spec fn is_count_of(count: Count, fates: [Fate]) -> Bool {
  count.packets == fates.size and count.bytes == fates.sum(fate => fate.bytes)
}

// To the nearest microsecond, over the delayed packets alone. It's 0 if there are none.
pub fn Tally.mean_delay_us(self) -> Int {
  claim if @delayed.packets >= 0 { is_mean(result, @total_delay_us, @delayed.packets) }

  if @delayed.packets == 0 { return 0 }
  Int(@total_delay_us.div_round(@delayed.packets, :half_up) else panic("the count isn't zero"))
}
