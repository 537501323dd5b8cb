// Finds the least rate or bucket that meets one channel's goal.
//
// More of either never makes a packet leave later. So each pass over the channel's packets tries
// one value, and rules out half of those that are left. A rate takes at most 40 passes, and a
// bucket 34.
part answers

import json { Json }
import ./arrivals { are_in_order, Arrival, have_come_by, meets }
import ./packets { Micros, PacketBytes }
import ./shaper {
  BucketBytes, max_bucket_bytes, max_rate, OverheadBytes, QueueLimit, Rate, Setting,
}
import ./trial { DelayLimit, Trial }

// Of the rate and the bucket, the one that's left out is to be found.
pub data Goal {
  bytes_per_second: Rate? = none,
  bucket_bytes: BucketBytes? = none,
  queue_packets: QueueLimit,
  max_delay_us: DelayLimit,
  overhead_bytes: OverheadBytes = 0,
}
  where (bytes_per_second is none) != (bucket_bytes is none),
    "must have exactly one of bytes_per_second and bucket_bytes"

// An overhead of 0 is left out, so a sizing that has none keeps the id that it always had.
pub Goal is Json { omits_defaults = true }

// The most that a replay allows of what's to be found.
fn Goal.max_value(self) -> Int {
  if @bytes_per_second is none { max_rate } else { max_bucket_bytes }
}

fn Goal.setting_with(self, value: Int) -> Setting {
  Setting {
    bytes_per_second: @bytes_per_second else value,
    bucket_bytes: @bucket_bytes else value,
    queue_packets: @queue_packets,
    overhead_bytes: @overhead_bytes,
  }
}

pub type Reason = packet_too_large | out_of_range

pub data Unmet { reason: Reason, largest_packet_bytes: Int }
pub Unmet is Json

pub type Finding = met(Setting) | unmet(Unmet)

// What one pass has seen so far. Only proofs have `offered`.
type Pass {
  last_arrival_us: Micros = 0,
  largest_packet_bytes: Int = 0,
  offered: ProofOnly<List<Arrival>> = proof_only([]),
}
  claim are_in_order(@offered) and have_come_by(@offered, @last_arrival_us)
  claim is_largest(@largest_packet_bytes, @offered)

// Values below `low` miss the goal, and `high` meets it or is past the most that's allowed. This
// pass's `trial` is dropped, with its queue, as soon as it misses.
pub type Search {
  pub readonly goal: Goal,
  low: Int,
  high: Int,
  largest_packet_bytes: Int,
  pass: Pass,
  trial: Trial?,
}
  claim 1 <= @low <= @high <= @goal.max_value() + 1
  claim if @low < @high {
    is_trying(@trial, @goal, middle(@low, @high), @pass.offered)
  } else {
    @trial is none
  }

pub fn Search.new(goal: Goal) -> Search {
  claim result.goal == goal and result.offered().size == 0 and result.is_new()
  claim 0 < result.values_left() <= max_rate

  high = goal.max_value() + 1
  trial = trial_between(goal, 1, high)
  Search { goal, low: 1, high, largest_packet_bytes: 0, pass: Pass {}, trial }
}

fn middle(low: Int, high: Int) -> Int { (low + high) / 2 }

fn trial_between(goal: Goal, low: Int, high: Int) -> Trial? {
  if low < high {
    Trial(goal.setting_with(middle(low, high)), goal.max_delay_us)
  } else {
    none
  }
}

pub fn Search.is_finished(self) -> Bool { @low == @high }

pub fn Search.offer(edit self, time_us: Micros, bytes: PacketBytes) {
  require time_us >= @pass.last_arrival_us
  claim @offered() == (old self).offered() + [Arrival { time_us, bytes }]
  claim @knows_as_much_as(old self)

  @pass = Pass {
    last_arrival_us: time_us,
    largest_packet_bytes: max(@pass.largest_packet_bytes, bytes),
    offered: proof_only(@pass.offered + [Arrival { time_us, bytes }]),
  }

  edit running = @trial else return
  if not running.offer(time_us, bytes) { @trial = none }
}

// Call this after the channel's last packet, and then offer them all again, until it's finished.
pub fn Search.end_pass(edit self) {
  claim @goal == old @goal and @offered().size == 0
  claim 0 <= @values_left() <= (old self).values_left() / 2
  claim if (old self).is_new() or (old self).is_right_about((old self).offered()) {
    @is_right_about((old self).offered())
  }

  if not @is_finished() {
    tried = middle(@low, @high)
    proof less_misses_too(@goal, tried, @pass.offered)
    if @trial is none { @low = tried + 1 } else { @high = tried }
  }

  @largest_packet_bytes = @pass.largest_packet_bytes
  @pass = Pass {}
  @trial = trial_between(@goal, @low, @high)
}

pub fn Search.finding(self) -> Finding {
  require @is_finished()
  claim every packets: [Arrival] {
    if @is_right_about(packets) { answers(result, @goal, packets) }
  }

  if @high <= @goal.max_value() { return :met(@goal.setting_with(@high)) }

  largest_framed = @largest_packet_bytes + @goal.overhead_bytes
  is_too_large = @goal.bucket_bytes is some(given) and given < largest_framed
  :unmet(Unmet {
    reason: if is_too_large { :packet_too_large } else { :out_of_range },
    largest_packet_bytes: @largest_packet_bytes,
  })
}
