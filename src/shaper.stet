// Decides what becomes of each packet on one channel.
//
// A token is a millionth of a byte, so a bucket whose rate is r bytes a second gains exactly r
// tokens, in r ticks, each microsecond. Only the delay that's reported is ever rounded, so no error
// builds up from one packet or burst to the next.
part departures

import json { Json }
import ./arrivals {
  Arrival, covered_at, finds_room, have_come_by, have_left_by, meets, refilled_at,
}
import ./bucket { Bucket, Tick }
import ./packets { Micros, PacketBytes }
import ./tally { Fate, Outcome, Tally }

pub const tokens_per_byte = 1_000_000

pub const max_rate = 1_000_000_000_000
pub const max_bucket_bytes = 10_000_000_000
pub const max_queued_packets = 1_000_000

pub type Rate = Int where 1 <= it <= max_rate
pub type BucketBytes = Int where 1 <= it <= max_bucket_bytes
pub type QueueLimit = Int where 0 <= it <= max_queued_packets
pub type OverheadBytes = Int where 0 <= it <= 65_535

// `overhead_bytes` is each packet's framing. It takes tokens, but isn't counted in a tally.
pub data Setting {
  bytes_per_second: Rate,
  bucket_bytes: BucketBytes,
  queue_packets: QueueLimit,
  overhead_bytes: OverheadBytes = 0,
}

// An overhead of 0 is left out, so a replay that has none keeps the id that it always had.
pub Setting is Json { omits_defaults = true }

// A delayed packet's departure is settled as it arrives, since no later packet can change it. So
// the bucket is as the last packet to leave will leave it, and the queue holds only departures.
// Only proofs have `fates` and `sent`, which are in the order of arrival.
pub type Shaper {
  pub readonly setting: Setting,
  pub readonly tally: Tally,
  pub readonly last_arrival_us: Micros,
  pub readonly peak_queue_packets: Int,
  pub readonly fates: ProofOnly<List<Fate>>,
  bucket: Bucket,
  queue: Deque<Tick>,
  sent: ProofOnly<List<Sent>>,
}
  claim @tally.is_of(@fates)
  claim @bucket.capacity == @setting.bucket_bytes * tokens_per_byte
  claim @queue.size <= @peak_queue_packets <= @setting.queue_packets
  claim leave_in_order(@sent, @bucket.paid_at)
  claim is_queue_of(@queue.items(), @sent, @last_arrival_us * @setting.bytes_per_second)
  claim drains_in_time(@queue.items(), @bucket, @last_arrival_us * @setting.bytes_per_second)
  claim has_paid_for(@bucket, @sent)
  claim never_overruns(@sent, @setting)

pub fn Shaper.new(setting: Setting) -> Shaper {
  claim result.is_new(setting) and result.agrees_with_meets() and result.frames_each_once()

  Shaper {
    setting,
    tally: Tally.new(),
    last_arrival_us: 0,
    peak_queue_packets: 0,
    fates: proof_only([]),
    bucket: Bucket.full(setting.bucket_bytes * tokens_per_byte),
    queue: Deque(),
    sent: proof_only([]),
  }
}

// Whether it has this setting and a full bucket, and has seen no packet.
pub spec fn Shaper.is_new(self, setting: Setting) -> Bool {
  @setting == setting
    and @bucket.tokens == @bucket.capacity
    and @bucket.paid_at == 0
    and @fates.size == 0
    and @sent.size == 0
    and @tally.is_empty()
    and @last_arrival_us == 0
    and @peak_queue_packets == 0
}

pub fn Shaper.offer(edit self, time_us: Micros, bytes: PacketBytes) -> Outcome {
  require time_us >= @last_arrival_us
  claim @setting == old @setting and @last_arrival_us == time_us

  // The packet is recorded once. The type's claim then has the tally count it under its outcome.
  claim @fates == old @fates + [Fate { time_us, bytes, outcome: result }]

  // Its outcome: no packet is held back if it could go, or dropped if it could wait.
  spec arrives_at = time_us * (old @setting).bytes_per_second
  spec waiting = (old self).waiting_at(time_us)
  claim (result is :too_large) == (bytes + @setting.overhead_bytes > @setting.bucket_bytes)
  claim (result is :passed) == (old self).can_send(arrives_at, bytes)
  claim if result is :queue_full { waiting == @setting.queue_packets }
  claim if result is :delayed(_) {
    waiting < @setting.queue_packets
      and @peak_queue_packets == max(old @peak_queue_packets, waiting + 1)
  } else {
    @peak_queue_packets == old @peak_queue_packets
  }

  // When it leaves, which is `paid_at`: as it arrives, or else at its first chance. The type's
  // claim keeps departures in order. Only the delay that's reported is rounded up.
  claim if result is :passed { @bucket.paid_at == arrives_at }
  claim if result is :delayed(delay_us) {
    waits = @bucket.paid_at - arrives_at
    waits > 0
      and (old self).is_first_chance(@bucket.paid_at, bytes)
      and (delay_us - 1) * @setting.bytes_per_second < waits <= delay_us * @setting.bytes_per_second
  }

  // No packet waits forever: at most as long as it takes to fill the bucket for each in the queue.
  claim if result is :delayed(delay_us) {
    (delay_us - 1) * @setting.bytes_per_second
      < @setting.queue_packets * @setting.bucket_bytes * 1_000_000
  }

  // What it costs: one that's sent leaves once, and takes exactly the tokens for its bytes and one
  // overhead. One that's dropped takes none, and so holds up no other.
  claim if result is :passed | :delayed(_) {
    framed = bytes + @setting.overhead_bytes
    @sent == old @sent + [Sent { leaves_at: @bucket.paid_at, bytes: framed }]
      and @bucket.tokens == (old self).tokens_at(@bucket.paid_at) - framed * tokens_per_byte
  } else {
    @sent == old @sent and @bucket == old @bucket
  }

  claim if (old self).agrees_with_meets() { @agrees_with_meets() }
  claim if (old self).frames_each_once() { @frames_each_once() }

  spec before = self
  @last_arrival_us = time_us
  framed = bytes + @setting.overhead_bytes
  outcome = if framed > @setting.bucket_bytes { Outcome.too_large } else { @admit(time_us, framed) }
  @tally.record(bytes, outcome)
  @fates = proof_only(@fates + [Fate { time_us, bytes, outcome }])
  proof agreement_lasts(before, self, Fate { time_us, bytes, outcome })
  outcome
}

// Whether every earlier packet has left by `tick`, and the bucket has the tokens for this one.
spec fn Shaper.can_send(self, tick: Int, bytes: Int) -> Bool {
  tick >= @bucket.paid_at
    and @tokens_at(tick) >= (bytes + @setting.overhead_bytes) * tokens_per_byte
}

spec fn Shaper.is_first_chance(self, tick: Int, bytes: Int) -> Bool {
  @can_send(tick, bytes) and every earlier: Tick {
    if earlier < tick { not @can_send(earlier, bytes) }
  }
}

spec fn Shaper.tokens_at(self, tick: Int) -> Int {
  min(@bucket.tokens + (tick - @bucket.paid_at), @bucket.capacity)
}

// How many packets have yet to leave. This doesn't look at the queue.
spec fn Shaper.waiting_at(self, time_us: Int) -> Int {
  still_waiting(@sent, time_us * @setting.bytes_per_second)
}

// `bytes` includes the packet's overhead.
fn Shaper.admit(edit self, time_us: Micros, bytes: Int) -> Outcome {
  proved require 1 <= bytes <= @setting.bucket_bytes and time_us == @last_arrival_us

  now = i128(time_us) * @setting.bytes_per_second
  while @queue.first() is some(departure) and departure <= now {
    invariant is_queue_of(@queue.items(), @sent, now)
    invariant drains_in_time(@queue.items(), @bucket, now)

    @queue.pop_front()
  }

  proof queue_is_what_waits(@queue.items(), @sent, now, @bucket.paid_at)
  cost = bytes * tokens_per_byte
  departure = @bucket.first_chance(now, cost)
  if departure > now and @queue.size >= @setting.queue_packets { return :queue_full }

  @bucket.pay(departure, cost)
  @sent = proof_only(@sent + [Sent { leaves_at: departure, bytes }])
  if departure == now { return :passed }

  @queue.push_back(departure)
  @peak_queue_packets = max(@peak_queue_packets, @queue.size)
  :delayed(Int(@last_departure_us() - time_us))
}

// When the last packet that wasn't dropped leaves, rounded up.
fn Shaper.last_departure_us(self) -> i128 {
  (@bucket.paid_at + @setting.bytes_per_second - 1) / @setting.bytes_per_second
}
