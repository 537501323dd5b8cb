// Decides what becomes of each packet on one channel.
//
// A token is a millionth of a byte, so a bucket whose rate is r bytes a second gains exactly r
// tokens, in r ticks, each microsecond. Only the delay that's reported is ever rounded, so no error
// builds up from one packet or burst to the next.
import json { Json }
import ./bucket { Bucket, Tick }
import ./packets { Micros, PacketBytes }
import ./tally { Outcome, Tally }

const tokens_per_byte = 1_000_000

pub const max_queued_packets = 1_000_000

pub type Rate = Int where 1 <= it <= 1_000_000_000_000
pub type BucketBytes = Int where 1 <= it <= 10_000_000_000
pub type QueueLimit = Int where 0 <= it <= max_queued_packets

pub data Setting { bytes_per_second: Rate, bucket_bytes: BucketBytes, queue_packets: QueueLimit }
pub Setting is Json

// A delayed packet's departure is settled as it arrives, since no later packet can change it. So
// the bucket is as the last packet to leave will leave it, and the queue holds only departures.
pub type Shaper {
  pub readonly setting: Setting,
  pub readonly tally: Tally,
  pub readonly last_arrival_us: Micros,
  pub readonly peak_queue_packets: Int,
  bucket: Bucket,
  queue: Deque<Tick>,
}
  claim @bucket.capacity == @setting.bucket_bytes * tokens_per_byte
  claim @queue.size <= @peak_queue_packets <= @setting.queue_packets

pub fn Shaper.new(setting: Setting) -> Shaper {
  claim result.is_new(setting)

  Shaper {
    setting,
    tally: Tally.new(),
    last_arrival_us: 0,
    peak_queue_packets: 0,
    bucket: Bucket.full(setting.bucket_bytes * tokens_per_byte),
    queue: Deque(),
  }
}

// Whether it has this setting and a full bucket, and has seen no packet.
pub spec fn Shaper.is_new(self, setting: Setting) -> Bool {
  @setting == setting
    and @bucket.tokens == @bucket.capacity
    and @bucket.paid_at == 0
    and @tally.is_empty()
    and @last_arrival_us == 0
    and @peak_queue_packets == 0
}

pub fn Shaper.offer(edit self, time_us: Micros, bytes: PacketBytes) -> Outcome {
  require time_us >= @last_arrival_us
  claim tally.counts_once(old @tally, @tally, bytes, result)
  claim (result is :too_large) == (bytes > @setting.bucket_bytes)
  claim @setting == old @setting

  // No packet is held back if it could go, or dropped if it could wait.
  claim (result is :passed) == (old self).can_pass(time_us, bytes)
  claim if result is :queue_full { @queue.size == @setting.queue_packets }

  // A dropped packet takes no tokens, and so holds up no other.
  claim if result is :too_large | :queue_full { @bucket == old @bucket }

  // A packet that's sent leaves when its outcome says, and not before any that arrived earlier.
  claim if result is :passed { @last_departure_us() == time_us }
  claim if result is :delayed(delay_us) {
    delay_us > 0 and @last_departure_us() == time_us + delay_us
  }

  claim @bucket.paid_at >= old @bucket.paid_at
  claim @last_departure_us() >= (old self).last_departure_us()

  // It pays for every one of its bytes, with tokens that the bucket had or has gained since.
  claim if result is :passed | :delayed(_) {
    @bucket.tokens + bytes * tokens_per_byte
      <= old @bucket.tokens + (@bucket.paid_at - old @bucket.paid_at)
  }

  outcome = if bytes > @setting.bucket_bytes { Outcome.too_large } else { @admit(time_us, bytes) }
  @tally.record(bytes, outcome)
  @last_arrival_us = time_us
  outcome
}

// Whether every earlier packet has left, and the bucket has the tokens for this one.
spec fn Shaper.can_pass(self, time_us: Int, bytes: Int) -> Bool {
  idle = time_us * @setting.bytes_per_second - @bucket.paid_at
  idle >= 0 and min(@bucket.tokens + idle, @bucket.capacity) >= bytes * tokens_per_byte
}

fn Shaper.admit(edit self, time_us: Micros, bytes: PacketBytes) -> Outcome {
  proved require bytes <= @setting.bucket_bytes

  now = i128(time_us) * @setting.bytes_per_second
  while @queue.first() is some(departure) and departure <= now { @queue.pop_front() }

  cost = bytes * tokens_per_byte
  departure = @bucket.first_chance(now, cost)
  if departure > now and @queue.size >= @setting.queue_packets { return :queue_full }

  @bucket.pay(departure, cost)
  if departure == now { return :passed }

  @queue.push_back(departure)
  @peak_queue_packets = max(@peak_queue_packets, @queue.size)
  :delayed(Int(@last_departure_us() - time_us))
}

// When the last packet that wasn't dropped leaves, rounded up.
fn Shaper.last_departure_us(self) -> i128 {
  (@bucket.paid_at + @setting.bytes_per_second - 1) / @setting.bytes_per_second
}
