// Tells whether a setting meets a goal on one channel, without the rest of what a replay works out.
//
// It has only to be right until the first packet that's dropped or late. So it's faster than a
// Shaper, and its queue takes half the memory, which leaves room for sizings beside replays. Tokens
// and ticks are as they are there.
import ./bucket { Tick }
import ./packets { Micros, PacketBytes }
import ./shaper { Setting, tokens_per_byte }

pub type DelayLimit = Int where 0 <= it <= 1_000_000_000_000_000

// `full_at` is when the bucket will have gained back every token for the packets so far. `queue`
// has the departures of those that may still be waiting, rounded up to a microsecond.
pub type Trial { setting: Setting, max_delay_us: DelayLimit, full_at: Tick, queue: Deque<Int> }

pub fn Trial.new(setting: Setting, max_delay_us: DelayLimit) -> Trial {
  Trial { setting, max_delay_us, full_at: 0, queue: Deque() }
}

// Returns false if the packet would be dropped or late, and the trial is then of no more use.
pub fn Trial.offer(edit self, time_us: Micros, bytes: PacketBytes) -> Bool {
  if bytes > @setting.bucket_bytes { return false }

  rate = i128(@setting.bytes_per_second)
  now = rate * time_us
  @full_at = max(@full_at, now) + bytes * tokens_per_byte

  // A packet can leave once the bucket is no more than its own size short of being full.
  ready_at = @full_at - @setting.bucket_bytes * tokens_per_byte
  if ready_at <= now { return true }

  departure_us = (ready_at + rate - 1) / rate
  if departure_us > time_us + @max_delay_us { return false }

  while @queue.first() is some(earlier_us) and earlier_us <= time_us { @queue.pop_front() }
  if @queue.size >= @setting.queue_packets { return false }

  @queue.push_back(Int(departure_us))
  true
}
