// Tells whether a setting meets a goal on one channel, without the rest of what a replay works out.
//
// It has only to be right until the first packet that's dropped or late. So it's faster than a
// Shaper, and its queue takes half the memory, which leaves room for sizings beside replays. Tokens
// and ticks are as they are there.
import ./arrivals {
  Arrival, covered_at, finds_room, have_come_by, have_left_by, meets, refilled_at,
}
import ./bucket { Tick }
import ./packets { Micros, PacketBytes }
import ./shaper { Setting, tokens_per_byte }

pub type DelayLimit = Int where 0 <= it <= 1_000_000_000_000_000

// `full_at` is when the bucket will have gained back every token for the packets so far. `queue`
// has the departures of those that are waiting, rounded up to a microsecond. Only proofs have
// `offered`.
pub type Trial {
  pub readonly setting: Setting,
  pub readonly max_delay_us: DelayLimit,
  pub readonly offered: ProofOnly<List<Arrival>>,
  full_at: Tick,
  queue: Deque<Int>,
}

pub fn Trial.new(setting: Setting, max_delay_us: DelayLimit) -> Trial {
  claim result.setting == setting and result.max_delay_us == max_delay_us
  claim result.offered.size == 0 and result.is_running()

  Trial { setting, max_delay_us, offered: proof_only([]), full_at: 0, queue: Deque() }
}

// Whether every packet so far has met the goal, and it's ready for another.
pub spec fn Trial.is_running(self) -> Bool {
  meets(@offered, @setting, @max_delay_us)
    and @full_at == refilled_at(@offered, @setting)
    and every arrival in @offered { arrival.bytes > 0 }
    and is_queue_of(@queue.items(), @offered, @setting, @offered.last()?.time_us else 0)
}

// Whether `queue` has the departures of the latest packets, and the others have left by `now_us`.
spec fn is_queue_of(queue: [Int], offered: [Arrival], setting: Setting, now_us: Int) -> Bool {
  gone = offered.size - queue.size
  gone >= 0
    and have_left_by(offered[..gone], setting, now_us)
    and every count in gone + 1..offered.size + 1 {
      rounds_up_to(covered_at(offered[..count], setting), setting, queue[count - gone - 1])
    }
}

spec fn rounds_up_to(tick: Int, setting: Setting, time_us: Int) -> Bool {
  (time_us - 1) * setting.bytes_per_second < tick <= time_us * setting.bytes_per_second
}

// Returns false if the packet would be dropped or late, and the trial is then of no more use.
pub fn Trial.offer(edit self, time_us: Micros, bytes: PacketBytes) -> Bool {
  proved require @is_running() and have_come_by(@offered, time_us)
  claim @setting == old @setting and @max_delay_us == old @max_delay_us
  claim @offered == old @offered + [Arrival { time_us, bytes }]
  claim result == meets(@offered, @setting, @max_delay_us)
  claim if result { @is_running() }

  spec earlier = @offered
  spec next = Arrival { time_us, bytes }
  proof arrivals.one_more(earlier, next, @setting)
  @offered = proof_only(@offered + [next])
  framed = bytes + @setting.overhead_bytes
  if framed > @setting.bucket_bytes { return false }

  while @queue.first() is some(first_us) and first_us <= time_us { @queue.pop_front() }

  rate = i128(@setting.bytes_per_second)
  now = rate * time_us
  @full_at = max(@full_at, now) + framed * tokens_per_byte
  proof room_is_in_queue(@queue.items(), earlier, next, @setting)

  // A packet can leave once the bucket is no more than its own size short of being full.
  ready_at = @full_at - @setting.bucket_bytes * tokens_per_byte
  if ready_at <= now { return true }

  departure_us = (ready_at + rate - 1) / rate
  if departure_us > time_us + @max_delay_us or @queue.size >= @setting.queue_packets {
    return false
  }

  @queue.push_back(Int(departure_us))
  true
}

proof fn room_is_in_queue(queue: [Int], earlier: [Arrival], next: Arrival, setting: Setting) {
  require is_queue_of(queue, earlier, setting, next.time_us)
  require queue.size == 0 or queue[0] > next.time_us
  require next.bytes > 0, every arrival in earlier { arrival.bytes > 0 }
  claim if have_left_by(earlier + [next], setting, next.time_us) { queue.size == 0 }
  claim finds_room(earlier, next, setting)
    == (queue.size < setting.queue_packets or have_left_by(earlier + [next], setting, next.time_us))

  gone = earlier.size - queue.size
  needed = max(earlier.size + 1 - setting.queue_packets, 0)
  if queue.size > 0 {
    arrivals.leave_in_order(earlier, setting, gone + 1, earlier.size)
  }

  if needed <= gone {
    arrivals.leave_in_order(earlier, setting, needed, gone)
  } else if needed <= earlier.size {
    arrivals.leave_in_order(earlier, setting, gone + 1, needed)
  }
}
