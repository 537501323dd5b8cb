// Says, for claims, whether a setting meets a goal on a channel's packets. None of this is built.
//
// Both a replay and a sizing's trial are proved to agree with `meets`. Ticks are as in shaper.stet.
import ./shaper { Setting }
import ./trace_format { Recorded }

// `bytes` is as the trace recorded it, without overhead.
pub spec data Arrival { time_us: Int, bytes: Int }

pub spec fn arrivals_on(channel: [u8], packets: [Recorded]) -> [Arrival] {
  packets
    .filter(packet => packet.channel == channel)
    .map(packet => Arrival { time_us: packet.time_us, bytes: packet.bytes })
}

pub spec fn are_in_order(arrivals: [Arrival]) -> Bool {
  every later in 0..arrivals.size {
    every earlier in 0..later { arrivals[earlier].time_us <= arrivals[later].time_us }
  }
}

pub spec fn have_come_by(arrivals: [Arrival], time_us: Int) -> Bool {
  every arrival in arrivals { 0 <= arrival.time_us <= time_us }
}

// The tick at which the bucket has gained back the tokens of all these packets, if none is dropped.
pub spec fn refilled_at(arrivals: [Arrival], setting: Setting) -> Int {
  last = arrivals.last() else return 0
  max(refilled_at(arrivals[..arrivals.size - 1], setting), last.time_us * setting.bytes_per_second)
    + (last.bytes + setting.overhead_bytes) * 1_000_000
}

// The tick at which the bucket has had the tokens for them all.
pub spec fn covered_at(arrivals: [Arrival], setting: Setting) -> Int {
  refilled_at(arrivals, setting) - setting.bucket_bytes * 1_000_000
}

pub spec fn have_left_by(arrivals: [Arrival], setting: Setting, time_us: Int) -> Bool {
  covered_at(arrivals, setting) <= time_us * setting.bytes_per_second
}

// Whether so many have left, as `next` arrives, that the queue can hold it and the rest.
pub spec fn finds_room(earlier: [Arrival], next: Arrival, setting: Setting) -> Bool {
  if setting.queue_packets == 0 { return have_left_by(earlier + [next], setting, next.time_us) }
  have_left_by(earlier[..max(earlier.size + 1 - setting.queue_packets, 0)], setting, next.time_us)
}

// Whether each packet fits the bucket, finds room in the queue and leaves in time.
pub spec fn meets(arrivals: [Arrival], setting: Setting, max_delay_us: Int) -> Bool {
  last = arrivals.last() else return true
  meets(arrivals[..arrivals.size - 1], setting, max_delay_us)
    and last.bytes + setting.overhead_bytes <= setting.bucket_bytes
    and have_left_by(
      arrivals[..max(arrivals.size - setting.queue_packets, 0)],
      setting,
      last.time_us,
    )
    and have_left_by(arrivals, setting, last.time_us + max_delay_us)
}

// What one more packet adds to the definitions above.
pub proof fn one_more(earlier: [Arrival], next: Arrival, setting: Setting) {
  claim refilled_at(earlier + [next], setting)
    == max(refilled_at(earlier, setting), next.time_us * setting.bytes_per_second)
      + (next.bytes + setting.overhead_bytes) * 1_000_000
  claim every count in 0..=earlier.size { (earlier + [next])[..count] == earlier[..count] }
  claim every limit_us: Int {
    meets(earlier + [next], setting, limit_us)
      == (meets(earlier, setting, limit_us)
        and next.bytes + setting.overhead_bytes <= setting.bucket_bytes
        and finds_room(earlier, next, setting)
        and have_left_by(earlier + [next], setting, next.time_us + limit_us))
  }
}

pub proof fn leave_in_order(arrivals: [Arrival], setting: Setting, fewer: Int, more: Int) {
  require 0 <= fewer <= more <= arrivals.size, every arrival in arrivals { arrival.bytes >= 0 }
  claim covered_at(arrivals[..fewer], setting) <= covered_at(arrivals[..more], setting)

  if fewer < more { leave_in_order(arrivals, setting, fewer, more - 1) }
}

// This is why a search may rule out every value below one that misses. It also says that a setting
// is still enough if the real overhead turns out to be smaller.
pub proof fn more_never_hurts(
  arrivals: [Arrival],
  less: Setting,
  more: Setting,
  max_delay_us: Int,
) {
  require are_in_order(arrivals), every arrival in arrivals { arrival.time_us >= 0 }
  require less.bytes_per_second <= more.bytes_per_second, less.bucket_bytes <= more.bucket_bytes
  require less.queue_packets == more.queue_packets, less.overhead_bytes >= more.overhead_bytes
  require max_delay_us >= 0
  claim if meets(arrivals, less, max_delay_us) { meets(arrivals, more, max_delay_us) }

  if arrivals.last() is some(last) {
    more_never_hurts(arrivals[..arrivals.size - 1], less, more, max_delay_us)
    ahead = arrivals[..max(arrivals.size - less.queue_packets, 0)]
    faster_owes_less(ahead, less, more, last.time_us)
    faster_owes_less(arrivals, less, more, last.time_us + max_delay_us)
  }
}

proof fn faster_owes_less(arrivals: [Arrival], slow: Setting, fast: Setting, time_us: Int) {
  require slow.bytes_per_second <= fast.bytes_per_second, slow.overhead_bytes >= fast.overhead_bytes
  require time_us >= 0, have_come_by(arrivals, time_us)
  claim refilled_at(arrivals, fast) - time_us * fast.bytes_per_second
    <= refilled_at(arrivals, slow) - time_us * slow.bytes_per_second

  if arrivals.size > 0 {
    faster_owes_less(arrivals[..arrivals.size - 1], slow, fast, time_us)
  }
}
