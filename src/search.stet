// Finds the least rate or bucket that meets one channel's goal.
//
// More of either never makes a packet leave later. So each pass over the channel's packets tries
// one value, and rules out half of those that are left. A rate takes at most 40 passes, and a
// bucket 34.
import json { Json }
import ./packets { Micros, PacketBytes }
import ./shaper { BucketBytes, max_bucket_bytes, max_rate, QueueLimit, Rate, Setting }
import ./trial { DelayLimit, Trial }

// The one that's left out is to be found.
pub data Goal {
  bytes_per_second: Rate? = none,
  bucket_bytes: BucketBytes? = none,
  queue_packets: QueueLimit,
  max_delay_us: DelayLimit,
}
  where (bytes_per_second is none) != (bucket_bytes is none),
    "must have exactly one of bytes_per_second and bucket_bytes"

pub Goal is Json

// The most that a replay allows of what's to be found.
fn Goal.max_value(self) -> Int {
  if @bytes_per_second is none { max_rate } else { max_bucket_bytes }
}

fn Goal.setting_with(self, value: Int) -> Setting {
  Setting {
    bytes_per_second: @bytes_per_second else value,
    bucket_bytes: @bucket_bytes else value,
    queue_packets: @queue_packets,
  }
}

pub type Reason = packet_too_large | out_of_range

pub data Unmet { reason: Reason, largest_packet_bytes: Int }
pub Unmet is Json

pub type Finding = met(Setting) | unmet(Unmet)

// Values below `low` miss the goal, and `high` meets it or is past the most that's allowed. This
// pass's `trial` is dropped, with its queue, as soon as it misses.
pub type Search { goal: Goal, low: Int, high: Int, trial: Trial?, largest_packet_bytes: Int }

pub fn Search.new(goal: Goal) -> Search {
  high = goal.max_value() + 1
  Search { goal, low: 1, high, trial: trial_between(goal, 1, high), largest_packet_bytes: 0 }
}

fn middle(low: Int, high: Int) -> Int { (low + high) / 2 }

fn trial_between(goal: Goal, low: Int, high: Int) -> Trial? {
  if low < high {
    Trial(goal.setting_with(middle(low, high)), goal.max_delay_us)
  } else {
    none
  }
}

pub fn Search.is_finished(self) -> Bool { @low == @high }

pub fn Search.offer(edit self, time_us: Micros, bytes: PacketBytes) {
  @largest_packet_bytes = max(@largest_packet_bytes, bytes)
  edit running = @trial else return
  if not running.offer(time_us, bytes) { @trial = none }
}

// Call this after the channel's last packet, and then offer them all again, until it's finished.
pub fn Search.end_pass(edit self) {
  if @is_finished() { return }

  tried = middle(@low, @high)
  if @trial is none { @low = tried + 1 } else { @high = tried }
  @trial = trial_between(@goal, @low, @high)
}

pub fn Search.finding(self) -> Finding {
  require @is_finished()

  if @high <= @goal.max_value() { return :met(@goal.setting_with(@high)) }

  is_too_large = @goal.bucket_bytes is some(given) and given < @largest_packet_bytes
  :unmet(Unmet {
    reason: if is_too_large { :packet_too_large } else { :out_of_range },
    largest_packet_bytes: @largest_packet_bytes,
  })
}
