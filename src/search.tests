fn with_bucket(bucket_bytes: BucketBytes, queue: QueueLimit, max_delay_us: DelayLimit) -> Goal {
  Goal { bucket_bytes, queue_packets: queue, max_delay_us }
}

fn with_rate(bytes_per_second: Rate, queue: QueueLimit, max_delay_us: DelayLimit) -> Goal {
  Goal { bytes_per_second, queue_packets: queue, max_delay_us }
}

fn Goal.framed(self, overhead_bytes: OverheadBytes) -> Goal { Goal { ..self, overhead_bytes } }

// Each packet is a time and a size.
fn find(goal: Goal, offered: [(Micros, PacketBytes)]) -> Finding {
  var search = Search(goal)
  for _ in 0..40 {
    for (time_us, bytes) in offered { search.offer(time_us, bytes) }
    search.end_pass()
  }

  expect search.is_finished()
  search.finding()
}

fn met(
  bytes_per_second: Rate,
  bucket_bytes: BucketBytes,
  queue_packets: QueueLimit,
  overhead_bytes: OverheadBytes = 0,
) -> Finding {
  :met(Setting { bytes_per_second, bucket_bytes, queue_packets, overhead_bytes })
}

fn unmet(reason: Reason, largest_packet_bytes: Int) -> Finding {
  :unmet(Unmet { reason, largest_packet_bytes })
}

const imu: List<(Micros, PacketBytes)> = [(0, 100), (0, 10), (0, 20), (1_000_000, 100)]
const gps: List<(Micros, PacketBytes)> = [(0, 50), (300_000, 50), (600_000, 50)]

test "the least rate is set by the delay, or by the queue" {
  expect find(with_bucket(100, 2, 10_000), imu) == met(3000, 100, 2)
  expect find(with_bucket(100, 2, 7), imu) == met(4_285_715, 100, 2)
  expect find(with_bucket(50, 0, 0), gps) == met(167, 50, 0)
  expect find(with_bucket(50, 1, 10_000_000), gps) == met(84, 50, 1)
  expect find(with_bucket(150, 0, 0), gps) == met(1, 150, 0)
}

test "the least bucket is set by a burst, or by the largest packet" {
  expect find(with_rate(1000, 2, 10_000), imu) == met(1000, 120, 2)
  expect find(with_rate(100, 1, 10_000_000), gps) == met(100, 50, 1)
}

test "an unmet channel says why, and has its largest packet even if that comes after a miss" {
  expect find(with_bucket(100, 1, 10_000), imu) == unmet(:out_of_range, 100)
  expect find(with_bucket(99, 1, 10_000), imu) == unmet(:packet_too_large, 100)
  expect find(with_bucket(100, 1, 10_000), imu + [(1_000_000, 101)])
    == unmet(:packet_too_large, 101)
}

test "the most that a replay allows is found, and no more" {
  full: List<(Micros, PacketBytes)> = List.filled(10_000, (0, 1_000_000))
  expect find(with_rate(1, 0, 0), full) == met(1, 10_000_000_000, 0)
  expect find(with_rate(1, 0, 0), full + [(0, 1)]) == unmet(:out_of_range, 1_000_000)

  expect find(with_bucket(1_000_000, 2, 1), full[..2]) == met(1_000_000_000_000, 1_000_000, 2)
  expect find(with_bucket(1_000_000, 2, 1), full[..2] + [(0, 1)]) == unmet(:out_of_range, 1_000_000)
}

test "the longest delay is met exactly, at the latest time" {
  late: List<(Micros, PacketBytes)> = List.filled(1001, ((1 << 53) - 1, 1_000_000))
  expect find(with_bucket(1_000_000, 1000, 1_000_000_000_000_000), late) == met(1, 1_000_000, 1000)
  expect find(with_bucket(1_000_000, 1000, 999_999_999_999_999), late) == met(2, 1_000_000, 1000)
}

test "a sizing allows for the overhead, and its setting carries it" {
  expect find(with_bucket(120, 2, 10_000).framed(8), imu) == met(3400, 120, 2, 8)
  expect find(with_bucket(70, 0, 0).framed(10), gps) == met(184, 70, 0, 10)
  expect find(with_rate(1000, 2, 10_000).framed(8), imu) == met(1000, 144, 2, 8)
  expect find(with_rate(100, 0, 0).framed(65_535), gps) == met(100, 196_695, 0, 65_535)
}

test "a packet may be too large only with its overhead, and is still shown without it" {
  expect find(with_bucket(107, 1, 10_000).framed(8), imu) == unmet(:packet_too_large, 100)
  expect find(with_bucket(108, 1, 10_000).framed(8), imu) == unmet(:out_of_range, 100)
}

// The model has no search and no tokens. A packet is due once it has waited for the goal's delay,
// or when the one that would find the queue full arrives. From any packet's arrival until a later
// one is due, the bucket and the rate have to cover both, and all those between, each
// with its overhead.
fn model(goal: Goal, offered: [(Micros, PacketBytes)]) -> Finding {
  largest = offered.map(packet => Int(packet.1)).max() else 0
  least_bucket = offered.map(packet => packet.1 + goal.overhead_bytes).max() else 1
  if goal.bucket_bytes is some(given) and given < least_bucket {
    return unmet(:packet_too_large, largest)
  }

  var rate = i128(goal.bytes_per_second else 1)
  var bucket = i128(goal.bucket_bytes else least_bucket)
  for last, (arrives, _) in offered {
    var due = arrives + goal.max_delay_us
    if offered.get(last + goal.queue_packets) is some(next) { due = min(due, next.0) }
    for first in 0..=last {
      bytes = offered[first..last + 1].sum(packet => packet.1 + goal.overhead_bytes)
      span_us = i128(due - offered[first].0)
      if goal.bucket_bytes is none {
        bucket = max(bucket, bytes - rate * span_us / 1_000_000)
      } else if bytes > bucket {
        if span_us == 0 { return unmet(:out_of_range, largest) }
        rate = max(rate, ((bytes - bucket) * 1_000_000 + span_us - 1) / span_us)
      }
    }
  }

  if rate > 1_000_000_000_000 or bucket > 10_000_000_000 { return unmet(:out_of_range, largest) }
  met(Int(rate), Int(bucket), goal.queue_packets, goal.overhead_bytes)
}

test "any channel is sized as the model says" (goal: Goal, packets: List<(Micros, PacketBytes)>) {
  offered = packets.sorted_by(packet => packet.0)
  expect find(goal, offered) == model(goal, offered)
}

// With numbers this small, bursts, ties and full queues are common.
type Few = Int where 0 <= it <= 5

test "a busy channel is sized as the model says" (
  given: Few,
  queue: Few,
  delay: Few,
  overhead: Few,
  steps: List<(Few, Few)>,
) {
  var offered = List<(Micros, PacketBytes)>(), time_us = 0
  for (gap, bytes) in steps {
    time_us += gap
    offered.push((time_us, bytes + 1))
  }

  for goal in [
    with_rate((given + 1) * 250_000, queue, delay * 3),
    with_bucket(given + 5, queue, delay * 3),
  ] {
    expect find(goal, offered) == model(goal, offered)
    expect find(goal.framed(overhead), offered) == model(goal.framed(overhead), offered)
  }
}
