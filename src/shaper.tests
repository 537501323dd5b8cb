fn setting(
  bytes_per_second: Rate,
  bucket_bytes: BucketBytes,
  queue_packets: QueueLimit,
  overhead_bytes: OverheadBytes = 0,
) -> Setting {
  Setting { bytes_per_second, bucket_bytes, queue_packets, overhead_bytes }
}

// Each packet is a time and a size.
fn outcomes(chosen: Setting, offered: [(Micros, PacketBytes)]) -> List<Outcome> {
  var shaper = Shaper(chosen)
  offered.map(((time_us, bytes)) => shaper.offer(time_us, bytes))
}

test "a burst passes until the bucket is empty, waits until the queue is full, and is then dropped" {
  expect outcomes(setting(1000, 100, 2), [(0, 60), (0, 40), (0, 1), (0, 100), (0, 1)])
    == [:passed, :passed, :delayed(1000), :delayed(101_000), :queue_full]
}

test "a packet that's larger than the bucket is dropped at once, and holds up no other" {
  expect outcomes(setting(1000, 100, 5), [(0, 101), (0, 100), (0, 101), (0, 1)])
    == [:too_large, :passed, :too_large, :delayed(1000)]
}

test "a small packet doesn't overtake a waiting one, though there are tokens for it" {
  expect outcomes(setting(1000, 100, 5), [(0, 50), (0, 100), (10, 1)])
    == [:passed, :delayed(50_000), :delayed(50_990)]
}

test "a packet that leaves as another arrives makes room for it" {
  expect outcomes(setting(1000, 10, 1), [(0, 10), (0, 10), (9999, 10), (10_000, 10)])
    == [:passed, :delayed(10_000), :queue_full, :delayed(10_000)]
}

test "with no queue, a packet passes or is dropped" {
  expect outcomes(setting(1000, 10, 0), [(0, 10), (9999, 10), (10_000, 10)])
    == [:passed, :queue_full, :passed]
}

test "a long silence refills the bucket, and no more" {
  late = (1 << 53) - 1
  expect outcomes(setting(1_000_000_000_000, 10, 1), [(0, 10), (late, 10), (late, 1)])
    == [:passed, :passed, :delayed(1)]
}

test "rounding a delay doesn't slow the channel" {
  // Each packet's tokens take 3 1/3 microseconds to arrive.
  expect outcomes(setting(30_000_000, 100, 9), [(0, 100), (0, 100), (0, 100), (0, 100)])
    == [:passed, :delayed(4), :delayed(7), :delayed(10)]
}

test "the longest delay without overhead is exact" {
  var shaper = Shaper(setting(1, 1_000_000, 1_000_000))
  for _ in 0..1_000_002 { _ = shaper.offer((1 << 53) - 1, 1_000_000) }
  expect shaper.tally.max_delay_us == 1_000_000_000_000_000_000
  expect shaper.peak_queue_packets == 1_000_000 and shaper.tally.queue_full.packets == 1
}

test "each packet that's sent pays for its overhead once, and a dropped one pays nothing" {
  burst: List<(Micros, PacketBytes)> = [(0, 92), (0, 2), (0, 2), (0, 2), (30_000, 2), (30_000, 1)]
  expect outcomes(setting(1000, 100, 2, overhead_bytes: 8), burst)
    == [:passed, :delayed(10_000), :delayed(20_000), :queue_full, :passed, :delayed(9000)]
}

test "a packet that fits the bucket only without its overhead is dropped at once" {
  expect outcomes(setting(1000, 100, 5, overhead_bytes: 8), [(0, 93), (0, 100), (0, 92)])
    == [:too_large, :too_large, :passed]
  expect outcomes(setting(1000, 100, 5, overhead_bytes: 100), [(0, 1)]) == [:too_large]
}

test "the largest packet can have the largest overhead, which adds to the longest delay" {
  var shaper = Shaper(setting(1, 1_065_535, 1_000_000, overhead_bytes: 65_535))
  for _ in 0..1_000_001 { _ = shaper.offer((1 << 53) - 1, 1_000_000) }
  expect shaper.tally.max_delay_us == 1_065_535_000_000_000_000
  expect shaper.tally.passed.bytes == 1_000_000 and shaper.tally.delayed.bytes == 1_000_000_000_000
}

// The model has no tokens. It uses what a bucket is for: from any packet's departure to a later
// one's, the bytes that are sent, with both of theirs, are at most the bucket and the rate's worth.
// Its times are microseconds multiplied by the rate, so that they're whole.
fn model(chosen: Setting, offered: [(Micros, PacketBytes)]) -> (List<Outcome>, Int) {
  rate = i128(chosen.bytes_per_second)
  var sent = List<(i128, Int)>(), found = List<Outcome>(), longest_queue = 0
  for (time_us, payload) in offered {
    bytes = payload + chosen.overhead_bytes
    arrives = rate * time_us
    var leaves = arrives, bytes_since: Int = bytes
    for (left, size) in sent.reversed() {
      bytes_since += size
      leaves = max(leaves, left + max(bytes_since - chosen.bucket_bytes, 0) * 1_000_000)
    }

    waiting = sent.count(((left, _)) => left > arrives)
    if bytes > chosen.bucket_bytes {
      found.push(:too_large)
    } else if leaves == arrives {
      found.push(:passed)
      sent.push((leaves, bytes))
    } else if waiting == chosen.queue_packets {
      found.push(:queue_full)
    } else {
      found.push(:delayed(Int(-(arrives - leaves).floor_div(rate))))
      sent.push((leaves, bytes))
      longest_queue = max(longest_queue, waiting + 1)
    }
  }

  (found, longest_queue)
}

fn expect_as_model(chosen: Setting, offered: [(Micros, PacketBytes)]) {
  var shaper = Shaper(chosen)
  found = offered.map(((time_us, bytes)) => shaper.offer(time_us, bytes))
  expect (found, shaper.peak_queue_packets) == model(chosen, offered)
}

test "any trace is shaped as the model says" (
  chosen: Setting,
  offered: List<(Micros, PacketBytes)>,
) {
  expect_as_model(chosen, offered.sorted_by(packet => packet.0))
}

// With numbers this small, bursts, ties and full queues are common.
type Few = Int where 0 <= it <= 5

test "a busy channel is shaped as the model says" (
  speed: Few,
  size: Few,
  queue: Few,
  overhead: Few,
  steps: List<(Few, Few)>,
) {
  var offered = List<(Micros, PacketBytes)>(), time_us = 0
  for (gap, bytes) in steps {
    time_us += gap
    offered.push((time_us, bytes + 1))
  }

  expect_as_model(setting((speed + 1) * 250_000, size + 2, queue), offered)
  expect_as_model(setting((speed + 1) * 400_000, size + 5, queue, overhead), offered)
}
