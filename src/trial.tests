import ./shaper { Shaper }

// Each packet is a time and a size.
fn expect_as_shaper(setting: Setting, max_delay_us: DelayLimit, offered: [(Micros, PacketBytes)]) {
  var trial = Trial(setting, max_delay_us), shaper = Shaper(setting)
  for (time_us, bytes) in offered {
    is_met = match shaper.offer(time_us, bytes) {
      :passed => true
      :delayed(delay_us) => delay_us <= max_delay_us
      :too_large | :queue_full => false
    }

    expect trial.offer(time_us, bytes) == is_met
    if not is_met { return }
  }
}

test "a trial misses at the first packet that a replay drops or delays too long" (
  setting: Setting,
  max_delay_us: DelayLimit,
  offered: List<(Micros, PacketBytes)>,
) {
  expect_as_shaper(setting, max_delay_us, offered.sorted_by(packet => packet.0))
}

// With numbers this small, bursts, ties and full queues are common.
type Few = Int where 0 <= it <= 5

test "so it does on a busy channel" (
  speed: Few,
  size: Few,
  queue_packets: Few,
  delay: Few,
  overhead: Few,
  steps: List<(Few, Few)>,
) {
  var offered = List<(Micros, PacketBytes)>(), time_us = 0
  for (gap, bytes) in steps {
    time_us += gap
    offered.push((time_us, bytes + 1))
  }

  setting = Setting {
    bytes_per_second: (speed + 1) * 300_000,
    bucket_bytes: size + 5,
    queue_packets,
  }

  expect_as_shaper(setting, delay * 3, offered)
  framed = Setting { ..setting, bucket_bytes: size + 8, overhead_bytes: overhead }
  expect_as_shaper(framed, delay * 6, offered)
}
