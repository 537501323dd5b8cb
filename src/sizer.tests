import ./replayer { ChannelSetting, Replayer }
import ./search { Unmet }
import ./shaper { Setting }

// Reads the trace as the server does, through a window of the given size.
fn size_up(goals: [ChannelGoal], text: Str, window_size: Int) -> List<ChannelFinding> {
  var sizer = Sizer(goals), passes = 0
  while not sizer.is_finished() {
    var at = 0
    while at < text.size {
      window = text.bytes[at..min(at + window_size, text.size)]
      size = trace_format.slice_size(window, ends_trace: at + window.size == text.size)
      sizer.add_slice(window[..size])
      at += size
    }

    sizer.end_pass()
    passes += 1
    expect passes <= 40
  }

  sizer.findings()
}

test "each channel has its own search, and an unmet one doesn't affect the rest" {
  goals = [
    ("gps", Goal { bucket_bytes: 50, queue_packets: 0, max_delay_us: 0 }),
    ("imu", Goal { bytes_per_second: 1000, queue_packets: 2, max_delay_us: 10_000 }),
    ("video", Goal { bucket_bytes: 99, queue_packets: 9, max_delay_us: 9 }),
  ].map(((channel, goal)) => ChannelGoal { channel, goal })

  text = "{trace_format.header}\n0,imu,100\n0,gps,50\n0,imu,30\n300000,gps,50\n5,video,100"
  expect size_up(goals, text, each(22..80)).map(found => found.finding) == [
    :met(Setting { bytes_per_second: 167, bucket_bytes: 50, queue_packets: 0 }),
    :met(Setting { bytes_per_second: 1000, bucket_bytes: 120, queue_packets: 2 }),
    :unmet(Unmet { reason: :packet_too_large, largest_packet_bytes: 100 }),
  ]
}

// Whether a replay of the trace meets the goal of the channel `at`, as its report says.
fn is_met(goals: [ChannelGoal], text: Str, at: Int, setting: Setting) -> Bool {
  var replayer = Replayer(goals.map(each => ChannelSetting { channel: each.channel, setting }))
  _ = replayer.add_slice(text)
  row = replayer.report().rows[at]
  row.dropped.packets == 0 and row.max_delay_us <= goals[at].goal.max_delay_us
}

type Channel = gps | imu
type ShortQueue = Int where 0 <= it <= 5

test "a replay meets the goal with what was found, and not with one less" (
  steps: List<(u8, Channel, u8)>,
  given: u8,
  queue_packets: ShortQueue,
  max_delay_us: u16,
  overhead: u8,
  extra_window: u8,
) {
  var text = "{trace_format.header}\n", time_us = 0
  for (gap, channel, bytes) in steps {
    time_us += gap
    text.add("{time_us},{channel.name},{Int(bytes) + 1}\r\n")
  }

  (rate, bucket) = (Int(given) * 10_000 + 1, Int(given) * 4 + 1)
  overhead_bytes = each(0, Int(overhead))
  goals = [
    ChannelGoal {
      channel: "gps",
      goal: Goal { bucket_bytes: bucket, queue_packets, max_delay_us, overhead_bytes },
    },
    ChannelGoal {
      channel: "imu",
      goal: Goal { bytes_per_second: rate, queue_packets, max_delay_us, overhead_bytes },
    },
  ]

  [gps, imu] = size_up(goals, text, 22 + Int(extra_window)) else panic("there are two channels")
  if gps.finding is :met(found) {
    less = found.bytes_per_second - 1
    expect is_met(goals, text, 0, found) and found.bucket_bytes == bucket
    expect found.overhead_bytes == overhead_bytes
    expect less == 0 or not is_met(goals, text, 0, Setting { ..found, bytes_per_second: less })
  } else {
    fastest = Setting {
      bytes_per_second: 1_000_000_000_000,
      bucket_bytes: bucket,
      queue_packets,
      overhead_bytes,
    }

    expect not is_met(goals, text, 0, fastest)
  }

  :met(found) = imu.finding else panic("a bucket can hold all of so short a trace")
  less = found.bucket_bytes - 1
  expect is_met(goals, text, 1, found) and found.bytes_per_second == rate
  expect found.overhead_bytes == overhead_bytes
  expect less == 0 or not is_met(goals, text, 1, Setting { ..found, bucket_bytes: less })
}
