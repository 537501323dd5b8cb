const plan: List<ChannelSetting> = [
  ChannelSetting {
    channel: "gps",
    setting: Setting { bytes_per_second: 3000, bucket_bytes: 200, queue_packets: 0 },
  },
  ChannelSetting {
    channel: "imu",
    setting: Setting { bytes_per_second: 1000, bucket_bytes: 100, queue_packets: 2 },
  },
]

// Reads the trace as the server does, through a window of the given size.
fn replay(lines: Str, window_size: Int) -> (List<ChannelReport>, Text) {
  text = "{trace_format.header}\n{lines}"
  var replayer = Replayer(plan), ledger = "", at = 0
  while at < text.size {
    window = text.bytes[at..min(at + window_size, text.size)]
    size = trace_format.slice_size(window, ends_trace: at + window.size == text.size)
    ledger.add(replayer.add_slice(window[..size]))
    at += size
  }

  (replayer.report().rows, ledger)
}

test "each channel has its own bucket, and each packet its own line in the ledger" {
  (report, ledger) =
    replay("0,imu,100\n0,gps,150\n0,imu,10\n0,imu,20\n0,imu,30\n7,imu,101\n", each(22..100))

  expect ledger == """
    time_us,channel,bytes,outcome,delay_us
    0,imu,100,passed,0
    0,gps,150,passed,0
    0,imu,10,delayed,10000
    0,imu,20,delayed,30000
    0,imu,30,dropped_queue_full,
    7,imu,101,dropped_too_large,

    """

  expect report[0].channel == "gps" and report[0].passed == Count { packets: 1, bytes: 150 }
  expect report[1] == ChannelReport {
    channel: "imu",
    offered: Count { packets: 5, bytes: 261 },
    passed: Count { packets: 1, bytes: 100 },
    delayed: Count { packets: 2, bytes: 30 },
    dropped: Count { packets: 2, bytes: 131 },
    dropped_too_large: Count { packets: 1, bytes: 101 },
    dropped_queue_full: Count { packets: 1, bytes: 30 },
    max_delay_us: 30_000,
    mean_delay_us: 20_000,
    peak_queue_packets: 2,
  }
}

type Channel = gps | imu

test "wherever slices cut a burst, each packet is counted once" (
  steps: List<(u16, Channel, u8)>,
  extra_window: u8,
) {
  var lines = "", time_us = 0
  for (gap, channel, bytes) in steps {
    time_us += gap
    lines.add("{time_us},{channel.name},{Int(bytes) + 1}\r\n")
  }

  (report, ledger) = replay(lines, 22 + Int(extra_window))
  expect (report, ledger) == replay(lines, 1 << 30)
  expect ledger.lines().size == 1 + steps.size
  for row in report {
    sizes = steps.filter(step => step.1.name == row.channel).map(step => Int(step.2) + 1)
    expect row.offered == Count { packets: sizes.size, bytes: sizes.sum() }
  }
}
