test "each packet is counted under its outcome" {
  var tally = Tally.new()
  expect tally.mean_delay_us() == 0

  tally.record(1, :passed)
  tally.record(20, :delayed(8))
  tally.record(300, :delayed(3))
  tally.record(4000, :too_large)
  tally.record(50_000, :queue_full)
  expect tally.offered == Count { packets: 5, bytes: 54_321 }
  expect tally.passed == Count { packets: 1, bytes: 1 }
  expect tally.delayed == Count { packets: 2, bytes: 320 }
  expect tally.too_large == Count { packets: 1, bytes: 4000 }
  expect tally.queue_full == Count { packets: 1, bytes: 50_000 }
  expect tally.max_delay_us == 8 and tally.mean_delay_us() == 6
}

test "delays may add up to more than an Int holds" {
  var tally = Tally.new()
  for _ in 0..3 { tally.record(1, :delayed(Int.max_value())) }
  expect tally.mean_delay_us() == Int.max_value()
}
