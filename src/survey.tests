import ./trace_format { BadLine, header }

fn totals_of(slices: [Str]) -> List<ChannelTotal> {
  var survey = Survey()
  for slice in slices { survey.add_slice(slice) }
  survey.totals()
}

test "channels are counted across slices, and may be out of order with each other" {
  expect totals_of(["{header}\n9,imu,10\n", "3,gps,5\n9,imu,20"]) == [
    ChannelTotal { channel: "gps", offered: Count { packets: 1, bytes: 5 } },
    ChannelTotal { channel: "imu", offered: Count { packets: 2, bytes: 30 } },
  ]
}

test "a channel's time can't go back, even in a later slice" {
  expect totals_of(["{header}\n9,imu,10\n", "\n8,imu,10\n"]) fails BadLine {
    number: 4,
    problem: :out_of_order,
  }
}

test "a trace has at most 1,000 channels" {
  var text = "{header}\n"
  for number in 0..1000 { text.add("0,c{number},1\n") }
  expect totals_of([text, "1,c0,1\n"]).size == 1000
  expect totals_of([text, "1,c1000,1\n"]) fails BadLine {
    number: 1002,
    problem: :too_many_channels,
  }
}
