fn read_all(text: [u8]) -> List<Text> {
  var reader = Reader(text, 0), found = List<Text>()
  while reader.next() is some(packet) {
    found.push("{packet.time_us} {packet.channel} {packet.bytes}")
  }

  found
}

fn problem_with(line: Str) -> Problem? {
  _ = read_all("{header}\n{line}\n") catch bad {
    expect bad.number == 2
    return bad.problem
  }

  none
}

test "line endings, blank lines and a byte order mark make no difference" {
  text = each(
    "{header}\n5,imu,64\n0,gps/fix_2.a-b,1\n",
    "{header}\r\n5,imu,64\r\n\r\n0,gps/fix_2.a-b,1",
    "\u{feff}{header}\n\n5,imu,64\n0,gps/fix_2.a-b,1\n\n",
  )

  expect read_all(text) == ["5 imu 64", "0 gps/fix_2.a-b 1"]
}

test "a trace begins with its header" {
  expect read_all(header).is_empty()
  expect read_all(each("", "\n", "5,imu,64\n", "time_ms,channel,bytes\n")) fails BadLine {
    number: 1,
    problem: :no_header,
  }
}

test "a field may be at its limit, and not past it" {
  name = "a".repeat(64)
  expect problem_with("9007199254740991,{name},1000000") is none
  expect problem_with("9007199254740992,a,1") == :bad_time
  expect problem_with("0,{name}a,1") == :bad_channel
  expect problem_with("0,a,1000001") == :bad_size
  expect problem_with("{"0".repeat(196)},a,1") is none
  expect problem_with("{"0".repeat(197)},a,1") == :too_long
}

test "a bad line is refused with its reason" {
  for line in ["1", "1,a", "1,a,1,", " "] { expect problem_with(line) == :not_three_fields }
  for time in ["", "-1", "1.5", " 1", "99999999999999999999"] {
    expect problem_with("{time},a,1") == :bad_time
  }

  for name in ["", "-a", "=a", "a b", "é", `"a"`] {
    expect problem_with("1,{name},1") == :bad_channel
  }

  for size in ["", "0", "-1", "1k"] { expect problem_with("1,a,{size}") == :bad_size }
}

test "any bytes are read or refused" (bytes: List<u8>) {
  _ = read_all(concat(["{header}\n", bytes])) catch bad {
    expect 2 <= bad.number <= 2 + bytes.count(byte => byte == '\n')
    return
  }
}

expect slice_size("ab\ncd\nef", ends_trace: false) == 6
expect slice_size("ab\ncd\nef", ends_trace: true) == 8
expect slice_size("abcdef", ends_trace: false) == 6
