// The traces, settings and goals that the scenes share, and what comes of them.
import json

// One member of a request's `settings`.
pub fn setting(channel: Str, rate: Int = 1000, bucket: Int = 100, queue: Int = 2) -> Text {
  numbers = json.object().put("bytes_per_second", rate).put("bucket_bytes", bucket)
  "\"{channel}\":{numbers.put("queue_packets", queue).finish()}"
}

// One member of a request's `goals`.
pub fn goal(channel: Str, rate: Int? = none, bucket: Int? = none, queue: Int, delay: Int?) -> Text {
  var members: List<Text> = ["\"queue_packets\":{queue}"]
  for (name, value) in [
    ("bytes_per_second", rate),
    ("bucket_bytes", bucket),
    ("max_delay_us", delay),
  ] {
    if value is some(number) { members.push("\"{name}\":{number}") }
  }

  "\"{channel}\":\{{members.join(",")}}"
}

// Adds an overhead, which may be any JSON, to a member of `settings` or `goals`.
pub fn framed(member: Str, overhead: Str) -> Text {
  "{member.trim_suffix("}")},\"overhead_bytes\":{overhead}}"
}

pub const header = "time_us,channel,bytes\n"

pub const burst = "{header}0,imu,100\n0,gps,150\n0,imu,10\n0,imu,20\n0,imu,30\n7,imu,101\n"
pub const longer_burst = "{burst}9,imu,1"

pub const flight = """
  time_us,channel,bytes
  0,imu,100
  0,imu,10
  0,imu,20
  0,gps,50
  300000,gps,50
  600000,gps,50
  1000000,imu,100
  """

pub const imu_goal = goal("imu", bucket: 100, queue: 2, delay: 10_000)
pub const gps_goal = goal("gps", bucket: 50, queue: 0, delay: 0)

// These suit `burst` and `flight`, and are what a step asks for unless it's given others.
pub const usual_settings: List<Text> = [setting("gps"), setting("imu")]
pub const usual_goals: List<Text> = [imu_goal, gps_goal]

// The result of the usual goals on `flight`.
pub const flight_result =
  "\{\"settings\":\{{setting("gps", 167, 50, 0)},{setting("imu", 3000, 100, 2)}},"
    + `"unmet":{},"total_bytes_per_second":3167}`

pub const pair = "{header}0,imu,100\n10000,imu,100\n"
pub const pair_setting = setting("imu", 2000, 100, 0)
pub const pair_goal = goal("imu", bucket: 100, queue: 0, delay: 0)

pub const pair_ledger = """
  time_us,channel,bytes,outcome,delay_us
  0,imu,100,passed,0
  10000,imu,100,dropped_queue_full,

  """

// The name is long so that few packets make several slices.
pub const long_name = "strain_gauge_on_the_forward_bulkhead_of_the_second_stage_fuel"

// A packet of 100 bytes each 50 ms, which is twice the usual setting's rate.
pub fn steady_trace(packets: Int) -> Text {
  var text: Text = header
  for number in 0..packets { text.add("{number * 50_000},{long_name},100\n") }
  text
}
