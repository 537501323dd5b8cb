import ./state { TraceFile }
import ./survey { Survey }

// If this fails, every report that an earlier release kept would be replayed again. The id was
// worked out with another SHA-256.
test "a replay's id is the same as in earlier releases" {
  var survey = Survey()
  survey.add_slice("time_us,channel,bytes\n0,imu,1\n0,gps,1\n")
  file = TraceFile { name: "", size: 0, sha256: "" }
  source = Trace {
    name: "hot fire",
    uploaded_at: Moment.epoch(),
    file,
    check: :ready(survey.totals()),
  }

  plan = plan_for(source, Map.of_pairs([
    ("imu", Setting { bytes_per_second: 1000, bucket_bytes: 100, queue_packets: 2 }),
    ("gps", Setting { bytes_per_second: 3000, bucket_bytes: 200, queue_packets: 0 }),
  ]))

  expect id_of("t", plan) == "0793a811208345e67583a85d34bbf541"

  var framed = plan
  framed[0].setting.overhead_bytes = 28
  expect id_of("t", framed) == "fa7f5625ed37c721f7547b99d3f77011"
}
