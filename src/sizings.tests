import ./state { TraceFile }
import ./survey { Survey }

// If this fails, every sizing that an earlier release kept would be run again. The id was worked
// out with another SHA-256.
test "a sizing's id is the same as in earlier releases" {
  var survey = Survey()
  survey.add_slice("time_us,channel,bytes\n0,imu,1\n0,gps,1\n")
  file = TraceFile { name: "", size: 0, sha256: "" }
  source = Trace {
    name: "hot fire",
    uploaded_at: Moment.epoch(),
    file,
    check: :ready(survey.totals()),
  }

  goals = goals_for(source, Map.of_pairs([
    ("imu", Goal { bytes_per_second: 1000, queue_packets: 2, max_delay_us: 7 }),
    ("gps", Goal { bucket_bytes: 200, queue_packets: 0, max_delay_us: 0 }),
  ]))

  expect id_of("t", goals) == "7418c2417f93a87cb9139fecae5ad6ec"

  var framed = copy goals
  framed[0].goal = Goal { ..goals[0].goal, overhead_bytes: 28 }
  expect id_of("t", framed) == "f899a770ac4ac5238af54b253468b260"
}
