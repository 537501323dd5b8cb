// If one of these fails, all the work that an earlier release kept would be run again. The ids were
// worked out with another SHA-256.
import ./replays
import ./search { Goal }
import ./shaper { Setting }
import ./sizings
import ./state { Trace, TraceFile }
import ./survey { Survey }

fn imu_and_gps() -> Trace {
  var survey = Survey()
  survey.add_slice("time_us,channel,bytes\n0,imu,1\n0,gps,1\n")
  file = TraceFile { name: "", size: 0, sha256: "" }
  Trace { name: "hot fire", uploaded_at: Moment.epoch(), file, check: :ready(survey.totals()) }
}

test "a replay's id is the same as in earlier releases" {
  var plan = replays.plan_for(
    imu_and_gps(),
    Map.of_pairs([
      ("imu", Setting { bytes_per_second: 1000, bucket_bytes: 100, queue_packets: 2 }),
      ("gps", Setting { bytes_per_second: 3000, bucket_bytes: 200, queue_packets: 0 }),
    ]),
  )

  expect id_of("t", plan) == "0793a811208345e67583a85d34bbf541"
  plan[0].setting.overhead_bytes = 28
  expect id_of("t", plan) == "fa7f5625ed37c721f7547b99d3f77011"
}

test "a sizing's id is the same as in earlier releases" {
  var goals = sizings.goals_for(
    imu_and_gps(),
    Map.of_pairs([
      ("imu", Goal { bytes_per_second: 1000, queue_packets: 2, max_delay_us: 7 }),
      ("gps", Goal { bucket_bytes: 200, queue_packets: 0, max_delay_us: 0 }),
    ]),
  )

  expect id_of("t", goals) == "7418c2417f93a87cb9139fecae5ad6ec"
  goals[0].goal = Goal { ..goals[0].goal, overhead_bytes: 28 }
  expect id_of("t", goals) == "f899a770ac4ac5238af54b253468b260"
}
