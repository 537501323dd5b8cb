// Replays and sizings of packets that carry framing.
import server/scenarios { start }
import ./samples { flight, flight_result, framed, goal, gps_goal, imu_goal, setting }
import ./steps {
  add_replay, add_trace, ask_to_replay, ask_to_size, ledger_of, path_of_replay, path_of_sizing,
  replayed, settled, sign_up, sized, start_team, with_server,
}

const framed_imu = framed(setting("imu", 1000, 120, 2), "8")
const plain_gps = setting("gps", 167, 70, 0)

const bad_overheads: List<Text> = ["-1", "65536", "1.5", "null", `"8"`, "true", "1e99"]

const framed_imu_goal = framed(goal("imu", bucket: 120, queue: 2, delay: 10_000), "8")
const framed_gps_goal = framed(goal("gps", bucket: 70, queue: 0, delay: 0), "10")

// A request's `settings` for `flight`, with these rates and the rest as in the two goals above.
fn framed_settings(gps_rate: Int, imu_rate: Int) -> List<Text> {
  [framed(setting("gps", gps_rate, 70, 0), "10"), framed(setting("imu", imu_rate, 120, 2), "8")]
}

test "a replay charges each channel's overhead, and reports the bytes that were recorded"
    with scenarios {
  with_server(() => {
    ann = sign_up("ann")
    trace_path = add_trace(ann, start_team(ann), flight)
    first = add_replay(ann, trace_path, [framed_imu, plain_gps])
    expect ann.get(first).json_at("settings") == "\{{plain_gps},{framed_imu}}"
    imu_row = `{"channel":"imu","offered":{"packets":4,"bytes":230},`
      + `"passed":{"packets":2,"bytes":200},"delayed":{"packets":2,"bytes":30},`
      + `"dropped":{"packets":0,"bytes":0},"dropped_too_large":{"packets":0,"bytes":0},`
      + `"dropped_queue_full":{"packets":0,"bytes":0},`
      + `"max_delay_us":34000,"mean_delay_us":20000,"peak_queue_packets":2}`
    expect ann.get(first).json_at("report.1") == imu_row

    ledger = ledger_of(ann, first)
    expect ledger == """
      time_us,channel,bytes,outcome,delay_us
      0,imu,100,passed,0
      0,imu,10,delayed,6000
      0,imu,20,delayed,34000
      0,gps,50,passed,0
      300000,gps,50,passed,0
      600000,gps,50,passed,0
      1000000,imu,100,passed,0

      """

    framed_gps = framed(plain_gps, "10")
    second = add_replay(ann, trace_path, [framed_imu, framed_gps])
    done = ann.get(second)
    expect done.json_at("report.1") == imu_row
    expect done.json_at("report.0.offered") == `{"packets":3,"bytes":150}`
    expect done.json_at("report.0.passed") == `{"packets":2,"bytes":100}`
    expect done.json_at("report.0.dropped") == `{"packets":1,"bytes":50}`
    expect ledger_of(ann, second)
      == ledger.replace("600000,gps,50,passed,0", "600000,gps,50,dropped_queue_full,")

    start([])
    listed = ann.get("{trace_path}/replays")
    expect listed.json_at("replays.0.settings") == "\{{framed_gps},{framed_imu}}"
    expect listed.json_at("replays.1.settings") == "\{{plain_gps},{framed_imu}}"

    // An overhead of 0 is the same as none.
    again = ask_to_replay(ann, trace_path, [framed_imu, framed(plain_gps, "0")])
    expect again.status() == 200 and again.body == ann.get(first).body
  })
}

test "a setting's overhead is a whole number up to 65,535, even for an unused channel"
    with scenarios {
  with_server(() => {
    ann = sign_up("ann")
    trace_path = add_trace(ann, start_team(ann), flight)
    for bad in bad_overheads {
      refused =
        ask_to_replay(ann, trace_path, [framed(setting("imu", 1000, 120, 2), bad), plain_gps])
      expect refused.status() == 400 and refused.text_at("field") == "settings.imu.overhead_bytes"

      unused =
        ask_to_replay(ann, trace_path, [framed_imu, plain_gps, framed(setting("video"), bad)])
      expect unused.status() == 400 and unused.text_at("field") == "settings.video.overhead_bytes"
    }

    expect scenarios.stored_rows("replays").is_empty()
    largest = add_replay(ann, trace_path, [framed_imu, framed(plain_gps, "65535")])
    expect ann.get(largest).json_at("report.0.dropped_too_large") == `{"packets":3,"bytes":150}`
  })
}

test "a sizing allows for each channel's overhead, and a replay agrees" with scenarios {
  with_server(() => {
    ann = sign_up("ann")
    trace_path = add_trace(ann, start_team(ann), flight)
    rates = sized(ann, trace_path, [framed_imu_goal, framed_gps_goal])
    expect rates.json_at("result")
      == "\{\"settings\":\{{framed_settings(184, 3400).join(",")}},"
        + `"unmet":{},"total_bytes_per_second":3584}`

    as_found =
      ann.post("{trace_path}/replays", "\{\"settings\":{rates.json_at("result.settings")}}")
    enough = settled(ann, path_of_replay(trace_path, as_found))
    expect [0, 1].all(row => enough.int_at("report.{row}.dropped.packets") == 0)
    expect enough.int_at("report.1.max_delay_us") == 10_000

    too_little = replayed(ann, trace_path, framed_settings(183, 3399))
    expect too_little.int_at("report.0.dropped.packets") == 1
    expect too_little.int_at("report.1.max_delay_us") == 10_003

    buckets = sized(ann, trace_path, [
      framed(goal("imu", rate: 1000, queue: 2, delay: 10_000), "8"),
      framed(goal("gps", rate: 100, queue: 0, delay: 0), "65535"),
    ])
    expect buckets.int_at("result.settings.imu.bucket_bytes") == 144
    expect buckets.int_at("result.settings.gps.bucket_bytes") == 196_695
    expect buckets.int_at("result.total_bytes_per_second") == 1100

    start([])
    listed = ann.get("{trace_path}/sizings")
    expect listed.int_at("sizings.0.goals.imu.overhead_bytes") == 8
    expect listed.int_at("sizings.0.goals.gps.overhead_bytes") == 65_535
    expect listed.int_at("sizings.1.goals.imu.overhead_bytes") == 8
    expect listed.int_at("sizings.1.goals.gps.overhead_bytes") == 10
    expect ann.get(path_of_sizing(trace_path, rates)).body == rates.body
  })
}

test "a goal with another overhead is another sizing, and one of 0 is the same as none"
    with scenarios {
  with_server(() => {
    ann = sign_up("ann")
    trace_path = add_trace(ann, start_team(ann), flight)
    done = sized(ann, trace_path, [framed(imu_goal, "0"), framed(gps_goal, "0")])
    expect done.json_at("result") == flight_result and not done.contains("overhead_bytes")
    expect ask_to_size(ann, trace_path).body == done.body

    // The bucket holds imu's largest packet, and not a byte more.
    expect sized(ann, trace_path, [framed(imu_goal, "1"), gps_goal]).json_at("result.unmet")
      == `{"imu":{"reason":"packet_too_large","largest_packet_bytes":100}}`
  })
}

test "a goal's overhead is a whole number up to 65,535, even for an unused channel" with scenarios {
  with_server(() => {
    ann = sign_up("ann")
    trace_path = add_trace(ann, start_team(ann), flight)
    for bad in bad_overheads {
      imu = framed(goal("imu", bucket: 120, queue: 2, delay: 10_000), bad)
      refused = ask_to_size(ann, trace_path, [imu, framed_gps_goal])
      expect refused.status() == 400 and refused.text_at("field") == "goals.imu.overhead_bytes"

      video = framed(goal("video", bucket: 1, queue: 0, delay: 0), bad)
      unused = ask_to_size(ann, trace_path, [framed_imu_goal, framed_gps_goal, video])
      expect unused.status() == 400 and unused.text_at("field") == "goals.video.overhead_bytes"
    }

    expect scenarios.stored_rows("sizings").is_empty()
  })
}
