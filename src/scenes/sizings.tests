// Asking for a sizing, and reading, listing and deleting it.
import server/scenarios { start }
import ./samples {
  burst, flight, flight_result, goal, gps_goal, header, imu_goal, long_name, setting, steady_trace,
}
import ./steps {
  add_replay, add_trace, ask_to_size, ledger_of, path_of_replay, path_of_sizing, path_of_trace,
  replayed, settled, sign_up, sized, start_team, upload, with_server,
}

test "a sizing finds the least rates, and a replay agrees" with scenarios {
  with_server(() => {
    ann = sign_up("ann")
    trace_path = add_trace(ann, start_team(ann), flight)
    asked = ask_to_size(ann, trace_path)
    expect asked.status() == 202 and asked.text_at("status") == "pending"
    expect not asked.contains("result")

    done = settled(ann, path_of_sizing(trace_path, asked))
    expect done.text_at("status") == "done" and done.json_at("result") == flight_result
    expect done.text_at("requested_at") == asked.text_at("requested_at")
    expect done.json_at("goals.gps") == `{"bucket_bytes":50,"queue_packets":0,"max_delay_us":0}`
    expect ann.get("{trace_path}/replays").int_at("replays.size") == 0

    as_found = ann.post("{trace_path}/replays", "\{\"settings\":{done.json_at("result.settings")}}")
    enough = settled(ann, path_of_replay(trace_path, as_found))
    expect [0, 1].all(row => enough.int_at("report.{row}.dropped.packets") == 0)
    expect enough.int_at("report.1.max_delay_us") == 10_000

    slower = [setting("gps", 166, 50, 0), setting("imu", 2999, 100, 2)]
    too_little = replayed(ann, trace_path, slower)
    expect too_little.int_at("report.0.dropped.packets") == 1
    expect too_little.int_at("report.1.max_delay_us") == 10_004
  })
}

test "a sizing needs a valid trace, and one sound goal for each of its channels" with scenarios {
  with_server(() => {
    ann = sign_up("ann")
    team = start_team(ann)
    trace_path = add_trace(ann, team, flight)
    for bad in [
      goal("imu", rate: 1000, bucket: 100, queue: 2, delay: 10_000),
      goal("imu", queue: 2, delay: 10_000),
      goal("imu", bucket: 100, queue: 2, delay: none),
      goal("imu", bucket: 100, queue: 2, delay: -1),
      goal("imu", bucket: 100, queue: 2, delay: 1_000_000_000_000_001),
      goal("imu", bucket: 100, queue: -1, delay: 0),
      goal("imu", bucket: 100, queue: 1_000_001, delay: 0),
      goal("imu", bucket: 0, queue: 2, delay: 0),
      goal("imu", bucket: 10_000_000_001, queue: 2, delay: 0),
      goal("imu", rate: 0, queue: 2, delay: 0),
      goal("imu", rate: 1_000_000_000_001, queue: 2, delay: 0),
      `"imu":null`,
      "{imu_goal},{imu_goal}",
    ] {
      refused = ask_to_size(ann, trace_path, [gps_goal, bad])
      expect refused.status() == 400 and refused.text_at("field").starts_with("goals.imu")
    }

    missing = ask_to_size(ann, trace_path, [imu_goal])
    expect missing.status() == 400 and missing.text_at("field") == "goals.gps"

    longest = goal("imu", bucket: 100, queue: 1_000_000, delay: 1_000_000_000_000_000)
    too_long = ask_to_size(ann, trace_path, [longest, goal("gps", bucket: 50, queue: 1, delay: 0)])
    expect too_long.status() == 400 and too_long.text_at("error") == "queues_too_long"

    invalid = ask_to_size(ann, add_trace(ann, team, "nonsense"))
    expect invalid.status() == 409 and invalid.text_at("error") == "trace_invalid"

    start(["STET_PAUSE_JOBS=1"])
    early = ask_to_size(ann, path_of_trace(team, upload(ann, team, burst)))
    expect early.status() == 409 and early.text_at("error") == "trace_not_ready"
    expect scenarios.stored_rows("sizings").is_empty()

    ignored = goal("video", bucket: 1, queue: 1, delay: 0)
    expect ask_to_size(ann, trace_path, [longest, gps_goal, ignored]).status() == 202
  })
}

test "a refusal names the channel whole, whatever its name" with scenarios {
  with_server(() => {
    ann = sign_up("ann")
    team = start_team(ann)
    for name in ["can0/engine-1.rpm", "7", "{long_name}_01"] {
      trace_path = add_trace(ann, team, "time_us,channel,bytes\n0,{name},1")
      for bad in [
        imu_goal,
        goal(name, queue: 0, delay: 0),
        goal(name, rate: 1, queue: 0, delay: -1),
      ] {
        refused = ask_to_size(ann, trace_path, [bad])
        expect refused.status() == 400 and refused.text_at("field").starts_with("goals.{name}")
      }
    }
  })
}

test "sizings are kept, compared in a list, and deleted singly or with their trace" with scenarios {
  with_server(() => {
    (ann, bo) = (sign_up("ann"), sign_up("bo"))
    trace_path = add_trace(ann, start_team(ann), flight)
    first = sized(ann, trace_path)

    mixed_goals = [
      goal("imu", rate: 1000, queue: 2, delay: 10_000),
      goal("gps", bucket: 50, queue: 1, delay: 10_000_000),
    ]
    mixed = sized(ann, trace_path, mixed_goals)
    expect mixed.json_at("result.settings")
      == "\{{setting("gps", 84, 50, 1)},{setting("imu", 1000, 120, 2)}}"
    expect mixed.int_at("result.total_bytes_per_second") == 1084

    extreme = sized(ann, trace_path, [
      goal("imu", bucket: 100, queue: 2, delay: 7),
      goal("gps", bucket: 150, queue: 0, delay: 0),
    ])
    expect extreme.json_at("result.settings")
      == "\{{setting("gps", 1, 150, 0)},{setting("imu", 4_285_715, 100, 2)}}"
    expect extreme.int_at("result.total_bytes_per_second") == 4_285_716

    for (bucket, reason) in [(100, "out_of_range"), (99, "packet_too_large")] {
      partial = sized(ann, trace_path, [
        goal("imu", bucket: bucket, queue: 1, delay: 10_000),
        goal("gps", rate: 100, queue: 1, delay: 10_000_000),
      ])
      expect partial.json_at("result.settings") == "\{{setting("gps", 100, 50, 1)}}"
      expect partial.json_at("result.unmet")
        == "\{\"imu\":\{\"reason\":\"{reason}\",\"largest_packet_bytes\":100}}"
      expect not partial.contains("total_bytes_per_second")
    }

    start([])
    ignored = goal("video", bucket: 50, queue: 0, delay: 0)
    again = ask_to_size(ann, trace_path, [gps_goal, imu_goal, ignored])
    expect again.status() == 200 and again.body == first.body

    listed = ann.get("{trace_path}/sizings")
    expect listed.int_at("sizings.size") == 5 and not listed.contains("result")
    expect [0, 1].all(at => not listed.json_at("sizings.{at}").contains("total_bytes_per_second"))
    expect [2, 3, 4].map(at => listed.int_at("sizings.{at}.total_bytes_per_second"))
      == [4_285_716, 1084, 3167]
    expect listed.json_at("sizings.3.goals") == mixed.json_at("goals")

    page = ann.get("{trace_path}/sizings?limit=3")
    rest = ann.get("{trace_path}/sizings?limit=3&from={page.text_at("next")}")
    expect page.int_at("sizings.size") == 3 and rest.int_at("sizings.size") == 2
    expect rest.json_at("sizings.0") == listed.json_at("sizings.3")

    path = path_of_sizing(trace_path, mixed)
    for refused in [
      ask_to_size(bo, trace_path),
      bo.get("{trace_path}/sizings"),
      bo.get(path),
      bo.delete(path),
    ] {
      expect refused.status() == 404 and refused.body == bo.get("/teams/none/traces").body
    }

    expect ann.delete(path).status() == 204 and ann.get(path).status() == 404
    expect ann.delete(path).status() == 404
    expect ask_to_size(ann, trace_path, mixed_goals).status() == 202
    expect settled(ann, path).json_at("result") == mixed.json_at("result")

    expect ann.delete(trace_path).status() == 204 and scenarios.stored_rows("sizings").is_empty()
    for at in 0..5 {
      expect ann.get("{trace_path}/sizings/{listed.text_at("sizings.{at}.id")}").status() == 404
    }
  })
}

test "the largest bucket is found, and a trace with no packets needs nothing" with scenarios {
  with_server(() => {
    ann = sign_up("ann")
    team = start_team(ann)
    text = header + "0,a,1000000\n".repeat(10_000) + "0,b,1000000\n".repeat(10_001)
    goals = ["a", "b"].map(channel => goal(channel, rate: 1, queue: 0, delay: 0))
    full = sized(ann, add_trace(ann, team, text), goals)
    expect full.json_at("result.settings") == "\{{setting("a", 1, 10_000_000_000, 0)}}"
    expect full.json_at("result.unmet")
      == `{"b":{"reason":"out_of_range","largest_packet_bytes":1000000}}`

    expect sized(ann, add_trace(ann, team, header), []).json_at("result")
      == `{"settings":{},"unmet":{},"total_bytes_per_second":0}`
  })
}

test "a trace of several slices is sized whole" with scenarios {
  set_time_limit(5m)
  with_server(() => {
    ann = sign_up("ann")
    trace_path = add_trace(ann, start_team(ann), "{steady_trace(56_000)}0,last,7")

    // At half the rate that's offered, the bucket has to make up 50 bytes for each later packet.
    goals = [long_name, "last"].map(channel => goal(channel, rate: 1000, queue: 0, delay: 0))
    expect sized(ann, trace_path, goals).json_at("result.settings")
      == "\{{setting("last", 1000, 7, 0)},{setting(long_name, 1000, 100 + 50 * 55_999, 0)}}"
  })
}

test "a sizing has no margin, so a longer trace at the same pace loses a packet" with scenarios {
  with_server(() => {
    ann = sign_up("ann")
    team = start_team(ann)

    // This is a steady 1000 bytes a second, and the full bucket makes up for a lower rate.
    eleven = List.filled_by(11, number => "{number * 100_000},imu,100\n").join("")
    wanted = goal("imu", bucket: 200, queue: 0, delay: 0)
    least = setting("imu", 900, 200, 0)
    found = sized(ann, add_trace(ann, team, header + eleven), [wanted])
    expect found.json_at("result.settings") == "\{{least}}"

    longer = add_trace(ann, team, "{header}{eleven}1100000,imu,100\n")
    expect ledger_of(ann, add_replay(ann, longer, [least]))
      == "time_us,channel,bytes,outcome,delay_us\n"
        + eleven.replace("\n", ",passed,0\n")
        + "1100000,imu,100,dropped_queue_full,\n"
  })
}
