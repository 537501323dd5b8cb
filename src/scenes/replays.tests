// Asking for a replay, and reading, listing and deleting it.
import server/scenarios { start }
import ./samples { burst, header, long_name, longer_burst, pair_setting, setting, steady_trace }
import ./steps {
  add_replay, add_sizing, add_trace, ask_to_replay, ledger_of, log_in, path_of_replay, replayed,
  settled, sign_up, start_team, with_server,
}

test "a replay runs in the background, and reports on each channel" with scenarios {
  with_server(() => {
    ann = sign_up("ann")
    trace_path = add_trace(ann, start_team(ann), burst)
    asked = ask_to_replay(ann, trace_path)
    expect asked.status() == 202 and asked.text_at("status") == "pending"

    done = settled(ann, path_of_replay(trace_path, asked))
    expect done.text_at("status") == "done" and done.int_at("settings.imu.bucket_bytes") == 100
    expect done.json_at("report.0.dropped_too_large") == `{"packets":1,"bytes":150}`
    expect done.json_at("report.1.passed") == `{"packets":1,"bytes":100}`
    expect done.json_at("report.1.delayed") == `{"packets":2,"bytes":30}`
    expect done.json_at("report.1.dropped") == `{"packets":2,"bytes":131}`
    expect done.int_at("report.1.max_delay_us") == 30_000
  })
}

test "a report is reused for the same trace and setting, and for no other" with scenarios {
  with_server(() => {
    ann = sign_up("ann")
    team = start_team(ann)
    trace_path = add_trace(ann, team, burst)
    done = replayed(ann, trace_path)

    scenarios.power_loss()
    start([])
    scenarios.move_clock(scenarios.day * 400)
    back = log_in("ann")
    again = ask_to_replay(back, add_trace(back, team, burst), [
      setting("imu"),
      setting("unused"),
      setting("gps"),
    ])
    expect again.status() == 200 and again.body == done.body

    for other in [
      setting("imu", rate: 1001),
      setting("imu", bucket: 101),
      setting("imu", queue: 3),
    ] {
      expect ask_to_replay(back, trace_path, [setting("gps"), other]).status() == 202
    }

    expect ask_to_replay(back, add_trace(back, team, longer_burst)).status() == 202
  })
}

test "a replay needs a valid trace, and one sound setting for each of its channels" with scenarios {
  with_server(() => {
    ann = sign_up("ann")
    team = start_team(ann)
    expect ask_to_replay(ann, add_trace(ann, team, "nonsense")).text_at("error") == "trace_invalid"

    trace_path = add_trace(ann, team, burst)
    expect ask_to_replay(ann, trace_path, [setting("imu")]).text_at("field") == "settings.gps"
    expect ask_to_replay(ann, trace_path, [setting("gps"), setting("imu"), setting("imu", rate: 5)])
        .status()
      == 400
    for bad in [setting("imu", rate: 0), setting("imu", bucket: 0), setting("imu", queue: -1)] {
      expect ask_to_replay(ann, trace_path, [setting("gps"), bad]).status() == 400
    }

    longest = setting("imu", queue: 999_998)
    expect ask_to_replay(ann, trace_path, [setting("gps", queue: 3), longest]).text_at("error")
      == "queues_too_long"
    expect ask_to_replay(ann, trace_path, [setting("gps", queue: 2), longest]).status() == 202
  })
}

test "the ledger has each packet of a trace of several slices, once and in order" with scenarios {
  with_server(() => {
    ann = sign_up("ann")
    trace_path = add_trace(ann, start_team(ann), steady_trace(30_000))
    replay_path = add_replay(ann, trace_path, [setting(long_name, queue: 1)])

    // After the first three, every other packet finds the queue full.
    lines = ledger_of(ann, replay_path)
    var expected = "time_us,channel,bytes,outcome,delay_us\n"
    for number in 0..30_000 {
      outcome = match number {
        0 => "passed,0"
        1 => "delayed,50000"
        else => if number % 2 == 0 { "delayed,100000" } else { "dropped_queue_full," }
      }

      expected.add("{number * 50_000},{long_name},100,{outcome}\n")
    }

    expect lines == expected
    expect ann.get(replay_path).json_at("report.0.dropped") == `{"packets":14999,"bytes":1499900}`
  })
}

test "a trace's replays are listed in pages, and are deleted singly or with it" with scenarios {
  with_server(() => {
    ann = sign_up("ann")
    team = start_team(ann)
    (doomed, kept) = (add_trace(ann, team, burst), add_trace(ann, team, longer_burst))
    other = add_replay(ann, kept)
    paths = [1, 2, 3].map(queue => add_replay(ann, doomed, [
      setting("gps"),
      setting("imu", queue: queue),
    ]))

    first = ann.get("{doomed}/replays?limit=2")
    last = ann.get("{doomed}/replays?limit=2&from={first.text_at("next")}")
    expect first.int_at("replays.size") == 2
      and first.int_at("replays.0.settings.imu.queue_packets") == 3
    expect last.int_at("replays.size") == 1
      and last.int_at("replays.0.settings.imu.queue_packets") == 1

    expect ann.delete(paths[0]).status() == 204 and ann.get(paths[0]).status() == 404
    expect ann.get("{doomed}/replays").int_at("replays.size") == 2
    expect ann.delete(doomed).status() == 204 and ann.get("{doomed}/replays").status() == 404
    expect scenarios.stored_rows("replays").size == 1 and ann.get(other).status() == 200
  })
}

test "a trace with many replays is deleted whole, and a repeat of that request deletes nothing"
    with scenarios {
  with_server(() => {
    ann = sign_up("ann")
    team = start_team(ann)
    kept = add_trace(ann, team, burst)
    _ = add_replay(ann, kept)
    _ = add_sizing(ann, kept)

    // The file has the same path when it's uploaded again.
    for replays_left in [1, 251] {
      trace_path = add_trace(ann, team, longer_burst)
      for rate in 1..=250 {
        _ = ask_to_replay(ann, trace_path, [setting("gps"), setting("imu", rate: rate)])
      }

      expect ann.with_header("idempotency-key", "one").delete(trace_path).status() == 204
      expect scenarios.stored_rows("replays").size == replays_left
      expect ann.get(trace_path).status() == if replays_left == 1 { 404 } else { 200 }
    }
  })
}

test "a trace with no packets has just one replay, which is empty" with scenarios {
  with_server(() => {
    ann = sign_up("ann")
    trace_path = add_trace(ann, start_team(ann), header)
    checked = ann.get(trace_path)
    expect checked.text_at("status") == "ready" and checked.json_at("channels") == "[]"

    done = replayed(ann, trace_path, [pair_setting])
    expect done.text_at("status") == "done"
    expect done.json_at("settings") == `{}` and done.json_at("report") == "[]"
    expect ledger_of(ann, path_of_replay(trace_path, done))
      == "time_us,channel,bytes,outcome,delay_us\n"

    again = ask_to_replay(ann, trace_path, [])
    expect again.status() == 200 and again.body == done.body
  })
}
