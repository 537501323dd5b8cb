// A replay or a sizing runs once and is finished, through repeats, deletions, races and faults.
import tasks
import server/scenarios { becomes_true, start }
import ./samples {
  burst, flight, flight_result, goal, header, imu_goal, long_name, longer_burst, setting,
  steady_trace,
}
import ./steps {
  add_replay, add_trace, ask_to_replay, ask_to_size, bring_in, expect_burst_replayed,
  path_of_replay, path_of_sizing, path_of_trace, replay_runs_since, settled, sign_up, sized,
  sizing_runs_since, start_team, upload, with_server,
}

type Rate = slow | fast
type Step = asks(Rate) | deletes(Rate)

test "asking again starts no second run, while a replay is pending or once it's done"
    with scenarios {
  with_server(() => {
    ann = sign_up("ann")
    trace_path = add_trace(ann, start_team(ann), steady_trace(1000))
    since = scenarios.checkpoint()

    // With slow syncs, the first run is still saving its ledger when the others ask.
    scenarios.set_disk_fault(:slow(1s))
    first = ask_to_replay(ann, trace_path, [setting(long_name)])
    again = tasks.map([1, 2, 3], _ => ask_to_replay(ann, trace_path, [setting(long_name)]))
    expect again.all(reply => reply.status() == 202 and reply.body == first.body)

    scenarios.set_disk_fault(:ok)
    _ = settled(ann, path_of_replay(trace_path, first))
    start([])
    expect ask_to_replay(ann, trace_path, [setting(long_name)]).status() == 200
    scenarios.wait(1m)
    expect replay_runs_since(since) == 1
  })
}

test "a replay that's deleted as it waits, and asked for again, runs once" with scenarios {
  with_server(() => {
    ann = sign_up("ann")
    trace_path = add_trace(ann, start_team(ann), burst)
    start(["STET_PAUSE_JOBS=1"])
    since = scenarios.checkpoint()
    path = path_of_replay(trace_path, ask_to_replay(ann, trace_path))
    for _ in 0..3 {
      expect ann.delete(path).status() == 204 and ask_to_replay(ann, trace_path).status() == 202
    }

    expect replay_runs_since(since) == 0

    start(["STET_PAUSE_JOBS="])
    expect_burst_replayed(ann, path)
    scenarios.wait(1m)
    expect replay_runs_since(since) == 1
  })
}

test "whatever is asked for and deleted, each replay that's left runs once" (steps: List<Step>)
    with scenarios {
  with_server(() => {
    ann = sign_up("ann")
    trace_path = add_trace(ann, start_team(ann), burst)
    start(["STET_PAUSE_JOBS=1"])
    since = scenarios.checkpoint()
    var wanted = Map<Int, Text>()
    for step in steps {
      match step {
        :asks(rate) => {
          asked =
            ask_to_replay(ann, trace_path, [setting("gps", rate: Int(rate) + 1), setting("imu")])
          wanted[Int(rate)] = path_of_replay(trace_path, asked)
        }
        :deletes(rate) => {
          expect ann.delete(wanted.swap_remove(Int(rate)) else continue).status() == 204
        }
      }
    }

    start(["STET_PAUSE_JOBS="])
    for _, path in wanted { expect_burst_replayed(ann, path) }
    expect becomes_true(1m, () => scenarios.stored_rows("kit_jobs").is_empty())
    expect replay_runs_since(since) == wanted.size
  })
}

test "whatever is asked for and deleted, each sizing that's left runs once" (steps: List<Step>)
    with scenarios {
  with_server(() => {
    ann = sign_up("ann")
    trace_path = add_trace(ann, start_team(ann), flight)
    start(["STET_PAUSE_JOBS=1"])
    since = scenarios.checkpoint()
    goals = [1, 2].map(rate => [goal("gps", rate: rate, queue: 0, delay: 0), imu_goal])
    var wanted = Map<Int, Text>()
    for step in steps {
      match step {
        :asks(rate) => {
          wanted[Int(rate)] =
            path_of_sizing(trace_path, ask_to_size(ann, trace_path, goals[Int(rate)]))
        }
        :deletes(rate) => {
          expect ann.delete(wanted.swap_remove(Int(rate)) else continue).status() == 204
        }
      }
    }

    start(["STET_PAUSE_JOBS="])
    for at, path in wanted {
      expect settled(ann, path).int_at("result.total_bytes_per_second") == 3001 + at
    }

    scenarios.power_loss()
    start([])
    for at, _ in wanted {
      expect ask_to_size(ann, trace_path, goals[at]).status() == 200
    }

    expect becomes_true(1m, () => scenarios.stored_rows("kit_jobs").is_empty())
    expect sizing_runs_since(since) == wanted.size
  })
}

// With `only: []` there are no faults, and just the order of the server's tasks changes.
test "colleagues who ask at the same time share one trace and one replay" with scenarios {
  with_server(() => {
    people = [sign_up("ann"), sign_up("bo")]
    team = start_team(people[0])
    bring_in(people[0], team, people[1])
    since = scenarios.checkpoint()
    paths = simulate(only: [], () => tasks.map(people, client => {
      trace_path = add_trace(client, team, burst)
      add_replay(client, trace_path)
    }))

    expect paths[0] == paths[1] and replay_runs_since(since) == 1
    expect scenarios.stored_rows("traces").size == 1 and scenarios.stored_rows("replays").size == 1
    expect_burst_replayed(people[0], paths[0])
  })
}

test "colleagues who ask at the same time share one sizing" with scenarios {
  with_server(() => {
    people = [sign_up("ann"), sign_up("bo")]
    team = start_team(people[0])
    bring_in(people[0], team, people[1])
    trace_path = add_trace(people[0], team, flight)
    since = scenarios.checkpoint()
    done = simulate(only: [], () => tasks.map(people, client => sized(client, trace_path)))

    expect done[0].body == done[1].body and done[0].json_at("result") == flight_result
    expect sizing_runs_since(since) == 1 and scenarios.stored_rows("sizings").size == 1
  })
}

test "a replay that's deleted as it runs, and asked for again, is finished whole" with scenarios {
  with_server(() => {
    ann = sign_up("ann")
    team = start_team(ann)
    trace_path = add_trace(ann, team, burst)
    deletes_trace = each(false, true)
    replay_path = simulate(only: [], () => {
      path = path_of_replay(trace_path, ask_to_replay(ann, trace_path))
      expect ann.delete(if deletes_trace { trace_path } else { path }).status() == 204
      expect ask_to_replay(ann, add_trace(ann, team, burst)).status() == 202
      path
    })

    expect_burst_replayed(ann, replay_path)
  })
}

test "a sizing that's deleted as it runs, and asked for again, is finished whole" with scenarios {
  with_server(() => {
    ann = sign_up("ann")
    team = start_team(ann)
    trace_path = add_trace(ann, team, flight)
    deletes_trace = each(false, true)
    path = simulate(only: [], () => {
      first = path_of_sizing(trace_path, ask_to_size(ann, trace_path))
      expect ann.delete(if deletes_trace { trace_path } else { first }).status() == 204
      expect ask_to_size(ann, add_trace(ann, team, flight)).status() == 202
      first
    })

    expect settled(ann, path).json_at("result") == flight_result
    expect becomes_true(1m, () => scenarios.stored_rows("kit_jobs").is_empty())
  })
}

// This runs many times, with a crash, a power loss, a full disk or a failed sync at each write.
test "whatever fails, an accepted trace is checked and an accepted replay is finished"
    with scenarios {
  set_time_limit(5m)
  with_server(() => {
    ann = sign_up("ann")
    team = start_team(ann)
    trace_path = add_trace(ann, team, burst)
    (uploaded, asked) = simulate(() => {
      replies =
        tasks.all(() => upload(ann, team, longer_burst), () => ask_to_replay(ann, trace_path))
      scenarios.wait(1s)
      replies
    })

    if uploaded.end is :status(201) {
      checked = settled(ann, path_of_trace(team, uploaded))
      expect checked.int_at("channels.1.offered.bytes") == 262
    }

    // A client that wasn't told that its replay was accepted asks again.
    accepted = if asked.end is :status(202) { asked } else { ask_to_replay(ann, trace_path) }
    expect_burst_replayed(ann, path_of_replay(trace_path, accepted))
  })
}

test "whatever fails, an accepted sizing is finished" with scenarios {
  set_time_limit(5m)
  with_server(() => {
    ann = sign_up("ann")
    trace_path = add_trace(ann, start_team(ann), flight)
    asked = simulate(() => {
      reply = ask_to_size(ann, trace_path)
      scenarios.wait(1s)
      reply
    })

    accepted = if asked.end is :status(202) { asked } else { ask_to_size(ann, trace_path) }
    expect settled(ann, path_of_sizing(trace_path, accepted)).json_at("result") == flight_result
  })
}

test "a replay and a sizing that have the same id don't wait for each other" with scenarios {
  with_server(() => {
    ann = sign_up("ann")
    trace_path = add_trace(ann, start_team(ann), header)
    start(["STET_PAUSE_JOBS=1"])
    (replay, sizing) = (ask_to_replay(ann, trace_path), ask_to_size(ann, trace_path))
    expect replay.text_at("id") == sizing.text_at("id")

    start(["STET_PAUSE_JOBS="])
    for path in [path_of_replay(trace_path, replay), path_of_sizing(trace_path, sizing)] {
      expect becomes_true(2s, () => ann.get(path).text_at("status") == "done")
    }
  })
}
