// The limits on what one team may keep.
import io
import tasks
import server/scenarios { TestClient, start }
import ./samples { burst, flight, goal, gps_goal, longer_burst, pair, setting }
import ./steps {
  add_replay, add_sizing, add_trace, ask_to_replay, ask_to_size, expect_burst_replayed, ledger_of,
  path_of_replay, replayed, sign_up, start_team, upload, with_server,
}

// All of an upload but its body, for a scene that sends that in parts.
fn upload_head(client: TestClient, team: Str, size: Int) -> Text {
  login = client.headers.map(((name, value)) => "{name}: {value}\r\n").join("")
  "POST {team}/traces?name=run HTTP/1.1\r\nhost: 127.0.0.1\r\n{login}content-length: {size}\r\n\r\n"
}

test "a team's traces and its ledgers each have a quota, and deleting makes room" with scenarios {
  with_server(settings: ["TEAM_BYTES=200"], () => {
    ann = sign_up("ann")
    team = start_team(ann)
    (trace_path, spare) = (add_trace(ann, team, burst), add_trace(ann, team, longer_burst))
    expect upload(ann, team, "{burst}9,imu,2").text_at("error") == "over_quota"
    expect scenarios.count_files_containing("9,imu,2") == 0
    expect ann.delete(spare).status() == 204 and upload(ann, team, "{burst}9,imu,2").status() == 201

    first = add_replay(ann, trace_path)
    other = [setting("gps"), setting("imu", queue: 1)]
    second = add_replay(ann, trace_path, other)
    expect ann.get(second).text_at("status") == "over_quota"
    expect ann.delete(first).status() == 204
    expect replayed(ann, trace_path, other).text_at("status") == "done"
  })
}

test "a replay whose ledger doesn't fit says so, and can be asked for again" with scenarios {
  with_server(settings: ["TEAM_BYTES={burst.size}"], () => {
    ann = sign_up("ann")
    trace_path = add_trace(ann, start_team(ann), burst)
    replay_path = add_replay(ann, trace_path)
    expect ann.get(replay_path).text_at("status") == "over_quota"
    expect ann.get("{replay_path}/ledger").status() == 409

    start(["TEAM_BYTES=1000"])
    expect add_replay(ann, trace_path) == replay_path
    expect ledger_of(ann, replay_path).lines().size == 7
  })
}

// The quota has room for one ledger, and not for two.
test "whatever interrupts it, a replay whose ledger fits isn't over the quota" with scenarios {
  set_time_limit(5m)
  with_server(settings: ["TEAM_BYTES=200"], () => {
    ann = sign_up("ann")
    trace_path = add_trace(ann, start_team(ann), burst)
    asked = simulate(() => {
      reply = ask_to_replay(ann, trace_path)
      scenarios.wait(1s)
      reply
    })

    accepted = if asked.end is :status(202) { asked } else { ask_to_replay(ann, trace_path) }
    expect_burst_replayed(ann, path_of_replay(trace_path, accepted))
  })
}

test "a team keeps 1,000 sizings, which take no other quota, and go with their trace"
    with scenarios {
  set_time_limit(5m)
  with_server(settings: ["TEAM_BYTES={flight.size + burst.size}"], () => {
    ann = sign_up("ann")
    team = start_team(ann)
    (doomed, kept) = (add_trace(ann, team, flight), add_trace(ann, team, burst))
    other = add_sizing(ann, kept)
    start(["STET_PAUSE_JOBS=1"])
    for delay in 1..1000 {
      goals = [gps_goal, goal("imu", rate: 1, queue: 0, delay: delay)]
      expect ask_to_size(ann, doomed, goals).status() == 202
    }

    expect ask_to_size(ann, doomed).status() == 409 and ask_to_size(ann, kept).status() == 200
    for rate in 1..=150 {
      expect ask_to_replay(ann, doomed, [setting("gps"), setting("imu", rate: rate)]).status()
        == 202
    }

    expect ann.delete(doomed).status() == 204 and ann.get(other).status() == 200
    expect scenarios.stored_rows("sizings").size == 1
      and scenarios.stored_rows("replays").is_empty()
    expect ask_to_size(ann, kept, [gps_goal, goal("imu", rate: 1, queue: 0, delay: 0)]).status()
      == 202
  })
}

test "a team has at most 16 uploads under way, and those of one file make one trace"
    with scenarios {
  with_server(() => {
    (ann, bo) = (sign_up("ann"), sign_up("bo"))
    team = start_team(ann)
    connections = List.filled_by(16, number => "upload {number}")
    for connection in connections {
      replies = scenarios.write(connection, upload_head(ann, team, pair.size) + pair[..30], 100ms)
      expect replies.all(reply => reply.end is :gave_up)
    }

    expect upload(ann, team, pair).status() == 429
    expect upload(bo, start_team(bo), pair).status() == 201

    statuses =
      tasks.map(connections, connection => scenarios.write(connection, pair[30..], 5s)[0].status())
    expect statuses.sorted() == List.filled(15, 200) + [201]
    expect ann.get("{team}/traces").int_at("traces.size") == 1
    expect io.list_names("data/traces").size == 2
  })
}
