// Traces whose files are damaged, and mending them.
import io
import sim
import tasks
import server/scenarios { TestClient, becomes_true, start }
import ./samples { pair, pair_goal, pair_ledger, pair_setting, setting }
import ./steps {
  Kind, add_replay, add_sizing, add_trace, ask_to_replay, ask_to_size, ledger_of, path_of_replay,
  path_of_trace, settled, sign_up, sized, start_team, upload, with_server,
}

const changed_pair = pair.replace("10000", "90000")

// The path of the only trace's file.
fn stored_path() -> Text {
  [name] = io.list_names("data/traces") else panic("there's one file")
  "data/traces/{name}"
}

// Removes the file if `contents` is none.
fn overwrite(path: Str, contents: Text?) {
  if contents is some(text) {
    scenarios.write_file(path, text)
  } else {
    scenarios.remove_file(path)
  }
}

type Offset = Int where 0 <= it < pair.size
type Damage = changed(Offset, to: Char) | cut_at(Offset) | extended(Text) | removed

fn Damage.done_to_pair(self) -> Text? {
  match self {
    :changed(at, to) => "{pair[..at]}{to}{pair[at + 1..]}"
    :cut_at(at) => pair[..at]
    :extended(more) => pair + more
    :removed => none
  }
}

// Replays and sizes `pair`, and returns how each ended. One that's done has to be right.
fn work_on_pair(client: TestClient, trace_path: Str) -> List<Text> {
  replay_path = path_of_replay(trace_path, ask_to_replay(client, trace_path, [pair_setting]))
  found = sized(client, trace_path, [pair_goal])
  statuses = [settled(client, replay_path), found].map(reply => reply.text_at("status"))
  if statuses[0] == "done" { expect ledger_of(client, replay_path) == pair_ledger }
  if statuses[1] == "done" {
    expect found.int_at("result.total_bytes_per_second") == 10_000
  }

  statuses
}

test "work on a damaged trace says so, and uploading it again mends it" with scenarios {
  with_server(() => {
    ann = sign_up("ann")
    team = start_team(ann)
    id = ann.post("{team}/traces?name=hot-fire-1", pair, :text).text_at("id")
    trace_path = "{team}/traces/{id}"
    _ = settled(ann, trace_path)
    first_setting = setting("imu", 1000, 100, 1)
    first = add_replay(ann, trace_path, [first_setting])
    first_ledger = pair_ledger.replace("dropped_queue_full,", "delayed,90000")

    shortened = pair.replace("10000,imu,100\n", "")
    overwrite(stored_path(), each(some(changed_pair), some(shortened), none))
    replay_path = add_replay(ann, trace_path, [pair_setting])
    sizing_path = add_sizing(ann, trace_path, [pair_goal])
    for _ in 0..2 {
      for reply in [ann.get(replay_path), ann.get(sizing_path)] {
        expect reply.text_at("status") == "trace_damaged"
        expect not reply.body.contains("report") and not reply.body.contains("result")
      }

      expect ann.get("{replay_path}/ledger").status() == 409
      expect ann.get("{trace_path}/sizings").text_at("sizings.0.status") == "trace_damaged"
      expect ann.get(first).text_at("status") == "done" and ledger_of(ann, first) == first_ledger
      start([])
    }

    rows = scenarios.stored_rows("traces")
    again = ann.post("{team}/traces?name=copy", pair, :text)
    expect again.status() == 200 and again.text_at("id") == id
    expect scenarios.stored_rows("traces") != rows  // A running job learns of the mend by this.
    expect again.text_at("name") == "hot-fire-1" and ann.get("{trace_path}/file").body == pair
    expect scenarios.read_file(stored_path()) == pair

    expect ask_to_replay(ann, trace_path, [pair_setting]).status() == 202
    expect ask_to_size(ann, trace_path, [pair_goal]).status() == 202
    expect settled(ann, replay_path).text_at("status") == "done"
    expect ledger_of(ann, replay_path) == pair_ledger
    expect settled(ann, sizing_path).int_at("result.settings.imu.bytes_per_second") == 10_000
    expect ask_to_replay(ann, trace_path, [first_setting]).status() == 200
  })
}

test "however a trace is damaged, nothing is worked out from it until it's mended" (
  damage: Damage,
  is_checked_first: Bool,
) with scenarios {
  if damage.done_to_pair() == pair { return }

  with_server(settings: ["STET_PAUSE_JOBS={if is_checked_first { "" } else { "1" }}"], () => {
    ann = sign_up("ann")
    team = start_team(ann)
    trace_path = path_of_trace(team, upload(ann, team, pair))
    scenarios.wait(1s)
    overwrite(stored_path(), damage.done_to_pair())
    if is_checked_first {
      expect work_on_pair(ann, trace_path) == ["trace_damaged", "trace_damaged"]
    } else {
      start(["STET_PAUSE_JOBS="])
      scenarios.wait(20s)
      expect ann.get(trace_path).text_at("status") == "checking"
    }

    expect upload(ann, team, pair).status() == 200
    expect becomes_true(1s, () => ann.get(trace_path).text_at("status") == "ready")
    expect work_on_pair(ann, trace_path) == ["done", "done"]
  })
}

test "whenever a trace is damaged, no answer is wrong" with scenarios {
  with_server(() => {
    ann = sign_up("ann")
    trace_path = add_trace(ann, start_team(ann), pair)
    (statuses, _) = simulate(
      only: [],
      () => tasks.all(
        () => work_on_pair(ann, trace_path),
        () => {
          scenarios.wait(Duration.from_ms(Sim.below(40)))
          overwrite(stored_path(), changed_pair)
        },
      ),
    )

    expect statuses.all(status => status is "done" | "trace_damaged")
  })
}

test "work that's asked for after a mend isn't ended by the damage from before it" with scenarios {
  set_time_limit(5m)
  with_server(() => {
    ann = sign_up("ann")
    team = start_team(ann)
    trace_path = add_trace(ann, team, pair)
    overwrite(stored_path(), changed_pair)
    deletes_trace = each(false, true)
    sim.set_max_delay(500ms)
    statuses = simulate(only: [:slow], () => {
      _ = tasks.all(
        () => ask_to_replay(ann, trace_path, [pair_setting]),
        () => ask_to_size(ann, trace_path, [pair_goal]),
        () => {
          if deletes_trace { expect ann.delete(trace_path).status() == 204 }
          add_trace(ann, team, pair)
        },
      )
      work_on_pair(ann, trace_path)
    })

    expect statuses == ["done", "done"]
  })
}

test "a trace that's deleted as it's mended has a file only if it's still there" with scenarios {
  with_server(() => {
    ann = sign_up("ann")
    team = start_team(ann)
    trace_path = add_trace(ann, team, pair)
    sim.set_max_delay(500ms)
    simulate(only: [:slow], () => {
      _ = tasks.all(
        () => upload(ann, team, pair),
        () => {
          scenarios.wait(Duration.from_ms(Sim.below(10)))
          ann.delete(trace_path)
        },
      )
      scenarios.wait(1s)
    })

    expect io.list_names("data/traces").size == ann.get("{team}/traces").int_at("traces.size")
  })
}

test "whatever fails, an upload that gets 200 has mended the trace, and none harms it"
    with scenarios {
  set_time_limit(5m)
  with_server(() => {
    ann = sign_up("ann")
    team = start_team(ann)
    trace_path = add_trace(ann, team, pair)
    is_damaged = each(false, true)
    if is_damaged { overwrite(stored_path(), none) }
    again = simulate(() => upload(ann, team, pair))

    scenarios.power_loss()
    start([])
    if again.end is :status(200) or not is_damaged {
      expect ann.get("{trace_path}/file").body == pair
    }
  })
}

test "a download isn't checked, and a mend needs no room in the quota" with scenarios {
  with_server(settings: ["TEAM_BYTES=46"], () => {
    ann = sign_up("ann")
    team = start_team(ann)
    trace_path = add_trace(ann, team, pair)
    overwrite(stored_path(), changed_pair)
    damaged = ann.get("{trace_path}/file")
    expect damaged.status() == 200 and damaged.body == changed_pair

    overwrite(stored_path(), none)
    expect ann.get("{trace_path}/file").status() == 500
    expect ann.get(trace_path).text_at("status") == "ready"

    expect upload(ann, team, changed_pair).status() == 403
    expect upload(ann, team, pair).status() == 200
    expect ann.get("{trace_path}/file").body == pair
  })
}

test "work that damage ended stays listed so after a mend, until it's asked for again"
    with scenarios {
  with_server(() => {
    ann = sign_up("ann")
    team = start_team(ann)
    trace_path = add_trace(ann, team, pair)
    overwrite(stored_path(), none)
    kind = each(Kind.all)
    list_path = "{trace_path}/{kind.name}"
    ids = [0, 1].map(queue => kind.run_on_pair(ann, trace_path, queue).text_at("id"))
    damaged = ann.get(list_path)
    expect kind.column(damaged, "id") == ids.reversed()
    expect kind.column(damaged, "status") == ["trace_damaged", "trace_damaged"]

    expect upload(ann, team, pair).status() == 200
    expect ann.get(list_path).body == damaged.body

    _ = kind.run_on_pair(ann, trace_path, 0)
    mended = ann.get(list_path)
    expect kind.column(mended, "id") == ids
    expect kind.column(mended, "status") == ["done", "trace_damaged"]
    expect ann.delete("{list_path}/{ids[1]}").status() == 204
  })
}
