// These tests run the real server on a simulated network, disk and clock.
import io
import sim
import tasks
import server/access_test { Customer }
import server/request_search
import server/scenarios { TestClient, becomes_true, kill, start }
import ./scenes/samples {
  burst, framed, goal, gps_goal, imu_goal, pair, pair_goal, pair_ledger, pair_setting, setting,
}
import ./scenes/steps {
  add_replay, add_sizing, add_trace, ask_to_replay, ask_to_size, bring_in, ledger_of, log_in,
  path_of_replay, path_of_trace, settled, sign_up, sized, start_team, upload, with_server,
}

test "whatever fails, a trace has its file, a deleted one doesn't, and a start logs any other"
    with scenarios {
  set_time_limit(5m)
  with_server(() => {
    ann = sign_up("ann")
    team = start_team(ann)
    (older, newer) = ("{burst}1,marker,1", "{burst}2,marker,1")
    older_path = add_trace(ann, team, older)
    simulate(() => {
      _ = tasks.all(() => upload(ann, team, newer), () => ann.delete(older_path))
      scenarios.wait(1s)
    })

    expect becomes_true(1m, () => scenarios.stored_rows("kit_jobs").is_empty())
    since = scenarios.checkpoint()
    start([])
    listed = ann.get("{team}/traces")
    texts = List.filled_by(listed.int_at("traces.size"), index => {
      ann.get("{team}/traces/{listed.text_at("traces.{index}.id")}/file").body
    })

    expect texts.all(text => text == older or text == newer)
    expect scenarios.count_files_containing(older) == texts.count(text => text == older)

    // A start can't tell a whole upload whose row was lost from a trace of another store's.
    kept = if since.was_logged("kept 1 file ") { 1 } else { 0 }
    expect scenarios.count_files_containing(newer) == texts.count(text => text == newer) + kept
  })
}

fn store_paths() -> List<Text> {
  io.list_names("data").filter(name => name.starts_with("state.")).map(name => "data/{name}")
}

// Stops the server, and returns the path and the contents of each of its store's files.
fn copy_store() -> Map<Text, List<u8>> {
  scenarios.send_sigterm()
  Map.of(store_paths(), path => (path, scenarios.read_file_bytes(path) else panic("it's listed")))
}

// Starts the server, which has to be stopped, with these files in place of its store's.
fn start_on(store: Map<Text, List<u8>>) {
  for path in store_paths() { scenarios.remove_file(path) }
  for path, contents in store { scenarios.write_file(path, contents) }
  start([])
}

test "a trace outlasts a start with no store, or with an older one" with scenarios {
  with_server(() => {
    ann = sign_up("ann")
    team = start_team(ann)
    older = copy_store()
    start([])
    trace_path = add_trace(ann, team, pair)
    right = copy_store()

    since = scenarios.checkpoint()
    start_on(each(Map(), older))
    scenarios.wait(1m)
    scenarios.send_sigterm()

    start_on(right)
    expect ann.get("{trace_path}/file").body == pair
    expect ledger_of(ann, add_replay(ann, trace_path, [pair_setting])) == pair_ledger
    expect since.log_lines().count(line => line.contains("kept 1 file ")) == 1
  })
}

// Kills the server when it has stored some of an upload.
fn kill_during_upload(client: TestClient, team: Str) {
  before = io.list_names("data/traces")
  _ = tasks.all(
    () => upload(client.with_slow_body(20s), team, burst),
    () => {
      expect becomes_true(10s, () => io.list_names("data/traces").any(name => not before.has(name)))
      kill()
    },
  )
}

test "a start leaves my own files alone, and removes an upload that was cut short" with scenarios {
  mine = ["data/traces/hot-fire-1.csv", "data/traces/notes.txt", "data/traces/old/run.csv"]
  scenarios.run(main, autostart: false, () => {
    for path in mine { scenarios.write_file(path, path) }
    start([])
    ann = sign_up("ann")
    team = start_team(ann)
    expect ann.delete(add_trace(ann, team, pair)).status() == 204
    kill_during_upload(ann, team)

    start([])
    scenarios.wait(3s)
    expect io.list_names("data/traces") == ["hot-fire-1.csv", "notes.txt", "old"]
    for path in mine { expect scenarios.read_file(path) == path }
  })
}

test "a deleted trace's file is removed, even if the server is killed first" with scenarios {
  with_server(() => {
    ann = sign_up("ann")
    trace_path = add_trace(ann, start_team(ann), pair)
    start(["STET_PAUSE_JOBS=1"])
    expect ann.delete(trace_path).status() == 204
    kill()
    expect io.list_names("data/traces").size == 1

    start(["STET_PAUSE_JOBS="])
    expect becomes_true(3s, () => io.list_names("data/traces").is_empty())
  })
}

const some_uuid = "6d5c52f1-949e-4e15-a43a-6d8370d3b83a"

// Most are as like the server's own names as they can be.
const own_names: List<Text> = [
  "run.csv",
  ".hidden",
  some_uuid,
  "{some_uuid}.bak",
  ".{some_uuid}.swp",
  ".notes.txt.8d9e683a2ea9fb82.saving~",
  ".{some_uuid}.csv.8d9e683a2ea9fb82.saving~",
  ".{some_uuid}.8d9e683a2ea9fb82.saving~.bak",
  ".{some_uuid}.8d9e683a2ea9fb82.saving~/run.csv",
  "old/.{some_uuid}.8d9e683a2ea9fb82.saving~",
]

type Run = Int where 1 <= it <= 3
type OwnName = Int where 0 <= it < own_names.size

type Event =
  | uploads(Run)
  | deletes(Run)
  | cuts_upload_short
  | adds_file(OwnName)
  | backs_up
  | starts_on_backup
  | starts_on_nothing

test "whatever stores it starts on, DATA/traces has my traces and my own files, and no others" (
  events: List<Event>,
) with scenarios {
  set_time_limit(5m)
  with_server(() => {
    ann = sign_up("ann")
    team = start_team(ann)
    var paths = Map<Int, Text>(), own = Set<Text>(), backup = Map<Text, List<u8>>()
    for event in events {
      match event {
        :uploads(run) => paths[run] = add_trace(ann, team, "{pair}0,run,{run}")
        :deletes(run) => expect ann.delete(paths.swap_remove(run) else continue).status() == 204
        :cuts_upload_short => {
          kill_during_upload(ann, team)
          start([])
        }
        :adds_file(at) => {
          scenarios.write_file("data/traces/{own_names[at]}", "mine")
          own.add(own_names[at])
        }
        :backs_up => {
          backup = copy_store()
          start([])
        }
        :starts_on_backup | :starts_on_nothing => {
          right = copy_store()
          start_on(if event is :starts_on_backup { backup } else { Map() })
          scenarios.wait(3s)
          scenarios.send_sigterm()
          start_on(right)
        }
      }
    }

    start([])
    scenarios.wait(3s)
    for run, path in paths { expect ann.get("{path}/file").body == "{pair}0,run,{run}" }
    for name in own { expect scenarios.read_file("data/traces/{name}") == "mine" }
    expect io.list_names("data/traces").size == paths.size + own.size
  })
}

// The path of the only trace's file.
fn stored_path() -> Text {
  [name] = io.list_names("data/traces") else panic("there's one file")
  "data/traces/{name}"
}

// Removes the file if `contents` is none.
fn overwrite(path: Str, contents: Text?) {
  if contents is some(text) {
    scenarios.write_file(path, text)
  } else {
    scenarios.remove_file(path)
  }
}

test "work on a damaged trace says so, and uploading it again mends it" with scenarios {
  with_server(() => {
    ann = sign_up("ann")
    team = start_team(ann)
    id = ann.post("{team}/traces?name=hot-fire-1", pair, :text).text_at("id")
    trace_path = "{team}/traces/{id}"
    _ = settled(ann, trace_path)
    first_setting = setting("imu", 1000, 100, 1)
    first = add_replay(ann, trace_path, [first_setting])
    first_ledger = pair_ledger.replace("dropped_queue_full,", "delayed,90000")

    (changed, shortened) = (pair.replace("10000", "90000"), pair.replace("10000,imu,100\n", ""))
    overwrite(stored_path(), each(some(changed), some(shortened), none))
    replay_path = add_replay(ann, trace_path, [pair_setting])
    sizing_path = add_sizing(ann, trace_path, [pair_goal])
    for _ in 0..2 {
      for reply in [ann.get(replay_path), ann.get(sizing_path)] {
        expect reply.text_at("status") == "trace_damaged"
        expect not reply.body.contains("report") and not reply.body.contains("result")
      }

      expect ann.get("{replay_path}/ledger").status() == 409
      expect ann.get("{trace_path}/sizings").text_at("sizings.0.status") == "trace_damaged"
      expect ann.get(first).text_at("status") == "done" and ledger_of(ann, first) == first_ledger
      start([])
    }

    rows = scenarios.stored_rows("traces")
    again = ann.post("{team}/traces?name=copy", pair, :text)
    expect again.status() == 200 and again.text_at("id") == id
    expect scenarios.stored_rows("traces") != rows  // A running job learns of the mend by this.
    expect again.text_at("name") == "hot-fire-1" and ann.get("{trace_path}/file").body == pair
    expect scenarios.read_file(stored_path()) == pair

    expect ask_to_replay(ann, trace_path, [pair_setting]).status() == 202
    expect ask_to_size(ann, trace_path, [pair_goal]).status() == 202
    expect settled(ann, replay_path).text_at("status") == "done"
    expect ledger_of(ann, replay_path) == pair_ledger
    expect settled(ann, sizing_path).int_at("result.settings.imu.bytes_per_second") == 10_000
    expect ask_to_replay(ann, trace_path, [first_setting]).status() == 200
  })
}

type Offset = Int where 0 <= it < pair.size
type Damage = changed(Offset, to: Char) | cut_at(Offset) | extended(Text) | removed

fn Damage.done_to_pair(self) -> Text? {
  match self {
    :changed(at, to) => "{pair[..at]}{to}{pair[at + 1..]}"
    :cut_at(at) => pair[..at]
    :extended(more) => pair + more
    :removed => none
  }
}

// Replays and sizes `pair`, and returns how each ended. One that's done has to be right.
fn work_on_pair(client: TestClient, trace_path: Str) -> List<Text> {
  replay_path = path_of_replay(trace_path, ask_to_replay(client, trace_path, [pair_setting]))
  found = sized(client, trace_path, [pair_goal])
  statuses = [settled(client, replay_path), found].map(reply => reply.text_at("status"))
  if statuses[0] == "done" { expect ledger_of(client, replay_path) == pair_ledger }
  if statuses[1] == "done" {
    expect found.int_at("result.total_bytes_per_second") == 10_000
  }

  statuses
}

test "however a trace is damaged, nothing is worked out from it until it's mended" (
  damage: Damage,
  is_checked_first: Bool,
) with scenarios {
  if damage.done_to_pair() == pair { return }

  with_server(settings: ["STET_PAUSE_JOBS={if is_checked_first { "" } else { "1" }}"], () => {
    ann = sign_up("ann")
    team = start_team(ann)
    trace_path = path_of_trace(team, upload(ann, team, pair))
    scenarios.wait(1s)
    overwrite(stored_path(), damage.done_to_pair())
    if is_checked_first {
      expect work_on_pair(ann, trace_path) == ["trace_damaged", "trace_damaged"]
    } else {
      start(["STET_PAUSE_JOBS="])
      scenarios.wait(20s)
      expect ann.get(trace_path).text_at("status") == "checking"
    }

    expect upload(ann, team, pair).status() == 200
    expect becomes_true(1s, () => ann.get(trace_path).text_at("status") == "ready")
    expect work_on_pair(ann, trace_path) == ["done", "done"]
  })
}

test "whenever a trace is damaged, no answer is wrong" with scenarios {
  with_server(() => {
    ann = sign_up("ann")
    trace_path = add_trace(ann, start_team(ann), pair)
    (statuses, _) = simulate(
      only: [],
      () => tasks.all(
        () => work_on_pair(ann, trace_path),
        () => {
          scenarios.wait(Duration.from_ms(Sim.below(40)))
          overwrite(stored_path(), pair.replace("10000", "90000"))
        },
      ),
    )

    expect statuses.all(status => status is "done" | "trace_damaged")
  })
}

test "work that's asked for after a mend isn't ended by the damage from before it" with scenarios {
  set_time_limit(5m)
  with_server(() => {
    ann = sign_up("ann")
    team = start_team(ann)
    trace_path = add_trace(ann, team, pair)
    overwrite(stored_path(), pair.replace("10000", "90000"))
    deletes_trace = each(false, true)
    sim.set_max_delay(500ms)
    statuses = simulate(only: [:slow], () => {
      _ = tasks.all(
        () => ask_to_replay(ann, trace_path, [pair_setting]),
        () => ask_to_size(ann, trace_path, [pair_goal]),
        () => {
          if deletes_trace { expect ann.delete(trace_path).status() == 204 }
          add_trace(ann, team, pair)
        },
      )
      work_on_pair(ann, trace_path)
    })

    expect statuses == ["done", "done"]
  })
}

test "a trace that's deleted as it's mended has a file only if it's still there" with scenarios {
  with_server(() => {
    ann = sign_up("ann")
    team = start_team(ann)
    trace_path = add_trace(ann, team, pair)
    sim.set_max_delay(500ms)
    simulate(only: [:slow], () => {
      _ = tasks.all(
        () => upload(ann, team, pair),
        () => {
          scenarios.wait(Duration.from_ms(Sim.below(10)))
          ann.delete(trace_path)
        },
      )
      scenarios.wait(1s)
    })

    expect io.list_names("data/traces").size == ann.get("{team}/traces").int_at("traces.size")
  })
}

test "whatever fails, an upload that gets 200 has mended the trace, and none harms it"
    with scenarios {
  set_time_limit(5m)
  with_server(() => {
    ann = sign_up("ann")
    team = start_team(ann)
    trace_path = add_trace(ann, team, pair)
    is_damaged = each(false, true)
    if is_damaged { overwrite(stored_path(), none) }
    again = simulate(() => upload(ann, team, pair))

    scenarios.power_loss()
    start([])
    if again.end is :status(200) or not is_damaged {
      expect ann.get("{trace_path}/file").body == pair
    }
  })
}

// Creates one customer, which is a team. The tests that use this find each route by themselves.
fn set_up_customer(name: Str) -> Customer {
  (owner, spare, colleague) = (sign_up(name), log_in(name), sign_up("{name}2"))
  team = start_team(owner)
  bring_in(owner, team, colleague)
  trace_path = add_trace(owner, team, "{burst}8,{name},1\n")
  _ = add_replay(owner, trace_path, [framed(setting("gps"), "8"), setting("imu"), setting(name)])
  for imu in [imu_goal, goal("imu", rate: 1000, queue: 2, delay: 0)] {
    _ = add_sizing(owner, trace_path, [
      framed(imu, "8"),
      gps_goal,
      goal(name, rate: 1, queue: 0, delay: 0),
    ])
  }

  Customer {
    people: [owner],
    leavers: [
      (spare, spare.new_request("POST", "/logout", "")),
      (colleague, owner.new_request("DELETE", "{team}/members/{name}2", "")),
    ],
  }
}

test "each route keeps teams apart" with scenarios {
  set_time_limit(5m)

  // A team may invite anyone by name, or withdraw that, and neither changes anything of theirs.
  access_test.run(with_server, set_up_customer, [
    :shared_input("PUT /teams/:team_id/invitations/:name", "name"),
    :shared_input("DELETE /teams/:team_id/members/:name", "name"),
  ])
}

// This sends thousands of generated requests, and fails if one breaks a rule in state.stet, causes
// a panic or gets a 500.
test "no sequence of requests breaks a rule" (seed: request_search.Seed) with scenarios {
  request_search.run(with_server, seed, set_up_customer)
}
