// These tests run the real server on a simulated network, disk and clock.
import io
import sim
import tasks
import server/access_test { Customer }
import server/request_search
import server/scenarios { Reply, TestClient, becomes_true, kill, start }
import ./scenes/samples {
  burst, flight, framed, goal, gps_goal, imu_goal, longer_burst, pair, pair_goal, pair_ledger,
  pair_setting, setting,
}
import ./scenes/steps {
  add_replay, add_sizing, add_trace, ask_to_replay, ask_to_size, bring_in, expect_burst_replayed,
  ledger_of, log_in, path_of_replay, path_of_sizing, path_of_trace, replayed, settled, sign_up,
  sized, start_team, upload, with_server,
}

test "a replay whose ledger doesn't fit says so, and can be asked for again" with scenarios {
  with_server(settings: ["TEAM_BYTES={burst.size}"], () => {
    ann = sign_up("ann")
    trace_path = add_trace(ann, start_team(ann), burst)
    replay_path = add_replay(ann, trace_path)
    expect ann.get(replay_path).text_at("status") == "over_quota"
    expect ann.get("{replay_path}/ledger").status() == 409

    start(["TEAM_BYTES=1000"])
    expect add_replay(ann, trace_path) == replay_path
    expect ledger_of(ann, replay_path).lines().size == 7
  })
}

test "a team keeps 1,000 sizings, which take no other quota, and go with their trace"
    with scenarios {
  set_time_limit(5m)
  with_server(settings: ["TEAM_BYTES={flight.size + burst.size}"], () => {
    ann = sign_up("ann")
    team = start_team(ann)
    (doomed, kept) = (add_trace(ann, team, flight), add_trace(ann, team, burst))
    other = add_sizing(ann, kept)
    start(["STET_PAUSE_JOBS=1"])
    for delay in 1..1000 {
      goals = [gps_goal, goal("imu", rate: 1, queue: 0, delay: delay)]
      expect ask_to_size(ann, doomed, goals).status() == 202
    }

    expect ask_to_size(ann, doomed).status() == 409 and ask_to_size(ann, kept).status() == 200
    for rate in 1..=150 {
      expect ask_to_replay(ann, doomed, [setting("gps"), setting("imu", rate: rate)]).status()
        == 202
    }

    expect ann.delete(doomed).status() == 204 and ann.get(other).status() == 200
    expect scenarios.stored_rows("sizings").size == 1
      and scenarios.stored_rows("replays").is_empty()
    expect ask_to_size(ann, kept, [gps_goal, goal("imu", rate: 1, queue: 0, delay: 0)]).status()
      == 202
  })
}

test "nobody outside a team can tell what it has uploaded or replayed" with scenarios {
  with_server(() => {
    (ann, bo) = (sign_up("ann"), sign_up("bo"))
    team = start_team(ann)
    trace_path = add_trace(ann, team, burst)
    replay_path = add_replay(ann, trace_path)

    unknown = bo.get("/teams/none/traces")
    expect unknown.status() == 404
    for reply in [
      bo.get("{team}/members"),
      bo.get("{team}/traces"),
      upload(bo, team, burst),
      bo.get(trace_path),
      bo.get("{trace_path}/file"),
      bo.delete(trace_path),
      ask_to_replay(bo, trace_path),
      bo.get("{trace_path}/replays"),
      bo.get(replay_path),
      bo.get("{replay_path}/ledger"),
      bo.delete(replay_path),
    ] {
      expect reply.status() == 404 and reply.body == unknown.body
    }

    // Reusing Ann's report would tell Bo that she has the same trace.
    own_team = start_team(bo)
    expect upload(bo, own_team, burst).text_at("status") == "checking"
    expect ask_to_replay(bo, add_trace(bo, own_team, burst)).text_at("status") == "pending"
  })
}

data Ids { team: Text, trace_id: Text, replay_id: Text, sizing_id: Text }

// Gives the team the usual trace, replay and sizing, if it lacks them.
fn fill_team(client: TestClient, team: Str) -> Ids {
  trace_path = add_trace(client, team, burst)
  replay_path = add_replay(client, trace_path)
  sizing_id = sized(client, trace_path).text_at("id")
  Ids { team, trace_id: last_id(trace_path), replay_id: last_id(replay_path), sizing_id }
}

fn last_id(path: Str) -> Text { path.cut_last('/').1 else "" }

// All of a reply but the times in it.
fn as_seen(reply: Reply) -> Text {
  headers = reply.header_text.lines().filter(line => not line.lower_ascii().starts_with("date:"))
  body = reply.body.split('"').map(word => if word.starts_with("2027-") { "TIME" } else { word })
  "{reply.status()} {headers.join(" ")} {body.join(`"`)}"
}

// Calls every route with each mix of the hidden ids and the outsider's own, apart from the writes
// that name only their own. Then the outsider uploads, replays, sizes and deletes the same file as
// Ann has.
fn probe(outsider: TestClient, own: Ids, hidden: Ids) -> List<Text> {
  var seen = List<Text>()
  for (method, pattern) in scenarios.served_routes() {
    var paths = Set<Text>()
    for mix in 0..8 {
      if method != "GET" and mix == 0 { continue }
      path = pattern
        .replace("/teams/:team_id", (if mix % 2 == 1 { hidden } else { own }).team)
        .replace(":trace_id", (if mix / 2 % 2 == 1 { hidden } else { own }).trace_id)
        .replace(":replay_id", (if mix / 4 == 1 { hidden } else { own }).replay_id)
        .replace(":sizing_id", (if mix / 4 == 1 { hidden } else { own }).sizing_id)
        .replace(":name", "ann")
      hidden_ids = [hidden.team, hidden.trace_id, hidden.replay_id, hidden.sizing_id]
      names_hidden = hidden_ids.any(id => path.contains(id))
      if method == "GET" or names_hidden { paths.add(path) }
    }

    body = if method == "POST" and pattern.ends_with("/sizings") {
      "\{\"goals\":\{{gps_goal},{imu_goal}}}"
    } else if method == "POST" {
      "\{\"settings\":\{{setting("gps")},{setting("imu")}}}"
    } else {
      ""
    }

    for path in paths {
      seen.push("{method} {path}: {as_seen(outsider.call(method, "{path}?name=run", body))}")
    }
  }

  uploaded = upload(outsider, own.team, longer_burst)
  trace_path = path_of_trace(own.team, uploaded)
  checked = settled(outsider, trace_path)
  asked = ask_to_replay(outsider, trace_path)
  done = settled(outsider, path_of_replay(trace_path, asked))
  expect done.text_at("status") == "done"
  asked_to_size = ask_to_size(outsider, trace_path)
  found = settled(outsider, path_of_sizing(trace_path, asked_to_size))
  replies = [uploaded, checked, asked, done, asked_to_size, found, outsider.delete(trace_path)]
  seen + replies.map(as_seen)
}

// The quota has room for just two traces and two ledgers, so it would show if teams shared one.
test "an outsider's replies are the same whatever another team holds" with scenarios {
  with_server(settings: ["TEAM_BYTES=300"], () => {
    (ann, bo, cy) = (sign_up("ann"), sign_up("bo"), sign_up("cy"))
    team = start_team(ann)
    bring_in(ann, team, bo)
    expect ann.delete("{team}/members/bo").status() == 204
    (own, hidden) = (fill_team(bo, start_team(bo)), fill_team(ann, team))
    trace_path = "{team}/traces/{hidden.trace_id}"
    at_first = probe(bo, own, hidden)
    expect at_first.size > 50

    bring_in(ann, team, cy)
    second = add_trace(ann, team, longer_burst)
    expect replayed(ann, second).text_at("status") == "done"
    _ = add_sizing(ann, second)
    expect probe(bo, own, hidden) == at_first

    expect ann.delete("{trace_path}/replays/{hidden.replay_id}").status() == 204
    expect ann.delete("{trace_path}/sizings/{hidden.sizing_id}").status() == 204
    _ = add_replay(ann, second, [setting("gps"), setting("imu", queue: 1)])
    expect replayed(ann, trace_path).text_at("status") == "over_quota"
    _ = add_trace(ann, team, "nonsense")
    expect probe(bo, own, hidden) == at_first

    listed = ann.get("{team}/traces")
    for index in 0..3 {
      expect ann.delete("{team}/traces/{listed.text_at("traces.{index}.id")}").status() == 204
    }

    expect probe(bo, own, hidden) == at_first

    for name in ["cy", "ann"] { expect ann.delete("{team}/members/{name}").status() == 204 }
    expect probe(bo, own, hidden) == at_first
  })
}

test "a team's traces and its ledgers each have a quota, and deleting makes room" with scenarios {
  with_server(settings: ["TEAM_BYTES=200"], () => {
    ann = sign_up("ann")
    team = start_team(ann)
    (trace_path, spare) = (add_trace(ann, team, burst), add_trace(ann, team, longer_burst))
    expect upload(ann, team, "{burst}9,imu,2").text_at("error") == "over_quota"
    expect scenarios.count_files_containing("9,imu,2") == 0
    expect ann.delete(spare).status() == 204 and upload(ann, team, "{burst}9,imu,2").status() == 201

    first = add_replay(ann, trace_path)
    other = [setting("gps"), setting("imu", queue: 1)]
    second = add_replay(ann, trace_path, other)
    expect ann.get(second).text_at("status") == "over_quota"
    expect ann.delete(first).status() == 204
    expect replayed(ann, trace_path, other).text_at("status") == "done"
  })
}

// The quota has room for one ledger, and not for two.
test "whatever interrupts it, a replay whose ledger fits isn't over the quota" with scenarios {
  set_time_limit(5m)
  with_server(settings: ["TEAM_BYTES=200"], () => {
    ann = sign_up("ann")
    trace_path = add_trace(ann, start_team(ann), burst)
    asked = simulate(() => {
      reply = ask_to_replay(ann, trace_path)
      scenarios.wait(1s)
      reply
    })

    accepted = if asked.end is :status(202) { asked } else { ask_to_replay(ann, trace_path) }
    expect_burst_replayed(ann, path_of_replay(trace_path, accepted))
  })
}

test "whatever fails, a trace has its file, a deleted one doesn't, and a start logs any other"
    with scenarios {
  set_time_limit(5m)
  with_server(() => {
    ann = sign_up("ann")
    team = start_team(ann)
    (older, newer) = ("{burst}1,marker,1", "{burst}2,marker,1")
    older_path = add_trace(ann, team, older)
    simulate(() => {
      _ = tasks.all(() => upload(ann, team, newer), () => ann.delete(older_path))
      scenarios.wait(1s)
    })

    expect becomes_true(1m, () => scenarios.stored_rows("kit_jobs").is_empty())
    since = scenarios.checkpoint()
    start([])
    listed = ann.get("{team}/traces")
    texts = List.filled_by(listed.int_at("traces.size"), index => {
      ann.get("{team}/traces/{listed.text_at("traces.{index}.id")}/file").body
    })

    expect texts.all(text => text == older or text == newer)
    expect scenarios.count_files_containing(older) == texts.count(text => text == older)

    // A start can't tell a whole upload whose row was lost from a trace of another store's.
    kept = if since.was_logged("kept 1 file ") { 1 } else { 0 }
    expect scenarios.count_files_containing(newer) == texts.count(text => text == newer) + kept
  })
}

fn store_paths() -> List<Text> {
  io.list_names("data").filter(name => name.starts_with("state.")).map(name => "data/{name}")
}

// Stops the server, and returns the path and the contents of each of its store's files.
fn copy_store() -> Map<Text, List<u8>> {
  scenarios.send_sigterm()
  Map.of(store_paths(), path => (path, scenarios.read_file_bytes(path) else panic("it's listed")))
}

// Starts the server, which has to be stopped, with these files in place of its store's.
fn start_on(store: Map<Text, List<u8>>) {
  for path in store_paths() { scenarios.remove_file(path) }
  for path, contents in store { scenarios.write_file(path, contents) }
  start([])
}

test "a trace outlasts a start with no store, or with an older one" with scenarios {
  with_server(() => {
    ann = sign_up("ann")
    team = start_team(ann)
    older = copy_store()
    start([])
    trace_path = add_trace(ann, team, pair)
    right = copy_store()

    since = scenarios.checkpoint()
    start_on(each(Map(), older))
    scenarios.wait(1m)
    scenarios.send_sigterm()

    start_on(right)
    expect ann.get("{trace_path}/file").body == pair
    expect ledger_of(ann, add_replay(ann, trace_path, [pair_setting])) == pair_ledger
    expect since.log_lines().count(line => line.contains("kept 1 file ")) == 1
  })
}

// Kills the server when it has stored some of an upload.
fn kill_during_upload(client: TestClient, team: Str) {
  before = io.list_names("data/traces")
  _ = tasks.all(
    () => upload(client.with_slow_body(20s), team, burst),
    () => {
      expect becomes_true(10s, () => io.list_names("data/traces").any(name => not before.has(name)))
      kill()
    },
  )
}

test "a start leaves my own files alone, and removes an upload that was cut short" with scenarios {
  mine = ["data/traces/hot-fire-1.csv", "data/traces/notes.txt", "data/traces/old/run.csv"]
  scenarios.run(main, autostart: false, () => {
    for path in mine { scenarios.write_file(path, path) }
    start([])
    ann = sign_up("ann")
    team = start_team(ann)
    expect ann.delete(add_trace(ann, team, pair)).status() == 204
    kill_during_upload(ann, team)

    start([])
    scenarios.wait(3s)
    expect io.list_names("data/traces") == ["hot-fire-1.csv", "notes.txt", "old"]
    for path in mine { expect scenarios.read_file(path) == path }
  })
}

test "a deleted trace's file is removed, even if the server is killed first" with scenarios {
  with_server(() => {
    ann = sign_up("ann")
    trace_path = add_trace(ann, start_team(ann), pair)
    start(["STET_PAUSE_JOBS=1"])
    expect ann.delete(trace_path).status() == 204
    kill()
    expect io.list_names("data/traces").size == 1

    start(["STET_PAUSE_JOBS="])
    expect becomes_true(3s, () => io.list_names("data/traces").is_empty())
  })
}

const some_uuid = "6d5c52f1-949e-4e15-a43a-6d8370d3b83a"

// Most are as like the server's own names as they can be.
const own_names: List<Text> = [
  "run.csv",
  ".hidden",
  some_uuid,
  "{some_uuid}.bak",
  ".{some_uuid}.swp",
  ".notes.txt.8d9e683a2ea9fb82.saving~",
  ".{some_uuid}.csv.8d9e683a2ea9fb82.saving~",
  ".{some_uuid}.8d9e683a2ea9fb82.saving~.bak",
  ".{some_uuid}.8d9e683a2ea9fb82.saving~/run.csv",
  "old/.{some_uuid}.8d9e683a2ea9fb82.saving~",
]

type Run = Int where 1 <= it <= 3
type OwnName = Int where 0 <= it < own_names.size

type Event =
  | uploads(Run)
  | deletes(Run)
  | cuts_upload_short
  | adds_file(OwnName)
  | backs_up
  | starts_on_backup
  | starts_on_nothing

test "whatever stores it starts on, DATA/traces has my traces and my own files, and no others" (
  events: List<Event>,
) with scenarios {
  set_time_limit(5m)
  with_server(() => {
    ann = sign_up("ann")
    team = start_team(ann)
    var paths = Map<Int, Text>(), own = Set<Text>(), backup = Map<Text, List<u8>>()
    for event in events {
      match event {
        :uploads(run) => paths[run] = add_trace(ann, team, "{pair}0,run,{run}")
        :deletes(run) => expect ann.delete(paths.swap_remove(run) else continue).status() == 204
        :cuts_upload_short => {
          kill_during_upload(ann, team)
          start([])
        }
        :adds_file(at) => {
          scenarios.write_file("data/traces/{own_names[at]}", "mine")
          own.add(own_names[at])
        }
        :backs_up => {
          backup = copy_store()
          start([])
        }
        :starts_on_backup | :starts_on_nothing => {
          right = copy_store()
          start_on(if event is :starts_on_backup { backup } else { Map() })
          scenarios.wait(3s)
          scenarios.send_sigterm()
          start_on(right)
        }
      }
    }

    start([])
    scenarios.wait(3s)
    for run, path in paths { expect ann.get("{path}/file").body == "{pair}0,run,{run}" }
    for name in own { expect scenarios.read_file("data/traces/{name}") == "mine" }
    expect io.list_names("data/traces").size == paths.size + own.size
  })
}

// The path of the only trace's file.
fn stored_path() -> Text {
  [name] = io.list_names("data/traces") else panic("there's one file")
  "data/traces/{name}"
}

// Removes the file if `contents` is none.
fn overwrite(path: Str, contents: Text?) {
  if contents is some(text) {
    scenarios.write_file(path, text)
  } else {
    scenarios.remove_file(path)
  }
}

test "work on a damaged trace says so, and uploading it again mends it" with scenarios {
  with_server(() => {
    ann = sign_up("ann")
    team = start_team(ann)
    id = ann.post("{team}/traces?name=hot-fire-1", pair, :text).text_at("id")
    trace_path = "{team}/traces/{id}"
    _ = settled(ann, trace_path)
    first_setting = setting("imu", 1000, 100, 1)
    first = add_replay(ann, trace_path, [first_setting])
    first_ledger = pair_ledger.replace("dropped_queue_full,", "delayed,90000")

    (changed, shortened) = (pair.replace("10000", "90000"), pair.replace("10000,imu,100\n", ""))
    overwrite(stored_path(), each(some(changed), some(shortened), none))
    replay_path = add_replay(ann, trace_path, [pair_setting])
    sizing_path = add_sizing(ann, trace_path, [pair_goal])
    for _ in 0..2 {
      for reply in [ann.get(replay_path), ann.get(sizing_path)] {
        expect reply.text_at("status") == "trace_damaged"
        expect not reply.body.contains("report") and not reply.body.contains("result")
      }

      expect ann.get("{replay_path}/ledger").status() == 409
      expect ann.get("{trace_path}/sizings").text_at("sizings.0.status") == "trace_damaged"
      expect ann.get(first).text_at("status") == "done" and ledger_of(ann, first) == first_ledger
      start([])
    }

    rows = scenarios.stored_rows("traces")
    again = ann.post("{team}/traces?name=copy", pair, :text)
    expect again.status() == 200 and again.text_at("id") == id
    expect scenarios.stored_rows("traces") != rows  // A running job learns of the mend by this.
    expect again.text_at("name") == "hot-fire-1" and ann.get("{trace_path}/file").body == pair
    expect scenarios.read_file(stored_path()) == pair

    expect ask_to_replay(ann, trace_path, [pair_setting]).status() == 202
    expect ask_to_size(ann, trace_path, [pair_goal]).status() == 202
    expect settled(ann, replay_path).text_at("status") == "done"
    expect ledger_of(ann, replay_path) == pair_ledger
    expect settled(ann, sizing_path).int_at("result.settings.imu.bytes_per_second") == 10_000
    expect ask_to_replay(ann, trace_path, [first_setting]).status() == 200
  })
}

type Offset = Int where 0 <= it < pair.size
type Damage = changed(Offset, to: Char) | cut_at(Offset) | extended(Text) | removed

fn Damage.done_to_pair(self) -> Text? {
  match self {
    :changed(at, to) => "{pair[..at]}{to}{pair[at + 1..]}"
    :cut_at(at) => pair[..at]
    :extended(more) => pair + more
    :removed => none
  }
}

// Replays and sizes `pair`, and returns how each ended. One that's done has to be right.
fn work_on_pair(client: TestClient, trace_path: Str) -> List<Text> {
  replay_path = path_of_replay(trace_path, ask_to_replay(client, trace_path, [pair_setting]))
  found = sized(client, trace_path, [pair_goal])
  statuses = [settled(client, replay_path), found].map(reply => reply.text_at("status"))
  if statuses[0] == "done" { expect ledger_of(client, replay_path) == pair_ledger }
  if statuses[1] == "done" {
    expect found.int_at("result.total_bytes_per_second") == 10_000
  }

  statuses
}

test "however a trace is damaged, nothing is worked out from it until it's mended" (
  damage: Damage,
  is_checked_first: Bool,
) with scenarios {
  if damage.done_to_pair() == pair { return }

  with_server(settings: ["STET_PAUSE_JOBS={if is_checked_first { "" } else { "1" }}"], () => {
    ann = sign_up("ann")
    team = start_team(ann)
    trace_path = path_of_trace(team, upload(ann, team, pair))
    scenarios.wait(1s)
    overwrite(stored_path(), damage.done_to_pair())
    if is_checked_first {
      expect work_on_pair(ann, trace_path) == ["trace_damaged", "trace_damaged"]
    } else {
      start(["STET_PAUSE_JOBS="])
      scenarios.wait(20s)
      expect ann.get(trace_path).text_at("status") == "checking"
    }

    expect upload(ann, team, pair).status() == 200
    expect becomes_true(1s, () => ann.get(trace_path).text_at("status") == "ready")
    expect work_on_pair(ann, trace_path) == ["done", "done"]
  })
}

test "whenever a trace is damaged, no answer is wrong" with scenarios {
  with_server(() => {
    ann = sign_up("ann")
    trace_path = add_trace(ann, start_team(ann), pair)
    (statuses, _) = simulate(
      only: [],
      () => tasks.all(
        () => work_on_pair(ann, trace_path),
        () => {
          scenarios.wait(Duration.from_ms(Sim.below(40)))
          overwrite(stored_path(), pair.replace("10000", "90000"))
        },
      ),
    )

    expect statuses.all(status => status is "done" | "trace_damaged")
  })
}

test "work that's asked for after a mend isn't ended by the damage from before it" with scenarios {
  set_time_limit(5m)
  with_server(() => {
    ann = sign_up("ann")
    team = start_team(ann)
    trace_path = add_trace(ann, team, pair)
    overwrite(stored_path(), pair.replace("10000", "90000"))
    deletes_trace = each(false, true)
    sim.set_max_delay(500ms)
    statuses = simulate(only: [:slow], () => {
      _ = tasks.all(
        () => ask_to_replay(ann, trace_path, [pair_setting]),
        () => ask_to_size(ann, trace_path, [pair_goal]),
        () => {
          if deletes_trace { expect ann.delete(trace_path).status() == 204 }
          add_trace(ann, team, pair)
        },
      )
      work_on_pair(ann, trace_path)
    })

    expect statuses == ["done", "done"]
  })
}

test "a trace that's deleted as it's mended has a file only if it's still there" with scenarios {
  with_server(() => {
    ann = sign_up("ann")
    team = start_team(ann)
    trace_path = add_trace(ann, team, pair)
    sim.set_max_delay(500ms)
    simulate(only: [:slow], () => {
      _ = tasks.all(
        () => upload(ann, team, pair),
        () => {
          scenarios.wait(Duration.from_ms(Sim.below(10)))
          ann.delete(trace_path)
        },
      )
      scenarios.wait(1s)
    })

    expect io.list_names("data/traces").size == ann.get("{team}/traces").int_at("traces.size")
  })
}

test "whatever fails, an upload that gets 200 has mended the trace, and none harms it"
    with scenarios {
  set_time_limit(5m)
  with_server(() => {
    ann = sign_up("ann")
    team = start_team(ann)
    trace_path = add_trace(ann, team, pair)
    is_damaged = each(false, true)
    if is_damaged { overwrite(stored_path(), none) }
    again = simulate(() => upload(ann, team, pair))

    scenarios.power_loss()
    start([])
    if again.end is :status(200) or not is_damaged {
      expect ann.get("{trace_path}/file").body == pair
    }
  })
}

// Creates one customer, which is a team. The tests that use this find each route by themselves.
fn set_up_customer(name: Str) -> Customer {
  (owner, spare, colleague) = (sign_up(name), log_in(name), sign_up("{name}2"))
  team = start_team(owner)
  bring_in(owner, team, colleague)
  trace_path = add_trace(owner, team, "{burst}8,{name},1\n")
  _ = add_replay(owner, trace_path, [framed(setting("gps"), "8"), setting("imu"), setting(name)])
  for imu in [imu_goal, goal("imu", rate: 1000, queue: 2, delay: 0)] {
    _ = add_sizing(owner, trace_path, [
      framed(imu, "8"),
      gps_goal,
      goal(name, rate: 1, queue: 0, delay: 0),
    ])
  }

  Customer {
    people: [owner],
    leavers: [
      (spare, spare.new_request("POST", "/logout", "")),
      (colleague, owner.new_request("DELETE", "{team}/members/{name}2", "")),
    ],
  }
}

test "each route keeps teams apart" with scenarios {
  set_time_limit(5m)

  // A team may invite anyone by name, or withdraw that, and neither changes anything of theirs.
  access_test.run(with_server, set_up_customer, [
    :shared_input("PUT /teams/:team_id/invitations/:name", "name"),
    :shared_input("DELETE /teams/:team_id/members/:name", "name"),
  ])
}

// This sends thousands of generated requests, and fails if one breaks a rule in state.stet, causes
// a panic or gets a 500.
test "no sequence of requests breaks a rule" (seed: request_search.Seed) with scenarios {
  request_search.run(with_server, seed, set_up_customer)
}
