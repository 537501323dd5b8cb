// Which files DATA/traces keeps, through crashes and starts on other stores.
import io
import tasks
import server/scenarios { TestClient, becomes_true, kill, start }
import ../main
import ./samples { burst, pair, pair_ledger, pair_setting }
import ./steps { add_replay, add_trace, ledger_of, sign_up, start_team, upload, with_server }

fn store_paths() -> List<Text> {
  io.list_names("data").filter(name => name.starts_with("state.")).map(name => "data/{name}")
}

// Stops the server, and returns the path and the contents of each of its store's files.
fn copy_store() -> Map<Text, List<u8>> {
  scenarios.send_sigterm()
  Map.of(store_paths(), path => (path, scenarios.read_file_bytes(path) else panic("it's listed")))
}

// Starts the server, which has to be stopped, with these files in place of its store's.
fn start_on(store: Map<Text, List<u8>>) {
  for path in store_paths() { scenarios.remove_file(path) }
  for path, contents in store { scenarios.write_file(path, contents) }
  start([])
}

// Kills the server when it has stored some of an upload.
fn kill_during_upload(client: TestClient, team: Str) {
  before = io.list_names("data/traces")
  _ = tasks.all(
    () => upload(client.with_slow_body(20s), team, burst),
    () => {
      expect becomes_true(10s, () => io.list_names("data/traces").any(name => not before.has(name)))
      kill()
    },
  )
}

const some_uuid = "6d5c52f1-949e-4e15-a43a-6d8370d3b83a"

// Most are as like the server's own names as they can be.
const own_names: List<Text> = [
  "run.csv",
  ".hidden",
  some_uuid,
  "{some_uuid}.bak",
  ".{some_uuid}.swp",
  ".notes.txt.8d9e683a2ea9fb82.saving~",
  ".{some_uuid}.csv.8d9e683a2ea9fb82.saving~",
  ".{some_uuid}.8d9e683a2ea9fb82.saving~.bak",
  ".{some_uuid}.8d9e683a2ea9fb82.saving~/run.csv",
  "old/.{some_uuid}.8d9e683a2ea9fb82.saving~",
]

type Run = Int where 1 <= it <= 3
type OwnName = Int where 0 <= it < own_names.size

type Event =
  | uploads(Run)
  | deletes(Run)
  | cuts_upload_short
  | adds_file(OwnName)
  | backs_up
  | starts_on_backup
  | starts_on_nothing

test "whatever fails, a trace has its file, a deleted one doesn't, and a start logs any other"
    with scenarios {
  set_time_limit(5m)
  with_server(() => {
    ann = sign_up("ann")
    team = start_team(ann)
    (older, newer) = ("{burst}1,marker,1", "{burst}2,marker,1")
    older_path = add_trace(ann, team, older)
    simulate(() => {
      _ = tasks.all(() => upload(ann, team, newer), () => ann.delete(older_path))
      scenarios.wait(1s)
    })

    expect becomes_true(1m, () => scenarios.stored_rows("kit_jobs").is_empty())
    since = scenarios.checkpoint()
    start([])
    listed = ann.get("{team}/traces")
    texts = List.filled_by(listed.int_at("traces.size"), index => {
      ann.get("{team}/traces/{listed.text_at("traces.{index}.id")}/file").body
    })

    expect texts.all(text => text == older or text == newer)
    expect scenarios.count_files_containing(older) == texts.count(text => text == older)

    // A start can't tell a whole upload whose row was lost from a trace of another store's.
    kept = if since.was_logged("kept 1 file ") { 1 } else { 0 }
    expect scenarios.count_files_containing(newer) == texts.count(text => text == newer) + kept
  })
}

test "a trace outlasts a start with no store, or with an older one" with scenarios {
  with_server(() => {
    ann = sign_up("ann")
    team = start_team(ann)
    older = copy_store()
    start([])
    trace_path = add_trace(ann, team, pair)
    right = copy_store()

    since = scenarios.checkpoint()
    start_on(each(Map(), older))
    scenarios.wait(1m)
    scenarios.send_sigterm()

    start_on(right)
    expect ann.get("{trace_path}/file").body == pair
    expect ledger_of(ann, add_replay(ann, trace_path, [pair_setting])) == pair_ledger
    expect since.log_lines().count(line => line.contains("kept 1 file ")) == 1
  })
}

test "a start leaves my own files alone, and removes an upload that was cut short" with scenarios {
  mine = ["data/traces/hot-fire-1.csv", "data/traces/notes.txt", "data/traces/old/run.csv"]
  scenarios.run(main.main, autostart: false, () => {
    for path in mine { scenarios.write_file(path, path) }
    start([])
    ann = sign_up("ann")
    team = start_team(ann)
    expect ann.delete(add_trace(ann, team, pair)).status() == 204
    kill_during_upload(ann, team)

    start([])
    scenarios.wait(3s)
    expect io.list_names("data/traces") == ["hot-fire-1.csv", "notes.txt", "old"]
    for path in mine { expect scenarios.read_file(path) == path }
  })
}

test "a deleted trace's file is removed, even if the server is killed first" with scenarios {
  with_server(() => {
    ann = sign_up("ann")
    trace_path = add_trace(ann, start_team(ann), pair)
    start(["STET_PAUSE_JOBS=1"])
    expect ann.delete(trace_path).status() == 204
    kill()
    expect io.list_names("data/traces").size == 1

    start(["STET_PAUSE_JOBS="])
    expect becomes_true(3s, () => io.list_names("data/traces").is_empty())
  })
}

test "whatever stores it starts on, DATA/traces has my traces and my own files, and no others" (
  events: List<Event>,
) with scenarios {
  set_time_limit(5m)
  with_server(() => {
    ann = sign_up("ann")
    team = start_team(ann)
    var paths = Map<Int, Text>(), own = Set<Text>(), backup = Map<Text, List<u8>>()
    for event in events {
      match event {
        :uploads(run) => paths[run] = add_trace(ann, team, "{pair}0,run,{run}")
        :deletes(run) => expect ann.delete(paths.swap_remove(run) else continue).status() == 204
        :cuts_upload_short => {
          kill_during_upload(ann, team)
          start([])
        }
        :adds_file(at) => {
          scenarios.write_file("data/traces/{own_names[at]}", "mine")
          own.add(own_names[at])
        }
        :backs_up => {
          backup = copy_store()
          start([])
        }
        :starts_on_backup | :starts_on_nothing => {
          right = copy_store()
          start_on(if event is :starts_on_backup { backup } else { Map() })
          scenarios.wait(3s)
          scenarios.send_sigterm()
          start_on(right)
        }
      }
    }

    start([])
    scenarios.wait(3s)
    for run, path in paths { expect ann.get("{path}/file").body == "{pair}0,run,{run}" }
    for name in own { expect scenarios.read_file("data/traces/{name}") == "mine" }
    expect io.list_names("data/traces").size == paths.size + own.size
  })
}
