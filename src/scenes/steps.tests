// The steps that the scenes share. A scene runs the real server on a simulated network, disk and
// clock.
//
// `upload` and the `ask_to_` steps return the first reply. The `add_` steps wait for the background
// work to end, and return a path. `replayed` and `sized` wait too, and return the last reply.
import gzip
import server/scenarios { Reply, TestClient, anonymous, as_user, becomes_true }
import ../main
import ./samples { goal, setting, usual_goals, usual_settings }

pub fn with_server(settings: [Str] = [], scene: fn()) {
  scenarios.run(main.main, settings: settings, scene)
}

pub fn sign_up(name: Str) -> TestClient { as_user(name).with_login(ask_to_sign_up(name)) }

pub fn ask_to_sign_up(name: Str) -> Reply {
  encoded = name.percent_encode()
  anonymous().post("/join", "name={encoded}&password={encoded}+password", :form)
}

pub fn log_in(name: Str) -> TestClient {
  as_user(name)
    .with_login(anonymous().post("/login", "name={name}&password={name}+password", :form))
}

// Returns the new team's path.
pub fn start_team(client: TestClient) -> Text {
  "/teams/{client.post("/teams", "\{\"name\":\"{client.name} avionics\"}").text_at("id")}"
}

pub fn bring_in(member: TestClient, team: Str, colleague: TestClient) {
  expect member.put("{team}/invitations/{colleague.name.percent_encode()}", "").status() == 204
  expect colleague.post("{team}/join", "").status() == 204
}

// Waits for the background work on a trace, a replay or a sizing, and returns it as it then is.
pub fn settled(client: TestClient, path: Str) -> Reply {
  expect becomes_true(15m, () => client.get(path).text_at("status") is not "checking" | "pending")
  client.get(path)
}

pub fn upload(client: TestClient, team: Str, text: Str) -> Reply {
  client.post("{team}/traces?name={client.name}+hot+fire", text, :text)
}

pub fn path_of_trace(team: Str, reply: Reply) -> Text { "{team}/traces/{reply.text_at("id")}" }

pub fn add_trace(client: TestClient, team: Str, text: Str) -> Text {
  path = path_of_trace(team, upload(client, team, text))
  _ = settled(client, path)
  path
}

pub fn ask_to_replay(
  client: TestClient,
  trace_path: Str,
  settings: [Text] = usual_settings,
) -> Reply {
  client.post("{trace_path}/replays", "\{\"settings\":\{{settings.join(",")}}}")
}

pub fn path_of_replay(trace_path: Str, reply: Reply) -> Text {
  "{trace_path}/replays/{reply.text_at("id")}"
}

pub fn add_replay(client: TestClient, trace_path: Str, settings: [Text] = usual_settings) -> Text {
  path_of_replay(trace_path, replayed(client, trace_path, settings))
}

pub fn replayed(client: TestClient, trace_path: Str, settings: [Text] = usual_settings) -> Reply {
  settled(client, path_of_replay(trace_path, ask_to_replay(client, trace_path, settings)))
}

pub fn replay_runs_since(since: scenarios.Checkpoint) -> Int {
  since.log_lines().count(line => line.contains("starting the replay"))
}

pub fn ask_to_size(client: TestClient, trace_path: Str, goals: [Text] = usual_goals) -> Reply {
  client.post("{trace_path}/sizings", "\{\"goals\":\{{goals.join(",")}}}")
}

pub fn path_of_sizing(trace_path: Str, reply: Reply) -> Text {
  "{trace_path}/sizings/{reply.text_at("id")}"
}

pub fn add_sizing(client: TestClient, trace_path: Str, goals: [Text] = usual_goals) -> Text {
  path_of_sizing(trace_path, sized(client, trace_path, goals))
}

pub fn sized(client: TestClient, trace_path: Str, goals: [Text] = usual_goals) -> Reply {
  settled(client, path_of_sizing(trace_path, ask_to_size(client, trace_path, goals)))
}

pub fn sizing_runs_since(since: scenarios.Checkpoint) -> Int {
  since.log_lines().count(line => line.contains("starting the sizing"))
}

pub fn ledger_of(client: TestClient, replay_path: Str) -> Text {
  gzip.decompress(client.get("{replay_path}/ledger").bytes(), 1 << 30).utf8_lossy()
}

pub fn expect_burst_replayed(client: TestClient, replay_path: Str) {
  expect settled(client, replay_path).json_at("report.1.dropped") == `{"packets":2,"bytes":131}`
  expect ledger_of(client, replay_path).lines().size == 7
}

// For a scene that's the same for both. Each is named as it is in a path and in a list.
pub type Kind = replays | sizings

// Replays or sizes `pair` with a queue of this length, and returns the last reply.
pub fn Kind.run_on_pair(self, client: TestClient, trace_path: Str, queue: Int) -> Reply {
  match self {
    :replays => replayed(client, trace_path, [setting("imu", 2000, 100, queue)])
    :sizings => sized(client, trace_path, [goal("imu", bucket: 100, queue: queue, delay: 0)])
  }
}

// One field of each row in a page of the list.
pub fn Kind.column(self, page: Reply, field: Str) -> List<Text> {
  List.filled_by(page.int_at("{@name}.size"), row => page.text_at("{@name}.{row}.{field}"))
}
