// What someone outside a team can learn about it.
import server/scenarios { Reply, TestClient }
import ./samples { burst, gps_goal, imu_goal, longer_burst, setting }
import ./steps {
  add_replay, add_sizing, add_trace, ask_to_replay, ask_to_size, bring_in, path_of_replay,
  path_of_sizing, path_of_trace, replayed, settled, sign_up, sized, start_team, upload, with_server,
}

data Ids { team: Text, trace_id: Text, replay_id: Text, sizing_id: Text }

// Gives the team the usual trace, replay and sizing, if it lacks them.
fn fill_team(client: TestClient, team: Str) -> Ids {
  trace_path = add_trace(client, team, burst)
  replay_path = add_replay(client, trace_path)
  sizing_id = sized(client, trace_path).text_at("id")
  Ids { team, trace_id: last_id(trace_path), replay_id: last_id(replay_path), sizing_id }
}

fn last_id(path: Str) -> Text { path.cut_last('/').1 else "" }

// All of a reply but the times in it.
fn as_seen(reply: Reply) -> Text {
  headers = reply.header_text.lines().filter(line => not line.lower_ascii().starts_with("date:"))
  body = reply.body.split('"').map(word => if word.starts_with("2027-") { "TIME" } else { word })
  "{reply.status()} {headers.join(" ")} {body.join(`"`)}"
}

// Calls every route with each mix of the hidden ids and the outsider's own, apart from the writes
// that name only their own. Then the outsider uploads, replays, sizes and deletes the same file as
// Ann has.
fn probe(outsider: TestClient, own: Ids, hidden: Ids) -> List<Text> {
  var seen = List<Text>()
  for (method, pattern) in scenarios.served_routes() {
    var paths = Set<Text>()
    for mix in 0..8 {
      if method != "GET" and mix == 0 { continue }
      path = pattern
        .replace("/teams/:team_id", (if mix % 2 == 1 { hidden } else { own }).team)
        .replace(":trace_id", (if mix / 2 % 2 == 1 { hidden } else { own }).trace_id)
        .replace(":replay_id", (if mix / 4 == 1 { hidden } else { own }).replay_id)
        .replace(":sizing_id", (if mix / 4 == 1 { hidden } else { own }).sizing_id)
        .replace(":name", "ann")
      hidden_ids = [hidden.team, hidden.trace_id, hidden.replay_id, hidden.sizing_id]
      names_hidden = hidden_ids.any(id => path.contains(id))
      if method == "GET" or names_hidden { paths.add(path) }
    }

    body = if method == "POST" and pattern.ends_with("/sizings") {
      "\{\"goals\":\{{gps_goal},{imu_goal}}}"
    } else if method == "POST" {
      "\{\"settings\":\{{setting("gps")},{setting("imu")}}}"
    } else {
      ""
    }

    for path in paths {
      seen.push("{method} {path}: {as_seen(outsider.call(method, "{path}?name=run", body))}")
    }
  }

  uploaded = upload(outsider, own.team, longer_burst)
  trace_path = path_of_trace(own.team, uploaded)
  checked = settled(outsider, trace_path)
  asked = ask_to_replay(outsider, trace_path)
  done = settled(outsider, path_of_replay(trace_path, asked))
  expect done.text_at("status") == "done"
  asked_to_size = ask_to_size(outsider, trace_path)
  found = settled(outsider, path_of_sizing(trace_path, asked_to_size))
  replies = [uploaded, checked, asked, done, asked_to_size, found, outsider.delete(trace_path)]
  seen + replies.map(as_seen)
}

test "nobody outside a team can tell what it has uploaded or replayed" with scenarios {
  with_server(() => {
    (ann, bo) = (sign_up("ann"), sign_up("bo"))
    team = start_team(ann)
    trace_path = add_trace(ann, team, burst)
    replay_path = add_replay(ann, trace_path)

    unknown = bo.get("/teams/none/traces")
    expect unknown.status() == 404
    for reply in [
      bo.get("{team}/members"),
      bo.get("{team}/traces"),
      upload(bo, team, burst),
      bo.get(trace_path),
      bo.get("{trace_path}/file"),
      bo.delete(trace_path),
      ask_to_replay(bo, trace_path),
      bo.get("{trace_path}/replays"),
      bo.get(replay_path),
      bo.get("{replay_path}/ledger"),
      bo.delete(replay_path),
    ] {
      expect reply.status() == 404 and reply.body == unknown.body
    }

    // Reusing Ann's report would tell Bo that she has the same trace.
    own_team = start_team(bo)
    expect upload(bo, own_team, burst).text_at("status") == "checking"
    expect ask_to_replay(bo, add_trace(bo, own_team, burst)).text_at("status") == "pending"
  })
}

// The quota has room for just two traces and two ledgers, so it would show if teams shared one.
test "an outsider's replies are the same whatever another team holds" with scenarios {
  with_server(settings: ["TEAM_BYTES=300"], () => {
    (ann, bo, cy) = (sign_up("ann"), sign_up("bo"), sign_up("cy"))
    team = start_team(ann)
    bring_in(ann, team, bo)
    expect ann.delete("{team}/members/bo").status() == 204
    (own, hidden) = (fill_team(bo, start_team(bo)), fill_team(ann, team))
    trace_path = "{team}/traces/{hidden.trace_id}"
    at_first = probe(bo, own, hidden)
    expect at_first.size > 50

    bring_in(ann, team, cy)
    second = add_trace(ann, team, longer_burst)
    expect replayed(ann, second).text_at("status") == "done"
    _ = add_sizing(ann, second)
    expect probe(bo, own, hidden) == at_first

    expect ann.delete("{trace_path}/replays/{hidden.replay_id}").status() == 204
    expect ann.delete("{trace_path}/sizings/{hidden.sizing_id}").status() == 204
    _ = add_replay(ann, second, [setting("gps"), setting("imu", queue: 1)])
    expect replayed(ann, trace_path).text_at("status") == "over_quota"
    _ = add_trace(ann, team, "nonsense")
    expect probe(bo, own, hidden) == at_first

    listed = ann.get("{team}/traces")
    for index in 0..3 {
      expect ann.delete("{team}/traces/{listed.text_at("traces.{index}.id")}").status() == 204
    }

    expect probe(bo, own, hidden) == at_first

    for name in ["cy", "ann"] { expect ann.delete("{team}/members/{name}").status() == 204 }
    expect probe(bo, own, hidden) == at_first
  })
}
