// These tests run the real server on a simulated network, disk and clock.
import server/access_test { Customer }
import server/request_search
import server/scenarios { TestClient, anonymous, as_user, kill, start }

fn with_server(scenario: fn()) { scenarios.run(main, scenario) }

fn sign_up(name: Str) -> TestClient {
  as_user(name).with_login(anonymous().post("/join", "name={name}&password={name}+password", :form))
}

fn log_in(name: Str) -> TestClient {
  as_user(name)
    .with_login(anonymous().post("/login", "name={name}&password={name}+password", :form))
}

// Returns the new team's path.
fn start_team(client: TestClient) -> Text {
  "/teams/{client.post("/teams", "\{\"name\":\"{client.name} avionics\"}").text_at("id")}"
}

fn bring_in(member: TestClient, team: Str, colleague: TestClient) {
  expect member.put("{team}/invitations/{colleague.name}", "").status() == 204
  expect colleague.post("{team}/join", "").status() == 204
}

test "nobody is in more than 100 teams, even after a crash" with scenarios {
  with_server(() => {
    ann = sign_up("ann")
    for _ in 0..100 { _ = start_team(ann) }
    kill()
    start([])
    expect ann.post("/teams", `{"name":"one more"}`).text_at("error") == "too_many_teams"

    bo = sign_up("bo")
    team = start_team(bo)
    expect bo.put("{team}/invitations/ann", "").status() == 204
    expect ann.post("{team}/join", "").text_at("error") == "too_many_teams"
  })
}

test "a member brings a colleague in, and a team ends when its last member leaves" with scenarios {
  with_server(() => {
    (ann, bo) = (sign_up("ann"), sign_up("bo"))
    team = start_team(ann)
    expect bo.post("{team}/join", "").status() == 404
    expect bo.put("{team}/invitations/bo", "").status() == 404
    expect ann.put("{team}/invitations/nobody", "").status() == 404

    expect ann.put("{team}/invitations/bo", "").status() == 204
    expect bo.get("{team}/members").status() == 404
    for _ in 0..2 { expect bo.post("{team}/join", "").status() == 204 }
    expect bo.get("{team}/members").json_at("members") == `["ann","bo"]`
    expect bo.get("/teams").text_at("teams.0.name") == "ann avionics"

    expect bo.delete("{team}/members/ann").status() == 204
    expect ann.get("{team}/members").status() == 404 and ann.get("/teams").int_at("teams.size") == 0
    expect bo.delete("{team}/members/bo").status() == 204
    expect scenarios.stored_rows("teams").is_empty()
  })
}

test "an invitation works once, and ends with the membership of whoever sent it" with scenarios {
  with_server(() => {
    (ann, bo, cy) = (sign_up("ann"), sign_up("bo"), sign_up("cy"))
    team = start_team(ann)
    bring_in(ann, team, bo)
    expect bo.put("{team}/invitations/cy", "").status() == 204
    expect ann.delete("{team}/members/bo").status() == 204
    for outsider in [bo, cy] { expect outsider.post("{team}/join", "").status() == 404 }

    expect ann.put("{team}/invitations/cy", "").status() == 204
    expect ann.delete("{team}/members/cy").status() == 204
    expect cy.post("{team}/join", "").status() == 404
  })
}

// Creates one customer, which is a team. The tests that use this find each route by themselves.
fn set_up_customer(name: Str) -> Customer {
  (owner, spare, colleague) = (sign_up(name), log_in(name), sign_up("{name}2"))
  team = start_team(owner)
  bring_in(owner, team, colleague)
  Customer {
    people: [owner],
    leavers: [
      (spare, spare.new_request("POST", "/logout", "")),
      (colleague, owner.new_request("DELETE", "{team}/members/{name}2", "")),
    ],
  }
}

test "each route keeps teams apart" with scenarios {
  set_time_limit(5m)

  // A team may invite anyone by name, or withdraw that, and neither changes anything of theirs.
  access_test.run(with_server, set_up_customer, [
    :shared_input("PUT /teams/:team_id/invitations/:name", "name"),
    :shared_input("DELETE /teams/:team_id/members/:name", "name"),
  ])
}

// This sends thousands of generated requests, and fails if one breaks a rule in state.stet, causes
// a panic or gets a 500.
test "no sequence of requests breaks a rule" (seed: request_search.Seed) with scenarios {
  request_search.run(with_server, seed, set_up_customer)
}
