// Teams, their members and their invitations.
import server/scenarios { kill, start }
import ./steps { bring_in, sign_up, start_team, with_server }

test "nobody is in more than 100 teams, even after a crash" with scenarios {
  with_server(() => {
    ann = sign_up("ann")
    for _ in 0..100 { _ = start_team(ann) }
    kill()
    start([])
    expect ann.post("/teams", `{"name":"one more"}`).text_at("error") == "too_many_teams"

    bo = sign_up("bo")
    team = start_team(bo)
    expect bo.put("{team}/invitations/ann", "").status() == 204
    expect ann.post("{team}/join", "").text_at("error") == "too_many_teams"
  })
}

test "a member brings a colleague in, and a team ends when its last member leaves" with scenarios {
  with_server(() => {
    (ann, bo) = (sign_up("ann"), sign_up("bo"))
    team = start_team(ann)
    expect bo.post("{team}/join", "").status() == 404
    expect bo.put("{team}/invitations/bo", "").status() == 404
    expect ann.put("{team}/invitations/nobody", "").status() == 404

    expect ann.put("{team}/invitations/bo", "").status() == 204
    expect bo.get("{team}/members").status() == 404
    for _ in 0..2 { expect bo.post("{team}/join", "").status() == 204 }
    expect bo.get("{team}/members").json_at("members") == `["ann","bo"]`
    expect bo.get("/teams").text_at("teams.0.name") == "ann avionics"

    expect bo.delete("{team}/members/ann").status() == 204
    expect ann.get("{team}/members").status() == 404 and ann.get("/teams").int_at("teams.size") == 0
    expect bo.delete("{team}/members/bo").status() == 204
    expect scenarios.stored_rows("teams").is_empty()
  })
}

test "an invitation works once, and ends with the membership of whoever sent it" with scenarios {
  with_server(() => {
    (ann, bo, cy) = (sign_up("ann"), sign_up("bo"), sign_up("cy"))
    team = start_team(ann)
    bring_in(ann, team, bo)
    expect bo.put("{team}/invitations/cy", "").status() == 204
    expect ann.delete("{team}/members/bo").status() == 204
    for outsider in [bo, cy] { expect outsider.post("{team}/join", "").status() == 404 }

    expect ann.put("{team}/invitations/cy", "").status() == 204
    expect ann.delete("{team}/members/cy").status() == 204
    expect cy.post("{team}/join", "").status() == 404
  })
}

test "a second invitation replaces the first" with scenarios {
  with_server(() => {
    (ann, bo, cy) = (sign_up("ann"), sign_up("bo"), sign_up("cy"))
    team = start_team(ann)
    bring_in(ann, team, bo)
    for member in [ann, bo] {
      expect member.put("{team}/invitations/cy", "").status() == 204
    }

    expect ann.delete("{team}/members/bo").status() == 204
    expect cy.post("{team}/join", "").status() == 404
  })
}
