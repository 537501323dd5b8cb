// These tests break each rule in `State.rules` on purpose. The routes never do, so nothing else
// would notice if a rule were weakened or removed.

// Returns whether the rules let `user_id` make this edit, starting from `before`.
fn is_allowed(before: State, user_id: Str, make_edit: fn(edit State)) -> Bool {
  var after = copy before, tx = saved_state.fake_tx(user_id, Moment.epoch())
  make_edit(edit after)
  saved_state.run_rules(before, after, edit tx)
  tx.broken_rule is none
}

fn put_team(edit state: State, team_id: Str, take member_ids: List<Text>) {
  state.teams.put(team_id, Private(team_id, Team { name: "Avionics", member_ids }))
}

// Ann is the only member of the team "red".
fn with_team() -> State {
  var state = State {}
  put_team(edit state, "red", ["ann"])
  state
}

test "only its members change a team" {
  expect is_allowed(with_team(), "ann", state => put_team(edit state, "red", ["ann", "bo"]))
  expect not is_allowed(with_team(), "bo", state => put_team(edit state, "red", ["ann", "bo"]))
  expect not is_allowed(with_team(), "bo", state => state.teams.remove("red"))
}

test "whoever starts a team is in it" {
  expect is_allowed(with_team(), "bo", state => put_team(edit state, "blue", ["bo"]))
  expect not is_allowed(with_team(), "bo", state => put_team(edit state, "blue", ["ann"]))
}

test "a row belongs to the team in its key" {
  team = Private("blue", Team { name: "Avionics", member_ids: ["ann"] })
  expect not is_allowed(with_team(), "ann", state => state.teams.put("red", team))
}

test "someone who is invited can change a team only by joining it" {
  var before = State {}
  team = Team { name: "Avionics", member_ids: ["ann"], invitations: Map.of_pairs([("bo", "ann")]) }
  before.teams.put("red", Private("red", team))
  expect is_allowed(before, "bo", state => put_team(edit state, "red", ["ann", "bo"]))
  expect not is_allowed(before, "bo", state => state.teams.remove("red"))
}
