// These tests find every route by themselves. The scenes on each subject are in scenes/.
import server/access_test { Customer }
import server/request_search
import server/scenarios
import ./scenes/samples { burst, framed, goal, gps_goal, imu_goal, setting }
import ./scenes/steps {
  add_replay, add_sizing, add_trace, bring_in, log_in, sign_up, start_team, with_server,
}

// Creates one customer, which is a team.
fn set_up_customer(name: Str) -> Customer {
  (owner, spare, colleague) = (sign_up(name), log_in(name), sign_up("{name}2"))
  team = start_team(owner)
  bring_in(owner, team, colleague)
  trace_path = add_trace(owner, team, "{burst}8,{name},1\n")
  _ = add_replay(owner, trace_path, [framed(setting("gps"), "8"), setting("imu"), setting(name)])
  for imu in [imu_goal, goal("imu", rate: 1000, queue: 2, delay: 0)] {
    _ = add_sizing(owner, trace_path, [
      framed(imu, "8"),
      gps_goal,
      goal(name, rate: 1, queue: 0, delay: 0),
    ])
  }

  Customer {
    people: [owner],
    leavers: [
      (spare, spare.new_request("POST", "/logout", "")),
      (colleague, owner.new_request("DELETE", "{team}/members/{name}2", "")),
    ],
  }
}

test "each route keeps teams apart" with scenarios {
  set_time_limit(5m)

  // A team may invite anyone by name, or withdraw that, and neither changes anything of theirs.
  access_test.run(with_server, set_up_customer, [
    :shared_input("PUT /teams/:team_id/invitations/:name", "name"),
    :shared_input("DELETE /teams/:team_id/members/:name", "name"),
  ])
}

// This sends thousands of generated requests, and fails if one breaks a rule in state_rules.stet,
// causes a panic or gets a 500.
test "no sequence of requests breaks a rule" (seed: request_search.Seed) with scenarios {
  request_search.run(with_server, seed, set_up_customer)
}
