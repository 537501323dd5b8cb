// These tests break each rule in `State.rules` on purpose. The routes never do, so nothing else
// would notice if a rule were weakened or removed.
import server/attachments { fake_file }
import ./search { Goal }
import ./shaper { Setting }

// Returns whether the rules let `user_id` make this edit, starting from `before`.
fn is_allowed(before: State, user_id: Str, make_edit: fn(edit State)) -> Bool {
  var after = copy before, tx = saved_state.fake_tx(user_id, Moment.epoch())
  make_edit(edit after)
  saved_state.run_rules(before, after, edit tx)
  tx.broken_rule is none
}

fn put_team(edit state: State, team_id: Str, take member_ids: List<Text>) {
  state.teams.put(team_id, Private(team_id, Team { name: "Avionics", member_ids }))
}

// Ann is the only member of the team "red".
fn with_team() -> State {
  var state = State {}
  put_team(edit state, "red", ["ann"])
  state
}

test "only its members change a team" {
  expect is_allowed(with_team(), "ann", state => put_team(edit state, "red", ["ann", "bo"]))
  expect not is_allowed(with_team(), "bo", state => put_team(edit state, "red", ["ann", "bo"]))
  expect not is_allowed(with_team(), "bo", state => state.teams.remove("red"))
}

test "whoever starts a team is in it" {
  expect is_allowed(with_team(), "bo", state => put_team(edit state, "blue", ["bo"]))
  expect not is_allowed(with_team(), "bo", state => put_team(edit state, "blue", ["ann"]))
}

test "a row belongs to the team in its key" {
  team = Private("blue", Team { name: "Avionics", member_ids: ["ann"] })
  expect not is_allowed(with_team(), "ann", state => state.teams.put("red", team))
  expect not is_allowed(with_team(), "ann", state => put_trace(edit state, "a", :checking, "blue"))
  expect not is_allowed(
    with_trace(),
    "ann",
    state => put_replay(edit state, "a", :pending(none), "blue"),
  )
  expect not is_allowed(with_trace(), "ann", state => put_sizing(edit state, "a", owner: "blue"))
}

test "someone who is invited can change a team only by joining it" {
  var before = State {}
  team = Team { name: "Avionics", member_ids: ["ann"], invitations: Map.of_pairs([("bo", "ann")]) }
  before.teams.put("red", Private("red", team))
  expect is_allowed(before, "bo", state => put_team(edit state, "red", ["ann", "bo"]))
  expect not is_allowed(before, "bo", state => state.teams.remove("red"))
}

fn put_trace(edit state: State, id: Str, take check: Check, owner: Str = "red") {
  file = TraceFile { name: id, size: 0, sha256: "" }
  row = Trace { name: "hot fire", uploaded_at: Moment.epoch(), file, check }
  state.traces.put(("red", id), Private(owner, row))
}

test "only members change a team's traces, apart from checking them" {
  var before = with_team()
  put_trace(edit before, "new", :checking)
  put_trace(edit before, "bad", :invalid("line 1"))
  expect is_allowed(before, "ann", state => put_trace(edit state, "more", :checking))
  expect is_allowed(before, "", state => put_trace(edit state, "new", :ready([])))
  expect not is_allowed(before, "bo", state => put_trace(edit state, "new", :ready([])))

  outsider = each("", "bo")
  expect not is_allowed(before, outsider, state => put_trace(edit state, "more", :checking))
  expect not is_allowed(before, outsider, state => put_trace(edit state, "bad", :ready([])))
  expect not is_allowed(before, outsider, state => state.traces.remove(("red", "new")))
}

test "a team has at most 1,000 traces" {
  var before = with_team()
  for number in 1..1000 { put_trace(edit before, "{number}", :checking) }
  expect is_allowed(before, "ann", state => put_trace(edit state, "a", :checking))
  put_trace(edit before, "a", :checking)
  expect not is_allowed(before, "ann", state => put_trace(edit state, "b", :checking))
}

fn put_replay(
  edit state: State,
  id: Str,
  take progress: ReplayProgress,
  owner: Str = "red",
  plan: List<ChannelSetting> = [],
) {
  row = Replay { plan, requested_at: Moment.epoch(), progress }
  state.replays.put(("red", "ready", id), Private(owner, row))
}

// Ann's team has the trace "ready", which has no channels.
fn with_trace() -> State {
  var state = with_team()
  put_trace(edit state, "ready", :ready([]))
  state
}

test "only members change a team's replays, apart from running them" {
  var before = with_trace()
  put_replay(edit before, "new", :pending(none))
  put_replay(edit before, "old", :done([], fake_file()))
  expect is_allowed(before, "ann", state => put_replay(edit state, "more", :pending(none)))
  expect is_allowed(before, "", state => put_replay(edit state, "new", :done([], fake_file())))
  expect not is_allowed(before, "bo", state => put_replay(edit state, "new", :over_quota))

  outsider = each("", "bo")
  expect not is_allowed(before, outsider, state => put_replay(edit state, "more", :pending(none)))
  expect not is_allowed(before, outsider, state => put_replay(edit state, "old", :pending(none)))
  expect not is_allowed(before, outsider, state => state.replays.remove(("red", "ready", "new")))
}

test "a team has at most 5,000 replays" {
  var before = with_trace()
  for number in 1..5000 { put_replay(edit before, "{number}", :pending(none)) }
  expect is_allowed(before, "ann", state => put_replay(edit state, "a", :pending(none)))
  put_replay(edit before, "a", :pending(none))
  expect not is_allowed(before, "ann", state => put_replay(edit state, "b", :pending(none)))
}

const imu_plan: List<ChannelSetting> = [
  ChannelSetting {
    channel: "imu",
    setting: Setting { bytes_per_second: 1, bucket_bytes: 10, queue_packets: 0 },
  },
]

const imu_row = ChannelReport {
  channel: "imu",
  offered: Count { packets: 2, bytes: 30 },
  passed: Count { packets: 1, bytes: 10 },
  delayed: Count {},
  dropped: Count { packets: 1, bytes: 20 },
  dropped_too_large: Count { packets: 1, bytes: 20 },
  dropped_queue_full: Count {},
  max_delay_us: 0,
  mean_delay_us: 0,
  peak_queue_packets: 0,
}

// Ann's team has the trace "ready", whose channel "imu" offered 2 packets of 30 bytes in all.
fn with_imu_trace() -> State {
  var state = with_team()
  put_trace(edit state, "ready", :ready([
    ChannelTotal { channel: "imu", offered: imu_row.offered },
  ]))
  state
}

fn may_report(rows: List<ChannelReport>) -> Bool {
  var before = with_imu_trace()
  put_replay(edit before, "a", :pending(none), plan: imu_plan)
  is_allowed(
    before,
    "",
    state => put_replay(edit state, "a", :done(rows, fake_file()), plan: imu_plan),
  )
}

test "a report accounts for exactly what its trace offered" {
  expect may_report([imu_row])
  expect not may_report([]) and not may_report([imu_row, imu_row])
  expect not may_report([ChannelReport { ..imu_row, channel: "gps" }])

  (packets, bytes) = each((1, 19), (1, 21), (0, 20), (2, 20))
  dropped = Count { packets, bytes }
  wrong = ChannelReport { ..imu_row, dropped, dropped_too_large: dropped }
  offered = Count { packets: packets + 1, bytes: bytes + 10 }
  expect not may_report([wrong]) and not may_report([ChannelReport { ..wrong, offered }])
  expect not may_report([ChannelReport { ..imu_row, offered }])
}

test "the two kinds of drop add up to what was dropped" {
  expect may_report([
    ChannelReport { ..imu_row, dropped_too_large: Count {}, dropped_queue_full: imu_row.dropped },
  ])

  extra = each(Count { packets: 1 }, Count { bytes: 1 })
  expect not may_report([ChannelReport { ..imu_row, dropped_queue_full: extra }])
  expect not may_report([ChannelReport { ..imu_row, dropped_too_large: extra }])
}

test "a replay needs a valid trace, and is deleted with it" {
  var before = with_team()
  expect not is_allowed(before, "ann", state => put_replay(edit state, "a", :pending(none)))
  put_trace(edit before, "ready", :checking)
  expect not is_allowed(before, "ann", state => put_replay(edit state, "a", :pending(none)))

  before = with_trace()
  put_replay(edit before, "a", :pending(none))
  expect not is_allowed(before, "ann", state => state.traces.remove(("red", "ready")))
}

test "a replay that's done is never run again" {
  var before = with_trace()
  put_replay(edit before, "a", :done([], fake_file()))
  expect not is_allowed(before, "ann", state => put_replay(edit state, "a", :pending(none)))
  expect is_allowed(before, "ann", state => state.replays.remove(("red", "ready", "a")))
}

test "a replay has a setting for each channel of its trace, and for no other" {
  before = with_imu_trace()
  expect is_allowed(
    before,
    "ann",
    state => put_replay(edit state, "a", :pending(none), plan: imu_plan),
  )

  gps = ChannelSetting { ..imu_plan[0], channel: "gps" }
  plan = each(List<ChannelSetting>(), [gps], imu_plan + [gps], imu_plan + imu_plan)
  expect not is_allowed(
    before,
    "ann",
    state => put_replay(edit state, "a", :pending(none), plan: plan),
  )
}

test "a trace keeps its file, and is checked once" {
  again = each(Check.checking, :invalid("line 1"), :ready([]))
  expect not is_allowed(with_imu_trace(), "ann", state => put_trace(edit state, "ready", again))

  file = TraceFile { name: "another", size: 0, sha256: "" }
  row = Private("red", Trace {
    name: "hot fire",
    uploaded_at: Moment.epoch(),
    file,
    check: :ready([]),
  })

  expect not is_allowed(with_trace(), "ann", state => state.traces.put(("red", "ready"), row))
}

test "a team that has traces doesn't end" {
  expect is_allowed(with_team(), "ann", state => state.teams.remove("red"))
  expect not is_allowed(with_trace(), "ann", state => state.teams.remove("red"))
}

fn put_sizing(
  edit state: State,
  id: Str,
  is_done: Bool = false,
  owner: Str = "red",
  goals: List<ChannelGoal> = [],
) {
  progress: SizingProgress = if is_done { :done([]) } else { :pending }
  row = Sizing { goals, requested_at: Moment.epoch(), progress }
  state.sizings.put(("red", "ready", id), Private(owner, row))
}

test "only members change a team's sizings, apart from finishing them" {
  var before = with_trace()
  put_sizing(edit before, "new")
  expect is_allowed(before, "ann", state => put_sizing(edit state, "more"))
  expect is_allowed(before, "", state => put_sizing(edit state, "new", is_done: true))
  expect not is_allowed(before, "bo", state => put_sizing(edit state, "new", is_done: true))

  outsider = each("", "bo")
  expect not is_allowed(before, outsider, state => put_sizing(edit state, "more"))
  expect not is_allowed(before, outsider, state => state.sizings.remove(("red", "ready", "new")))
}

test "a sizing has a goal for each channel of a valid trace, and for no other" {
  goal = Goal { bucket_bytes: 10, queue_packets: 0, max_delay_us: 0 }
  (imu, gps) = (ChannelGoal { channel: "imu", goal }, ChannelGoal { channel: "gps", goal })
  before = with_imu_trace()
  expect is_allowed(before, "ann", state => put_sizing(edit state, "a", goals: [imu]))

  goals = each(List<ChannelGoal>(), [gps], [imu, gps], [imu, imu])
  expect not is_allowed(before, "ann", state => put_sizing(edit state, "a", goals: goals))
}

test "a sizing needs a valid trace, and is deleted with it" {
  var before = with_team()
  expect not is_allowed(before, "ann", state => put_sizing(edit state, "a"))
  put_trace(edit before, "ready", :checking)
  expect not is_allowed(before, "ann", state => put_sizing(edit state, "a"))

  before = with_trace()
  put_sizing(edit before, "a")
  expect not is_allowed(before, "ann", state => state.traces.remove(("red", "ready")))
}

test "a sizing that's done is never run again" {
  var before = with_trace()
  put_sizing(edit before, "a", is_done: true)
  expect not is_allowed(before, "ann", state => put_sizing(edit state, "a"))
  expect is_allowed(before, "ann", state => state.sizings.remove(("red", "ready", "a")))
}

test "a team has at most 1,000 sizings, and may finish them all" {
  var before = with_trace()
  for number in 1..1000 { put_sizing(edit before, "{number}") }
  expect is_allowed(before, "ann", state => put_sizing(edit state, "a"))
  put_sizing(edit before, "a")
  expect not is_allowed(before, "ann", state => put_sizing(edit state, "b"))
  expect is_allowed(before, "", state => put_sizing(edit state, "a", is_done: true))
}
