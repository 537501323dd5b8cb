// The rules that every change to the stored data has to keep. `rules` only lists them, since the
// prover needs each `proved require` to be there. Each has a function below, under its table.
part of state

pub State is saved_state.Stored {
  keeps_members = true
  keeps_jobs = true
  keeps_files = true

  // This runs after every change, and nothing is saved if a rule is broken. A `keeps_rule` is also
  // proved for every route and job.
  fn rules(before: State, after: State, edit tx: Tx) {
    change = Change { before, after, user_id: tx.user_id }

    // Every table.
    owners = tx.keeps_rule("a row belongs to the team in its key", change.rows_have_true_owners())
    proved require owners

    // Teams.
    team_access = tx.keeps_rule(
      "only its members, and those who are joining, change a team",
      change.teams_are_by_members(),
    )
    proved require team_access

    team_removal =
      tx.keeps_rule("a team that has traces doesn't end", change.teams_leave_no_orphans())
    proved require team_removal

    // Traces.
    trace_access = tx.keeps_rule(
      "only members change a team's traces, apart from checking them",
      change.traces_are_by_members(),
    )
    proved require trace_access

    trace_fixed =
      tx.keeps_rule("a trace keeps its file, and is checked once", change.traces_stay_fixed())
    proved require trace_fixed

    trace_removal = tx.keeps_rule(
      "a trace's replays and sizings are deleted with it",
      change.traces_leave_no_orphans(),
    )
    proved require trace_removal

    tx.guard_rule(
      "a team has at most 1,000 traces",
      change.traces_are_within_limit(),
      message: "a team can have at most 1000 traces",
    )

    // Replays.
    replay_access = tx.keeps_rule(
      "only members change a team's replays, apart from running them",
      change.replays_are_by_members(),
    )
    proved require replay_access

    replay_channels = tx.keeps_rule(
      "a replay has a setting for each channel of a valid trace",
      change.replays_cover_their_trace(),
    )
    proved require replay_channels

    replay_fixed = tx.keeps_rule(
      "a replay that's done is never run again or changed",
      change.replays_stay_done(),
    )
    proved require replay_fixed

    replay_sums = tx.keeps_rule("each row of a report adds up", change.replays_add_up())
    proved require replay_sums

    tx.guard_rule(
      "a replay is of a valid trace, and reports exactly what that offered",
      change.replays_match_their_trace(),
    )

    tx.guard_rule(
      "a team has at most 5,000 replays",
      change.replays_are_within_limit(),
      message: "a team can have at most 5000 replays",
    )

    // Sizings.
    sizing_access = tx.keeps_rule(
      "only members change a team's sizings, apart from finishing them",
      change.sizings_are_by_members(),
    )
    proved require sizing_access

    sizing_channels = tx.keeps_rule(
      "a sizing has a goal for each channel of a valid trace",
      change.sizings_cover_their_trace(),
    )
    proved require sizing_channels

    sizing_fixed = tx.keeps_rule(
      "a sizing that's done is never run again or changed",
      change.sizings_stay_done(),
    )
    proved require sizing_fixed

    tx.guard_rule(
      "a team has at most 1,000 sizings",
      change.sizings_are_within_limit(),
      message: "a team can have at most 1000 sizings",
    )
  }
}

data Change { before: read State, after: read State, user_id: Text }

fn Change.is_by_member_of(self, team_id: Str) -> Bool { @before.is_member(@user_id, team_id) }

// A job may only advance a check, a replay or a sizing, which changes nothing but its progress.
fn Change.is_by_job(self) -> Bool { @user_id == "" }

// What a trace's check counted. It's none unless the trace is there and valid.
fn Change.totals_of(self, team_id: Str, trace_id: Str) -> List<ChannelTotal>? {
  source = try inside(@after.traces.get((team_id, trace_id)), team_id)
  :ready(totals) = take source.check else return none
  totals
}

fn inside<T: Copy>(row: Private<T>?, team_id: Str) -> T? {
  try (try row).read(private_rows.read_as(team_id))
}

// Every table.

// A row's owner decides who can read it.
fn Change.rows_have_true_owners(self) -> Bool {
  // A new table won't compile until it's listed here.
  State { teams, traces, replays, sizings } = @after

  teams.all_changes(@before.teams, (team_id, _, row) => is_owned_by(row, team_id))
    and traces.all_changes(@before.traces, ((team_id, _), _, row) => is_owned_by(row, team_id))
    and replays.all_changes(@before.replays, ((team_id, _, _), _, row) => is_owned_by(row, team_id))
    and sizings.all_changes(@before.sizings, ((team_id, _, _), _, row) => is_owned_by(row, team_id))
}

fn is_owned_by<T>(row: Private<T>?, team_id: Str) -> Bool {
  if row is some(stored) { stored.owner == team_id } else { true }
}

// Teams.

fn Change.teams_are_by_members(self) -> Bool {
  @after.teams.all_changes(@before.teams, (team_id, was, _) => {
    if was is none {
      @after.is_member(@user_id, team_id)
    } else {
      @is_by_member_of(team_id)
        or (@before.is_invited(@user_id, team_id) and @after.is_member(@user_id, team_id))
    }
  })
}

fn Change.teams_leave_no_orphans(self) -> Bool {
  @after.teams.all_changes(@before.teams, (team_id, _, now) => {
    now is not none or @after.traces.count_under(team_id) == 0
  })
}

// Traces.

fn Change.traces_are_by_members(self) -> Bool {
  @after.traces.all_changes(@before.traces, ((team_id, _), was, now) => {
    @is_by_member_of(team_id)
      or (@is_by_job() and advances_check(inside(was, team_id), inside(now, team_id)))
  })
}

// Kept reports are reused, so what they were made from has to stay as it was.
fn Change.traces_stay_fixed(self) -> Bool {
  @after.traces.all_changes(@before.traces, ((team_id, _), was, now) => {
    earlier = inside(was, team_id) else return true
    later = inside(now, team_id) else return true
    later.file == earlier.file and (earlier.check is :checking or later.check == earlier.check)
  })
}

fn Change.traces_leave_no_orphans(self) -> Bool {
  @after.traces.all_changes(@before.traces, (key, _, now) => {
    now is not none
      or (@after.replays.count_under(key) == 0 and @after.sizings.count_under(key) == 0)
  })
}

fn Change.traces_are_within_limit(self) -> Bool {
  @after.traces.all_changes(@before.traces, ((team_id, _), _, _) => {
    @after.traces.count_under(team_id) <= 1000
  })
}

fn advances_check(was: Trace?, now: Trace?) -> Bool {
  now is some(later) and was == Trace { ..later, check: :checking }
}

// Replays.

fn Change.replays_are_by_members(self) -> Bool {
  @after.replays.all_changes(@before.replays, ((team_id, _, _), was, now) => {
    @is_by_member_of(team_id)
      or (@is_by_job() and advances_replay(inside(was, team_id), inside(now, team_id)))
  })
}

// A replay that lacked a channel could never finish.
fn Change.replays_cover_their_trace(self) -> Bool {
  @after.replays.all_changes(@before.replays, ((team_id, trace_id, _), was, now) => {
    plan = inside(now, team_id)?.plan else return true
    inside(was, team_id)?.plan == plan
      or (@totals_of(team_id, trace_id) is some(totals) and has_settings_for(plan, totals))
  })
}

fn Change.replays_stay_done(self) -> Bool {
  @after.replays.all_changes(@before.replays, ((team_id, _, _), was, now) => {
    now is none or inside(was, team_id)?.progress is not some(:done(_, _))
  })
}

fn Change.replays_add_up(self) -> Bool {
  @after.replays.all_changes(@before.replays, ((team_id, _, _), _, now) => {
    progress = inside(now, team_id)?.progress
    if progress is some(:done(report, _)) { report.all(row => row.adds_up()) } else { true }
  })
}

// The totals were counted by the trace's check, in a pass of its own.
fn Change.replays_match_their_trace(self) -> Bool {
  @after.replays.all_changes(@before.replays, ((team_id, trace_id, _), _, now) => {
    replay = inside(now, team_id) else return true
    totals = @totals_of(team_id, trace_id) else return false
    if replay.progress is :done(report, _) { accounts_for(report, totals) } else { true }
  })
}

fn Change.replays_are_within_limit(self) -> Bool {
  @after.replays.all_changes(@before.replays, ((team_id, _, _), was, _) => {
    was is not none or @after.replays.count_under(team_id) <= 5000
  })
}

fn advances_replay(was: Replay?, now: Replay?) -> Bool {
  was is some(earlier)
    and earlier.progress is :pending(_)
    and now is some(later)
    and later == Replay { ..earlier, progress: later.progress }
}

fn has_settings_for(plan: [ChannelSetting], totals: [ChannelTotal]) -> Bool {
  plan.size == totals.size and every at in 0..plan.size { plan[at].channel == totals[at].channel }
}

fn accounts_for(report: [ChannelReport], totals: [ChannelTotal]) -> Bool {
  accounted = report.map(row => ChannelTotal {
    channel: row.channel,
    offered: Count {
      packets: row.passed.packets + row.delayed.packets + row.dropped.packets,
      bytes: row.passed.bytes + row.delayed.bytes + row.dropped.bytes,
    },
  })

  offered = report.map(row => ChannelTotal { channel: row.channel, offered: row.offered })
  accounted == totals and offered == totals
}

// Sizings.

fn Change.sizings_are_by_members(self) -> Bool {
  @after.sizings.all_changes(@before.sizings, ((team_id, _, _), was, now) => {
    @is_by_member_of(team_id)
      or (@is_by_job() and advances_sizing(inside(was, team_id), inside(now, team_id)))
  })
}

// A sizing that lacked a channel could never finish.
fn Change.sizings_cover_their_trace(self) -> Bool {
  @after.sizings.all_changes(@before.sizings, ((team_id, trace_id, _), was, now) => {
    goals = inside(now, team_id)?.goals else return true
    inside(was, team_id)?.goals == goals
      or (@totals_of(team_id, trace_id) is some(totals) and has_goals_for(goals, totals))
  })
}

fn Change.sizings_stay_done(self) -> Bool {
  @after.sizings.all_changes(@before.sizings, ((team_id, _, _), was, now) => {
    now is none or inside(was, team_id)?.progress is not some(:done(_))
  })
}

fn Change.sizings_are_within_limit(self) -> Bool {
  @after.sizings.all_changes(@before.sizings, ((team_id, _, _), was, _) => {
    was is not none or @after.sizings.count_under(team_id) <= 1000
  })
}

fn advances_sizing(was: Sizing?, now: Sizing?) -> Bool {
  now is some(later) and was == Sizing { ..later, progress: :pending }
}

fn has_goals_for(goals: [ChannelGoal], totals: [ChannelTotal]) -> Bool {
  goals.size == totals.size
    and every at in 0..goals.size { goals[at].channel == totals[at].channel }
}
