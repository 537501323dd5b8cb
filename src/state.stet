// The stored data, and the rules that it follows. Rows are kept in memory, and each change is
// synced to a log on disk before its response is sent.
import server/attachments
import server/private_rows { Private, Reader }
import server/saved_state { Tx }
import server/store
import ./packets { Count }
import ./replayer { ChannelReport, ChannelSetting }
import ./sizer { ChannelFinding, ChannelGoal }
import ./survey { ChannelTotal }

// What people call a team or a trace.
pub type Name = Text where 1 <= it.char_count() <= 200

// `invitations` has the id of each person who may join, with that of the member who invited them.
pub data Team { name: Name, member_ids: List<Text>, invitations: Map<Text, Text> = Map() }

// Each key is a person's id and the team's.
pub data TeamIndexes { seat: store.Index<(Text, Text)>, invitation: store.Index<(Text, Text)> }

pub TeamIndexes is store.Indexes<Text, Private<Team>> {
  fn add_keys(edit self, team_id: Text, stored: Private<Team>) {
    claim gains(old @seat, @seat, stored.read_for_index(@seat).member_ids, team_id)
    claim gains(
      old @invitation,
      @invitation,
      stored.read_for_index(@seat).invitations.keys(),
      team_id,
    )

    team = stored.read_for_index(@seat)
    add_people(edit @seat, team.member_ids, team_id)
    add_people(edit @invitation, team.invitations.keys(), team_id)
  }
}

fn add_people(edit index: store.Index<(Text, Text)>, ids: [Text], team_id: Text) {
  claim gains(old index, index, ids, team_id)

  for at, id in ids {
    // It has gained just the people so far.
    invariant gains(old index, index, ids[..at], team_id)

    index.add((id, team_id))
  }
}

// Whether `after` has the keys of `before`, and one for each of these people, and no others.
spec fn gains(
  before: store.Index<(Text, Text)>,
  after: store.Index<(Text, Text)>,
  ids: [Text],
  team_id: Text,
) -> Bool {
  every key: (Text, Text) {
    after.has(key) == (before.has(key) or (ids.has(key.0) and key.1 == team_id))
  }
}

pub type Check = checking | ready(channels: List<ChannelTotal>) | invalid(problem: Text)

// A file in DATA/traces.
pub data TraceFile { name: Text, size: Size, sha256: Text }

// The recording of one test run. Its key is its team's id and its own, which comes from its hash.
// `mend_count` lets a job tell that the file has been replaced since it began.
pub data Trace {
  name: Name,
  uploaded_at: Moment,
  file: TraceFile,
  check: Check,
  mend_count: Int = 0,
}

// These find a trace by its file's name, and add up the sizes of each team's files.
pub data TraceIndexes { file: store.Index<Text>, bytes: store.Index<Text> }

pub TraceIndexes is store.Indexes<(Text, Text), Private<Trace>> {
  fn add_keys(edit self, key: (Text, Text), stored: Private<Trace>) {
    file = stored.read_for_index(@file).file
    @file.add(file.name)
    @bytes.add_amount(key.0, file.size)
  }
}

// The ids of the team, the trace, and the replay or the sizing. The last comes from the plan or the
// goals, so a trace has only one for each.
pub type WorkKey = (Text, Text, Text)

// A replay's ledger is saved just before its report, and isn't shown until then.
pub type Progress =
  | pending(ledger: attachments.File?)
  | done(report: List<ChannelReport>, ledger: attachments.File)
  | over_quota
  | trace_damaged

pub data Replay { plan: List<ChannelSetting>, requested_at: Moment, progress: Progress }

// A team's id, a trace's id, and when the replay was asked for.
pub data ReplayIndexes { requested: store.Index<(Text, Text, Moment)> }

pub ReplayIndexes is store.Indexes<WorkKey, Private<Replay>> {
  fn add_keys(edit self, key: WorkKey, stored: Private<Replay>) {
    @requested.add((key.0, key.1, stored.read_for_index(@requested).requested_at))
  }
}

pub type SizingProgress = pending | done(findings: List<ChannelFinding>) | trace_damaged

pub data Sizing { goals: List<ChannelGoal>, requested_at: Moment, progress: SizingProgress }

pub Sizing is store.Row {
  version = 2
  fn upgrade(take old: SizingV1) -> Sizing {
    progress: SizingProgress = if old.findings is some(findings) {
      :done(findings)
    } else {
      :pending
    }

    Sizing { goals: old.goals, requested_at: old.requested_at, progress }
  }
}

data SizingV1 { goals: List<ChannelGoal>, requested_at: Moment, findings: List<ChannelFinding>? }
pub SizingV1 is store.Row

// A team's id, a trace's id, and when the sizing was asked for.
pub data SizingIndexes { requested: store.Index<(Text, Text, Moment)> }

pub SizingIndexes is store.Indexes<WorkKey, Private<Sizing>> {
  fn add_keys(edit self, key: WorkKey, stored: Private<Sizing>) {
    @requested.add((key.0, key.1, stored.read_for_index(@requested).requested_at))
  }
}

// Every row is private to its team, so a handler can only look inside one through access.stet.
pub type State {
  pub teams: store.Table<Text, Private<Team>, store.InMemory, TeamIndexes> = store.Table(),
  pub traces: store.Table<(Text, Text), Private<Trace>, store.InMemory, TraceIndexes> =
    store.Table(),
  pub replays: store.Table<WorkKey, Private<Replay>, store.InMemory, ReplayIndexes> = store.Table(),
  pub sizings: store.Table<WorkKey, Private<Sizing>, store.InMemory, SizingIndexes> = store.Table(),
}

pub State is store.Tables

pub const database = saved_state.Database<State>.new()

pub fn State.is_member(self, member_id: Str, team_id: Str) -> Bool {
  @teams.count_by(it => it.seat, (member_id, team_id)) > 0
}

pub fn State.is_invited(self, member_id: Str, team_id: Str) -> Bool {
  @teams.count_by(it => it.invitation, (member_id, team_id)) > 0
}

pub fn State.team_ids_of(self, member_id: Str) -> List<Text> {
  @teams.all_by(it => it.seat).under(member_id).keys()
}

pub fn State.has_trace_file(self, name: Str) -> Bool { @traces.count_by(it => it.file, name) > 0 }

pub fn State.trace_bytes_of(self, team_id: Str) -> Size { @traces.sum_by(it => it.bytes, team_id) }

pub State is saved_state.Stored {
  keeps_members = true
  keeps_jobs = true
  keeps_files = true

  // This runs after every change, whichever route or job made it. If a rule is broken, nothing is
  // saved.
  fn rules(before: State, after: State, edit tx: Tx) {
    // A new table won't compile until it's listed here.
    State { teams, traces, replays, sizings } = after

    by_members = teams.all_changes(before.teams, (team_id, was, _) => {
      if was is none {
        after.is_member(tx.user_id, team_id)
      } else {
        before.is_member(tx.user_id, team_id)
          or (before.is_invited(tx.user_id, team_id) and after.is_member(tx.user_id, team_id))
      }
    })

    kept_by_members =
      tx.keeps_rule("only its members, and those who are joining, change a team", by_members)
    proved require kept_by_members

    is_job = tx.user_id == ""
    traces_by_members = traces.all_changes(before.traces, ((team_id, _), was, now) => {
      reader = private_rows.read_as(team_id)
      before.is_member(tx.user_id, team_id)
        or (is_job and ends_check(inside(was, reader), inside(now, reader)))
    })

    kept_traces_by_members = tx.keeps_rule(
      "only members change a team's traces, apart from checking them",
      traces_by_members,
    )
    proved require kept_traces_by_members

    replays_by_members = replays.all_changes(before.replays, ((team_id, _, _), was, now) => {
      reader = private_rows.read_as(team_id)
      before.is_member(tx.user_id, team_id)
        or (is_job and advances(inside(was, reader), inside(now, reader)))
    })

    kept_replays_by_members = tx.keeps_rule(
      "only members change a team's replays, apart from running them",
      replays_by_members,
    )
    proved require kept_replays_by_members

    sizings_by_members = sizings.all_changes(before.sizings, ((team_id, _, _), was, now) => {
      reader = private_rows.read_as(team_id)
      before.is_member(tx.user_id, team_id)
        or (is_job and ends_sizing(inside(was, reader), inside(now, reader)))
    })

    kept_sizings_by_members = tx.keeps_rule(
      "only members change a team's sizings, apart from finishing them",
      sizings_by_members,
    )
    proved require kept_sizings_by_members

    // Kept reports are reused, so what they were made from has to stay as it was.
    traces_fixed = traces.all_changes(before.traces, ((team_id, _), was, now) => {
      reader = private_rows.read_as(team_id)
      earlier = inside(was, reader) else return true
      later = inside(now, reader) else return true
      later.file == earlier.file and (earlier.check is :checking or later.check == earlier.check)
    })

    kept_traces_fixed = tx.keeps_rule("a trace keeps its file, and is checked once", traces_fixed)
    proved require kept_traces_fixed

    // A replay that lacked a channel could never finish.
    planned = replays.all_changes(before.replays, ((team_id, trace_id, _), was, now) => {
      reader = private_rows.read_as(team_id)
      plan = inside(now, reader)?.plan else return true
      if inside(was, reader)?.plan == plan { return true }
      source = inside(traces.get((team_id, trace_id)), reader) else return false
      source.check is :ready(totals) and covers(plan, totals)
    })

    kept_planned =
      tx.keeps_rule("a replay has a setting for each channel of a valid trace", planned)
    proved require kept_planned

    // Nor could a sizing.
    aimed = sizings.all_changes(before.sizings, ((team_id, trace_id, _), was, now) => {
      reader = private_rows.read_as(team_id)
      goals = inside(now, reader)?.goals else return true
      if inside(was, reader)?.goals == goals { return true }
      source = inside(traces.get((team_id, trace_id)), reader) else return false
      source.check is :ready(totals) and has_goals_for(goals, totals)
    })

    kept_aimed = tx.keeps_rule("a sizing has a goal for each channel of a valid trace", aimed)
    proved require kept_aimed

    // The totals were counted by the trace's check, in a pass of its own.
    accounted = replays.all_changes(before.replays, ((team_id, trace_id, _), _, now) => {
      reader = private_rows.read_as(team_id)
      replay = inside(now, reader) else return true
      source = inside(traces.get((team_id, trace_id)), reader) else return false
      :ready(totals) = source.check else return false
      if replay.progress is :done(report, _) { accounts_for(report, totals) } else { true }
    })

    tx.guard_rule("a replay is of a valid trace, and reports exactly what that offered", accounted)

    balanced = replays.all_changes(before.replays, ((team_id, _, _), _, now) => {
      progress = inside(now, private_rows.read_as(team_id))?.progress
      if progress is some(:done(report, _)) { report.all(row => row.adds_up()) } else { true }
    })

    kept_balanced = tx.keeps_rule("each row of a report adds up", balanced)
    proved require kept_balanced

    no_orphans = traces.all_changes(before.traces, (key, _, now) => {
      now is not none or (replays.count_under(key) == 0 and sizings.count_under(key) == 0)
    })

    kept_no_orphans = tx.keeps_rule("a trace's replays and sizings are deleted with it", no_orphans)
    proved require kept_no_orphans

    no_lost_traces = teams.all_changes(before.teams, (team_id, _, now) => {
      now is not none or traces.count_under(team_id) == 0
    })

    kept_no_lost_traces = tx.keeps_rule("a team that has traces doesn't end", no_lost_traces)
    proved require kept_no_lost_traces

    reports_kept = replays.all_changes(before.replays, ((team_id, _, _), was, now) => {
      now is none or inside(was, private_rows.read_as(team_id))?.progress is not some(:done(_, _))
    })

    kept_reports_kept =
      tx.keeps_rule("a replay that's done is never run again or changed", reports_kept)
    proved require kept_reports_kept

    findings_kept = sizings.all_changes(before.sizings, ((team_id, _, _), was, now) => {
      now is none or inside(was, private_rows.read_as(team_id))?.progress is not some(:done(_))
    })

    kept_findings_kept =
      tx.keeps_rule("a sizing that's done is never run again or changed", findings_kept)
    proved require kept_findings_kept

    // A row's owner decides who can read it.
    true_owners = teams.all_changes(before.teams, (team_id, _, row) => is_owned_by(row, team_id))
      and traces.all_changes(before.traces, ((team_id, _), _, row) => is_owned_by(row, team_id))
      and replays.all_changes(
        before.replays,
        ((team_id, _, _), _, row) => is_owned_by(row, team_id),
      )
      and sizings.all_changes(
        before.sizings,
        ((team_id, _, _), _, row) => is_owned_by(row, team_id),
      )
    kept_true_owners = tx.keeps_rule("a row belongs to the team in its key", true_owners)
    proved require kept_true_owners

    few_traces = traces.all_changes(before.traces, ((team_id, _), _, _) => {
      traces.count_under(team_id) <= 1000
    })

    tx.guard_rule(
      "a team has at most 1,000 traces",
      few_traces,
      message: "a team can have at most 1000 traces",
    )

    few_replays = replays.all_changes(before.replays, ((team_id, _, _), was, _) => {
      was is not none or replays.count_under(team_id) <= 5000
    })

    tx.guard_rule(
      "a team has at most 5,000 replays",
      few_replays,
      message: "a team can have at most 5000 replays",
    )

    few_sizings = sizings.all_changes(before.sizings, ((team_id, _, _), was, _) => {
      was is not none or sizings.count_under(team_id) <= 1000
    })

    tx.guard_rule(
      "a team has at most 1,000 sizings",
      few_sizings,
      message: "a team can have at most 1000 sizings",
    )
  }
}

fn is_owned_by<T>(row: Private<T>?, team_id: Str) -> Bool {
  if row is some(stored) { stored.owner == team_id } else { true }
}

fn inside<T: Copy>(row: Private<T>?, reader: Reader) -> T? { try (try row).read(reader) }

fn ends_check(was: Trace?, now: Trace?) -> Bool {
  now is some(checked) and was == Trace { ..checked, check: :checking }
}

fn advances(was: Replay?, now: Replay?) -> Bool {
  was is some(earlier)
    and earlier.progress is :pending(_)
    and now is some(later)
    and later == Replay { ..earlier, progress: later.progress }
}

fn ends_sizing(was: Sizing?, now: Sizing?) -> Bool {
  now is some(sized) and was == Sizing { ..sized, progress: :pending }
}

fn covers(plan: [ChannelSetting], totals: [ChannelTotal]) -> Bool {
  plan.size == totals.size and every at in 0..plan.size { plan[at].channel == totals[at].channel }
}

fn has_goals_for(goals: [ChannelGoal], totals: [ChannelTotal]) -> Bool {
  goals.size == totals.size
    and every at in 0..goals.size { goals[at].channel == totals[at].channel }
}

fn accounts_for(report: [ChannelReport], totals: [ChannelTotal]) -> Bool {
  accounted = report.map(row => ChannelTotal {
    channel: row.channel,
    offered: Count {
      packets: row.passed.packets + row.delayed.packets + row.dropped.packets,
      bytes: row.passed.bytes + row.delayed.bytes + row.dropped.bytes,
    },
  })

  offered = report.map(row => ChannelTotal { channel: row.channel, offered: row.offered })
  accounted == totals and offered == totals
}
