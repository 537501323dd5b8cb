// The stored data. Rows are kept in memory, and each change is synced to a log on disk before its
// response is sent.
part state_rules

import server/attachments
import server/private_rows { Private, Reader }
import server/saved_state { Tx }
import server/store
import ./packets { Count }
import ./replayer { ChannelReport, ChannelSetting }
import ./sizer { ChannelFinding, ChannelGoal }
import ./survey { ChannelTotal }

// What people call a team or a trace.
pub type Name = Text where 1 <= it.char_count() <= 200

// `invitations` has the id of each person who may join, with that of the member who invited them.
pub data Team { name: Name, member_ids: List<Text>, invitations: Map<Text, Text> = Map() }

// Each key is a person's id and the team's.
pub data TeamIndexes { seat: store.Index<(Text, Text)>, invitation: store.Index<(Text, Text)> }

pub TeamIndexes is store.Indexes<Text, Private<Team>> {
  fn add_keys(edit self, team_id: Text, stored: Private<Team>) {
    claim gains(old @seat, @seat, stored.read_for_index(@seat).member_ids, team_id)
    claim gains(
      old @invitation,
      @invitation,
      stored.read_for_index(@seat).invitations.keys(),
      team_id,
    )

    team = stored.read_for_index(@seat)
    add_people(edit @seat, team.member_ids, team_id)
    add_people(edit @invitation, team.invitations.keys(), team_id)
  }
}

fn add_people(edit index: store.Index<(Text, Text)>, ids: [Text], team_id: Text) {
  claim gains(old index, index, ids, team_id)

  for at, id in ids {
    // It has gained just the people so far.
    invariant gains(old index, index, ids[..at], team_id)

    index.add((id, team_id))
  }
}

// Whether `after` has the keys of `before`, and one for each of these people, and no others.
spec fn gains(
  before: store.Index<(Text, Text)>,
  after: store.Index<(Text, Text)>,
  ids: [Text],
  team_id: Text,
) -> Bool {
  every key: (Text, Text) {
    after.has(key) == (before.has(key) or (ids.has(key.0) and key.1 == team_id))
  }
}

pub type Check = checking | ready(channels: List<ChannelTotal>) | invalid(problem: Text)

// A file in DATA/traces.
pub data TraceFile { name: Text, size: Size, sha256: Text }

// The recording of one test run. Its key is its team's id and its own, which comes from its hash.
// `mend_count` lets a job tell that the file has been replaced since it began.
pub data Trace {
  name: Name,
  uploaded_at: Moment,
  file: TraceFile,
  check: Check,
  mend_count: Int = 0,
}

// These find a trace by its file's name, and add up the sizes of each team's files.
pub data TraceIndexes { file: store.Index<Text>, bytes: store.Index<Text> }

pub TraceIndexes is store.Indexes<(Text, Text), Private<Trace>> {
  fn add_keys(edit self, key: (Text, Text), stored: Private<Trace>) {
    file = stored.read_for_index(@file).file
    @file.add(file.name)
    @bytes.add_amount(key.0, file.size)
  }
}

// The ids of the team, the trace, and the replay or the sizing. The last comes from the plan or the
// goals, so a trace has only one for each.
pub type WorkKey = (Text, Text, Text)

// A replay's ledger is saved just before its report, and isn't shown until then.
pub type ReplayProgress =
  | pending(ledger: attachments.File?)
  | done(report: List<ChannelReport>, ledger: attachments.File)
  | over_quota
  | trace_damaged

pub data Replay { plan: List<ChannelSetting>, requested_at: Moment, progress: ReplayProgress }

// A team's id, a trace's id, and when the replay was asked for.
pub data ReplayIndexes { requested: store.Index<(Text, Text, Moment)> }

pub ReplayIndexes is store.Indexes<WorkKey, Private<Replay>> {
  fn add_keys(edit self, key: WorkKey, stored: Private<Replay>) {
    @requested.add((key.0, key.1, stored.read_for_index(@requested).requested_at))
  }
}

pub type SizingProgress = pending | done(findings: List<ChannelFinding>) | trace_damaged

pub data Sizing { goals: List<ChannelGoal>, requested_at: Moment, progress: SizingProgress }

pub Sizing is store.Row {
  version = 2
  fn upgrade(take old: SizingV1) -> Sizing {
    progress: SizingProgress = if old.findings is some(findings) {
      :done(findings)
    } else {
      :pending
    }

    Sizing { goals: old.goals, requested_at: old.requested_at, progress }
  }
}

data SizingV1 { goals: List<ChannelGoal>, requested_at: Moment, findings: List<ChannelFinding>? }
pub SizingV1 is store.Row

// A team's id, a trace's id, and when the sizing was asked for.
pub data SizingIndexes { requested: store.Index<(Text, Text, Moment)> }

pub SizingIndexes is store.Indexes<WorkKey, Private<Sizing>> {
  fn add_keys(edit self, key: WorkKey, stored: Private<Sizing>) {
    @requested.add((key.0, key.1, stored.read_for_index(@requested).requested_at))
  }
}

// Every row is private to its team, so a handler can only look inside one through access.stet.
pub type State {
  pub teams: store.Table<Text, Private<Team>, store.InMemory, TeamIndexes> = store.Table(),
  pub traces: store.Table<(Text, Text), Private<Trace>, store.InMemory, TraceIndexes> =
    store.Table(),
  pub replays: store.Table<WorkKey, Private<Replay>, store.InMemory, ReplayIndexes> = store.Table(),
  pub sizings: store.Table<WorkKey, Private<Sizing>, store.InMemory, SizingIndexes> = store.Table(),
}

pub State is store.Tables

pub const database = saved_state.Database<State>.new()

pub fn State.is_member(self, member_id: Str, team_id: Str) -> Bool {
  @teams.count_by(it => it.seat, (member_id, team_id)) > 0
}

pub fn State.is_invited(self, member_id: Str, team_id: Str) -> Bool {
  @teams.count_by(it => it.invitation, (member_id, team_id)) > 0
}

pub fn State.team_ids_of(self, member_id: Str) -> List<Text> {
  @teams.all_by(it => it.seat).under(member_id).keys()
}

pub fn State.has_trace_file(self, name: Str) -> Bool { @traces.count_by(it => it.file, name) > 0 }

pub fn State.trace_bytes_of(self, team_id: Str) -> Size { @traces.sum_by(it => it.bytes, team_id) }
