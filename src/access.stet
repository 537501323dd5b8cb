// Who may do what. Any member of a team may do anything with it, and nobody else can tell that it
// exists. Handlers look inside rows only through these functions.
import error
import server/private_rows { Private, Reader }
import ./state { Replay, Sizing, State, Team, Trace, WorkKey }

// A member at work in one of their teams, or a job at work for one.
pub check Viewer { reader: Reader }

pub fn viewer_for(state: State, member_id: Str, team_id: Str) -> Viewer {
  claim succeeds == state.is_member(member_id, team_id)
  claim if succeeds { result.reader.owner == team_id }

  if not state.is_member(member_id, team_id) { fail error.not_found() }
  Viewer { reader: private_rows.read_as(team_id) }
}

// For the background jobs alone, as package.stet says.
pub fn worker_for(team_id: Str) -> Viewer { Viewer { reader: private_rows.read_as(team_id) } }

pub fn Viewer.team_id(self) -> Str { @reader.owner }

// Looks inside a row that was found under the viewer's team.
pub fn Viewer.open<T>(self, stored: Private<T>) -> read T {
  stored.read(@reader) else panic("a row belongs to the team in its key")
}

pub fn Viewer.team(self, state: State) -> Team { @open(error.found(state.teams.get(@team_id()))) }

pub fn Viewer.trace_key(self, trace_id: Str) -> (Text, Text) { (@team_id(), trace_id) }

pub fn Viewer.find_trace(self, state: State, trace_id: Str) -> Trace? {
  @open(try state.traces.get(@trace_key(trace_id)))
}

pub fn Viewer.get_trace(self, state: State, trace_id: Str) -> Trace {
  error.found(@find_trace(state, trace_id))
}

pub fn Viewer.work_key(self, trace_id: Str, id: Str) -> WorkKey { (@team_id(), trace_id, id) }

pub fn Viewer.find_replay(self, state: State, key: WorkKey) -> Replay? {
  @open(try state.replays.get(key))
}

pub fn Viewer.get_replay(self, state: State, trace_id: Str, replay_id: Str) -> Replay {
  error.found(@find_replay(state, @work_key(trace_id, replay_id)))
}

pub fn Viewer.find_sizing(self, state: State, key: WorkKey) -> Sizing? {
  @open(try state.sizings.get(key))
}

pub fn Viewer.get_sizing(self, state: State, trace_id: Str, sizing_id: Str) -> Sizing {
  error.found(@find_sizing(state, @work_key(trace_id, sizing_id)))
}

// The team that someone is about to join. They get no Viewer until they have.
pub fn invited_team(state: State, member_id: Str, team_id: Str) -> Team {
  claim if succeeds { state.is_invited(member_id, team_id) }

  if not state.is_invited(member_id, team_id) { fail error.not_found() }
  Viewer { reader: private_rows.read_as(team_id) }.team(state)
}
