// Proves that reading traces, replays and sizings tells nobody about those of a team that they
// aren't in. Nothing calls this code. Each GET under a team's /traces has a function here.
//
// The lists are covered only when the user asks for another team's, since a proof can't tell
// that a walk finds the same rows in a table that has changed. main.tests has the rest.
import error
import server/private_rows { Private }
import ./replays { ReplayList, ReplayView }
import ./sizings { SizingList, SizingView }
import ./state { Replay, Sizing, State, Trace, TraceFile }
import ./traces { TraceList, TraceView }
import ./work_requests { WantedPage }

// A row is added, replaced or, if it's none, removed.
pub type Row =
  | of_trace(trace_id: Text, row: Private<Trace>?)
  | of_replay(trace_id: Text, replay_id: Text, row: Private<Replay>?)
  | of_sizing(trace_id: Text, sizing_id: Text, row: Private<Sizing>?)

pub data Change { team_id: Text, row: Row }

pub fn trace_list_hides(
  edit state: State,
  user_id: Str,
  hidden: Change,
  team_id: Str,
) -> ProofOnly<Bool> fails nothing {
  claim result

  if state.is_member(user_id, team_id) { return proof_only(true) }
  is_unaffected(edit state, user_id, hidden, it => traces.list_for(it, user_id, team_id))
}

pub fn trace_hides(
  edit state: State,
  user_id: Str,
  hidden: Change,
  team_id: Str,
  trace_id: Str,
) -> ProofOnly<Bool> fails nothing {
  claim result

  is_unaffected(edit state, user_id, hidden, it => traces.view_for(it, user_id, team_id, trace_id))
}

pub fn trace_file_hides(
  edit state: State,
  user_id: Str,
  hidden: Change,
  team_id: Str,
  trace_id: Str,
) -> ProofOnly<Bool> fails nothing {
  claim result

  is_unaffected(edit state, user_id, hidden, it => traces.file_for(it, user_id, team_id, trace_id))
}

pub fn replay_list_hides(
  edit state: State,
  user_id: Str,
  hidden: Change,
  team_id: Str,
  trace_id: Str,
  wanted: WantedPage,
) -> ProofOnly<Bool> fails nothing {
  claim result

  if state.is_member(user_id, team_id) { return proof_only(true) }
  is_unaffected(
    edit state,
    user_id,
    hidden,
    it => replays.list_for(it, user_id, team_id, trace_id, wanted),
  )
}

pub fn replay_hides(
  edit state: State,
  user_id: Str,
  hidden: Change,
  team_id: Str,
  trace_id: Str,
  replay_id: Str,
) -> ProofOnly<Bool> fails nothing {
  claim result

  is_unaffected(
    edit state,
    user_id,
    hidden,
    it => replays.view_for(it, user_id, team_id, trace_id, replay_id),
  )
}

pub fn ledger_hides(
  edit state: State,
  user_id: Str,
  hidden: Change,
  team_id: Str,
  trace_id: Str,
  replay_id: Str,
) -> ProofOnly<Bool> fails nothing {
  claim result

  is_unaffected(
    edit state,
    user_id,
    hidden,
    it => replays.ledger_for(it, user_id, team_id, trace_id, replay_id),
  )
}

pub fn sizing_list_hides(
  edit state: State,
  user_id: Str,
  hidden: Change,
  team_id: Str,
  trace_id: Str,
  wanted: WantedPage,
) -> ProofOnly<Bool> fails nothing {
  claim result

  if state.is_member(user_id, team_id) { return proof_only(true) }
  is_unaffected(
    edit state,
    user_id,
    hidden,
    it => sizings.list_for(it, user_id, team_id, trace_id, wanted),
  )
}

pub fn sizing_hides(
  edit state: State,
  user_id: Str,
  hidden: Change,
  team_id: Str,
  trace_id: Str,
  sizing_id: Str,
) -> ProofOnly<Bool> fails nothing {
  claim result

  is_unaffected(
    edit state,
    user_id,
    hidden,
    it => sizings.view_for(it, user_id, team_id, trace_id, sizing_id),
  )
}

// Whether `read_it` gives the same reply or refusal after the change, if the user isn't in its
// team.
inline fn is_unaffected<T: Copy + Owned>(
  edit state: State,
  user_id: Str,
  hidden: Change,
  read_it: fn(State) -> T fails error.Error,
) -> ProofOnly<Bool> {
  if state.is_member(user_id, hidden.team_id) { return proof_only(true) }

  before = answer(() => read_it(state))
  apply(edit state, hidden.team_id, hidden.row)
  after = answer(() => read_it(state))
  proof_only(identical(before, after))
}

type Answer<T> = replied(T) | refused(error.Error)

inline fn answer<T>(reply: fn() -> T fails error.Error) -> Answer<T> {
  :replied(reply() catch refusal { return :refused(refusal) })
}

fn apply(edit state: State, team_id: Text, row: Row) {
  match row {
    :of_trace(id, some(new)) => state.traces.put((team_id, id), new)
    :of_trace(id, none) => state.traces.remove((team_id, id))
    :of_replay(id, replay_id, some(new)) => state.replays.put((team_id, id, replay_id), new)
    :of_replay(id, replay_id, none) => state.replays.remove((team_id, id, replay_id))
    :of_sizing(id, sizing_id, some(new)) => state.sizings.put((team_id, id, sizing_id), new)
    :of_sizing(id, sizing_id, none) => state.sizings.remove((team_id, id, sizing_id))
  }
}
