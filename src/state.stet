// The stored data, and the rules that it follows. Rows are kept in memory, and each change is
// synced to a log on disk before its response is sent.
import server/private_rows { Private }
import server/saved_state { Tx }
import server/store

// What people call a team or a trace.
pub type Name = Text where 1 <= it.char_count() <= 200

// `invitations` has the id of each person who may join, with that of the member who invited them.
pub data Team { name: Name, member_ids: List<Text>, invitations: Map<Text, Text> = Map() }

// Each key is a person's id and the team's.
pub data TeamIndexes { seat: store.Index<(Text, Text)>, invitation: store.Index<(Text, Text)> }

pub TeamIndexes is store.Indexes<Text, Private<Team>> {
  fn add_keys(edit self, team_id: Text, stored: Private<Team>) {
    team = stored.read_for_index(@seat)
    for id in team.member_ids { @seat.add((id, team_id)) }
    for id, _ in team.invitations { @invitation.add((id, team_id)) }
  }
}

// Every row is private to its team, so a handler can only look inside one through access.stet.
pub type State {
  pub teams: store.Table<Text, Private<Team>, store.InMemory, TeamIndexes> = store.Table(),
}

pub State is store.Tables

pub const database = saved_state.Database<State>.new()

pub fn State.is_member(self, member_id: Str, team_id: Str) -> Bool {
  @teams.count_by(it => it.seat, (member_id, team_id)) > 0
}

pub fn State.is_invited(self, member_id: Str, team_id: Str) -> Bool {
  @teams.count_by(it => it.invitation, (member_id, team_id)) > 0
}

pub fn State.team_ids_of(self, member_id: Str) -> List<Text> {
  @teams.all_by(it => it.seat).under(member_id).keys()
}

pub State is saved_state.Stored {
  keeps_members = true

  // This runs after every change, whichever route or job made it. If a rule is broken, nothing is
  // saved.
  fn rules(before: State, after: State, edit tx: Tx) {
    State { teams } = after  // A new table won't compile until it's listed here.

    by_members = teams.all_changes(before.teams, (team_id, was, _) => {
      if was is none {
        after.is_member(tx.user_id, team_id)
      } else {
        before.is_member(tx.user_id, team_id)
          or (before.is_invited(tx.user_id, team_id) and after.is_member(tx.user_id, team_id))
      }
    })

    tx.guard_rule("only its members, and those who are joining, change a team", by_members)

    // A row's owner decides who can read it.
    true_owners = teams.all_changes(before.teams, (team_id, _, row) => is_owned_by(row, team_id))
    tx.guard_rule("a row belongs to the team in its key", true_owners)
  }
}

fn is_owned_by<T>(row: Private<T>?, team_id: Str) -> Bool {
  if row is some(stored) { stored.owner == team_id } else { true }
}
