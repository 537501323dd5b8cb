// The routes for teams, which own everything else.
import error
import json { Json }
import server/http { Created, Request, Response, SignedIn }
import server/private_rows { Private }
import server/verbs { Verbs }
import ./access
import ./state { database, Name, State, Team }

const max_teams_per_member = 100
const max_members = 1000

pub fn add_routes(edit router: http.Router<Text>) {
  router.write("POST /teams", create)
  router.read("GET /teams", list)
  router.read("GET /teams/:team_id/members", list_members)
  router.write("PUT /teams/:team_id/invitations/:name", invite)
  router.write("POST /teams/:team_id/join", join)
  router.write("DELETE /teams/:team_id/members/:name", remove_member)
}

data NewTeam is Json { name: Name }
data TeamView is Json { id: Text, name: Text }
data TeamList is Json { teams: List<TeamView> }
data MemberList is Json { members: List<Text> }

fn create(caller: SignedIn<Text>, request: Request, new: NewTeam) -> Response {
  database.write(request, caller, (state, tx) => {
    check_room_for_team(state, tx.user_id)
    id = tx.new_id()
    state.teams.insert(id, Private(id, Team { name: new.name, member_ids: [tx.user_id] }))
    Created(TeamView { id, name: new.name }).respond()
  })
}

fn check_room_for_team(state: State, member_id: Str) {
  if state.team_ids_of(member_id).size >= max_teams_per_member {
    fail error.conflict("nobody can be in more than 100 teams", code: "too_many_teams")
  }
}

fn list(caller: SignedIn<Text>, request: Request) -> TeamList {
  database.read(request, state => TeamList {
    teams: state.team_ids_of(caller.id).map(id => {
      TeamView { id, name: access.viewer_for(state, caller.id, id).team(state).name }
    }),
  })
}

fn list_members(caller: SignedIn<Text>, request: Request, team_id: Str) -> MemberList {
  team = database.read(request, state => access.viewer_for(state, caller.id, team_id).team(state))
  accounts = database.members()
  MemberList {
    members: team.member_ids.map(id => (accounts.get(id) else panic("accounts are kept")).name),
  }
}

fn invite(caller: SignedIn<Text>, request: Request, team_id: Str, name: Str) -> Response {
  database.write(request, caller, (state, tx) => {
    var team = access.viewer_for(state, tx.user_id, team_id).team(state)
    invited_id = error.found(tx.members.by_name(name)).id
    if team.member_ids.has(invited_id) { return http.empty(204) }

    team.invitations[invited_id] = tx.user_id
    if team.member_ids.size + team.invitations.size > max_members {
      fail error.conflict("a team can have at most 1000 members", code: "too_many_members")
    }

    state.teams.put(team_id, Private(team_id, team))
    http.empty(204)
  })
}

fn join(caller: SignedIn<Text>, request: Request, team_id: Str) -> Response {
  database.write(request, caller, (state, tx) => {
    if state.is_member(tx.user_id, team_id) { return http.empty(204) }

    var team = access.invited_team(state, tx.user_id, team_id)
    check_room_for_team(state, tx.user_id)
    _ = team.invitations.swap_remove(tx.user_id)
    team.member_ids.push(tx.user_id)
    state.teams.put(team_id, Private(team_id, team))
    http.empty(204)
  })
}

// This also withdraws any invitation to or from that person. A team ends with its last member.
fn remove_member(caller: SignedIn<Text>, request: Request, team_id: Str, name: Str) -> Response {
  database.write(request, caller, (state, tx) => {
    var team = access.viewer_for(state, tx.user_id, team_id).team(state)

    // An older account may be named by an unconfirmed address, which `by_name` doesn't find.
    leaver_id = error.found(tx.members.any_by_name(name)).id
    if team.member_ids.has(leaver_id) { tx.withhold_stored_responses(leaver_id) }
    team.member_ids.retain(id => id != leaver_id)
    team.invitations.retain((to, by) => to != leaver_id and by != leaver_id)

    if team.member_ids.is_empty() {
      if state.traces.count_under(team_id) > 0 {
        fail error.conflict(
          "the last member can't leave a team that has traces",
          code: "last_member",
        )
      }

      state.teams.remove(team_id)
    } else {
      state.teams.put(team_id, Private(team_id, team))
    }

    http.empty(204)
  })
}
