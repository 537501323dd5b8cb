// The routes for teams, which own everything else.
import error
import json { Json }
import server/http { Created, Request, Response, SignedIn }
import server/private_rows { Private }
import server/verbs { Verbs }
import ./state { database, Name, State, Team }

const max_teams_per_member = 100

pub fn add_routes(edit router: http.Router<Text>) { router.write("POST /teams", create) }

data NewTeam is Json { name: Name }
data TeamView is Json { id: Text, name: Text }

fn create(caller: SignedIn<Text>, request: Request, new: NewTeam) -> Response {
  database.write(request, caller, (state, tx) => {
    check_room_for_team(state, tx.user_id)
    id = tx.new_id()
    state.teams.insert(id, Private(id, Team { name: new.name, member_ids: [tx.user_id] }))
    Created(TeamView { id, name: new.name }).respond()
  })
}

fn check_room_for_team(state: State, member_id: Str) {
  if state.team_ids_of(member_id).size >= max_teams_per_member {
    fail error.conflict("nobody can be in more than 100 teams", code: "too_many_teams")
  }
}
