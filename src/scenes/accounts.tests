// Which names may sign up, and that each of those can join and leave a team.
import server/http
import server/members
import server/saved_state
import server/scenarios { as_user, start }
import server/verbs { Verbs }
import ../main
import ../state { database }
import ./samples { burst }
import ./steps { add_trace, ask_to_sign_up, bring_in, log_in, sign_up, start_team, with_server }

// Earlier releases let an email address sign up.
fn serve_old_sign_up() {
  with saved_state.Store = database.open() {
    http.serve(
      "127.0.0.1",
      scenarios.port,
      http.Config {},
      main.sign_in,
      http.coded_errors,
      router => {
        router.write("POST /join", (_: http.Anyone<http.NoLimit>, request: http.Request) => {
          members.sign_up_by_name(request, database)
        })
      },
      store: database.upkeep(),
    )
  }
}

fn main_or_old_sign_up() -> u8 {
  if Env.get("OLD_SIGN_UP") != "1" { return main.main() }

  serve_old_sign_up() catch e { panic("{e}") }
  0
}

// These mean something in an address or a path, or change with case or Unicode's normal form.
const name_parts: List<Text> = [
  "a",
  "B",
  "@",
  ".",
  " ",
  "/",
  "\\",
  "%2F",
  "?",
  "#",
  ";",
  "+",
  "İ",
  "ß",
  "\u{301}",
  "＠",
]

type NamePart = Int where 0 <= it < name_parts.size
type OddName = List<NamePart> where 1 <= it.size <= 4

test "someone who is already named by an email address can be removed, and can leave"
    with scenarios {
  scenarios.run(main_or_old_sign_up, settings: ["OLD_SIGN_UP=1"], () => {
    for name in ["ann", "bob@example.com"] { _ = sign_up(name) }
    start(["OLD_SIGN_UP="])
    (ann, bob) = (log_in("ann"), log_in("bob@example.com"))
    for remover in [ann, bob] {
      team = start_team(bob)
      bring_in(bob, team, ann)
      trace_path = add_trace(ann, team, burst)
      expect remover.delete("{team}/members/bob@example.com").status() == 204
      expect ann.get("{team}/members").json_at("members") == `["ann"]`
      expect bob.get("{team}/traces").status() == 404 and bob.get(trace_path).status() == 404
    }

    expect ask_to_sign_up("bob@example.com").status() == 400
  })
}

test "a new name can't be an email address" with scenarios {
  with_server(() => {
    for name in ["bob@example.com", "e@f"] {
      refused = ask_to_sign_up(name)
      expect refused.status() == 400 and refused.text_at("message").contains("email address")
    }

    ann = sign_up("ann")
    team = start_team(ann)
    for name in ["@dee", "Bob Smith"] {
      bring_in(ann, team, sign_up(name))
      expect ann.delete("{team}/members/{name.percent_encode()}").status() == 204
      expect ann.get("{team}/members").json_at("members") == `["ann"]`
    }
  })
}

test "whoever can sign up can be invited, can be removed and can leave" (names: List<OddName>)
    with scenarios {
  set_time_limit(5m)
  with_server(() => {
    ann = sign_up("ann")
    team = start_team(ann)
    for parts in names {
      signed_up = ask_to_sign_up(parts.map(at => name_parts[at]).join(""))
      if signed_up.status() is 400 | 409 { continue }

      colleague = as_user(signed_up.text_at("name")).with_login(signed_up)
      for remover in [ann, colleague] {
        bring_in(ann, team, colleague)
        expect remover.delete("{team}/members/{colleague.name.percent_encode()}").status() == 204
        expect colleague.get("{team}/traces").status() == 404
      }
    }
  })
}
