// A service that replays telemetry traces through token buckets. NOTES.md has the rules.

import cores
import settings
import system
import server/attachments
import server/auth
import server/config
import server/http
import server/jobs
import server/members
import server/private_rows
import server/saved_state
import ./access
import ./accounts
import ./checking
import ./privacy
import ./replaying
import ./replays
import ./sizing
import ./sizings
import ./slices
import ./state { database }
import ./teams
import ./trace_files
import ./traces

// A team's rows can only be read for its members, its jobs and the store's rules. That takes this
// claim, those in access.stet and the `only` line in package.stet.
claim never uses private_rows.read_as except [
  access.viewer_for,
  access.invited_team,
  access.worker_for,
  state.State.rules,
]

claim never uses replaying.request except [replays.find_or_start]
claim never uses sizing.request except [sizings.find_or_start]

// Nothing is worked out from a trace's file except through slices.stet, which checks what it reads.
claim never uses trace_files.open except [
  slices.Slices.verified,
  slices.Slices.next,
  traces.download,
]

claim never uses jobs.Queue.add except [
  checking.request,
  replaying.request,
  sizing.request,
  trace_files.remove_later,
]

fn add_routes(edit router: http.Router<Text>) {
  accounts.add_routes(edit router)
  teams.add_routes(edit router)
  traces.add_routes(edit router)
  replays.add_routes(edit router)
  sizings.add_routes(edit router)
  router.background(checking.run)
  router.background(replaying.run)
  router.background(sizing.run)
  router.background(trace_files.run_removals)
  router.health("/healthz", () => true)
}

pub fn sign_in(request: http.SignInRequest) -> auth.SignIn<Text> {
  members.identify_caller(request, database.members())
}

// HOSTS lists the names that the server answers to, DATA is the folder for its data, and TEAM_BYTES
// is how much each team's traces may take, and as much again its ledgers.
pub fn main() {
  system.private_file_modes()  // so that this machine's other users can't read what it saves
  host = settings.host("HOST") else "127.0.0.1"
  port = settings.port("PORT") else 8080
  team_bytes = settings.int("TEAM_BYTES", 1, 1 << 50) else (100 << 30)
  files = attachments.Options { max_bytes_per_owner: team_bytes }
  http_config = http.Config {
    max_body: 65_536,
    logged_params: ["team_id", "trace_id", "replay_id", "sizing_id"],
  }

  // Check the settings first, since opening the data may upgrade it, and that can't be undone.
  http_config.validate(host)
  with saved_state.Store = database.open(saved_state.Options { files }),
      settings.Given = settings.give(traces.Quota { team_bytes }) {
    trace_files.prepare()
    cores.each(config.core_count(port), _ => {
      http.serve(
        host,
        port,
        http_config,
        sign_in,
        http.coded_errors,
        add_routes,
        store: database.upkeep(),
      )
    })
  }
}
