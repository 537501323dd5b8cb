// The routes for a team's traces.
import error
import json { Json }
import settings
import server/http { Request, Response, SignedIn }
import server/private_rows { Private }
import server/rules
import server/saved_state { Tx }
import server/slots
import server/verbs { Verbs }
import ./access
import ./checking
import ./ids
import ./state { database, Name, State, Trace, TraceFile }
import ./survey { ChannelTotal }
import ./trace_files

const max_trace_bytes = 1 << 30

// An upload doesn't count toward the quota until it has all arrived.
const uploads_at_once = slots.Limit { name: "uploads", max_per_key: 16 }

pub data Quota { team_bytes: Int }

pub fn add_routes(edit router: http.Router<Text>) {
  uploads = http.Options { max_body: max_trace_bytes, stream_body: true, time_limit: 2h }
  router.with(uploads, group => group.write_stream("POST /teams/:team_id/traces", upload))
  router.read("GET /teams/:team_id/traces", list)
  router.read("GET /teams/:team_id/traces/:trace_id", show)
  router.stream("GET /teams/:team_id/traces/:trace_id/file", download)
  router.with(http.Options { time_limit: 10m }, group => {
    group.write("DELETE /teams/:team_id/traces/:trace_id", delete)
  })
}

// It has `channels` once it's ready, or a `problem` if it's invalid.
pub data TraceView is Json {
  id: Text,
  name: Text,
  size: Int,
  uploaded_at: Moment,
  status: Text,
  problem: Text? = none,
  channels: List<ChannelTotal>? = none,
}

fn summary(id: Str, found: Trace) -> TraceView {
  (status, problem) = match found.check {
    :checking => ("checking", none)
    :ready(_) => ("ready", none)
    :invalid(why) => ("invalid", some(why))
  }

  TraceView {
    id,
    name: found.name,
    size: found.file.size,
    uploaded_at: found.uploaded_at,
    status,
    problem,
  }
}

fn in_full(id: Str, found: Trace) -> TraceView {
  var view = summary(id, found)
  if found.check is :ready(channels) { view.channels = channels }
  view
}

// Refuses a trace that isn't ready.
pub fn channels_of(source: Trace) -> List<ChannelTotal> {
  match source.check {
    :ready(channels) => channels
    :checking => fail error.conflict("the trace is still being checked", code: "trace_not_ready")
    :invalid(_) => fail error.conflict("the trace is invalid", code: "trace_invalid")
  }
}

data Label is http.Query { name: Name }

// A file that's uploaded again is the same trace, with the same reports. It replaces the stored
// one, which may be damaged.
fn upload(
  caller: SignedIn<Text>,
  edit out: http.Stream,
  request: Request,
  team_id: Str,
  label: Label,
) {
  // This refuses an outsider before any of their file is read.
  _ = database.read(request, state => access.viewer_for(state, caller.id, team_id).team(state))

  stored =
    slots.try_run(uploads_at_once, team_id, () => trace_files.store(() => out.next_chunk(request)))
  file = stored else fail error.new(429, "the team has too many uploads under way")
  quota = settings.Given<Quota>.get()
  id = ids.of_contents(team_id, file.sha256)
  found = database.change(rules.caller(caller), (state, tx) => {
    find_or_add(edit state, edit tx, team_id, id, label.name, file, quota)
  }) catch e {
    if e.had_no_effect() { trace_files.discard(file.name) }
    fail e
  }

  is_new = found.file == file
  if not is_new {
    trace_files.mend(found.file, file)
    database.change(
      rules.caller(caller),
      (state, tx) => record_mend(edit state, edit tx, team_id, id),
    )
  }

  out.send(http.json_of(if is_new { 201 } else { 200 }, in_full(id, found)))
}

fn find_or_add(
  edit state: State,
  edit tx: Tx,
  team_id: Str,
  id: Str,
  name: Name,
  file: TraceFile,
  quota: Quota,
) -> Trace {
  viewer = access.viewer_for(state, tx.user_id, team_id)
  if viewer.find_trace(state, id) is some(known) { return known }
  if state.trace_bytes_of(team_id) + file.size > quota.team_bytes {
    fail error.forbidden("the team's traces would take too much room", code: "over_quota")
  }

  new = Trace { name, uploaded_at: tx.now, file, check: :checking }
  state.traces.insert(viewer.trace_key(id), Private(team_id, new))
  checking.request(edit tx, team_id, id)
  new
}

fn record_mend(edit state: State, edit tx: Tx, team_id: Str, id: Str) {
  viewer = access.viewer_for(state, tx.user_id, team_id)
  var found = viewer.find_trace(state, id) else return
  found.mend_count += 1
  tx.allow_when_full()  // This adds no row.
  state.traces.put(viewer.trace_key(id), Private(team_id, found))
  if found.check is :checking { checking.retry(edit tx, team_id) }
}

pub data TraceList is Json { traces: List<TraceView> }

fn list(caller: SignedIn<Text>, request: Request, team_id: Str) -> TraceList {
  database.read(request, state => list_for(state, caller.id, team_id))
}

// The newest is first. A team's quota keeps this short enough for one response.
pub fn list_for(state: State, user_id: Str, team_id: Str) -> TraceList {
  viewer = access.viewer_for(state, user_id, team_id)
  var views = List<TraceView>()
  for row in state.traces.all().under(team_id) {
    views.push(summary(row.key().1, viewer.open(row.value())))
  }

  TraceList { traces: views.sorted_by(view => view.uploaded_at).reversed() }
}

fn show(caller: SignedIn<Text>, request: Request, team_id: Str, trace_id: Str) -> TraceView {
  database.read(request, state => view_for(state, caller.id, team_id, trace_id))
}

pub fn view_for(state: State, user_id: Str, team_id: Str, trace_id: Str) -> TraceView {
  in_full(trace_id, access.viewer_for(state, user_id, team_id).get_trace(state, trace_id))
}

fn download(
  caller: SignedIn<Text>,
  edit out: http.Stream,
  request: Request,
  team_id: Str,
  trace_id: Str,
) {
  file = database.read(request, state => file_for(state, caller.id, team_id, trace_id))
  head = http.user_file_download("text/csv", "trace.csv", [])
  opened = trace_files.open(file) catch e { fail e.no_effect_error() }
  out.send_file(request, opened, head)
}

pub fn file_for(state: State, user_id: Str, team_id: Str, trace_id: Str) -> TraceFile {
  access.viewer_for(state, user_id, team_id).get_trace(state, trace_id).file
}

// Every other writer waits for a change, and a replay's or a sizing's row may take a third of a
// megabyte.
const max_rows_per_change = 100

const too_many_rows_code = "too_many_rows"

// The write comes first, so that a request that repeats an idempotency key removes nothing.
fn delete(caller: SignedIn<Text>, request: Request, team_id: Str, trace_id: Str) -> Response {
  loop {
    return database.write(request, caller, (state, tx) => {
      remove_trace(edit state, edit tx, team_id, trace_id)
      http.empty(204)
    }) catch e {
      if e.client_code() != too_many_rows_code { fail e }

      database.change(rules.caller(caller), (state, tx) => {
        key = access.viewer_for(state, tx.user_id, team_id).trace_key(trace_id)
        removed = state.replays.remove_range(:under(key), max_rows_per_change)
        _ = state.sizings.remove_range(:under(key), max_rows_per_change - removed.size)
      })

      continue
    }
  }
}

fn remove_trace(edit state: State, edit tx: Tx, team_id: Str, trace_id: Str) {
  viewer = access.viewer_for(state, tx.user_id, team_id)
  key = viewer.trace_key(trace_id)
  if state.replays.count_under(key) + state.sizings.count_under(key) > max_rows_per_change {
    tx.rollback()  // This lets the request try its write again.
    fail error.conflict(code: too_many_rows_code)
  }

  trace_files.remove_later(edit tx, team_id, viewer.get_trace(state, trace_id).file)
  state.traces.remove(key)
  _ = state.replays.remove_range(:under(key))
  _ = state.sizings.remove_range(:under(key))
}
