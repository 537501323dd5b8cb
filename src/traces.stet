// The routes for a team's traces.
import json { Json }
import server/attachments
import server/http { Request, Response, SignedIn }
import server/private_rows { Private }
import server/rules
import server/verbs { Verbs }
import ./access
import ./checking
import ./ids
import ./state { database, Name, Trace }
import ./survey { ChannelTotal }

const max_trace_bytes = 1 << 30

pub fn add_routes(edit router: http.Router<Text>) {
  uploads = http.Options { max_body: max_trace_bytes, stream_body: true, time_limit: 2h }
  router.with(uploads, group => group.write_stream("POST /teams/:team_id/traces", upload))
  router.read("GET /teams/:team_id/traces", list)
  router.read("GET /teams/:team_id/traces/:trace_id", show)
  router.stream("GET /teams/:team_id/traces/:trace_id/file", download)
  router.write("DELETE /teams/:team_id/traces/:trace_id", delete)
}

// It has `channels` once it's ready, or a `problem` if it's invalid.
data TraceView is Json {
  id: Text,
  name: Text,
  size: Int,
  uploaded_at: Moment,
  status: Text,
  problem: Text? = none,
  channels: List<ChannelTotal>? = none,
}

fn summary(id: Str, found: Trace) -> TraceView {
  (status, problem) = match found.check {
    :checking => ("checking", none)
    :ready(_) => ("ready", none)
    :invalid(why) => ("invalid", some(why))
  }

  TraceView {
    id,
    name: found.name,
    size: found.file.blob.size,
    uploaded_at: found.uploaded_at,
    status,
    problem,
  }
}

fn in_full(id: Str, found: Trace) -> TraceView {
  var view = summary(id, found)
  if found.check is :ready(channels) { view.channels = channels }
  view
}

data Label is http.Query { name: Name }

// A file that's uploaded again is the same trace, with the same reports.
fn upload(
  caller: SignedIn<Text>,
  edit out: http.Stream,
  request: Request,
  team_id: Str,
  label: Label,
) {
  attachments.receive(
    request,
    rules.caller(caller),
    database.upload_folder(),
    max_trace_bytes,
    edit out,
    database,
    (state, tx) => access.viewer_for(state, tx.user_id, team_id).team_id(),
    (state, tx, file) => {
      viewer = access.viewer_for(state, tx.user_id, team_id)
      id = ids.of_contents(team_id, file.sha256)
      if viewer.find_trace(state, id) is some(known) {
        return http.json_of(200, in_full(id, known))
      }

      new = Trace { name: label.name, uploaded_at: tx.now, file, check: :checking }
      state.traces.insert(viewer.trace_key(id), Private(team_id, new))
      checking.request(edit tx, team_id, id)
      http.json_of(201, in_full(id, new))
    },
  )
}

data TraceList is Json { traces: List<TraceView> }

// The newest is first. A team's quota keeps this short enough for one response.
fn list(caller: SignedIn<Text>, request: Request, team_id: Str) -> TraceList {
  database.read(request, state => {
    viewer = access.viewer_for(state, caller.id, team_id)
    var views = List<TraceView>()
    for row in state.traces.all().under(team_id) {
      views.push(summary(row.key().1, viewer.open(row.value())))
    }

    TraceList { traces: views.sorted_by(view => view.uploaded_at).reversed() }
  })
}

fn show(caller: SignedIn<Text>, request: Request, team_id: Str, trace_id: Str) -> TraceView {
  database.read(request, state => {
    in_full(trace_id, access.viewer_for(state, caller.id, team_id).get_trace(state, trace_id))
  })
}

fn download(
  caller: SignedIn<Text>,
  edit out: http.Stream,
  request: Request,
  team_id: Str,
  trace_id: Str,
) {
  file = database.read(request, state => {
    access.viewer_for(state, caller.id, team_id).get_trace(state, trace_id).file
  })

  attachments.send(request, database.upload_folder(), file, "text/csv", "trace.csv", edit out)
}

fn delete(caller: SignedIn<Text>, request: Request, team_id: Str, trace_id: Str) -> Response {
  database.write(request, caller, (state, tx) => {
    viewer = access.viewer_for(state, tx.user_id, team_id)
    _ = viewer.get_trace(state, trace_id)
    state.traces.remove(viewer.trace_key(trace_id))
    _ = state.replays.remove_range(:under(viewer.trace_key(trace_id)))
    http.empty(204)
  })
}
