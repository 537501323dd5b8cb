// The routes for a trace's replays.
import error
import json { Json }
import server/attachments
import server/http { Request, Response, SignedIn }
import server/private_rows { Private }
import server/saved_state { Tx }
import server/verbs { Verbs }
import ./access { Viewer }
import ./replayer { ChannelReport, ChannelSetting }
import ./replaying { Replays }
import ./shaper { Setting }
import ./state { database, Replay, State, Trace, WorkKey }
import ./traces
import ./waiting { Need }
import ./work_requests { WantedPage }

pub fn add_routes(edit router: http.Router<Text>) {
  router.with(work_requests.create_options, group => {
    group.write("POST /teams/:team_id/traces/:trace_id/replays", create)
  })

  router.read("GET /teams/:team_id/traces/:trace_id/replays", list)
  router.read("GET /teams/:team_id/traces/:trace_id/replays/:replay_id", show)
  router.write("DELETE /teams/:team_id/traces/:trace_id/replays/:replay_id", delete)
  router.stream("GET /teams/:team_id/traces/:trace_id/replays/:replay_id/ledger", download_ledger)
}

// It has a `report` once it's done.
pub data ReplayView is Json {
  id: Text,
  requested_at: Moment,
  status: Text,
  settings: Map<Text, Setting>,
  report: List<ChannelReport>? = none,
}

fn summary(id: Str, replay: Replay) -> ReplayView {
  status = match replay.progress {
    :pending(_) => "pending"
    :done(_, _) => "done"
    :over_quota => "over_quota"
    :trace_damaged => "trace_damaged"
  }

  settings = Map.of(replay.plan, each => (each.channel, each.setting))
  ReplayView { id, requested_at: replay.requested_at, status, settings }
}

fn in_full(id: Str, replay: Replay) -> ReplayView {
  var view = summary(id, replay)
  if replay.progress is :done(report, _) { view.report = report }
  view
}

data NewReplay is Json { settings: Map<Text, Setting> }

// The plan has just the trace's channels, in the trace's order, so two requests that mean the same
// get the same plan.
pub fn plan_for(source: Trace, settings: Map<Text, Setting>) -> List<ChannelSetting> {
  claim if succeeds {
    every each in result { settings.get(each.channel) == each.setting }
  }

  plan = traces.channels_of(source).map(total => ChannelSetting {
    channel: total.channel,
    setting: error.check_field(
      "settings.{total.channel}",
      settings.get(total.channel),
      "is needed",
    ),
  })

  work_requests.check_queues(plan.sum(each => each.setting.queue_packets))
  plan
}

// If this trace and plan were asked for before, that replay is the answer, and no other is started.
fn create(
  caller: SignedIn<Text>,
  request: Request,
  team_id: Str,
  trace_id: Str,
  new: NewReplay,
) -> Response {
  database.write(request, caller, (state, tx) => {
    viewer = access.viewer_for(state, tx.user_id, team_id)
    source = viewer.get_trace(state, trace_id)
    plan = plan_for(source, new.settings)
    id = work_requests.id_of(trace_id, plan)
    need = Replays.need_for(source, plan)
    replay = find_or_start(edit state, edit tx, viewer, viewer.work_key(trace_id, id), plan, need)
    http.json_of(if replay.progress is :done(_, _) { 200 } else { 202 }, in_full(id, replay))
  })
}

// Nothing else starts a replay, as main.stet says.
pub fn find_or_start(
  edit state: State,
  edit tx: Tx,
  viewer: Viewer,
  key: WorkKey,
  plan: List<ChannelSetting>,
  need: Need,
) -> Replay {
  claim if viewer.find_replay(old state, key) is some(known)
      and known.progress is :pending(_) | :done(_, _) {
    result == known and identical(state, old state) and replaying.request never called
  } else {
    result.plan == plan
      and result.progress is :pending(_)
      and viewer.find_replay(state, key) == result
      and replaying.request.calls.size == 1
  }

  claim before replaying.request(_, wanted, _) { wanted == key }

  // Any other has no report, and the team may since have made room, or mended the trace.
  if viewer.find_replay(state, key) is some(known) and known.progress is :pending(_) | :done(_, _) {
    return known
  }

  replay = Replay { plan, requested_at: tx.now, progress: :pending(none) }
  state.replays.put(key, Private(viewer.team_id(), replay))
  replaying.request(edit tx, key, need)
  replay
}

pub data ReplayList is Json { replays: List<ReplayView>, next: Text? }

fn list(
  caller: SignedIn<Text>,
  request: Request,
  team_id: Str,
  trace_id: Str,
  wanted: WantedPage,
) -> ReplayList {
  database.read(request, state => list_for(state, caller.id, team_id, trace_id, wanted))
}

// The newest is first.
pub fn list_for(
  state: State,
  user_id: Str,
  team_id: Str,
  trace_id: Str,
  wanted: WantedPage,
) -> ReplayList {
  viewer = access.viewer_for(state, user_id, team_id)
  _ = viewer.get_trace(state, trace_id)
  rows = state.replays.all_by(it => it.requested).under(viewer.trace_key(trace_id)).reversed()
  page =
    rows.page(wanted.from, wanted.limit, ((_, _, id), stored) => summary(id, viewer.open(stored)))
  ReplayList { replays: page.items, next: page.next }
}

fn show(
  caller: SignedIn<Text>,
  request: Request,
  team_id: Str,
  trace_id: Str,
  replay_id: Str,
) -> ReplayView {
  database.read(request, state => view_for(state, caller.id, team_id, trace_id, replay_id))
}

pub fn view_for(
  state: State,
  user_id: Str,
  team_id: Str,
  trace_id: Str,
  replay_id: Str,
) -> ReplayView {
  viewer = access.viewer_for(state, user_id, team_id)
  in_full(replay_id, viewer.get_replay(state, trace_id, replay_id))
}

fn download_ledger(
  caller: SignedIn<Text>,
  edit out: http.Stream,
  request: Request,
  team_id: Str,
  trace_id: Str,
  replay_id: Str,
) {
  ledger =
    database.read(request, state => ledger_for(state, caller.id, team_id, trace_id, replay_id))
  attachments.send(
    request,
    database.upload_folder(),
    ledger,
    "application/gzip",
    "ledger.csv.gz",
    edit out,
  )
}

pub fn ledger_for(
  state: State,
  user_id: Str,
  team_id: Str,
  trace_id: Str,
  replay_id: Str,
) -> attachments.File {
  replay = access.viewer_for(state, user_id, team_id).get_replay(state, trace_id, replay_id)
  :done(_, file) =
    replay.progress else fail error.conflict("the replay isn't done", code: "not_done")
  file
}

// If it's running, it stops at its next turn, unless it has been asked for again by then.
fn delete(
  caller: SignedIn<Text>,
  request: Request,
  team_id: Str,
  trace_id: Str,
  replay_id: Str,
) -> Response {
  database.write(request, caller, (state, tx) => {
    viewer = access.viewer_for(state, tx.user_id, team_id)
    _ = viewer.get_replay(state, trace_id, replay_id)
    state.replays.remove(viewer.work_key(trace_id, replay_id))
    http.empty(204)
  })
}
