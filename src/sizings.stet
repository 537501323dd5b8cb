// The routes for a trace's sizings.
import error
import json { Json }
import server/http { Request, Response, SignedIn }
import server/private_rows { Private }
import server/saved_state { Tx }
import server/verbs { Verbs }
import ./access { Viewer }
import ./search { Goal, Unmet }
import ./shaper { Setting }
import ./sizer { ChannelFinding, ChannelGoal }
import ./sizing { Sizings }
import ./state { database, Sizing, State, Trace, WorkKey }
import ./traces
import ./waiting { Need }
import ./work_requests { WantedPage }

pub fn add_routes(edit router: http.Router<Text>) {
  router.with(work_requests.create_options, group => {
    group.write("POST /teams/:team_id/traces/:trace_id/sizings", create)
  })

  router.read("GET /teams/:team_id/traces/:trace_id/sizings", list)
  router.read("GET /teams/:team_id/traces/:trace_id/sizings/:sizing_id", show)
  router.write("DELETE /teams/:team_id/traces/:trace_id/sizings/:sizing_id", delete)
}

// It has a total only if every channel's goal can be met.
pub data ResultView is Json {
  settings: Map<Text, Setting> = Map(),
  unmet: Map<Text, Unmet> = Map(),
  total_bytes_per_second: Int? = none,
}

fn result_of(findings: [ChannelFinding]) -> ResultView {
  var view = ResultView {}, total = 0
  for each in findings {
    match each.finding {
      :met(setting) => {
        view.settings[each.channel] = setting
        total += setting.bytes_per_second
      }
      :unmet(why) => view.unmet[each.channel] = why
    }
  }

  if view.unmet.is_empty() { view.total_bytes_per_second = total }
  view
}

// It has a `result` once it's done. In a list, it has just that result's total.
pub data SizingView is Json {
  id: Text,
  requested_at: Moment,
  status: Text,
  goals: Map<Text, Goal>,
  result: ResultView? = none,
  total_bytes_per_second: Int? = none,
}

fn in_full(id: Str, found: Sizing) -> SizingView {
  (status, result) = match found.progress {
    :pending => ("pending", none)
    :done(findings) => ("done", some(result_of(findings)))
    :trace_damaged => ("trace_damaged", none)
  }

  SizingView {
    id,
    requested_at: found.requested_at,
    status,
    goals: Map.of(found.goals, each => (each.channel, each.goal)),
    result,
  }
}

fn summary(id: Str, found: Sizing) -> SizingView {
  view = in_full(id, found)
  SizingView { ..view, result: none, total_bytes_per_second: view.result?.total_bytes_per_second }
}

data NewSizing is Json { goals: Map<Text, Goal> }

// The list has just the trace's channels, in the trace's order, so two requests that mean the same
// get the same list.
pub fn goals_for(source: Trace, wanted: Map<Text, Goal>) -> List<ChannelGoal> {
  claim if succeeds {
    every each in result { wanted.get(each.channel) == each.goal }
  }

  goals = traces.channels_of(source).map(total => ChannelGoal {
    channel: total.channel,
    goal: error.check_field("goals.{total.channel}", wanted.get(total.channel), "is needed"),
  })

  work_requests.check_queues(goals.sum(each => each.goal.queue_packets))
  goals
}

// If this trace and goals were asked for before, that sizing is the answer, and no other is
// started.
fn create(
  caller: SignedIn<Text>,
  request: Request,
  team_id: Str,
  trace_id: Str,
  new: NewSizing,
) -> Response {
  database.write(request, caller, (state, tx) => {
    viewer = access.viewer_for(state, tx.user_id, team_id)
    source = viewer.get_trace(state, trace_id)
    goals = goals_for(source, new.goals)
    id = work_requests.id_of(trace_id, goals)
    need = Sizings.need_for(source, goals)
    found = find_or_start(edit state, edit tx, viewer, viewer.work_key(trace_id, id), goals, need)
    http.json_of(if found.progress is :done(_) { 200 } else { 202 }, in_full(id, found))
  })
}

// Nothing else starts a sizing, as main.stet says.
pub fn find_or_start(
  edit state: State,
  edit tx: Tx,
  viewer: Viewer,
  key: WorkKey,
  goals: List<ChannelGoal>,
  need: Need,
) -> Sizing {
  claim if viewer.find_sizing(old state, key) is some(known)
      and known.progress is not :trace_damaged {
    result == known and identical(state, old state) and sizing.request never called
  } else {
    result.goals == goals
      and result.progress is :pending
      and viewer.find_sizing(state, key) == result
      and sizing.request.calls.size == 1
  }

  claim before sizing.request(_, wanted, _) { wanted == key }

  if viewer.find_sizing(state, key) is some(known) and known.progress is not :trace_damaged {
    return known
  }

  new = Sizing { goals, requested_at: tx.now, progress: :pending }
  state.sizings.put(key, Private(viewer.team_id(), new))
  sizing.request(edit tx, key, need)
  new
}

pub data SizingList is Json { sizings: List<SizingView>, next: Text? }

fn list(
  caller: SignedIn<Text>,
  request: Request,
  team_id: Str,
  trace_id: Str,
  wanted: WantedPage,
) -> SizingList {
  database.read(request, state => list_for(state, caller.id, team_id, trace_id, wanted))
}

// The newest is first.
pub fn list_for(
  state: State,
  user_id: Str,
  team_id: Str,
  trace_id: Str,
  wanted: WantedPage,
) -> SizingList {
  viewer = access.viewer_for(state, user_id, team_id)
  _ = viewer.get_trace(state, trace_id)
  rows = state.sizings.all_by(it => it.requested).under(viewer.trace_key(trace_id)).reversed()
  page =
    rows.page(wanted.from, wanted.limit, ((_, _, id), stored) => summary(id, viewer.open(stored)))
  SizingList { sizings: page.items, next: page.next }
}

fn show(
  caller: SignedIn<Text>,
  request: Request,
  team_id: Str,
  trace_id: Str,
  sizing_id: Str,
) -> SizingView {
  database.read(request, state => view_for(state, caller.id, team_id, trace_id, sizing_id))
}

pub fn view_for(
  state: State,
  user_id: Str,
  team_id: Str,
  trace_id: Str,
  sizing_id: Str,
) -> SizingView {
  viewer = access.viewer_for(state, user_id, team_id)
  in_full(sizing_id, viewer.get_sizing(state, trace_id, sizing_id))
}

// If it's running, it stops at its next turn, unless it has been asked for again by then.
fn delete(
  caller: SignedIn<Text>,
  request: Request,
  team_id: Str,
  trace_id: Str,
  sizing_id: Str,
) -> Response {
  database.write(request, caller, (state, tx) => {
    viewer = access.viewer_for(state, tx.user_id, team_id)
    _ = viewer.get_sizing(state, trace_id, sizing_id)
    state.sizings.remove(viewer.work_key(trace_id, sizing_id))
    http.empty(204)
  })
}
