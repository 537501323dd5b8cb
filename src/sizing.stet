// Runs sizings in the background.
//
// Each pending sizing has a saved job, so a restart begins it again. Sizings take turns between
// teams a slice at a time, as replays do. But their queue, places and workers are their own, so no
// check or replay waits for one to end.
import cores
import error
import json { Json }
import runtime
import system
import tasks
import server/jobs
import server/private_rows { Private }
import server/rules
import server/saved_state { Tx }
import server/slots
import ./access
import ./ids
import ./sizer { ChannelFinding, ChannelGoal, Sizer }
import ./slices { is_damage, Slices }
import ./state { database, SizingKey, State, Trace, TraceFile }
import ./waiting

// The queues are copied for each slice. With a replay's shorter slices, long queues would take as
// long to copy as the trace does to read.
const window_bytes = 4 << 20

data Order { team_id: Text, trace_id: Text, sizing_id: Text }
Order is Json { is_saved = true }

fn Order.key(self) -> SizingKey { (@team_id, @trace_id, @sizing_id) }

data Sizings {}

Sizings is jobs.Queue {
  name = "sizings"
  Value = Order
}

// Call this in the change that adds the sizing.
pub fn request(edit tx: Tx, key: SizingKey, need: waiting.Need) {
  claim jobs.Queue.add.calls.size == 1
  claim before jobs.Queue.add(_, _, lane, _) { lane == waiting.lane_for(key.0, need) }

  (team_id, trace_id, sizing_id) = key
  Sizings {}.add(edit tx, waiting.lane_for(team_id, need), Order { team_id, trace_id, sizing_id })
}

pub fn run() {
  with waiting.SharedLine = waiting.Line() {
    Sizings {}.run_calls(database, :exact, size, waiting.job_options)
  }
}

type Ending = finished(findings: List<ChannelFinding>) | trace_damaged(source: Trace)

// A sizing that's deleted and asked for again has two jobs, and either may finish it.
const one_run = slots.Limit { name: "runs of a sizing", max_per_key: 1 }

fn size(job: jobs.Job<Order>) {
  order = job.value
  need = need_of(database.state(), order) else return
  runtime.set_tenant(ids.tenant_number(order.team_id))  // This is whose turns they are.
  ran = slots.try_run(one_run, order.sizing_id, () => {
    ending = waiting.with_place(order.team_id, need, () => size_now(order)) else return

    // This is saved before the slot is freed, or another job could begin the sizing again.
    database.change(rules.no_caller(), (state, _) => save(edit state, order, ending))
  })

  if ran is none { fail jobs.again_in(10s) }
}

// Returns none if the sizing has been deleted, or was finished by another job.
fn size_now(order: Order) -> Ending? {
  (source, goals) = try inputs(database.state(), order)
  Log.line("starting the sizing {order.sizing_id} of the trace {order.trace_id}")
  findings = size_file(order, source.file, goals) catch e {
    if is_damage(e) { return Ending.trace_damaged(source) }
    fail e
  }

  Ending.finished(try findings)
}

fn size_file(order: Order, file: TraceFile, goals: [ChannelGoal]) -> List<ChannelFinding>? {
  var slices = try Slices.verified(file, window_bytes, () => is_pending(database.state(), order))
  var sizer = Frozen.of(Sizer(goals))
  while not sizer.is_finished() {
    ran = slots.run_when_free("sizings", () => waiting.worker_count, forever, () => {
      is_wanted = is_pending(database.state(), order)
      if is_wanted { take_turn(edit sizer, edit slices) }
      is_wanted
    })

    if not (ran else fail interrupted()) { return none }
  }

  sizer.findings()
}

// This is less than a full slice. So a long trace has one slice in a turn, and a short one has
// several passes, and doesn't wait behind every other team for each of its 40.
const min_turn_bytes = window_bytes / 2

// The sizer is frozen, so that it isn't copied again on its way back from the helper thread.
fn take_turn(edit sizer: Frozen<Sizer>, edit slices: Slices) {
  var turn_bytes = 0
  while turn_bytes < min_turn_bytes and not sizer.is_finished() {
    slice = slices.next()
    ends_pass = slices.is_finished()
    sizer = cores.compute(() => advanced(sizer, slice, ends_pass)) else fail interrupted()
    if ends_pass { slices.rewind() }
    turn_bytes += slice.size
  }
}

fn advanced(take sizer: Frozen<Sizer>, slice: [u8], ends_pass: Bool) -> Frozen<Sizer> {
  sizer.edit_value(it => {
    it.add_slice(slice)
    if ends_pass { it.end_pass() }
  })

  sizer
}

fn interrupted() -> error.Error { error.unavailable("the sizing was interrupted") }

fn need_of(state: State, order: Order) -> waiting.Need? {
  (source, goals) = try inputs(state, order)
  need_for(source, goals)
}

pub fn need_for(source: Trace, goals: [ChannelGoal]) -> waiting.Need {
  waiting.need_for(source, goals.map(each => each.goal.queue_packets))
}

fn inputs(state: State, order: Order) -> (Trace, List<ChannelGoal>)? {
  if not is_pending(state, order) { return none }

  worker = access.worker_for(order.team_id)
  goals = (try worker.find_sizing(state, order.key())).goals
  source = worker.find_trace(state, order.trace_id) else panic("a sizing's trace is kept")
  (source, goals)
}

fn is_pending(state: State, order: Order) -> Bool {
  access.worker_for(order.team_id).find_sizing(state, order.key()) is some(found)
    and found.progress is :pending
}

// The id comes from the file and the goals, so the findings hold even if it was deleted and asked
// for again.
fn save(edit state: State, order: Order, ending: Ending) {
  worker = access.worker_for(order.team_id)
  var found = worker.find_sizing(state, order.key()) else return
  if found.progress is not :pending { return }

  found.progress = match ending {
    :finished(findings) => :done(findings)
    :trace_damaged(source) => {
      // If the trace has been uploaded again since, the damage may be gone.
      if worker.find_trace(state, order.trace_id) != source { fail jobs.again_in(0s) }
      :trace_damaged
    }
  }

  state.sizings.put(order.key(), Private(order.team_id, found))
}
