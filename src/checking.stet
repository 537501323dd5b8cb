// Checks each uploaded trace in the background, since a large one takes too long for a request.
// Checks take turns between teams a slice at a time, as replays do.
import cores
import error
import json { Json }
import runtime
import tasks
import server/jobs
import server/private_rows { Private }
import server/saved_state { Tx }
import server/slots
import ./access
import ./ids
import ./slices { Slices }
import ./state { Check, database, State }
import ./survey { Survey }
import ./trace_format { BadLine }

const worker_count = 4
const max_started = 256  // Each holds a slice in memory.

data Order { team_id: Text, trace_id: Text }
Order is Json { is_saved = true }

data Checks {}

Checks is jobs.Queue {
  name = "checks"
  Value = Order
}

// Call this in the change that adds the trace.
pub fn request(edit tx: Tx, team_id: Str, trace_id: Str) {
  Checks {}.add(edit tx, team_id, Order { team_id, trace_id })
}

// A job is never given up, so a trace that's waiting for its check always has one.
pub fn run() {
  Checks {}.run(database, :exact, check_trace, save, jobs.Options {
    give_up: :not_ever,
    max_concurrent: max_started,
    max_concurrent_per_owner: 2,
    try_timeout: forever,
    limits: tasks.Limits {},
  })
}

// Returns none if the trace has been deleted, or was checked by another job.
fn check_trace(job: jobs.Job<Order>) -> Check? {
  Order { team_id, trace_id } = job.value
  found = try access.worker_for(team_id).find_trace(database.state(), trace_id)
  if found.check is not :checking { return none }

  runtime.set_tenant(ids.tenant_number(team_id))  // This is whose turns they are.
  var slices = Slices(found.file), survey = Survey()
  while slices.next() is some(slice) {
    next = take_turn(survey, slice) catch BadLine(bad) { return Check.invalid(bad.describe()) }

    survey = next else fail error.unavailable("the check was interrupted")
  }

  Check.ready(survey.totals())
}

// Returns none if the job is canceled.
fn take_turn(survey: Survey, slice: [u8]) -> Survey? {
  try slots.run_when_free("checks", () => worker_count, forever, () => {
    cores.compute(() => surveyed(copy survey, slice))
  })
}

fn surveyed(take survey: Survey, slice: [u8]) -> Survey {
  survey.add_slice(slice)
  survey
}

// The id comes from the file, so the verdict holds even if that was deleted and uploaded again.
fn save(edit state: State, edit _tx: Tx, order: Order, verdict: Check?) {
  worker = access.worker_for(order.team_id)
  var found = worker.find_trace(state, order.trace_id) else return
  if found.check is not :checking { return }

  found.check = verdict else return
  state.traces.put(worker.trace_key(order.trace_id), Private(order.team_id, found))
}
