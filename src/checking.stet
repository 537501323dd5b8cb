// Checks each uploaded trace in the background, since a large one takes too long for a request.
// Checks take turns between teams a slice at a time, as replays do.
import cores
import error
import json { Json }
import runtime
import system
import tasks
import server/jobs
import server/private_rows { Private }
import server/saved_state { Tx }
import server/slots
import ./access
import ./ids
import ./slices { Slices }
import ./state { Check, database, State, TraceFile }
import ./survey { Survey }
import ./trace_format { BadLine }

const worker_count = 4

data Order { team_id: Text, trace_id: Text }
Order is Json { is_saved = true }

data Checks {}

Checks is jobs.Queue {
  name = "checks"
  Value = Order
}

// Call this in the change that adds the trace.
pub fn request(edit tx: Tx, team_id: Str, trace_id: Str) {
  Checks {}.add(edit tx, team_id, Order { team_id, trace_id })
}

// Call this once a trace is mended, or its check may wait for some minutes.
pub fn retry(edit tx: Tx, team_id: Str) { Checks {}.retry_now_for(edit tx, team_id) }

// A job is never given up, so a trace that's waiting for its check always has one. Any number may
// start, since one holds only its channels' totals between turns.
pub fn run() {
  Checks {}.run(database, :exact, check_trace, save, jobs.Options {
    give_up: :not_ever,
    max_concurrent: system.no_limit,
    max_concurrent_per_owner: 2,
    try_timeout: forever,
    limits: tasks.Limits {},
  })
}

// Returns none if the trace has been deleted, or was checked by another job. A verdict is final, so
// if the file is damaged, this fails and is tried again.
fn check_trace(job: jobs.Job<Order>) -> Check? {
  order = job.value
  runtime.set_tenant(ids.tenant_number(order.team_id))  // This is whose turns they are.
  survey = survey_whole(order) catch e {
    match e {
      BadLine(bad) => return Check.invalid(bad.describe())
      error.Error(cause) => if unchecked_file(order) is none { return none } else { fail cause }
    }
  }

  Check.ready((try survey).totals())
}

fn survey_whole(order: Order) -> Survey? {
  file = try unchecked_file(order)
  var slices = try Slices.verified(file, () => unchecked_file(order) is not none), survey = Survey()
  while not slices.is_finished() { survey = take_turn(survey, edit slices) }
  survey
}

fn unchecked_file(order: Order) -> TraceFile? {
  found = try access.worker_for(order.team_id).find_trace(database.state(), order.trace_id)
  if found.check is :checking { found.file } else { none }
}

fn take_turn(survey: Survey, edit slices: Slices) -> Survey {
  turn = slots.run_when_free("checks", () => worker_count, forever, () => {
    slice = slices.next()
    cores.compute(() => surveyed(copy survey, slice))
  })

  some(some(next)) = turn else fail error.unavailable("the check was interrupted")
  next
}

fn surveyed(take survey: Survey, slice: [u8]) -> Survey {
  survey.add_slice(slice)
  survey
}

// The id comes from the file, so the verdict holds even if that was deleted and uploaded again.
fn save(edit state: State, edit _tx: Tx, order: Order, verdict: Check?) {
  worker = access.worker_for(order.team_id)
  var found = worker.find_trace(state, order.trace_id) else return
  if found.check is not :checking { return }

  found.check = verdict else return
  state.traces.put(worker.trace_key(order.trace_id), Private(order.team_id, found))
}
