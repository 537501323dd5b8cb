// Runs replays in the background.
//
// Each pending replay has a saved job, so a restart begins it again. The job hands its trace to the
// shared workers one slice at a time, and they take turns between teams. So a team that arrives
// waits for a slice to end, and not for another team's whole replay.
import cores
import error
import json { Json }
import tasks
import server/jobs
import server/private_rows { Private }
import server/saved_state { Tx }
import server/tenancy
import server/work_queue
import ./access
import ./replayer { Replayer }
import ./slices { Slices }
import ./state { database, Progress, ReplayKey, State }

const worker_count = 4
const max_started = 256  // Each holds a slice and its queues in memory.

data Order { team_id: Text, trace_id: Text, replay_id: Text }
Order is Json { is_saved = true }

fn Order.key(self) -> ReplayKey { (@team_id, @trace_id, @replay_id) }

data Replays {}

Replays is jobs.Queue {
  name = "replays"
  Value = Order
}

// These are frozen so that the queue doesn't copy what's in them.
data Turn { replayer: Frozen<Replayer>, slice: Frozen<List<u8>> }
data TurnResult { replayer: Frozen<Replayer> }

locked port Turns = work_queue.Queue<Turn, TurnResult>

// Call this in the change that makes the replay pending.
pub fn request(edit tx: Tx, key: ReplayKey) {
  (team_id, trace_id, replay_id) = key
  Replays {}.add(edit tx, team_id, Order { team_id, trace_id, replay_id })
}

// A job is never given up, so a pending replay always has one.
pub fn run() {
  options = jobs.Options {
    give_up: :not_ever,
    max_concurrent: max_started,
    max_concurrent_per_owner: worker_count,
    try_timeout: forever,
    limits: tasks.Limits {},
  }

  // A job has one turn at a time, so with no reserve the queue is never full.
  with Turns = work_queue.new(max_started, reserve: 0) {
    _ = tasks.all(
      () => Replays {}.run(database, :exact, replay, save, options),
      () => tasks.each_index(worker_count, _ => work_queue.worker(Turns, take_turn)),
    )
  }
}

// Returns none if the replay has been deleted, or was finished by another job.
fn replay(job: jobs.Job<Order>) -> Progress? {
  order = job.value
  var (slices, replayer) = try starting_point(database.state(), order)
  while slices.next() is some(slice) {
    turn = Turn { replayer, slice: Frozen.of(slice) }
    replayer = tenancy.with_tenant(order.team_id, () => work_queue.call(Turns, turn)).replayer
    if not is_pending(database.state(), order) { return none }
  }

  Progress.done(replayer.report())
}

fn starting_point(state: State, order: Order) -> (Slices, Frozen<Replayer>)? {
  if not is_pending(state, order) { return none }

  worker = access.worker_for(order.team_id)
  plan = (try worker.find_replay(state, order.key())).plan
  source = worker.find_trace(state, order.trace_id) else panic("a replay's trace is kept")
  (Slices(source.file), Frozen.of(Replayer(plan)))
}

fn is_pending(state: State, order: Order) -> Bool {
  access.worker_for(order.team_id).find_replay(state, order.key())?.progress is some(:pending)
}

fn take_turn(turn: Turn) -> TurnResult {
  result = cores.compute(() => {
    var replayer = turn.replayer
    _ = replayer.edit_value(it => it.add_slice(turn.slice))
    TurnResult { replayer }
  })

  result else fail error.unavailable("the replay was interrupted")
}

// The id comes from the trace and the plan, so the answer holds even if the replay was deleted and
// asked for again.
fn save(edit state: State, edit _tx: Tx, order: Order, answer: Progress?) {
  var found = access.worker_for(order.team_id).find_replay(state, order.key()) else return
  if found.progress is not :pending { return }

  found.progress = answer else return
  state.replays.put(order.key(), Private(order.team_id, found))
}
