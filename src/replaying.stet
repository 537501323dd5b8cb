// Runs replays in the background.
//
// Each pending replay has a saved job, so a restart begins it again. The job hands its trace to the
// shared workers one slice at a time, and they take turns between teams. So a team that arrives
// waits for a slice to end, and not for another team's whole replay.
import cores
import error
import gzip
import json { Json }
import runtime
import system
import tasks
import server/attachments
import server/jobs
import server/private_rows { Private }
import server/rules
import server/saved_state { Tx }
import server/slots
import server/work_queue
import ./access
import ./ids
import ./replayer { ChannelSetting, Replayer, Report }
import ./slices { is_damage, Slices }
import ./state { database, Progress, ReplayKey, State, Trace, TraceFile }
import ./waiting

data Order { team_id: Text, trace_id: Text, replay_id: Text }
Order is Json { is_saved = true }

fn Order.key(self) -> ReplayKey { (@team_id, @trace_id, @replay_id) }

data Replays {}

Replays is jobs.Queue {
  name = "replays"
  Value = Order
}

// The replayer is frozen, so that the queue doesn't copy it.
data Turn { replayer: Frozen<Replayer>, slices: Slices }
data TurnResult { replayer: Frozen<Replayer>, slices: Slices, ledger_part: List<u8> }

locked port Turns = work_queue.Queue<Turn, TurnResult>

// Call this in the change that makes the replay pending.
pub fn request(edit tx: Tx, key: ReplayKey, need: waiting.Need) {
  claim jobs.Queue.add.calls.size == 1
  claim before jobs.Queue.add(_, _, lane, _) { lane == waiting.lane_for(key.0, need) }

  (team_id, trace_id, replay_id) = key
  Replays {}.add(edit tx, waiting.lane_for(team_id, need), Order { team_id, trace_id, replay_id })
}

pub fn run() {
  // A job has one turn at a time, so with no reserve the queue is never full.
  with Turns = work_queue.new(waiting.max_started, reserve: 0),
      waiting.SharedLine = waiting.Line() {
    _ = tasks.all(
      () => Replays {}.run_calls(database, :exact, replay, waiting.job_options),
      () => tasks.each_index(waiting.worker_count, _ => work_queue.worker(Turns, take_turn)),
    )
  }
}

// How a job ends. A replay is `unwanted` if it has been deleted, or was finished by another job.
type Ending = finished(report: Report) | over_quota | trace_damaged(source: Trace) | unwanted

// A replay that's deleted and asked for again has two jobs, and either may finish it. Its id comes
// from its team's and its trace's, so it's the only one with that id.
const one_run = slots.Limit { name: "runs of a replay", max_per_key: 1 }

fn replay(job: jobs.Job<Order>) {
  order = job.value
  need = need_of(database.state(), order) else return
  runtime.set_tenant(ids.tenant_number(order.team_id))  // This is whose turns they are.
  ran = slots.try_run(one_run, order.replay_id, () => {
    ending = waiting.with_place(order.team_id, need, () => replay_now(order))

    // This is saved before the slot is freed, or another job could begin the replay again.
    database.change(rules.no_caller(), (state, _) => save(edit state, order, ending))
  })

  if ran is none { fail jobs.again_in(10s) }
}

fn replay_now(order: Order) -> Ending {
  (source, plan) = inputs(database.state(), order) else return :unwanted
  Log.line("starting the replay {order.replay_id} of the trace {order.trace_id}")
  report = replay_file(order, source.file, plan) catch e {
    if not is_pending(database.state(), order) { return :unwanted }
    if e.client_code() == "over_quota" { return :over_quota }
    if is_damage(e) { return :trace_damaged(source) }
    fail e
  }

  :finished(report else return :unwanted)
}

// The ledger is written to its file as the turns make it.
fn replay_file(order: Order, file: TraceFile, plan: [ChannelSetting]) -> Report? {
  var slices = try Slices.verified(file, () => is_pending(database.state(), order))
  var replayer = Frozen.of(Replayer(plan))
  attachments.create(
    rules.no_caller(),
    order.team_id,
    database.upload_folder(),
    system.no_limit,
    () => {
      // This has to fail, since returning none would save a ledger that's cut short.
      if not is_pending(database.state(), order) { fail error.conflict("the replay is unwanted") }
      if slices.is_finished() { return none }

      result = work_queue.call(Turns, Turn { replayer, slices })
      replayer = result.replayer
      slices = result.slices
      result.ledger_part
    },
    database,
    (state, _, ledger) => advance(edit state, order, _ => :pending(ledger)),
  )

  replayer.report()
}

fn need_of(state: State, order: Order) -> waiting.Need? {
  (source, plan) = try inputs(state, order)
  need_for(source, plan)
}

pub fn need_for(source: Trace, plan: [ChannelSetting]) -> waiting.Need {
  waiting.need_for(source, plan.map(each => each.setting.queue_packets))
}

fn inputs(state: State, order: Order) -> (Trace, List<ChannelSetting>)? {
  if not is_pending(state, order) { return none }

  worker = access.worker_for(order.team_id)
  plan = (try worker.find_replay(state, order.key())).plan
  source = worker.find_trace(state, order.trace_id) else panic("a replay's trace is kept")
  (source, plan)
}

fn is_pending(state: State, order: Order) -> Bool {
  access.worker_for(order.team_id).find_replay(state, order.key())?.progress is some(:pending(_))
}

// Each part of the ledger is compressed by itself. Joined together, they're one gzip file.
fn take_turn(turn: Turn) -> TurnResult {
  var slices = turn.slices
  slice = slices.next()
  result = cores.compute(() => {
    var replayer = turn.replayer
    lines = replayer.edit_value(it => it.add_slice(slice))
    TurnResult { replayer, slices, ledger_part: gzip.compress(lines, :gzip, level: :fast) }
  })

  result else fail error.unavailable("the replay was interrupted")
}

fn save(edit state: State, order: Order, ending: Ending) {
  // If the trace has been uploaded again since, the damage may be gone.
  if ending is :trace_damaged(source) and inputs(state, order) is some((now, _)) and now != source {
    fail jobs.again_in(0s)
  }

  advance(edit state, order, ledger => match (ending, ledger) {
    (:finished(report), some(file)) => :done(report.rows, file)
    (:over_quota, _) => :over_quota
    (:trace_damaged(_), _) => :trace_damaged

    // It was deleted and asked for again, so a newer job will finish it.
    (:finished(_), none) | (:unwanted, _) => :pending(ledger)
  })
}

// Moves the replay on, if it's still pending. `next` is given its ledger, if it has one yet.
fn advance(edit state: State, order: Order, next: fn(attachments.File?) -> Progress) {
  var found = access.worker_for(order.team_id).find_replay(state, order.key()) else return
  :pending(ledger) = found.progress else return
  found.progress = next(ledger)
  state.replays.put(order.key(), Private(order.team_id, found))
}
