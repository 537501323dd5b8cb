// What the background jobs of replays and of sizings have in common.
//
// Each pending replay or sizing has a saved job, so a restart begins it again. The job waits for a
// place, works out its answer in turns, and saves how it ended. waiting.stet has the waits.
//
// Work is *unwanted* once it isn't pending, since it has been deleted or another job has finished
// it. Whatever finds that returns none, and the job ends with nothing saved.
import error
import runtime
import tasks
import server/jobs
import server/rules
import server/slots
import server/work_queue
import ./access
import ./ids
import ./slices { is_damage }
import ./state { database, State, Trace, TraceFile, WorkKey }
import ./waiting { Need }

// Where replays and sizings differ. Each has its own queue of jobs.
pub trait Kind: jobs.Queue {
  const noun: Literal

  // What's asked for one channel, and what the whole job comes to.
  type Wanted: Copy + Owned
  type Answer: Copy + Owned

  key_of(order: Self.Value) -> WorkKey uses nothing
  find_pending(state: State, key: WorkKey) -> List<Self.Wanted>? uses nothing
  need_for(source: Trace, wanted: [Self.Wanted]) -> Need uses nothing
  work_out(key: WorkKey, file: TraceFile, wanted: [Self.Wanted]) -> Self.Answer? fails error.Error

  // Puts the ending in the work's row, if that's still pending.
  record(edit state: State, key: WorkKey, ending: Ending<Self.Answer>) uses nothing
}

pub type Ending<Answer> = answered(Answer) | trace_damaged

// A job hands its key and a `T` to `turns`. It gets back what `take_turn` makes of that, or none if
// it's unwanted when its turn comes.
pub fn run_jobs<K: Kind, T: Copy + Owned, R: Copy + Owned>(
  queue: K,
  turns: port work_queue.Queue<(WorkKey, T), R?>,
  take_turn: concurrent fn(T) -> R fails error.Error,
) {
  with waiting.SharedLine = waiting.Line() {
    _ = tasks.all(
      () => queue.run_calls(database, :exact, job => run_job<K>(job.value), waiting.job_options),
      () => waiting.run_workers(turns, ((key, turn)) => {
        if is_wanted<K>(key) { some(take_turn(turn)) } else { none }
      }),
    )
  }
}

pub fn is_wanted<K: Kind>(key: WorkKey) -> Bool {
  K.find_pending(database.state(), key) is not none
}

// Work that's deleted and asked for again has two jobs, and either may finish it. Its id comes from
// its team's and its trace's, so no other of its kind has that id.
const one_run = slots.Limit { name: "runs of a replay or a sizing", max_per_key: 1 }

fn run_job<K: Kind>(order: K.Value) {
  key = K.key_of(order)
  (team_id, _, id) = key
  need = need_of<K>(database.state(), key) else return
  runtime.set_tenant(ids.tenant_number(team_id))  // This is whose turns they are.
  ran = slots.try_run(one_run, "{K.noun} {id}", () => {
    (source, ending) = waiting.with_place(team_id, need, () => run_now<K>(key)) else return

    // This is saved before the slot is freed, or another job could begin the work again.
    database.change(rules.no_caller(), (state, _) => save<K>(edit state, key, source, ending))
  })

  if ran is none { fail jobs.again_in(10s) }
}

// Also returns the trace as it was when the work began.
fn run_now<K: Kind>(key: WorkKey) -> (Trace, Ending<K.Answer>)? {
  (_, trace_id, id) = key
  (source, wanted) = try inputs<K>(database.state(), key)
  Log.line("starting the {K.noun} {id} of the trace {trace_id}")
  answer = K.work_out(key, source.file, wanted) catch e {
    if is_damage(e) { return (source, :trace_damaged) }
    fail e
  }

  (source, :answered(try answer))
}

// The id comes from the file and what was asked for, so an answer holds even if the work was
// deleted and asked for again.
fn save<K: Kind>(edit state: State, key: WorkKey, source: Trace, ending: Ending<K.Answer>) {
  // If the trace has been uploaded again since, the damage may be gone.
  if ending is :trace_damaged and inputs<K>(state, key) is some((now, _)) and now != source {
    fail jobs.again_in(0s)
  }

  K.record(edit state, key, ending)
}

// A job keeps just this while it waits, since its inputs can be large.
fn need_of<K: Kind>(state: State, key: WorkKey) -> Need? {
  (source, wanted) = try inputs<K>(state, key)
  K.need_for(source, wanted)
}

fn inputs<K: Kind>(state: State, key: WorkKey) -> (Trace, List<K.Wanted>)? {
  (team_id, trace_id, _) = key
  wanted = try K.find_pending(state, key)
  source = access.worker_for(team_id).find_trace(state, trace_id)
  (source else panic("a trace is kept as long as its replays and sizings"), wanted)
}
