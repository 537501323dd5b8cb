// How a replay or a sizing waits. Its job goes through three stages:
//
// 1. It's saved in a job queue, in a *lane* with its team's like jobs, and takes next to no memory.
// 2. The first few of each lane join the *line*, where each waits for a place in its *pool*. That
//    limits the jobs that have started, since each keeps its channels' queues in memory until it
//    ends, and a replay keeps its ledger's file open too.
// 3. A job that has started takes *turns* on the workers, a slice at a time, and they go round the
//    teams. So a team that arrives waits for a turn to end, and not for another team's whole job.
//
// Replays have one job queue, line and set of workers, and sizings another, so neither waits for
// the other. A trace's check holds little memory, so it only takes turns, on workers of its own.
import error
import net
import runtime
import system
import tasks
import server/jobs
import server/work_queue
import ./ids
import ./shaper { QueueLimit }
import ./state { Trace }

pub data Need { trace_bytes: Size, memory_bytes: Size }

// `queues` has the limit of each channel's queue, in the order of the trace's channels. A sizing
// counts as a replay with its queues would, though they take half as much.
pub fn need_for(source: Trace, queues: [QueueLimit]) -> Need {
  :ready(totals) = source.check else panic("only a valid trace is shaped")

  // A queue takes 16 bytes a packet, and may have as much again to spare.
  var memory_bytes = 256 << 10
  for at, limit in queues {
    memory_bytes += 512 + 32 * min(limit, totals[at].offered.packets)
  }

  Need { trace_bytes: source.file.size, memory_bytes }
}

// These divide traces into bands of about the same length, which have their own pools. So however
// many long jobs there are, a much shorter one never waits for one of them to end.
const trace_band_limits = [2 << 20, 16 << 20, 128 << 20]

// Each band has a second pool for jobs that need more, so that a few can't crowd out the rest.
const max_usual_memory_bytes = 2 << 20

const pool_count = 2 * (trace_band_limits.size + 1)
const max_places_per_pool = 512

fn pool_of(need: Need) -> Int {
  claim 0 <= result < pool_count

  band = trace_band_limits.count(limit => need.trace_bytes > limit)
  2 * band + if need.memory_bytes > max_usual_memory_bytes { 1 } else { 0 }
}

// A job shares its pool only with traces of up to 2 MiB, or up to eight times its own length.
claim every mine: Need, theirs: Need {
  if theirs.trace_bytes <= 1 << 30 and pool_of(theirs) == pool_of(mine) {
    theirs.trace_bytes <= max(2 << 20, 8 * mine.trace_bytes)
  }
}

// Stage 1: lanes.

// server/jobs calls this the job's owner. A lane's jobs share their pool, and need the same memory
// to within a MiB, so those behind the first few would gain next to nothing by being in the line.
pub fn lane_for(team_id: Str, need: Need) -> Text {
  claim result.starts_with(team_id)

  "{team_id} {pool_of(need)} {need.memory_bytes >> 20}"
}

// A job takes some 60 KB once it's in the line. This counts those that are running too, so it has
// to be at least `max_running_per_team`.
const max_in_line_per_lane = 4

// A job is never given up, so pending work always has one.
pub const job_options = jobs.Options {
  give_up: :not_ever,
  max_concurrent: system.no_limit,
  max_concurrent_per_owner: max_in_line_per_lane,
  try_timeout: forever,
  limits: tasks.Limits {},
}

// Stage 2: the line.

const max_running_per_team = 4

data Job { id: Int, team: Int, pool: Int, bytes: Size }

// A job `went_ahead` if it passed one that didn't fit in the pool.
data Started { job: Job, went_ahead: Bool }

// Decides which jobs start. A job needs both a place in its pool and one of its team's four, and
// takes them in one step. If it held either while it waited for the other, it would hold up work
// that could start.
pub port type Line {
  pool_bytes: Size,
  min_job_bytes: Size = 0,
  last_id: Int = 0,
  waiting: List<Job> = [],
  running: Map<Int, Started> = Map(),
}

pub locked port SharedLine = Line

pub fn Line.new() -> Line {
  // Between them, the pools get a third of the process's memory and half of its files.
  pool_bytes = limit_on(:memory_limit) / (3 * pool_count)
  places = min(max_places_per_pool, limit_on(:handles) / (2 * pool_count))

  // No job counts for less than one place's share, which limits their number too.
  Line { pool_bytes, min_job_bytes: pool_bytes.ceil_div(places) }
}

fn limit_on(resource: net.Metric) -> Size { runtime.read(resource) else system.no_limit }

const start_signal = tasks.Notify.new()

// Waits in the line, and then runs `work`.
pub fn with_place<R>(team_id: Str, need: Need, work: fn() -> R fails error.Error) -> R {
  ticket = SharedLine.take_ticket(ids.tenant_number(team_id), need)
  if not start_signal.derive(ticket.id).wait_until(() => SharedLine.is_running(ticket.id)) {
    fail error.unavailable("the wait for a place was interrupted")
  }

  work()
}

// This frees the place however its job ends, even by a panic.
unique type Ticket { id: Int } cleanup SharedLine.return_ticket(id)

internal fn Line.take_ticket(edit self, team: Int, need: Need) -> Ticket {
  @last_id += 1
  bytes = max(need.memory_bytes, @min_job_bytes)
  wake(@join(Job { id: @last_id, team, pool: pool_of(need), bytes }))
  Ticket { id: @last_id }
}

internal fn Line.return_ticket(edit self, id: Int) { wake(@leave(id)) }

internal fn Line.is_running(self, id: Int) -> Bool { @running.has(id) }

fn wake(started_ids: [Int]) {
  for id in started_ids { start_signal.derive(id).wake_all() }
}

// This and `leave` return the ids of the jobs that start.
pub fn Line.join(edit self, job: Job) -> List<Int> {
  @waiting.push(job)
  @start_all()
}

// The job may be running, waiting or already gone.
pub fn Line.leave(edit self, id: Int) -> List<Int> {
  if @running.swap_remove(id) is none { @waiting.retain(job => job.id != id) }
  @start_all()
}

fn Line.start_all(edit self) -> List<Int> {
  var started_ids = List<Int>()
  while @next() is some(started) {
    job = started.job
    @running[job.id] = started
    started_ids.push(job.id)

    // Teams take turns, so this one's other jobs for the pool go to the back.
    rest = @waiting.filter(other => other.id != job.id)
    @waiting = rest.sorted_by(other => other.team == job.team and other.pool == job.pool)
  }

  started_ids
}

fn Line.next(self) -> Started? {
  var load = Load {}
  for _, started in @running { load.add(started) }

  team_share = @pool_bytes / 4

  // For each pool, the first job that its own team has room for.
  var firsts = Map<Int, Job>()
  for job in @waiting {
    if load.jobs_by_team.get(job.team) == max_running_per_team { continue }
    if not job.fits(load.by_team_and_pool.get((job.team, job.pool)), team_share) { continue }

    // Other teams pass the first only while it couldn't start anyway, or it might never fit.
    first = copy firsts.get_or_insert(job.pool, job)
    is_owed_room = first.fits(load.in_turn_by_pool.get(job.pool), @pool_bytes)
    if is_owed_room and first.team != job.team { continue }

    if job.fits(load.by_pool.get(job.pool), @pool_bytes) {
      return Started { job, went_ahead: job.id != first.id }
    }
  }

  none
}

// A job that's larger than the limit runs alone.
fn Job.fits(self, taken: Int?, limit: Int) -> Bool {
  if taken is some(bytes) { bytes + @bytes <= limit } else { true }
}

// What the running jobs take. All but the first are in bytes.
data Load {
  jobs_by_team: Map<Int, Int> = Map(),
  by_team_and_pool: Map<(Int, Int), Int> = Map(),
  by_pool: Map<Int, Int> = Map(),
  in_turn_by_pool: Map<Int, Int> = Map(),
}

fn Load.add(edit self, started: Started) {
  job = started.job
  @jobs_by_team.increment(job.team)
  @by_team_and_pool.get_or_insert((job.team, job.pool), 0) += job.bytes
  @by_pool.get_or_insert(job.pool, 0) += job.bytes
  if not started.went_ahead { @in_turn_by_pool.get_or_insert(job.pool, 0) += job.bytes }
}

// Stage 3: turns.

const worker_count = 4

// A job that has started has one turn at a time, so with no reserve this queue is never full.
pub fn new_turns<T: Copy + Owned, R: Copy + Owned>() -> work_queue.Queue<T, R> {
  work_queue.new(pool_count * max_places_per_pool, reserve: 0)
}

pub fn run_workers<T: Copy + Owned, R: Copy + Owned>(
  turns: port work_queue.Queue<T, R>,
  take_turn: concurrent fn(T) -> R fails error.Error,
) {
  tasks.each_index(worker_count, _ => work_queue.worker(turns, take_turn))
}
