// Decides which waiting jobs start. A job needs both room in its pool and one of its team's four,
// and takes them in one step. If it held either while it waited for the other, it would hold up
// work that could start.

pub const max_per_team = 4

pub data Job { id: Int, team: Int, pool: Int, bytes: Size }

// A job `went_ahead` if it passed one that didn't fit in the pool.
data Started { job: Job, went_ahead: Bool }

pub type Line { pool_bytes: Size, waiting: List<Job> = [], running: Map<Int, Started> = Map() }

pub fn Line.new(pool_bytes: Size) -> Line { Line { pool_bytes } }

pub fn Line.is_running(self, id: Int) -> Bool { @running.has(id) }

// This and `leave` return the ids of the jobs that start.
pub fn Line.join(edit self, job: Job) -> List<Int> {
  @waiting.push(job)
  @start_all()
}

// The job may be running, waiting or already gone.
pub fn Line.leave(edit self, id: Int) -> List<Int> {
  if @running.swap_remove(id) is none { @waiting.retain(job => job.id != id) }
  @start_all()
}

fn Line.start_all(edit self) -> List<Int> {
  var ids = List<Int>()
  while @next() is some(started) {
    job = started.job
    @running[job.id] = started
    ids.push(job.id)

    // Teams take turns, so this one's other jobs for the pool go to the back.
    rest = @waiting.filter(other => other.id != job.id)
    @waiting = rest.sorted_by(other => other.team == job.team and other.pool == job.pool)
  }

  ids
}

fn Line.next(self) -> Started? {
  var load = Load {}
  for _, started in @running { load.add(started) }

  // For each pool, the first job that its own team has room for.
  var firsts = Map<Int, Job>()
  for job in @waiting {
    if load.jobs_by_team.get(job.team) == max_per_team { continue }
    if not job.fits(load.by_team_and_pool.get((job.team, job.pool)), @pool_bytes / 4) { continue }

    // Other teams pass the first only while it couldn't start anyway, or it might never fit.
    first = copy firsts.get_or_insert(job.pool, job)
    is_owed_room = first.fits(load.in_turn_by_pool.get(job.pool), @pool_bytes)
    if is_owed_room and first.team != job.team { continue }

    if job.fits(load.by_pool.get(job.pool), @pool_bytes) {
      return Started { job, went_ahead: job.id != first.id }
    }
  }

  none
}

// A job that's larger than the limit runs alone.
fn Job.fits(self, taken: Int?, limit: Int) -> Bool {
  if taken is some(bytes) { bytes + @bytes <= limit } else { true }
}

// What the running jobs take. All but the first are in bytes.
data Load {
  jobs_by_team: Map<Int, Int> = Map(),
  by_team_and_pool: Map<(Int, Int), Int> = Map(),
  by_pool: Map<Int, Int> = Map(),
  in_turn_by_pool: Map<Int, Int> = Map(),
}

fn Load.add(edit self, started: Started) {
  job = started.job
  @jobs_by_team.increment(job.team)
  @by_team_and_pool.get_or_insert((job.team, job.pool), 0) += job.bytes
  @by_pool.get_or_insert(job.pool, 0) += job.bytes
  if not started.went_ahead { @in_turn_by_pool.get_or_insert(job.pool, 0) += job.bytes }
}
