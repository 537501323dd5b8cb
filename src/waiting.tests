const pool_size = 40

type Few = Int where 0 <= it < 3
type JobBytes = Size where 1 <= it <= pool_size + 5
type Step = joins(team: Few, pool: Few, bytes: JobBytes) | leaves(u8)

fn Line.running_jobs(self) -> List<Job> { @running.map((_, started) => started.job) }

fn are_within(jobs: [Job], limit: Int) -> Bool {
  jobs.size <= 1 or jobs.sum(job => job.bytes) <= limit
}

fn keep_the_limits(jobs: [Job]) -> Bool {
  jobs.all(job => {
    pool = jobs.filter(other => other.pool == job.pool)
    jobs.count(other => other.team == job.team) <= 4
      and are_within(pool, pool_size)
      and are_within(pool.filter(other => other.team == job.team), pool_size / 4)
  })
}

test "the limits hold, and a job that fits waits only for another team's turn at its pool" (
  steps: List<Step>,
) {
  var line = Line { pool_bytes: pool_size }, present = List<Int>()
  for id, step in steps {
    before = copy line
    started = match step {
      :joins(team, pool, bytes) => {
        present.push(id)
        line.join(Job { id, team, pool, bytes })
      }
      :leaves(_) if present.is_empty() => continue
      :leaves(choice) => line.leave(present.remove(Int(choice) % present.size))
    }

    running = line.running_jobs()
    expect keep_the_limits(running)
    expect (running + line.waiting).map(job => job.id).sorted() == present
    expect started.sorted()
      == present.filter(it => line.is_running(it) and not before.is_running(it))
    for at, job in line.waiting {
      if not keep_the_limits(running + [job]) { continue }
      expect line.waiting[..at].any(other => other.pool == job.pool and other.team != job.team)
      expect line.running.any((_, other) => other.job.pool == job.pool and other.went_ahead)
    }
  }
}

test "a job that waits for one of its team's four takes no room from another team" {
  var line = Line { pool_bytes: pool_size }
  for id in 0..4 {
    expect line.join(Job { id, team: 0, pool: 0, bytes: 1 }) == [id]
  }

  expect line.join(Job { id: 4, team: 0, pool: 1, bytes: 30 }).is_empty()
  expect line.join(Job { id: 5, team: 1, pool: 1, bytes: 30 }) == [5]
  expect line.leave(5).is_empty() and line.leave(0) == [4]
}

test "teams take turns at a pool" {
  var line = Line { pool_bytes: pool_size }
  for id, team in [0, 0, 0, 0, 1, 1] { _ = line.join(Job { id, team, pool: 0, bytes: 30 }) }
  for (ends, starts) in [(0, 1), (1, 4), (4, 2), (2, 5), (5, 3)] {
    expect line.leave(ends) == [starts]
  }
}

test "other teams' small jobs pass a large one, but not for ever" {
  var line = Line { pool_bytes: pool_size }
  expect line.join(Job { id: 0, team: 0, pool: 0, bytes: 10 }) == [0]
  expect line.join(Job { id: 1, team: 1, pool: 0, bytes: 35 }).is_empty()
  expect line.join(Job { id: 2, team: 2, pool: 0, bytes: 10 }) == [2]
  expect line.leave(0).is_empty()
  expect line.join(Job { id: 3, team: 0, pool: 0, bytes: 10 }).is_empty()
  expect line.leave(2) == [1] and line.leave(1) == [3]
}
