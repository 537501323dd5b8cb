// Limits the replays and sizings that have started, since each keeps its queues in memory until it
// ends, and a replay keeps its ledger's file open too.
//
// Replays of about the same length share a pool of places. So however many long ones there are, a
// much shorter one never waits for one of them to end. Those that need much memory have pools of
// their own, so that a few can't crowd out the rest. Sizings have the same pools again, so that no
// replay waits for one. A sizing counts as a replay with its queues would, though they take half as
// much.
import error
import net
import runtime
import system
import tasks
import ./ids
import ./shaper { QueueLimit }
import ./state { Trace }
import ./waiting_line { Job, Line }

const pool_count = 8
const max_per_pool = 512

pub const max_started = pool_count * max_per_pool

pub data Need { trace_bytes: Size, memory_bytes: Size }

// `queues` has the limit of each channel's queue, in the order of the trace's channels.
pub fn need_for(source: Trace, queues: [QueueLimit]) -> Need {
  :ready(totals) = source.check else panic("only a valid trace is shaped")

  // A queue takes 16 bytes a packet, and may have as much again to spare.
  var memory_bytes = 256 << 10
  for at, limit in queues {
    memory_bytes += 512 + 32 * min(limit, totals[at].offered.packets)
  }

  Need { trace_bytes: source.file.size, memory_bytes }
}

// The owner to give a job in its queue. A job takes some 60 KB once it's waiting for a place, so
// the queue sends just four of each owner's. The rest share their pool, and need the same memory to
// within a MiB, so they'd gain next to nothing by being there.
pub fn owner_for(team_id: Str, need: Need) -> Text {
  claim result.starts_with(team_id)

  "{team_id} {pool_of(need)} {need.memory_bytes >> 20}"
}

// Replays have one of these, and sizings another.
pub port type Pools { line: Line, min_bytes: Size, last_id: Int = 0 }

pub locked port Places = Pools

pub fn Pools.new() -> Pools {
  // Between them, the pools get a third of the process's memory and half of its files.
  pool_bytes = limit_on(:memory_limit) / (3 * pool_count)
  places = min(max_per_pool, limit_on(:handles) / (2 * pool_count))

  // No job counts for less than one place's share, which limits their number too.
  Pools { line: Line(pool_bytes), min_bytes: pool_bytes.ceil_div(places) }
}

const started = tasks.Notify.new()

internal fn Pools.join(edit self, team: Int, need: Need) -> Ticket {
  @last_id += 1
  job = Job { id: @last_id, team, pool: pool_of(need), bytes: max(need.memory_bytes, @min_bytes) }
  for each in @line.join(job) { started.derive(each).wake_all() }
  Ticket { id: job.id }
}

internal fn Pools.leave(edit self, id: Int) {
  for each in @line.leave(id) { started.derive(each).wake_all() }
}

internal fn Pools.has_started(self, id: Int) -> Bool { @line.is_running(id) }

// This frees the place however its job ends, even by a panic.
unique type Ticket { id: Int } cleanup Places.leave(id)

// Waits for a place, and runs `work` in it.
pub fn run<R>(team_id: Str, need: Need, work: fn() -> R fails error.Error) -> R {
  ticket = Places.join(ids.tenant_number(team_id), need)
  if not started.derive(ticket.id).wait_until(() => Places.has_started(ticket.id)) {
    fail error.unavailable("the wait for a place was interrupted")
  }

  work()
}

fn limit_on(resource: net.Metric) -> Size { runtime.read(resource) else system.no_limit }

fn pool_of(need: Need) -> Int {
  claim 0 <= result < pool_count

  length = [2 << 20, 16 << 20, 128 << 20].count(limit => need.trace_bytes > limit)
  2 * length + if need.memory_bytes > 2 << 20 { 1 } else { 0 }
}

// A job shares its places only with traces of up to 2 MiB, or up to eight times its own length.
claim every mine: Need, theirs: Need {
  if theirs.trace_bytes <= 1 << 30 and pool_of(theirs) == pool_of(mine) {
    theirs.trace_bytes <= max(2 << 20, 8 * mine.trace_bytes)
  }
}
