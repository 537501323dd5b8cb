// Limits how many replays have started, since each keeps its ledger's file open until it ends.
//
// Traces of about the same length share a pool of places. So however many long replays there are, a
// much shorter one never waits for one of them to end.
import error
import runtime
import system
import server/slots

const pool_count = 4
const max_per_pool = 512

pub const max_started = pool_count * max_per_pool

// Waits for a place, and runs `replay` in it. Teams take turns at the places that come free.
pub fn run<R>(trace_bytes: Size, replay: fn() -> R fails error.Error) -> R {
  // This leaves at least half of the process's files for other work.
  places = min(max_per_pool, (runtime.read(:handles) else system.no_limit) / (2 * pool_count))
  slots.run_when_free("replays {pool_of(trace_bytes)}", () => places, forever, replay)
    else fail error.unavailable("the replay was interrupted")
}

fn pool_of(trace_bytes: Size) -> Int {
  claim 0 <= result < pool_count

  [2 << 20, 16 << 20, 128 << 20].count(limit => trace_bytes > limit)
}

// A replay shares its places only with traces of up to 2 MiB, or up to eight times its own length.
claim every mine: Size, theirs: Size {
  if theirs <= 1 << 30 and pool_of(theirs) == pool_of(mine) { theirs <= max(2 << 20, 8 * mine) }
}
