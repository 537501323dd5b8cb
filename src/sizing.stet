// Runs sizings in the background, by the steps in work.stet. Unlike a replay, a sizing reads its
// trace up to 40 times, so its turns are longer, and it writes no file.
import cores
import error
import json { Json }
import server/jobs
import server/private_rows { Private }
import server/saved_state { Tx }
import server/work_queue
import ./access
import ./sizer { ChannelFinding, ChannelGoal, Sizer }
import ./slices { Slices }
import ./state { State, Trace, TraceFile, WorkKey }
import ./waiting { Need }
import ./work { Ending }

pub data Order { team_id: Text, trace_id: Text, sizing_id: Text }
pub Order is Json { is_saved = true }

pub data Sizings {}

pub Sizings is jobs.Queue {
  name = "sizings"
  Value = Order
}

pub Sizings is work.Kind {
  noun = "sizing"
  Wanted = ChannelGoal
  Answer = List<ChannelFinding>

  fn key_of(order: Order) -> WorkKey { (order.team_id, order.trace_id, order.sizing_id) }

  fn find_pending(state: State, key: WorkKey) -> List<ChannelGoal>? {
    found = try access.worker_for(key.0).find_sizing(state, key)
    if found.progress is :pending { found.goals } else { none }
  }

  fn need_for(source: Trace, goals: [ChannelGoal]) -> Need {
    waiting.need_for(source, goals.map(each => each.goal.queue_packets))
  }

  fn work_out(key: WorkKey, file: TraceFile, goals: [ChannelGoal]) -> List<ChannelFinding>? {
    slices = try Slices.verified(file, window_bytes, () => work.is_wanted<Sizings>(key))
    var turn = Turn { sizer: Frozen.of(Sizer(goals)), slices }
    while not turn.sizer.is_finished() { turn = try work_queue.call(Turns, (key, turn)) }
    turn.sizer.findings()
  }

  fn record(edit state: State, key: WorkKey, ending: Ending<List<ChannelFinding>>) {
    var found = access.worker_for(key.0).find_sizing(state, key) else return
    if found.progress is not :pending { return }

    found.progress = match ending {
      :answered(findings) => :done(findings)
      :trace_damaged => :trace_damaged
    }

    state.sizings.put(key, Private(key.0, found))
  }
}

// Call this in the change that makes the sizing pending.
pub fn request(edit tx: Tx, key: WorkKey, need: Need) {
  claim jobs.Queue.add.calls.size == 1
  claim before jobs.Queue.add(_, _, lane, _) { lane == waiting.lane_for(key.0, need) }

  (team_id, trace_id, sizing_id) = key
  Sizings {}.add(edit tx, waiting.lane_for(team_id, need), Order { team_id, trace_id, sizing_id })
}

// The sizer is frozen, so that the queue doesn't copy it.
data Turn { sizer: Frozen<Sizer>, slices: Slices }

locked port Turns = work_queue.Queue<(WorkKey, Turn), Turn?>

pub fn run() {
  with Turns = waiting.new_turns() { work.run_jobs(Sizings {}, Turns, take_turn) }
}

// The queues are copied for each slice. With a replay's shorter slices, long queues would take as
// long to copy as the trace does to read.
const window_bytes = 4 << 20

// This is less than a full slice. So a long trace has one slice in a turn, and a short one has
// several passes, and doesn't wait behind every other team for each of its 40.
const min_turn_bytes = window_bytes / 2

// Returns where the next turn begins.
fn take_turn(turn: Turn) -> Turn {
  var sizer = turn.sizer, slices = turn.slices, turn_bytes = 0
  while turn_bytes < min_turn_bytes and not sizer.is_finished() {
    slice = slices.next()
    ends_pass = slices.is_finished()
    sizer = cores.compute(() => advanced(sizer, slice, ends_pass))
      else fail error.unavailable("the sizing was interrupted")
    if ends_pass { slices.rewind() }
    turn_bytes += slice.size
  }

  Turn { sizer, slices }
}

fn advanced(take sizer: Frozen<Sizer>, slice: [u8], ends_pass: Bool) -> Frozen<Sizer> {
  sizer.edit_value(it => {
    it.add_slice(slice)
    if ends_pass { it.end_pass() }
  })

  sizer
}
