// Runs replays in the background, by the steps in work.stet. Unlike a sizing, a replay reads its
// trace once, and writes a ledger as it goes, which may not fit its team's quota.
import cores
import error
import gzip
import json { Json }
import system
import server/attachments
import server/jobs
import server/private_rows { Private }
import server/rules
import server/saved_state { Tx }
import server/work_queue
import ./access
import ./replayer { ChannelSetting, Replayer, Report }
import ./slices { Slices }
import ./state { database, ReplayProgress, State, Trace, TraceFile, WorkKey }
import ./waiting { Need }
import ./work { Ending }

pub data Order { team_id: Text, trace_id: Text, replay_id: Text }
pub Order is Json { is_saved = true }

pub type Answer = finished(report: Report) | over_quota

pub data Replays {}

pub Replays is jobs.Queue {
  name = "replays"
  Value = Order
}

pub Replays is work.Kind {
  noun = "replay"
  Wanted = ChannelSetting
  Answer = Answer

  fn key_of(order: Order) -> WorkKey { (order.team_id, order.trace_id, order.replay_id) }

  fn find_pending(state: State, key: WorkKey) -> List<ChannelSetting>? {
    found = try access.worker_for(key.0).find_replay(state, key)
    if found.progress is :pending(_) { found.plan } else { none }
  }

  fn need_for(source: Trace, plan: [ChannelSetting]) -> Need {
    waiting.need_for(source, plan.map(each => each.setting.queue_packets))
  }

  fn work_out(key: WorkKey, file: TraceFile, plan: [ChannelSetting]) -> Answer? {
    report = replay_file(key, file, plan) catch e {
      if not work.is_wanted<Replays>(key) { return none }
      if e.client_code() == "over_quota" { return Answer.over_quota }
      fail e
    }

    Answer.finished(try report)
  }

  fn record(edit state: State, key: WorkKey, ending: Ending<Answer>) {
    advance(edit state, key, ledger => match (ending, ledger) {
      (:answered(:finished(report)), some(file)) => :done(report.rows, file)
      (:answered(:over_quota), _) => :over_quota
      (:trace_damaged, _) => :trace_damaged

      // It was deleted with its ledger and asked for again, so a newer job will finish it.
      (:answered(:finished(_)), none) => :pending(none)
    })
  }
}

// Call this in the change that makes the replay pending.
pub fn request(edit tx: Tx, key: WorkKey, need: Need) {
  claim jobs.Queue.add.calls.size == 1
  claim before jobs.Queue.add(_, _, lane, _) { lane == waiting.lane_for(key.0, need) }

  (team_id, trace_id, replay_id) = key
  Replays {}.add(edit tx, waiting.lane_for(team_id, need), Order { team_id, trace_id, replay_id })
}

// The replayer is frozen, so that the queue doesn't copy it.
data Turn { replayer: Frozen<Replayer>, slices: Slices }
data TurnResult { replayer: Frozen<Replayer>, slices: Slices, ledger_part: List<u8> }

locked port Turns = work_queue.Queue<(WorkKey, Turn), TurnResult?>

pub fn run() {
  with Turns = waiting.new_turns() { work.run_jobs(Replays {}, Turns, take_turn) }
}

// The ledger is written to its file as the turns make it.
fn replay_file(key: WorkKey, file: TraceFile, plan: [ChannelSetting]) -> Report? {
  var slices = try Slices.verified(file, () => work.is_wanted<Replays>(key))
  var replayer = Frozen.of(Replayer(plan))
  attachments.create(
    rules.no_caller(),
    key.0,
    database.upload_folder(),
    system.no_limit,
    () => {
      if slices.is_finished() { return none }

      // This has to fail, since returning none would save a ledger that's cut short.
      result = work_queue.call(Turns, (key, Turn { replayer, slices }))
        else fail error.conflict("the replay is unwanted")
      replayer = result.replayer
      slices = result.slices
      result.ledger_part
    },
    database,
    (state, _, ledger) => advance(edit state, key, _ => :pending(ledger)),
  )

  replayer.report()
}

// Each part of the ledger is compressed by itself. Joined together, they're one gzip file.
fn take_turn(turn: Turn) -> TurnResult {
  var slices = turn.slices
  slice = slices.next()
  result = cores.compute(() => {
    var replayer = turn.replayer
    lines = replayer.edit_value(it => it.add_slice(slice))
    TurnResult { replayer, slices, ledger_part: gzip.compress(lines, :gzip, level: :fast) }
  })

  result else fail error.unavailable("the replay was interrupted")
}

// Moves the replay on, if it's still pending. `next` is given its ledger, if it has one yet.
fn advance(edit state: State, key: WorkKey, next: fn(attachments.File?) -> ReplayProgress) {
  var found = access.worker_for(key.0).find_replay(state, key) else return
  :pending(ledger) = found.progress else return
  found.progress = next(ledger)
  state.replays.put(key, Private(key.0, found))
}
