import server/private_rows { Private }
import ./replaying { Replays }
import ./sizing { Sizings }
import ./state { Replay, Sizing }

const pending_key: WorkKey = ("red", "t", "w")

// The trace has a replay and a sizing that are pending.
fn with_pending_work(source: Trace) -> State {
  var state = State {}
  replay = Replay { plan: [], requested_at: Moment.epoch(), progress: :pending(none) }
  sizing = Sizing { goals: [], requested_at: Moment.epoch(), progress: :pending }
  state.traces.put(("red", "t"), Private("red", source))
  state.replays.put(pending_key, Private("red", replay))
  state.sizings.put(pending_key, Private("red", sizing))
  state
}

// The work began on `source`, and its trace has since become `now`.
fn expect_damage_saved_unless_mended<K: Kind>(source: Trace, now: Trace) {
  var state = with_pending_work(now)
  if now == source {
    save<K>(edit state, pending_key, source, :trace_damaged)
  } else {
    expect save<K>(edit state, pending_key, source, :trace_damaged) fails error.Error { .. }
  }

  expect (K.find_pending(state, pending_key) is none) == (now == source)
}

test "damage ends a replay or a sizing only if its trace hasn't been uploaded again since it began" {
  file = TraceFile { name: "a", size: 0, sha256: "" }
  source = Trace { name: "hot fire", uploaded_at: Moment.epoch(), file, check: :ready([]) }
  mended = Trace { ..source, mend_count: 1 }
  now = each(source, mended, Trace { ..source, file: TraceFile { ..file, name: "b" } })

  expect_damage_saved_unless_mended<Replays>(source, now)
  expect_damage_saved_unless_mended<Sizings>(source, now)
}
