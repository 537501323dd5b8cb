import ./state { Replay }

test "damage ends a replay only if its trace hasn't been uploaded again since it began" {
  file = TraceFile { name: "a", size: 0, sha256: "" }
  source = Trace { name: "hot fire", uploaded_at: Moment.epoch(), file, check: :ready([]) }
  mended = Trace { ..source, mend_count: 1 }
  now = each(source, mended, Trace { ..source, file: TraceFile { ..file, name: "b" } })

  order = Order { team_id: "red", trace_id: "t", replay_id: "r" }
  row = Replay { plan: [], requested_at: Moment.epoch(), progress: :pending(none) }
  var state = State {}
  state.traces.put(("red", "t"), Private("red", now))
  state.replays.put(order.key(), Private("red", row))
  if now == source {
    save(edit state, order, :trace_damaged(source))
  } else {
    expect save(edit state, order, :trace_damaged(source)) fails error.Error { .. }
  }

  expect is_pending(state, order) == (now != source)
}
