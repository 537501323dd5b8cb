// Uploading, checking, listing and deleting traces.
import codec
import sha256
import server/scenarios { becomes_true }
import ./samples { burst }
import ./steps { add_trace, path_of_trace, settled, sign_up, start_team, upload, with_server }

test "a trace is checked, and is the same trace if it's uploaded again" with scenarios {
  with_server(() => {
    ann = sign_up("ann")
    team = start_team(ann)
    first = upload(ann, team, burst)
    expect first.status() == 201 and first.text_at("status") == "checking"

    checked = settled(ann, path_of_trace(team, first))
    expect checked.text_at("status") == "ready" and checked.int_at("size") == burst.size
    expect checked.json_at("channels.1") == `{"channel":"imu","offered":{"packets":5,"bytes":261}}`

    // Replays are kept under this id, so it mustn't change from one release to the next.
    named = "{team.trim_prefix("/teams/")}/{codec.hex(sha256.sha256(burst))}"
    expect first.text_at("id") == codec.hex(sha256.sha256(named)[..16])

    again = upload(ann, team, burst)
    expect again.status() == 200 and again.body == checked.body
    expect scenarios.count_files_containing(burst) == 1
    expect ann.delete("{team}/members/ann").text_at("error") == "last_member"
  })
}

test "an invalid trace says which line is wrong" with scenarios {
  with_server(() => {
    ann = sign_up("ann")
    team = start_team(ann)
    for (text, problem) in [
      ("", "line 1: the header must be time_us,channel,bytes"),
      ("\n{burst}", "line 1: the header must be time_us,channel,bytes"),
      ("{burst}6,imu,1", "line 8: the time is before that of the channel's previous packet"),
      ("{burst}{"1".repeat(3 << 20)}\n", "line 8: a line can have at most 200 bytes"),
    ] {
      checked = ann.get(add_trace(ann, team, text))
      expect checked.text_at("status") == "invalid" and checked.text_at("problem") == problem
    }
  })
}

test "traces are listed, downloaded and deleted" with scenarios {
  with_server(() => {
    ann = sign_up("ann")
    team = start_team(ann)
    older = add_trace(ann, team, burst)
    newer = add_trace(ann, team, "{burst}9,strain_gauge,1\n")
    listed = ann.get("{team}/traces")
    expect newer.ends_with(listed.text_at("traces.0.id"))
      and older.ends_with(listed.text_at("traces.1.id"))
    expect ann.get("{older}/file").body == burst
    expect scenarios.count_files_containing("9,strain_gauge,1") == 1

    expect ann.delete(newer).status() == 204 and ann.delete(newer).status() == 404
    expect ann.get("{newer}/file").status() == 404
    expect ann.get("{team}/traces").int_at("traces.size") == 1
    expect becomes_true(1m, () => scenarios.count_files_containing("9,strain_gauge,1") == 0)
  })
}

test "a trace that's deleted as it's checked, and uploaded again, is checked whole" with scenarios {
  with_server(() => {
    ann = sign_up("ann")
    team = start_team(ann)
    trace_path = simulate(only: [], () => {
      expect ann.delete(path_of_trace(team, upload(ann, team, burst))).status() == 204
      add_trace(ann, team, burst)
    })

    expect ann.get(trace_path).int_at("channels.1.offered.bytes") == 261
    expect becomes_true(1m, () => scenarios.stored_rows("kit_jobs").is_empty())
  })
}
