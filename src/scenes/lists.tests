// The pages in which replays and sizings are listed.
import server/scenarios
import ./samples { pair }
import ./steps { Kind, add_trace, sign_up, start_team, with_server }

test "a page has the newest 20, or as many as its limit of 1 to 50" with scenarios {
  with_server(() => {
    ann = sign_up("ann")
    trace_path = add_trace(ann, start_team(ann), pair)
    kind = each(Kind.all)
    list_path = "{trace_path}/{kind.name}"
    ids = List.filled_by(21, queue => kind.run_on_pair(ann, trace_path, queue).text_at("id"))

    first = ann.get(list_path)
    expect kind.column(first, "id") == ids[1..].reversed()
    last = ann.get("{list_path}?from={first.text_at("next")}")
    expect kind.column(last, "id") == [ids[0]] and not last.body.contains("next")

    expect kind.column(ann.get("{list_path}?limit=50"), "id") == ids.reversed()
    for limit in [0, 51] { expect ann.get("{list_path}?limit={limit}").status() == 400 }
  })
}
