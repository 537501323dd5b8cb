// What the routes for replays and for sizings have in common.
import error
import json { Json }
import server/http
import ./ids
import ./shaper { max_queued_packets }

// A body may have a setting or a goal for each of 1,000 channels.
pub const create_options = http.Options { max_body: 1 << 20 }

pub type PageSize = Int where 1 <= it <= 50
pub data WantedPage is http.Query { from: Text = "", limit: PageSize = 20 }

pub fn check_queues(total_packets: Int) {
  if total_packets > max_queued_packets {
    fail error.bad_request(
      "the queues can hold at most 1000000 packets in all",
      code: "queues_too_long",
    )
  }
}

// `wanted` is a replay's plan or a sizing's goals. Kept work is found by this, so it mustn't change
// from one release to the next.
pub fn id_of<T: Json>(trace_id: Str, wanted: List<T>) -> Text {
  ids.of_contents(trace_id, json.encode(wanted))
}
