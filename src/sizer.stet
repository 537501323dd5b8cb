// Sizes a whole trace, a slice at a time. Each pass over the trace moves every channel's search on,
// so it takes at most 40, however many channels there are.
import json { Json }
import ./search { Finding, Goal, Search }
import ./trace_format { Reader }

pub data ChannelGoal { channel: Text, goal: Goal }
pub ChannelGoal is Json  // A sizing's id is a hash of this JSON, so keep its form.

pub data ChannelFinding { channel: Text, finding: Finding }

pub type Sizer { lines_read: Int, searches: Map<Text, Search> }

// `goals` has to have every channel of the trace, once.
pub fn Sizer.new(goals: [ChannelGoal]) -> Sizer {
  searches = Map.of(goals, each => (each.channel, Search(each.goal)))
  if searches.size != goals.size { panic("the goals have each channel once") }
  Sizer { lines_read: 0, searches }
}

pub fn Sizer.is_finished(self) -> Bool { @searches.all((_, search) => search.is_finished()) }

// Takes the next slice of a trace that has passed its survey.
pub fn Sizer.add_slice(edit self, slice: [u8]) {
  var reader = Reader(slice, @lines_read)
  loop {
    next = reader.next() catch bad { panic("a checked trace is bad at line {bad.number}") }
    packet = next else break
    edit search = @searches.get(packet.channel) else panic("the goals have every channel")
    search.offer(packet.time_us, packet.bytes)
  }

  @lines_read = reader.lines_read
}

// Call this after the trace's last slice. The next is then its first again.
pub fn Sizer.end_pass(edit self) {
  for _, edit search in @searches { search.end_pass() }
  @lines_read = 0
}

// In the order of the goals.
pub fn Sizer.findings(self) -> List<ChannelFinding> {
  require @is_finished()

  @searches.map((channel, search) => ChannelFinding { channel, finding: search.finding() })
}
