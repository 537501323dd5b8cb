// Sizes a whole trace, a slice at a time. Each pass over the trace moves every channel's search on,
// so it takes at most 40, however many channels there are.
import json { Json }
import ./arrivals { arrivals_on }
import ./search { answers, Finding, Goal, Search }
import ./shaper { max_rate }
import ./trace_format { packets_in, Reader, Recorded }

pub data ChannelGoal { channel: Text, goal: Goal }
pub ChannelGoal is Json  // A sizing's id is a hash of this JSON, so keep its form.

pub data ChannelFinding { channel: Text, finding: Finding }

// Only proofs have `goals`, the packets of the `passes` that have ended, and those of `this_pass`.
pub type Sizer {
  lines_read: Int,
  searches: Map<Text, Search>,
  goals: ProofOnly<List<ChannelGoal>>,
  passes: ProofOnly<List<List<Recorded>>>,
  this_pass: ProofOnly<List<Recorded>>,
}
  claim follows(@searches, @goals)
  claim is_shared_out(@this_pass, @searches)
  claim have_learned_from(@passes, @searches)

// `goals` has to have every channel of the trace, once.
pub fn Sizer.new(goals: [ChannelGoal]) -> Sizer {
  claim result.goals == goals and result.passes.size == 0 and result.this_pass.size == 0

  searches = Map.of(goals, each => (each.channel, Search(each.goal)))
  if searches.size != goals.size { panic("the goals have each channel once") }
  Sizer {
    lines_read: 0,
    searches,
    goals: proof_only(goals),
    passes: proof_only([]),
    this_pass: proof_only([]),
  }
}

pub fn Sizer.is_finished(self) -> Bool {
  claim result == every _, search in @searches { search.is_finished() }
  claim if @passes.size >= 40 { result }

  proof if @passes.size >= 40 { none_left(@passes.size) }
  @searches.all((_, search) => search.is_finished())
}

// Takes the next slice of a trace that has passed its survey.
pub fn Sizer.add_slice(edit self, slice: [u8]) {
  claim @goals == old @goals and @passes == old @passes
  claim @this_pass == old @this_pass + packets_in(slice)

  var reader = Reader(slice, @lines_read)
  loop {
    invariant follows(@searches, @goals) and is_shared_out(@this_pass, @searches)
    invariant have_learned_from(@passes, @searches)
    invariant @this_pass + reader.unread() == old @this_pass + packets_in(slice)

    next = reader.next() catch bad { panic("a checked trace is bad at line {bad.number}") }
    packet = next else break
    edit search = @searches.get(packet.channel) else panic("the goals have every channel")
    search.offer(packet.time_us, packet.bytes)
    @this_pass = proof_only(@this_pass + [packet.recorded()])
  }

  @lines_read = reader.lines_read
}

// Call this after the trace's last slice. The next is then its first again.
pub fn Sizer.end_pass(edit self) {
  claim @goals == old @goals and @passes == old @passes + [old @this_pass] and @this_pass.size == 0

  for _, edit search in @searches { search.end_pass() }
  @lines_read = 0
  @passes = proof_only(@passes + [@this_pass])
  @this_pass = proof_only([])
}

// In the order of the goals.
pub fn Sizer.findings(self) -> List<ChannelFinding> {
  require @is_finished()
  claim result.size == @goals.size and (@passes.size > 0 or @goals.size == 0)
  claim every at, found in result {
    found.channel == @goals[at].channel
      and if are_alike(@passes) {
        answers(found.finding, @goals[at].goal, arrivals_on(found.channel.bytes, @passes[0]))
      }
  }

  @searches.map((channel, search) => ChannelFinding { channel, finding: search.finding() })
}

// Whether there's a search for each of the goals, in order.
spec fn follows(searches: Map<Text, Search>, goals: [ChannelGoal]) -> Bool {
  searches.size == goals.size and every at, each in searches.entry_list() {
    each.key == goals[at].channel and each.value.goal == goals[at].goal
  }
}

// Whether each search was offered just its own channel's packets, once and in order.
spec fn is_shared_out(packets: [Recorded], searches: Map<Text, Search>) -> Bool {
  every channel, search in searches { search.offered() == arrivals_on(channel.bytes, packets) }
}

// Whether there has been a pass, and each has read the same trace.
spec fn are_alike(passes: [List<Recorded>]) -> Bool {
  passes.size > 0 and every pass in passes { pass == passes[0] }
}

spec fn have_learned_from(passes: [List<Recorded>], searches: Map<Text, Search>) -> Bool {
  every channel, search in searches {
    0 <= search.values_left() <= most_left(passes.size)
      and if passes.size == 0 { search.is_new() }
      and if are_alike(passes) { search.is_right_about(arrivals_on(channel.bytes, passes[0])) }
  }
}

spec fn most_left(pass_count: Int) -> Int {
  if pass_count <= 0 { max_rate } else { most_left(pass_count - 1) / 2 }
}

proof fn none_left(pass_count: Int) {
  require pass_count >= 40
  claim most_left(pass_count) == 0

  if pass_count > 40 { none_left(pass_count - 1) }
}
