// What a Search's claims say about its channel's packets. None of this is built.
part of search

// Whether this is what a sizing has to find for a channel with these packets.
pub spec fn answers(finding: Finding, goal: Goal, packets: [Arrival]) -> Bool {
  match finding {
    :met(found) => is_enough(found, goal, packets) and every other: Setting {
      if is_enough(other, goal, packets) {
        found.bytes_per_second <= other.bytes_per_second
          and found.bucket_bytes <= other.bucket_bytes
      }
    }
    :unmet(why) => every other: Setting { not is_enough(other, goal, packets) }
      and is_largest(why.largest_packet_bytes, packets)
      and (why.reason is :packet_too_large)
        == (goal.bucket_bytes is some(given)
          and given < why.largest_packet_bytes + goal.overhead_bytes)
  }
}

// Whether the setting has what the goal gives, and meets it.
spec fn is_enough(setting: Setting, goal: Goal, packets: [Arrival]) -> Bool {
  setting.queue_packets == goal.queue_packets
    and setting.overhead_bytes == goal.overhead_bytes
    and (goal.bytes_per_second is none or goal.bytes_per_second == setting.bytes_per_second)
    and (goal.bucket_bytes is none or goal.bucket_bytes == setting.bucket_bytes)
    and meets(packets, setting, goal.max_delay_us)
}

spec fn is_largest(bytes: Int, packets: [Arrival]) -> Bool {
  every packet in packets { packet.bytes <= bytes }
    and if packets.size == 0 {
      bytes == 0
    } else {
      any packet in packets { packet.bytes == bytes }
    }
}

// The packets of this pass, so far.
pub spec fn Search.offered(self) -> [Arrival] { @pass.offered }

pub spec fn Search.values_left(self) -> Int { @high - @low }

pub spec fn Search.is_new(self) -> Bool { @low == 1 and @high == @goal.max_value() + 1 }

// Whether what its passes have found is true of these packets.
pub spec fn Search.is_right_about(self, packets: [Arrival]) -> Bool {
  needs_at_least(@low, @goal, packets)
    and (@high > @goal.max_value() or is_enough(@goal.setting_with(@high), @goal, packets))
    and is_largest(@largest_packet_bytes, packets)
}

pub spec fn Search.knows_as_much_as(self, other: Search) -> Bool {
  @goal == other.goal
    and @low == other.low
    and @high == other.high
    and @largest_packet_bytes == other.largest_packet_bytes
}

spec fn needs_at_least(value: Int, goal: Goal, packets: [Arrival]) -> Bool {
  every setting: Setting {
    if is_enough(setting, goal, packets) {
      value
        <= if goal.bytes_per_second is none {
          setting.bytes_per_second
        } else {
          setting.bucket_bytes
        }
    }
  }
}

// Whether there's a trial of `value` on these packets, unless that has missed the goal.
spec fn is_trying(trial: Trial?, goal: Goal, value: Int, packets: [Arrival]) -> Bool {
  if not 1 <= value <= goal.max_value() { return false }
  running = trial else return not meets(packets, goal.setting_with(value), goal.max_delay_us)
  running.is_running()
    and running.offered == packets
    and running.setting == goal.setting_with(value)
    and running.max_delay_us == goal.max_delay_us
}

proof fn less_misses_too(goal: Goal, value: Int, packets: [Arrival]) {
  require 1 <= value <= goal.max_value()
  require are_in_order(packets), every packet in packets { packet.time_us >= 0 }
  claim is_enough(goal.setting_with(value), goal, packets)
    or needs_at_least(value + 1, goal, packets)

  tried = goal.setting_with(value)
  prove every less: Setting {
    if is_enough(less, goal, packets)
        and less.bytes_per_second <= tried.bytes_per_second
        and less.bucket_bytes <= tried.bucket_bytes {
      meets(packets, tried, goal.max_delay_us)
    }
  } by {
    arrivals.more_never_hurts(packets, less, tried, goal.max_delay_us)
  }
}
