// What a Shaper's claims say about the packets that it has sent. None of this is built.
part of shaper

// A packet that wasn't dropped: the tick at which it leaves, and its bytes with its overhead.
spec data Sent { leaves_at: Int, bytes: Int }

// What a downlink is sized by: from any packet's departure to a later one's, the bytes that leave,
// with both of theirs, are at most one bucket and what the rate allows in that time.
spec fn never_overruns(sent: [Sent], setting: Setting) -> Bool {
  every last in 0..sent.size {
    every first in 0..=last {
      (bytes_of(sent[first..last + 1]) - setting.bucket_bytes) * 1_000_000
        <= sent[last].leaves_at - sent[first].leaves_at
    }
  }
}

spec fn bytes_of(sent: [Sent]) -> Int { sent.sum(packet => packet.bytes) }

// Whether the downlink has carried the bytes that its tally says were sent, and one overhead for
// each of those packets. So no framing goes free, is charged twice or shows up in a report.
spec fn Shaper.frames_each_once(self) -> Bool {
  packet_count = @tally.passed.packets + @tally.delayed.packets
  bytes_of(@sent)
    == @tally.passed.bytes + @tally.delayed.bytes + packet_count * @setting.overhead_bytes
}

// Whether the bucket lacks what has been sent since any departure, less what it has gained since.
spec fn has_paid_for(bucket: Bucket, sent: [Sent]) -> Bool {
  every first in 0..sent.size {
    bucket.tokens + bytes_of(sent[first..]) * tokens_per_byte
      <= bucket.capacity + (bucket.paid_at - sent[first].leaves_at)
  }
}

spec fn leave_in_order(sent: [Sent], last_departure: Int) -> Bool {
  (sent.last()?.leaves_at else 0) == last_departure and every later in 0..sent.size {
    every earlier in 0..later { sent[earlier].leaves_at <= sent[later].leaves_at }
  }
}

// Whether `queue` has the departures of the latest packets, and all the others have left by `now`.
spec fn is_queue_of(queue: [Tick], sent: [Sent], now: Int) -> Bool {
  gone = sent.size - queue.size
  gone >= 0 and every at in 0..sent.size {
    if at < gone { sent[at].leaves_at <= now } else { sent[at].leaves_at == queue[at - gone] }
  }
}

// Whether each packet in the queue holds up the last by no more than the filling of one bucket.
spec fn drains_in_time(queue: [Tick], bucket: Bucket, now: Int) -> Bool {
  bucket.paid_at - now <= queue.size * bucket.capacity and every at, departure in queue {
    bucket.paid_at - departure <= (queue.size - 1 - at) * bucket.capacity
  }
}

spec fn still_waiting(sent: [Sent], now: Int) -> Int {
  sent.count(packet => packet.leaves_at > now)
}

proof fn queue_is_what_waits(queue: [Tick], sent: [Sent], now: Int, last_departure: Int) {
  require leave_in_order(sent, last_departure), is_queue_of(queue, sent, now)
  require queue.size == 0 or queue[0] > now
  claim still_waiting(sent, now) == queue.size
}

pub spec fn arrivals_of(fates: [Fate]) -> [Arrival] {
  fates.map(fate => Arrival { time_us: fate.time_us, bytes: fate.bytes })
}

// Whether its tally meets just the goals that `meets` says, which is what a sizing goes by.
pub spec fn Shaper.agrees_with_meets(self) -> Bool {
  offered = arrivals_of(@fates)
  has_no_drops = @tally.too_large.packets == 0 and @tally.queue_full.packets == 0
  every limit_us: Size {
    (has_no_drops and @tally.max_delay_us <= limit_us) == meets(offered, @setting, limit_us)
  }
    and if has_no_drops {
      is_schedule_of(@sent, offered, @setting)
        and @bucket.paid_at + @bucket.capacity - @bucket.tokens == refilled_at(offered, @setting)
        and have_come_by(offered, @last_arrival_us)
    }
}

// Whether each packet leaves as soon as it has come and the bucket has had its tokens.
spec fn is_schedule_of(sent: [Sent], offered: [Arrival], setting: Setting) -> Bool {
  sent.size == offered.size and every at, arrival in offered {
    sent[at].leaves_at
      == max(arrival.time_us * setting.bytes_per_second, covered_at(offered[..at + 1], setting))
  }
}

// `after` is `before` once it has been offered one more packet.
proof fn agreement_lasts(before: Shaper, after: Shaper, fate: Fate) {
  require after.setting == before.setting, after.fates == before.fates + [fate]
  require before.last_arrival_us <= after.last_arrival_us, after.last_arrival_us == fate.time_us
  require tally.counts_once(before.tally, after.tally, fate.bytes, fate.outcome), fate.bytes > 0
  require (fate.outcome is :too_large)
    == (fate.bytes + before.setting.overhead_bytes > before.setting.bucket_bytes)
  require fate.outcome is :too_large or is_admission(before, after, fate)
  claim if before.agrees_with_meets() { after.agrees_with_meets() }

  earlier = arrivals_of(before.fates)
  next = Arrival { time_us: fate.time_us, bytes: fate.bytes }
  setting = before.setting
  prove arrivals_of(after.fates) == earlier + [next]
  if before.agrees_with_meets()
      and before.tally.too_large.packets == 0
      and before.tally.queue_full.packets == 0
      and fate.outcome is not :too_large {
    now = fate.time_us * setting.bytes_per_second
    departure = max(now, covered_at(earlier + [next], setting))

    // A packet that had to wait took every token, so none is left over for this one.
    prove before.bucket.paid_at <= now or before.bucket.tokens == 0
    cost = (fate.bytes + setting.overhead_bytes) * tokens_per_byte
    prove departure == max(now, before.bucket.paid_at + max(cost - before.bucket.tokens, 0))
    room_is_what_waits(before.sent, earlier, next, setting, before.bucket.paid_at)
    prove (fate.outcome is :queue_full) == not finds_room(earlier, next, setting)
    if fate.outcome is not :queue_full {
      prove every limit_us: Size {
        (after.tally.max_delay_us <= limit_us)
          == (before.tally.max_delay_us <= limit_us
            and have_left_by(earlier + [next], setting, fate.time_us + limit_us))
      }
    }
  }
}

// Whether a packet that fits the bucket met the fate that its tokens and the queue give it.
spec fn is_admission(before: Shaper, after: Shaper, fate: Fate) -> Bool {
  rate = before.setting.bytes_per_second
  framed = fate.bytes + before.setting.overhead_bytes
  (now, cost) = (fate.time_us * rate, framed * tokens_per_byte)
  departure = max(now, before.bucket.paid_at + max(cost - before.bucket.tokens, 0))
  if departure > now and before.waiting_at(fate.time_us) >= before.setting.queue_packets {
    return fate.outcome is :queue_full
  }

  after.sent == before.sent + [Sent { leaves_at: departure, bytes: framed }]
    and after.bucket.paid_at == departure
    and after.bucket.tokens == before.tokens_at(departure) - cost
    and if fate.outcome is :delayed(delay_us) {
      (delay_us - 1) * rate < departure - now <= delay_us * rate
    } else {
      fate.outcome is :passed and departure == now
    }
}

proof fn room_is_what_waits(
  sent: [Sent],
  earlier: [Arrival],
  next: Arrival,
  setting: Setting,
  last_departure: Int,
) {
  require leave_in_order(sent, last_departure), is_schedule_of(sent, earlier, setting)
  require have_come_by(earlier, next.time_us), next.time_us >= 0
  claim if setting.queue_packets > 0 {
    finds_room(earlier, next, setting)
      == (still_waiting(sent, next.time_us * setting.bytes_per_second) < setting.queue_packets)
  }

  now = next.time_us * setting.bytes_per_second
  at = sent.size - setting.queue_packets
  if 0 <= at < sent.size {
    if sent[at].leaves_at <= now {
      prove still_waiting(sent[..at + 1], now) == 0
    } else {
      prove still_waiting(sent[at..], now) == sent.size - at
    }
  }
}
