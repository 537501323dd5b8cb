// What a Shaper's claims say about the packets that it has sent. None of this is built.
part of shaper

// A packet that wasn't dropped, and the tick at which it leaves.
spec data Sent { leaves_at: Int, bytes: Int }

// What a downlink is sized by: from any packet's departure to a later one's, the bytes that leave,
// with both of theirs, are at most one bucket and what the rate allows in that time.
spec fn never_overruns(sent: [Sent], setting: Setting) -> Bool {
  every last in 0..sent.size {
    every first in 0..=last {
      (bytes_of(sent[first..last + 1]) - setting.bucket_bytes) * 1_000_000
        <= sent[last].leaves_at - sent[first].leaves_at
    }
  }
}

spec fn bytes_of(sent: [Sent]) -> Int { sent.sum(packet => packet.bytes) }

// Whether the bucket lacks what has been sent since any departure, less what it has gained since.
spec fn has_paid_for(bucket: Bucket, sent: [Sent]) -> Bool {
  every first in 0..sent.size {
    bucket.tokens + bytes_of(sent[first..]) * tokens_per_byte
      <= bucket.capacity + (bucket.paid_at - sent[first].leaves_at)
  }
}

spec fn leave_in_order(sent: [Sent], last_departure: Int) -> Bool {
  (sent.last()?.leaves_at else 0) == last_departure and every later in 0..sent.size {
    every earlier in 0..later { sent[earlier].leaves_at <= sent[later].leaves_at }
  }
}

// Whether `queue` has the departures of the latest packets, and all the others have left by `now`.
spec fn is_queue_of(queue: [Tick], sent: [Sent], now: Int) -> Bool {
  gone = sent.size - queue.size
  gone >= 0 and every at in 0..sent.size {
    if at < gone { sent[at].leaves_at <= now } else { sent[at].leaves_at == queue[at - gone] }
  }
}

// Whether each packet in the queue holds up the last by no more than the filling of one bucket.
spec fn drains_in_time(queue: [Tick], bucket: Bucket, now: Int) -> Bool {
  bucket.paid_at - now <= queue.size * bucket.capacity and every at, departure in queue {
    bucket.paid_at - departure <= (queue.size - 1 - at) * bucket.capacity
  }
}

spec fn still_waiting(sent: [Sent], now: Int) -> Int {
  sent.count(packet => packet.leaves_at > now)
}

proof fn queue_is_what_waits(queue: [Tick], sent: [Sent], now: Int, last_departure: Int) {
  require leave_in_order(sent, last_departure), is_queue_of(queue, sent, now)
  require queue.size == 0 or queue[0] > now
  claim still_waiting(sent, now) == queue.size

  gone = sent.size - queue.size
  prove still_waiting(sent[..gone], now) == 0
}
