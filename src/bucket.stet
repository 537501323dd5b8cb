// A token bucket, in units that need no rounding. Time is counted in ticks, and a tick is how long
// the bucket takes to gain one token, so the rate doesn't appear here.

pub type Tick = i128 where it >= 0

// `tokens` is what the bucket held just after its last payment, which was at `paid_at`.
pub type Bucket { pub readonly capacity: Int, pub readonly tokens: Int, pub readonly paid_at: Tick }
  claim 0 <= @tokens <= @capacity

pub fn Bucket.full(capacity: Size) -> Bucket {
  claim result.capacity == capacity and result.tokens == capacity and result.paid_at == 0

  Bucket { capacity, tokens: capacity, paid_at: 0 }
}

// What the bucket holds at `tick`, if nothing is paid before then.
pub fn Bucket.tokens_at(self, tick: Tick) -> Int {
  proved require tick >= @paid_at
  claim result == min(@tokens + (tick - @paid_at), @capacity)

  gained = tick - @paid_at
  if gained >= @capacity - @tokens { @capacity } else { @tokens + Int(gained) }
}

// The first tick from `now` on at which the bucket can pay `cost`, after its earlier payments.
pub fn Bucket.first_chance(self, now: Tick, cost: Int) -> Tick {
  proved require 0 <= cost <= @capacity
  claim result >= now and result >= @paid_at and @tokens_at(result) >= cost
  claim every tick: Tick {
    if now <= tick and @paid_at <= tick < result { @tokens_at(tick) < cost }
  }

  max(now, @paid_at + max(cost - @tokens, 0))
}

pub fn Bucket.pay(edit self, tick: Tick, cost: Int) {
  proved require tick >= @paid_at and 0 <= cost <= @tokens_at(tick)
  claim @capacity == old @capacity and @paid_at == tick
  claim @tokens == (old self).tokens_at(tick) - cost

  @tokens = @tokens_at(tick) - cost
  @paid_at = tick
}
