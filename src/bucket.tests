test "a bucket starts full, and refills up to its capacity" {
  var bucket = Bucket.full(10)
  expect bucket.tokens_at(0) == 10 and bucket.tokens_at(1000) == 10

  bucket.pay(5, 10)
  expect bucket.tokens_at(5) == 0 and bucket.tokens_at(14) == 9
  expect bucket.tokens_at(15) == 10 and bucket.tokens_at(i128.max_value()) == 10
}

test "a payment waits for its tokens, and for the payment before it" {
  var bucket = Bucket.full(10)
  expect bucket.first_chance(3, 10) == 3

  bucket.pay(3, 8)
  expect bucket.first_chance(3, 2) == 3 and bucket.first_chance(3, 7) == 8
  expect bucket.first_chance(0, 1) == 3 and bucket.first_chance(20, 7) == 20
}
