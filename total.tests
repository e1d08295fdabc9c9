fn zero_since(round: Int) -> Total {
  var total = Total.new()
  expect total.add(-1, round) == :written_and_queued
  total
}

test "a zero waits out its own round and one more" {
  var total = zero_since(5)
  expect total.review(5) == :wait
  expect total.review(6) == :free
}

test "a total that leaves zero and comes back starts again, and is queued once" {
  step = each(1, -1)
  var total = zero_since(5)
  expect total.add(step, 6) == :written
  expect total.add(-step, 6) == :written
  expect total.review(6) == :wait
  expect total.review(7) == :free
}

test "a total that has left zero leaves the queue, and can join it again" {
  step = each(1, -1)
  var total = zero_since(5)
  _ = total.add(step, 5)
  expect total.review(5) == :in_use
  expect total.add(-step, 9) == :written_and_queued
}

test "changes that cancel out disturb a zero, with one write in a round" {
  var total = zero_since(5)
  expect total.add(0, 6) == :written
  expect total.add(0, 6) == :only_read
  expect total.review(6) == :wait
}

test "changes that cancel out don't write to any other total" {
  var total = Total.new()
  expect total.add(0, 6) == :only_read
  expect not total.disturb(6)
}
