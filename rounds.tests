test "a round ends with the last core to flush, in any order" {
  var rounds = Rounds.new(3)
  for order in [[0, 1, 2], [2, 0, 1]] {
    expect not rounds.record_flush(order[0])
    expect not rounds.record_flush(order[1])
    expect rounds.record_flush(order[2])
  }

  expect rounds.current == 3
}

test "a core that flushes again doesn't stand in for another" {
  var rounds = Rounds.new(2)
  for _ in 0..5 { expect not rounds.record_flush(0) }
  expect rounds.current == 1
  expect rounds.record_flush(1)
}

test "with one core, every flush ends a round" {
  var rounds = Rounds.new(1)
  expect rounds.record_flush(0)
  expect rounds.record_flush(0)
  expect rounds.current == 3
}
