// The books: what takes up room, and which reports are refused. Each other topic has a file in
// tests/.

import ./tests/helpers { amounts, connected, hinting, send }

expect Distributor.new(0) fails :bad_capacity
expect Distributor.new(-1) fails :bad_capacity

test "a message takes up room until it's finished" {
  var distributor = connected(1, 1)
  _ = distributor.refill()
  distributor.deliver(1, 1)
  expect distributor.refill().is_empty()
  distributor.finish(1, 1)
  expect amounts(distributor.refill()) == [(1, 1)]
}

test "a disconnect frees credit, but not unfinished messages" {
  var distributor = connected(2, 2)
  _ = distributor.refill()
  distributor.deliver(1, 1)
  distributor.disconnect(1)
  distributor.disconnect(2)
  expect distributor.usage() == Usage { free: 1, outstanding: 0, unfinished: 1 }
  distributor.finish(1, 1)
  expect distributor.usage().free == 2 and distributor.unfinished.is_empty()
}

test "a late report about an old connection can't touch the new one" {
  var distributor = connected(1, 1)
  _ = distributor.refill()
  distributor.disconnect(1)
  again = distributor.connect()
  _ = distributor.refill()
  expect distributor.deliver(1, 1) fails :not_connected
  expect distributor.disconnect(1) fails :not_connected
  expect distributor.credit_of(again) == 1
}

test "reports that can't be true are refused" {
  var distributor = connected(5, 2)
  _ = distributor.refill()
  distributor.deliver(2, 1)
  expect distributor.deliver(1, each(2, Int.max_value())) fails :exceeds_credit
  expect distributor.deliver(1, -1) fails :negative_count
  expect distributor.finish(1, 1) fails :exceeds_unfinished
  expect distributor.finish(2, Int.min_value()) fails :negative_count
  expect distributor.hint(1, -1) fails :negative_count
  expect distributor.hint(3, 1) fails :not_connected
  expect distributor.confirm(3, 1, 0) fails :not_connected
}

test "the largest capacity and hints don't overflow" {
  var distributor = connected(Int.max_value(), 3)
  for _ in 0..2 {
    for id in 1..=3 { distributor.hint(id, Int.max_value()) }
    for grant in distributor.rotate().grants { distributor.deliver(grant.broker, grant.amount) }
  }

  expect distributor.usage().unfinished == Int.max_value()
}

test "the list is by id, and has a broker that has gone only until its messages are finished" {
  var distributor = connected(4, 4)
  _ = distributor.refill()
  distributor.deliver(2, 1)
  for id in [1, 2] { distributor.disconnect(id) }
  expect distributor.holdings().map(holding => holding.broker) == [2, 3, 4]
  expect distributor.holdings()[0] == Holding { broker: 2, is_connected: false, unfinished: 1 }
  distributor.finish(2, 1)
  expect distributor.holdings().map(holding => holding.broker) == [3, 4]
}

// This one would be in tests/estimates.tests, but it reads the estimate itself, which is private.
test "a hint is believed again once its broker has delivered as much as the capacity" {
  var distributor = hinting(10, [10_000])
  _ = distributor.rotate()
  distributor.confirm(1, distributor.rotate().recalls[0].id, 9)
  for sent in 1..=10 {
    send(edit distributor, 1, 1)
    _ = distributor.refill()
    expect distributor.brokers[1].expected() == if sent < 10 { max(sent, 2) } else { 9990 }
  }
}
