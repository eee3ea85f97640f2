import ./tests/helpers { amounts, confirm_all, connected, hinting, send, send_all }

expect Distributor.new(0) fails :bad_capacity
expect Distributor.new(-1) fails :bad_capacity

test "each quiet broker gets one credit when there's enough for all" {
  var distributor = connected(10, 3)
  expect amounts(distributor.refill()) == [(1, 1), (2, 1), (3, 1)]
  expect distributor.refill().is_empty()
  expect distributor.usage() == Usage { free: 7, outstanding: 3, unfinished: 0 }
}

test "a message takes up room until it's finished" {
  var distributor = connected(1, 1)
  _ = distributor.refill()
  distributor.deliver(1, 1)
  expect distributor.refill().is_empty()
  distributor.finish(1, 1)
  expect amounts(distributor.refill()) == [(1, 1)]
}

test "a disconnect frees credit, but not unfinished messages" {
  var distributor = connected(2, 2)
  _ = distributor.refill()
  distributor.deliver(1, 1)
  distributor.disconnect(1)
  distributor.disconnect(2)
  expect distributor.usage() == Usage { free: 1, outstanding: 0, unfinished: 1 }
  distributor.finish(1, 1)
  expect distributor.usage().free == 2 and distributor.unfinished.is_empty()
}

test "a late report about an old connection can't touch the new one" {
  var distributor = connected(1, 1)
  _ = distributor.refill()
  distributor.disconnect(1)
  again = distributor.connect()
  _ = distributor.refill()
  expect distributor.deliver(1, 1) fails :not_connected
  expect distributor.disconnect(1) fails :not_connected
  expect distributor.credit_of(again) == 1
}

test "reports that can't be true are refused" {
  var distributor = connected(5, 2)
  _ = distributor.refill()
  distributor.deliver(2, 1)
  expect distributor.deliver(1, each(2, Int.max_value())) fails :exceeds_credit
  expect distributor.deliver(1, -1) fails :negative_count
  expect distributor.finish(1, 1) fails :exceeds_unfinished
  expect distributor.finish(2, Int.min_value()) fails :negative_count
  expect distributor.hint(1, -1) fails :negative_count
  expect distributor.hint(3, 1) fails :not_connected
  expect distributor.confirm(3, 1, 0) fails :not_connected
}

test "the list is by id, and has a broker that has gone only until its messages are finished" {
  var distributor = connected(4, 4)
  _ = distributor.refill()
  distributor.deliver(2, 1)
  for id in [1, 2] { distributor.disconnect(id) }
  expect distributor.holdings().map(holding => holding.broker) == [2, 3, 4]
  expect distributor.holdings()[0] == Holding { broker: 2, is_connected: false, unfinished: 1 }
  distributor.finish(2, 1)
  expect distributor.holdings().map(holding => holding.broker) == [3, 4]
}

test "a broker gets no more than its backlog" {
  var distributor = connected(100, 2)
  distributor.hint(1, 7)
  expect amounts(distributor.refill()) == [(1, 7), (2, 1)]
}

test "a busy broker leaves a quarter for the quiet ones" {
  var distributor = connected(8, 30)
  distributor.hint(30, 1000)
  expect amounts(distributor.refill()) == [(1, 1), (2, 1), (30, 6)]
}

// Broker 1 has left `count` unfinished messages, and has either gone or has nothing more to send.
fn with_leftovers(capacity: Int, count: Int) -> Distributor {
  var distributor = hinting(capacity, [count])
  _ = distributor.refill()
  distributor.deliver(1, count)
  if each(true, false) { distributor.disconnect(1) }
  distributor
}

test "quiet brokers don't take all the room that leftover messages leave" {
  var distributor = with_leftovers(100, 80)
  for _ in 0..40 { _ = distributor.connect() }
  busy = distributor.connect()
  distributor.hint(busy, 1000)
  _ = distributor.refill()
  expect distributor.credit_of(busy) == 15
}

test "the busier broker is still favored beside leftover messages" {
  var distributor = with_leftovers(100, 60)
  (busy, busier) = (distributor.connect(), distributor.connect())
  distributor.hint(busy, 1000)
  distributor.hint(busier, 9000)
  _ = distributor.refill()
  expect distributor.credit_of(busier) > 2 * distributor.credit_of(busy)
}

test "a new burst's credit counts against the quiet ones' places, though that leaves some free" {
  var distributor = hinting(100, [50])
  expect amounts(distributor.refill()) == [(1, 50)]
  for _ in 0..60 { _ = distributor.connect() }
  expect distributor.refill().is_empty() and distributor.usage().free == 50
}

test "a steady broker that has gone quiet takes up one of the quiet ones' places" {
  var distributor = hinting(8, [3])
  _ = distributor.rotate()
  for _ in 0..2 {
    send(edit distributor, 1, 1)
    _ = distributor.rotate()
  }

  // Broker 1 still has a credit, which leaves one place for brokers 2 to 4.
  distributor.hint(1, 0)
  for _ in 2..=5 { _ = distributor.connect() }
  distributor.hint(5, 1000)
  expect amounts(distributor.refill()) == [(2, 1), (5, 6)]
}

test "without hints, credit doubles each time it's used up" {
  var distributor = connected(20, 1)
  for credit in [1, 1, 2, 4, 8, 16, 20, 20] {
    expect amounts(distributor.refill()) == [(1, credit)]
    send(edit distributor, 1, credit)
  }
}

test "without hints, credit halves with each rotation that leaves some of it unused" {
  var distributor = connected(64, 1)
  for _ in 0..8 {
    sent = distributor.refill()[0].amount
    send(edit distributor, 1, sent)
  }

  expect amounts(distributor.rotate().grants) == [(1, 64)]

  // From now on it sends one message in each rotation. In the end that uses up its credit, which
  // then grows again.
  for credit in [32, 16, 8, 4, 2, 1, 2] {
    send(edit distributor, 1, 1)
    confirm_all(edit distributor, distributor.rotate().recalls)
    expect distributor.credit_of(1) == credit
  }
}

test "a hint of any size is granted, if there's room for it" {
  backlog = 10.pow(each(0..=18)) * each(1, 5)
  var distributor = hinting(Int.max_value(), [backlog])
  expect amounts(distributor.refill()) == [(1, backlog)]
}

test "a broker that sits on its credit loses all but one, whatever it keeps hinting" {
  var distributor = hinting(10, [500])
  expect amounts(distributor.rotate().grants) == [(1, 10)]
  distributor.hint(1, 600)
  expect distributor.rotate().recalls == [Recall { broker: 1, id: 2, amount: 9 }]
  distributor.confirm(1, 2, 9)
  distributor.hint(1, 700)
  expect distributor.refill().is_empty()

  // It has to earn its share back.
  for credit in [2, 3, 6, 10] {
    send_all(edit distributor, 1)
    expect amounts(distributor.refill()) == [(1, credit)]
  }
}

test "a hint is believed again once its broker has delivered as much as the capacity" {
  var distributor = hinting(10, [10_000])
  _ = distributor.rotate()
  distributor.confirm(1, distributor.rotate().recalls[0].id, 9)
  for sent in 1..=10 {
    send(edit distributor, 1, 1)
    _ = distributor.refill()
    expect distributor.brokers[1].expected() == if sent < 10 { max(sent, 2) } else { 9990 }
  }
}

test "a broker whose messages were only late gets twice the credit, and no more" {
  var distributor = hinting(100, [5])
  _ = distributor.rotate()
  distributor.hint(1, 1000)
  expect distributor.rotate().recalls == [Recall { broker: 1, id: 2, amount: 4 }]

  send(edit distributor, 1, 5)
  distributor.confirm(1, 2, 0)
  expect amounts(distributor.refill()) == [(1, 10)]
}

test "only a real delivery shows that a broker isn't sitting on its credit" {
  var distributor = hinting(4, [500])
  _ = distributor.refill()
  report: Call = each(:hint(1, 0), :hint(1, 9), :deliver(1, 0), :deliver(1, 5), :finish(1, 0))
  expect sits_through_rotation(edit distributor, 1, [:connect, report, :hint(1, 500), :refill])

  // Broker 2 has nothing, so all of the credit is recalled.
  distributor.confirm(1, 2, 4)
  expect amounts(distributor.refill()) == [(1, 1), (2, 1)]
}

test "a new backlog wakes a quiet broker" {
  var distributor = connected(10, 1)
  for _ in 0..5 { _ = distributor.rotate() }
  distributor.hint(1, 6)
  expect amounts(distributor.refill()) == [(1, 5)]
}

test "a broker with a huge backlog can't keep its credit by sending one message a rotation" {
  var distributor = connected(100, 2)
  distributor.hint(1, 10_000_000)
  distributor.hint(2, 100_000)
  for _ in 0..20 {
    confirm_all(edit distributor, distributor.rotate().recalls)

    _ = distributor.refill()
    for (id, sent) in [(1, 1), (2, distributor.credit_of(2))] { send(edit distributor, id, sent) }
  }

  _ = distributor.refill()
  expect (distributor.credit_of(1), distributor.credit_of(2)) == (2, 98)
}

test "the largest capacity and hints don't overflow" {
  var distributor = connected(Int.max_value(), 3)
  for _ in 0..2 {
    for id in 1..=3 { distributor.hint(id, Int.max_value()) }
    for grant in distributor.rotate().grants { distributor.deliver(grant.broker, grant.amount) }
  }

  expect distributor.usage().unfinished == Int.max_value()
}
