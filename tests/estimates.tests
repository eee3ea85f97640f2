// How hints, deliveries and unused credit change what a broker is expected to send.

import ../credit { Call, Recall, sits_through_rotation }
import ./helpers { amounts, confirm_all, connected, hinting, send, send_all }

test "a new backlog wakes a quiet broker" {
  var distributor = connected(10, 1)
  for _ in 0..5 { _ = distributor.rotate() }
  distributor.hint(1, 6)
  expect amounts(distributor.refill()) == [(1, 5)]
}

test "without hints, credit doubles each time it's used up" {
  var distributor = connected(20, 1)
  for credit in [1, 1, 2, 4, 8, 16, 20, 20] {
    expect amounts(distributor.refill()) == [(1, credit)]
    send(edit distributor, 1, credit)
  }
}

test "without hints, credit halves with each rotation that leaves some of it unused" {
  var distributor = connected(64, 1)
  for _ in 0..8 {
    sent = distributor.refill()[0].amount
    send(edit distributor, 1, sent)
  }

  expect amounts(distributor.rotate().grants) == [(1, 64)]

  // From now on it sends one message in each rotation. In the end that uses up its credit, which
  // then grows again.
  for credit in [32, 16, 8, 4, 2, 1, 2] {
    send(edit distributor, 1, 1)
    confirm_all(edit distributor, distributor.rotate().recalls)
    expect distributor.credit_of(1) == credit
  }
}

test "a broker that sits on its credit loses all but one, whatever it keeps hinting" {
  var distributor = hinting(10, [500])
  expect amounts(distributor.rotate().grants) == [(1, 10)]
  distributor.hint(1, 600)
  expect distributor.rotate().recalls == [Recall { broker: 1, id: 2, amount: 9 }]
  distributor.confirm(1, 2, 9)
  distributor.hint(1, 700)
  expect distributor.refill().is_empty()

  // It has to earn its share back.
  for credit in [2, 3, 6, 10] {
    send_all(edit distributor, 1)
    expect amounts(distributor.refill()) == [(1, credit)]
  }
}

test "a broker whose messages were only late gets twice the credit, and no more" {
  var distributor = hinting(100, [5])
  _ = distributor.rotate()
  distributor.hint(1, 1000)
  expect distributor.rotate().recalls == [Recall { broker: 1, id: 2, amount: 4 }]

  send(edit distributor, 1, 5)
  distributor.confirm(1, 2, 0)
  expect amounts(distributor.refill()) == [(1, 10)]
}

test "only a real delivery shows that a broker isn't sitting on its credit" {
  var distributor = hinting(4, [500])
  _ = distributor.refill()
  report: Call = each(:hint(1, 0), :hint(1, 9), :deliver(1, 0), :deliver(1, 5), :finish(1, 0))
  expect sits_through_rotation(edit distributor, 1, [:connect, report, :hint(1, 500), :refill])

  // Broker 2 has nothing, so all of the credit is recalled.
  distributor.confirm(1, 2, 4)
  expect amounts(distributor.refill()) == [(1, 1), (2, 1)]
}

test "a broker with a huge backlog can't keep its credit by sending one message a rotation" {
  var distributor = connected(100, 2)
  distributor.hint(1, 10_000_000)
  distributor.hint(2, 100_000)
  for _ in 0..20 {
    confirm_all(edit distributor, distributor.rotate().recalls)

    _ = distributor.refill()
    for (id, sent) in [(1, 1), (2, distributor.credit_of(2))] { send(edit distributor, id, sent) }
  }

  _ = distributor.refill()
  expect (distributor.credit_of(1), distributor.credit_of(2)) == (2, 98)
}
