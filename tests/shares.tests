// How credit is divided among busy and quiet brokers. hints.tests tries that for drawn hints.

import ../credit { Distributor, Usage }
import ./helpers { amounts, connected, hinting, send }

test "each quiet broker gets one credit when there's enough for all" {
  var distributor = connected(10, 3)
  expect amounts(distributor.refill()) == [(1, 1), (2, 1), (3, 1)]
  expect distributor.refill().is_empty()
  expect distributor.usage() == Usage { free: 7, outstanding: 3, unfinished: 0 }
}

test "a broker gets no more than its backlog" {
  var distributor = connected(100, 2)
  distributor.hint(1, 7)
  expect amounts(distributor.refill()) == [(1, 7), (2, 1)]
}

test "a hint of any size is granted, if there's room for it" {
  backlog = 10.pow(each(0..=18)) * each(1, 5)
  var distributor = hinting(Int.max_value(), [backlog])
  expect amounts(distributor.refill()) == [(1, backlog)]
}

test "a busy broker leaves a quarter for the quiet ones" {
  var distributor = connected(8, 30)
  distributor.hint(30, 1000)
  expect amounts(distributor.refill()) == [(1, 1), (2, 1), (30, 6)]
}

test "a new burst's credit counts against the quiet ones' places, though that leaves some free" {
  var distributor = hinting(100, [50])
  expect amounts(distributor.refill()) == [(1, 50)]
  for _ in 0..60 { _ = distributor.connect() }
  expect distributor.refill().is_empty() and distributor.usage().free == 50
}

test "a steady broker that has gone quiet takes up one of the quiet ones' places" {
  var distributor = hinting(8, [3])
  _ = distributor.rotate()
  for _ in 0..2 {
    send(edit distributor, 1, 1)
    _ = distributor.rotate()
  }

  // Broker 1 still has a credit, which leaves one place for brokers 2 to 4.
  distributor.hint(1, 0)
  for _ in 2..=5 { _ = distributor.connect() }
  distributor.hint(5, 1000)
  expect amounts(distributor.refill()) == [(2, 1), (5, 6)]
}

// Broker 1 has left `count` unfinished messages, and has either gone or has nothing more to send.
fn with_leftovers(capacity: Int, count: Int) -> Distributor {
  var distributor = hinting(capacity, [count])
  _ = distributor.refill()
  distributor.deliver(1, count)
  if each(true, false) { distributor.disconnect(1) }
  distributor
}

test "quiet brokers don't take all the room that leftover messages leave" {
  var distributor = with_leftovers(100, 80)
  for _ in 0..40 { _ = distributor.connect() }
  busy = distributor.connect()
  distributor.hint(busy, 1000)
  _ = distributor.refill()
  expect distributor.credit_of(busy) == 15
}

test "the busier broker is still favored beside leftover messages" {
  var distributor = with_leftovers(100, 60)
  (busy, busier) = (distributor.connect(), distributor.connect())
  distributor.hint(busy, 1000)
  distributor.hint(busier, 9000)
  _ = distributor.refill()
  expect distributor.credit_of(busier) > 2 * distributor.credit_of(busy)
}
