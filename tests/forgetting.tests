// When a rotation forgets a broker's recent deliveries.

import ../credit { Call, Distributor, Grant, Recall, misjudges_deliveries }
import ./helpers { a, amounts, hinting, nothing, send }

// Broker A is quiet, and sends the one message that `turn` allows. Returns what it's then granted.
fn credit_after(edit distributor: Distributor, turn: [Grant]) -> List<(Int, Int)> {
  expect amounts(turn) == [(a, 1)]
  send(edit distributor, a, 1)
  amounts(distributor.refill())
}

test "they're kept for as long as a broker is paused" {
  var distributor = hinting(100, [8])
  _ = distributor.refill()
  send(edit distributor, a, 8)
  distributor.set_limit(a, 0)
  for _ in 0..each(0, 1, 20) { expect distributor.rotate() == nothing }

  // Its hint has run out, so it's quiet until it shows that it has more.
  distributor.remove_limit(a)
  expect amounts(distributor.refill()) == [(a, 1)]
  distributor.deliver(a, 1)
  expect amounts(distributor.refill()) == [(a, 9)]
}

test "they're kept for a broker that's let go just before a rotation" {
  var distributor = hinting(100, [40])
  expect amounts(distributor.refill()) == [(a, 40)]
  send(edit distributor, a, 40)
  distributor.set_limit(a, 0)
  _ = distributor.rotate()

  distributor.remove_limit(a)
  turn = distributor.rotate().grants
  expect credit_after(edit distributor, turn) == [(a, 41)]
}

test "they're kept for a paused broker that gives up its credit" {
  var distributor = hinting(100, [40])
  expect amounts(distributor.refill()) == [(a, 40)]
  send(edit distributor, a, 40)
  expect amounts(distributor.refill()) == [(a, 1)]
  distributor.set_limit(a, 0)
  expect distributor.rotate().recalls == [Recall { broker: a, id: 1, amount: 1 }]
  distributor.confirm(a, 1, 1)

  distributor.remove_limit(a)
  turn = distributor.rotate().grants
  expect credit_after(edit distributor, turn) == [(a, 41)]
}

test "they're kept for a full broker whose messages finish just before a rotation" {
  var distributor = Distributor.new(100)
  distributor.hint(distributor.connect_with_limit(40), 40)
  expect amounts(distributor.refill()) == [(a, 40)]
  distributor.deliver(a, 40)
  _ = distributor.rotate()

  distributor.finish(a, 40)
  turn = distributor.rotate().grants
  expect credit_after(edit distributor, turn) == [(a, 40)]
}

test "they're kept for a broker that hints 0, until it has been quiet for a whole rotation" {
  var distributor = hinting(40, [1000])
  expect amounts(distributor.refill()) == [(a, 40)]
  distributor.deliver(a, 40)
  _ = distributor.rotate()

  distributor.hint(a, 0)
  (rotations, granted) = each((1, 40), (2, 1))
  for _ in 0..rotations { _ = distributor.rotate() }
  distributor.finish(a, 40)
  turn = distributor.refill()
  expect credit_after(edit distributor, turn) == [(a, granted)]
}

test "a moment of being busy or paused is enough to keep them" {
  var distributor = hinting(4, [4])
  _ = distributor.refill()
  distributor.deliver(a, 4)
  calls: List<Call> = each([:hint(a, 5), :hint(a, 0)], [:set_limit(a, 0), :remove_limit(a)])
  expect not misjudges_deliveries(edit distributor, a, calls)

  // Given the room, it's granted those 4 deliveries and its next one.
  distributor.finish(a, 4)
  distributor.set_capacity(100)
  turn = distributor.refill()
  expect credit_after(edit distributor, turn) == [(a, 5)]
}
