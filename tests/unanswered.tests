// What a broker gets while it has yet to answer a recall, and what the others do.

import random
import ../credit { Distributor, Grant, Holding, Recall }
import ./helpers { a, amounts, b, connected, endless, hinting, send, send_all, totals }

// Each broker has 50 credits, and A, which has sent nothing, has just been asked for 49.
fn with_new_recall() -> Distributor {
  var distributor = hinting(100, [endless, endless])
  expect amounts(distributor.rotate().grants) == [(a, 50), (b, 50)]
  send(edit distributor, b, 50)
  rotation = distributor.rotate()
  expect amounts(rotation.grants) == [(b, 50)]
  expect rotation.recalls == [Recall { broker: a, id: 2, amount: 49 }]
  distributor
}

// Broker A was late, and has since used up its credit. Its recall is new, and B has 50 credits.
fn after_being_late() -> Distributor {
  var distributor = with_new_recall()
  for id in [a, b] { send(edit distributor, id, 50) }
  expect totals(distributor.refill(), 2) == [0, 50] and distributor.usage().free == 50
  distributor
}

test "a share is kept for a broker only until its recall is a rotation old, and once it answers" {
  var distributor = after_being_late()
  expect amounts(distributor.rotate().grants) == [(b, 50)]

  distributor.confirm(a, 2, 0)
  send(edit distributor, b, 100)
  for id in [a, b] { distributor.hint(id, endless) }
  expect amounts(distributor.refill()) == [(a, 50), (b, 50)]
}

test "a broker that never answers keeps its forced turns, and the other has all the rest" {
  var distributor = after_being_late(), turns = 0
  for _ in 0..1000 {
    _ = distributor.rotate()
    turns += distributor.credit_of(a)
    expect distributor.credit_of(a) <= 1 and distributor.usage().free == 0
    for id in [a, b] { send_all(edit distributor, id) }
  }

  expect turns == 250
}

test "the room that an unresponsive broker's messages leave goes to the other as they finish" {
  var distributor = with_new_recall()
  distributor.deliver(a, 50)
  distributor.finish(a, 30)
  send(edit distributor, b, 50)
  expect totals(distributor.refill(), 2) == [0, 50]

  rotation = distributor.rotate()
  expect totals(rotation.grants, 2) == [0, 30] and rotation.recalls.is_empty()
  distributor.finish(a, 20)
  expect totals(distributor.refill(), 2) == [0, 20]
}

test "no quiet place is kept for a broker that isn't answering" {
  var distributor = hinting(8, [8])
  for _ in 0..2 { _ = distributor.rotate() }
  send(edit distributor, a, 8)
  distributor.hint(distributor.connect(), endless)
  expect amounts(distributor.refill()) == [(b, 7)]
  expect amounts(distributor.rotate().grants) == [(b, 1)]
}

test "what's cut from its share goes to quiet brokers if no busy one can take it" {
  var distributor = hinting(8, [endless])
  for _ in 0..2 { _ = distributor.rotate() }
  send(edit distributor, a, 8)
  for _ in 0..20 { _ = distributor.connect() }
  expect distributor.refill().size == 2
  expect distributor.rotate().grants.size == 6
}

test "a busy broker with a recall to answer gets only its forced turns" {
  var distributor = hinting(10, [500]), grants = List<Grant>()
  _ = distributor.rotate()
  expect distributor.rotate().recalls == [Recall { broker: 1, id: 2, amount: 9 }]

  // It turns out to be busy after all, and uses up whatever it has.
  for _ in 0..9 {
    send_all(edit distributor, 1)
    grants += distributor.refill() + distributor.rotate().grants
  }

  expect amounts(grants) == [(1, 1), (1, 1)]
  distributor.confirm(1, 2, 0)
  expect amounts(distributor.refill()) == [(1, 10)]
}

test "a broker that never confirms gets no more credit, and the others still take turns" {
  var distributor = connected(2, 4), turns = List<Grant>()
  for _ in 0..12 {
    rotation = distributor.rotate()
    for recall in rotation.recalls {
      if recall.broker != 1 { distributor.confirm(recall.broker, recall.id, recall.amount) }
    }

    turns += rotation.grants + distributor.refill()
  }

  expect turns.map(grant => grant.broker) == [1, 2, 3, 4, 2, 3, 4, 2]
}

type Few = Int where 1 <= it <= 6

// Broker A uses all that it's granted. The others do anything, and seldom answer a recall.
test "free credit is only kept from a broker that wants it for one whose recall is new" (
  others: Few,
  extra_room: u8,
  seed: u64,
) {
  capacity = 8 * others + extra_room
  var distributor = hinting(capacity, [endless] + List.filled(others, 0)), rng = random.new(seed)
  for _ in 0..40 {
    _ = distributor.rotate()

    // With more unfinished than this, places can be kept for quiet brokers that wait for a turn.
    if distributor.usage().unfinished <= capacity / 2 { expect distributor.usage().free == 0 }

    send_all(edit distributor, a)
    for holding in distributor.holdings()[1..] { act(edit distributor, holding, edit rng) }
    _ = distributor.refill()

    is_any_new = distributor.holdings().any(holding => holding.recall?.age == 0)
    if distributor.usage().unfinished <= capacity / 2 and not is_any_new {
      expect distributor.usage().free == 0
    }
  }
}

fn act(edit distributor: Distributor, holding: Holding, edit rng: random.Rng) {
  id = holding.broker
  match rng.below(12) {
    0..=3 => distributor.deliver(id, holding.credit)
    4 => distributor.deliver(id, rng.below(holding.credit + 1))
    5 => distributor.hint(id, 0)
    6..=7 => distributor.hint(id, 1 + rng.below(1 << rng.below(20)))
    8 => distributor.set_limit(id, rng.below(100))
    9 if holding.recall is some(recall) => {
      distributor.confirm(id, recall.id, rng.below(holding.credit + 1))
    }
    else => {}
  }

  if rng.below(4) > 0 { distributor.finish(id, holding.unfinished) }
}
