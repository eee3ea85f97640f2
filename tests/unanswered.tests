// What the other brokers get while one has yet to answer a recall.

import ../credit { Distributor, Recall }
import ./helpers { amounts, hinting, send }

const a = 1
const b = 2
const endless = 1_000_000

// Broker A was late, and has since used up its credit. Its recall is new, and B has 50 credits.
fn after_being_late() -> Distributor {
  var distributor = hinting(100, [endless, endless])
  expect amounts(distributor.rotate().grants) == [(a, 50), (b, 50)]
  send(edit distributor, b, 50)
  rotation = distributor.rotate()
  expect amounts(rotation.grants) == [(b, 50)]
  expect rotation.recalls == [Recall { broker: a, id: 2, amount: 49 }]

  for id in [a, b] { send(edit distributor, id, 50) }
  expect amounts(distributor.refill()) == [(b, 50)] and distributor.usage().free == 50
  distributor
}

test "a share is kept for a broker only until its recall is a rotation old, and once it answers" {
  var distributor = after_being_late()
  expect amounts(distributor.rotate().grants) == [(b, 50)]

  distributor.confirm(a, 2, 0)
  send(edit distributor, b, 100)
  for id in [a, b] { distributor.hint(id, endless) }
  expect amounts(distributor.refill()) == [(a, 50), (b, 50)]
}

test "a broker that never answers keeps its forced turns, and the other has all the rest" {
  var distributor = after_being_late(), turns = 0
  for _ in 0..1000 {
    _ = distributor.rotate()
    turns += distributor.credit_of(a)
    expect distributor.credit_of(a) <= 1 and distributor.usage().free == 0
    for id in [a, b] { send(edit distributor, id, distributor.credit_of(id)) }
  }

  expect turns == 250
}
