// Its brokers have the ids 1 to `brokers`.
fn connected(capacity: Int, brokers: Int) -> Distributor {
  var distributor = Distributor.new(capacity)
  for _ in 0..brokers { _ = distributor.connect() }
  distributor
}

fn amounts(grants: [Grant]) -> List<(Int, Int)> {
  grants.map(grant => (grant.broker, grant.amount))
}

expect Distributor.new(0) fails :bad_capacity
expect Distributor.new(-1) fails :bad_capacity

test "each quiet broker gets one credit when there's enough for all" {
  var distributor = connected(10, 3)
  expect amounts(distributor.refill()) == [(1, 1), (2, 1), (3, 1)]
  expect distributor.refill().is_empty()
  expect distributor.usage() == Usage { free: 7, outstanding: 3, unfinished: 0 }
}

test "a message takes up room until it's finished" {
  var distributor = connected(1, 1)
  _ = distributor.refill()
  distributor.deliver(1, 1)
  expect distributor.refill().is_empty()
  distributor.finish(1, 1)
  expect amounts(distributor.refill()) == [(1, 1)]
}

test "a disconnect frees credit, but not unfinished messages" {
  var distributor = connected(2, 2)
  _ = distributor.refill()
  distributor.deliver(1, 1)
  distributor.disconnect(1)
  distributor.disconnect(2)
  expect distributor.usage() == Usage { free: 1, outstanding: 0, unfinished: 1 }
  distributor.finish(1, 1)
  expect distributor.usage().free == 2 and distributor.unfinished.is_empty()
}

test "a late report about an old connection can't touch the new one" {
  var distributor = connected(1, 1)
  _ = distributor.refill()
  distributor.disconnect(1)
  again = distributor.connect()
  _ = distributor.refill()
  expect distributor.deliver(1, 1) fails :not_connected
  expect distributor.disconnect(1) fails :not_connected
  expect distributor.credit_of(again) == 1
}

test "reports that can't be true are refused" {
  var distributor = connected(5, 2)
  _ = distributor.refill()
  distributor.deliver(2, 1)
  expect distributor.deliver(1, each(2, Int.max_value())) fails :exceeds_credit
  expect distributor.deliver(1, -1) fails :negative_count
  expect distributor.finish(1, 1) fails :exceeds_unfinished
  expect distributor.finish(2, Int.min_value()) fails :negative_count
}

// Broker 1 has the only credit, which recall 2 asks for, and broker 2 is waiting.
fn recalling() -> Distributor {
  var distributor = connected(1, 2)
  _ = distributor.rotate()
  expect distributor.rotate().recalls == [Recall { broker: 1, id: 2, amount: 1 }]
  distributor
}

test "recalled credit is reused only after a confirmation or a disconnect" {
  var distributor = recalling()
  for _ in 0..20 {
    expect distributor.rotate() == Rotation { grants: [], recalls: [] }
  }

  if each(true, false) { distributor.confirm(1, 2, 1) } else { distributor.disconnect(1) }
  expect amounts(distributor.refill()) == [(2, 1)]
}

test "a message that crosses a recall has room, before the confirmation or after it" {
  var distributor = recalling()
  is_message_first = each(true, false)
  if is_message_first { distributor.deliver(1, 1) }
  distributor.confirm(1, 2, 0)
  expect distributor.refill().is_empty()
  if not is_message_first { distributor.deliver(1, 1) }
  expect distributor.usage() == Usage { free: 0, outstanding: 0, unfinished: 1 }
}

test "a broker can't give up credit that it has used" {
  var distributor = recalling()
  distributor.deliver(1, 1)
  expect distributor.confirm(1, 2, 1) fails :exceeds_credit
  expect distributor.confirm(1, 2, -1) fails :negative_count
  distributor.confirm(1, 2, 0)
}

test "a repeated confirmation doesn't answer a later recall" {
  var distributor = recalling()
  distributor.confirm(1, 2, 0)
  expect distributor.rotate().recalls == [Recall { broker: 1, id: 3, amount: 1 }]
  expect distributor.confirm(1, 2, 0) fails :no_such_recall
}

test "a turn that begins just before a rotation lasts until the next" {
  var distributor = connected(1, 2)
  _ = distributor.refill()
  expect distributor.rotate().recalls.is_empty()
  expect distributor.rotate().recalls.size == 1
}

test "quiet brokers keep their credit when there's enough for all" {
  var distributor = connected(each(3, 100), 3)
  _ = distributor.rotate()
  for _ in 0..20 {
    expect distributor.rotate() == Rotation { grants: [], recalls: [] }
  }
}

test "quiet brokers take turns when there isn't" {
  var distributor = connected(2, 5), turns = List<Grant>()
  for _ in 0..10 {
    rotation = distributor.rotate()
    for recall in rotation.recalls { distributor.confirm(recall.broker, recall.id, recall.amount) }
    turns += rotation.grants + distributor.refill()
  }

  expect turns.map(grant => grant.broker) == [1, 2, 3, 4, 5, 1, 2, 3, 4, 5, 1, 2]
}
