// What a client sees when it changes the capacity.

import ../credit { Distributor, OpenRecall, Recall, Usage }
import ./helpers { a, amounts, b, confirm_all, connected, endless, hinting, nothing, send }

test "a higher capacity is free at once" {
  var distributor = hinting(10, [500])
  expect amounts(distributor.refill()) == [(a, 10)]
  distributor.set_capacity(25)
  expect distributor.usage() == Usage { free: 15, outstanding: 10, unfinished: 0 }
  expect amounts(distributor.refill()) == [(a, 15)]
}

test "the latest capacity stands" {
  var distributor = hinting(100, [1000, 1000])
  distributor.set_capacity(7)
  distributor.set_capacity(40)
  expect amounts(distributor.refill()) == [(a, 20), (b, 20)]
  expect distributor.usage().free == 0
}

test "a lower capacity comes out of what's free" {
  var distributor = hinting(100, [30])
  expect amounts(distributor.refill()) == [(a, 30)]
  distributor.deliver(a, 10)
  distributor.set_capacity(50)
  expect distributor.usage() == Usage { free: 20, outstanding: 20, unfinished: 10 }
  distributor.hint(a, 1000)
  expect amounts(distributor.refill()) == [(a, 20)]
}

test "quiet brokers have a quarter of the new capacity" {
  var distributor = hinting(8, [1000])
  for _ in 0..30 { _ = distributor.connect() }
  distributor.set_capacity(40)
  expect amounts(distributor.refill()) == [(a, 30)] + List.filled_by(10, at => (at + 2, 1))
}

test "limits and pauses outlast a change of capacity" {
  var distributor = Distributor.new(10)
  for limit in [30, 0] {
    distributor.hint(distributor.connect_with_limit(limit), 1000)
  }

  expect amounts(distributor.refill()) == [(a, 10)]
  distributor.set_capacity(100)
  expect amounts(distributor.refill()) == [(a, 20)]
  expect distributor.usage().free == 70
}

test "a recall outlasts a change of capacity, and is no older for it" {
  var distributor = hinting(10, [500])
  expect amounts(distributor.rotate().grants) == [(a, 10)]
  distributor.hint(distributor.connect(), 500)
  expect distributor.rotate().recalls == [Recall { broker: a, id: 2, amount: 10 }]
  distributor.set_capacity(16)
  expect distributor.holdings()[0].recall == OpenRecall { id: 2, age: 0 }
  expect amounts(distributor.refill()) == [(b, 6)]
  distributor.confirm(a, 2, 10)
  expect amounts(distributor.refill()) == [(a, 1), (b, 9)]
}

test "a capacity below 1 is refused, and the largest isn't" {
  var distributor = hinting(10, [3])
  expect amounts(distributor.refill()) == [(a, 3)]
  for capacity in [0, -1, Int.min_value()] {
    expect distributor.set_capacity(capacity) fails :bad_capacity
    expect distributor.usage().free == 7
  }

  distributor.set_capacity(Int.max_value())
  expect distributor.usage().free == Int.max_value() - 3
}

// Broker A has 10 credits, and the capacity has been set to 4.
fn shrinking() -> Distributor {
  var distributor = hinting(10, [500])
  expect amounts(distributor.refill()) == [(a, 10)]
  distributor.set_capacity(4)
  distributor
}

test "a capacity below what's in use turns no message away, and comes into force as they finish" {
  var distributor = shrinking()
  expect distributor.usage() == Usage { free: 0, outstanding: 10, unfinished: 0 }
  distributor.deliver(a, 10)
  for unfinished in reverse 4..10 {
    distributor.finish(a, 1)
    expect distributor.usage() == Usage { free: 0, outstanding: 0, unfinished }
    expect distributor.rotate() == nothing
  }

  // The turn that fell due meanwhile is the first thing to be granted.
  distributor.finish(a, 3)
  expect amounts(distributor.refill()) == [(a, 1), (a, 2)]
}

test "stalled messages beyond a lower capacity hold up every broker, until it's raised" {
  var distributor = hinting(100, [endless, endless])
  distributor.set_limit(a, 20)
  expect amounts(distributor.refill()) == [(a, 20), (b, 80)]
  distributor.deliver(a, 20)
  send(edit distributor, b, 80)
  distributor.set_capacity(16)
  for _ in 0..10 { expect distributor.rotate() == nothing }

  expect distributor.usage() == Usage { free: 0, outstanding: 0, unfinished: 20 }
  distributor.set_capacity(30)
  expect amounts(distributor.refill()) == [(b, 1), (b, 9)]
}

test "a disconnect frees only what fits in a lower capacity" {
  var distributor = shrinking()
  distributor.deliver(a, 1)
  distributor.disconnect(a)
  expect distributor.usage() == Usage { free: 3, outstanding: 0, unfinished: 1 }
}

test "a capacity that has yet to come into force gives way to a later one" {
  var distributor = shrinking()
  capacity = each(2, 4, 7, 10, 12)
  distributor.set_capacity(capacity)
  expect distributor.usage().free == max(capacity - 10, 0)
  distributor.disconnect(a)
  expect distributor.usage().free == capacity
}

test "credit beyond a lower capacity is recalled once it has been held for a whole rotation" {
  var distributor = hinting(100, [1000])
  _ = distributor.refill()
  send(edit distributor, a, 60)
  _ = distributor.refill()
  distributor.set_capacity(20)
  expect distributor.rotate().recalls.is_empty()

  distributor.deliver(a, 10)
  expect distributor.rotate().recalls == [Recall { broker: a, id: 2, amount: 80 }]
  expect distributor.usage() == Usage { free: 0, outstanding: 90, unfinished: 10 }
  distributor.confirm(a, 2, 80)
  expect distributor.usage() == Usage { free: 0, outstanding: 10, unfinished: 10 }
}

test "quiet brokers take turns once a lower capacity has no place for all" {
  var distributor = hinting(5, [0; 5])
  _ = distributor.rotate()
  distributor.set_capacity(2)
  recalls = distributor.rotate().recalls
  expect recalls.size == 5
  confirm_all(edit distributor, recalls)
  expect amounts(distributor.refill()) == [(a, 1), (b, 1)]
}

test "unfinished messages beyond a lower capacity add to nobody's share" {
  var distributor = hinting(100, [1000, 1000])
  expect amounts(distributor.rotate().grants) == [(a, 50), (b, 50)]
  distributor.deliver(a, 50)
  send(edit distributor, b, 20)
  has_gone = each(false, true)
  if has_gone { distributor.disconnect(a) }
  distributor.set_capacity(4)

  // The messages of a broker that has gone come off the capacity first, which leaves nothing.
  amount = if has_gone { 30 } else { 28 }
  expect distributor.rotate().recalls == [Recall { broker: b, id: 2, amount }]
}

// Broker A delivers and finishes all that each refill grants it. Returns those amounts.
fn use_up(edit distributor: Distributor, refills: Int) -> List<Int> {
  List.filled_by(refills, _ => {
    sent = distributor.refill().sum(grant => grant.amount)
    send(edit distributor, a, sent)
    sent
  })
}

// Broker A has no hint, and has delivered as much as the capacity.
fn at_full_pace(capacity: Int) -> Distributor {
  var distributor = connected(capacity, 1)
  expect use_up(edit distributor, 10).last() == capacity
  distributor
}

test "without hints, credit doubles up to a higher capacity" {
  var distributor = connected(4, 1)
  expect use_up(edit distributor, 5) == [1, 1, 2, 4, 4]
  distributor.set_capacity(16)
  expect use_up(edit distributor, 4) == [4, 8, 16, 16]
}

test "a broker with no hint is expected to send no more than a lower capacity" {
  var distributor = at_full_pace(100)

  // It makes no difference if it then delivers on credit that's from before the change.
  is_late = each(false, true)
  if is_late { expect amounts(distributor.refill()) == [(a, 100)] }
  distributor.set_capacity(10)
  if is_late { send(edit distributor, a, 100) }

  distributor.hint(distributor.connect(), 10)
  expect amounts(distributor.refill()) == [(a, 5), (b, 5)]
}

test "a broker with no hint has to earn back what a dip in the capacity took" {
  var distributor = at_full_pace(100)
  distributor.set_capacity(25)
  distributor.set_capacity(100)
  expect use_up(edit distributor, 3) == [25, 50, 100]
}

test "a doubted broker is believed again if it has delivered as much as a lower capacity" {
  var distributor = hinting(100, [1000])
  _ = distributor.rotate()
  send(edit distributor, a, 20)
  distributor.confirm(a, distributor.rotate().recalls[0].id, 80)

  // The rotation halved its 20 deliveries.
  (capacity, granted) = each((11, 10), (10, 100), (9, 100))
  distributor.set_capacity(capacity)
  distributor.set_capacity(100)
  expect amounts(distributor.refill()) == [(a, granted)]
}
