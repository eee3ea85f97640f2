// What a client sees when it limits or pauses a broker.

import random
import ../credit { Distributor, Grant, Holding, OpenRecall, Recall, Rotation, Usage }
import ./helpers { a, amounts, b, endless, hinting, nothing, send, totals }

// Its brokers have the ids 1, 2 and so on and these limits, and all give the same hint.
fn limited(capacity: Int, limits: [Int?], hint: Int? = none) -> Distributor {
  var distributor = Distributor.new(capacity)
  for limit in limits {
    id = if limit is some(most) {
      distributor.connect_with_limit(most)
    } else {
      distributor.connect()
    }

    if hint is some(backlog) { distributor.hint(id, backlog) }
  }

  distributor
}

test "a limited broker whose messages never finish doesn't hold up the other" {
  var distributor = limited(100, [20, none], hint: endless)
  expect amounts(distributor.rotate().grants) == [(a, 20), (b, 80)]
  distributor.deliver(a, 20)
  for _ in 0..50 {
    send(edit distributor, b, 80)
    expect distributor.rotate()
      == Rotation { grants: [Grant { broker: b, amount: 80 }], recalls: [] }
  }

  distributor.finish(a, 5)
  expect amounts(distributor.refill()) == [(a, 5)]
}

fn first_grants(limits: [Int?]) -> List<(Int, Int)> {
  var distributor = limited(100, limits, hint: 1000)
  amounts(distributor.refill())
}

expect first_grants([60, none]) == [(a, 50), (b, 50)]
expect first_grants([Int.max_value(), none]) == [(a, 50), (b, 50)]
expect first_grants([40, none]) == [(a, 40), (b, 60)]
expect first_grants([30, 30]) == [(a, 30), (b, 30)]

// Returns what A and B are first granted, beside eight small brokers that each have this limit.
fn credits_beside_small_brokers(limit: Int?) -> List<Int> {
  var distributor = hinting(1000, [endless, 1000] + List.filled(8, 2))
  if limit is some(most) {
    for id in 3..=10 { distributor.set_limit(id, most) }
  }

  totals(distributor.refill(), 10)[..2]
}

test "limits shrink no other broker's share, but pauses can" {
  expect credits_beside_small_brokers(limit: none) == [934, 50]
  expect credits_beside_small_brokers(limit: 1) == [942, 50]
  expect credits_beside_small_brokers(limit: 0) == [750, 250]
}

test "a pause frees nothing until its recall is answered, and costs the broker nothing after" {
  var distributor = limited(10, [none], hint: 500)
  expect amounts(distributor.refill()) == [(a, 10)]
  distributor.set_limit(a, 0)
  expect distributor.usage().outstanding == 10
  expect distributor.rotate().recalls == [Recall { broker: a, id: 1, amount: 10 }]

  distributor.deliver(a, 3)
  distributor.confirm(a, 1, 7)
  expect distributor.usage() == Usage { free: 7, outstanding: 0, unfinished: 3 }
  distributor.finish(a, 3)
  for _ in 0..20 { expect distributor.rotate() == nothing }

  distributor.remove_limit(a)
  expect amounts(distributor.refill()) == [(a, 10)]
}

test "a limit that's lowered again waits for the answer to the first recall" {
  var distributor = limited(10, [none], hint: 500)
  expect amounts(distributor.refill()) == [(a, 10)]
  distributor.deliver(a, 4)
  distributor.set_limit(a, 7)
  expect distributor.rotate().recalls == [Recall { broker: a, id: 1, amount: 3 }]

  distributor.set_limit(a, 0)
  expect distributor.rotate() == nothing
  recall = OpenRecall { id: 1, age: 1 }
  expect distributor.holdings()
    == [Holding { broker: a, is_connected: true, credit: 6, unfinished: 4, limit: 0, recall }]

  distributor.confirm(a, 1, 3)
  expect distributor.rotate().recalls == [Recall { broker: a, id: 3, amount: 3 }]
  distributor.confirm(a, 3, 3)
  distributor.set_limit(a, 5)
  expect amounts(distributor.refill()) == [(a, 1)]
}

test "more than the excess is recalled from a broker that sat on its credit" {
  var distributor = limited(10, [none], hint: 500)
  _ = distributor.rotate()
  distributor.set_limit(a, 8)
  expect distributor.rotate().recalls == [Recall { broker: a, id: 2, amount: 9 }]
}

test "a quiet broker that's paused is asked for its one credit, though nobody needs it" {
  var distributor = limited(10, [none, none])
  _ = distributor.refill()
  distributor.set_limit(a, 0)
  expect distributor.rotate().recalls == [Recall { broker: a, id: 1, amount: 1 }]
}

test "nothing is recalled for a paused broker, which keeps its place in line" {
  var distributor = limited(1, [0, none])
  expect amounts(distributor.rotate().grants) == [(b, 1)]
  for _ in 0..20 { expect distributor.rotate() == nothing }

  distributor.set_limit(a, 1)
  [recall] = distributor.rotate().recalls else panic("there should be one recall")
  expect (recall.broker, recall.amount) == (b, 1)
  distributor.confirm(b, recall.id, 1)
  expect amounts(distributor.refill()) == [(a, 1)]
}

test "a full broker's messages come off the capacity first" {
  var distributor = limited(100, [none], hint: 80)
  expect amounts(distributor.refill()) == [(a, 80)]
  distributor.deliver(a, 80)
  distributor.hint(a, 1000)
  distributor.set_limit(a, 80)
  distributor.hint(distributor.connect(), 1000)
  for _ in 0..30 { _ = distributor.connect() }
  expect amounts(distributor.refill()) == [(b, 15), (3, 1), (4, 1), (5, 1), (6, 1), (7, 1)]
}

test "a limit ends with its connection" {
  var distributor = limited(10, [4, none], hint: 500)
  expect amounts(distributor.refill()) == [(a, 4), (b, 6)]
  distributor.deliver(a, 3)
  expect distributor.holdings()[0].limit == 4
  distributor.disconnect(a)

  other = Holding { broker: b, is_connected: true, credit: 6 }
  expect distributor.holdings()
    == [Holding { broker: a, is_connected: false, unfinished: 3 }, other]
  distributor.finish(a, 3)
  expect distributor.holdings() == [other]
}

test "a stalled broker that reconnects with what's left of its limit takes no more room" {
  var distributor = limited(100, [20, none], hint: endless), newest = a
  expect amounts(distributor.refill()) == [(a, 20), (b, 80)]
  distributor.deliver(a, 20)
  for _ in 0..5 {
    distributor.disconnect(newest)
    earlier = distributor.holdings().filter(holding => not holding.is_connected)
    newest = distributor.connect_with_limit(20 - earlier.sum(holding => holding.unfinished))
    distributor.hint(newest, endless)
    send(edit distributor, b, 80)
    expect distributor.rotate()
      == Rotation { grants: [Grant { broker: b, amount: 80 }], recalls: [] }
  }

  distributor.finish(a, 5)
  distributor.set_limit(newest, 5)
  expect amounts(distributor.refill()) == [(newest, 5)]
}

test "a negative limit is refused, and then a broker that isn't connected" {
  var distributor = limited(10, [4, none])
  distributor.disconnect(b)
  for id in [a, b] { expect distributor.set_limit(id, -1) fails :negative_count }
  expect distributor.set_limit(b, 5) fails :not_connected
  expect distributor.remove_limit(b) fails :not_connected
  expect distributor.connect_with_limit(-1) fails :negative_count
  expect distributor.holdings() == [Holding { broker: a, is_connected: true, limit: 4 }]
  expect distributor.connect() == 3
}

test "quiet brokers get all that a limit leaves, even beside a new burst" {
  limit = each(20, 60, 74)
  var distributor = limited(100, [limit], hint: 1000)
  if each(true, false) { expect amounts(distributor.refill()) == [(a, limit)] }
  for _ in 0..200 { _ = distributor.connect() }
  _ = distributor.refill()
  expect distributor.credit_of(a) == limit and distributor.usage().free == 0
}

test "a paused broker takes no quiet place, even while it has credit" {
  var distributor = limited(8, [none])
  _ = distributor.refill()
  distributor.set_limit(a, 0)
  for _ in 2..=6 { _ = distributor.connect() }
  distributor.hint(6, 1000)
  expect amounts(distributor.refill()) == [(2, 1), (3, 1), (6, 5)]
}

type Few = Int where 1 <= it <= 12

test "a limit that no first share reaches changes nothing" (room: u8, drawn: List<(u8, u8)>) {
  var plain = limited(Int(room) + 1, []), capped = limited(Int(room) + 1, [])
  for (hint, _) in drawn { plain.hint(plain.connect(), hint) }
  grants = plain.refill()

  // Rounding can leave a broker short of its share, by one for each of the others.
  for at, (hint, slack) in drawn {
    limit = plain.credit_of(at + 1) + drawn.size + slack % 3
    capped.hint(capped.connect_with_limit(limit), hint)
  }

  expect capped.refill() == grants
}

test "no credit is left free that some broker wants and may have" (
  room: u8,
  drawn: List<(u8, u8?)>,
) {
  limits = drawn.map(((_, limit)) => limit.map(most => Int(most) / 8))
  var distributor = limited(Int(room) + 1, limits), wanted = 0
  for at, (hint, _) in drawn {
    distributor.hint(at + 1, hint)
    wanted += min(max(Int(hint), 1), limits[at] else Int.max_value())
  }

  expect distributor.refill().sum(grant => grant.amount) == min(wanted, Int(room) + 1)
}

test "pausing and resuming the others can't keep a broker from its turn" (others: Few, seed: u64) {
  var distributor = limited(1, List<Int?>.filled(others, none), hint: endless)
  var rng = random.new(seed)
  last = distributor.connect()
  for _ in 0..4 * (others + 1) {
    _ = distributor.rotate()
    for holding in distributor.holdings()[..others] {
      distributor.set_limit(holding.broker, rng.below(2))
      if holding.recall is some(recall) { distributor.confirm(holding.broker, recall.id, 0) }
      send(edit distributor, holding.broker, holding.credit)
    }

    _ = distributor.refill()
    if distributor.credit_of(last) > 0 { break }
  }

  expect distributor.credit_of(last) == 1
}

test "limits above the capacity change no grant or recall" (room: u8, hints: List<u8>, seed: u64) {
  (capacity, count) = (Int(room) + 1, hints.size)
  var plain = limited(capacity, List<Int?>.filled(count, none))
  var capped = limited(capacity, List<Int?>.filled(count, capacity + 1))
  var rng = random.new(seed)
  for _ in 0..20 {
    for at, holding in plain.holdings() {
      (id, sent) = (holding.broker, rng.below(holding.credit + 1))
      (finished, is_hinting) = (rng.below(holding.unfinished + 1), rng.below(3) == 0)
      report(edit plain, holding, sent, finished)
      report(edit capped, holding, sent, finished)
      if is_hinting {
        plain.hint(id, hints[at])
        capped.hint(id, hints[at])
      }
    }

    expect capped.refill() == plain.refill()
    expect capped.rotate() == plain.rotate()
  }
}

// The broker sends some messages, and answers any recall with the rest of its credit.
fn report(edit distributor: Distributor, holding: Holding, sent: Int, finished: Int) {
  distributor.deliver(holding.broker, sent)
  distributor.finish(holding.broker, finished)
  if holding.recall is some(recall) {
    distributor.confirm(holding.broker, recall.id, holding.credit - sent)
  }
}
