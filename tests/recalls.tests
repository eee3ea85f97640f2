// How recalled credit comes back. unanswered.tests has what happens if it doesn't.

import ../credit { Distributor, Holding, OpenRecall, Recall, Usage }
import ./helpers { amounts, confirm_all, connected, hinting, nothing }

// Broker 1 has the only credit, which recall 2 asks for, and broker 2 is waiting.
fn recalling() -> Distributor {
  var distributor = connected(1, 2)
  _ = distributor.rotate()
  expect distributor.rotate().recalls == [Recall { broker: 1, id: 2, amount: 1 }]
  distributor
}

test "recalled credit is reused only after a confirmation or a disconnect" {
  var distributor = recalling()
  for _ in 0..20 { expect distributor.rotate() == nothing }

  if each(true, false) { distributor.confirm(1, 2, 1) } else { distributor.disconnect(1) }
  expect amounts(distributor.refill()) == [(2, 1)]
}

test "a message that crosses a recall has room, before the confirmation or after it" {
  var distributor = recalling()
  is_message_first = each(true, false)
  if is_message_first { distributor.deliver(1, 1) }
  distributor.confirm(1, 2, 0)
  expect distributor.refill().is_empty()
  if not is_message_first { distributor.deliver(1, 1) }
  expect distributor.usage() == Usage { free: 0, outstanding: 0, unfinished: 1 }
}

test "a broker can't give up credit that it has used" {
  var distributor = recalling()
  distributor.deliver(1, 1)
  expect distributor.confirm(1, 2, 1) fails :exceeds_credit
  expect distributor.confirm(1, 2, -1) fails :negative_count
  distributor.confirm(1, 2, 0)
}

test "a broker that can only drain may give up more than it was asked for" {
  var distributor = hinting(10, [10])
  for _ in 0..2 { _ = distributor.rotate() }
  distributor.confirm(1, 2, 10)
  expect amounts(distributor.refill()) == [(1, 1)]
}

test "a repeated confirmation doesn't answer a later recall" {
  var distributor = recalling()
  distributor.confirm(1, 2, 0)
  expect distributor.rotate().recalls == [Recall { broker: 1, id: 3, amount: 1 }]
  expect distributor.confirm(1, 2, 0) fails :no_such_recall
}

test "the list shows how old a recall is, until it's answered" {
  var distributor = recalling()
  for age in 0..3 {
    expect distributor.holdings() == [
      Holding { broker: 1, is_connected: true, credit: 1, recall: OpenRecall { id: 2, age } },
      Holding { broker: 2, is_connected: true },
    ]

    _ = distributor.rotate()
  }

  distributor.confirm(1, 2, 0)
  expect distributor.holdings()[0] == Holding { broker: 1, is_connected: true, credit: 1 }
}

test "each of a thousand brokers is sent its recall, and can confirm it" {
  var distributor = connected(1000, 2000)
  _ = distributor.rotate()
  recalls = distributor.rotate().recalls
  expect recalls == List.filled_by(1000, at => Recall { broker: at + 1, id: 2, amount: 1 })

  confirm_all(edit distributor, recalls)
  expect amounts(distributor.refill()) == List.filled_by(1000, at => (at + 1001, 1))
}

test "a slow broker's surplus goes to a newly busy one, apart from what's on its way" {
  var distributor = hinting(100, [1000])
  _ = distributor.rotate()
  distributor.deliver(1, 10)
  distributor.hint(distributor.connect(), 1000)
  expect distributor.rotate().recalls == [Recall { broker: 1, id: 2, amount: 85 }]

  distributor.confirm(1, 2, 30)
  expect amounts(distributor.refill()) == [(2, 30)]
  distributor.deliver(1, 60)
  expect distributor.usage() == Usage { free: 0, outstanding: 30, unfinished: 70 }
}
