// Who gets the credit when the shares aren't whole numbers.

import ./helpers { amounts, confirm_all, endless, first_credits, hinting, send, totals }

test "many small brokers don't take the share of the busiest, though it's last in line" {
  expect first_credits(100, List.filled(49, 2) + [endless]) == [2] + List.filled(48, 1) + [50]
}

expect first_credits(10, [1000; 3]) == [4, 3, 3]
expect first_credits(2, [1000; 3]) == [1, 1, 0]

test "the credit that rounding up gives comes last, as a grant of its own" {
  var distributor = hinting(10, [1000; 3])
  expect amounts(distributor.refill()) == [(1, 3), (2, 3), (3, 3), (1, 1)]
}

test "where shares are below 1, the line decides whether the busiest broker has its share" {
  expect first_credits(4, [1, 1, 1, endless]) == [1, 1, 1, 1]
  expect first_credits(4, [endless, 1, 1, 1]) == [3, 1, 0, 0]
}

test "equally busy brokers take turns at the credit that rounding up gives" {
  var distributor = hinting(10, [endless; 3])
  for credits in [[4, 3, 3], [3, 4, 3], [3, 3, 4], [4, 3, 3]] {
    expect totals(distributor.refill(), 3) == credits
    for id in 1..=3 {
      send(edit distributor, id, credits[id - 1])
      distributor.hint(id, endless)
    }
  }
}

test "a fast broker has its share beside forty-nine slow ones" {
  var distributor = hinting(100, [endless; 50]), sent = List.filled(50, 0)
  for round in 0..200 {
    confirm_all(edit distributor, distributor.rotate().recalls)

    _ = distributor.refill()
    for id in 1..=50 {
      count = if id < 50 { min(distributor.credit_of(id), 1) } else { distributor.credit_of(id) }
      send(edit distributor, id, count)
      if round >= 100 { sent[id - 1] += count }
    }

    _ = distributor.refill()
  }

  expect sent[49] >= 4500
  expect sent[..49].all(count => count >= 90)
}
