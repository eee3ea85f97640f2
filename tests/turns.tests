// Every broker gets a turn, however little credit there is.

import ../credit { Call, Grant, rotations_waited }
import ./helpers { confirm_all, connected, endless, nothing, send_all }

test "a turn that begins just before a rotation lasts until the next" {
  var distributor = connected(1, 2)
  _ = distributor.refill()
  expect distributor.rotate().recalls.is_empty()
  expect distributor.rotate().recalls.size == 1
}

test "quiet brokers keep their credit when there's enough for all" {
  var distributor = connected(each(3, 100), 3)
  _ = distributor.rotate()
  for _ in 0..20 { expect distributor.rotate() == nothing }
}

test "quiet brokers take turns when there isn't" {
  var distributor = connected(2, 5), turns = List<Grant>()
  for _ in 0..10 {
    rotation = distributor.rotate()
    confirm_all(edit distributor, rotation.recalls)
    turns += rotation.grants + distributor.refill()
  }

  expect turns.map(grant => grant.broker) == [1, 2, 3, 4, 5, 1, 2, 3, 4, 5, 1, 2]
}

test "a busy broker that has the only credit at every rotation can't starve the others" {
  var distributor = connected(1, 4), turns = List<(Int, Int)>()
  distributor.hint(1, endless)
  for rotation in 1..=13 {
    confirm_all(edit distributor, distributor.rotate().recalls)
    for _ in 0..3 {
      send_all(edit distributor, 1)
      for grant in distributor.refill() {
        if grant.broker != 1 { turns.push((rotation, grant.broker)) }
      }
    }
  }

  expect turns == [(4, 2), (8, 3), (12, 4)]
}

test "the proved bound on a wait counts real rotations, and can nearly be reached" {
  var distributor = connected(1, 4), calls = List<Call>()
  distributor.hint(1, endless)
  for _ in 0..20 {
    calls += [:rotate, :deliver(1, 1), :finish(1, 1), :refill]
    for id in 2..=3 {
      calls += [:deliver(id, 1), :hint(id, 0), :finish(id, 1), :refill]
    }
  }

  expect rotations_waited(edit distributor, 4, calls) == 12
  expect distributor.credit_of(4) == 1
}

test "changes of capacity neither hasten nor put off a turn" {
  var distributor = connected(1, 2), calls = List<Call>()
  distributor.hint(1, endless)
  for _ in 0..20 {
    calls += [:rotate, :deliver(1, 1), :set_capacity(3), :set_capacity(1)]
    calls += [:finish(1, 1), :set_capacity(2), :set_capacity(1), :refill]
  }

  expect rotations_waited(edit distributor, 2, calls) == 4
  expect distributor.credit_of(2) == 1
}
