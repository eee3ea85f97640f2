// What a client should be handed for any hints at all, without going by the formula for shares.

import ../credit { Distributor, Grant }
import ./helpers { first_credits }

// The shift spreads the numbers over every size, where plain ones would be tiny or huge.
data Drawn { bits: u64, shift: Shift }
type Shift = Int where 1 <= it <= 63

fn Drawn.value(self) -> Int { Int(~@bits >> @shift) }

// Returns the first grants for these hints, once another broker has left `leftovers` unfinished
// messages and has nothing more to send.
fn grants_beside(leftovers: Int, has_gone: Bool, room: Int, hints: [Int]) -> List<Grant> {
  var distributor = Distributor.new(leftovers + room)
  sender = distributor.connect()
  if leftovers > 0 {
    distributor.hint(sender, leftovers)
    _ = distributor.refill()
    distributor.deliver(sender, leftovers)
  }

  if has_gone { distributor.disconnect(sender) }
  for hint in hints { distributor.hint(distributor.connect(), hint) }
  distributor.refill()
}

test "no credit is wasted, and the busier broker gets more" (room: Drawn, drawn: List<Drawn?>) {
  capacity = max(room.value(), 1)
  hints = drawn.map(hint => hint?.value() else 0)
  credits = first_credits(capacity, hints)

  // A broker with nothing waiting can still use one credit, to show when it has something.
  expect i128(credits.sum()) == min(hints.sum(hint => i128(max(hint, 1))), capacity)
  for at, hint in hints {
    expect credits[at] <= max(hint, 1)

    // Rounding costs the busier one a credit at most. But in so little room that shares can be
    // below 1, the last in line can fall short by one for each of the others.
    slack = if capacity >= 3 * hints.size { 1 } else { hints.size - 1 }
    for other, other_hint in hints {
      if hint >= other_hint { expect credits[at] >= credits[other] - slack }
    }
  }
}

test "a lone busy broker has three quarters, however many are quiet" (room: Drawn, quiet: u8) {
  capacity = max(room.value(), 1)
  credits = first_credits(capacity, List.filled(quiet, 0) + [Int.max_value()])
  expect credits[quiet] == capacity - min(quiet, capacity / 4)
}

test "leftover messages only make the consumer smaller" (
  room: Drawn,
  taken: Drawn,
  has_gone: Bool,
  drawn: List<Drawn?>,
) {
  capacity = max(room.value(), 1)
  leftovers = min(taken.value(), Int.max_value() - capacity)
  hints = drawn.map(hint => hint?.value() else 0)
  expect grants_beside(leftovers, has_gone, capacity, hints)
    == grants_beside(0, has_gone, capacity, hints)
}
