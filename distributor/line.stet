// The line in which brokers are served, and the forced turn that keeps any from being starved.

part of credit

// The broker at the front of the line waits at most this many rotations before it gets the next
// free credit, whatever the policy says. A turn can last two, so this leaves busy brokers half of
// the time even if there's only one credit.
const turn_interval = 4

type Countdown = Int where 0 <= it <= turn_interval

// Of the brokers that have no credit and aren't full, returns the one whose last grant is the
// oldest.
fn Distributor.next_in_line(self) -> BrokerId? {
  claim if result is some(next) { @is_waiting(next) }
  claim every id: BrokerId {
    if @is_waiting(id) { result is some(next) and @ticket_of(next) <= @ticket_of(id) }
  }

  var first: (BrokerId, Size)? = none
  for id, broker in @brokers {
    invariant if first is some((next, ticket)) { @is_waiting(next) and @ticket_of(next) == ticket }
    invariant every seen: BrokerId {
      if @is_waiting(seen) and not _rest.has(seen) {
        first is some((_, ticket)) and ticket <= @ticket_of(seen)
      }
    }

    if broker.credit > 0 or is_full(id, broker, @unfinished) { continue }
    if first is some((_, ticket)) and ticket <= broker.ticket { continue }
    first = (id, broker.ticket)
  }

  (try first).0
}

// Gives one credit to the broker that's next in line, if it has waited long enough.
fn Distributor.force_turn(edit self, next: BrokerId?, edit grants: List<Grant>) {
  require @free > 0
  claim @lists_new_grants(old self, old grants, grants) and @only_grants(old self)

  if next is some(id) and @rotations_to_turn == 0 { grants.push(@grant(id, 1)) }
}

// The rest of this file defines the terms that the claims use.

spec fn Distributor.ticket_of(self, id: BrokerId) -> Int { @brokers.get(id)?.ticket else 0 }

// The front of the line is place 1.
spec fn Distributor.place_of(self, id: BrokerId) -> Int {
  @brokers.values().count(broker => broker.ticket <= @ticket_of(id))
}

spec fn Distributor.is_waiting(self, id: BrokerId) -> Bool {
  @brokers.has(id) and @credit_of(id) == 0 and not @is_full(id)
}

// Whether it's at the front of the line, and the time has come to serve it whatever the policy
// says.
spec fn Distributor.is_owed_turn(self, id: BrokerId) -> Bool {
  @rotations_to_turn == 0 and @is_waiting(id) and every other: BrokerId {
    if @is_waiting(other) { @ticket_of(id) <= @ticket_of(other) }
  }
}

// The most rotations that a waiting broker still has to sit through, if credit keeps coming back.
spec fn Distributor.wait_left(self, id: BrokerId) -> Int {
  turn_interval * (@place_of(id) - 1) + @rotations_to_turn
}

// The line only stands still when a turn is due and there's no credit to give.
spec fn Distributor.can_advance(self) -> Bool { @free > 0 or @rotations_to_turn > 0 }

spec fn Distributor.keeps_line(self, before: Distributor) -> Bool {
  every id: BrokerId {
    @brokers.has(id) == before.brokers.has(id)
      and @credit_of(id) == before.credit_of(id)
      and @limit_of(id) == before.limit_of(id)
      and @place_of(id) == before.place_of(id)
  }
}

// A waiting broker keeps its place, or gains one if a broker ahead of it was served.
spec fn Distributor.moves_line_up(self, before: Distributor) -> Bool {
  keeps_places = every id: BrokerId {
    if @is_waiting(id) {
      before.is_waiting(id)
        and @ticket_of(id) == before.ticket_of(id)
        and @place_of(id) <= before.place_of(id)
    }
  }

  keeps_places and every id: BrokerId {
    every served: BrokerId {
      was_served = before.is_waiting(served) and not @is_waiting(served)
      was_ahead = before.ticket_of(served) <= before.ticket_of(id)
      if @is_waiting(id) and was_served and was_ahead { @place_of(id) < before.place_of(id) }
    }
  }
}

spec fn Distributor.sets_nobody_back(self, before: Distributor) -> Bool {
  every id: BrokerId {
    if before.is_waiting(id) and @is_waiting(id) { @wait_left(id) <= before.wait_left(id) }
  }
}

// Nobody was set back and any turn that was due was served, so the countdown can fall.
spec fn Distributor.may_count_down(self, before: Distributor) -> Bool {
  every id: BrokerId {
    if before.can_advance() and @is_waiting(id) {
      @wait_left(id) <= before.wait_left(id) and @rotations_to_turn > 0
    }
  }
}

// Every waiting broker is nearer to its turn, unless the line had to stand still.
spec fn Distributor.brings_turns_nearer(self, before: Distributor) -> Bool {
  every id: BrokerId {
    if before.can_advance() and @is_waiting(id) { @wait_left(id) < before.wait_left(id) }
  }
}
