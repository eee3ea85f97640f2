// Hands out free credit as the policy advises, and enters it in the books.

part of credit

fn Distributor.policy(self) -> Policy {
  // The claims about shares call this too, so they couldn't tell if it passed the wrong room.
  spec room = @capacity - @unfinished.values().sum()
  claim identical(result, Policy.new(room, @brokers, @unfinished, @rotation))

  Policy.new(
    @free + @outstanding - (@capacity_in_force - @capacity),
    @brokers,
    @unfinished,
    @rotation,
  )
}

// Hands out free credit by the shares, and adds it to `grants`.
fn Distributor.share_out(edit self, edit grants: List<Grant>) {
  claim @lists_new_grants(old self, old grants, grants)
  claim @moves_line_up(old self) and @only_grants(old self) and @follows_shares(old self)
  claim every id: BrokerId {
    if @recall_of(id) is not none { @credit_of(id) == (old self).credit_of(id) }
  }

  policy = @policy()
  prove every id: BrokerId { @due_to(id, :down) <= @due_to(id, :up) }
  @go_down_line(policy, :first, edit grants)
  prove every id: BrokerId {
    @credit_of(id) <= max((old self).credit_of(id), (old self).due_to(id, :down))
  }

  prove every id: BrokerId {
    if @is_short(old self, id, :down) { @ran_out_at(old self, id) }
  }

  if @free == 0 { return }

  spec halfway = self
  @go_down_line(policy, :second, edit grants)
  prove every id: BrokerId {
    @credit_of(id) <= max(halfway.credit_of(id), (old self).due_to(id, :up))
  }

  // Credit was left after the first time, so nobody is short of its share rounded down.
  prove every id: BrokerId { not @is_short(old self, id, :down) }
  prove @only_grants(old self)
  prove every id, broker in @brokers {
    policy.is_short(broker, @unfinished_of(id), :up) == @is_short(old self, id, :up)
  }

  prove every id: BrokerId {
    if @is_short(old self, id, :up) { @ran_out_at(halfway, id) }
  }
}

// Brings brokers up to what's due to them, in the order of the line as it now stands.
fn Distributor.go_down_line(edit self, policy: Policy, pass: Pass, edit grants: List<Grant>) {
  claim @lists_new_grants(old self, old grants, grants)
  claim @moves_line_up(old self) and @only_grants(old self)
  claim every id, broker in old @brokers {
    due = policy.due_to(broker, @unfinished_of(id), pass.rounding)
    most = if broker.recall is none { max(due, broker.credit) } else { broker.credit }
    broker.credit <= @credit_of(id) <= most
  }

  claim every id, broker in @brokers {
    if policy.is_short(broker, @unfinished_of(id), pass.rounding) { @ran_out_at(old self, id) }
  }

  @serve(policy.requests(@brokers, @unfinished, pass), edit grants)
}

// Meets the requests in order, for as long as there's free credit, and adds them to `grants`.
fn Distributor.serve(edit self, requests: [(BrokerId, Amount)], edit grants: List<Grant>) {
  proved require is_in_line_order(requests, @brokers)
  claim @lists_new_grants(old self, old grants, grants)
  claim @moves_line_up(old self) and @only_grants(old self)
  claim every id: BrokerId {
    @credit_of(id) == (old self).credit_of(id) or requests.any(request => request.0 == id)
  }

  claim every request in requests {
    (id, wanted) = request
    given = @credit_of(id) - (old self).credit_of(id)
    0 <= given <= wanted and if given < wanted { @ran_out_at(old self, id) }
  }

  for at, (id, wanted) in requests {
    invariant @lists_new_grants(old self, old grants, grants)
    invariant @moves_line_up(old self) and @only_grants(old self)
    invariant every each: BrokerId {
      @credit_of(each) == (old self).credit_of(each) or any k in 0..at { requests[k].0 == each }
    }

    invariant every k in 0..at {
      given = @credit_of(requests[k].0) - (old self).credit_of(requests[k].0)
      given == requests[k].1 or (0 <= given < requests[k].1 and k == at - 1 and @free == 0)
    }

    if @free == 0 { break }
    grants.push(@grant(id, min(wanted, @free)))
  }
}

// Gives a broker free credit, and sends it to the back of the line.
fn Distributor.grant(edit self, id: BrokerId, amount: Amount) -> Grant {
  require amount <= @free
  claim @moves_line_up(old self) and @only_grants(old self)
  claim result == Grant { broker: id, amount } and @free == old @free - amount
  claim @credit_of(id) == (old self).credit_of(id) + amount and @leaves_others_alone(old self, id)

  edit broker = @brokers.get(id) else panic("only connected brokers are chosen for a grant")
  @free -= amount
  @outstanding += amount
  @last_ticket += 1
  broker.credit += amount
  broker.ticket = @last_ticket
  Grant { broker: id, amount }
}

// The rest of this file defines the terms that the claims use.

spec fn granted(grants: [Grant], id: BrokerId) -> Int {
  grants.sum(grant => if grant.broker == id { grant.amount } else { 0 })
}

// Each broker's credit rose by just the grants that were added to the list, which began as
// `earlier`.
spec fn Distributor.lists_new_grants(
  self,
  before: Distributor,
  earlier: [Grant],
  grants: [Grant],
) -> Bool {
  every id: BrokerId {
    @credit_of(id) - before.credit_of(id) == granted(grants, id) - granted(earlier, id)
  }
}

// Nothing about any broker has changed but its credit and its ticket.
spec fn Distributor.only_grants(self, before: Distributor) -> Bool {
  every id: BrokerId {
    match (before.brokers.get(id), @brokers.get(id)) {
      (some(was), some(now)) => now == Broker { ..was, credit: now.credit, ticket: now.ticket }
      (none, none) => true
      else => false
    }
  }
}

// A broker with a recall to answer gets nothing but the one credit of a forced turn.
spec fn Distributor.holds_back_from_recalled(self, grants: [Grant]) -> Bool {
  every id: BrokerId {
    if @recall_of(id) is not none and granted(grants, id) != 0 {
      granted(grants, id) == 1 and @is_owed_turn(id)
    }
  }
}

spec fn Distributor.due_to(self, id: BrokerId, rounding: Rounding) -> Int {
  broker = @brokers.get(id) else return 0
  @policy().due_to(broker, @unfinished_of(id), rounding)
}

// Whether a broker is busy, has no recall to answer, and has less than was due to it `before`.
spec fn Distributor.is_short(self, before: Distributor, id: BrokerId, rounding: Rounding) -> Bool {
  before.expected_of(id) > 0
    and before.recall_of(id) is none
    and @credit_of(id) < before.due_to(id, rounding)
}

// There's no credit left, and none went to a broker behind `id` in line.
spec fn Distributor.ran_out_at(self, before: Distributor, id: BrokerId) -> Bool {
  @free == 0 and every other: BrokerId {
    if before.ticket_of(other) > before.ticket_of(id) {
      @credit_of(other) == before.credit_of(other)
    }
  }
}

// The grants since `before` went by the shares as they stood then.
spec fn Distributor.follows_shares(self, before: Distributor) -> Bool {
  @stays_within_shares(before) and @fills_shares(before) and @rounds_up_last(before)
}

spec fn Distributor.stays_within_shares(self, before: Distributor) -> Bool {
  every id: BrokerId {
    if @credit_of(id) > before.credit_of(id) { @credit_of(id) <= before.due_to(id, :up) }
  }
}

// A busy broker is left short only if the credit ran out. If it's short of its share rounded down,
// none went to a broker behind it in line.
spec fn Distributor.fills_shares(self, before: Distributor) -> Bool {
  every id: BrokerId {
    if @is_short(before, id, :down) {
      @ran_out_at(before, id)
    } else {
      @free == 0 or not @is_short(before, id, :up)
    }
  }
}

// While a busy broker with no recall to answer is short of its share rounded down, nobody is
// granted a credit that only rounding up gives it, beyond its first.
spec fn Distributor.rounds_up_last(self, before: Distributor) -> Bool {
  every id: BrokerId {
    if @is_short(before, id, :down) {
      every other: BrokerId {
        @credit_of(other) <= max(before.credit_of(other), before.due_to(other, :down))
      }
    }
  }
}
