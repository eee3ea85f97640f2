// Brings the estimate of how busy each broker is up to date, as one rotation gives way to the next.

part of credit

fn Distributor.end_rotation(edit self) {
  claim @rotation == old @rotation + 1 and @ages_estimates(old self)
  claim @keeps_line(old self) and @has_same_recalls(old self)
  claim every id: BrokerId { @unused_of(id) == (old self).unused_of(id) }
  claim every id: BrokerId { @ticket_of(id) == (old self).ticket_of(id) }
  claim every id: BrokerId {
    if (old self).sat_on_credit(id) { @has_idle_credit(id) }
  }

  for _, edit broker in @brokers { broker.end_rotation() }
  @rotation += 1
}

fn Distributor.begin_rotation(edit self) {
  claim @keeps_line(old self) and @has_same_recalls(old self) and @keeps_estimates(old self)
  claim @is_at_start_of_rotation()

  for id, edit broker in @brokers { broker.begin_rotation(is_full(id, broker, @unfinished)) }
}

// The rest of this file has the terms and the lemma for the claims about estimates.

spec fn Distributor.expected_of(self, id: BrokerId) -> Int {
  if @brokers.get(id) is some(broker) { broker.expected() } else { 0 }
}

spec fn Distributor.has_delivered(self, id: BrokerId) -> Bool {
  @brokers.get(id) is some(broker) and broker.has_delivered
}

spec fn Distributor.is_resting(self, id: BrokerId) -> Bool {
  @brokers.has(id) and @expected_of(id) == 0 and not (@is_full(id) and @credit_of(id) == 0)
}

spec fn Distributor.has_rested(self, id: BrokerId) -> Bool {
  @brokers.get(id) is some(broker) and broker.has_rested
}

spec fn Distributor.keeps_estimates(self, before: Distributor) -> Bool {
  every id: BrokerId {
    if @brokers.get(id) is some(now) and before.brokers.get(id) is some(was) {
      now.keeps_estimate(was)
    }
  }
}

spec fn Distributor.ages_estimates(self, before: Distributor) -> Bool {
  every id: BrokerId {
    if before.brokers.get(id) is some(was) {
      @brokers.get(id) is some(now) and now.follows_rotation(was)
    }
  }
}

// A broker that sat on its credit is quiet. One that had none to spare is no less busy.
spec fn Distributor.judges_by_credit(self, before: Distributor) -> Bool {
  are_quiet = every id: BrokerId {
    if before.sat_on_credit(id) { @expected_of(id) == 0 }
  }

  are_quiet and every id: BrokerId {
    if before.unused_of(id) == 0 { @expected_of(id) >= before.expected_of(id) }
  }
}

// All credit counts as unused, nobody has delivered, and every resting broker's rest is unbroken.
spec fn Distributor.is_at_start_of_rotation(self) -> Bool {
  has_no_deliveries = every _, broker in @brokers { not broker.has_delivered }
  has_no_deliveries and every id: BrokerId {
    @unused_of(id) == @credit_of(id) and @has_rested(id) == @is_resting(id)
  }
}

proof fn aging_judges_by_credit(before: Distributor, after: Distributor) {
  require after.ages_estimates(before)
  claim after.judges_by_credit(before)
  claim every id: BrokerId {
    if before.unused_of(id) > 0 { after.expected_of(id) <= before.earned_by(id) }
  }
}
