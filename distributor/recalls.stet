// Recalls credit as the policy advises. A recall frees nothing until it's confirmed.

part of credit

// Recalls unused credit that a broker may not keep, and any that's over its limit, however new.
fn Distributor.recall_surplus(edit self) -> List<Recall> {
  claim @keeps_line(old self) and @keeps_recalls(old self) and @keeps_estimates(old self)
  claim every recall in result { @is_new_recall(old self, recall) }
  claim @lists_new_recalls(old self, result)
  claim @recalls_all_surplus(old self, result)
  claim @recalls_credit_over_limits(old self, result)
  claim every recall in result {
    (old self).leaves_little_unused(recall.broker, recall.amount)
  }

  claim every id: BrokerId {
    if @recall_of(id) is none { (old self).leaves_little_unused(id, 0) }
  }

  claim every id: BrokerId {
    if (old self).is_any_shut_out() and (old self).has_idle_credit(id) {
      @recall_of(id) is not none
    }
  }

  policy = @policy()
  is_any_shut_out = @brokers.any((id, broker) => {
    broker.credit == 0 and @unfinished_of(id) == 0 and broker.limit != 0
  })

  prove is_any_shut_out == @is_any_shut_out()

  var recalls = List<Recall>()
  for id, edit broker in @brokers {
    invariant every seen, was in old @brokers {
      if not _rest.has(seen) and @brokers.get(seen) is some(now) and now.recall is none {
        policy.is_right_recall(was, (old self).unfinished_of(seen), is_any_shut_out, 0)
      }
    }

    if broker.recall is not none { continue }
    amount = policy.surplus(broker, @unfinished.get(id) else 0, is_any_shut_out)
    if amount == 0 { continue }
    broker.recall = @rotation
    recalls.push(Recall { broker: id, id: @rotation, amount })
  }

  recalls
}

// The rest of this file defines the terms that the claims use.

spec fn Distributor.recall_of(self, id: BrokerId) -> RecallId? { (try @brokers.get(id)).recall }

spec fn Distributor.keeps_recalls(self, before: Distributor) -> Bool {
  every id: BrokerId {
    before.recall_of(id) is none or @recall_of(id) == before.recall_of(id)
  }
}

spec fn Distributor.has_same_recalls(self, before: Distributor) -> Bool {
  every id: BrokerId { @recall_of(id) == before.recall_of(id) }
}

// The recall has a new id, can be confirmed, and is for credit that was held for a whole rotation
// or is over a limit.
spec fn Distributor.is_new_recall(self, before: Distributor, recall: Recall) -> Bool {
  recall.id == @rotation
    and @recall_of(recall.broker) == recall.id
    and recall.amount <= max(before.unused_of(recall.broker), before.over_limit_of(recall.broker))
}

// Each recall that was entered in the books is listed once, and there are no others. One that the
// client never heard of could never be confirmed, so its broker would keep that credit for good.
spec fn Distributor.lists_new_recalls(self, before: Distributor, recalls: [Recall]) -> Bool {
  every id: BrokerId {
    listed = recalls.count(recall => recall.broker == id)
    if @recall_of(id) == before.recall_of(id) {
      listed == 0
    } else {
      listed == 1 and @recall_of(id) == @rotation
    }
  }
}

spec fn Distributor.unused_of(self, id: BrokerId) -> Int { @brokers.get(id)?.unused else 0 }

spec fn Distributor.sat_on_credit(self, id: BrokerId) -> Bool {
  @unused_of(id) > 0 and not @has_delivered(id)
}

spec fn Distributor.has_idle_credit(self, id: BrokerId) -> Bool {
  @brokers.get(id) is some(broker) and broker.unused > 0 and broker.is_quiet()
}

spec fn Distributor.is_any_shut_out(self) -> Bool {
  any id: BrokerId { @is_waiting(id) and @unfinished_of(id) == 0 }
}

// The most credit that a broker may keep if it leaves some unused for a whole rotation.
spec fn Distributor.earned_by(self, id: BrokerId) -> Int {
  max((@brokers.get(id)?.pace else 0) / 2, 2)
}

// The recall takes all of the unused credit, or else leaves no more than the broker can use.
spec fn Distributor.leaves_little_unused(self, id: BrokerId, amount: Int) -> Bool {
  may_keep_some = @expected_of(id) > 0 or not @is_any_shut_out()
  amount >= @unused_of(id)
    or (may_keep_some and @credit_of(id) - amount <= max(@expected_of(id), 1))
}

spec fn Distributor.is_right_recall(self, id: BrokerId, amount: Int) -> Bool {
  @brokers.get(id) is some(broker)
    and @policy().is_right_recall(broker, @unfinished_of(id), @is_any_shut_out(), amount)
}

// Each recall is for just its broker's surplus, and a broker that's left with no recall had none.
spec fn Distributor.recalls_all_surplus(self, before: Distributor, recalls: [Recall]) -> Bool {
  are_right = every recall in recalls { before.is_right_recall(recall.broker, recall.amount) }
  are_right and every id: BrokerId {
    if before.brokers.has(id) and @recall_of(id) is none { before.is_right_recall(id, 0) }
  }
}

// Credit that's over a limit is all asked for, unless there's an earlier recall to answer.
spec fn Distributor.recalls_credit_over_limits(
  self,
  before: Distributor,
  recalls: [Recall],
) -> Bool {
  asks_each = every id: BrokerId {
    if before.over_limit_of(id) > 0 { @recall_of(id) is not none }
  }

  asks_each and every recall in recalls { recall.amount >= before.over_limit_of(recall.broker) }
}

// Nobody is left to sit on credit while another broker has nothing. It's asked for all of that
// credit, and not just some.
spec fn Distributor.recalls_idle_credit(self, before: Distributor, recalls: [Recall]) -> Bool {
  asks_each = every id: BrokerId {
    if @is_any_shut_out() and before.sat_on_credit(id) { @recall_of(id) is not none }
  }

  asks_each and every recall in recalls {
    if @is_any_shut_out() and before.sat_on_credit(recall.broker) {
      recall.amount >= before.unused_of(recall.broker)
    }
  }
}

// Nor can a broker keep unused credit by sending a little, whatever it hinted. It's asked for all
// of that credit, or for enough to leave it with no more than its deliveries call for.
spec fn Distributor.recalls_unearned_credit(self, before: Distributor, recalls: [Recall]) -> Bool {
  asks_each = every id: BrokerId {
    if before.unused_of(id) > 0 and @recall_of(id) is none {
      @credit_of(id) <= before.earned_by(id)
    }
  }

  asks_each and every recall in recalls {
    recall.amount >= before.unused_of(recall.broker)
      or @credit_of(recall.broker) - recall.amount <= before.earned_by(recall.broker)
  }
}
