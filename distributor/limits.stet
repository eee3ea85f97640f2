// The terms for the claims about limits.

part of credit

spec fn Distributor.limit_of(self, id: BrokerId) -> Count? { (try @brokers.get(id)).limit }

spec fn Distributor.is_full(self, id: BrokerId) -> Bool {
  @limit_of(id) is some(limit) and @unfinished_of(id) >= limit
}

spec fn Distributor.over_limit_of(self, id: BrokerId) -> Int {
  if @brokers.get(id) is some(broker) { broker.over_limit(@unfinished_of(id)) } else { 0 }
}

spec fn Distributor.keeps_limits(self, before: Distributor) -> Bool {
  every id: BrokerId { @limit_of(id) == before.limit_of(id) }
}

spec fn Distributor.keeps_within_limits(self, before: Distributor) -> Bool {
  every id: BrokerId {
    held = @credit_of(id) + @unfinished_of(id)
    if @limit_of(id) is some(limit) and held > limit {
      held <= before.credit_of(id) + before.unfinished_of(id)
    }
  }
}

spec fn Distributor.changes_only_limit(self, before: Distributor, id: BrokerId) -> Bool {
  @brokers.get(id) is some(now)
    and before.brokers.get(id) is some(was)
    and now == Broker { ..was, limit: now.limit, has_rested: now.has_rested }
    and @leaves_others_alone(before, id)
    and identical(@unfinished, before.unfinished)
    and @free == before.free
}
