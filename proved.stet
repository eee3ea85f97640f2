// The rules that span several calls, proved over any run of calls that a client could make.

part of credit

pub type Call =
  | set_capacity(Int)
  | connect
  | connect_with_limit(Int)
  | set_limit(BrokerId, Int)
  | remove_limit(BrokerId)
  | disconnect(BrokerId)
  | deliver(BrokerId, Int)
  | finish(BrokerId, Int)
  | hint(BrokerId, Int)
  | confirm(BrokerId, RecallId, Int)
  | refill
  | rotate

// Makes the calls for as long as broker `id` is connected, has no credit and isn't full. Returns
// how many of the rotations that it sat through had some credit free, if only for a moment.
// Credit doesn't count if a lower capacity took it away before it could be granted.
pub fn rotations_waited(edit distributor: Distributor, id: BrokerId, calls: [Call]) -> Size {
  claim result <= 4 * (old distributor).brokers.size

  var waited: Size = 0, had_credit = false
  if not needs_turn(distributor, id) { return 0 }
  for call in calls {
    invariant distributor.is_waiting(id)
    invariant waited + distributor.wait_left(id) <= 4 * (old distributor).brokers.size
    invariant if had_credit { distributor.can_advance() }

    prove distributor.place_of(id) >= 1
    was_free = distributor.usage().free > 0
    had_credit = had_credit or was_free
    make(edit distributor, call) catch _ {}  // A client may carry on after a refusal.
    if not needs_turn(distributor, id) { return waited }
    if call is :set_capacity(_) and was_free and distributor.usage().free == 0 {
      had_credit = false
    }

    if call is :rotate and had_credit {
      waited += 1
      had_credit = false
    }
  }

  prove distributor.place_of(id) >= 1
  waited
}

fn needs_turn(distributor: Distributor, id: BrokerId) -> Bool {
  claim result == distributor.is_waiting(id)

  broker = distributor.brokers.get(id) else return false
  broker.credit == 0 and not is_full(id, broker, distributor.unfinished)
}

// Confirms a recall, makes the calls, and returns whether that recall can be confirmed again.
pub fn can_confirm_twice(
  edit distributor: Distributor,
  id: BrokerId,
  recall: RecallId,
  returned: (Int, Int),
  calls: [Call],
) -> Bool {
  claim not result

  distributor.confirm(id, recall, returned.0) catch _ { return false }
  for call in calls {
    invariant recall <= distributor.rotation and distributor.recall_of(id) != recall

    make(edit distributor, call) catch _ {}
  }

  distributor.confirm(id, recall, returned.1) catch _ { return false }
  true
}

// Makes the calls between two rotations, up to any `rotate` among them. Returns whether broker `id`
// held credit throughout and sent nothing, going only by what the client could see.
pub fn sits_through_rotation(edit distributor: Distributor, id: BrokerId, calls: [Call]) -> Bool {
  claim if result and distributor.is_any_shut_out() { distributor.recall_of(id) is not none }

  _ = distributor.rotate()
  if distributor.credit_of(id) == 0 { return false }
  for call in calls {
    invariant distributor.sat_on_credit(id)
    invariant if distributor.recall_of(id) is not none {
      distributor.unused_of(id) == distributor.credit_of(id)
    }

    if call is :rotate { break }
    make(edit distributor, call) catch _ { continue }
    if call is :deliver(sender, count) and sender == id and count > 0 { return false }
    if distributor.credit_of(id) == 0 { return false }
  }

  _ = distributor.rotate()
  true
}

// Makes the calls between two rotations, up to any `rotate` among them. Returns whether the second
// recalls more from broker `id` than is left of the credit that it had after the first, and more
// than it has over its limit.
pub fn recalls_new_credit(edit distributor: Distributor, id: BrokerId, calls: [Call]) -> Bool {
  claim not result

  _ = distributor.rotate()
  var left = distributor.credit_of(id)
  for call in calls {
    invariant distributor.unused_of(id) <= left

    if call is :rotate { break }
    make(edit distributor, call) catch _ { continue }
    if call is :deliver(broker, count) | :confirm(broker, _, count) and broker == id {
      left -= min(count, left)
    }
  }

  if distributor.brokers.get(id) is some(broker) and broker.limit is some(limit) {
    left = max(left, distributor.credit_of(id) - max(limit - distributor.unfinished_of(id), 0))
  }

  distributor.rotate().recalls.any(recall => recall.broker == id and recall.amount > left)
}

// Makes the calls between two rotations, up to any `rotate` among them, and looks at broker `id`
// after each. If it left no credit unused, the second rotation should forget its recent deliveries
// just if it was resting throughout and sent nothing. Returns whether it did anything else to them.
pub fn misjudges_deliveries(edit distributor: Distributor, id: BrokerId, calls: [Call]) -> Bool {
  claim not result

  _ = distributor.rotate()
  var has_rested = is_resting(distributor, id)
  for call in calls {
    invariant has_rested == distributor.has_rested(id)

    if call is :rotate { break }
    make(edit distributor, call) catch _ { continue }
    has_sent = call is :deliver(sender, count) and sender == id and count > 0
    if has_sent or not is_resting(distributor, id) { has_rested = false }
  }

  before = distributor.brokers.get(id) else return false
  if before.unused > 0 { return false }
  _ = distributor.rotate()
  distributor.brokers.get(id)?.pace != if has_rested { 0 } else { before.pace }
}

fn is_resting(distributor: Distributor, id: BrokerId) -> Bool {
  claim result == distributor.is_resting(id)

  broker = distributor.brokers.get(id) else return false
  broker.is_resting(is_full(id, broker, distributor.unfinished))
}

// A broker's share is the credit that's due to it plus its unfinished messages. A busier one's is
// only less if it's the whole of that broker's limit.
pub proof fn busier_is_never_due_less(
  distributor: Distributor,
  less: BrokerId,
  more: BrokerId,
  rounding: Rounding,
) {
  require distributor.expected_of(less) > 0 and distributor.expected_of(more) > 0
  require distributor.expected_of(less) + distributor.unfinished_of(less)
    <= distributor.expected_of(more) + distributor.unfinished_of(more)

  claim distributor.due_to(less, rounding) + distributor.unfinished_of(less)
      <= distributor.due_to(more, rounding) + distributor.unfinished_of(more)
    or (distributor.limit_of(more) is some(limit)
      and limit == distributor.due_to(more, rounding) + distributor.unfinished_of(more))
}

pub proof fn enough_capacity_meets_every_demand(
  distributor: Distributor,
  id: BrokerId,
  rounding: Rounding,
) {
  require distributor.expected_of(id) > 0
  require total_need(distributor.brokers, distributor.unfinished, distributor.rotation)
      + distributor.unfinished.values().sum()
    <= distributor.capacity

  claim distributor.due_to(id, rounding)
    == if distributor.limit_of(id) is some(limit) {
      min(distributor.expected_of(id), limit - distributor.unfinished_of(id))
    } else {
      distributor.expected_of(id)
    }
}

fn make(edit distributor: Distributor, call: Call) {
  claim distributor.sets_nobody_back(old distributor)
  claim if call is not :rotate and (old distributor).can_advance() {
    distributor.can_advance()
      or (call is :set_capacity(_) and (old distributor).free > 0 and distributor.free == 0)
  }

  claim if call is :rotate { distributor.brings_turns_nearer(old distributor) }

  claim every id: BrokerId {
    has_sent = succeeds and call is :deliver(sender, count) and sender == id and count > 0
    rests_on = (old distributor).has_rested(id) and (fails or distributor.is_resting(id))
    call is :rotate or distributor.has_rested(id) == (rests_on and not has_sent)
  }

  match call {
    :set_capacity(capacity) => distributor.set_capacity(capacity)
    :connect => _ = distributor.connect()
    :connect_with_limit(limit) => _ = distributor.connect_with_limit(limit)
    :set_limit(id, limit) => distributor.set_limit(id, limit)
    :remove_limit(id) => distributor.remove_limit(id)
    :disconnect(id) => distributor.disconnect(id)
    :deliver(id, count) => distributor.deliver(id, count)
    :finish(id, count) => distributor.finish(id, count)
    :hint(id, backlog) => distributor.hint(id, backlog)
    :confirm(id, recall, returned) => distributor.confirm(id, recall, returned)
    :refill => _ = distributor.refill()
    :rotate => _ = distributor.rotate()
  }
}
