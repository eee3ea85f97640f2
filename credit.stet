// Divides a consumer's capacity for messages among brokers, which send only when granted credit.
//
// The client owns the connections and the clock. It reports what happens, and is told whose credit
// to raise or recall.

part distributor/books, distributor/line, distributor/grants, distributor/recalls
part distributor/estimates, distributor/limits, distributor/stages
part proved

must only panic explicitly

import ./broker { Amount, Broker, BrokerId, Count, RecallId }
import ./policy { Pass, Policy, Rounding, is_full, is_in_line_order, total_need }

// Tells the client to raise a broker's credit by `amount`.
pub data Grant { broker: BrokerId, amount: Amount }

// Tells the client to ask a broker to give up `amount` of its credit, or as much as it has left.
pub data Recall { broker: BrokerId, id: RecallId, amount: Amount }

// What the client has to send at the start of a rotation.
pub data Rotation { grants: List<Grant>, recalls: List<Recall> }

// Where the capacity is. The three parts always add up to the one that's in force.
pub data Usage { free: Count, outstanding: Count, unfinished: Count }

// What one broker holds. One that has disconnected has only unfinished messages.
pub data Holding {
  broker: BrokerId,
  is_connected: Bool,
  credit: Count = 0,
  unfinished: Count = 0,
  limit: Count? = none,
  recall: OpenRecall? = none,
}

// A recall that has yet to be answered. Its age is the number of rotations since the one that made
// it.
pub data OpenRecall { id: RecallId, age: Count }

// Why a call was refused. A refused call changes nothing.
pub type Refusal =
  | bad_capacity
  | negative_count
  | not_connected
  | exceeds_credit
  | exceeds_unfinished
  | no_such_recall

// Makes a distributor for a consumer that can hold `capacity` messages.
export fn Distributor.new(capacity: Int) -> Distributor fails Refusal {
  claim if capacity < 1 { fails :bad_capacity } else { succeeds }
  claim if succeeds {
    result.capacity_in_force == capacity and result.free == capacity
  }

  claim if succeeds { result.brokers.is_empty() }

  if capacity < 1 { fail :bad_capacity }
  Distributor { capacity, capacity_in_force: capacity, free: capacity }
}

// Sets a new capacity. If more than that is in use, the capacity only falls as room comes back, and
// nothing is granted meanwhile. So the client has to keep its room until `usage` adds up to it.
export fn Distributor.set_capacity(edit self, capacity: Int) fails Refusal {
  claim if capacity < 1 { fails :bad_capacity } else { succeeds }
  claim if fails or capacity == old @capacity { identical(self, old self) }
  claim if succeeds {
    @capacity == capacity and @free == max(capacity - (old self).in_use(), 0)
  }

  // Of all that it knows about the brokers, only the estimates that go by the capacity change.
  claim identical(@unfinished, old @unfinished) and @rotations_to_turn == old @rotations_to_turn
  claim every id: BrokerId {
    match ((old @brokers).get(id), @brokers.get(id)) {
      (some(was), some(now)) => now.follows_capacity(was, @capacity)
      (none, none) => true
      else => false
    }
  }

  if capacity < 1 { fail :bad_capacity }
  if capacity < @capacity {
    for _, edit broker in @brokers { broker.cap_pace(capacity) }
  }

  in_use = @capacity_in_force - @free
  @capacity = capacity
  @capacity_in_force = max(capacity, in_use)
  @free = @capacity_in_force - in_use
}

// Adds a broker at the back of the line, with no credit, under an id that was never used before.
export fn Distributor.connect(edit self) -> BrokerId {
  claim result > old @last_id and @brokers.has(result) and @expected_of(result) == 0
  claim @leaves_others_alone(old self, result)
  claim every id: BrokerId { @credit_of(id) == (old self).credit_of(id) }
  claim identical(@unfinished, old @unfinished)

  @last_id += 1
  @last_ticket += 1
  @brokers[@last_id] = Broker { ticket: @last_ticket }
  @last_id
}

// Adds a broker that has a limit from the start, so that no grant can come before it.
export fn Distributor.connect_with_limit(edit self, limit: Int) -> BrokerId fails Refusal {
  claim if limit < 0 { fails :negative_count and identical(self, old self) } else { succeeds }
  claim if succeeds {
    result > old @last_id and @limit_of(result) == limit and @expected_of(result) == 0
  }

  claim if succeeds { @leaves_others_alone(old self, result) }
  claim every id: BrokerId { @credit_of(id) == (old self).credit_of(id) }
  claim identical(@unfinished, old @unfinished)

  if limit < 0 { fail :negative_count }
  id = @connect()
  @set_limit(id, limit)
  id
}

// Sets the most that a broker's credit and unfinished messages may add up to, for as long as it's
// connected. A limit of 0 is a pause. This frees nothing, even if the broker holds more.
export fn Distributor.set_limit(edit self, id: BrokerId, limit: Int) fails Refusal {
  claim succeeds == ((old @brokers).has(id) and limit >= 0)
  claim (fails :negative_count) == (limit < 0)
  claim (fails :not_connected) == (limit >= 0 and not (old @brokers).has(id))
  claim if fails { identical(self, old self) }
  claim if succeeds { @limit_of(id) == limit and @changes_only_limit(old self, id) }

  if limit < 0 { fail :negative_count }
  edit broker = @brokers.get(id) else fail :not_connected
  broker.limit = limit
  broker.note_if_rest_ended(is_full(id, broker, @unfinished))
}

// Removes a broker's limit, if it has one.
export fn Distributor.remove_limit(edit self, id: BrokerId) fails Refusal {
  claim if (old @brokers).has(id) { succeeds } else { fails :not_connected }
  claim if fails { identical(self, old self) }
  claim if succeeds { @limit_of(id) is none and @changes_only_limit(old self, id) }

  edit broker = @brokers.get(id) else fail :not_connected
  broker.limit = none
}

// Reports that a connection is closed, which frees its credit. Its unfinished messages still count.
export fn Distributor.disconnect(edit self, id: BrokerId) fails Refusal {
  claim if (old @brokers).has(id) { succeeds } else { fails :not_connected }
  claim if fails { identical(self, old self) }
  claim not @brokers.has(id) and @takes_back(old self, (old self).credit_of(id))
  claim @leaves_others_alone(old self, id) and identical(@unfinished, old @unfinished)

  broker = @brokers.swap_remove(id) else fail :not_connected
  @outstanding -= broker.credit
  release(broker.credit, edit @free, edit @capacity_in_force, @capacity)
}

// Reports that `count` messages arrived. If that's refused there's no room for them, so the client
// mustn't keep them.
export fn Distributor.deliver(edit self, id: BrokerId, count: Int) fails Refusal {
  claim succeeds == ((old @brokers).has(id) and 0 <= count <= (old self).credit_of(id))
  claim (fails :negative_count) == (count < 0)
  claim (fails :not_connected) == (count >= 0 and not (old @brokers).has(id))
  claim (fails :exceeds_credit) == ((old @brokers).has(id) and count > (old self).credit_of(id))
  claim if fails or count == 0 { identical(self, old self) }
  claim if succeeds { @credit_of(id) == (old self).credit_of(id) - count }
  claim if succeeds { @unfinished_of(id) == (old self).unfinished_of(id) + count }
  claim if succeeds { @unused_of(id) == max((old self).unused_of(id) - count, 0) }
  claim if succeeds and count > 0 {
    @has_delivered(id) and @brokers[id].follows_delivery((old @brokers)[id], count, @capacity)
  }

  claim @free == old @free and @leaves_others_alone(old self, id) and @keeps_recalls(old self)

  if count < 0 { fail :negative_count }
  edit broker = @brokers.get(id) else fail :not_connected
  if count > broker.credit { fail :exceeds_credit }
  if count == 0 { return }

  broker.spend(count)
  broker.note_delivery(count, @capacity)
  @outstanding -= count
  @unfinished.get_or_insert(id, 0) += count
}

// Reports that `count` of a broker's messages have left memory. It may have disconnected since.
export fn Distributor.finish(edit self, id: BrokerId, count: Int) fails Refusal {
  claim succeeds == (0 <= count <= (old self).unfinished_of(id))
  claim (fails :negative_count) == (count < 0)
  claim (fails :exceeds_unfinished) == (count > (old self).unfinished_of(id))
  claim if fails { identical(self, old self) }
  claim if succeeds { @unfinished_of(id) == (old self).unfinished_of(id) - count }
  claim if succeeds { @takes_back(old self, count) }
  claim @leaves_others_alone(old self, id) and identical(@brokers, old @brokers)

  if count < 0 { fail :negative_count }
  left = @unfinished_of(id) - count
  if left < 0 { fail :exceeds_unfinished }
  if left == 0 { _ = @unfinished.swap_remove(id) } else { @unfinished[id] = left }
  release(count, edit @free, edit @capacity_in_force, @capacity)
}

// Reports how many messages a broker has waiting for this consumer. Hints are optional, and a wrong
// one can only cost throughput.
export fn Distributor.hint(edit self, id: BrokerId, backlog: Int) fails Refusal {
  claim succeeds == ((old @brokers).has(id) and backlog >= 0)
  claim (fails :negative_count) == (backlog < 0)
  claim (fails :not_connected) == (backlog >= 0 and not (old @brokers).has(id))
  claim if fails { identical(self, old self) }
  claim if succeeds { @brokers[id].follows_hint((old @brokers)[id], backlog) }
  claim @credit_of(id) == (old self).credit_of(id) and @keeps_recalls(old self)
  claim @leaves_others_alone(old self, id) and identical(@unfinished, old @unfinished)

  if backlog < 0 { fail :negative_count }
  edit broker = @brokers.get(id) else fail :not_connected
  broker.note_hint(backlog)
  broker.note_if_rest_ended(is_full(id, broker, @unfinished))
}

// Reports that a broker answered a recall by giving up `returned` credits, which may be more or
// less than it was asked for. The rest of its credit stays reserved, as it may be messages on their
// way.
export fn Distributor.confirm(edit self, id: BrokerId, recall: RecallId, returned: Int)
    fails Refusal {
  spec is_connected = (old @brokers).has(id)
  spec is_awaited = (old self).recall_of(id) == recall

  claim succeeds == (is_awaited and 0 <= returned <= (old self).credit_of(id))
  claim (fails :negative_count) == (returned < 0)
  claim (fails :not_connected) == (returned >= 0 and not is_connected)
  claim (fails :no_such_recall) == (returned >= 0 and is_connected and not is_awaited)
  claim (fails :exceeds_credit) == (is_awaited and returned > (old self).credit_of(id))
  claim if fails { identical(self, old self) }
  claim if succeeds { @credit_of(id) == (old self).credit_of(id) - returned }
  claim if succeeds {
    @unused_of(id) == max((old self).unused_of(id) - returned, 0)
  }

  claim if succeeds { @takes_back(old self, returned) and @recall_of(id) is none }
  claim @leaves_others_alone(old self, id) and identical(@unfinished, old @unfinished)

  if returned < 0 { fail :negative_count }
  edit broker = @brokers.get(id) else fail :not_connected
  if broker.recall != recall { fail :no_such_recall }
  if returned > broker.credit { fail :exceeds_credit }

  broker.spend(returned)
  broker.recall = none
  broker.note_if_rest_ended(is_full(id, broker, @unfinished))
  @outstanding -= returned
  release(returned, edit @free, edit @capacity_in_force, @capacity)
}

// Hands out free credit. The grants count as outstanding at once, so the client has to send them.
export fn Distributor.refill(edit self) -> List<Grant> {
  claim @lists_new_grants(old self, [], result)
  claim identical(@unfinished, old @unfinished) and @keeps_recalls(old self)
  claim (old self).holds_back_from_recalled(result)
  claim @follows_shares((old self).with_turn_forced())
  claim result.is_empty() or @in_use() <= @capacity
  claim if (old self).can_advance() { @rotations_to_turn > 0 }
  claim every id: BrokerId {
    if (old self).has_idle_credit(id) { @has_idle_credit(id) }
  }

  if @free == 0 { return [] }

  var grants = List<Grant>()
  next = @next_in_line()
  @force_turn(next, edit grants)
  prove (old self).holds_back_from_recalled(grants)
  @share_out(edit grants)

  is_still_waiting = next is some(id) and @credit_of(id) == 0
  if not is_still_waiting { @rotations_to_turn = turn_interval }
  grants
}

// Starts a new rotation, which hands out free credit and recalls unused credit that others need,
// and any that's over a limit. Call it on a timer, with a period of a few round trips to a broker.
export fn Distributor.rotate(edit self) -> Rotation {
  // A recall frees nothing.
  claim @lists_new_grants(old self, [], result.grants)
  claim identical(@unfinished, old @unfinished) and @rotation == old @rotation + 1
  claim (old self).holds_back_from_recalled(result.grants)
  claim result.grants.is_empty() or @in_use() <= @capacity
  claim @follows_shares((old self).with_rotation_ended().with_turn_forced())

  claim every recall in result.recalls { @is_new_recall(old self, recall) }
  claim @lists_new_recalls(old self, result.recalls) and @keeps_recalls(old self)
  claim @recalls_all_surplus((old self).with_rotation_granted(), result.recalls)
  claim @recalls_credit_over_limits(old self, result.recalls)
  claim @recalls_idle_credit(old self, result.recalls)
  claim @recalls_unearned_credit(old self, result.recalls)

  claim @ages_estimates(old self) and @judges_by_credit(old self) and @is_at_start_of_rotation()
  claim @brings_turns_nearer(old self)

  @end_rotation()
  spec ended = self
  grants = @refill()
  spec refilled = self
  recalls = @recall_surplus()
  @begin_rotation()
  if @rotations_to_turn > 0 { @rotations_to_turn -= 1 }

  // The rest only guides the proof.
  prove refilled.keeps_limits(old self) and refilled.keeps_within_limits(old self)
  prove identical(ended, (old self).with_rotation_ended())
  prove every id: BrokerId { refilled.over_limit_of(id) == (old self).over_limit_of(id) }
  proof aging_judges_by_credit(old self, refilled)
  prove refilled.may_count_down(old self)
  proof aging_judges_by_credit(old self, self)
  proof recalls_carry_over(refilled, (old self).with_rotation_granted(), self, recalls)
  prove @keeps_line(refilled)
  prove every id: BrokerId { @is_waiting(id) == refilled.is_waiting(id) }
  prove @is_any_shut_out() == refilled.is_any_shut_out()

  Rotation { grants, recalls }
}

// Says how much of the capacity is free, out with brokers, and taken by unfinished messages.
export fn Distributor.usage(self) -> Usage {
  claim result.outstanding == @brokers.values().sum(broker => broker.credit)
  claim result.unfinished == @unfinished.values().sum() and result.free == @free
  claim result.outstanding + result.unfinished <= @capacity_in_force
  claim result.free == max(@capacity - result.outstanding - result.unfinished, 0)

  Usage {
    free: @free,
    outstanding: @outstanding,
    unfinished: @capacity_in_force - @free - @outstanding,
  }
}

// Lists each broker that's connected or has unfinished messages, in the order of their ids.
export fn Distributor.holdings(self) -> List<Holding> {
  claim every i in 1..result.size { result[i - 1].broker < result[i].broker }
  claim every holding in result {
    @is_true_holding(holding) and (holding.is_connected or holding.unfinished > 0)
  }

  claim every id: BrokerId {
    if @brokers.has(id) or @unfinished_of(id) > 0 { result.any(holding => holding.broker == id) }
  }

  var ids = @brokers.keys() + @unfinished.keys().filter(id => not @brokers.has(id))
  prove every id in ids { @brokers.has(id) or @unfinished_of(id) > 0 }
  prove every id: BrokerId {
    if @brokers.has(id) or @unfinished_of(id) > 0 { ids.has(id) }
  }

  prove every i in 0..ids.size {
    every j in 0..i { ids[j] != ids[i] }
  }

  ids.sort()
  ids.map(id => @holding_of(id))
}

// Returns a broker's outstanding credit, which is 0 once it has disconnected.
export fn Distributor.credit_of(self, id: BrokerId) -> Count { @brokers.get(id)?.credit else 0 }
