// The books, which say where all of the capacity is, and the rules that every call keeps.

part of credit

// The credit of one consumer.
pub type Distributor {
  // The capacity that the client last set, which is the one that's divided.
  capacity: Count,
  // The room that the consumer has to keep. It's above `capacity` only while more is in use.
  capacity_in_force: Count,
  free: Count,
  outstanding: Count = 0,
  brokers: Map<BrokerId, Broker> = Map(),
  // This is kept apart from `brokers`, since a message outlives the connection that it came by.
  unfinished: Map<BrokerId, Count> = Map(),
  last_id: BrokerId = 0,
  last_ticket: Size = 0,
  rotation: Size = 0,
  rotations_to_turn: Countdown = turn_interval,
}
  // The consumer is never flooded, and no credit is lost.
  claim @outstanding == @brokers.values().sum(broker => broker.credit)
  claim @outstanding + @unfinished.values().sum() + @free == @capacity_in_force
  claim every id, broker in @brokers { id <= @last_id and broker.ticket <= @last_ticket }
  claim every _, broker in @brokers { broker.unused <= broker.credit }
  claim every _, broker in @brokers { 0 <= (broker.recall else 0) <= @rotation }
  claim every _, count in @unfinished { count > 0 }
  claim every method { @last_id >= old @last_id }
  claim every method except [rotate, end_rotation] { @rotation == old @rotation }

  // The capacity that was last set is in force, unless more is in use. Then no call adds to that.
  claim @capacity >= 1 and @capacity_in_force == max(@capacity, @capacity_in_force - @free)
  claim every method except [set_capacity] { @capacity == old @capacity }
  claim every method except [set_capacity, disconnect, finish, confirm] {
    @capacity_in_force == old @capacity_in_force
  }

  claim every pub method { @in_use() <= max(@capacity, (old self).in_use()) }

  // Recent deliveries count up to the capacity, and a broker whose number is that high is believed.
  claim every _, broker in @brokers {
    if broker.is_doubted { broker.pace < @capacity } else { broker.pace <= @capacity }
  }

  // A broker has rested for a whole rotation only if it's resting after every call.
  claim every id, broker in @brokers {
    if broker.has_rested { @is_resting(id) and not broker.has_delivered }
  }

  claim every pub method except [rotate, deliver] {
    every id: BrokerId {
      @has_rested(id) == ((old self).has_rested(id) and @is_resting(id))
    }
  }

  // No call takes a broker over its limit, or further over one that was lowered.
  claim every pub method { @keeps_within_limits(old self) }

  // A limit lasts until the client changes it, or the connection ends.
  claim every pub method except [connect_with_limit, set_limit, remove_limit, disconnect] {
    @keeps_limits(old self)
  }

  // A broker is never forgotten while it's connected.
  claim every pub method except [disconnect] {
    every id: BrokerId {
      if (old @brokers).has(id) { @brokers.has(id) }
    }
  }

  // Only a rotation starts a recall, or makes credit open to one.
  claim every pub method except [rotate] {
    every id: BrokerId {
      @unused_of(id) <= (old self).unused_of(id)
        and (@recall_of(id) is none or @recall_of(id) == (old self).recall_of(id))
    }
  }

  // Between rotations, only a delivery or a confirmation shows that credit wasn't sat on.
  claim every pub method except [rotate, deliver, confirm, disconnect] {
    every id: BrokerId { @unused_of(id) == (old self).unused_of(id) }
  }

  claim every pub method except [rotate, deliver, disconnect] {
    every id: BrokerId { @has_delivered(id) == (old self).has_delivered(id) }
  }

  // Only these four change how busy a broker is taken to be.
  claim every pub method except [rotate, deliver, hint, set_capacity] { @keeps_estimates(old self) }

  // Nothing sets a waiting broker back, and credit that's owed to one is kept for it, unless a
  // lower capacity has no room for it.
  claim every pub method { @sets_nobody_back(old self) }
  claim every pub method except [rotate, set_capacity] {
    if (old self).can_advance() { @can_advance() }
  }

fn Distributor.unfinished_of(self, id: BrokerId) -> Count { @unfinished.get(id) else 0 }

fn Distributor.holding_of(self, id: BrokerId) -> Holding {
  unfinished = @unfinished_of(id)
  broker = @brokers.get(id) else return Holding { broker: id, is_connected: false, unfinished }
  Holding {
    broker: id,
    is_connected: true,
    credit: broker.credit,
    unfinished,
    limit: broker.limit,
    recall: broker.recall.map(recall => OpenRecall { id: recall, age: @rotation - recall }),
  }
}

// Room that comes back first brings `capacity_in_force` down to `capacity`. Only the rest is free.
fn release(count: Count, edit free: Count, edit capacity_in_force: Count, capacity: Count) {
  proved require capacity <= capacity_in_force and free + count <= capacity_in_force

  shed = min(count, capacity_in_force - capacity)
  capacity_in_force -= shed
  free += count - shed
}

// The rest of this file defines the terms that the claims use.

spec fn Distributor.in_use(self) -> Int { @outstanding + @unfinished.values().sum() }

// All of `count` is free, apart from what it takes to bring a lower capacity into force.
spec fn Distributor.takes_back(self, before: Distributor, count: Int) -> Bool {
  @capacity_in_force == max(before.capacity_in_force - count, @capacity)
    and @free == before.free + count - (before.capacity_in_force - @capacity_in_force)
}

spec fn Distributor.leaves_others_alone(self, before: Distributor, id: BrokerId) -> Bool {
  every other: BrokerId {
    if other != id {
      @brokers.get(other) == before.brokers.get(other)
        and @unfinished.get(other) == before.unfinished.get(other)
    }
  }
}

spec fn Distributor.is_true_holding(self, holding: Holding) -> Bool {
  id = holding.broker
  holding.is_connected == @brokers.has(id)
    and holding.credit == @credit_of(id)
    and holding.unfinished == @unfinished_of(id)
    and holding.limit == @limit_of(id)
    and if holding.recall is some(recall) {
      @recall_of(id) == recall.id and recall.age == @rotation - recall.id
    } else {
      @recall_of(id) is none
    }
}
