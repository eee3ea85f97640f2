// Decides who should have more credit, and who has too much. It only advises: the distributor keeps
// the books, so no mistake here can flood the consumer.

must only panic explicitly

import ./broker { Amount, Broker, BrokerId, Count }
import ./division { Division }

// Busy brokers can't take the last quarter of the capacity from quiet ones that want a turn.
const quiet_part = 4

// The shares as they stand at one moment. Grants and recalls don't change them.
pub type Policy {
  // A busy broker's share covers its unfinished messages too. When the consumer is slow and room
  // frees up one message at a time, that's what keeps the brokers in proportion.
  busy_shares: Division,
  // How many quiet brokers may have a credit at once.
  quiet_places: Count,
  has_place_for_all: Bool,
}

// `room` is the capacity that unfinished messages leave.
pub fn Policy.new(
  capacity: Count,
  room: Count,
  brokers: Map<BrokerId, Broker>,
  unfinished: Map<BrokerId, Count>,
) -> Policy {
  require room <= capacity

  var demands = List<u64>(), spare = room
  for id, broker in brokers {
    if broker.is_quiet() { continue }
    demands.push(demand(broker, unfinished.get(id) else 0))
    spare -= min(broker.expected(), spare)
  }

  quiet = brokers.count((_, broker) => broker.is_quiet())
  quiet_places = min(quiet, max(spare, min(capacity / quiet_part, room)))
  Policy {
    busy_shares: Division.new(capacity - quiet_places, demands),
    quiet_places,
    has_place_for_all: quiet_places == quiet,
  }
}

// Returns the credit that each broker is short of, in the order that they should be served.
pub fn Policy.requests(
  self,
  brokers: Map<BrokerId, Broker>,
  unfinished: Map<BrokerId, Count>,
) -> List<(BrokerId, Amount)> {
  claim every request in result {
    brokers.get(request.0) is some(broker) and broker.recall is none
  }

  var requests = List<(BrokerId, Amount)>()
  var open_places = @open_places(brokers)
  var line = brokers.entry_list()
  line.sort_by_int(entry => entry.value.ticket)
  for entry in line {
    (id, broker) = (entry.key, entry.value)

    // A broker that isn't answering mustn't soak up more credit.
    if broker.recall is not none { continue }

    if not broker.is_quiet() {
      allowance = @allowance(broker, unfinished.get(id) else 0)
      if allowance > broker.credit { requests.push((id, allowance - broker.credit)) }
    } else if broker.credit == 0 and open_places > 0 {
      open_places -= 1
      requests.push((id, 1))
    }
  }

  requests
}

// Returns how much credit to recall from a broker. `is_any_shut_out` says that some broker has
// neither credit nor messages in the consumer.
pub fn Policy.surplus(self, broker: Broker, unfinished: Count, is_any_shut_out: Bool) -> Count {
  claim result <= broker.unused and result <= broker.credit

  kept = if not broker.is_quiet() {
    @allowance(broker, unfinished)
  } else if @has_place_for_all and not is_any_shut_out {
    1
  } else {
    0
  }

  if broker.credit > kept { min(broker.credit - kept, broker.unused) } else { 0 }
}

// Returns how many more quiet brokers may start a turn.
fn Policy.open_places(self, brokers: Map<BrokerId, Broker>) -> Count {
  if @has_place_for_all { return @quiet_places }

  // A burst's credit counts against the places. Otherwise each turn that found a message would open
  // its place at once, until brokers with nothing more to send were holding all of the credit.
  var open = @quiet_places
  for _, broker in brokers {
    if broker.is_steady() and not broker.is_quiet() { continue }
    taken = if broker.is_quiet() { min(broker.credit, 1) } else { broker.credit }
    open -= min(taken, open)
  }

  open
}

// Returns the credit that a busy broker should have.
fn Policy.allowance(self, broker: Broker, unfinished: Count) -> Count {
  claim result <= broker.expected()

  share = @busy_shares.share(demand(broker, unfinished))
  if share > u64(unfinished) { Int(share - u64(unfinished)) } else { 0 }
}

fn demand(broker: Broker, unfinished: Count) -> u64 { u64(broker.expected()) + u64(unfinished) }
