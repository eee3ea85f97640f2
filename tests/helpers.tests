// What the tests of a client's calls share.

import ../credit { Distributor, Grant, Recall, Rotation }

// The ids of the first two brokers to connect.
pub const a = 1
pub const b = 2

// A backlog that no test uses up.
pub const endless = 1_000_000

pub const nothing = Rotation { grants: [], recalls: [] }

// Its brokers have the ids 1 to `brokers`.
pub fn connected(capacity: Int, brokers: Int) -> Distributor {
  var distributor = Distributor.new(capacity)
  for _ in 0..brokers { _ = distributor.connect() }
  distributor
}

// Its brokers have the ids 1, 2 and so on, and give these hints.
pub fn hinting(capacity: Int, hints: [Int]) -> Distributor {
  var distributor = Distributor.new(capacity)
  for hint in hints { distributor.hint(distributor.connect(), hint) }
  distributor
}

pub fn amounts(grants: [Grant]) -> List<(Int, Int)> {
  grants.map(grant => (grant.broker, grant.amount))
}

// Adds up the grants for each of the brokers with the ids 1 to `brokers`.
pub fn totals(grants: [Grant], brokers: Int) -> List<Int> {
  var sums = List.filled(brokers, 0)
  for grant in grants { sums[grant.broker - 1] += grant.amount }
  sums
}

// Returns the credit that each broker is first handed, by a refill or by a rotation.
pub fn first_credits(capacity: Int, hints: [Int]) -> List<Int> {
  var distributor = hinting(capacity, hints)
  grants = if each(true, false) { distributor.refill() } else { distributor.rotate().grants }
  totals(grants, hints.size)
}

// The broker delivers messages, and they're finished at once.
pub fn send(edit distributor: Distributor, id: Int, count: Int) {
  distributor.deliver(id, count)
  distributor.finish(id, count)
}

// The broker sends on all of its credit.
pub fn send_all(edit distributor: Distributor, id: Int) {
  send(edit distributor, id, distributor.credit_of(id))
}

// Each broker gives up all that it's asked for.
pub fn confirm_all(edit distributor: Distributor, recalls: [Recall]) {
  for recall in recalls { distributor.confirm(recall.broker, recall.id, recall.amount) }
}
