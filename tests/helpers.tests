// What the tests of a client's calls share.

import ../credit { Distributor, Grant }

// Its brokers have the ids 1, 2 and so on, and give these hints.
pub fn hinting(capacity: Int, hints: [Int]) -> Distributor {
  var distributor = Distributor.new(capacity)
  for hint in hints { distributor.hint(distributor.connect(), hint) }
  distributor
}

pub fn amounts(grants: [Grant]) -> List<(Int, Int)> {
  grants.map(grant => (grant.broker, grant.amount))
}

// The broker delivers messages, and they're finished at once.
pub fn send(edit distributor: Distributor, id: Int, count: Int) {
  distributor.deliver(id, count)
  distributor.finish(id, count)
}

// Adds up the grants for each of the brokers with the ids 1 to `brokers`.
pub fn totals(grants: [Grant], brokers: Int) -> List<Int> {
  var sums = List.filled(brokers, 0)
  for grant in grants { sums[grant.broker - 1] += grant.amount }
  sums
}
