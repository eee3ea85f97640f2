// Divides a pool of capacity among demands that may not all fit in it.
//
// Half of the pool is offered evenly, so that one huge backlog can't crowd out a modest one, or a
// broker that sends no hints. What's left goes in proportion to the demand that's still unmet.

must only panic explicitly

import ./broker { Count }

// Backlogs come from outside and can be any Int, so their totals need more bits.
pub type Total = i128 where it >= 0

// What one broker wants, and the most that it may have.
pub data Demand { size: u64, limit: Count? = none }

pub type Division { even_share: u64, rest: Count, unmet: Total }

// This goes by the demands' sizes alone.
pub fn Division.new(pool: Count, demands: [Demand]) -> Division {
  claim if pool > 0 { result.rest > 0 }

  // Half of the pool is offered evenly, and the rest is what that leaves.
  spec wanting = demands.count(demand => demand.size > 0)
  claim if wanting > 0 { result.even_share == pool / 2 / wanting }
  claim result.rest == pool - demands.sum(demand => min(demand.size, result.even_share))
  claim result.unmet == demands.sum(demand => demand.size) - (pool - result.rest)

  // If the pool is large enough, every demand is met in full.
  claim if demands.sum(demand => demand.size) <= pool { result.has_enough() }

  busy = demands.count(demand => demand.size > 0)
  even_share = if busy == 0 { 0 } else { pool / 2 / busy }
  var rest = pool, unmet: Total = 0
  for at, demand in demands {
    invariant pool - rest <= even_share * demands[..at].count(each => each.size > 0)

    met = min(demand.size, u64(even_share))
    rest -= Int(met)
    unmet += i128(demand.size - met)
  }

  Division { even_share: u64(even_share), rest, unmet }
}

// Divides the pool, and then passes on what the limits cut from the shares. The even share stays as
// it was, since working it out again for fewer demands could shrink a modest one's share.
pub fn Division.within_limits(pool: Count, demands: [Demand]) -> Division {
  var division = Division.new(pool, demands)
  var uncut = demands.filter(demand => demand.limit is not none)

  // Each cut raises the other shares, which can take them over their own limits.
  loop {
    var still_uncut = List<Demand>()
    for demand in uncut {
      if demand.limit is some(limit) and division.share(demand.size) > u64(limit) {
        division.cut(demand.size, limit)
      } else {
        still_uncut.push(demand)
      }
    }

    if still_uncut.size == uncut.size { return division }
    uncut = still_uncut
  }
}

// Settles a demand at its limit, which leaves the rest of its share to the others.
fn Division.cut(edit self, demand: u64, limit: Count) {
  met = min(demand, @even_share)
  @rest += Int(met) - limit
  @unmet -= i128(demand - met)
}

// Returns the share for one of the demands, before its own limit is applied. It's rounded up, so
// that nobody's share is nothing and no capacity is left idle. The shares can therefore add up to a
// little more than the pool.
pub fn Division.share(self, demand: u64) -> u64 {
  claim result <= demand
  claim if demand > 0 and @rest > 0 { result > 0 }
  claim if @has_enough() { result == demand }

  // However large the other demands are, they can't take the even share.
  claim result >= min(demand, @even_share)

  // Beyond that, it's in proportion to within the rounding.
  claim if demand > @even_share and not @has_enough() {
    0 <= (result - @even_share) * @unmet - @rest * (demand - @even_share) < @unmet
  }

  if demand <= @even_share or @unmet <= @rest { return demand }
  weighted = i128(@rest) * i128(demand - @even_share)
  @even_share + u64(-(-weighted).floor_div(@unmet))
}

// How far the demands exceed the pool.
pub spec fn Division.shortfall(self) -> Int { @unmet - @rest }

pub spec fn Division.has_enough(self) -> Bool { @unmet <= @rest }

pub proof fn more_demand_never_gets_less(division: Division, less: u64, more: u64) {
  require less <= more

  claim division.share(less) <= division.share(more)
}
