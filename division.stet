// Divides a pool of capacity among demands that may not all fit in it.
//
// Half of the pool is offered evenly, so that one huge backlog can't crowd out a modest one, or a
// broker that sends no hints. What's left goes in proportion to the demand that's still unmet.

must only panic explicitly

import ./broker { Count }

// Backlogs come from outside and can be any Int, so their totals need more bits.
pub type Total = i128 where it >= 0

pub type Division { even_share: u64, rest: Count, unmet: Total }

pub fn Division.new(pool: Count, demands: [u64]) -> Division {
  claim if pool > 0 { result.rest > 0 }

  // Half of the pool is offered evenly, and the rest is what that leaves.
  spec wanting = demands.count(demand => demand > 0)
  claim if wanting > 0 { result.even_share == pool / 2 / wanting }
  claim result.rest == pool - demands.sum(demand => min(demand, result.even_share))
  claim result.unmet == demands.sum() - (pool - result.rest)

  // If the pool is large enough, every demand is met in full.
  claim if demands.sum() <= pool { result.has_enough() }

  busy = demands.count(demand => demand > 0)
  even_share = if busy == 0 { 0 } else { pool / 2 / busy }
  var rest = pool, unmet: Total = 0
  for at, demand in demands {
    invariant pool - rest <= even_share * demands[..at].count(each => each > 0)

    met = min(demand, u64(even_share))
    rest -= Int(met)
    unmet += i128(demand - met)
  }

  Division { even_share: u64(even_share), rest, unmet }
}

// Returns the share for one of the demands. It's rounded up, so that nobody's share is nothing and
// no capacity is left idle. The shares can therefore add up to a little more than the pool.
pub fn Division.share(self, demand: u64) -> u64 {
  claim result <= demand
  claim if demand > 0 and @rest > 0 { result > 0 }
  claim if @has_enough() { result == demand }

  // However large the other demands are, they can't take the even share.
  claim result >= min(demand, @even_share)

  // Beyond that, it's in proportion to within the rounding.
  claim if demand > @even_share and not @has_enough() {
    0 <= (result - @even_share) * @unmet - @rest * (demand - @even_share) < @unmet
  }

  if demand <= @even_share or @unmet <= @rest { return demand }
  weighted = i128(@rest) * i128(demand - @even_share)
  @even_share + u64(-(-weighted).floor_div(@unmet))
}

// How far the demands exceed the pool.
pub spec fn Division.shortfall(self) -> Int { @unmet - @rest }

pub spec fn Division.has_enough(self) -> Bool { @unmet <= @rest }

pub proof fn more_demand_never_gets_less(division: Division, less: u64, more: u64) {
  require less <= more

  claim division.share(less) <= division.share(more)
}
