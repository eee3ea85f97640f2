// Divides a pool of capacity among demands that may not all fit in it.
//
// Half of the pool is offered evenly, so that one huge backlog can't crowd out a modest one, or a
// broker that sends no hints. What's left goes in proportion to the demand that's still unmet.

must only panic explicitly

import ./broker { Count }

// Backlogs come from outside and can be any Int, so their totals need more bits.
pub type Total = i128 where it >= 0

// What one broker wants, and the most that its share may be. That ceiling comes from its limit, or
// from what it holds if it's unresponsive.
pub data Demand { size: u64, ceiling: Count? = none }

// Returns as much of its size as its ceiling allows.
pub fn Demand.within_ceiling(self) -> u64 {
  ceiling = @ceiling else return @size
  min(@size, u64(ceiling))
}

pub type Division { even_share: u64, rest: Count, unmet: Total }

// This goes by the demands' sizes alone.
pub fn Division.new(pool: Count, demands: [Demand]) -> Division {
  claim if pool > 0 { result.rest > 0 }

  // Half of the pool is offered evenly, and the rest is what that leaves.
  spec wanting = demands.count(demand => demand.size > 0)
  claim if wanting > 0 { result.even_share == pool / 2 / wanting }
  claim result.rest == pool - demands.sum(demand => min(demand.size, result.even_share))
  claim result.unmet == demands.sum(demand => demand.size) - (pool - result.rest)

  // If the pool is large enough, every demand is met in full.
  claim if demands.sum(demand => demand.size) <= pool { result.has_enough() }

  busy = demands.count(demand => demand.size > 0)
  even_share = if busy == 0 { 0 } else { pool / 2 / busy }
  var rest = pool, unmet: Total = 0
  for at, demand in demands {
    invariant pool - rest <= even_share * demands[..at].count(each => each.size > 0)

    met = min(demand.size, u64(even_share))
    rest -= Int(met)
    unmet += i128(demand.size - met)
  }

  Division { even_share: u64(even_share), rest, unmet }
}

// Divides the pool, and then passes on what the ceilings cut from the shares. The even share stays
// as it was, since working it out again for fewer demands could shrink a modest one's share.
pub fn Division.within_ceilings(pool: Count, demands: [Demand]) -> Division {
  spec original = Division.new(pool, demands)

  // No ceiling makes another share smaller, and those that cut nothing change nothing.
  claim result.gives_no_less_than(original)
  claim if every demand in demands { not original.cuts(demand) } { result == original }

  // A demand that's cut takes just its ceiling from the pool, and the others divide what's left.
  claim result.even_share == original.even_share
  claim result.unmet == original.unmet - demands.sum(demand => result.unmet_settled(demand))
  claim result.shortfall() == demands.sum(demand => result.counted(demand)) - pool
  claim demands.sum(demand => demand.allowed())
    <= result.shortfall() + pool
    <= demands.sum(demand => demand.size)

  var division = Division.new(pool, demands)
  var uncut = demands.filter(demand => demand.ceiling is not none)
  spec var settled = List<Demand>()

  // Each cut raises the other shares, which can take them over their own ceilings.
  loop {
    decreases uncut.size
    invariant is_split(demands, settled, uncut)
    invariant division.has_settled(original, settled)

    var still_uncut = List<Demand>()
    for at, demand in uncut {
      invariant is_split(demands, settled, still_uncut + uncut[at..])
      invariant division.has_settled(original, settled)
      invariant still_uncut.size <= at
      invariant if still_uncut.size == at {
        every each in still_uncut { not division.cuts(each) }
      }

      if demand.ceiling is some(ceiling) and division.share_rounded_up(demand.size) > u64(ceiling) {
        proof can_settle(
          original,
          division,
          demands,
          settled,
          demand,
          still_uncut + uncut[at + 1..],
        )
        division.cut(demand.size, ceiling)
        spec settled = settled + [demand]
      } else {
        still_uncut.push(demand)
      }
    }

    if still_uncut.size == uncut.size {
      proof settles_every_cut(original, division, demands, settled, still_uncut)
      return division
    }

    uncut = still_uncut
  }
}

// Settles a demand at its ceiling, which leaves the rest of its share to the others.
fn Division.cut(edit self, demand: u64, ceiling: Count) {
  proved require @share_rounded_up(demand) > ceiling
  proved require demand - min(demand, @even_share) <= @unmet
  proved require @rest + min(demand, @even_share) <= Int.max_value()
  claim @gives_no_less_than(old self) and @even_share == old @even_share
  claim @unmet == old @unmet - (demand - min(demand, @even_share))
  claim @shortfall() == (old self).shortfall() - (demand - ceiling)

  spec before = self
  met = min(demand, @even_share)
  @rest += Int(met) - ceiling
  @unmet -= i128(demand - met)

  // It took less than its part of the rest, so there's more for each message that's still unmet.
  prove @has_enough() or before.rest * @unmet <= @rest * before.unmet
  prove every size: u64 { @share_rounded_up(size) >= before.share_rounded_up(size) } by {
    higher_rate_never_gives_less(before, self, size)
  }
}

// Returns the share for one of the demands, before its own ceiling is applied. It's rounded up, so
// that nobody's share is nothing and no capacity is left idle. The shares can therefore add up to a
// little more than the pool.
pub fn Division.share_rounded_up(self, demand: u64) -> u64 {
  claim result <= demand
  claim if demand > 0 and @rest > 0 { result > 0 }
  claim if @has_enough() { result == demand }

  // However large the other demands are, they can't take the even share.
  claim result >= min(demand, @even_share)

  // Beyond that, it's in proportion to within the rounding.
  claim if demand > @even_share and not @has_enough() {
    0 <= (result - @even_share) * @unmet - @rest * (demand - @even_share) < @unmet
  }

  if demand <= @even_share or @unmet <= @rest { return demand }
  weighted = i128(@rest) * i128(demand - @even_share)
  @even_share + u64(-(-weighted).floor_div(@unmet))
}

// Returns the same share rounded down, or 1 if that's more. Like any share, it's 0 if there's
// nothing to divide.
pub fn Division.share_rounded_down(self, demand: u64) -> u64 {
  claim min(@share_rounded_up(demand), 1) <= result <= @share_rounded_up(demand)
  claim if demand <= @even_share or @has_enough() { result == demand }
  claim if demand > @even_share and not @has_enough() {
    left_over = @rest * (demand - @even_share) - (result - @even_share) * @unmet
    left_over < @unmet and (left_over >= 0 or result == 1)
  }

  if demand <= @even_share or @unmet <= @rest { return demand }
  weighted = i128(@rest) * i128(demand - @even_share)
  share = @even_share + u64(weighted / @unmet)
  if share == 0 and @rest > 0 { 1 } else { share }
}

// How far the demands exceed the pool.
pub spec fn Division.shortfall(self) -> Int { @unmet - @rest }

pub spec fn Division.has_enough(self) -> Bool { @unmet <= @rest }

// The rest of this file has the terms and the lemmas for the claims about ceilings.

pub spec fn Demand.allowed(self) -> Int {
  if @ceiling is some(ceiling) { min(@size, ceiling) } else { @size }
}

// Whether a demand's ceiling is less than its share.
pub spec fn Division.cuts(self, demand: Demand) -> Bool {
  demand.ceiling is some(ceiling) and @share_rounded_up(demand.size) > ceiling
}

pub spec fn Division.gives_no_less_than(self, other: Division) -> Bool {
  every size: u64 { @share_rounded_up(size) >= other.share_rounded_up(size) }
}

// What a demand asks of the pool: its ceiling if that cuts it, and otherwise all of it.
pub spec fn Division.counted(self, demand: Demand) -> Int {
  if @cuts(demand) { demand.ceiling else 0 } else { demand.size }
}

spec fn Division.unmet_settled(self, demand: Demand) -> Int {
  if @cuts(demand) { max(demand.size - @even_share, 0) } else { 0 }
}

// It's what `original` becomes once these demands have been cut.
spec fn Division.has_settled(self, original: Division, settled: [Demand]) -> Bool {
  @even_share == original.even_share
    and @unmet == original.unmet - settled.sum(each => max(each.size - original.even_share, 0))
    and @shortfall()
      == original.shortfall() - settled.sum(each => each.size - (each.ceiling else 0))
    and @gives_no_less_than(original)
    and (self == original or any each in settled { original.cuts(each) })
    and every each in settled { @cuts(each) }
}

proof fn higher_rate_never_gives_less(low: Division, high: Division, size: u64) {
  require low.even_share == high.even_share
  require high.has_enough()
    or (not low.has_enough() and low.rest * high.unmet <= high.rest * low.unmet)
  claim low.share_rounded_up(size) <= high.share_rounded_up(size)
}

// The demands that have ceilings are just those that are settled and those that are uncut.
spec fn is_split(demands: [Demand], settled: [Demand], uncut: [Demand]) -> Bool {
  is_permutation(settled + uncut, demands.filter(demand => demand.ceiling is not none))
}

proof fn split_sum(demands: [Demand], settled: [Demand], uncut: [Demand], f: fn(Demand) -> Int) {
  require is_split(demands, settled, uncut)
  claim settled.sum(f) + uncut.sum(f)
    == demands.sum(each => if each.ceiling is not none { f(each) } else { 0 })
}

proof fn settled_sum_is_less(
  demands: [Demand],
  settled: [Demand],
  uncut: [Demand],
  f: fn(Demand) -> Int,
) {
  require is_split(demands, settled, uncut)
  require every each: Demand { f(each) >= 0 }
  claim settled.sum(f) <= demands.sum(f)

  split_sum(demands, settled, uncut, f)
}

proof fn settled_sum_is_of_cuts(
  demands: [Demand],
  settled: [Demand],
  uncut: [Demand],
  division: Division,
  f: fn(Demand) -> Int,
) {
  require is_split(demands, settled, uncut)
  require every each in settled { division.cuts(each) }
  require every each in uncut { not division.cuts(each) }
  claim settled.sum(f) == demands.sum(each => if division.cuts(each) { f(each) } else { 0 })

  split_sum(demands, settled, uncut, each => if division.cuts(each) { f(each) } else { 0 })
}

// A demand that's yet to be settled is still in the totals, so cutting it can't overflow them.
proof fn can_settle(
  original: Division,
  division: Division,
  demands: [Demand],
  settled: [Demand],
  next: Demand,
  uncut: [Demand],
) {
  spec even = original.even_share

  require is_split(demands, settled + [next], uncut), division.has_settled(original, settled)
  require original.rest + demands.sum(each => min(each.size, even)) <= Int.max_value()
  require original.unmet
    == demands.sum(each => each.size) - demands.sum(each => min(each.size, even))

  claim next.size - min(next.size, even) <= division.unmet
  claim division.rest + min(next.size, even) <= Int.max_value()

  settled_sum_is_less(demands, settled + [next], uncut, each => min(each.size, even))
  settled_sum_is_less(demands, settled + [next], uncut, each => max(each.size - even, 0))
  prove original.unmet == demands.sum(each => max(each.size - even, 0))
  prove settled.sum(each => each.size - (each.ceiling else 0))
      - settled.sum(each => max(each.size - even, 0))
    <= settled.sum(each => min(each.size, even))
}

// Once a pass cuts nothing, the settled demands are just those that the final shares cut.
proof fn settles_every_cut(
  original: Division,
  division: Division,
  demands: [Demand],
  settled: [Demand],
  uncut: [Demand],
) {
  require is_split(demands, settled, uncut), division.has_settled(original, settled)
  require every each in uncut { not division.cuts(each) }
  claim division.unmet == original.unmet - demands.sum(each => division.unmet_settled(each))
  claim division.shortfall() - original.shortfall()
    == demands.sum(each => division.counted(each)) - demands.sum(each => each.size)
  claim if every each in demands { not original.cuts(each) } { division == original }

  settled_sum_is_of_cuts(
    demands,
    settled,
    uncut,
    division,
    each => max(each.size - original.even_share, 0),
  )
  settled_sum_is_of_cuts(
    demands,
    settled,
    uncut,
    division,
    each => each.size - (each.ceiling else 0),
  )
  prove every each in settled { demands.has(each) }
  prove demands.sum(each => if division.cuts(each) { each.size - (each.ceiling else 0) } else { 0 })
    == demands.sum(each => each.size) - demands.sum(each => division.counted(each))
}
