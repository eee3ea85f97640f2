fn shares(pool: Count, demands: [u64]) -> List<u64> {
  capped_shares(pool, demands.map(size => Demand { size }))
}

fn capped_shares(pool: Count, demands: [Demand]) -> List<u64> {
  division = Division.within_ceilings(pool, demands)
  demands.map(demand => demand.capped(division.share_rounded_up(demand.size)))
}

fn Demand.capped(self, share: u64) -> u64 {
  if @ceiling is some(ceiling) { min(share, u64(ceiling)) } else { share }
}

expect shares(10, []).is_empty()
expect shares(10, [0, 0]) == [0, 0]
expect shares(100, [5, 0, 40]) == [5, 0, 40]
expect shares(100, [500, 500]) == [50, 50]
expect shares(100, [325, 125]) == [63, 38]

// A huge backlog leaves a modest one its even share.
expect shares(100, [u64.max_value(), 20]) == [80, 20]

// With more busy brokers than credit, each may have one, and the line decides who does.
expect shares(2, [9, 9, 9, 9]) == [1, 1, 1, 1]

test "the shares fill the pool, and exceed it only by rounding" (pool: Count, demands: List<u64>) {
  wanted = demands.sum(demand => i128(demand))
  given = shares(pool, demands).sum(share => i128(share))
  if wanted <= pool {
    expect given == wanted
  } else {
    expect pool <= given < i128(pool) + demands.count(demand => demand > 0)
  }
}

test "what one ceiling cuts can take another share over its ceiling" {
  demands = [50, 35, 10].map(ceiling => Demand { size: 1000, ceiling }) + [Demand { size: 1000 }]
  expect capped_shares(120, demands) == [38, 35, 10, 38]
}

test "a ceiling on a huge backlog doesn't shrink a modest one's share" {
  others = [Demand { size: 1_000_000 }, Demand { size: 20 }]
  expect capped_shares(100, [Demand { size: 1_000_000_000 }] + others) == [68, 17, 17]
  expect capped_shares(100, [Demand { size: 1_000_000_000, ceiling: 60 }] + others) == [60, 24, 17]
}

fn expect_cuts_passed_on(pool: Count, demands: [Demand]) {
  before = shares(pool, demands.map(demand => demand.size))
  after = capped_shares(pool, demands)
  for at, demand in demands { expect after[at] >= demand.capped(before[at]) }
  if every at in 0..demands.size { demands[at].capped(before[at]) == before[at] } {
    expect after == before
  }

  wanted = demands.sum(demand => i128(demand.capped(demand.size)))
  given = after.sum(share => i128(share))
  if wanted <= pool {
    expect given == wanted
  } else {
    expect pool <= given < i128(pool) + demands.count(demand => demand.size > 0)
  }
}

test "what ceilings cut goes to the others" (pool: Count, demands: List<Demand>) {
  expect_cuts_passed_on(pool, demands)
}

test "it does so too when the numbers are close" (pool: u8, drawn: List<(u8, u8?)>) {
  demands =
    drawn.map(((size, ceiling)) => Demand { size, ceiling: ceiling.map(most => Int(most) / 4) })
  expect_cuts_passed_on(pool, demands)
}
