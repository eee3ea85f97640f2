fn shares(pool: Count, demands: [u64]) -> List<u64> {
  division = Division.new(pool, demands)
  demands.map(demand => division.share(demand))
}

expect shares(10, []).is_empty()
expect shares(10, [0, 0]) == [0, 0]
expect shares(100, [5, 0, 40]) == [5, 0, 40]
expect shares(100, [500, 500]) == [50, 50]
expect shares(100, [325, 125]) == [63, 38]

// A huge backlog leaves a modest one its even share.
expect shares(100, [u64.max_value(), 20]) == [80, 20]

// With more busy brokers than credit, each may have one, and the line decides who does.
expect shares(2, [9, 9, 9, 9]) == [1, 1, 1, 1]

test "the shares fill the pool, and exceed it only by rounding" (pool: Count, demands: List<u64>) {
  wanted = demands.sum(demand => i128(demand))
  given = shares(pool, demands).sum(share => i128(share))
  if wanted <= pool {
    expect given == wanted
  } else {
    expect pool <= given < i128(pool) + demands.count(demand => demand > 0)
  }
}
