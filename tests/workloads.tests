// How well the credit is used over long, steady runs. A packet takes one tick to arrive.

import ./cloud { Cloud }
import ./helpers { endless }

const ticks_per_rotation = 10

// The first brokers start with these backlogs, and the rest are empty.
fn cloud_of(capacity: Int, brokers: Int, backlogs: [Int], sends_hints: Bool) -> Cloud {
  var cloud = Cloud.new(capacity)
  for _ in 0..brokers { cloud.connect(sends_hints) }
  for at, backlog in backlogs { cloud.publish(at, backlog) }
  cloud
}

// The packets that are on their way arrive, the consumer finishes up to `speed` messages, and the
// client refills. The messages of the `stalled` broker never finish.
fn tick(edit cloud: Cloud, speed: Int = endless, stalled: Int? = none) {
  arriving = cloud.wire.size
  for _ in 0..arriving { cloud.receive(0) }
  for _ in 0..speed {
    oldest = cloud.memory.find_where(id => id != stalled) else break
    cloud.finish(oldest)
  }

  cloud.refill()
}

fn run(edit cloud: Cloud, rotations: Int, speed: Int = endless, stalled: Int? = none) {
  for _ in 0..rotations {
    cloud.rotate()
    for _ in 0..ticks_per_rotation { tick(edit cloud, speed, stalled) }
    cloud.audit()
  }
}

// Compares the deliveries with the most possible, which is one for each credit in each round trip.
fn percent_used(cloud: Cloud, rotations: Int) -> Int {
  most = cloud.capacity * rotations * ticks_per_rotation / 2
  100 * cloud.remotes.sum(remote => remote.delivered) / most
}

test "one busy broker among 50 uses most of the capacity, and the rest all get turns" {
  var cloud = cloud_of(each(2, 3, 4, 7, 16, 100), 50, [endless], each(true, false))
  run(edit cloud, 200)
  expect percent_used(cloud, 200) >= 70
  expect cloud.remotes.all(remote => remote.turns > 0)
}

test "a busy broker has even a single credit for nearly half of the time" {
  var cloud = cloud_of(1, 50, [endless], each(true, false))
  run(edit cloud, 200)
  expect percent_used(cloud, 200) >= 40
  expect cloud.remotes.all(remote => remote.turns > 0)
}

test "quiet brokers are visited much sooner than the worst case" {
  var cloud = cloud_of(40, 51, [endless], each(true, false))
  run(edit cloud, 100)

  // There are 10 places for 50 brokers, and a turn lasts two rotations.
  expect cloud.remotes.all(remote => remote.turns >= 10)
}

test "a slow consumer still favors the larger backlog" {
  var cloud = cloud_of(100, 2, [9 * endless, endless], true)
  run(edit cloud, 200, speed: 1)
  expect 68
    <= 100 * cloud.remotes[0].delivered / cloud.remotes.sum(remote => remote.delivered)
    <= 72
}

test "equally busy brokers get equal service, even if they outnumber the credits" {
  var cloud = cloud_of(each(3, 50), 12, [endless; 12], each(true, false))

  // Without hints, a broker isn't known to be busy until its first turn.
  run(edit cloud, 4 * 12)
  for edit remote in cloud.remotes { remote.delivered = 0 }

  run(edit cloud, 200, speed: each(1, endless))
  mean = cloud.remotes.sum(remote => remote.delivered) / 12
  expect cloud.remotes.all(remote => (remote.delivered - mean).abs() <= mean / 10)
}

test "a broker without hints isn't crowded out by a huge backlog" {
  var cloud = cloud_of(100, 1, [endless], true)
  run(edit cloud, 5)
  cloud.connect(sends_hints: false)
  cloud.publish(1, 1000)
  run(edit cloud, 10)
  expect cloud.remotes[1].backlog == 0
}

test "brokers with a trickle of messages keep up, and don't tie up the credit" {
  (capacity, least_percent) = each((8, 35), (16, 50), (64, 60), (256, 80))
  var cloud = cloud_of(capacity, 40, [endless], each(true, false))
  for rotation in 0..200 {
    for at in 1..40 {
      if (at + rotation) % 10 == 0 { cloud.publish(at, 1) }
    }

    run(edit cloud, 1)
  }

  expect percent_used(cloud, 200) >= least_percent
  expect cloud.remotes[1..].all(remote => remote.backlog <= 5)
}

// It sends up to `burst` messages at the start of every `gap`th rotation.
data Slow { burst: OneToFour, gap: OneToFour, backlog: u32, sends_hints: Bool }
type OneToFour = Int where 1 <= it <= 4

test "slow brokers leave a fast one the credit that they can't use" (
  slow: [Slow; 3],
  sends_hints: Bool,
) {
  var cloud = cloud_of(100, 1, [endless], sends_hints)
  for at, broker in slow {
    cloud.connect(broker.sends_hints)
    cloud.throttle(at + 1, 0)
    cloud.publish(at + 1, 1000 + Int(broker.backlog))
  }

  // The first 12 rotations aren't counted, since that's when they show how slow they are.
  for rotation in 0..24 {
    if rotation == 12 {
      for edit remote in cloud.remotes { remote.delivered = 0 }
    }

    for at, broker in slow {
      cloud.throttle(at + 1, if rotation % broker.gap == 0 { broker.burst } else { 0 })
    }

    run(edit cloud, 1)
  }

  // None of them needs more credit than three of its bursts, and none goes without.
  expect percent_used(cloud, 12) >= 100 - 3 * slow.sum(broker => broker.burst)
  for at, broker in slow { expect cloud.remotes[at + 1].delivered >= 12 / broker.gap }
}

test "a broker whose round trip outlasts a rotation isn't taken for a slow one" {
  var cloud = cloud_of(100, 1, [endless], true)
  rotations_per_tick = each(1..=3)
  for _ in 0..200 {
    for _ in 0..rotations_per_tick { cloud.rotate() }
    tick(edit cloud)
  }

  expect percent_used(cloud, 200 / ticks_per_rotation) >= 30
}

test "a limited broker whose messages never finish leaves the rest of the capacity in use" {
  var cloud = cloud_of(100, each(2, 50), [endless, endless], each(true, false))
  cloud.limit(0, 20)
  run(edit cloud, 100, stalled: cloud.remotes[0].id)

  // Quiet brokers have a quarter of the 80 that's left.
  expect cloud.remotes[0].delivered == 20
  expect percent_used(cloud, 100) >= if cloud.remotes.size == 2 { 78 } else { 58 }
}

test "a new capacity is in force within two rotations, and is then well used" {
  var cloud = cloud_of(100, 50, each([endless, 0], [endless, endless], [0, 0]), each(true, false))
  is_busy = cloud.remotes[0].backlog > 0
  run(edit cloud, 10)
  for capacity in [16, 200, 4, 100] {
    cloud.resize(capacity)
    run(edit cloud, 2)
    expect cloud.excess == 0

    for edit remote in cloud.remotes { remote.delivered = 0 }
    run(edit cloud, 20)
    if is_busy { expect percent_used(cloud, 20) >= 70 }
  }
}
