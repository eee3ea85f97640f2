// The rules hold when packets overtake each other, brokers come and go, and limits and the
// capacity change.

import random
import ./cloud { Cloud }

type Capacity = Int where 1 <= it <= 40

fn take_random_step(edit cloud: Cloud, edit rng: random.Rng) {
  brokers = cloud.remotes.size
  match rng.below(40) {
    0..=1 => cloud.connect(sends_hints: rng.below(2) == 0)
    2 if brokers > 0 => cloud.disconnect(rng.below(brokers))
    3..=5 if brokers > 0 => cloud.publish(rng.below(brokers), rng.below(30))
    6..=9 => cloud.rotate()
    10..=17 if cloud.memory.size > 0 => cloud.finish(rng.below(cloud.memory.size))
    18..=35 if cloud.wire.size > 0 => cloud.receive(rng.below(cloud.wire.size))
    else => cloud.refill()
  }
}

fn change_a_limit(edit cloud: Cloud, edit rng: random.Rng) {
  if cloud.remotes.is_empty() { return }
  limit: Int? = if rng.below(4) == 0 { none } else { rng.below(1 + rng.below(cloud.capacity + 1)) }
  cloud.limit(rng.below(cloud.remotes.size), limit)
}

test "the books are always right, and every message gets through in the end" (
  capacity: Capacity,
  seed: u64,
) {
  var cloud = Cloud.new(capacity), rng = random.new(seed)
  (has_limits, is_resized) = (each(false, true), each(false, true))
  for _ in 0..300 {
    if has_limits and rng.below(8) == 0 { change_a_limit(edit cloud, edit rng) }
    if is_resized and rng.below(20) == 0 { cloud.resize(1 + rng.below(40)) }
    take_random_step(edit cloud, edit rng)
    cloud.audit()
  }

  // Once the network is prompt, a broker that has had its turn is drained within that rotation.
  for _ in 0..4 * cloud.remotes.size + 2 {
    cloud.rotate()
    while cloud.wire.size + cloud.memory.size > 0 {
      if cloud.wire.size > 0 { cloud.receive(0) } else { cloud.finish(0) }
      cloud.refill()
    }
  }

  cloud.audit()
  expect cloud.excess == 0
  expect cloud.remotes.all(remote => remote.backlog == 0 or remote.limit == 0)
}
