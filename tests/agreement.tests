// The library hands the client the same grants and recalls as the plain model does.

import random
import ../credit { Distributor, Rotation }
import ./model { Model }

data Pair {
  distributor: Distributor,
  model: Model,
  rng: random.Rng,
  has_limits: Bool,
  // If the capacity changes, this is the most that it's usually set to.
  top_capacity: Int? = none,
}

// Draws a number of up to `bits` bits. Each size is as likely as any other.
fn Pair.draw(edit self, bits: Int) -> Int {
  @rng.below(Int.max_value()) >> (63 - @rng.below(bits + 1))
}

// Draws some of `whole`, which is often all of it or just one.
fn Pair.draw_part(edit self, whole: Int) -> Int {
  if whole == 0 { return 0 }
  match @rng.below(4) {
    0..=1 => whole
    2 => 1
    else => @rng.below(whole)
  }
}

// Draws no limit, a pause, one that's near a broker's share, or one of any size.
fn Pair.draw_limit(edit self) -> Int? {
  match @rng.below(8) {
    0..=1 => none
    2 => 0
    3..=6 => 1 + @rng.below(max(@model.capacity / (1 + @model.line.size / 2), 2))
    else => @draw(63)
  }
}

fn Pair.connect(edit self) {
  limit = if @has_limits { @draw_limit() } else { none }
  id = if limit is some(most) {
    @distributor.connect_with_limit(most)
  } else {
    @distributor.connect()
  }

  expect id == @model.connect(limit)
}

fn Pair.change_limit(edit self, at: Int) {
  (id, limit) = (@model.line[at].id, @draw_limit())
  if limit is some(most) { @distributor.set_limit(id, most) } else { @distributor.remove_limit(id) }
  @model.set_limit(id, limit)
}

// Sets the same capacity again, one that's near what's in use, a small one, or any up to
// `top_capacity`.
fn Pair.change_capacity(edit self, top_capacity: Int) {
  usage = @model.usage()
  in_use = min(usage.outstanding + usage.unfinished, Int.max_value() - 1)
  capacity = match @rng.below(6) {
    0 => @model.capacity
    1 => max(in_use + 1 - @rng.below(3), 1)
    2 => 1 + @rng.below(8)
    else => 1 + @rng.below(top_capacity)
  }

  @distributor.set_capacity(capacity)
  @model.set_capacity(capacity)
  expect @distributor.usage() == @model.usage()
}

fn Pair.report(edit self, at: Int, hint_bits: Int) {
  member = @model.line[at]
  match @rng.below(20) {
    0..=9 => {
      count = @draw_part(member.credit)
      @distributor.deliver(member.id, count)
      @model.deliver(member.id, count)
    }
    10..=14 if member.recall is some(recall) => {
      returned = @draw_part(member.credit)
      @distributor.confirm(member.id, recall, returned)
      @model.confirm(member.id, returned)
    }
    // Every third broker sends no hints.
    15..=18 if member.id % 3 != 0 => {
      backlog = @draw(hint_bits)
      @distributor.hint(member.id, backlog)
      @model.hint(member.id, backlog)
    }
    19 if @rng.below(3) == 0 => {
      @distributor.disconnect(member.id)
      @model.disconnect(member.id)
      for _ in 0..@rng.below(2) + if @model.line.size < 3 { 1 } else { 0 } { @connect() }
    }
    else => {}
  }
}

fn Pair.finish_some(edit self) {
  for at in 0..@model.unfinished.size {
    if @rng.below(3) == 0 { continue }
    count = @draw_part(@model.unfinished[at])
    @distributor.finish(at + 1, count)
    @model.finish(at + 1, count)
  }
}

// Each broker makes about `reports` reports in a rotation, in two batches.
fn Pair.run(edit self, rotations: Int, reports: Int, hint_bits: Int) {
  for _ in 0..rotations {
    for _ in 0..2 {
      batch = @rng.below(reports * @model.line.size + 1)
      for _ in 0..batch { @report(@rng.below(@model.line.size), hint_bits) }
      if @has_limits and @rng.below(3) == 0 { @change_limit(@rng.below(@model.line.size)) }
      if @top_capacity is some(top_capacity) and @rng.below(5) == 0 {
        @change_capacity(top_capacity)
      }

      if @rng.below(3) > 0 { @finish_some() }
      if @rng.below(3) > 0 { expect @distributor.refill() == @model.refill() }
    }

    rotation = @distributor.rotate()
    recalls = rotation.recalls.sorted_by(recall => recall.broker)
    expect Rotation { ..rotation, recalls } == @model.rotate()
    expect @distributor.usage() == @model.usage()
    expect @distributor.holdings() == @model.holdings()
    expect @model.line.all(member => @distributor.credit_of(member.id) == member.credit)
  }
}

fn pair_of(capacity: Int, brokers: Int, seed: u64, has_limits: Bool) -> Pair {
  var pair = Pair {
    distributor: Distributor.new(capacity),
    model: Model { capacity },
    rng: random.new(seed),
    has_limits,
  }

  for _ in 0..brokers { pair.connect() }
  pair
}

type Few = Int where 1 <= it <= 8
type Scarce = Int where 1 <= it <= 40

test "the model agrees when credit is scarce" (capacity: Scarce, brokers: Few, seed: u64) {
  var pair = pair_of(capacity, brokers, seed, has_limits: each(false, true))
  pair.run(rotations: 40, reports: 1 + pair.rng.below(6), hint_bits: 6)
}

test "the model agrees for capacities and hints of every size" (brokers: Few, seed: u64) {
  var rng = random.new(seed)
  has_limits = each(false, true)
  for bits in 3..=63 by 6 {
    capacity = max(rng.below(Int.max_value()) >> (63 - bits), 1)
    var pair = pair_of(capacity, brokers, seed, has_limits)
    pair.run(rotations: 12, reports: 4, hint_bits: min(bits + rng.below(20), 63))
  }
}

test "the model agrees for a hundred and fifty brokers" {
  var pair = pair_of(each(40, 300, 5000, 1 << 40), 150, seed: 1, has_limits: each(false, true))
  pair.run(rotations: 20, reports: 3, hint_bits: each(5, 45))
}

test "the model agrees over a long life, in which brokers come and go" {
  var pair = pair_of(each(3, 20, 1000), 4, seed: 2, has_limits: each(false, true))
  pair.run(rotations: 1200, reports: 2, hint_bits: 10)
  expect pair.model.unfinished.size > 60
}

test "the model agrees while a scarce capacity changes" (
  top_capacity: Scarce,
  brokers: Few,
  seed: u64,
) {
  var pair = pair_of(top_capacity, brokers, seed, has_limits: each(false, true))
  pair.top_capacity = top_capacity
  pair.run(rotations: 40, reports: 1 + pair.rng.below(6), hint_bits: 6)
}

test "the model agrees while a capacity of any size changes" (brokers: Few, seed: u64) {
  has_limits = each(false, true)
  for bits in [7, 12, 40, 63] {
    top_capacity = Int.max_value() >> (63 - bits)
    var pair = pair_of(top_capacity, brokers, seed, has_limits)
    pair.top_capacity = top_capacity
    pair.run(rotations: 20, reports: 4, hint_bits: min(bits + pair.rng.below(20), 63))
  }
}
