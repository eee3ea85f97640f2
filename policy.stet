// Decides who should have more credit, and who has too much. It only advises: the distributor keeps
// the books, so no mistake here can flood the consumer.

must only panic explicitly

import ./broker { Amount, Broker, BrokerId, Count }
import ./division { Demand, Division, Total }

// Busy brokers can't take the last quarter of the usable capacity from quiet ones that want a turn.
const quiet_part = 4

// Which way a busy broker's share is rounded. Neither way takes it below 1.
pub type Rounding = down | up

// Free credit goes down the line twice, since shares that are rounded up can add up to more than
// there is. Quiet brokers get their places the first time.
pub table Pass | rounding: Rounding | serves_quiet: Bool {
  first        | :down              | true
  second       | :up                | false
}

// The shares as they stand at one moment. Recalls don't change them, and nor do grants, apart from
// a forced turn for an unresponsive broker.
pub type Policy {
  // A busy broker's share covers its unfinished messages too. When the consumer is slow and room
  // frees up one message at a time, that's what keeps the brokers in proportion.
  busy_shares: Division,
  // How many quiet brokers may have a credit at once.
  quiet_places: Count,
  has_place_for_all: Bool,
  // Whether some of those places were cut from busy brokers' shares.
  has_extra_places: Bool,
}

// The part that a broker has in the division. A busy one's demand includes its unfinished messages.
type Role = left_out | quiet | busy(demand: Demand, unfinished: Count)

// What all of the brokers ask for. Apart from `quiet`, it's about the busy ones.
data Census {
  quiet: Count = 0,
  demands: List<Demand> = [],
  unfinished: Count = 0,
  // The demands' total, and their total if each stops at its ceiling.
  wanted: Total = 0,
  allowed: Total = 0,
}

// The credit that a broker lacks, and its place in line.
data Shortfall { id: BrokerId, amount: Amount, ticket: Size, is_quiet: Bool }

// `room` is the capacity that unfinished messages leave. The shares divide that and the busy
// brokers' own messages, since those of a broker that's quiet, full or gone are in nobody's share.
// It's negative if the capacity was lowered to less than the unfinished messages.
pub fn Policy.new(
  room: Int,
  brokers: Map<BrokerId, Broker>,
  unfinished: Map<BrokerId, Count>,
  rotation: Size,
) -> Policy {
  proved require room + unfinished.values().sum() <= Int.max_value()
  proved require fits_in_int(brokers, unfinished)

  spec entries = brokers.entry_list()
  spec counts = unfinished.entry_list()
  spec expected = total_expected(entries, counts)
  spec allowed = total_allowed(entries, counts, rotation)
  spec shared = max(room + busy_unfinished(entries, counts), 0)
  spec quarter = shared / 4
  spec wanting = total_quiet(entries, counts, rotation)

  // If there's room for all that the busy brokers would send and a credit for each quiet one,
  // only a limit or an unanswered recall cuts a share.
  claim if total_need(brokers, unfinished, rotation) <= room { result.has_enough() }

  // What's cut from the busy brokers' demands is just what doesn't fit beside the quiet ones'
  // places, so the pool has no room that isn't there. The two totals are the same but for cuts.
  spec shared_room = shared - busy_unfinished(entries, counts)
  claim allowed <= result.busy_shares.shortfall() + shared_room - result.quiet_places <= expected

  // However busy the others are, a quarter is kept for quiet brokers. They have more just if the
  // busy ones don't need it, or may not have it.
  claim result.quiet_places == min(wanting, max(max(min(quarter, room), room - allowed), 0))
  claim result.has_place_for_all == (result.quiet_places == wanting)

  census = Census.new(brokers, unfinished, rotation)
  usable = room + census.unfinished

  // Quiet brokers may always have their quarter, as far as unfinished messages leave room for it.
  reserved = min(usable / quiet_part, room)

  // They may have more if the busy ones leave it spare, as they don't want it or may not have it.
  // Places are extra if they're spare only because a ceiling cut a share.
  spare = left_over(usable, census.allowed)
  spare_without_cuts = left_over(usable, census.wanted)

  quiet_places = min(census.quiet, max(spare, reserved))
  Policy {
    busy_shares: Division.within_ceilings(max(usable - quiet_places, 0), census.demands),
    quiet_places,
    has_place_for_all: quiet_places == census.quiet,
    has_extra_places: quiet_places > max(spare_without_cuts, reserved),
  }
}

fn left_over(usable: Int, taken: Total) -> Count {
  if taken < usable { usable - Int(taken) } else { 0 }
}

fn Census.new(
  brokers: Map<BrokerId, Broker>,
  unfinished: Map<BrokerId, Count>,
  rotation: Size,
) -> Census {
  proved require fits_in_int(brokers, unfinished)

  spec entries = brokers.entry_list()
  spec counts = unfinished.entry_list()
  claim result.has_counted(entries, [], counts, rotation)
  claim result.unfinished <= unfinished.values().sum()

  proof counts_each_message_once(entries, counts)

  var census = Census {}
  for id, broker in brokers {
    spec left = _rest.entry_list()

    invariant census.has_counted(entries, left, counts, rotation)

    match role_of(id, broker, unfinished, rotation) {
      :left_out => {}
      :quiet => census.quiet += 1
      :busy(demand, messages) => {
        census.demands.push(demand)
        prove busy_unfinished(left, counts) >= messages
        census.unfinished += messages
        census.wanted += demand.size
        census.allowed += demand.within_ceiling()
      }
    }
  }

  census
}

// This is inline because each refill calls it for every broker.
inline fn role_of(
  id: BrokerId,
  broker: Broker,
  unfinished: Map<BrokerId, Count>,
  rotation: Size,
) -> Role {
  proved require broker.credit + (unfinished.get(id) else 0) <= Int.max_value()

  if is_full(id, broker, unfinished) { return :left_out }

  // An unresponsive broker can't be granted any more, so nothing is kept for it beyond its credit.
  most_credit: Count? = if broker.is_unresponsive(rotation) { broker.credit } else { none }
  if broker.is_quiet() {
    return if most_credit == 0 { :left_out } else { :quiet }
  }

  messages = unfinished.get(id) else 0
  ceiling: Count? = if most_credit is some(credit) {
    broker.within_limit(credit, messages) + messages
  } else {
    broker.limit
  }

  :busy(Demand { size: demand_size(broker, messages), ceiling }, messages)
}

// Returns the credit that each broker should get in one pass, in the order that they're served.
pub fn Policy.requests(
  self,
  brokers: Map<BrokerId, Broker>,
  unfinished: Map<BrokerId, Count>,
  pass: Pass,
) -> List<(BrokerId, Amount)> {
  claim every request in result {
    @fills_shortfall(request, brokers, unfinished, pass.rounding)
  }

  claim is_in_line_order(result, brokers)

  // No busy broker is left out.
  claim every id, broker in brokers {
    if @is_short(broker, unfinished.get(id) else 0, pass.rounding) {
      result.any(request => request.0 == id)
    }
  }

  var open_places = if pass.serves_quiet { @open_places(brokers, unfinished) } else { 0 }
  line = @shortfalls(brokers, unfinished, pass.rounding, includes_quiet: open_places > 0)

  var requests = List<(BrokerId, Amount)>()
  for at, shortfall in line {
    invariant every request in requests {
      every k in at..line.size {
        request.0 != line[k].id and brokers[request.0].ticket <= line[k].ticket
      }
    }

    invariant every seen in line[..at] {
      seen.is_quiet or requests.any(request => request.0 == seen.id)
    }

    if shortfall.is_quiet {
      if open_places == 0 { continue }
      open_places -= 1
    }

    requests.push((shortfall.id, shortfall.amount))
  }

  requests
}

// Lists the brokers that have less than is due to them, from the front of the line to the back.
fn Policy.shortfalls(
  self,
  brokers: Map<BrokerId, Broker>,
  unfinished: Map<BrokerId, Count>,
  rounding: Rounding,
  includes_quiet: Bool,
) -> List<Shortfall> {
  claim every each in result { @is_true_shortfall(each, brokers, unfinished, rounding) }
  claim every i in 0..result.size {
    every j in 0..i {
      result[j].id != result[i].id and result[j].ticket <= result[i].ticket
    }
  }

  claim every id, broker in brokers {
    if @is_short(broker, unfinished.get(id) else 0, rounding) { result.any(each => each.id == id) }
  }

  // Few brokers are short at any one moment, so only those are put in order.
  var line = List<Shortfall>()
  for id, broker in brokers {
    invariant every each in line {
      @is_true_shortfall(each, brokers, unfinished, rounding) and not _rest.has(each.id)
    }

    // A broker that isn't answering mustn't soak up more credit.
    if broker.recall is not none { continue }
    if is_full(id, broker, unfinished) { continue }

    is_quiet = broker.is_quiet()
    if is_quiet and not includes_quiet { continue }

    due = if is_quiet { 1 } else { @allowance(broker, unfinished.get(id) else 0, rounding) }
    if due > broker.credit {
      line.push(Shortfall { id, amount: due - broker.credit, ticket: broker.ticket, is_quiet })
    }
  }

  line.sort_by_int(shortfall => shortfall.ticket)
  prove has_distinct_ids(line)
  line
}

// Returns how much credit to recall from a broker. `is_any_shut_out` says that some broker that
// isn't paused has neither credit nor messages in the consumer.
pub fn Policy.surplus(self, broker: Broker, unfinished: Count, is_any_shut_out: Bool) -> Count {
  proved require broker.unused <= broker.credit
  claim result <= max(broker.unused, broker.over_limit(unfinished)) and result <= broker.credit
  claim @is_right_recall(broker, unfinished, is_any_shut_out, result)

  kept = if not broker.is_quiet() {
    @allowance(broker, unfinished, :up)
  } else if @has_place_for_all and not is_any_shut_out {
    1
  } else {
    0
  }

  // Credit that's over the limit is recalled however new it is.
  over_limit = broker.credit - broker.within_limit(broker.credit, unfinished)
  max(min(broker.credit - kept, broker.unused), over_limit)
}

// Returns how many more quiet brokers may start a turn.
fn Policy.open_places(
  self,
  brokers: Map<BrokerId, Broker>,
  unfinished: Map<BrokerId, Count>,
) -> Count {
  if @has_place_for_all { return @quiet_places }

  // A burst's credit counts against the places. Otherwise each turn that found a message would open
  // its place at once, until brokers with nothing more to send were holding all of the credit. But
  // if there are extra places, no busy broker may have more, so that would only leave credit idle.
  var open = @quiet_places
  for id, broker in brokers {
    if is_full(id, broker, unfinished) { continue }
    if not broker.is_quiet() and (broker.is_steady() or @has_extra_places) { continue }
    taken = if broker.is_quiet() { min(broker.credit, 1) } else { broker.credit }
    open -= min(taken, open)
  }

  open
}

// Returns the credit that a busy broker should have.
fn Policy.allowance(self, broker: Broker, unfinished: Count, rounding: Rounding) -> Count {
  claim result <= broker.expected()
  claim result
    == max(broker.capped(@share_of(broker.expected(), unfinished, rounding)) - unfinished, 0)

  share = match rounding {
    :down => @busy_shares.share_rounded_down(demand_size(broker, unfinished))
    :up => @busy_shares.share_rounded_up(demand_size(broker, unfinished))
  }

  if share <= u64(unfinished) { return 0 }
  broker.within_limit(Int(share - u64(unfinished)), unfinished)
}

// Whether a broker's unfinished messages leave no room under its limit. They're only looked up if
// it has one.
pub fn is_full(id: BrokerId, broker: Broker, unfinished: Map<BrokerId, Count>) -> Bool {
  broker.limit is some(limit) and (unfinished.get(id) else 0) >= limit
}

fn demand_size(broker: Broker, unfinished: Count) -> u64 {
  u64(broker.expected()) + u64(unfinished)
}

// The rest of this file defines the terms that the claims use.

// The unfinished messages fit in an Int, and so does what each broker holds.
spec fn fits_in_int(brokers: Map<BrokerId, Broker>, unfinished: Map<BrokerId, Count>) -> Bool {
  unfinished.values().sum() <= Int.max_value() and every id, broker in brokers {
    broker.credit + (unfinished.get(id) else 0) <= Int.max_value()
  }
}

spec fn unfinished_of(
  entry: MapEntry<BrokerId, Broker>,
  unfinished: [MapEntry<BrokerId, Count>],
) -> Int {
  map_get(unfinished, entry.key) else 0
}

// A full broker counts toward none of these totals.
spec fn has_room(
  entry: MapEntry<BrokerId, Broker>,
  unfinished: [MapEntry<BrokerId, Count>],
) -> Bool {
  not entry.value.is_filled_by(unfinished_of(entry, unfinished))
}

spec fn total_expected(
  entries: [MapEntry<BrokerId, Broker>],
  unfinished: [MapEntry<BrokerId, Count>],
) -> Int {
  entries.sum(entry => if has_room(entry, unfinished) { entry.value.expected() } else { 0 })
}

// How much of that the limits allow, if an unresponsive broker may only have what it holds.
spec fn total_allowed(
  entries: [MapEntry<BrokerId, Broker>],
  unfinished: [MapEntry<BrokerId, Count>],
  rotation: Size,
) -> Int {
  entries.sum(entry => {
    (broker, messages) = (entry.value, unfinished_of(entry, unfinished))
    allowed = max(broker.capped(broker.expected() + messages) - messages, 0)
    if broker.is_unresponsive(rotation) { min(allowed, broker.credit) } else { allowed }
  })
}

spec fn total_quiet(
  entries: [MapEntry<BrokerId, Broker>],
  unfinished: [MapEntry<BrokerId, Count>],
  rotation: Size,
) -> Int {
  entries.count(entry => {
    may_have_credit = entry.value.credit > 0 or not entry.value.is_unresponsive(rotation)
    has_room(entry, unfinished) and entry.value.is_quiet() and may_have_credit
  })
}

spec fn busy_unfinished(
  entries: [MapEntry<BrokerId, Broker>],
  unfinished: [MapEntry<BrokerId, Count>],
) -> Int {
  entries.sum(entry => {
    if has_room(entry, unfinished) and not entry.value.is_quiet() {
      unfinished_of(entry, unfinished)
    } else {
      0
    }
  })
}

// It has the totals for all of `entries`, apart from those that are `left`.
spec fn Census.has_counted(
  self,
  entries: [MapEntry<BrokerId, Broker>],
  left: [MapEntry<BrokerId, Broker>],
  counts: [MapEntry<BrokerId, Count>],
  rotation: Size,
) -> Bool {
  expected = total_expected(entries, counts) - total_expected(left, counts)
  allowed = total_allowed(entries, counts, rotation) - total_allowed(left, counts, rotation)
  @quiet == total_quiet(entries, counts, rotation) - total_quiet(left, counts, rotation)
    and @unfinished == busy_unfinished(entries, counts) - busy_unfinished(left, counts)
    and @wanted == expected + @unfinished
    and @allowed == allowed + @unfinished
    and @wanted == @demands.sum(each => each.size)
    and @allowed == @demands.sum(each => each.allowed())
}

proof fn counts_each_message_once(
  entries: [MapEntry<BrokerId, Broker>],
  unfinished: [MapEntry<BrokerId, Count>],
) {
  require has_distinct_keys(entries), has_distinct_keys(unfinished)
  claim busy_unfinished(entries, unfinished) <= unfinished.sum(entry => entry.value)

  if entries.last() is some(last) {
    (earlier, others) = (entries[..entries.size - 1], map_without_key(unfinished, last.key))
    counts_each_message_once(earlier, others)
    map_sum_without(unfinished, last.key, entry => entry.value)
    prove busy_unfinished(earlier, others) == busy_unfinished(earlier, unfinished)
  }
}

spec fn has_distinct_keys<V>(entries: [MapEntry<BrokerId, V>]) -> Bool {
  every i in 0..entries.size {
    every j in 0..i { entries[i].key != entries[j].key }
  }
}

pub spec fn total_need(
  brokers: Map<BrokerId, Broker>,
  unfinished: Map<BrokerId, Count>,
  rotation: Size,
) -> Int {
  (entries, counts) = (brokers.entry_list(), unfinished.entry_list())
  total_expected(entries, counts) + total_quiet(entries, counts, rotation)
}

pub spec fn Policy.has_enough(self) -> Bool { @busy_shares.has_enough() }

// What a busy broker's credit and unfinished messages should add up to, if it has no limit.
pub spec fn Policy.share_of(self, expected: Count, unfinished: Count, rounding: Rounding) -> Int {
  opaque

  claim result <= expected + unfinished
  claim if @has_enough() { result == expected + unfinished }
  claim result <= @busy_shares.share_rounded_up(u64(expected) + u64(unfinished))
  claim if rounding is :up {
    result == @busy_shares.share_rounded_up(u64(expected) + u64(unfinished))
  }

  match rounding {
    :down => @busy_shares.share_rounded_down(u64(expected) + u64(unfinished))
    :up => @busy_shares.share_rounded_up(u64(expected) + u64(unfinished))
  }
}

// The credit that a broker should have, supposing that it isn't unresponsive, and that a quiet one
// is given a place.
pub spec fn Policy.due_to(self, broker: Broker, unfinished: Count, rounding: Rounding) -> Int {
  share = if broker.expected() == 0 {
    unfinished + 1
  } else {
    @share_of(broker.expected(), unfinished, rounding)
  }

  broker.capped(share) - unfinished
}

// Whether a broker is busy, has no recall to answer, and has less than its share.
pub spec fn Policy.is_short(self, broker: Broker, unfinished: Count, rounding: Rounding) -> Bool {
  broker.expected() > 0
    and broker.recall is none
    and broker.credit < @due_to(broker, unfinished, rounding)
}

// A busy broker is asked for the unused credit that's beyond its share. A quiet one is asked for
// all of its unused credit, apart from one if there's a place for all and no broker is shut out.
// Either is asked for the credit that's over its limit, if that's more.
pub spec fn Policy.is_right_recall(
  self,
  broker: Broker,
  unfinished: Count,
  is_any_shut_out: Bool,
  amount: Int,
) -> Bool {
  beyond_due = max(min(broker.credit - @due_to(broker, unfinished, :up), broker.unused), 0)
  may_keep_due = broker.expected() > 0 or (@has_place_for_all and not is_any_shut_out)
  amount
    == max(if may_keep_due { beyond_due } else { broker.unused }, broker.over_limit(unfinished))
}

// The request is for just what its broker lacks, and that broker has no recall to answer.
spec fn Policy.fills_shortfall(
  self,
  request: (BrokerId, Amount),
  brokers: Map<BrokerId, Broker>,
  unfinished: Map<BrokerId, Count>,
  rounding: Rounding,
) -> Bool {
  (id, amount) = request
  brokers.get(id) is some(broker)
    and broker.recall is none
    and broker.credit + amount == @due_to(broker, unfinished.get(id) else 0, rounding)
}

spec fn Policy.is_true_shortfall(
  self,
  shortfall: Shortfall,
  brokers: Map<BrokerId, Broker>,
  unfinished: Map<BrokerId, Count>,
  rounding: Rounding,
) -> Bool {
  @fills_shortfall((shortfall.id, shortfall.amount), brokers, unfinished, rounding)
    and brokers.get(shortfall.id) is some(broker)
    and shortfall.ticket == broker.ticket
    and shortfall.is_quiet == broker.is_quiet()
}

spec fn has_distinct_ids(line: [Shortfall]) -> Bool {
  every i in 0..line.size {
    every j in 0..i { line[i].id != line[j].id }
  }
}

// No broker is named twice, and the lowest ticket comes first.
pub spec fn is_in_line_order(
  requests: [(BrokerId, Amount)],
  brokers: Map<BrokerId, Broker>,
) -> Bool {
  every i in 0..requests.size {
    every j in i + 1..requests.size {
      (first, second) = (requests[i].0, requests[j].0)
      first != second
        and (brokers.get(first)?.ticket else 0) <= (brokers.get(second)?.ticket else 0)
    }
  }
}
