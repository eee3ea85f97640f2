// What the distributor knows about one connection to a broker.

// Names one connection. A broker that reconnects gets a new id, so that late reports about its old
// connection can't touch the new one's credit.
pub type BrokerId = Int

// Tells a broker's recalls apart. It's the number of the rotation that made the recall.
pub type RecallId = Int

// A number of messages, or of credits. One credit lets a broker send one message.
pub type Count = Int where it >= 0

// The size of a grant or a recall, neither of which is ever empty.
pub type Amount = Int where it >= 1

pub data Broker {
  // Its place in line. It takes a new ticket with each grant, and the lowest is served first.
  ticket: Size,
  // Credit that was granted, and has neither come back as a message nor been given up.
  credit: Count = 0,
  // The part of its credit that it has held since the last rotation. Unless its limit is lowered,
  // only this can be recalled, so that a turn can't end just after it began.
  unused: Count = 0,
  // The most that its credit and unfinished messages may add up to.
  limit: Count? = none,
  // The recall that it has yet to confirm.
  recall: RecallId? = none,
  // Its latest hint, less what it has delivered since. It's none once it has delivered more.
  backlog: Count? = none,
  // Its recent deliveries. They stand in for hints, and double its credit with each round trip.
  pace: Count = 0,
  // Whether it has delivered anything in this rotation.
  has_delivered: Bool = false,
  // Whether it has been resting since this rotation began, and has sent nothing.
  has_rested: Bool = false,
  // Whether it left credit unused for a whole rotation, and has yet to show that it can use more.
  is_doubted: Bool = false,
  // How many past rotations it has delivered in. Like `pace`, it starts again after a rotation in
  // which it sent nothing, and either left credit unused or rested throughout.
  active_rotations: Size = 0,
}

// Takes away credit that was used or given up, oldest first.
pub fn Broker.spend(edit self, count: Count) {
  require count <= @credit

  @credit -= count
  @unused -= min(count, @unused)
}

// Returns as much of `credit` as its limit allows beside its unfinished messages.
pub fn Broker.within_limit(self, credit: Count, unfinished: Count) -> Count {
  limit = @limit else return credit
  min(credit, max(limit - unfinished, 0))
}

// Whether it has yet to answer a recall that was made before this rotation.
pub fn Broker.is_unresponsive(self, rotation: Size) -> Bool {
  @recall is some(id) and id < rotation
}

// Estimates how many messages it would send, given the credit.
pub fn Broker.expected(self) -> Count {
  // A hint of any size is believed, and is all that counts until it has delivered in two rotations.
  claim if not @is_doubted and @backlog is some(hint) {
    result == if @active_rotations < 2 { hint } else { max(hint, @pace) }
  }

  // A doubted broker's hint counts for no more than its deliveries bear out.
  claim if @is_doubted and @backlog is some(hint) {
    if @pace == 1 and hint > 1 {
      result == 2
    } else {
      result == if @active_rotations < 2 { min(hint, @pace) } else { @pace }
    }
  }

  claim if @backlog is none { result == @pace }

  backlog = @backlog else return @pace

  // A backlog says what a broker has, and not how fast it can send it. But with only one credit at
  // a time, a broker whose messages come late could never show that it can use more.
  borne_out = if @pace == 1 { 2 } else { @pace }
  believed = if @is_doubted { min(backlog, borne_out) } else { backlog }

  // A steady flow needs credit even though it never builds up a backlog.
  if @is_steady() { max(believed, @pace) } else { believed }
}

pub fn Broker.is_quiet(self) -> Bool { @expected() == 0 }

// Whether it's quiet by choice. One that's full with no credit has no way to send.
pub fn Broker.is_resting(self, is_full: Bool) -> Bool {
  @is_quiet() and not (is_full and @credit == 0)
}

// Call this after any change that could make it busy, or leave it full with no credit.
pub fn Broker.note_if_rest_ended(edit self, is_full: Bool) {
  if not @is_resting(is_full) { @has_rested = false }
}

// Whether it has delivered for longer than a burst takes, such as the few messages that it had
// saved up for its turn.
pub fn Broker.is_steady(self) -> Bool { @active_rotations >= 2 }

// Call this once the credit for the messages has been spent.
pub fn Broker.note_delivery(edit self, count: Count, capacity: Count) {
  if @backlog is some(backlog) { @backlog = Count.of(backlog - count) }

  // A pace above the capacity couldn't be met, and would only take longer to wear off. Even `count`
  // can be above it, if the credit was granted before the capacity was lowered.
  @pace = min(@pace, capacity - count) + count
  @has_delivered = true
  @has_rested = false

  // If it uses up credit that's being recalled, those messages were only late. That makes up for
  // the pace that it lost, so that a distant broker's credit can still grow.
  was_late = @is_doubted and @credit == 0 and @recall is not none
  if was_late { @pace += min(@pace, capacity - @pace) }
  if @pace == capacity { @is_doubted = false }
}

// Call this when the capacity is lowered.
pub fn Broker.cap_pace(edit self, capacity: Count) {
  if @pace < capacity { return }
  @pace = capacity
  @is_doubted = false
}

pub fn Broker.note_hint(edit self, backlog: Count) {
  // Only a new backlog is believed from a doubted broker. Otherwise one that keeps reporting
  // messages that it can't send would keep a large share idle.
  if (@backlog is none or @backlog == 0) and backlog > 0 { @is_doubted = false }
  @backlog = backlog
}

// Lowers the estimate if it left credit unused for the whole of the rotation that's ending. A
// broker that ran out of credit has shown nothing about how many messages it has.
pub fn Broker.end_rotation(edit self) {
  proved require @unused <= @credit
  claim @follows_rotation(old self)

  if @unused > 0 {
    @pace = if @has_delivered { @pace / 2 } else { 0 }
    @is_doubted = true
  }

  if @has_delivered {
    @active_rotations += 1
  } else if @unused > 0 or @has_rested {
    @active_rotations = 0
    @pace = 0
  }
}

pub fn Broker.begin_rotation(edit self, is_full: Bool) {
  @unused = @credit
  @has_delivered = false
  @has_rested = @is_resting(is_full)
}

// These say what a limit means, for the claims.

pub spec fn Broker.capped(self, total: Int) -> Int {
  if @limit is some(limit) { min(total, limit) } else { total }
}

pub spec fn Broker.is_filled_by(self, unfinished: Int) -> Bool {
  @limit is some(limit) and unfinished >= limit
}

// How much of its credit doesn't fit under its limit.
pub spec fn Broker.over_limit(self, unfinished: Int) -> Int {
  min(@credit + unfinished - @capped(@credit + unfinished), @credit)
}

// The rest of this file says how each event changes the estimate. The distributor claims these of
// its own calls, so that they also cover the way from a report to its broker.

pub spec fn Broker.keeps_estimate(self, before: Broker) -> Bool {
  @backlog == before.backlog
    and @pace == before.pace
    and @is_doubted == before.is_doubted
    and @active_rotations == before.active_rotations
}

pub spec fn Broker.follows_delivery(self, before: Broker, count: Int, capacity: Int) -> Bool {
  counts_down = if before.backlog is some(hint) and count <= hint {
    @backlog is some(left) and left == hint - count
  } else {
    @backlog is none
  }

  was_late = before.is_doubted and before.recall is not none and count == before.credit
  pace = (before.pace + count) * if was_late { 2 } else { 1 }

  counts_down
    and @pace == min(pace, capacity)
    and @is_doubted == (before.is_doubted and pace < capacity)
    and @active_rotations == before.active_rotations
}

pub spec fn Broker.follows_capacity(self, before: Broker, capacity: Int) -> Bool {
  self == Broker { ..before, pace: @pace, is_doubted: @is_doubted }
    and @pace == min(before.pace, capacity)
    and @is_doubted == (before.is_doubted and before.pace < capacity)
}

pub spec fn Broker.follows_hint(self, before: Broker, backlog: Int) -> Bool {
  is_new_backlog = (before.backlog else 0) == 0 and backlog > 0
  @backlog == backlog
    and @pace == before.pace
    and @is_doubted == (before.is_doubted and not is_new_backlog)
    and @active_rotations == before.active_rotations
}

pub spec fn Broker.follows_rotation(self, before: Broker) -> Bool {
  had_too_much = before.unused > 0
  (pace, active_rotations) = if before.has_delivered {
    (if had_too_much { before.pace / 2 } else { before.pace }, before.active_rotations + 1)
  } else if had_too_much or before.has_rested {
    (0, 0)
  } else {
    (before.pace, before.active_rotations)
  }

  @backlog == before.backlog
    and @pace == pace
    and @is_doubted == (before.is_doubted or had_too_much)
    and @active_rotations == active_rotations
}
