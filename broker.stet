// What the distributor knows about one connection to a broker.

// Names one connection. A broker that reconnects gets a new id, so that late reports about its old
// connection can't touch the new one's credit.
pub type BrokerId = Int

// Tells a broker's recalls apart. It's the number of the rotation that made the recall.
pub type RecallId = Int

// A number of messages, or of credits. One credit lets a broker send one message.
pub type Count = Int where it >= 0

// The size of a grant or a recall, neither of which is ever empty.
pub type Amount = Int where it >= 1

pub data Broker {
  // Its place in line. It takes a new ticket with each grant, and the lowest is served first.
  ticket: Size,
  // Credit that was granted, and has neither come back as a message nor been given up.
  credit: Count = 0,
  // The part of its credit that it has held since the last rotation. Only this can be recalled, so
  // that a turn can't end just after it began.
  unused: Count = 0,
  // The recall that it has yet to confirm.
  recall: RecallId? = none,
  // Its latest hint, less what it has delivered since.
  backlog: Count = 0,
  // Its recent deliveries. They stand in for hints, and double its credit with each round trip.
  pace: Count = 0,
  // Whether it has delivered anything in this rotation.
  has_delivered: Bool = false,
  // Whether it held credit for a whole rotation and sent nothing, and has shown no life since.
  is_silent: Bool = false,
}

// Takes away credit that was used or given up, oldest first.
pub fn Broker.spend(edit self, count: Count) {
  require count <= @credit

  @credit -= count
  @unused -= min(count, @unused)
}

// Estimates how many messages it would send, given the credit.
pub fn Broker.expected(self) -> Count {
  if @is_silent { 0 } else { max(@backlog, @pace) }
}

pub fn Broker.is_quiet(self) -> Bool { @expected() == 0 }

pub fn Broker.note_delivery(edit self, count: Count, capacity: Count) {
  require count <= capacity

  // More messages may have come than the hint knew of.
  @backlog -= min(count, @backlog)

  // A pace above the capacity couldn't be met, and would only take longer to wear off.
  @pace = min(@pace, capacity - count) + count
  @has_delivered = true
  @is_silent = false
}

pub fn Broker.note_hint(edit self, backlog: Count) {
  // Only a new backlog is believed from a silent broker. Otherwise one that keeps reporting
  // messages that it can't send would keep a large share idle.
  if @backlog == 0 and backlog > 0 { @is_silent = false }
  @backlog = backlog
}

// Lowers the estimate if it left credit unused for the whole of the rotation that's ending. A
// broker that ran out of credit has shown nothing about how many messages it has.
pub fn Broker.end_rotation(edit self) {
  if @unused == 0 { return }

  @pace /= 2
  if not @has_delivered { @is_silent = true }
}

pub fn Broker.begin_rotation(edit self) {
  @unused = @credit
  @has_delivered = false
}
