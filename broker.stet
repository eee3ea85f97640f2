// What the distributor knows about one connection to a broker.

// Names one connection. A broker that reconnects gets a new id, so that late reports about its old
// connection can't touch the new one's credit.
pub type BrokerId = Int

// Tells a broker's recalls apart. It's the number of the rotation that made the recall.
pub type RecallId = Int

// A number of messages, or of credits. One credit lets a broker send one message.
pub type Count = Int where it >= 0

pub data Broker {
  // Its place in line. It takes a new ticket with each grant, and the lowest is served first.
  ticket: Size,
  // Credit that was granted, and has neither come back as a message nor been given up.
  credit: Count = 0,
  // The part of its credit that it has held since the last rotation. Only this can be recalled, so
  // that a turn can't end just after it began.
  unused: Count = 0,
  // The recall that it has yet to confirm.
  recall: RecallId? = none,
}

// Takes away credit that was used or given up, oldest first.
pub fn Broker.spend(edit self, count: Count) {
  require count <= @credit

  @credit -= count
  @unused -= min(count, @unused)
}
