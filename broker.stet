// What the distributor knows about one connection to a broker.

// Names one connection. A broker that reconnects gets a new id, so that late reports about its old
// connection can't touch the new one's credit.
pub type BrokerId = Int

// A number of messages, or of credits. One credit lets a broker send one message.
pub type Count = Int where it >= 0

pub data Broker {
  // Its place in line. It takes a new ticket with each grant, and the lowest is served first.
  ticket: Size,
  // Credit that was granted, and has neither come back as a message nor been given up.
  credit: Count = 0,
}
