// Brokers that keep their own books, a network and a client, for the other tests to drive.

import ../credit { Distributor, Grant, Recall }

pub data Remote {
  id: Int,
  sends_hints: Bool,
  backlog: Int = 0,
  credit: Int = 0,
  // How many more messages it can send for now, if it's slow.
  quota: Int? = none,
  limit: Int? = none,
  turns: Int = 0,
  delivered: Int = 0,
}

pub type Packet = grant(Int) | recall(Recall) | message | hint(Int) | confirmation(Recall, Int)

pub data Cloud {
  capacity: Int,
  // The room that the client has yet to give up, since the capacity was lowered.
  excess: Int = 0,
  distributor: Distributor,
  remotes: List<Remote> = [],
  // Packets on their way to or from a broker, each with that broker's id.
  wire: List<(Int, Packet)> = [],
  // The broker of each message that's in the consumer's memory.
  memory: List<Int> = [],
}

pub fn Cloud.new(capacity: Int) -> Cloud {
  Cloud { capacity, distributor: Distributor.new(capacity) }
}

pub fn Cloud.connect(edit self, sends_hints: Bool) {
  @remotes.push(Remote { id: @distributor.connect(), sends_hints })
}

pub fn Cloud.disconnect(edit self, at: Int) {
  id = @remotes.remove(at).id
  @wire.retain(((broker, _)) => broker != id)
  @distributor.disconnect(id)
}

pub fn Cloud.publish(edit self, at: Int, count: Int) {
  edit remote = @remotes[at]
  remote.backlog += count
  send_messages(edit remote, edit @wire)
}

// Lets a broker send only `count` more messages, until this is called again.
pub fn Cloud.throttle(edit self, at: Int, count: Int) {
  edit remote = @remotes[at]
  remote.quota = count
  send_messages(edit remote, edit @wire)
}

pub fn Cloud.limit(edit self, at: Int, limit: Int?) {
  id = @remotes[at].id
  if limit is some(most) { @distributor.set_limit(id, most) } else { @distributor.remove_limit(id) }
  @remotes[at].limit = limit
}

pub fn Cloud.resize(edit self, capacity: Int) {
  @distributor.set_capacity(capacity)
  @capacity = capacity
  @excess = max(@outstanding() + @memory.size - capacity, 0)
}

pub fn Cloud.finish(edit self, at: Int) { @distributor.finish(@memory.remove(at), 1) }

pub fn Cloud.refill(edit self) { @send_grants(@distributor.refill()) }

pub fn Cloud.rotate(edit self) {
  rotation = @distributor.rotate()
  @send_grants(rotation.grants)
  for recall in rotation.recalls {
    expect not rotation.grants.any(grant => grant.broker == recall.broker)
    @wire.push((recall.broker, :recall(recall)))
  }
}

// The brokers are honest, so if any report is refused, that fails the test.
pub fn Cloud.receive(edit self, at: Int) {
  (id, packet) = @wire.remove(at)
  edit remote = @remotes.first_where(each => each.id == id) else panic("a packet for nobody")
  match packet {
    :grant(amount) => {
      remote.credit += amount
      remote.turns += 1
      send_messages(edit remote, edit @wire)
    }
    :recall(recall) => {
      returned = min(recall.amount, remote.credit)
      remote.credit -= returned
      @wire.push((id, :confirmation(recall, returned)))
    }
    :message => {
      @distributor.deliver(id, 1)
      @memory.push(id)
      remote.delivered += 1
    }
    :hint(backlog) => @distributor.hint(id, backlog)
    :confirmation(recall, returned) => @distributor.confirm(id, recall.id, returned)
  }
}

// Compares what's really in use with the books, and gives up any excess room that isn't in use.
pub fn Cloud.audit(edit self) {
  outstanding = @outstanding()
  expect outstanding + @memory.size <= @capacity + @excess
  @excess = max(outstanding + @memory.size - @capacity, 0)
  expect @distributor.usage().free == @capacity + @excess - outstanding - @memory.size
  expect @distributor.usage().outstanding == outstanding
  expect @distributor.usage().unfinished == @memory.size

  holdings = @distributor.holdings()
  expect holdings.sum(holding => holding.credit) == outstanding
  expect holdings.sum(holding => holding.unfinished) == @memory.size
}

// Adds up all that could yet become a message in memory, without asking the library.
fn Cloud.outstanding(self) -> Int {
  @wire.sum(((_, packet)) => packet.credit()) + @remotes.sum(remote => remote.credit)
}

fn Cloud.send_grants(edit self, grants: [Grant]) {
  for grant in grants {
    @wire.push((grant.broker, :grant(grant.amount)))
    remote = @remotes.first_where(each => each.id == grant.broker) else panic("a grant for nobody")
    if remote.limit is some(limit) { expect @held_by(remote) <= limit }
  }

  expect grants.is_empty() or @outstanding() + @memory.size <= @capacity
}

// Adds up a broker's credit and unfinished messages, without asking the library.
fn Cloud.held_by(self, remote: Remote) -> Int {
  on_wire = @wire.sum(((id, packet)) => if id == remote.id { packet.credit() } else { 0 })
  remote.credit + on_wire + @memory.count(id => id == remote.id)
}

fn Packet.credit(self) -> Int {
  match self {
    :grant(amount) | :confirmation(_, amount) => amount
    :message => 1
    :recall(_) | :hint(_) => 0
  }
}

fn send_messages(edit remote: Remote, edit wire: List<(Int, Packet)>) {
  var count = min(remote.backlog, remote.credit)
  if remote.quota is some(quota) {
    count = min(count, quota)
    remote.quota = quota - count
  }

  remote.backlog -= count
  remote.credit -= count
  for _ in 0..count { wire.push((remote.id, :message)) }
  if remote.sends_hints { wire.push((remote.id, :hint(remote.backlog))) }
}
