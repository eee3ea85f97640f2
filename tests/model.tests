// A slow, plain version of the rules in NOTES.md and README.md. It shares no code with the library,
// and keeps no totals or tickets. It's only told of reports that are true.

import ../credit { Grant, Holding, OpenRecall, Recall, Rotation, Usage }

pub data Member {
  id: Int,
  credit: Int = 0,
  limit: Int? = none,
  recall: Int? = none,
  hint: Int? = none,
  recent: Int = 0,
  is_believed: Bool = true,
  rotations_active: Int = 0,
  // Its credit at the last rotation, and what it has done with credit since.
  opening_credit: Int = 0,
  sent: i128 = 0,
  returned: i128 = 0,
  // Whether it was so at any moment since the last rotation.
  was_busy: Bool = false,
  was_full_with_no_credit: Bool = false,
}

fn Member.unused(self) -> Int { Int(max(@opening_credit - @sent - @returned, 0)) }

fn Member.expected(self) -> Int {
  var hint = @hint else return @recent
  if not @is_believed {
    hint = if @recent == 0 { 0 } else { min(hint, max(@recent, 2)) }
  }

  if @rotations_active < 2 { hint } else { max(hint, @recent) }
}

pub data Model {
  // The one that was last set.
  capacity: Int,
  // The connected brokers, from the front of the line to the back.
  line: List<Member> = [],
  // For each id, starting with 1.
  unfinished: List<Int> = [],
  rotations: Int = 0,
  front_has_waited: Int = 0,
}

pub fn Model.usage(self) -> Usage {
  (outstanding, unfinished) = (@line.sum(member => member.credit), @unfinished.sum())
  Usage { free: max(@capacity - outstanding - unfinished, 0), outstanding, unfinished }
}

pub fn Model.holdings(self) -> List<Holding> {
  var holdings = List<Holding>()
  for at, unfinished in @unfinished {
    var holding = Holding { broker: at + 1, is_connected: false, unfinished }
    if @line.first_where(each => each.id == at + 1) is some(member) {
      holding.is_connected = true
      holding.credit = member.credit
      if member.limit is some(limit) { holding.limit = limit }
      if member.recall is some(id) { holding.recall = OpenRecall { id, age: @rotations - id } }
    }

    if holding.is_connected or unfinished > 0 { holdings.push(holding) }
  }

  holdings
}

pub fn Model.set_capacity(edit self, capacity: Int) {
  @capacity = capacity
  for edit member in @line {
    member.recent = min(member.recent, capacity)
    if member.recent == capacity { member.is_believed = true }
  }

  @watch()
}

pub fn Model.connect(edit self, limit: Int?) -> Int {
  @unfinished.push(0)
  @line.push(Member { id: @unfinished.size, limit })
  @watch()
  @unfinished.size
}

pub fn Model.set_limit(edit self, id: Int, limit: Int?) {
  @line[@position_of(id)].limit = limit
  @watch()
}

pub fn Model.disconnect(edit self, id: Int) {
  _ = @line.remove(@position_of(id))
  @watch()
}

pub fn Model.deliver(edit self, id: Int, count: Int) {
  if count == 0 { return }
  edit member = @line[@position_of(id)]
  member.credit -= count
  member.sent += count
  var recent = i128(member.recent) + count
  if not member.is_believed and member.recall is not none and member.credit == 0 { recent *= 2 }
  member.recent = Int(min(recent, @capacity))
  if member.recent == @capacity { member.is_believed = true }
  if member.hint is some(hint) {
    member.hint = if count > hint { none } else { hint - count }
  }

  @unfinished[id - 1] += count
  @watch()
}

pub fn Model.finish(edit self, id: Int, count: Int) {
  @unfinished[id - 1] -= count
  @watch()
}

pub fn Model.hint(edit self, id: Int, backlog: Int) {
  edit member = @line[@position_of(id)]
  if (member.hint else 0) == 0 and backlog > 0 { member.is_believed = true }
  member.hint = backlog
  @watch()
}

pub fn Model.confirm(edit self, id: Int, returned: Int) {
  edit member = @line[@position_of(id)]
  member.credit -= returned
  member.returned += returned
  member.recall = none
  @watch()
}

pub fn Model.refill(edit self) -> List<Grant> {
  var grants = List<Grant>()
  if @usage().free == 0 { return grants }

  front = @contenders().first_where(member => member.credit == 0)?.id
  if front is some(id) and @front_has_waited >= 4 { grants.push(@grant(id, 1)) }

  var places = @quiet_places()
  if places < @quiet_count() { places = Int(max(places - @places_taken(), 0)) }

  first_line = @contenders()
  for member in first_line {
    if member.recall is not none { continue }
    var wanted = 0
    if member.expected() > 0 {
      wanted = @allowance(member, is_rounded_up: false) - member.credit
    } else if member.credit == 0 and places > 0 {
      places -= 1
      wanted = 1
    }

    amount = min(wanted, @usage().free)
    if amount > 0 { grants.push(@grant(member.id, amount)) }
  }

  second_line = @busy()
  for member in second_line {
    if member.recall is not none { continue }
    amount = min(@allowance(member, is_rounded_up: true) - member.credit, @usage().free)
    if amount > 0 { grants.push(@grant(member.id, amount)) }
  }

  if front is none or grants.any(grant => grant.broker == front) { @front_has_waited = 0 }
  grants
}

// Its recalls are in the order of their brokers' ids.
pub fn Model.rotate(edit self) -> Rotation {
  @rotations += 1
  for edit member in @line {
    if member.sent > 0 {
      member.rotations_active += 1
      if member.unused() > 0 { member.recent /= 2 }
    } else if member.unused() > 0 or not (member.was_busy or member.was_full_with_no_credit) {
      member.rotations_active = 0
      member.recent = 0
    }

    if member.unused() > 0 { member.is_believed = false }
  }

  grants = @refill()
  is_any_shut_out =
    @contenders().any(member => member.credit == 0 and @unfinished[member.id - 1] == 0)
  quiet_keep = if @quiet_places() == @quiet_count() and not is_any_shut_out { 1 } else { 0 }
  var recalls = List<Recall>()
  for member in @line {
    kept = if member.expected() > 0 { @allowance(member, is_rounded_up: true) } else { quiet_keep }
    amount = max(min(member.credit - kept, member.unused()), member.credit - @headroom(member))
    if amount > 0 and member.recall is none {
      recalls.push(Recall { broker: member.id, id: @rotations, amount })
    }
  }

  for edit member in @line {
    if recalls.any(recall => recall.broker == member.id) { member.recall = @rotations }
    member = Member { ..member, opening_credit: member.credit, sent: 0, returned: 0 }
    member.was_busy = false
    member.was_full_with_no_credit = false
  }

  @watch()
  @front_has_waited += 1
  Rotation { grants, recalls: recalls.sorted_by(recall => recall.broker) }
}

// Looks at every broker, which each report and each rotation ends by doing.
fn Model.watch(edit self) {
  for at in 0..@line.size {
    if @line[at].expected() > 0 { @line[at].was_busy = true }
    if @headroom(@line[at]) == 0 and @line[at].credit == 0 {
      @line[at].was_full_with_no_credit = true
    }
  }
}

fn Model.position_of(self, id: Int) -> Int {
  @line.find_where(member => member.id == id) else panic("not in line")
}

fn Model.grant(edit self, id: Int, amount: Int) -> Grant {
  member = @line.remove(@position_of(id))
  @line.push(Member { ..member, credit: member.credit + amount })
  Grant { broker: id, amount }
}

// The most credit that its limit allows it.
fn Model.headroom(self, member: Member) -> Int {
  limit = member.limit else return Int.max_value()
  max(limit - @unfinished[member.id - 1], 0)
}

// The most that its share may be, which is what it holds once its recall is a rotation old.
fn Model.ceiling(self, member: Member) -> Int? {
  if member.recall is none or member.recall == @rotations { return member.limit }
  min(member.credit + @unfinished[member.id - 1], member.limit else Int.max_value())
}

// The most credit that its share may give it.
fn Model.most_credit(self, member: Member) -> Int {
  ceiling = @ceiling(member) else return Int.max_value()
  max(ceiling - @unfinished[member.id - 1], 0)
}

// The line without the brokers that are full.
fn Model.contenders(self) -> List<Member> { @line.filter(member => @headroom(member) > 0) }

fn Model.busy(self) -> List<Member> { @contenders().filter(member => member.expected() > 0) }

fn Model.quiet_count(self) -> Int {
  @line.count(member => member.expected() == 0 and @most_credit(member) > 0)
}

// The capacity, less the messages of brokers that are quiet, full or gone.
fn Model.usable(self) -> Int {
  var usable = @capacity
  busy = @busy()
  for at, count in @unfinished {
    if not busy.any(member => member.id == at + 1) { usable -= count }
  }

  max(usable, 0)
}

// Quiet brokers have a quarter of that, or all that the busy ones don't need or may not have.
fn Model.quiet_places(self) -> Int {
  room = max(@capacity - @unfinished.sum(), 0)
  spare = room - @line.sum(member => i128(min(member.expected(), @most_credit(member))))
  Int(min(min(max(spare, @usable() / 4), room), @quiet_count()))
}

fn Model.places_taken(self) -> Int {
  var unlimited = copy self
  unlimited.line = @contenders().map(member => Member { ..member, limit: none, recall: none })
  has_extra_places = @quiet_places() > unlimited.quiet_places()

  @contenders().sum(member => {
    if member.expected() == 0 { return min(member.credit, 1) }
    if member.rotations_active < 2 and not has_extra_places { member.credit } else { 0 }
  })
}

fn Model.demand(self, member: Member) -> i128 {
  i128(member.expected()) + @unfinished[member.id - 1]
}

// Half of the pool goes evenly, and the rest in proportion to what's still wanted. A broker whose
// share comes out over its ceiling has just that, and the rest is divided again.
fn Model.allowance(self, member: Member, is_rounded_up: Bool) -> Int {
  if @headroom(member) == 0 { return 0 }
  var sharing = @busy(), pool = i128(@usable() - @quiet_places())
  even = pool / 2 / sharing.size
  loop {
    demands = sharing.map(each => @demand(each))
    shares = divide(pool, even, demands)
    var uncut = List<Member>(), own: i128 = 0
    for at, each in sharing {
      if @ceiling(each) is some(ceiling) and shares[at].up > ceiling {
        if each.id == member.id { return @most_credit(member) }
        pool -= ceiling
      } else {
        if each.id == member.id {
          own = if is_rounded_up { shares[at].up } else { max(shares[at].down, 1) }
        }

        uncut.push(each)
      }
    }

    if uncut.size == sharing.size { return Int(max(own - @unfinished[member.id - 1], 0)) }
    sharing = uncut
  }
}

// A share, rounded each way.
data Share { down: i128, up: i128 }

fn divide(pool: i128, even: i128, demands: [i128]) -> List<Share> {
  if demands.sum() <= pool {
    return demands.map(demand => Share { down: demand, up: demand })
  }

  given = demands.sum(demand => min(demand, even))
  (rest, unmet) = (pool - given, demands.sum() - given)
  demands.map(demand => {
    first_part = min(demand, even)
    weighted = rest * (demand - first_part)
    down = first_part + weighted / unmet
    Share { down, up: if weighted % unmet == 0 { down } else { down + 1 } }
  })
}
