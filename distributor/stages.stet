// The states that `refill` and `rotate` pass through, so that their claims can name the shares as
// they stood then.
//
// Only claims call these, but they're ordinary functions, because each runs the real steps on a
// copy. A spec function would have to prove that those steps return, and they can panic, as when a
// counter overflows. A claim may suppose that an ordinary function returns.

part of credit

// The state from which a refill works out its shares.
fn Distributor.with_turn_forced(self) -> Distributor {
  claim result.only_grants(self)
  claim every id: BrokerId {
    result.credit_of(id) == @credit_of(id) or (result.credit_of(id) == 1 and @is_owed_turn(id))
  }

  var forced = copy self, grants = List<Grant>()
  if @free > 0 { forced.force_turn(@next_in_line(), edit grants) }
  forced
}

// The state from which a rotation refills.
fn Distributor.with_rotation_ended(self) -> Distributor {
  var ended = copy self
  ended.end_rotation()
  ended
}

// The state from which a rotation works out its recalls.
fn Distributor.with_rotation_granted(self) -> Distributor {
  // The proof of `rotate` starts from these.
  claim result.follows_shares(@with_rotation_ended().with_turn_forced())
  claim result.keeps_limits(self) and result.keeps_within_limits(self)
  claim every id: BrokerId { result.over_limit_of(id) == @over_limit_of(id) }
  claim result.ages_estimates(self) and result.judges_by_credit(self)
  claim every id: BrokerId {
    if @unused_of(id) > 0 { result.expected_of(id) <= @earned_by(id) }
  }

  // The refill set nobody back and served any turn that was due, so the countdown can fall.
  claim every id: BrokerId {
    if @can_advance() and result.is_waiting(id) {
      result.wait_left(id) <= @wait_left(id) and result.rotations_to_turn > 0
    }
  }

  var refilled = @with_rotation_ended()
  _ = refilled.refill()
  proof aging_judges_by_credit(self, refilled)
  refilled
}
