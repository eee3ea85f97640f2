// The states that `refill` and `rotate` pass through, so that their claims can name the shares as
// they stood then.
//
// Only claims call these, but they're ordinary functions, because each runs the real steps on a
// copy. A spec function would have to prove that those steps return, and they can panic, as when a
// counter overflows. A claim may suppose that an ordinary function returns.

part of credit

// The state from which a refill works out its shares.
fn Distributor.with_turn_forced(self) -> Distributor {
  claim result.only_grants(self)
  claim every id: BrokerId {
    result.credit_of(id) == @credit_of(id) or (result.credit_of(id) == 1 and @is_owed_turn(id))
  }

  var forced = copy self, grants = List<Grant>()
  if @free > 0 { forced.force_turn(@next_in_line(), edit grants) }
  forced
}

// The state from which a rotation refills.
fn Distributor.with_rotation_ended(self) -> Distributor {
  var ended = copy self
  ended.end_rotation()
  ended
}

// The state from which a rotation works out its recalls.
fn Distributor.with_rotation_granted(self) -> Distributor {
  var refilled = @with_rotation_ended()
  _ = refilled.refill()
  refilled
}

// Recalls that are right for the real state are right for the stage that stands for it. The prover
// only finds that reliably away from the rest of `rotate`.
proof fn recalls_carry_over(
  refilled: Distributor,
  stage: Distributor,
  after: Distributor,
  recalls: [Recall],
) {
  require identical(refilled, stage), after.recalls_all_surplus(refilled, recalls)
  claim after.recalls_all_surplus(stage, recalls)
}
