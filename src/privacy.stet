// Proves that no reply or refusal tells a group what's in another's tube. A run's group and times
// are public, so its length is too, and they can give away its choice. The swap leaves both of
// those as they are in the Run.
//
// Nothing calls this code. Add a function for each new request that's given the whole State.
part of state

import ./replies

// Someone who's neither the facility nor the owner of `run`, and another sample for its tube.
pub data Snoop { caller: Group, run: Run, other: Sample }

type Outcome<T> = replied(T) | refused(Refusal)

fn outcome<T>(reply: fn() -> T fails Refusal) -> Outcome<T> {
  :replied(reply() catch why { return :refused(why) })
}

// Whether the reply is the same after the sample has been swapped. This doesn't call `may_handle`,
// or a mistake there would change the rule along with the code.
inline fn is_blind<T>(
  state: State,
  snoop: Snoop,
  reply: fn(edit State) -> T fails Refusal,
) -> ProofOnly<Bool> {
  if snoop.caller == snoop.run.group or snoop.caller == "facility" { return proof_only(true) }

  var real = copy state, swapped = copy state
  swapped.samples.put(snoop.run.id, snoop.other)  // allow(lost-edit): nothing here is saved.
  spec is_possible = state.is_valid() and state.schedule.timetable.is_booked(snoop.run)

  // allow(lost-edit): as above.
  before = outcome(() => reply(edit real))
  after = outcome(() => reply(edit swapped))
  proof_only(if is_possible { identical(before, after) })
}

pub fn queue_hides_sample(state: State, snoop: Snoop, now: Minute, lab: Zone) -> ProofOnly<Bool>
    fails nothing {
  claim result

  spec table = state.schedule.timetable
  prove every booking in table.bookings {
    if state.is_valid() and table.is_booked(snoop.run) and booking.run.id == snoop.run.id {
      booking.run == snoop.run
    }
  }

  is_blind(state, snoop, world => replies.queue(world, snoop.caller, now, lab))
}

pub fn status_hides_sample(
  state: State,
  snoop: Snoop,
  id: RunId,
  now: Minute,
  lab: Zone,
) -> ProofOnly<Bool> fails nothing {
  claim result

  is_blind(state, snoop, world => replies.status(world, snoop.caller, id, now, lab))
}

pub fn copy_hides_sample(
  state: State,
  snoop: Snoop,
  id: RunId,
  label: Label,
  solvent: Solvent,
) -> ProofOnly<Bool> fails nothing {
  claim result

  is_blind(state, snoop, world => world.copy_run(snoop.caller, id, label, solvent))
}

pub fn offer_hides_sample(
  state: State,
  snoop: Snoop,
  sample: Sample,
  now: Minute,
  lab: Zone,
) -> ProofOnly<Bool> fails nothing {
  claim result

  is_blind(state, snoop, world => world.offer(snoop.caller, sample, now, lab))
}

pub fn confirm_hides_sample(
  state: State,
  snoop: Snoop,
  offer: Booking,
  sample: Sample,
  now: Minute,
  lab: Zone,
) -> ProofOnly<Bool> fails nothing {
  claim result

  is_blind(state, snoop, world => world.confirm(offer, sample, now, lab))
}

pub fn cancel_hides_sample(
  state: State,
  snoop: Snoop,
  id: RunId,
  now: Minute,
  lab: Zone,
) -> ProofOnly<Bool> fails nothing {
  claim result

  is_blind(state, snoop, world => world.cancel(snoop.caller, id, now, lab))
}

pub fn abort_hides_sample(
  state: State,
  snoop: Snoop,
  id: RunId,
  end: Minute,
  reason: Reason,
  now: Minute,
  lab: Zone,
) -> ProofOnly<Bool> fails nothing {
  claim result

  is_blind(state, snoop, world => world.abort(snoop.caller, id, end, reason, now, lab))
}
