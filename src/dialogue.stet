// The dialogue with a caller who has signed in. Its draft lasts only as long as the connection.
import time
import zone { Zone }
import server/rules
import server/saved_state
import ./groups { Group }
import ./planner
import ./protocol { Request }
import ./refusal { Refusal }
import ./replies
import ./samples { Sample }
import ./schedule
import ./shifts { Minute }
import ./state { database, State }
import ./timetable { Booking, Reason }

// An offer is always for the draft as it stands.
pub type Session { pub readonly group: Group, draft: Sample? = none, offer: Booking? = none }
  claim if @offer is some(offer) { offer.run.group == @group }
  claim every method { @group == old @group }

pub fn Session.new(group: Group) -> Session { Session { group } }

pub fn Session.respond(edit self, request: Request, lab: Zone) -> Text {
  // **Rights.** Only what was asked for is done, and only as the group that signed in. That's also
  // the group for which QUEUE, STATUS and COPY look into a tube, through `sample_for`.
  spec group = old @group
  claim before State.sample_for(caller: caller) { caller == group }
  claim before State.copy_run(caller: caller, id: id, label: label, solvent: solvent) {
    caller == group and request == :copy(id, label, solvent)
  }

  claim before State.cancel(caller: caller, id: id) { caller == group and request == :cancel(id) }
  claim before State.reopen(caller: caller, id: id) { caller == group and request == :reopen(id) }
  claim before State.abort(caller: caller, id: id, end: end, reason: reason) {
    caller == group and request == :abort(id, end, reason)
  }

  claim before State.close(caller: caller, start: start, end: end, reason: reason, now: at) {
    caller == group and asks_to_close(request, start, end, reason, at)
  }

  // **Saving.** A request saves once at most, and one for a change only gets OK if that was made
  // and saved. Copying a run, or editing a draft, saves nothing.
  claim save.calls.size <= 1
  claim if succeeds { has_saved_any_change_in(request) }
  claim if request is :copy(_, _, _) | :add(_) | :set(_, _, _) | :drop(_) | :when(_) {
    saved_state.Database.change never called
  }

  // **The clock.** Every change but DATE checks that it's in range. Dates and plans go by the
  // laboratory's time zone.
  claim never uses saved_state.Database.change except [change, give_date]
  claim before planner.plan(lab: used) { identical(used, lab) }
  claim before State.accept_date(date: date, lab: used) {
    request == :date(date) and identical(used, lab)
  }

  // **The draft.** TUBE begins one as `day`, and COPY as the named run's copy. WHEN sets its choice
  // and withdraws any offer.
  claim if request is :tube(_, _) { @draft?.choice == :day }
  claim if request is :copy(_, _, _) { copies_or_changes_nothing(old self, self, succeeds) }
  claim if request is :when(choice) and old @draft is not none {
    succeeds and @draft?.choice == choice and @offer is none
  }

  // **Confirming.** What's confirmed is the draft, for the offer that this session was given. That
  // uses up the offer, so a second CONFIRM can't book it again, even if the first seemed to fail.
  claim before State.confirm(offer: offer, sample: sample) {
    request is :confirm
      and offer.run.group == group
      and old @offer == offer
      and old @draft == sample
  }

  claim if request is :confirm and old @draft is not none { @offer is none }

  now = shifts.minute_of(Clock.now())
  match request {
    :solvents => replies.solvents()
    :experiments => replies.experiments()
    :tube(label, solvent) => @replace_draft(Sample(label, solvent))
    :copy(id, label, solvent) =>
      @replace_draft(database.state().copy_run(@group, id, label, solvent))
    :add(kind) => @revise(sample => sample.add(kind))
    :set(number, parameter, value) => @revise(sample => sample.set(number, parameter, value))
    :drop(number) => @revise(sample => sample.drop(number))
    :when(choice) => @revise(sample => sample.choose(choice))
    :draft => replies.draft(@sample())
    :offer => @make_offer(now, lab)
    :confirm => @confirm(lab)
    :queue => replies.queue(database.state(), @group, now, lab)
    :status(id) => replies.status(database.state(), @group, id, now, lab)
    :cancel(id) => {
      change((state, at) => state.cancel(@group, id, at, lab))
      "OK canceled"
    }
    :allowance => replies.allowance(database.state().schedule.timetable, @group, now, lab)
    :maintenance => replies.maintenance(database.state().schedule.timetable, now, lab)
    :close(start, end, reason) => {
      id = change((state, at) => state.close(@group, start, end, reason, at, lab))
      "OK period {id}"
    }
    :reopen(id) => {
      change((state, at) => state.reopen(@group, id, at, lab))
      "OK reopened"
    }
    :abort(id, end, reason) => {
      period = change((state, at) => state.abort(@group, id, end, reason, at, lab))
      "OK period {period}"
    }
    :date(date) => give_date(date, lab)
  }
}

// ## The terms in `respond`'s claims

// Whether the request is for this maintenance period. ABORT adds its period through `State.close`
// too, but names no start, since that's always the end of the current minute, when the run stops.
spec fn asks_to_close(
  request: Request,
  start: Minute,
  end: Minute,
  reason: Reason,
  now: Minute,
) -> Bool {
  if request is :abort(id, _, _) {
    start == now + 1 and request == :abort(id, end, reason)
  } else {
    request == :close(start, end, reason)
  }
}

// If the request is for a change, that change has been made and the store has accepted it.
spec fn has_saved_any_change_in(request: Request) -> Bool {
  match request {
    :confirm => State.confirm returned _ and is_saved()
    :cancel(_) => State.cancel returned _ and is_saved()
    :close(_, _, _) => State.close returned _ and is_saved()
    :reopen(_) => State.reopen returned _ and is_saved()
    :abort(_, _, _) => State.abort returned _ and is_saved()
    :date(_) => State.accept_date returned _ and is_saved()
    else => true
  }
}

spec fn is_saved() -> Bool { saved_state.Database.change returned _ }

// The copy has become the draft, and any offer is withdrawn. Or else `State.copy_run` refused, and
// the draft and the offer are as they were.
spec fn copies_or_changes_nothing(before: Session, after: Session, has_succeeded: Bool) -> Bool {
  if has_succeeded {
    last State.copy_run returned copied and after.draft == copied and after.offer is none
  } else {
    State.copy_run called and State.copy_run never returned _ and identical(after, before)
  }
}

// ## The draft

fn Session.sample(self) -> Sample { @draft else fail Refusal.draft }

fn Session.replace_draft(edit self, sample: Sample) -> Text {
  @draft = sample
  @offer = none
  replies.draft(sample)
}

fn Session.revise(edit self, make_edit: fn(edit Sample) fails Refusal) -> Text {
  var sample = @sample()
  make_edit(edit sample)
  @replace_draft(sample)
}

fn Session.make_offer(edit self, now: Minute, lab: Zone) -> Text {
  @offer = none
  offer = database.state().offer(@group, @sample(), now, lab)
  @offer = offer
  "OK offer {replies.times(offer, lab)}"
}

fn Session.confirm(edit self, lab: Zone) -> Text {
  sample = @sample()
  offer = @offer.take() else fail Refusal.offer
  booking = change((state, now) => state.confirm(offer, sample, now, lab))
  @draft = none
  "OK run {booking.run.id} {replies.times(booking, lab)}"
}

// ## Saving

// Plans the waiting runs again at startup, if they were planned for another time zone's hours.
pub fn adopt_zone(lab: Zone) {
  // **Nothing else is saved at startup,** and this checks the clock like any other change.
  claim never uses saved_state.Database.change except [change]
  claim before save(_) { schedule.Schedule.has_other_hours returned true }
  claim before planner.plan(lab: used) { identical(used, lab) }

  if not database.state().schedule.has_other_hours(shifts.minute_of(Clock.now()), lab) { return }
  change((state, now) => state.plan_for_new_zone(now, lab)) catch Refusal(why) {
    Log.line("waiting runs keep another time zone's hours until the next change: {why.explanation}")
  }
}

fn give_date(date: time.Date, lab: Zone) -> Text {
  save((state, now) => state.accept_date(date, now, lab))
  "OK date"
}

// Saves a change to the queue or the maintenance, unless the clock may be wrong.
inline fn change<T: Copy + Owned>(
  apply: pure fn(edit State, Minute) -> T fails Refusal uses nothing,
) -> T {
  claim if succeeds { State.begin_change returned _ }

  save((state, now) => {
    state.begin_change(now)
    apply(edit state, now)
  })
}

// Runs `apply` on a copy of the State, and waits until its edits are on disk. If it fails, they're
// discarded.
inline fn save<T: Copy + Owned>(
  apply: pure fn(edit State, Minute) -> T fails Refusal uses nothing,
) -> T {
  database.change(rules.no_caller(), (state, tx) => apply(edit state, shifts.minute_of(tx.now)))
}
