// The dialogue with a caller who has signed in. Its draft lasts only as long as the connection.
import time
import zone { Zone }
import server/rules
import server/saved_state
import ./groups { Group }
import ./planner
import ./protocol { Request }
import ./refusal { Refusal }
import ./replies
import ./samples { Sample }
import ./schedule
import ./shifts { Minute }
import ./state { database, State }
import ./timetable { Booking }

// An offer is always for the draft as it stands.
pub type Session { pub readonly group: Group, draft: Sample? = none, offer: Booking? = none }
  claim if @offer is some(offer) { offer.run.group == @group }
  claim every method { @group == old @group }

pub fn Session.new(group: Group) -> Session { Session { group } }

pub fn Session.respond(edit self, request: Request, lab: Zone) -> Text {
  // **Only what was asked for is done, once, as the group that signed in.**
  claim save.calls.size <= 1
  claim before State.cancel(caller: caller, id: id) {
    caller == old @group and request == :cancel(id)
  }

  claim before State.close(caller: caller, start: start, end: end, reason: reason, now: at) {
    caller == old @group
      and if request is :abort(id, _, _) {
        start == at + 1 and request == :abort(id, end, reason)
      } else {
        request == :close(start, end, reason)
      }
  }

  claim before State.abort(caller: caller, id: id, end: end, reason: reason) {
    caller == old @group and request == :abort(id, end, reason)
  }

  claim before State.reopen(caller: caller, id: id) {
    caller == old @group and request == :reopen(id)
  }

  // **Only DATE is saved while the clock is out of range.** Any other change has checked the clock.
  claim never uses saved_state.Database.change except [change, give_date]
  claim before State.accept_date(date: date, lab: used) {
    request == :date(date) and identical(used, lab)
  }

  // **A request for a change only gets OK if that change was made, and the store accepted it.**
  claim if succeeds and request is :confirm { State.confirm returned _ }
  claim if succeeds and request is :cancel(_) { State.cancel returned _ }
  claim if succeeds and request is :close(_, _, _) { State.close returned _ }
  claim if succeeds and request is :reopen(_) { State.reopen returned _ }
  claim if succeeds and request is :abort(_, _, _) { State.abort returned _ }
  claim if succeeds and request is :date(_) { State.accept_date returned _ }
  claim if succeeds
      and request is :confirm
        | :cancel(_)
        | :close(_, _, _)
        | :reopen(_)
        | :abort(_, _, _)
        | :date(_) {
    saved_state.Database.change returned _
  }

  claim before State.sample_for(caller: caller) { caller == old @group }

  // Every plan is made in the laboratory's time zone.
  claim before planner.plan(lab: used) { identical(used, lab) }

  // What's confirmed is the draft, for the offer that this session was given.
  claim before State.confirm(offer: offer, sample: sample) {
    request is :confirm
      and offer.run.group == old @group
      and old @offer == offer
      and old @draft == sample
  }

  // WHEN gives the draft that choice and withdraws any offer, and TUBE begins a draft as `day`.
  claim if request is :when(choice) and old @draft is not none {
    succeeds and @draft?.choice == choice and @offer is none
  }

  claim if request is :tube(_, _) { @draft?.choice == :day }

  // **COPY makes the named run's copy the draft,** and withdraws any offer. If it's refused, the
  // draft and the offer stay as they were.
  claim before State.copy_run(caller: caller, id: id, label: label, solvent: solvent) {
    caller == old @group and request == :copy(id, label, solvent)
  }

  claim if request is :copy(_, _, _) {
    if succeeds {
      last State.copy_run returned copied and @draft == copied and @offer is none
    } else {
      State.copy_run called and State.copy_run never returned _ and identical(self, old self)
    }
  }

  // **Copying a run, or editing a draft, saves nothing.**
  claim if request is :copy(_, _, _) | :add(_) | :set(_, _, _) | :drop(_) | :when(_) {
    saved_state.Database.change never called
  }

  // A second CONFIRM can't book the run again, even if the first seemed to fail.
  claim if request is :confirm and old @draft is not none { @offer is none }

  now = shifts.minute_of(Clock.now())
  match request {
    :solvents => replies.solvents()
    :experiments => replies.experiments()
    :tube(label, solvent) => @replace_draft(Sample(label, solvent))
    :copy(id, label, solvent) =>
      @replace_draft(database.state().copy_run(@group, id, label, solvent))
    :add(kind) => @revise(sample => sample.add(kind))
    :set(number, parameter, value) => @revise(sample => sample.set(number, parameter, value))
    :drop(number) => @revise(sample => sample.drop(number))
    :when(choice) => @revise(sample => sample.choose(choice))
    :draft => replies.draft(@sample())
    :offer => @make_offer(now, lab)
    :confirm => @confirm(lab)
    :queue => replies.queue(database.state(), @group, now, lab)
    :status(id) => replies.status(database.state(), @group, id, now, lab)
    :cancel(id) => {
      change((state, at) => state.cancel(@group, id, at, lab))
      "OK canceled"
    }
    :allowance => replies.allowance(database.state().schedule.timetable, @group, now, lab)
    :maintenance => replies.maintenance(database.state().schedule.timetable, now, lab)
    :close(start, end, reason) => {
      id = change((state, at) => state.close(@group, start, end, reason, at, lab))
      "OK period {id}"
    }
    :reopen(id) => {
      change((state, at) => state.reopen(@group, id, at, lab))
      "OK reopened"
    }
    :abort(id, end, reason) => {
      period = change((state, at) => state.abort(@group, id, end, reason, at, lab))
      "OK period {period}"
    }
    :date(date) => give_date(date, lab)
  }
}

// ## The draft

fn Session.sample(self) -> Sample { @draft else fail Refusal.draft }

fn Session.replace_draft(edit self, sample: Sample) -> Text {
  @draft = sample
  @offer = none
  replies.draft(sample)
}

fn Session.revise(edit self, make_edit: fn(edit Sample) fails Refusal) -> Text {
  var sample = @sample()
  make_edit(edit sample)
  @replace_draft(sample)
}

fn Session.make_offer(edit self, now: Minute, lab: Zone) -> Text {
  @offer = none
  offer = database.state().offer(@group, @sample(), now, lab)
  @offer = offer
  "OK offer {replies.times(offer, lab)}"
}

fn Session.confirm(edit self, lab: Zone) -> Text {
  sample = @sample()
  offer = @offer.take() else fail Refusal.offer
  booking = change((state, now) => state.confirm(offer, sample, now, lab))
  @draft = none
  "OK run {booking.run.id} {replies.times(booking, lab)}"
}

// ## Saving

// Plans the waiting runs again at startup, if they were planned for another time zone's hours.
pub fn adopt_zone(lab: Zone) {
  // **Nothing else is saved at startup,** and this checks the clock like any other change.
  claim never uses saved_state.Database.change except [change]
  claim before save(_) { schedule.Schedule.has_other_hours returned true }
  claim before planner.plan(lab: used) { identical(used, lab) }

  if not database.state().schedule.has_other_hours(shifts.minute_of(Clock.now()), lab) { return }
  change((state, now) => state.plan_for_new_zone(now, lab)) catch Refusal(why) {
    Log.line("waiting runs keep another time zone's hours until the next change: {why.explanation}")
  }
}

fn give_date(date: time.Date, lab: Zone) -> Text {
  save((state, now) => state.accept_date(date, now, lab))
  "OK date"
}

// Saves a change to the queue or the maintenance, unless the clock may be wrong.
inline fn change<T: Copy + Owned>(
  apply: pure fn(edit State, Minute) -> T fails Refusal uses nothing,
) -> T {
  claim if succeeds { State.begin_change returned _ }

  save((state, now) => {
    state.begin_change(now)
    apply(edit state, now)
  })
}

// Runs `apply` on a copy of the State, and waits until its edits are on disk. If it fails, they're
// discarded.
inline fn save<T: Copy + Owned>(
  apply: pure fn(edit State, Minute) -> T fails Refusal uses nothing,
) -> T {
  database.change(rules.no_caller(), (state, tx) => apply(edit state, shifts.minute_of(tx.now)))
}
