import sim
import ./helpers { berlin, utc }

// It takes 6, 18, 30, 31 or 346 minutes, and has any choice.
fn some_sample() -> Sample {
  var sample = Sample("tube", :cdcl3)
  sample.add(:proton)
  sample.set(1, :scans, sim.one_of([16, 160, 304, 305, 4_096]))
  sample.choose(sim.one_of(shifts.Choice.all))
  sample
}

// The claims on `confirm` would all hold if it refused everything.
test "if nothing else changes, an offer is confirmed as it stands, at any time before its start" {
  simulate(() => {
    lab = berlin()
    var state = State {}, now = utc("2027-03-26T00:00") + Sim.below(1_440)
    for _ in 0..30 {
      if Sim.below(6) == 0 {
        start = state.schedule.timetable.bookings.last()?.end() else now
        from = max(now, start) + Sim.below(60)
        _ = state.close("facility", from, from + 1 + Sim.below(600), "helium fill", now, lab)
      }

      sample = some_sample()
      offer = state.offer(sim.one_of<Group>(["a", "b", "c"]), sample, now, lab)
      expect offer.start > now + 3
      now = sim.one_of([now, now, now, now + 2, now + 2, offer.start - 1])
      expect state.confirm(offer, sample, now, lab) == offer
    }
  })
}

// No command breaks this rule, so nothing else would notice if it were weakened.
test "a change isn't saved if it parts a booking from its sample" {
  (lab, now) = (berlin(), utc("2027-01-07T09:00"))
  (drops_sample, adds_sample) = (each(false, true), each(false, true))
  var before = State {}, sample = Sample("tube", :cdcl3)
  sample.add(:proton)
  _ = before.confirm(before.offer("a", sample, now, lab), sample, now, lab)

  var after = copy before, tx = saved_state.fake_tx("", shifts.moment_of(now))
  if drops_sample { after.samples.remove(RunId(1)) }
  if adds_sample { after.samples.insert(RunId(2), sample) }
  saved_state.run_rules(before, after, edit tx)
  expect (tx.broken_rule is not none) == (drops_sample or adds_sample)
}
