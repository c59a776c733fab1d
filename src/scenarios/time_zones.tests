// Restarting in another time zone. The clock is still set by Berlin's time, which is an hour ahead
// of UTC.
import server/scenarios { checkpoint, kill, move_clock, send_sigterm, set_disk_fault, start }
import ../helpers { berlin_rule, utc }
import ../shifts
import ./steps {
  all_groups, ask_as_onlooker, carbon, get_offer, has_booked, lasting, nine, offer_and_confirm,
  planned, proton, restart, send, send_all, set_clock, shown_runs, sign_in, submit, whole_night,
  with_server,
}

with scenarios

// ## Planning the waiting runs again

// The long run, as it's planned in UTC, and as its plan from Berlin looks there.
const night_in_utc: Str = "night start=2027-01-07T20:00+00:00 finish=2027-01-08T06:30+00:00"
const night_from_berlin: Str = "night start=2027-01-07T19:00+00:00 finish=2027-01-08T05:30+00:00"

test "after a restart in another time zone, a long run waits for the night and an offer holds" {
  with_server(at: nine, () => {
    expect submit("ames", carbon(11_000)) == "OK run 1 {whole_night}"
    restart(after: :kill, at: "2027-01-07T19:58", settings: ["TZ=UTC0"])
    expect ask_as_onlooker("QUEUE") == "OK 1 line\nrun 1 ames waiting {night_in_utc}"
    times = "day start=2027-01-07T19:02+00:00 finish=2027-01-07T19:08+00:00"
    expect get_offer("bose", proton) == "OK offer {times}"
    move_clock(2m)
    expect send("bose", "CONFIRM") == "OK run 2 {times}"
  })
}

test "a new time zone's plan is saved though nobody connects, and moves no run that has begun" {
  starts_in_time = each(true, false)
  with_server(at: nine, () => {
    _ = submit("ames", carbon(11_000))
    if starts_in_time {
      restart(after: :kill, at: "2027-01-07T19:58", settings: ["TZ=UTC0"])
    }

    restart(after: :kill, at: "2027-01-07T20:05", settings: ["TZ=UTC0"])
    run = if starts_in_time { "waiting {night_in_utc}" } else { "running {night_from_berlin}" }
    expect ask_as_onlooker("QUEUE") == "OK 1 line\nrun 1 ames {run}"
  })
}

test "a restart only counts as a change if a waiting run's day or night has other hours" {
  (lab, time, is_change) = each(
    (berlin_rule, "18:00", false),
    ("WAT-1", "18:00", false),  // This only differs from Berlin in summer.
    ("UTC0", "19:59", true),
    ("UTC0", "20:00", false),
    ("EET-2", "18:00", true),  // The run's old start is still at night here.
  )
  with_server(at: nine, () => {
    _ = submit("ames", carbon(11_000))
    restart(after: :kill, at: "2027-01-07T{time}", settings: ["TZ={lab}"])
    if lab == berlin_rule {
      expect ask_as_onlooker("QUEUE") == "OK 1 line\nrun 1 ames waiting {whole_night}"
    }

    set_clock("2027-01-14T09:01")
    expect get_offer("bose", proton).starts_with(if is_change { "OK " } else { "ERR clock " })
  })
}

test "a restart in another time zone plans nothing while the clock may be wrong, and nor does DATE" {
  time = each("2000-01-01T09:00", "2027-01-07T08:54", "2027-01-14T09:01")
  with_server(at: nine, () => {
    sign_in("facility", "facility")
    send_all("facility", ["CLOSE 2027-01-07T09:00 2027-01-20T09:00 repairs"])
    _ = submit("ames", carbon(11_000))
    restart(after: :kill, at: time, settings: ["TZ=UTC0"])
    expect get_offer("bose", proton).starts_with("ERR clock ")
    expect planned() == ["1 night 20T19:00-05:30"]

    set_clock("2027-01-15T09:00")
    send_all("bose", ["DATE 2027-01-15"])
    expect planned() == ["1 night 20T19:00-05:30"]
    _ = offer_and_confirm("bose")
    expect planned() == ["2 day 20T08:00-08:06", "1 night 20T20:00-06:30"]
  })
}

test "the server doesn't start if it can't save a new time zone's plan" {
  with_server(at: nine, () => {
    _ = submit("ames", carbon(11_000))
    send_sigterm()
    set_disk_fault(:full)
    since = checkpoint()
    start(["TZ=UTC0"])
    expect since.exit_codes() == [1]

    set_disk_fault(:ok)
    start([])
    expect ask_as_onlooker("QUEUE") == "OK 1 line\nrun 1 ames waiting {night_in_utc}"
  })
}

test "whatever fails during a start in another time zone, no run is lost or moved once begun" {
  with_server(at: nine, () => {
    _ = submit("ames", carbon(11_000))
    _ = submit("bose", proton)
    kill()
    set_clock("2027-01-07T09:05")
    simulate(() => start(["TZ=UTC0"]))
    expect ask_as_onlooker("QUEUE") == """
      OK 2 lines
      run 2 bose running day start=2027-01-07T08:04+00:00 finish=2027-01-07T08:10+00:00
      run 1 ames waiting {night_in_utc}
      """
  })
}

// ## The allowance

test "a restart in another time zone doesn't renew the day's allowance" {
  // The day now starts an hour later, two hours later (after the first runs) or an hour earlier.
  lab = each("UTC0", "CVT1", "EET-2")
  with_server(() => {
    for _ in 0..20 { _ = submit("ames", proton) }
    move_clock(4h)
    restart(["ames"], after: :sigterm, settings: ["TZ={lab}"])
    expect submit("ames", proton).contains(" start=2027-01-08T08:00")
    expect send("ames", "ALLOWANCE") == "OK allowance 2027-01-07 booked=120 limit=120"
    expect submit("bose", proton).contains(" start=2027-01-07T")
  })
}

test "a short run that went at night uses no allowance, even if a new time zone makes that day" {
  with_server(at: "2027-01-07T20:00", () => {
    for _ in 0..4 { _ = submit("ames", lasting(30, "night")) }
    set_clock("2027-01-07T23:00")

    // Those runs were from 14:04 to 16:04 there, and it's now 17:00.
    restart(["ames"], after: :sigterm, settings: ["TZ=EST5"])
    expect submit("ames", proton).starts_with("OK run 5 day start=2027-01-07T17:04-05:00 ")
    expect has_booked("ames", 6)
    expect send("ames", "STATUS 1").contains("run 1 ames done night start=2027-01-07T14:04-05:00 ")
  })
}

// ## Any queue, in any zone

table TubeLength | minutes: Int {
  brief          | 6
  longest_short  | 30
  long           | 65
}

type Tubes = List<(TubeLength, shifts.Choice)> where 1 <= it.size <= 6
type QuarterHours = Int where -52 <= it <= 52
type Downtime = Int where 0 <= it <= 14 * 60

test "in any new zone, runs wait for their own hours, none is lost or moved once begun, and offers hold" (
  tubes: Tubes,
  east_of_berlin: QuarterHours,
  minutes_down: Downtime,
) {
  jump = 15 * east_of_berlin
  ahead = 60 + jump
  lab = "LAB{if ahead < 0 { "+" } else { "-" }}{ahead.abs() / 60}:{(ahead.abs() % 60).zero_pad(2)}"
  with_server(at: nine, () => {
    for i, (length, choice) in tubes {
      _ = submit(all_groups[i % 2], lasting(length.minutes, choice.name))
    }

    move_clock(minutes_down * 1m)
    before = shown_runs()
    restart(after: :kill, settings: ["TZ={lab}"])

    after = shown_runs()
    expect after.map(run => run.id).sorted() == before.map(run => run.id).sorted()
    for run in before.filter(run => run.progress == "running") {
      kept = after.first_where(other => other.id == run.id) else panic("no run was lost")
      expect kept.progress == "running" and kept.shift == run.shift
      expect utc(kept.start) == utc(run.start) + jump and utc(kept.finish) == utc(run.finish) + jump
    }

    for run in after.filter(run => run.progress == "waiting") {
      opens = if run.shift == "day" { 8 * 60 } else { 20 * 60 }
      (begins, ends) = (utc(run.start), utc(run.finish))
      expect (begins - opens) % (24 * 60) + ends - begins <= 12 * 60
    }

    offered = get_offer("cori", proton).strip_prefix("OK offer ") else panic("there's an offer")
    starts = utc(offered.words().list()[1].trim_prefix("start=")[..16]) - ahead
    move_clock(shifts.moment_of(starts - 1) - Clock.now())
    expect send("cori", "CONFIRM") == "OK run {tubes.size + 1} {offered}"
  })
}
