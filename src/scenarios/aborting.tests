// ABORT, which stops a run and adds a maintenance period.
import tasks
import server/scenarios { close, move_clock }
import ./steps {
  all_groups, ask_as_onlooker, carbon, lasting, nine, outcome, planned, proton, restart, send,
  send_all, set_clock, sign_in, submit, today, whole_night, with_server,
}

with scenarios

// It's then 20:10, and ames's run has been running for ten minutes, with bose's waiting.
fn begin_the_night() {
  set_clock("2027-01-07T09:00")
  expect submit("ames", carbon(11_000)) == "OK run 1 {whole_night}"
  expect submit("bose", carbon(1_024))
    == "OK run 2 night start=2027-01-08T06:30+01:00 finish=2027-01-08T07:35+01:00"
  sign_in("facility", "facility")
  set_clock("2027-01-07T20:10")
}

// What bose sees of the first run, the maintenance and the queue.
fn night_as_shown() -> List<Text> {
  sign_in("bose", "bose")
  ["STATUS 1", "MAINTENANCE", "QUEUE"].map(request => send("bose", request))
}

fn night_after_abort() -> List<Text> {
  [
    "OK 1 line\nrun 1 ames aborted night {today("20:00", "20:11")}",
    "OK 1 line\nperiod 1 start=2027-01-07T20:11+01:00 end=2027-01-07T22:00+01:00 probe fault",
    "OK 1 line\nrun 2 bose waiting night {today("22:00", "23:05")} tube=bose-tube",
  ]
}

test "the facility aborts a run and closes the instrument, and later reopens it" {
  with_server(() => {
    begin_the_night()
    expect send("facility", "HELP").contains("\nABORT run end reason ")
    confirmed = send("ames", "STATUS 1")
    expect send("facility", "ABORT 1 2027-01-07T22:00 probe fault") == "OK period 1"
    expect night_as_shown() == night_after_abort()
    aborted = "aborted night {today("20:00", "20:11")}"
    expect send("ames", "STATUS 1") == confirmed.replace("running {whole_night}", aborted)

    restart(["ames", "bose", "facility"])
    expect night_as_shown() == night_after_abort()

    for group in ["ames", "facility"] { sign_in(group, group) }
    set_clock("2027-01-07T20:30")
    expect outcome("facility", "ABORT 1 2027-01-07T23:00 again") == "state"
    send_all("facility", ["REOPEN 1"])
    expect send("ames", "QUEUE") == "OK 1 line\nrun 2 bose waiting night {today("20:34", "21:39")}"
    expect send("bose", "STATUS 1") == "OK 1 line\nrun 1 ames {aborted}"
    expect send("ames", "ALLOWANCE") == "OK allowance 2027-01-08 booked=0 limit=120"
  })
}

test "a day run can be aborted from its first minute to its last, and uses only what it took" {
  (time, word, progress, finish, booked) = each(
    ("09:03", "state", "waiting", "09:19", 15),
    ("09:04", "OK", "aborted", "09:05", 1),
    ("09:08", "OK", "aborted", "09:09", 5),
    ("09:18", "OK", "aborted", "09:19", 15),
    ("09:19", "state", "done", "09:19", 15),
  )
  with_server(at: nine, () => {
    expect submit("ames", ["ADD hsqc"]) == "OK run 1 day {today("09:04", "09:19")}"
    sign_in("facility", "facility")
    set_clock("2027-01-07T{time}")
    expect outcome("facility", "ABORT 1 2027-01-07T09:30 cracked tube") == word
    expect send("ames", "STATUS 1").lines()[1]
      == "run 1 ames {progress} day {today("09:04", finish)}"
    expect send("ames", "ALLOWANCE") == "OK allowance 2027-01-07 booked={booked} limit=120"
  })
}

test "a refused ABORT is told why, and changes nothing" {
  with_server(() => {
    begin_the_night()
    before = night_as_shown()
    expect before[..2] == ["OK 1 line\nrun 1 ames running {whole_night}", "OK 0 lines"]
    for group in all_groups.filter(group => group != "facility") {
      sign_in("caller", group)
      expect outcome("caller", "ABORT 1 2027-01-07T22:00 x") == "facility"
    }

    for (arguments, word) in [
      ("2 2027-01-07T22:00 x", "state"),
      ("9 2027-01-07T22:00 x", "missing"),
      ("1 2027-01-07T20:11 x", "period"),
      ("1 9999-12-31T23:59 x", "period"),
      ("1 tonight x", "time"),
      ("1 2027-01-07T22:00 {"x".repeat(81)}", "reason"),
      ("1 2027-01-07T22:00", "usage"),
      ("one 2027-01-07T22:00 x", "usage"),
    ] {
      expect outcome("facility", "ABORT {arguments}") == word
    }

    expect night_as_shown() == before
    expect send("facility", "ABORT 1 2027-01-07T20:12 x") == "OK period 1"
  })
}

test "another group's ABORT is refused before its run is looked for" {
  with_server(at: nine, () => {
    sign_in("ames", "ames")
    expect send("ames", "ABORT 1 2027-01-07T10:00 x")
      == "ERR facility only the facility can change maintenance"
  })
}

test "a run keeps running if there's no room for ABORT's period" {
  with_server(() => {
    begin_the_night()
    for _ in 0..200 {
      send_all("facility", ["CLOSE 2027-03-01T09:00 2027-03-01T11:00 fill"])
    }

    before = night_as_shown()
    expect outcome("facility", "ABORT 1 2027-01-07T22:00 x") == "closures"
    expect night_as_shown() == before
    send_all("facility", ["REOPEN 1"])
    expect send("facility", "ABORT 1 2027-01-07T22:00 x") == "OK period 201"
  })
}

test "an aborted run stays aborted whatever the clock says, until it's forgotten like any other" {
  with_server(() => {
    begin_the_night()
    send_all("facility", ["ABORT 1 2027-01-07T22:00 probe fault"])
    for time in ["07T19:00", "07T20:05", "08T07:00", "14T19:00", "15T09:00"] {
      set_clock("2027-01-{time}")
      send_all("ames", ["DATE 2027-01-{time[..2]}"])
      expect submit("ames", proton).starts_with("OK run ")
      expect send("bose", "STATUS 1") == night_after_abort()[0]
      expect not send("bose", "QUEUE").contains("run 1 ")
    }

    move_clock(1h)
    _ = submit("ames", proton)
    expect outcome("bose", "STATUS 1") == "missing"
  })
}

test "a run isn't aborted with the clock out of range, until somebody gives the date" {
  with_server(() => {
    sign_in("facility", "facility")
    send_all("facility", ["CLOSE 2027-01-07T09:00 2027-02-01T09:00 repairs"])
    _ = submit("ames", proton)
    set_clock("2027-02-01T09:02")
    expect outcome("facility", "ABORT 1 2027-02-01T10:00 x") == "clock"
    send_all("ames", ["DATE 2027-02-01"])
    expect send("facility", "ABORT 1 2027-02-01T10:00 x") == "OK period 2"
  })
}

test "when two abort a run as a third cancels the next, it's aborted once" {
  with_server(() => {
    begin_the_night()
    sign_in("deputy", "facility")
    abort = "ABORT 1 2027-01-07T22:00 probe fault"
    requests = [("facility", abort), ("deputy", abort), ("bose", "CANCEL 2")]
    outcomes =
      simulate(only: [], () => tasks.map(requests, ((caller, request)) => outcome(caller, request)))
    expect outcomes[..2].sorted() == ["OK", "state"] and outcomes[2] == "OK"
    expect night_as_shown() == night_after_abort()[..2] + ["OK 0 lines"]
  })
}

test "whatever fails, the run is aborted and the instrument closed together or not at all" {
  with_server(() => {
    begin_the_night()
    before = night_as_shown()
    close("bose")
    aborted = simulate(() => outcome("facility", "ABORT 1 2027-01-07T22:00 probe fault"))
    after = night_as_shown()
    expect after == night_after_abort() or (after == before and aborted != "OK")
  })
}

test "an aborted spare run stays a night run, and counts as a spare turn and not a long one" {
  restarts_first = each(false, true)
  with_server(at: nine, () => {
    for (group, minutes) in [("ames", 15), ("ames", 6), ("bose", 6)] {
      _ = submit(group, lasting(minutes, "night"))
    }

    set_clock("2027-01-07T20:04")
    sign_in("facility", "facility")
    send_all("facility", ["ABORT 1 2027-01-07T21:00 cracked tube"])
    aborted = "OK 1 line\nrun 1 ames aborted night {today("20:00", "20:05")}"
    expect send("bose", "STATUS 1") == aborted
    expect planned() == ["3 night 07T21:00-21:06", "2 night 07T21:06-21:12"]

    if restarts_first { restart(["ames"]) }
    for group in ["ames", "cori"] { _ = submit(group, lasting(65, "day")) }
    plan = planned()
    expect plan == [
      "4 night 07T21:00-22:05",
      "5 night 07T22:05-23:10",
      "3 night 07T23:10-23:16",
      "2 night 07T23:16-23:22",
    ]

    restart()
    expect planned() == plan and ask_as_onlooker("STATUS 1") == aborted
  })
}
