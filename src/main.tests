// These tests run the real main on a simulated network, disk and clock.
import tasks
import server/scenarios {
  checkpoint, close, move_clock, send_sigterm, set_disk_fault, wait, write_bytes,
}
import ./scenarios/steps {
  all_groups, ask_as_onlooker, carbon, get_offer, has_booked, lasting, nine, offer_and_confirm,
  outcome, planned, proton, restart, send, send_all, set_clock, sign_in, submit, today, token_of,
  whole_night, with_server,
}

with scenarios

test "a chemist's typing mistake leaves the connection open, until QUIT" {
  with_server(() => {
    expect send("chemist", "help\r").contains("\nLOGIN token ")
    sign_in("chemist", "ames")
    expect send("chemist", "TUEB a cdcl3") == "ERR unknown there is no such command"
    expect send("chemist", "TUBE a").starts_with("ERR usage ")
    reply = write_bytes("chemist", "QUIT\n", 1s)
    expect reply.bytes() == "OK goodbye\n" and reply.is_closed()
  })
}

test "a chemist who pauses in the middle of a line keeps the draft" {
  with_server(() => {
    sign_in("chemist", "ames")
    send_all("chemist", ["TUBE a cdcl3", "ADD proton"])
    _ = write_bytes("chemist", "SET 1 scans ", 1s)
    wait(2m)
    expect send("chemist", "32").contains(" scans=32 ")
  })
}

test "wherever a caller falls silent, the connection lasts for 15 minutes and no longer" {
  (earlier, line, reply) = each(
    (List<Text>(), "LOGIN {token_of("ames")}", "OK group ames"),
    (["LOGIN {token_of("ames")}", "TUBE a cdcl3"], "DRAFT", "OK 3 lines\ntube a cdcl3\n"),
  )
  typed = each(0, 1, line.size)
  is_in_time = each(true, false)
  with_server(() => {
    send_all("chemist", earlier)
    _ = write_bytes("chemist", line[..typed], 1s)
    wait(if is_in_time { 15m - 5s } else { 15m + 5s }, jumps: 10)
    expect write_bytes("chemist", "", 1s).is_closed() == not is_in_time
    if is_in_time { expect send("chemist", line[typed..]).starts_with(reply) }
  })
}

test "a line that's too long closes the connection" {
  with_server(() => {
    reply = write_bytes("stranger", "TUBE {"a".repeat(2_000)} cdcl3\n", 1s)
    expect reply.bytes() == "ERR line the line is too long\n"
    expect reply.is_closed()
  })
}

test "a shutdown doesn't wait for an idle caller" {
  with_server(() => {
    sign_in("idle", "ames")
    since = checkpoint()
    send_sigterm()
    expect since.exit_codes() == [0]
    expect checkpoint().at - since.at < 1_000
  })
}

// ## Aborting a run

// It's then 20:10, and ames's run has been running for ten minutes, with bose's waiting.
fn begin_the_night() {
  set_clock("2027-01-07T09:00")
  expect submit("ames", carbon(11_000)) == "OK run 1 {whole_night}"
  expect submit("bose", carbon(1_024))
    == "OK run 2 night start=2027-01-08T06:30+01:00 finish=2027-01-08T07:35+01:00"
  sign_in("facility", "facility")
  set_clock("2027-01-07T20:10")
}

// What bose sees of the first run, the maintenance and the queue.
fn night_as_shown() -> List<Text> {
  sign_in("bose", "bose")
  ["STATUS 1", "MAINTENANCE", "QUEUE"].map(request => send("bose", request))
}

fn night_after_abort() -> List<Text> {
  [
    "OK 1 line\nrun 1 ames aborted night {today("20:00", "20:11")}",
    "OK 1 line\nperiod 1 start=2027-01-07T20:11+01:00 end=2027-01-07T22:00+01:00 probe fault",
    "OK 1 line\nrun 2 bose waiting night {today("22:00", "23:05")} tube=bose-tube",
  ]
}

test "the facility aborts a run and closes the instrument, and later reopens it" {
  with_server(() => {
    begin_the_night()
    expect send("facility", "HELP").contains("\nABORT run end reason ")
    confirmed = send("ames", "STATUS 1")
    expect send("facility", "ABORT 1 2027-01-07T22:00 probe fault") == "OK period 1"
    expect night_as_shown() == night_after_abort()
    aborted = "aborted night {today("20:00", "20:11")}"
    expect send("ames", "STATUS 1") == confirmed.replace("running {whole_night}", aborted)

    restart(["ames", "bose", "facility"])
    expect night_as_shown() == night_after_abort()

    for group in ["ames", "facility"] { sign_in(group, group) }
    set_clock("2027-01-07T20:30")
    expect outcome("facility", "ABORT 1 2027-01-07T23:00 again") == "state"
    send_all("facility", ["REOPEN 1"])
    expect send("ames", "QUEUE") == "OK 1 line\nrun 2 bose waiting night {today("20:34", "21:39")}"
    expect send("bose", "STATUS 1") == "OK 1 line\nrun 1 ames {aborted}"
    expect send("ames", "ALLOWANCE") == "OK allowance 2027-01-08 booked=0 limit=120"
  })
}

test "a day run can be aborted from its first minute to its last, and uses only what it took" {
  (time, word, progress, finish, booked) = each(
    ("09:03", "state", "waiting", "09:19", 15),
    ("09:04", "OK", "aborted", "09:05", 1),
    ("09:08", "OK", "aborted", "09:09", 5),
    ("09:18", "OK", "aborted", "09:19", 15),
    ("09:19", "state", "done", "09:19", 15),
  )
  with_server(at: nine, () => {
    expect submit("ames", ["ADD hsqc"]) == "OK run 1 day {today("09:04", "09:19")}"
    sign_in("facility", "facility")
    set_clock("2027-01-07T{time}")
    expect outcome("facility", "ABORT 1 2027-01-07T09:30 cracked tube") == word
    expect send("ames", "STATUS 1").lines()[1]
      == "run 1 ames {progress} day {today("09:04", finish)}"
    expect send("ames", "ALLOWANCE") == "OK allowance 2027-01-07 booked={booked} limit=120"
  })
}

test "a refused ABORT is told why, and changes nothing" {
  with_server(() => {
    begin_the_night()
    before = night_as_shown()
    expect before[..2] == ["OK 1 line\nrun 1 ames running {whole_night}", "OK 0 lines"]
    for group in all_groups.filter(group => group != "facility") {
      sign_in("caller", group)
      expect outcome("caller", "ABORT 1 2027-01-07T22:00 x") == "facility"
    }

    for (arguments, word) in [
      ("2 2027-01-07T22:00 x", "state"),
      ("9 2027-01-07T22:00 x", "missing"),
      ("1 2027-01-07T20:11 x", "period"),
      ("1 9999-12-31T23:59 x", "period"),
      ("1 tonight x", "time"),
      ("1 2027-01-07T22:00 {"x".repeat(81)}", "reason"),
      ("1 2027-01-07T22:00", "usage"),
      ("one 2027-01-07T22:00 x", "usage"),
    ] {
      expect outcome("facility", "ABORT {arguments}") == word
    }

    expect night_as_shown() == before
    expect send("facility", "ABORT 1 2027-01-07T20:12 x") == "OK period 1"
  })
}

test "a run keeps running if there's no room for ABORT's period" {
  with_server(() => {
    begin_the_night()
    for _ in 0..200 {
      send_all("facility", ["CLOSE 2027-03-01T09:00 2027-03-01T11:00 fill"])
    }

    before = night_as_shown()
    expect outcome("facility", "ABORT 1 2027-01-07T22:00 x") == "closures"
    expect night_as_shown() == before
    send_all("facility", ["REOPEN 1"])
    expect send("facility", "ABORT 1 2027-01-07T22:00 x") == "OK period 201"
  })
}

test "an aborted run stays aborted whatever the clock says, until it's forgotten like any other" {
  with_server(() => {
    begin_the_night()
    send_all("facility", ["ABORT 1 2027-01-07T22:00 probe fault"])
    for time in ["07T19:00", "07T20:05", "08T07:00", "14T19:00", "15T09:00"] {
      set_clock("2027-01-{time}")
      send_all("ames", ["DATE 2027-01-{time[..2]}"])
      expect submit("ames", proton).starts_with("OK run ")
      expect send("bose", "STATUS 1") == night_after_abort()[0]
      expect not send("bose", "QUEUE").contains("run 1 ")
    }

    move_clock(1h)
    _ = submit("ames", proton)
    expect outcome("bose", "STATUS 1") == "missing"
  })
}

test "a run isn't aborted after a gap until somebody gives the date" {
  with_server(() => {
    sign_in("facility", "facility")
    send_all("facility", ["CLOSE 2027-01-07T09:00 2027-02-01T09:00 repairs"])
    _ = submit("ames", proton)
    set_clock("2027-02-01T09:02")
    expect outcome("facility", "ABORT 1 2027-02-01T10:00 x") == "clock"
    send_all("ames", ["DATE 2027-02-01"])
    expect send("facility", "ABORT 1 2027-02-01T10:00 x") == "OK period 2"
  })
}

test "when two abort a run as a third cancels the next, it's aborted once" {
  with_server(() => {
    begin_the_night()
    sign_in("deputy", "facility")
    abort = "ABORT 1 2027-01-07T22:00 probe fault"
    requests = [("facility", abort), ("deputy", abort), ("bose", "CANCEL 2")]
    outcomes =
      simulate(only: [], () => tasks.map(requests, ((caller, request)) => outcome(caller, request)))
    expect outcomes[..2].sorted() == ["OK", "state"] and outcomes[2] == "OK"
    expect night_as_shown() == night_after_abort()[..2] + ["OK 0 lines"]
  })
}

test "whatever fails, the run is aborted and the instrument closed together or not at all" {
  with_server(() => {
    begin_the_night()
    before = night_as_shown()
    close("bose")
    aborted = simulate(() => outcome("facility", "ABORT 1 2027-01-07T22:00 probe fault"))
    after = night_as_shown()
    expect after == night_after_abort() or (after == before and aborted != "OK")
  })
}

// ## Short runs at night

test "WHEN sets the draft's choice, which stays with the run and is shown only with its tube" {
  with_server(at: nine, () => {
    sign_in("ames", "ames")
    expect outcome("ames", "WHEN night") == "draft"
    send_all("ames", ["TUBE t cdcl3", "ADD proton"])
    expect outcome("ames", "WHEN soon") == "usage"
    expect send("ames", "OFFER") == "OK offer day {today("09:04", "09:10")}"
    tube = """
      tube t cdcl3
      setup 0:04:30
      1 proton 0:01:30 scans=16 delay=1000
      when night
      total 0:06:00
      """
    expect send("ames", "WHEN NIGHT") == "OK 5 lines\n{tube}"
    expect outcome("ames", "CONFIRM") == "offer"
    expect send("ames", "OFFER") == "OK offer night {today("20:00", "20:06")}"
    expect send("ames", "CONFIRM") == "OK run 1 night {today("20:00", "20:06")}"
    expect send("ames", "ALLOWANCE") == "OK allowance 2027-01-07 booked=0 limit=120"
    send_all("ames", ["TUBE u cdcl3", "ADD proton", "OFFER"])
    expect send("ames", "CONFIRM") == "OK run 2 day {today("09:04", "09:10")}"

    restart(["ames"])
    for group in ["ames", "bose"] { sign_in(group, group) }
    run = "run 1 ames waiting night {today("20:00", "20:06")}"
    expect send("ames", "STATUS 1") == "OK 6 lines\n{run}\n{tube}"
    expect send("bose", "STATUS 1") == "OK 1 line\n{run}"
  })
}

test "a choice lasts through edits until the next WHEN or TUBE, and `day` has no line" {
  with_server(() => {
    expect send("ames", "HELP").contains("\nWHEN day|night|either ")
    sign_in("ames", "ames")
    plain = send("ames", "TUBE a cdcl3")
    expect send("ames", "when Either")
      == "OK 4 lines\ntube a cdcl3\nsetup 0:03:00\nwhen either\ntotal 0:03:00"
    for request in ["ADD proton", "SET 1 scans 8", "DRAFT", "DROP 1"] {
      expect send("ames", request).contains("\nwhen either\ntotal ")
    }

    expect send("ames", each("WHEN day", "TUBE a cdcl3")) == plain
  })
}

test "WHEN withdraws an offer even if the choice is the same, but not if it's refused" {
  (request, word, confirmed) = each(
    ("WHEN day", "OK", "offer"),
    ("WHEN", "usage", "OK"),
    ("WHEN spare", "usage", "OK"),
    ("WHEN day night", "usage", "OK"),
  )
  with_server(() => {
    _ = get_offer("ames", proton)
    expect outcome("ames", request) == word
    expect outcome("ames", "CONFIRM") == confirmed
  })
}

test "a long run keeps and shows its choice, but goes at night whatever that is" {
  choice = each("night", "either")
  with_server(() => {
    _ = get_offer("ames", ["ADD noesy"])
    send_all("ames", ["WHEN {choice}", "OFFER"])
    expect send("ames", "CONFIRM") == "OK run 1 night {today("20:00", "21:24")}"
    expect send("ames", "STATUS 1").ends_with("\nwhen {choice}\ntotal 1:24:00")
  })
}

test "`either` runs beyond the allowance go at night, and move to the day if it's freed" {
  with_server(at: nine, () => {
    for _ in 0..6 { _ = submit("ames", lasting(30, "either")) }
    expect has_booked("ames", 120)
    _ = submit("ames", lasting(6, "day"))
    expect planned() == [
      "1 day 07T09:04-09:34",
      "2 day 07T09:34-10:04",
      "3 day 07T10:04-10:34",
      "4 day 07T10:34-11:04",
      "5 night 07T20:00-20:30",
      "6 night 07T20:30-21:00",
      "7 day 08T08:00-08:06",
    ]

    send_all("ames", ["CANCEL 2"])
    expect planned() == [
      "1 day 07T09:04-09:34",
      "3 day 07T09:34-10:04",
      "4 day 07T10:04-10:34",
      "5 day 07T10:34-11:04",
      "6 night 07T20:00-20:30",
      "7 day 08T08:00-08:06",
    ]
  })
}

test "spare runs take turns, after the long ones" {
  with_server(at: nine, () => {
    for _ in 0..2 { _ = submit("ames", lasting(6, "night")) }
    _ = submit("bose", lasting(15, "night"))
    expect planned()
      == ["1 night 07T20:00-20:06", "3 night 07T20:06-20:21", "2 night 07T20:21-20:27"]

    _ = submit("cori", lasting(65, "day"))
    _ = submit("ames", lasting(65, "night"))
    expect planned() == [
      "4 night 07T20:00-21:05",
      "5 night 07T21:05-22:10",
      "1 night 07T22:10-22:16",
      "3 night 07T22:16-22:31",
      "2 night 07T22:31-22:37",
    ]
  })
}

test "spare runs fill the gaps that no long run fits, before maintenance and before morning" {
  with_server(at: nine, () => {
    sign_in("facility", "facility")
    send_all("facility", ["CLOSE 2027-01-07T20:40 2027-01-07T21:00 fill"])
    expect submit("bose", carbon(11_000))
      == "OK run 1 night start=2027-01-07T21:00+01:00 finish=2027-01-08T07:30+01:00"
    for (group, minutes) in [("ames", 30), ("ames", 15), ("ames", 6), ("cori", 6), ("ames", 15)] {
      _ = submit(group, lasting(minutes, "night"))
    }

    expect planned() == [
      "2 night 07T20:00-20:30",
      "5 night 07T20:30-20:36",
      "1 night 07T21:00-07:30",
      "3 night 08T07:30-07:45",
      "4 night 08T07:45-07:51",
      "6 night 08T20:00-20:15",
    ]
  })
}

test "an `either` run that doesn't fit before the evening goes at night, with those behind it" {
  with_server(at: "2027-01-07T19:50", () => {
    for (group, minutes) in [("ames", 15), ("ames", 6), ("bose", 6)] {
      _ = submit(group, lasting(minutes, "either"))
    }

    expect planned() == ["3 day 07T19:54-20:00", "1 night 07T20:00-20:15", "2 night 07T20:15-20:21"]
    expect has_booked("ames", 0)
  })
}

test "a run that doesn't fit before morning goes by day if it may, and otherwise the next night" {
  with_server(at: "2027-01-08T07:50", () => {
    _ = submit("ames", lasting(15, "either"))
    _ = submit("bose", lasting(15, "night"))
    _ = submit("cori", lasting(6, "night"))
    expect planned() == ["3 night 08T07:54-08:00", "1 day 08T08:00-08:15", "2 night 08T20:00-20:15"]
  })
}

test "an aborted spare run stays a night run, and counts as a spare turn and not a long one" {
  restarts_first = each(false, true)
  with_server(at: nine, () => {
    for (group, minutes) in [("ames", 15), ("ames", 6), ("bose", 6)] {
      _ = submit(group, lasting(minutes, "night"))
    }

    set_clock("2027-01-07T20:04")
    sign_in("facility", "facility")
    send_all("facility", ["ABORT 1 2027-01-07T21:00 cracked tube"])
    aborted = "OK 1 line\nrun 1 ames aborted night {today("20:00", "20:05")}"
    expect send("bose", "STATUS 1") == aborted
    expect planned() == ["3 night 07T21:00-21:06", "2 night 07T21:06-21:12"]

    if restarts_first { restart(["ames"]) }
    for group in ["ames", "cori"] { _ = submit(group, lasting(65, "day")) }
    plan = planned()
    expect plan == [
      "4 night 07T21:00-22:05",
      "5 night 07T22:05-23:10",
      "3 night 07T23:10-23:16",
      "2 night 07T23:16-23:22",
    ]

    restart()
    expect planned() == plan and ask_as_onlooker("STATUS 1") == aborted
  })
}

test "a long run goes before a spare one that's ready in the same minute" {
  with_server(at: "2027-01-07T21:00", () => {
    _ = submit("ames", lasting(15, "night"))
    expect planned() == ["1 night 07T21:04-21:19"]
    _ = submit("bose", lasting(65, "day"))
    expect planned() == ["2 night 07T21:04-22:09", "1 night 07T22:09-22:24"]
  })
}

test "the instrument isn't held idle for a long run, whose offer is good until its start" {
  with_server(at: "2027-01-07T21:00", () => {
    _ = submit("ames", lasting(15, "night"))
    set_clock("2027-01-07T21:01")
    sign_in("bose", "bose")
    send_all("bose", ["TUBE t cdcl3", "ADD carbon", "SET 1 scans 1024"])
    expect send("bose", "OFFER") == "OK offer night {today("21:19", "22:24")}"
    set_clock("2027-01-07T21:10")
    expect send("bose", "CONFIRM") == "OK run 2 night {today("21:19", "22:24")}"
  })
}

test "when members confirm `either` runs at once, one gets the last of the allowance" {
  with_server(at: nine, () => {
    for _ in 0..3 { _ = submit("ames", lasting(30, "day")) }
    members = ["one", "two"]
    for member in members {
      sign_in(member, "ames")
      send_all(member, ["TUBE t cdcl3", "ADD carbon", "SET 1 scans 416", "WHEN either", "OFFER"])
    }

    outcomes = simulate(only: [], () => tasks.map(members, member => outcome(member, "CONFIRM")))
    expect outcomes.sorted() == ["OK", "changed"]
    expect planned()[3..] == ["4 day 07T10:34-11:04"] and has_booked("ames", 120)
  })
}

// ## Copying a run

test "COPY drafts a run's experiments, values and choice for another tube" {
  with_server(at: nine, () => {
    expect submit("ames", ["ADD hsqc", "SET 2 scans 4", "WHEN either"])
      == "OK run 1 day {today("09:04", "09:26")}"
    original = send("ames", "STATUS 1")
    expect send("ames", "HELP").contains("\nCOPY run label solvent ")
    expect send("ames", "COPY 1 b DMSO") == """
      OK 6 lines
      tube b dmso
      setup 0:07:00
      1 proton 0:01:30 scans=16 delay=1000
      2 hsqc 0:14:05 scans=4 increments=128 delay=1500
      when either
      total 0:23:00
      """
    expect offer_and_confirm("ames") == "OK run 2 day {today("09:26", "09:49")}"
    expect send("ames", "STATUS 1") == original
  })
}

test "an aborted run is copied in full, and stays aborted" {
  with_server(at: nine, () => {
    expect submit("ames", ["ADD carbon", "SET 1 scans 11000"]) == "OK run 1 {whole_night}"
    set_clock("2027-01-07T20:10")
    sign_in("facility", "facility")
    send_all("facility", ["ABORT 1 2027-01-07T21:00 probe fault"])
    expect send("ames", "COPY 1 ames-tube cdcl3").ends_with("\ntotal 10:30:00")
    expect offer_and_confirm("ames")
      == "OK run 2 night start=2027-01-07T21:00+01:00 finish=2027-01-08T07:30+01:00"
    expect send("ames", "STATUS 1").lines()[1]
      == "run 1 ames aborted night {today("20:00", "20:11")}"
  })
}

test "a copy's length is for its own solvent, and COPY withdraws an offer" {
  with_server(at: nine, () => {
    expect submit("ames", ["ADD carbon", "SET 1 scans 416"])
      == "OK run 1 day {today("09:04", "09:34")}"
    set_clock("2027-01-07T09:10")
    draft = send("ames", "COPY 1 b d2o")
    expect draft.contains("\nsetup 0:08:00\n") and draft.ends_with("\ntotal 0:32:00")
    expect send("ames", "OFFER") == "OK offer night {today("20:00", "20:32")}"
    expect send("ames", "COPY 1 b acetone").ends_with("\ntotal 0:30:00")
    expect outcome("ames", "CONFIRM") == "offer"
    expect send("ames", "OFFER") == "OK offer day {today("09:34", "10:04")}"
  })
}

test "editing a copy leaves the run alone, and canceling the run leaves the copy alone" {
  with_server(at: nine, () => {
    expect submit("ames", ["ADD proton", "ADD fluorine", "ADD proton", "SET 3 scans 64"])
      == "OK run 1 day {today("09:04", "09:18")}"
    before = ["STATUS 1", "QUEUE"].map(request => send("ames", request))
    expect send("ames", "COPY 1 b cdcl3") == """
      OK 6 lines
      tube b cdcl3
      setup 0:06:00
      1 proton 0:01:30 scans=16 delay=1000
      2 fluorine 0:00:34 scans=16 delay=1000
      3 proton 0:05:30 scans=64 delay=1000
      total 0:14:00
      """
    send_all("ames", ["DROP 2", "SET 1 scans 8", "WHEN night"])
    draft = send("ames", "DRAFT")
    expect draft.ends_with("\ntotal 0:11:00")
    expect ["STATUS 1", "QUEUE"].map(request => send("ames", request)) == before

    send_all("ames", ["CANCEL 1"])
    expect send("ames", "DRAFT") == draft
    expect offer_and_confirm("ames") == "OK run 2 night {today("20:00", "20:11")}"
    expect outcome("ames", "COPY 1 c cdcl3") == "missing"
  })
}

test "a refused COPY is told why, and leaves the draft and the offer as they were" {
  with_server(at: nine, () => {
    _ = submit("ames", proton)
    send_all("ames", ["TUBE b cdcl3", "ADD hsqc"])
    expect send("ames", "OFFER") == "OK offer day {today("09:10", "09:25")}"
    draft = send("ames", "DRAFT")
    too_long = "c".repeat(41)
    for (arguments, word) in [
      ("1 c", "usage"),
      ("1 c cdcl3 cdcl3", "usage"),
      ("one c cdcl3", "usage"),
      ("one {too_long} water", "usage"),
      ("99999999999999999999 c cdcl3", "usage"),
      ("9 {too_long} water", "label"),
      ("9 c water", "solvent"),
      ("9 c cdcl3", "missing"),
      ("0 c cdcl3", "missing"),
    ] {
      expect outcome("ames", "COPY {arguments}") == word
    }

    expect send("ames", "CONFIRM") == "OK run 2 day {today("09:10", "09:25")}"
    expect send("ames", "STATUS 2").lines()[2..] == draft.lines()[1..]
  })
}

test "a finished run can be copied after a gap, which COPY doesn't end" {
  with_server(at: nine, () => {
    expect submit("ames", ["ADD proton", "WHEN night"])
      == "OK run 1 night {today("20:00", "20:06")}"
    set_clock("2027-01-14T10:00")
    restart(["ames"])
    sign_in("ames", "ames")
    draft = send("ames", "COPY 1 b cdcl3")
    expect draft.starts_with("OK 5 lines\n") and draft.ends_with("\nwhen night\ntotal 0:06:00")
    expect outcome("ames", "OFFER") == "clock"
    send_all("ames", ["DATE 2027-01-14"])
    expect send("ames", "OFFER")
      == "OK offer night start=2027-01-14T20:00+01:00 finish=2027-01-14T20:06+01:00"
  })
}

test "only a run's group and the facility can copy it, and the copy is the caller's" {
  (owner, caller) = (each(all_groups), each(all_groups))
  is_allowed = caller == owner or caller == "facility"
  with_server(() => {
    _ = submit(owner, proton)
    _ = get_offer(caller, ["ADD hsqc"])
    draft = send(caller, "DRAFT")
    expect outcome(caller, "COPY 1 b water") == "solvent"
    if is_allowed {
      expect send(caller, "COPY 1 b cdcl3").starts_with("OK 4 lines\ntube b cdcl3\n")
      expect offer_and_confirm(caller) == "OK run 2 day {today("09:09", "09:15")}"
    } else {
      expect outcome(caller, "COPY 1 b cdcl3") == "foreign"
      expect send(caller, "DRAFT") == draft
      expect send(caller, "CONFIRM") == "OK run 2 day {today("09:09", "09:24")}"
    }

    expect send(caller, "STATUS 2").lines()[1].starts_with("run 2 {caller} waiting ")
  })
}

test "a run that has been forgotten can't be copied, though its copy can" {
  with_server(() => {
    _ = submit("ames", ["ADD noesy", "SET 2 mixing 300", "SET 2 increments 64", "SET 1 delay 100"])
    draft = send("ames", "COPY 1 b cdcl3")
    for id in 2..=4 {
      move_clock(5 * 24h)
      expect offer_and_confirm("ames").starts_with("OK run {id} ")
      expect send("ames", "COPY {id} b cdcl3") == draft
    }

    expect outcome("ames", "COPY 1 b cdcl3") == "missing"
  })
}

test "COPY works while nothing can be saved" {
  with_server(() => {
    _ = submit("ames", proton)
    set_disk_fault(:full)
    expect outcome("ames", "COPY 1 b cdcl3") == "OK"
    send_all("ames", ["OFFER"])
    expect send("ames", "CONFIRM").starts_with("ERR down ")
  })
}

test "when members copy a run as it's canceled, each gets all of it or keeps the old draft" {
  with_server(() => {
    _ = submit("ames", ["ADD hsqc", "SET 2 scans 4", "WHEN either"])
    copied = send("ames", "COPY 1 b dmso")
    members = ["one", "two"]
    for member in members { sign_in(member, "ames") }
    drafts = members.map(member => send(member, "TUBE {member} cdcl3"))
    requests = [("one", "COPY 1 b dmso"), ("two", "COPY 1 b dmso"), ("ames", "CANCEL 1")]
    outcomes =
      simulate(only: [], () => tasks.map(requests, ((caller, request)) => outcome(caller, request)))
    for i, member in members {
      after = (outcomes[i], send(member, "DRAFT"))
      expect after == ("OK", copied) or after == ("missing", drafts[i])
    }

    expect outcomes[2] == "OK" and send("ames", "QUEUE") == "OK 0 lines"
  })
}
