// These tests run the real main on a simulated network, disk and clock.
import tasks
import server/scenarios { checkpoint, move_clock, send_sigterm, set_disk_fault, wait, write_bytes }
import ./scenarios/steps {
  all_groups, carbon, get_offer, has_booked, lasting, nine, offer_and_confirm, outcome, planned,
  proton, restart, send, send_all, set_clock, sign_in, submit, today, token_of, whole_night,
  with_server,
}

with scenarios

test "a chemist's typing mistake leaves the connection open, until QUIT" {
  with_server(() => {
    expect send("chemist", "help\r").contains("\nLOGIN token ")
    sign_in("chemist", "ames")
    expect send("chemist", "TUEB a cdcl3") == "ERR unknown there is no such command"
    expect send("chemist", "TUBE a").starts_with("ERR usage ")
    reply = write_bytes("chemist", "QUIT\n", 1s)
    expect reply.bytes() == "OK goodbye\n" and reply.is_closed()
  })
}

test "a chemist who pauses in the middle of a line keeps the draft" {
  with_server(() => {
    sign_in("chemist", "ames")
    send_all("chemist", ["TUBE a cdcl3", "ADD proton"])
    _ = write_bytes("chemist", "SET 1 scans ", 1s)
    wait(2m)
    expect send("chemist", "32").contains(" scans=32 ")
  })
}

test "wherever a caller falls silent, the connection lasts for 15 minutes and no longer" {
  (earlier, line, reply) = each(
    (List<Text>(), "LOGIN {token_of("ames")}", "OK group ames"),
    (["LOGIN {token_of("ames")}", "TUBE a cdcl3"], "DRAFT", "OK 3 lines\ntube a cdcl3\n"),
  )
  typed = each(0, 1, line.size)
  is_in_time = each(true, false)
  with_server(() => {
    send_all("chemist", earlier)
    _ = write_bytes("chemist", line[..typed], 1s)
    wait(if is_in_time { 15m - 5s } else { 15m + 5s }, jumps: 10)
    expect write_bytes("chemist", "", 1s).is_closed() == not is_in_time
    if is_in_time { expect send("chemist", line[typed..]).starts_with(reply) }
  })
}

test "a line that's too long closes the connection" {
  with_server(() => {
    reply = write_bytes("stranger", "TUBE {"a".repeat(2_000)} cdcl3\n", 1s)
    expect reply.bytes() == "ERR line the line is too long\n"
    expect reply.is_closed()
  })
}

test "a shutdown doesn't wait for an idle caller" {
  with_server(() => {
    sign_in("idle", "ames")
    since = checkpoint()
    send_sigterm()
    expect since.exit_codes() == [0]
    expect checkpoint().at - since.at < 1_000
  })
}

// ## Short runs at night

test "WHEN sets the draft's choice, which stays with the run and is shown only with its tube" {
  with_server(at: nine, () => {
    sign_in("ames", "ames")
    expect outcome("ames", "WHEN night") == "draft"
    send_all("ames", ["TUBE t cdcl3", "ADD proton"])
    expect outcome("ames", "WHEN soon") == "usage"
    expect send("ames", "OFFER") == "OK offer day {today("09:04", "09:10")}"
    tube = """
      tube t cdcl3
      setup 0:04:30
      1 proton 0:01:30 scans=16 delay=1000
      when night
      total 0:06:00
      """
    expect send("ames", "WHEN NIGHT") == "OK 5 lines\n{tube}"
    expect outcome("ames", "CONFIRM") == "offer"
    expect send("ames", "OFFER") == "OK offer night {today("20:00", "20:06")}"
    expect send("ames", "CONFIRM") == "OK run 1 night {today("20:00", "20:06")}"
    expect send("ames", "ALLOWANCE") == "OK allowance 2027-01-07 booked=0 limit=120"
    send_all("ames", ["TUBE u cdcl3", "ADD proton", "OFFER"])
    expect send("ames", "CONFIRM") == "OK run 2 day {today("09:04", "09:10")}"

    restart(["ames"])
    for group in ["ames", "bose"] { sign_in(group, group) }
    run = "run 1 ames waiting night {today("20:00", "20:06")}"
    expect send("ames", "STATUS 1") == "OK 6 lines\n{run}\n{tube}"
    expect send("bose", "STATUS 1") == "OK 1 line\n{run}"
  })
}

test "a choice lasts through edits until the next WHEN or TUBE, and `day` has no line" {
  with_server(() => {
    expect send("ames", "HELP").contains("\nWHEN day|night|either ")
    sign_in("ames", "ames")
    plain = send("ames", "TUBE a cdcl3")
    expect send("ames", "when Either")
      == "OK 4 lines\ntube a cdcl3\nsetup 0:03:00\nwhen either\ntotal 0:03:00"
    for request in ["ADD proton", "SET 1 scans 8", "DRAFT", "DROP 1"] {
      expect send("ames", request).contains("\nwhen either\ntotal ")
    }

    expect send("ames", each("WHEN day", "TUBE a cdcl3")) == plain
  })
}

test "WHEN withdraws an offer even if the choice is the same, but not if it's refused" {
  (request, word, confirmed) = each(
    ("WHEN day", "OK", "offer"),
    ("WHEN", "usage", "OK"),
    ("WHEN spare", "usage", "OK"),
    ("WHEN day night", "usage", "OK"),
  )
  with_server(() => {
    _ = get_offer("ames", proton)
    expect outcome("ames", request) == word
    expect outcome("ames", "CONFIRM") == confirmed
  })
}

test "a long run keeps and shows its choice, but goes at night whatever that is" {
  choice = each("night", "either")
  with_server(() => {
    _ = get_offer("ames", ["ADD noesy"])
    send_all("ames", ["WHEN {choice}", "OFFER"])
    expect send("ames", "CONFIRM") == "OK run 1 night {today("20:00", "21:24")}"
    expect send("ames", "STATUS 1").ends_with("\nwhen {choice}\ntotal 1:24:00")
  })
}

test "`either` runs beyond the allowance go at night, and move to the day if it's freed" {
  with_server(at: nine, () => {
    for _ in 0..6 { _ = submit("ames", lasting(30, "either")) }
    expect has_booked("ames", 120)
    _ = submit("ames", lasting(6, "day"))
    expect planned() == [
      "1 day 07T09:04-09:34",
      "2 day 07T09:34-10:04",
      "3 day 07T10:04-10:34",
      "4 day 07T10:34-11:04",
      "5 night 07T20:00-20:30",
      "6 night 07T20:30-21:00",
      "7 day 08T08:00-08:06",
    ]

    send_all("ames", ["CANCEL 2"])
    expect planned() == [
      "1 day 07T09:04-09:34",
      "3 day 07T09:34-10:04",
      "4 day 07T10:04-10:34",
      "5 day 07T10:34-11:04",
      "6 night 07T20:00-20:30",
      "7 day 08T08:00-08:06",
    ]
  })
}

test "spare runs take turns, after the long ones" {
  with_server(at: nine, () => {
    for _ in 0..2 { _ = submit("ames", lasting(6, "night")) }
    _ = submit("bose", lasting(15, "night"))
    expect planned()
      == ["1 night 07T20:00-20:06", "3 night 07T20:06-20:21", "2 night 07T20:21-20:27"]

    _ = submit("cori", lasting(65, "day"))
    _ = submit("ames", lasting(65, "night"))
    expect planned() == [
      "4 night 07T20:00-21:05",
      "5 night 07T21:05-22:10",
      "1 night 07T22:10-22:16",
      "3 night 07T22:16-22:31",
      "2 night 07T22:31-22:37",
    ]
  })
}

test "spare runs fill the gaps that no long run fits, before maintenance and before morning" {
  with_server(at: nine, () => {
    sign_in("facility", "facility")
    send_all("facility", ["CLOSE 2027-01-07T20:40 2027-01-07T21:00 fill"])
    expect submit("bose", carbon(11_000))
      == "OK run 1 night start=2027-01-07T21:00+01:00 finish=2027-01-08T07:30+01:00"
    for (group, minutes) in [("ames", 30), ("ames", 15), ("ames", 6), ("cori", 6), ("ames", 15)] {
      _ = submit(group, lasting(minutes, "night"))
    }

    expect planned() == [
      "2 night 07T20:00-20:30",
      "5 night 07T20:30-20:36",
      "1 night 07T21:00-07:30",
      "3 night 08T07:30-07:45",
      "4 night 08T07:45-07:51",
      "6 night 08T20:00-20:15",
    ]
  })
}

test "an `either` run that doesn't fit before the evening goes at night, with those behind it" {
  with_server(at: "2027-01-07T19:50", () => {
    for (group, minutes) in [("ames", 15), ("ames", 6), ("bose", 6)] {
      _ = submit(group, lasting(minutes, "either"))
    }

    expect planned() == ["3 day 07T19:54-20:00", "1 night 07T20:00-20:15", "2 night 07T20:15-20:21"]
    expect has_booked("ames", 0)
  })
}

test "a run that doesn't fit before morning goes by day if it may, and otherwise the next night" {
  with_server(at: "2027-01-08T07:50", () => {
    _ = submit("ames", lasting(15, "either"))
    _ = submit("bose", lasting(15, "night"))
    _ = submit("cori", lasting(6, "night"))
    expect planned() == ["3 night 08T07:54-08:00", "1 day 08T08:00-08:15", "2 night 08T20:00-20:15"]
  })
}

test "a long run goes before a spare one that's ready in the same minute" {
  with_server(at: "2027-01-07T21:00", () => {
    _ = submit("ames", lasting(15, "night"))
    expect planned() == ["1 night 07T21:04-21:19"]
    _ = submit("bose", lasting(65, "day"))
    expect planned() == ["2 night 07T21:04-22:09", "1 night 07T22:09-22:24"]
  })
}

test "the instrument isn't held idle for a long run, whose offer is good until its start" {
  with_server(at: "2027-01-07T21:00", () => {
    _ = submit("ames", lasting(15, "night"))
    set_clock("2027-01-07T21:01")
    sign_in("bose", "bose")
    send_all("bose", ["TUBE t cdcl3", "ADD carbon", "SET 1 scans 1024"])
    expect send("bose", "OFFER") == "OK offer night {today("21:19", "22:24")}"
    set_clock("2027-01-07T21:10")
    expect send("bose", "CONFIRM") == "OK run 2 night {today("21:19", "22:24")}"
  })
}

test "when members confirm `either` runs at once, one gets the last of the allowance" {
  with_server(at: nine, () => {
    for _ in 0..3 { _ = submit("ames", lasting(30, "day")) }
    members = ["one", "two"]
    for member in members {
      sign_in(member, "ames")
      send_all(member, ["TUBE t cdcl3", "ADD carbon", "SET 1 scans 416", "WHEN either", "OFFER"])
    }

    outcomes = simulate(only: [], () => tasks.map(members, member => outcome(member, "CONFIRM")))
    expect outcomes.sorted() == ["OK", "changed"]
    expect planned()[3..] == ["4 day 07T10:34-11:04"] and has_booked("ames", 120)
  })
}

// ## Copying a run

test "COPY drafts a run's experiments, values and choice for another tube" {
  with_server(at: nine, () => {
    expect submit("ames", ["ADD hsqc", "SET 2 scans 4", "WHEN either"])
      == "OK run 1 day {today("09:04", "09:26")}"
    original = send("ames", "STATUS 1")
    expect send("ames", "HELP").contains("\nCOPY run label solvent ")
    expect send("ames", "COPY 1 b DMSO") == """
      OK 6 lines
      tube b dmso
      setup 0:07:00
      1 proton 0:01:30 scans=16 delay=1000
      2 hsqc 0:14:05 scans=4 increments=128 delay=1500
      when either
      total 0:23:00
      """
    expect offer_and_confirm("ames") == "OK run 2 day {today("09:26", "09:49")}"
    expect send("ames", "STATUS 1") == original
  })
}

test "an aborted run is copied in full, and stays aborted" {
  with_server(at: nine, () => {
    expect submit("ames", ["ADD carbon", "SET 1 scans 11000"]) == "OK run 1 {whole_night}"
    set_clock("2027-01-07T20:10")
    sign_in("facility", "facility")
    send_all("facility", ["ABORT 1 2027-01-07T21:00 probe fault"])
    expect send("ames", "COPY 1 ames-tube cdcl3").ends_with("\ntotal 10:30:00")
    expect offer_and_confirm("ames")
      == "OK run 2 night start=2027-01-07T21:00+01:00 finish=2027-01-08T07:30+01:00"
    expect send("ames", "STATUS 1").lines()[1]
      == "run 1 ames aborted night {today("20:00", "20:11")}"
  })
}

test "a copy's length is for its own solvent, and COPY withdraws an offer" {
  with_server(at: nine, () => {
    expect submit("ames", ["ADD carbon", "SET 1 scans 416"])
      == "OK run 1 day {today("09:04", "09:34")}"
    set_clock("2027-01-07T09:10")
    draft = send("ames", "COPY 1 b d2o")
    expect draft.contains("\nsetup 0:08:00\n") and draft.ends_with("\ntotal 0:32:00")
    expect send("ames", "OFFER") == "OK offer night {today("20:00", "20:32")}"
    expect send("ames", "COPY 1 b acetone").ends_with("\ntotal 0:30:00")
    expect outcome("ames", "CONFIRM") == "offer"
    expect send("ames", "OFFER") == "OK offer day {today("09:34", "10:04")}"
  })
}

test "editing a copy leaves the run alone, and canceling the run leaves the copy alone" {
  with_server(at: nine, () => {
    expect submit("ames", ["ADD proton", "ADD fluorine", "ADD proton", "SET 3 scans 64"])
      == "OK run 1 day {today("09:04", "09:18")}"
    before = ["STATUS 1", "QUEUE"].map(request => send("ames", request))
    expect send("ames", "COPY 1 b cdcl3") == """
      OK 6 lines
      tube b cdcl3
      setup 0:06:00
      1 proton 0:01:30 scans=16 delay=1000
      2 fluorine 0:00:34 scans=16 delay=1000
      3 proton 0:05:30 scans=64 delay=1000
      total 0:14:00
      """
    send_all("ames", ["DROP 2", "SET 1 scans 8", "WHEN night"])
    draft = send("ames", "DRAFT")
    expect draft.ends_with("\ntotal 0:11:00")
    expect ["STATUS 1", "QUEUE"].map(request => send("ames", request)) == before

    send_all("ames", ["CANCEL 1"])
    expect send("ames", "DRAFT") == draft
    expect offer_and_confirm("ames") == "OK run 2 night {today("20:00", "20:11")}"
    expect outcome("ames", "COPY 1 c cdcl3") == "missing"
  })
}

test "a refused COPY is told why, and leaves the draft and the offer as they were" {
  with_server(at: nine, () => {
    _ = submit("ames", proton)
    send_all("ames", ["TUBE b cdcl3", "ADD hsqc"])
    expect send("ames", "OFFER") == "OK offer day {today("09:10", "09:25")}"
    draft = send("ames", "DRAFT")
    too_long = "c".repeat(41)
    for (arguments, word) in [
      ("1 c", "usage"),
      ("1 c cdcl3 cdcl3", "usage"),
      ("one c cdcl3", "usage"),
      ("one {too_long} water", "usage"),
      ("99999999999999999999 c cdcl3", "usage"),
      ("9 {too_long} water", "label"),
      ("9 c water", "solvent"),
      ("9 c cdcl3", "missing"),
      ("0 c cdcl3", "missing"),
    ] {
      expect outcome("ames", "COPY {arguments}") == word
    }

    expect send("ames", "CONFIRM") == "OK run 2 day {today("09:10", "09:25")}"
    expect send("ames", "STATUS 2").lines()[2..] == draft.lines()[1..]
  })
}

test "a finished run can be copied after a gap, which COPY doesn't end" {
  with_server(at: nine, () => {
    expect submit("ames", ["ADD proton", "WHEN night"])
      == "OK run 1 night {today("20:00", "20:06")}"
    set_clock("2027-01-14T10:00")
    restart(["ames"])
    sign_in("ames", "ames")
    draft = send("ames", "COPY 1 b cdcl3")
    expect draft.starts_with("OK 5 lines\n") and draft.ends_with("\nwhen night\ntotal 0:06:00")
    expect outcome("ames", "OFFER") == "clock"
    send_all("ames", ["DATE 2027-01-14"])
    expect send("ames", "OFFER")
      == "OK offer night start=2027-01-14T20:00+01:00 finish=2027-01-14T20:06+01:00"
  })
}

test "only a run's group and the facility can copy it, and the copy is the caller's" {
  (owner, caller) = (each(all_groups), each(all_groups))
  is_allowed = caller == owner or caller == "facility"
  with_server(() => {
    _ = submit(owner, proton)
    _ = get_offer(caller, ["ADD hsqc"])
    draft = send(caller, "DRAFT")
    expect outcome(caller, "COPY 1 b water") == "solvent"
    if is_allowed {
      expect send(caller, "COPY 1 b cdcl3").starts_with("OK 4 lines\ntube b cdcl3\n")
      expect offer_and_confirm(caller) == "OK run 2 day {today("09:09", "09:15")}"
    } else {
      expect outcome(caller, "COPY 1 b cdcl3") == "foreign"
      expect send(caller, "DRAFT") == draft
      expect send(caller, "CONFIRM") == "OK run 2 day {today("09:09", "09:24")}"
    }

    expect send(caller, "STATUS 2").lines()[1].starts_with("run 2 {caller} waiting ")
  })
}

test "a run that has been forgotten can't be copied, though its copy can" {
  with_server(() => {
    _ = submit("ames", ["ADD noesy", "SET 2 mixing 300", "SET 2 increments 64", "SET 1 delay 100"])
    draft = send("ames", "COPY 1 b cdcl3")
    for id in 2..=4 {
      move_clock(5 * 24h)
      expect offer_and_confirm("ames").starts_with("OK run {id} ")
      expect send("ames", "COPY {id} b cdcl3") == draft
    }

    expect outcome("ames", "COPY 1 b cdcl3") == "missing"
  })
}

test "COPY works while nothing can be saved" {
  with_server(() => {
    _ = submit("ames", proton)
    set_disk_fault(:full)
    expect outcome("ames", "COPY 1 b cdcl3") == "OK"
    send_all("ames", ["OFFER"])
    expect send("ames", "CONFIRM").starts_with("ERR down ")
  })
}

test "when members copy a run as it's canceled, each gets all of it or keeps the old draft" {
  with_server(() => {
    _ = submit("ames", ["ADD hsqc", "SET 2 scans 4", "WHEN either"])
    copied = send("ames", "COPY 1 b dmso")
    members = ["one", "two"]
    for member in members { sign_in(member, "ames") }
    drafts = members.map(member => send(member, "TUBE {member} cdcl3"))
    requests = [("one", "COPY 1 b dmso"), ("two", "COPY 1 b dmso"), ("ames", "CANCEL 1")]
    outcomes =
      simulate(only: [], () => tasks.map(requests, ((caller, request)) => outcome(caller, request)))
    for i, member in members {
      after = (outcomes[i], send(member, "DRAFT"))
      expect after == ("OK", copied) or after == ("missing", drafts[i])
    }

    expect outcomes[2] == "OK" and send("ames", "QUEUE") == "OK 0 lines"
  })
}
