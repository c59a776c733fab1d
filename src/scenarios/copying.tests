// COPY, which begins a draft from an earlier run.
import tasks
import server/scenarios { move_clock, set_disk_fault }
import ./steps {
  all_groups, get_offer, nine, offer_and_confirm, outcome, proton, restart, send, send_all,
  set_clock, sign_in, submit, today, whole_night, with_server,
}

with scenarios

test "COPY drafts a run's experiments, values and choice for another tube" {
  with_server(at: nine, () => {
    expect submit("ames", ["ADD hsqc", "SET 2 scans 4", "WHEN either"])
      == "OK run 1 day {today("09:04", "09:26")}"
    original = send("ames", "STATUS 1")
    expect send("ames", "HELP").contains("\nCOPY run label solvent ")
    expect send("ames", "COPY 1 b DMSO") == """
      OK 6 lines
      tube b dmso
      setup 0:07:00
      1 proton 0:01:30 scans=16 delay=1000
      2 hsqc 0:14:05 scans=4 increments=128 delay=1500
      when either
      total 0:23:00
      """
    expect offer_and_confirm("ames") == "OK run 2 day {today("09:26", "09:49")}"
    expect send("ames", "STATUS 1") == original
  })
}

test "an aborted run is copied in full, and stays aborted" {
  with_server(at: nine, () => {
    expect submit("ames", ["ADD carbon", "SET 1 scans 11000"]) == "OK run 1 {whole_night}"
    set_clock("2027-01-07T20:10")
    sign_in("facility", "facility")
    send_all("facility", ["ABORT 1 2027-01-07T21:00 probe fault"])
    expect send("ames", "COPY 1 ames-tube cdcl3").ends_with("\ntotal 10:30:00")
    expect offer_and_confirm("ames")
      == "OK run 2 night start=2027-01-07T21:00+01:00 finish=2027-01-08T07:30+01:00"
    expect send("ames", "STATUS 1").lines()[1]
      == "run 1 ames aborted night {today("20:00", "20:11")}"
  })
}

test "a copy's length is for its own solvent, and COPY withdraws an offer" {
  with_server(at: nine, () => {
    expect submit("ames", ["ADD carbon", "SET 1 scans 416"])
      == "OK run 1 day {today("09:04", "09:34")}"
    set_clock("2027-01-07T09:10")
    draft = send("ames", "COPY 1 b d2o")
    expect draft.contains("\nsetup 0:08:00\n") and draft.ends_with("\ntotal 0:32:00")
    expect send("ames", "OFFER") == "OK offer night {today("20:00", "20:32")}"
    expect send("ames", "COPY 1 b acetone").ends_with("\ntotal 0:30:00")
    expect outcome("ames", "CONFIRM") == "offer"
    expect send("ames", "OFFER") == "OK offer day {today("09:34", "10:04")}"
  })
}

test "editing a copy leaves the run alone, and canceling the run leaves the copy alone" {
  with_server(at: nine, () => {
    expect submit("ames", ["ADD proton", "ADD fluorine", "ADD proton", "SET 3 scans 64"])
      == "OK run 1 day {today("09:04", "09:18")}"
    before = ["STATUS 1", "QUEUE"].map(request => send("ames", request))
    expect send("ames", "COPY 1 b cdcl3") == """
      OK 6 lines
      tube b cdcl3
      setup 0:06:00
      1 proton 0:01:30 scans=16 delay=1000
      2 fluorine 0:00:34 scans=16 delay=1000
      3 proton 0:05:30 scans=64 delay=1000
      total 0:14:00
      """
    send_all("ames", ["DROP 2", "SET 1 scans 8", "WHEN night"])
    draft = send("ames", "DRAFT")
    expect draft.ends_with("\ntotal 0:11:00")
    expect ["STATUS 1", "QUEUE"].map(request => send("ames", request)) == before

    send_all("ames", ["CANCEL 1"])
    expect send("ames", "DRAFT") == draft
    expect offer_and_confirm("ames") == "OK run 2 night {today("20:00", "20:11")}"
    expect outcome("ames", "COPY 1 c cdcl3") == "missing"
  })
}

test "a refused COPY is told why, and leaves the draft and the offer as they were" {
  with_server(at: nine, () => {
    _ = submit("ames", proton)
    send_all("ames", ["TUBE b cdcl3", "ADD hsqc"])
    expect send("ames", "OFFER") == "OK offer day {today("09:10", "09:25")}"
    draft = send("ames", "DRAFT")
    too_long = "c".repeat(41)
    for (arguments, word) in [
      ("1 c", "usage"),
      ("1 c cdcl3 cdcl3", "usage"),
      ("one c cdcl3", "usage"),
      ("one {too_long} water", "usage"),
      ("99999999999999999999 c cdcl3", "usage"),
      ("9 {too_long} water", "label"),
      ("9 c water", "solvent"),
      ("9 c cdcl3", "missing"),
      ("0 c cdcl3", "missing"),
    ] {
      expect outcome("ames", "COPY {arguments}") == word
    }

    expect send("ames", "CONFIRM") == "OK run 2 day {today("09:10", "09:25")}"
    expect send("ames", "STATUS 2").lines()[2..] == draft.lines()[1..]
  })
}

test "a finished run can be copied with the clock out of range, which COPY doesn't change" {
  with_server(at: nine, () => {
    expect submit("ames", ["ADD proton", "WHEN night"])
      == "OK run 1 night {today("20:00", "20:06")}"
    set_clock("2027-01-14T10:00")
    restart(["ames"])
    sign_in("ames", "ames")
    draft = send("ames", "COPY 1 b cdcl3")
    expect draft.starts_with("OK 5 lines\n") and draft.ends_with("\nwhen night\ntotal 0:06:00")
    expect outcome("ames", "OFFER") == "clock"
    send_all("ames", ["DATE 2027-01-14"])
    expect send("ames", "OFFER")
      == "OK offer night start=2027-01-14T20:00+01:00 finish=2027-01-14T20:06+01:00"
  })
}

test "only a run's group and the facility can copy it, and the copy is the caller's" {
  (owner, caller) = (each(all_groups), each(all_groups))
  is_allowed = caller == owner or caller == "facility"
  with_server(() => {
    _ = submit(owner, proton)
    _ = get_offer(caller, ["ADD hsqc"])
    draft = send(caller, "DRAFT")
    expect outcome(caller, "COPY 1 b water") == "solvent"
    if is_allowed {
      expect send(caller, "COPY 1 b cdcl3").starts_with("OK 4 lines\ntube b cdcl3\n")
      expect offer_and_confirm(caller) == "OK run 2 day {today("09:09", "09:15")}"
    } else {
      expect outcome(caller, "COPY 1 b cdcl3") == "foreign"
      expect send(caller, "DRAFT") == draft
      expect send(caller, "CONFIRM") == "OK run 2 day {today("09:09", "09:24")}"
    }

    expect send(caller, "STATUS 2").lines()[1].starts_with("run 2 {caller} waiting ")
  })
}

test "a run that has been forgotten can't be copied, though its copy can" {
  with_server(() => {
    _ = submit("ames", ["ADD noesy", "SET 2 mixing 300", "SET 2 increments 64", "SET 1 delay 100"])
    draft = send("ames", "COPY 1 b cdcl3")
    for id in 2..=4 {
      move_clock(5 * 24h)
      expect offer_and_confirm("ames").starts_with("OK run {id} ")
      expect send("ames", "COPY {id} b cdcl3") == draft
    }

    expect outcome("ames", "COPY 1 b cdcl3") == "missing"
  })
}

test "COPY works while nothing can be saved" {
  with_server(() => {
    _ = submit("ames", proton)
    set_disk_fault(:full)
    expect outcome("ames", "COPY 1 b cdcl3") == "OK"
    send_all("ames", ["OFFER"])
    expect send("ames", "CONFIRM").starts_with("ERR down ")
  })
}

test "when members copy a run as it's canceled, each gets all of it or keeps the old draft" {
  with_server(() => {
    _ = submit("ames", ["ADD hsqc", "SET 2 scans 4", "WHEN either"])
    copied = send("ames", "COPY 1 b dmso")
    members = ["one", "two"]
    for member in members { sign_in(member, "ames") }
    drafts = members.map(member => send(member, "TUBE {member} cdcl3"))
    requests = [("one", "COPY 1 b dmso"), ("two", "COPY 1 b dmso"), ("ames", "CANCEL 1")]
    outcomes =
      simulate(only: [], () => tasks.map(requests, ((caller, request)) => outcome(caller, request)))
    for i, member in members {
      after = (outcomes[i], send(member, "DRAFT"))
      expect after == ("OK", copied) or after == ("missing", drafts[i])
    }

    expect outcomes[2] == "OK" and send("ames", "QUEUE") == "OK 0 lines"
  })
}
