// OFFER and CONFIRM.
import tasks
import server/scenarios { move_clock, set_disk_fault, wait }
import ./steps {
  carbon, get_offer, nine, outcome, planned, proton, restart, send, send_all, set_clock, sign_in,
  submit, today, with_server,
}

with scenarios

// ## Offers

test "a short run is offered a time by day, and a long one a time at night" {
  with_server(() => {
    expect get_offer("ames", proton) == "OK offer day {today("09:03", "09:09")}"
    wait(3m)
    expect send("ames", "CONFIRM") == "OK run 1 day {today("09:03", "09:09")}"
    expect outcome("ames", "CONFIRM") == "draft"
    expect submit("ames", ["ADD noesy"]) == "OK run 2 night {today("20:00", "21:24")}"
  })
}

test "only a draft that can run gets an offer, and changing it withdraws the offer" {
  with_server(() => {
    sign_in("ames", "ames")
    send_all("ames", ["TUBE a cdcl3"])
    expect outcome("ames", "OFFER") == "empty"
    send_all("ames", ["ADD carbon"])
    expect outcome("ames", "CONFIRM") == "offer"
    send_all("ames", ["OFFER", "SET 1 scans 12600"])
    expect outcome("ames", "CONFIRM") == "offer"
    expect outcome("ames", "OFFER") == "long"
    send_all("ames", ["SET 1 scans 12592"])
    expect send("ames", "OFFER").ends_with(" finish=2027-01-08T08:00+01:00")
  })
}

test "an offer that has gone stale isn't confirmed" {
  with_server(() => {
    _ = get_offer("ames", proton)
    wait(4m)
    expect outcome("ames", "CONFIRM") == "changed"
    send_all("ames", ["OFFER"])
    expect send("ames", "CONFIRM") == "OK run 1 day {today("09:07", "09:13")}"
  })
}

test "an offer that's made late in a minute still leaves three minutes to confirm it" {
  with_server(() => {
    wait(55s)
    _ = get_offer("ames", proton)
    wait(179s)
    expect outcome("ames", "CONFIRM") == "OK"
  })
}

test "when three groups confirm the same time at once, only one gets it" {
  with_server(() => {
    groups = ["ames", "bose", "cori"]
    for group in groups { _ = get_offer(group, proton) }
    outcomes = simulate(only: [], () => tasks.map(groups, group => outcome(group, "CONFIRM")))
    expect outcomes.sorted() == ["OK", "changed", "changed"]
  })
}

// ## The allowance

test "many small submissions don't get a group past its allowance, even across a restart" {
  with_server(() => {
    for _ in 0..20 { expect submit("ames", proton).contains(" start=2027-01-07T") }

    move_clock(4h)
    restart(["ames"])
    expect submit("ames", proton).contains(" start=2027-01-08T08:00+01:00 ")
    expect send("ames", "ALLOWANCE") == "OK allowance 2027-01-07 booked=120 limit=120"
    expect submit("bose", proton) == "OK run 22 day {today("13:03", "13:09")}"
    move_clock(8h)
    expect send("ames", "ALLOWANCE") == "OK allowance 2027-01-08 booked=6 limit=120"
  })
}

test "the facility has the same allowance as any group, and at night it's the coming day's" {
  with_server(at: nine, () => {
    for _ in 0..5 { _ = submit("facility", carbon(416)) }
    expect planned()[3..] == ["4 day 07T10:34-11:04", "5 day 08T08:00-08:30"]
    expect send("facility", "ALLOWANCE") == "OK allowance 2027-01-07 booked=120 limit=120"
    set_clock("2027-01-08T00:30")
    expect send("facility", "ALLOWANCE") == "OK allowance 2027-01-08 booked=30 limit=120"
  })
}

test "a group's members can't share out the last of its allowance by confirming at once" {
  with_server(() => {
    // Four long drafts use 114 minutes in few requests, so that more orders can be tried.
    sign_in("ames", "ames")
    for scans in [304, 304, 304, 232] {
      send_all("ames", ["TUBE a cdcl3", "ADD proton", "SET 1 scans {scans}", "OFFER", "CONFIRM"])
    }

    members = ["one", "two", "three"]
    for member in members {
      sign_in(member, "ames")
      send_all(member, ["TUBE {member} cdcl3", "ADD proton", "OFFER"])
    }

    outcomes = simulate(only: [], () => tasks.map(members, member => outcome(member, "CONFIRM")))
    expect outcomes.sorted() == ["OK", "changed", "changed"]
    expect send("ames", "ALLOWANCE") == "OK allowance 2027-01-07 booked=120 limit=120"
  })
}

// ## Crashes and disk faults

test "a confirmed run survives a power failure" {
  with_server(() => {
    expect submit("ames", proton) == "OK run 1 day {today("09:03", "09:09")}"
    restart()
    expect submit("bose", proton) == "OK run 2 day {today("09:09", "09:15")}"
  })
}

// This runs many times, each with a different fault inside `simulate`: a crash, a power loss, a
// full disk or a failed sync, at each write and sync in turn.
test "whatever fails, a run is booked once or not at all, and a confirmed one is kept" {
  with_server(() => {
    _ = submit("ames", ["ADD noesy"])
    _ = get_offer("bose", ["ADD noesy"])
    confirmed = simulate(() => outcome("bose", "CONFIRM"))

    sign_in("reader", "facility")
    queue = send("reader", "QUEUE")
    first = "run 1 ames waiting night {today("20:00", "21:24")} tube=ames-tube"
    second = "run 2 bose waiting night {today("21:24", "22:48")} tube=bose-tube"
    was_saved = queue == "OK 2 lines\n{first}\n{second}"
    was_dropped = queue == "OK 1 line\n{first}"
    expect was_saved or (was_dropped and confirmed != "OK")
  })
}

test "a run that can't be saved doesn't appear in the queue" {
  with_server(() => {
    _ = get_offer("ames", proton)
    sign_in("bose", "bose")
    set_disk_fault(:full)
    expect outcome("ames", "CONFIRM") == "down"
    expect send("bose", "QUEUE") == "OK 0 lines"

    set_disk_fault(:ok)
    expect submit("bose", proton) == "OK run 1 day {today("09:03", "09:09")}"
  })
}
