// QUEUE, STATUS and CANCEL.
import tasks
import server/scenarios { move_clock, wait }
import ./steps {
  all_groups, get_offer, outcome, proton, send, send_all, sign_in, submit, today, with_server,
}

with scenarios

// ## Showing runs

test "the queue shows groups taking turns, and only the caller's own tubes" {
  with_server(() => {
    for group in ["ames", "ames", "ames"] { _ = submit(group, proton) }
    wait(5m)
    _ = submit("bose", proton)
    expect send("bose", "QUEUE") == """
      OK 4 lines
      run 1 ames running day {today("09:03", "09:09")}
      run 4 bose waiting day {today("09:09", "09:15")} tube=bose-tube
      run 2 ames waiting day {today("09:15", "09:21")}
      run 3 ames waiting day {today("09:21", "09:27")}
      """

    wait(5m)
    expect send("bose", "QUEUE").starts_with("OK 3 lines\nrun 4 bose running ")
    expect send("bose", "STATUS 1") == "OK 1 line\nrun 1 ames done day {today("09:03", "09:09")}"
    expect send("ames", "STATUS 1").contains("\ntube ames-tube cdcl3\nsetup 0:04:30\n1 proton ")
    expect outcome("ames", "STATUS 5") == "missing"
  })
}

test "a run is remembered for a week, and its number isn't used again" {
  with_server(() => {
    _ = submit("ames", proton)
    move_clock(7 * 24h)
    _ = submit("ames", proton)
    move_clock(24h)
    _ = submit("ames", proton)
    expect outcome("ames", "STATUS 1") == "OK"
    move_clock(1h)
    expect submit("ames", proton).starts_with("OK run 4 ")
    expect outcome("ames", "STATUS 1") == "missing" and outcome("ames", "STATUS 2") == "OK"
  })
}

// ## Canceling

test "a waiting run can be canceled by its own group or the facility, and the rest move up" {
  with_server(() => {
    for group in ["ames", "ames", "ames", "ames"] { _ = submit(group, proton) }
    for group in ["bose", "facility"] { sign_in(group, group) }
    wait(5m)
    expect outcome("bose", "CANCEL 2") == "foreign"
    expect outcome("ames", "CANCEL 1") == "begun"
    expect send("ames", "CANCEL 2") == "OK canceled"
    expect send("facility", "CANCEL 3") == "OK canceled"
    expect outcome("ames", "CANCEL 2") == "missing"
    expect send("facility", "QUEUE")
      .ends_with("\nrun 4 ames waiting day {today("09:09", "09:15")} tube=ames-tube")
  })
}

test "when its group and the facility cancel a run at once, just that run goes" {
  with_server(() => {
    for _ in 0..2 { _ = submit("ames", proton) }
    callers = ["ames", "facility", "bose"]
    for group in callers { sign_in(group, group) }
    outcomes = simulate(only: [], () => tasks.map(callers, group => outcome(group, "CANCEL 1")))
    expect outcomes[..2].sorted() == ["OK", "missing"]
    expect outcomes[2] == "foreign" or outcomes[2] == "missing"
    expect send("ames", "QUEUE")
      == "OK 1 line\nrun 2 ames waiting day {today("09:03", "09:09")} tube=ames-tube"
  })
}

// ## Other groups' tubes

test "for every two groups, only the owner and the facility can see a tube or cancel its run" {
  (owner, caller) = (each(all_groups), each(all_groups))
  is_allowed = caller == owner or caller == "facility"
  with_server(() => {
    _ = submit(owner, proton)
    sign_in("caller", caller)
    run = "run 1 {owner} waiting day {today("09:03", "09:09")}"
    if is_allowed {
      expect send("caller", "QUEUE") == "OK 1 line\n{run} tube={owner}-tube"
      expect send("caller", "STATUS 1").starts_with("OK 5 lines\n{run}\ntube {owner}-tube cdcl3\n")
    } else {
      expect send("caller", "QUEUE") == "OK 1 line\n{run}"
      expect send("caller", "STATUS 1") == "OK 1 line\n{run}"
    }

    expect outcome("caller", "CANCEL 1") == if is_allowed { "OK" } else { "foreign" }
    expect outcome(owner, "STATUS 1") == if is_allowed { "missing" } else { "OK" }
  })
}

test "a group gets the same replies whatever is in another's tube" {
  // Each of these takes 6 minutes, which is public.
  secret = each(
    ["TUBE a cdcl3", "ADD proton"],
    ["TUBE {"z".repeat(40)} methanol", "ADD fluorine", "ADD fluorine", "SET 2 scans 1"],
    ["TUBE bose-tube benzene", "ADD proton", "SET 1 delay 100"],
  )
  with_server(() => {
    sign_in("ames", "ames")
    send_all("ames", secret + ["OFFER", "CONFIRM"])
    sign_in("bose", "bose")
    theirs = "run 1 ames waiting day {today("09:03", "09:09")}"
    mine = today("09:09", "09:15")
    for (request, reply) in [
      ("COPY 1 b cdcl3", "ERR foreign the run is another group's"),
      ("DRAFT", "ERR draft there is no draft, so begin one with TUBE"),
      ("STATUS 1", "OK 1 line\n{theirs}"),
      ("CANCEL 1", "ERR foreign the run is another group's"),
      ("ALLOWANCE", "OK allowance 2027-01-07 booked=0 limit=120"),
    ] {
      expect send("bose", request) == reply
    }

    expect get_offer("bose", proton) == "OK offer day {mine}"
    expect send("bose", "CONFIRM") == "OK run 2 day {mine}"
    expect send("bose", "QUEUE")
      == "OK 2 lines\n{theirs}\nrun 2 bose waiting day {mine} tube=bose-tube"

    wait(5m)
    expect send("bose", "CANCEL 1") == "ERR foreign the run is another group's"
  })
}
