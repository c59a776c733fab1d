// CLOSE, REOPEN and MAINTENANCE.
import tasks
import server/scenarios { move_clock, wait }
import ./steps {
  all_groups, get_offer, has_booked, lasting, nine, outcome, planned, proton, send, send_all,
  set_clock, sign_in, submit, today, with_server,
}

with scenarios

// ## Adding and removing a period

test "waiting runs make way for maintenance, and come back if it ends early" {
  with_server(() => {
    for group in ["ames", "bose"] { _ = submit(group, proton) }
    sign_in("facility", "facility")
    wait(5m)
    expect outcome("facility", "CLOSE 2027-01-07T09:08 2027-01-07T11:00 too soon") == "running"
    expect send("facility", "CLOSE 2027-01-07T09:14 2027-01-07T11:00 helium fill") == "OK period 1"
    expect send("bose", "MAINTENANCE")
      == "OK 1 line\nperiod 1 start=2027-01-07T09:14+01:00 end=2027-01-07T11:00+01:00 helium fill"
    expect send("bose", "STATUS 2").contains(today("11:00", "11:06"))

    move_clock(1h)
    expect outcome("bose", "REOPEN 1") == "facility"
    expect send("facility", "REOPEN 1") == "OK reopened"
    expect send("bose", "STATUS 2").contains(today("10:08", "10:14"))
    move_clock(4m)
    expect outcome("facility", "REOPEN 1") == "missing"
  })
}

test "MAINTENANCE lists periods in order of their starts, in local time and with single spaces" {
  with_server(at: nine, () => {
    sign_in("facility", "facility")
    send_all("facility", ["CLOSE 2027-01-09T09:00 2027-01-09T10:00 helium   fill"])
    send_all("facility", ["CLOSE 2027-01-08T09:00Z 2027-01-08T10:00Z shim"])
    expect send("facility", "MAINTENANCE") == """
      OK 2 lines
      period 2 start=2027-01-08T10:00+01:00 end=2027-01-08T11:00+01:00 shim
      period 1 start=2027-01-09T09:00+01:00 end=2027-01-09T10:00+01:00 helium fill
      """
  })
}

test "maintenance has to come from the facility, and be in the next five years" {
  with_server(() => {
    for group in ["ames", "facility"] { sign_in(group, group) }
    expect outcome("ames", "CLOSE 2027-01-08T09:00 2027-01-08T10:00 mine") == "facility"
    for (arguments, word) in [
      ("2027-01-08T09:00 2027-01-08T10:00", "usage"),
      ("2027-01-08T09:00 2027-01-08T10:00 \u{1b}[2J", "reason"),
      ("tomorrow 2027-01-08T10:00 fill", "time"),
      ("2027-01-07T08:58 2027-01-08T10:00 fill", "period"),
      ("2027-01-08T10:00 2027-01-08T10:00 fill", "period"),
      ("2027-01-08T10:00 9999-12-31T23:59 fill", "period"),
      ("0000-01-01T00:00 2027-01-08T10:00 fill", "period"),
    ] {
      expect outcome("facility", "CLOSE {arguments}") == word
    }

    expect send("ames", "MAINTENANCE") == "OK 0 lines"
  })
}

test "no other group can add or remove a period, and the facility changes only the one it names" {
  caller = each(all_groups)
  with_server(() => {
    sign_in("facility", "facility")
    for hour in [10, 11] {
      send_all("facility", ["CLOSE 2027-01-08T{hour}:00 2027-01-08T{hour}:30 fill"])
    }

    sign_in("caller", caller)
    word = if caller == "facility" { "OK" } else { "facility" }
    expect outcome("caller", "CLOSE 2027-01-08T12:00 2027-01-08T12:30 fill") == word
    expect outcome("caller", "REOPEN 1") == word
    _ = submit(caller, proton)
    send_all(caller, ["CANCEL 1"])

    left = if caller == "facility" { [2, 3] } else { [1, 2] }
    lines = left.map(id => {
      "period {id} start=2027-01-08T{9 + id}:00+01:00 end=2027-01-08T{9 + id}:30+01:00 fill"
    })

    expect send("caller", "MAINTENANCE") == "OK 2 lines\n{lines.join("\n")}"
  })
}

test "HELP lists 23 commands, and says that REOPEN is only for the facility" {
  with_server(at: nine, () => {
    help = send("ames", "HELP")
    expect help.starts_with("OK 23 lines\n")
    expect help.lines().any(line => {
      line.starts_with("REOPEN ") and line.ends_with(" remove a maintenance period (facility only)")
    })
  })
}

test "a run that's confirmed as maintenance is added never overlaps it" {
  with_server(() => {
    _ = get_offer("ames", proton)
    sign_in("facility", "facility")
    (confirmed, closed) = simulate(
      only: [],
      () => tasks.all(
        () => outcome("ames", "CONFIRM"),
        () => outcome("facility", "CLOSE 2027-01-07T09:05 2027-01-07T10:00 fill"),
      ),
    )

    expect closed == "OK"
    queue = send("ames", "QUEUE")
    if confirmed == "OK" {
      expect queue.contains(today("10:00", "10:06"))
    } else {
      expect confirmed == "changed" and queue == "OK 0 lines"
    }
  })
}

test "maintenance moves an `either` run to the night, and it comes back if that's called off" {
  with_server(at: nine, () => {
    for (group, choice) in [("ames", "either"), ("bose", "night"), ("ames", "night")] {
      _ = submit(group, lasting(6, choice))
    }

    at_first = planned()
    expect at_first == ["1 day 07T09:04-09:10", "2 night 07T20:00-20:06", "3 night 07T20:06-20:12"]

    sign_in("facility", "facility")
    send_all("facility", ["CLOSE 2027-01-07T09:02 2027-01-07T20:00 repairs"])
    expect planned()
      == ["1 night 07T20:00-20:06", "2 night 07T20:06-20:12", "3 night 07T20:12-20:18"]
    expect has_booked("ames", 0)

    send_all("facility", ["REOPEN 1"])
    expect planned() == at_first and has_booked("ames", 6)
  })
}

// ## Correcting a period

test "a period that's reopened can be closed again before a tube goes in" {
  with_server(at: nine, () => {
    sign_in("facility", "facility")
    send_all("facility", ["CLOSE 2027-01-07T09:00 2027-01-07T16:00 repair"])
    expect submit("ames", proton) == "OK run 1 day {today("16:00", "16:06")}"

    set_clock("2027-01-07T10:00")
    move_clock(50s)
    expect send("facility", "REOPEN 1") == "OK reopened"
    first = "period 1 start=2027-01-07T09:00+01:00 end=2027-01-07T10:04+01:00 repair"
    expect send("ames", "STATUS 1").lines()[1] == "run 1 ames waiting day {today("10:04", "10:10")}"
    expect send("ames", "MAINTENANCE") == "OK 1 line\n{first}"

    set_clock("2027-01-07T10:01")
    move_clock(5s)
    expect send("facility", "CLOSE 2027-01-07T10:01 2027-01-07T12:00 repair") == "OK period 2"
    second = "period 2 start=2027-01-07T10:01+01:00 end=2027-01-07T12:00+01:00 repair"
    expect planned() == ["1 day 07T12:00-12:06"]

    set_clock("2027-01-07T10:02")
    expect send("facility", "REOPEN 1") == "OK reopened"
    expect send("ames", "MAINTENANCE") == "OK 2 lines\n{first}\n{second}"

    set_clock("2027-01-07T10:04")
    expect outcome("facility", "REOPEN 1") == "missing"
    expect send("ames", "MAINTENANCE") == "OK 1 line\n{second}"
  })
}

test "REOPEN removes a period that starts in the fourth minute, and cuts one that starts sooner" {
  with_server(at: nine, () => {
    sign_in("facility", "facility")
    for start in ["09:03", "09:04"] {
      send_all("facility", ["CLOSE 2027-01-07T{start} 2027-01-07T10:00 fill"])
    }

    send_all("facility", ["REOPEN 1", "REOPEN 2"])
    expect send("facility", "MAINTENANCE")
      == "OK 1 line\nperiod 1 start=2027-01-07T09:03+01:00 end=2027-01-07T09:04+01:00 fill"
  })
}

test "a period that REOPEN cuts short counts toward the limit until it's over" {
  in_march = "CLOSE 2027-03-01T09:00 2027-03-01T10:00 fill"
  with_server(at: nine, () => {
    sign_in("facility", "facility")
    send_all("facility", ["CLOSE 2027-01-07T09:00 2027-01-07T10:00 fill"])
    for _ in 0..199 { send_all("facility", [in_march]) }
    expect send("facility", "REOPEN 1") == "OK reopened"
    set_clock("2027-01-07T09:03")
    expect outcome("facility", in_march) == "closures"
    set_clock("2027-01-07T09:04")
    expect send("facility", in_march) == "OK period 201"
  })
}
