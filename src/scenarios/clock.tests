// A clock that may be wrong, and DATE.
import server/scenarios { move_clock }
import ./steps {
  carbon, get_offer, nine, offer_and_confirm, outcome, proton, restart, send, send_all, set_clock,
  sign_in, submit, today, whole_night, with_server,
}

with scenarios

// ## A clock that's ahead

test "a clock that's a year ahead for a while loses no run or maintenance, and blocks nothing" {
  with_server(at: nine, () => {
    expect submit("ames", carbon(11_000)) == "OK run 1 {whole_night}"
    sign_in("facility", "facility")
    send_all("facility", ["CLOSE 2027-03-01T09:00 2027-03-01T11:00 helium fill"])

    for time in ["2028-01-07T09:00", "2028-01-07T09:05"] {
      set_clock(time)
      expect get_offer("bose", proton)
        == "ERR clock check the server's clock, and then send DATE with today's date"
      expect outcome("bose", "CONFIRM") == "offer"
    }

    expect outcome("bose", "DATE 2027-01-07") == "clock"
    expect outcome("facility", "CLOSE 2028-02-01T09:00 2028-02-01T10:00 test") == "clock"

    set_clock("2027-01-07T09:10")
    expect send("bose", "STATUS 1") == "OK 1 line\nrun 1 ames waiting {whole_night}"
    expect send("bose", "MAINTENANCE")
      == "OK 1 line\nperiod 1 start=2027-03-01T09:00+01:00 end=2027-03-01T11:00+01:00 helium fill"
    expect get_offer("bose", proton) == "OK offer day {today("09:14", "09:20")}"
  })
}

test "after a quiet week, nothing is offered or confirmed until somebody gives the date" {
  with_server(at: nine, () => {
    _ = submit("ames", proton)
    set_clock("2027-01-14T09:00")
    expect get_offer("bose", proton)
      == "OK offer day start=2027-01-14T09:04+01:00 finish=2027-01-14T09:10+01:00"
    set_clock("2027-01-14T09:01")
    expect outcome("bose", "CONFIRM") == "clock"

    restart(["bose"])
    expect get_offer("bose", proton).starts_with("ERR clock ")
    expect send("bose", "STATUS 1") == "OK 1 line\nrun 1 ames done day {today("09:04", "09:10")}"
    expect outcome("bose", "DATE 2027-02-30") == "usage"
    expect send("bose", "DATE 2027-01-14") == "OK date"

    restart(["bose"])
    expect get_offer("bose", proton)
      == "OK offer day start=2027-01-14T09:05+01:00 finish=2027-01-14T09:11+01:00"
  })
}

test "each change works for a week after the last, to the minute, and starts another week" {
  request = each("CONFIRM", "CANCEL 1", "CLOSE 2027-03-01T09:00 2027-03-01T11:00 fill", "REOPEN 1")
  is_in_time = each(true, false)
  with_server(() => {
    // This keeps the runs waiting, and the offer good.
    sign_in("facility", "facility")
    send_all("facility", ["CLOSE 2027-01-07T09:00 2027-02-01T09:00 repairs"])
    _ = submit("facility", proton)
    _ = get_offer("facility", proton)
    before = ["QUEUE", "MAINTENANCE"].map(listing => send("facility", listing))

    set_clock("2027-01-14T08:59")
    move_clock(if is_in_time { 59s } else { 60s })
    if is_in_time {
      expect outcome("facility", request) == "OK"
      set_clock("2027-01-21T08:59")
      expect get_offer("ames", proton).starts_with("OK ")
      set_clock("2027-01-21T09:00")
    } else {
      expect outcome("facility", request) == "clock"
      expect ["QUEUE", "MAINTENANCE"].map(listing => send("facility", listing)) == before
    }

    expect get_offer("ames", proton).starts_with("ERR clock ")
  })
}

test "a request that's refused, or that changes nothing, doesn't start another week" {
  with_server(() => {
    _ = submit("ames", proton)
    set_clock("2027-01-13T09:00")
    _ = get_offer("ames", proton)
    expect outcome("ames", "CANCEL 1") == "begun" and outcome("ames", "DATE 2027-01-12") == "clock"
    set_clock("2027-01-14T09:00")
    send_all("ames", ["HELP", "SOLVENTS", "DRAFT", "QUEUE", "STATUS 1", "ALLOWANCE", "MAINTENANCE"])
    expect outcome("ames", "OFFER") == "clock"
  })
}

test "no clock is out of range until a new store's first change, which may be DATE" {
  with_server(at: "2028-01-07T09:00", () => {
    expect get_offer("ames", proton).starts_with("OK ")
    send_all("ames", ["DATE 2028-01-07"])
    set_clock("2028-01-14T09:01")
    expect outcome("ames", "OFFER") == "clock"
  })
}

// ## A clock that's behind

test "a clock that's years behind books and cancels nothing, and work goes on once it's right" {
  with_server(at: nine, () => {
    expect submit("ames", proton) == "OK run 1 day {today("09:04", "09:10")}"
    restart(["ames"], at: "2000-01-01T09:00")
    expect get_offer("bose", proton).starts_with("ERR clock ")
    sign_in("ames", "ames")
    expect outcome("ames", "CANCEL 1") == "clock" and outcome("ames", "DATE 2027-01-07") == "clock"

    set_clock("2027-01-07T09:01")
    expect submit("bose", proton) == "OK run 2 day {today("09:10", "09:16")}"
  })
}

test "a clock that's five minutes behind is believed, and one that's six behind needs the date" {
  with_server(at: nine, () => {
    expect submit("ames", carbon(11_000)) == "OK run 1 {whole_night}"
    set_clock("2027-01-07T08:55")
    expect get_offer("bose", proton) == "OK offer day {today("08:59", "09:05")}"
    set_clock("2027-01-07T08:54")
    expect outcome("bose", "CONFIRM") == "clock"
    send_all("bose", ["DATE 2027-01-07"])
    expect offer_and_confirm("bose") == "OK run 2 day {today("08:58", "09:04")}"
  })
}

test "the five minutes count from the change that was saved last, even if its clock was behind" {
  with_server(at: nine, () => {
    expect submit("ames", proton) == "OK run 1 day {today("09:04", "09:10")}"
    set_clock("2027-01-07T08:55")
    expect submit("bose", proton) == "OK run 2 day {today("08:59", "09:05")}"
    expect send("bose", "STATUS 1") == "OK 1 line\nrun 1 ames waiting day {today("09:05", "09:11")}"

    set_clock("2027-01-07T08:50")
    expect get_offer("cori", proton) == "OK offer day {today("08:54", "09:00")}"
    set_clock("2027-01-07T08:49")
    expect outcome("cori", "OFFER") == "clock"

    // The OFFER that was refused has withdrawn the earlier one.
    set_clock("2027-01-07T08:50")
    expect outcome("cori", "CONFIRM") == "offer"
  })
}

// ## Giving the date

test "DATE takes only today's date in the laboratory, from a group that has signed in" {
  with_server(() => {
    expect send("stranger", "HELP").contains("\nDATE yyyy-mm-dd ")
    expect outcome("stranger", "DATE 2027-01-07") == "login"
    sign_in("ames", "ames")
    set_clock("2027-01-08T00:30")  // It's still the 7th in UTC.
    for (arguments, word) in [
      ("2027-01-07", "clock"),
      ("2027-01-09", "clock"),
      ("9999-12-31", "clock"),
      ("", "usage"),
      ("2027-1-8", "usage"),
      ("2027-01-08T00:30", "usage"),
      ("2027-01-08 2027-01-08", "usage"),
      ("2027-01-08", "OK"),
    ] {
      expect outcome("ames", "DATE {arguments}") == word
    }
  })
}

test "giving a wrong date loses nothing by itself, and is undone by giving the right one" {
  with_server(() => {
    _ = submit("ames", carbon(11_000))
    set_clock("2028-01-07T09:00")
    send_all("ames", ["DATE 2028-01-07"])
    set_clock("2027-01-07T09:10")
    expect outcome("ames", "CANCEL 1") == "clock"
    send_all("ames", ["DATE 2027-01-07"])
    expect submit("bose", proton) == "OK run 2 day {today("09:14", "09:20")}"
    set_clock("2028-01-07T09:00")
    expect outcome("ames", "CANCEL 1") == "clock"
  })
}
