// WHEN, and short runs at night.
import tasks
import server/scenarios
import ./steps {
  carbon, get_offer, has_booked, lasting, nine, outcome, planned, proton, restart, send, send_all,
  set_clock, sign_in, submit, today, with_server,
}

with scenarios

// ## Making a choice

test "WHEN sets the draft's choice, which stays with the run and is shown only with its tube" {
  with_server(at: nine, () => {
    sign_in("ames", "ames")
    expect outcome("ames", "WHEN night") == "draft"
    send_all("ames", ["TUBE t cdcl3", "ADD proton"])
    expect outcome("ames", "WHEN soon") == "usage"
    expect send("ames", "OFFER") == "OK offer day {today("09:04", "09:10")}"
    tube = """
      tube t cdcl3
      setup 0:04:30
      1 proton 0:01:30 scans=16 delay=1000
      when night
      total 0:06:00
      """
    expect send("ames", "WHEN NIGHT") == "OK 5 lines\n{tube}"
    expect outcome("ames", "CONFIRM") == "offer"
    expect send("ames", "OFFER") == "OK offer night {today("20:00", "20:06")}"
    expect send("ames", "CONFIRM") == "OK run 1 night {today("20:00", "20:06")}"
    expect send("ames", "ALLOWANCE") == "OK allowance 2027-01-07 booked=0 limit=120"
    send_all("ames", ["TUBE u cdcl3", "ADD proton", "OFFER"])
    expect send("ames", "CONFIRM") == "OK run 2 day {today("09:04", "09:10")}"

    restart(["ames"])
    for group in ["ames", "bose"] { sign_in(group, group) }
    run = "run 1 ames waiting night {today("20:00", "20:06")}"
    expect send("ames", "STATUS 1") == "OK 6 lines\n{run}\n{tube}"
    expect send("bose", "STATUS 1") == "OK 1 line\n{run}"
  })
}

test "a choice lasts through edits until the next WHEN or TUBE, and `day` has no line" {
  with_server(() => {
    expect send("ames", "HELP").contains("\nWHEN day|night|either ")
    sign_in("ames", "ames")
    plain = send("ames", "TUBE a cdcl3")
    expect send("ames", "when Either")
      == "OK 4 lines\ntube a cdcl3\nsetup 0:03:00\nwhen either\ntotal 0:03:00"
    for request in ["ADD proton", "SET 1 scans 8", "DRAFT", "DROP 1"] {
      expect send("ames", request).contains("\nwhen either\ntotal ")
    }

    expect send("ames", each("WHEN day", "TUBE a cdcl3")) == plain
  })
}

test "WHEN withdraws an offer even if the choice is the same, but not if it's refused" {
  (request, word, confirmed) = each(
    ("WHEN day", "OK", "offer"),
    ("WHEN", "usage", "OK"),
    ("WHEN spare", "usage", "OK"),
    ("WHEN day night", "usage", "OK"),
  )
  with_server(() => {
    _ = get_offer("ames", proton)
    expect outcome("ames", request) == word
    expect outcome("ames", "CONFIRM") == confirmed
  })
}

test "a long run keeps and shows its choice, but goes at night whatever that is" {
  choice = each("night", "either")
  with_server(() => {
    _ = get_offer("ames", ["ADD noesy"])
    send_all("ames", ["WHEN {choice}", "OFFER"])
    expect send("ames", "CONFIRM") == "OK run 1 night {today("20:00", "21:24")}"
    expect send("ames", "STATUS 1").ends_with("\nwhen {choice}\ntotal 1:24:00")
  })
}

// ## When the runs go

test "`either` runs beyond the allowance go at night, and move to the day if it's freed" {
  with_server(at: nine, () => {
    for _ in 0..6 { _ = submit("ames", lasting(30, "either")) }
    expect has_booked("ames", 120)
    _ = submit("ames", lasting(6, "day"))
    expect planned() == [
      "1 day 07T09:04-09:34",
      "2 day 07T09:34-10:04",
      "3 day 07T10:04-10:34",
      "4 day 07T10:34-11:04",
      "5 night 07T20:00-20:30",
      "6 night 07T20:30-21:00",
      "7 day 08T08:00-08:06",
    ]

    send_all("ames", ["CANCEL 2"])
    expect planned() == [
      "1 day 07T09:04-09:34",
      "3 day 07T09:34-10:04",
      "4 day 07T10:04-10:34",
      "5 day 07T10:34-11:04",
      "6 night 07T20:00-20:30",
      "7 day 08T08:00-08:06",
    ]
  })
}

test "spare runs take turns, after the long ones" {
  with_server(at: nine, () => {
    for _ in 0..2 { _ = submit("ames", lasting(6, "night")) }
    _ = submit("bose", lasting(15, "night"))
    expect planned()
      == ["1 night 07T20:00-20:06", "3 night 07T20:06-20:21", "2 night 07T20:21-20:27"]

    _ = submit("cori", lasting(65, "day"))
    _ = submit("ames", lasting(65, "night"))
    expect planned() == [
      "4 night 07T20:00-21:05",
      "5 night 07T21:05-22:10",
      "1 night 07T22:10-22:16",
      "3 night 07T22:16-22:31",
      "2 night 07T22:31-22:37",
    ]
  })
}

test "spare runs fill the gaps that no long run fits, before maintenance and before morning" {
  with_server(at: nine, () => {
    sign_in("facility", "facility")
    send_all("facility", ["CLOSE 2027-01-07T20:40 2027-01-07T21:00 fill"])
    expect submit("bose", carbon(11_000))
      == "OK run 1 night start=2027-01-07T21:00+01:00 finish=2027-01-08T07:30+01:00"
    for (group, minutes) in [("ames", 30), ("ames", 15), ("ames", 6), ("cori", 6), ("ames", 15)] {
      _ = submit(group, lasting(minutes, "night"))
    }

    expect planned() == [
      "2 night 07T20:00-20:30",
      "5 night 07T20:30-20:36",
      "1 night 07T21:00-07:30",
      "3 night 08T07:30-07:45",
      "4 night 08T07:45-07:51",
      "6 night 08T20:00-20:15",
    ]
  })
}

test "a spare run fits after the longest run, on the night that gains an hour" {
  with_server(at: "2027-10-30T09:00", () => {
    expect submit("ames", carbon(12_592))
      == "OK run 1 night start=2027-10-30T20:00+02:00 finish=2027-10-31T07:00+01:00"
    expect submit("bose", lasting(6, "night"))
      == "OK run 2 night start=2027-10-31T07:00+01:00 finish=2027-10-31T07:06+01:00"
  })
}

test "an `either` run that doesn't fit before the evening goes at night, with those behind it" {
  with_server(at: "2027-01-07T19:50", () => {
    for (group, minutes) in [("ames", 15), ("ames", 6), ("bose", 6)] {
      _ = submit(group, lasting(minutes, "either"))
    }

    expect planned() == ["3 day 07T19:54-20:00", "1 night 07T20:00-20:15", "2 night 07T20:15-20:21"]
    expect has_booked("ames", 0)
  })
}

test "a run that doesn't fit before morning goes by day if it may, and otherwise the next night" {
  with_server(at: "2027-01-08T07:50", () => {
    _ = submit("ames", lasting(15, "either"))
    _ = submit("bose", lasting(15, "night"))
    _ = submit("cori", lasting(6, "night"))
    expect planned() == ["3 night 08T07:54-08:00", "1 day 08T08:00-08:15", "2 night 08T20:00-20:15"]
  })
}

test "a long run goes before a spare one that's ready in the same minute" {
  with_server(at: "2027-01-07T21:00", () => {
    _ = submit("ames", lasting(15, "night"))
    expect planned() == ["1 night 07T21:04-21:19"]
    _ = submit("bose", lasting(65, "day"))
    expect planned() == ["2 night 07T21:04-22:09", "1 night 07T22:09-22:24"]
  })
}

test "the instrument isn't held idle for a long run, whose offer is good until its start" {
  with_server(at: "2027-01-07T21:00", () => {
    _ = submit("ames", lasting(15, "night"))
    set_clock("2027-01-07T21:01")
    sign_in("bose", "bose")
    send_all("bose", ["TUBE t cdcl3", "ADD carbon", "SET 1 scans 1024"])
    expect send("bose", "OFFER") == "OK offer night {today("21:19", "22:24")}"
    set_clock("2027-01-07T21:10")
    expect send("bose", "CONFIRM") == "OK run 2 night {today("21:19", "22:24")}"
  })
}

test "when members confirm `either` runs at once, one gets the last of the allowance" {
  with_server(at: nine, () => {
    for _ in 0..3 { _ = submit("ames", lasting(30, "day")) }
    members = ["one", "two"]
    for member in members {
      sign_in(member, "ames")
      send_all(member, ["TUBE t cdcl3", "ADD carbon", "SET 1 scans 416", "WHEN either", "OFFER"])
    }

    outcomes = simulate(only: [], () => tasks.map(members, member => outcome(member, "CONFIRM")))
    expect outcomes.sorted() == ["OK", "changed"]
    expect planned()[3..] == ["4 day 07T10:34-11:04"] and has_booked("ames", 120)
  })
}
