import ./helpers { berlin, utc }

test "a time is by the laboratory's clock, unless it has an offset" {
  expect parse_time("2027-01-07T09:00", berlin()) == utc("2027-01-07T08:00")
  expect parse_time("2027-07-07T09:00", berlin()) == utc("2027-07-07T07:00")
  expect parse_time("2027-10-31T02:30+01:00", berlin()) == utc("2027-10-31T01:30")
  expect parse_time("2027-10-31T02:30Z", berlin()) == utc("2027-10-31T02:30")
}

test "a time that the clocks skip or show twice is refused, as is an incomplete one" {
  word = each("2027-03-28T02:30", "2027-10-31T02:30", "2027-02-30T09:00", "2027-01-07", "09:00")
  expect parse_time(word, berlin()) fails :time
}

test "any command with any arguments is parsed or refused" (command: Command, words: [Text]) {
  _ = parse("{command.name} {words.join(" ")}", berlin()) catch _ { return }
}
