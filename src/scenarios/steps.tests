// The steps that the scenario tests share. Each of those runs the real main on a simulated network,
// disk and clock.
import zone
import server/scenarios { close, kill, move_clock, power_loss, send_sigterm, start, write_bytes }
import ../helpers { berlin, berlin_rule }
import ../main

// ## The server and its clock

// The last two only look like another group.
pub const all_groups: List<Text> = ["ames", "bose", "cori", "facility", "ames-2", "facility-2"]

pub fn token_of(group: Str) -> Text { "{group}-0123456789abcdef" }

pub const nine: Str = "2027-01-07T09:00"

// Begins with a new store, in Berlin. The first offer is for 09:03, or at `nine` for 09:04.
pub fn with_server(at: Str = "2027-01-07T08:59", scenario: fn()) {
  tokens = all_groups.map(group => "{group}:{token_of(group)}").join(",")
  settings = ["--listen", "127.0.0.1:8090", "TOKENS={tokens}", "TZ={berlin_rule}"]
  scenarios.run(main.main, settings: settings, () => {
    set_clock(at)
    scenario()
  })
}

// Every helper here takes its time by Berlin's clock, even if the server is in another zone.
pub fn set_clock(time: Str) {
  parsed = zone.parse("%Y-%m-%dT%H:%M", time) else panic("the time is valid")
  :unique(moment) = parsed.moment_in(berlin()) else panic("the clocks show that time just once")
  move_clock(moment - Clock.now())
}

pub type Stop = power_loss | kill | sigterm

// Name the connections that are used again, which then have to sign in. The clock is set to `at`
// while the server is down, and the settings also hold for later starts.
pub fn restart(
  connections: [Str] = [],
  after: Stop = :power_loss,
  at: Str? = none,
  settings: [Text] = [],
) {
  for connection in connections { close(connection) }
  match after {
    :power_loss => power_loss()
    :kill => kill()
    :sigterm => send_sigterm()
  }

  if at is some(time) { set_clock(time) }
  start(settings)
}

// ## Requests

// Sends a request on the named connection, which stays open. Returns the reply, which is empty if
// there wasn't one.
pub fn send(connection: Str, request: Str) -> Text {
  write_bytes(connection, "{request}\n", 10s).bytes().utf8_lossy().trim_end()
}

// Returns "OK", or the word after "ERR".
pub fn outcome(connection: Str, request: Str) -> Text {
  match send(connection, request).words().list() {
    ["OK", ..] => "OK"
    ["ERR", word, ..] => word
    else => "no reply"
  }
}

pub fn send_all(connection: Str, requests: [Str]) {
  for request in requests { expect outcome(connection, request) == "OK" }
}

pub fn sign_in(connection: Str, group: Str) {
  expect send(connection, "LOGIN {token_of(group)}") == "OK group {group}"
}

// Sends one request on a connection of its own, as a group that has no runs.
pub fn ask_as_onlooker(request: Str) -> Text {
  sign_in("onlooker", "ames-2")
  reply = send("onlooker", request)
  close("onlooker")
  reply
}

// ## Submitting

// These three are the edits for `get_offer` and `submit` that tests use most.
pub const proton: List<Text> = ["ADD proton"]

pub fn carbon(scans: Int) -> List<Text> { ["ADD carbon", "SET 1 scans {scans}"] }

pub fn lasting(minutes: Int, choice: Str) -> List<Text> {
  experiments: List<Text> = match minutes {
    6 => proton
    15 => ["ADD hsqc"]
    30 => carbon(416)
    65 => carbon(1_024)
    else => panic("there's no tube of that length")
  }

  ["WHEN {choice}"] + experiments
}

// Signs in on a connection that's named after the group, and drafts a tube such as `ames-tube`.
fn begin_draft(group: Str, edits: [Text]) {
  sign_in(group, group)
  send_all(group, ["TUBE {group}-tube cdcl3"])
  send_all(group, edits)
}

pub fn get_offer(group: Str, edits: [Text]) -> Text {
  begin_draft(group, edits)
  send(group, "OFFER")
}

// Expects the connection's draft to be booked just as it's offered. Returns CONFIRM's reply.
pub fn offer_and_confirm(connection: Str) -> Text {
  offer = send(connection, "OFFER")
  expect offer.starts_with("OK offer ")
  confirmed = send(connection, "CONFIRM")
  expect confirmed.ends_with(offer.trim_prefix("OK offer "))
  confirmed
}

pub fn submit(group: Str, edits: [Text]) -> Text {
  begin_draft(group, edits)
  offer_and_confirm(group)
}

// ## Times and the queue

// Both times are on the first day.
pub fn today(start: Str, finish: Str) -> Text {
  "start=2027-01-07T{start}+01:00 finish=2027-01-07T{finish}+01:00"
}

pub const whole_night: Str = "night start=2027-01-07T20:00+01:00 finish=2027-01-08T06:30+01:00"

// The times are as the laboratory's clock shows them, such as "2027-01-07T09:04".
pub data ShownRun { id: Text, progress: Text, shift: Text, start: Text, finish: Text }

pub fn shown_runs() -> List<ShownRun> {
  queue = ask_as_onlooker("QUEUE")
  queue.lines()[1..].map(line => {
    ["run", id, _, progress, shift, start, finish] =
      line.words().list() else panic("it's a run's line")
    ShownRun {
      id,
      progress,
      shift,
      start: start.trim_prefix("start=")[..16],
      finish: finish.trim_prefix("finish=")[..16],
    }
  })
}

// The queue in brief. Run 1, by day on January 7, is "1 day 07T09:04-09:10".
pub fn planned() -> List<Text> {
  shown_runs().map(run => {
    "{run.id} {run.shift} {run.start.trim_prefix("2027-01-")}-{run.finish.last_bytes(5)}"
  })
}

pub fn has_booked(group: Str, minutes: Int) -> Bool {
  send(group, "ALLOWANCE").ends_with(" booked={minutes} limit=120")
}
