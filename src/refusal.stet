// Why a request was refused. The caller gets "ERR", the case's name and its explanation, so
// renaming a case, even `closures`, changes the protocol.
pub table Refusal | explanation: Str {
  unknown         | "there is no such command"
  usage           | "the command has the wrong arguments, which HELP lists"
  label           | "a tube's label is 1 to 40 printable ASCII characters"
  solvent         | "there is no such solvent"
  login           | "sign in first, with LOGIN and your group's token"
  token           | "that isn't a group's token"
  later           | "there have been too many wrong tokens, so try again later"
  parameter       | "the experiment has no such parameter"
  value           | "the experiment doesn't permit that value, as EXPERIMENTS shows"
  number          | "the draft has no experiment with that number"
  needed          | "a later experiment needs that one as its preliminary scan"
  many            | "a tube can have 32 experiments at most"
  experiment      | "there is no such experiment"
  draft           | "there is no draft, so begin one with TUBE"
  empty           | "the draft has no experiments"
  quota           | "your group already has 100 runs waiting"
  full            | "the queue is full"
  missing         | "there is no such run or maintenance period"
  begun           | "the run has already begun"
  long            | "the run is over 12 hours, so no night could hold it"
  offer           | "ask for an OFFER first"
  changed         | "the run would now finish later, so ask for a new OFFER"
  foreign         | "the run is another group's"
  facility        | "only the facility can change maintenance"
  time            | "a time is written like 2027-01-07T14:00, with an offset if the clocks change then"
  period          | "maintenance has to start now or later, end after that, and be over within five years"
  reason          | "a reason is 1 to 80 printable ASCII characters"
  running         | "that would overlap a run that has begun"
  closures        | "there are already 200 maintenance periods to come"
  state           | "only a run that is running can be aborted"
  clock           | "check the server's clock, and then send DATE with today's date"
}
