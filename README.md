# Spectrometer sample queue

A TCP server through which chemists queue tubes for a shared magnetic resonance spectrometer. You name a tube and its solvent, choose experiments and adjust them. The server works out how long that takes, with the tube change and tuning, and offers you an expected finish to confirm.

- Runs of up to 30 minutes go by day, 08:00 to 20:00. Longer ones, of up to 12 hours, go within one night.
- Each research group has 120 daytime minutes a day. Short runs beyond that wait for the next day.
- Groups take turns, and nothing runs during maintenance.

## Running it

    stet build
    TOKENS=ames:ames-0123456789abcdef,facility:facility-0123456789abcdef \
      TZ=Europe/Berlin tmp/main --listen 127.0.0.1:7400 --data data

TOKENS gives each group its token. Make real ones from 16 random bytes. The group named `facility` sets maintenance, and can see and cancel anyone's runs. TZ is the laboratory's time zone, and defaults to the machine's. Nothing is encrypted, so keep the server on a network that you trust.

## The dialogue
Connect with any line-based client, such as `nc 127.0.0.1 7400`. Here, `>` marks what you type.

    > LOGIN ames-0123456789abcdef
    OK group ames
    > TUBE JK-12 cdcl3
    OK 3 lines
    tube JK-12 cdcl3
    setup 0:03:00
    total 0:03:00
    > ADD hsqc
    OK 5 lines
    tube JK-12 cdcl3
    setup 0:06:00
    1 proton 0:01:30 scans=16 delay=1000
    2 hsqc 0:07:16 scans=2 increments=128 delay=1500
    total 0:15:00
    > OFFER
    OK offer day start=2027-01-07T09:03+01:00 finish=2027-01-07T09:18+01:00
    > CONFIRM
    OK run 1 day start=2027-01-07T09:03+01:00 finish=2027-01-07T09:18+01:00

| Command | What it does |
|-|-|
| `LOGIN token`, `HELP`, `QUIT` | These are the only ones that work before you sign in. |
| `SOLVENTS`, `EXPERIMENTS` | List the catalog. `scans=4..128/4` means a multiple of 4 in that range. |
| `TUBE label solvent` | Begins a new draft. |
| `ADD experiment` | Adds an experiment, after adding its preliminary scan if that's missing. |
| `SET number parameter value` | Adjusts an experiment. `delay` and `mixing` are in milliseconds. |
| `DROP number`, `DRAFT` | Remove an experiment, or show the draft. |
| `OFFER`, `CONFIRM` | Get an expected finish, and accept it. |
| `QUEUE`, `STATUS run` | Show unfinished runs, or one run. Only your own group's tubes are shown. |
| `CANCEL run` | Withdraws a run that hasn't begun. |
| `ALLOWANCE` | Shows your group's booked minutes for today, or at night for the coming day. |
| `MAINTENANCE` | Lists the maintenance periods that aren't over. |
| `CLOSE start end reason`, `REOPEN period` | Add or remove a period, as in `CLOSE 2027-03-01T09:00 2027-03-01T11:00 helium fill`. |

A reply is `OK …` or `ERR word explanation`. If the word after `OK` is a number, that many lines follow. A refused request saves nothing.

An offer reserves nothing. If the run would now finish later, CONFIRM answers `ERR changed`, and you ask for a new offer. Put the tube in the sample changer before you confirm, since a waiting run can move either way as others come and go. After `ERR down` or a lost connection, look at QUEUE before you submit again.

## What's proved
- No booking overlaps another or a maintenance period. A booking is long enough for its setup time and all its experiments. The formulas for those times are only tested.
- An experiment that needs a preliminary scan always comes after that scan on its tube, and a parameter can only be set to a value that the catalog permits.
- A group's bookings in one day shift never add up to more than its allowance. Short runs lie within a day shift, and long ones within a night shift. Finding a shift's hours from the time zone is only tested.
- Submitting books the new run once. Submitting, canceling and changing maintenance lose or repeat no other run, and move none that has begun.
- The finish that CONFIRM reports is never later than the offer that it was given. That's checked on every call, and the request is refused otherwise.

Every change is also checked, before it's saved, for a booking without a sample or a sample without a booking.

The rest is only tested. That includes taking turns and starting each run as early as the rules allow, which are compared with a minute-by-minute model. It also includes who may see or do what, the wording of replies, forgetting old runs, and that confirmed runs survive crashes and disk faults.
