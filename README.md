# Spectrometer sample queue

This is a TCP server through which chemists queue tubes for a shared magnetic resonance spectrometer. You name a tube and its solvent, and choose experiments. The server works out how long they take, with the tube change and tuning, and offers you an expected finish to confirm. Research groups take turns, and nothing runs during maintenance.

## Your first tube
Build the server and start it, unless your facility already runs one.

    stet build
    TOKENS=ames:ames-0123456789abcdef,facility:facility-0123456789abcdef \
      TZ=Europe/Berlin tmp/main --listen 127.0.0.1:7400 --data data

In another terminal, connect with a line-based client, such as `nc 127.0.0.1 7400`. Type what follows each `>`.

    > LOGIN ames-0123456789abcdef
    OK group ames
    > TUBE JK-12 cdcl3
    OK 3 lines
    tube JK-12 cdcl3
    setup 0:03:00
    total 0:03:00
    > ADD hsqc
    OK 5 lines
    tube JK-12 cdcl3
    setup 0:06:00
    1 proton 0:01:30 scans=16 delay=1000
    2 hsqc 0:07:16 scans=2 increments=128 delay=1500
    total 0:15:00
    > OFFER
    OK offer day start=2027-01-07T09:04+01:00 finish=2027-01-07T09:19+01:00
    > CONFIRM
    OK run 1 day start=2027-01-07T09:04+01:00 finish=2027-01-07T09:19+01:00

The server added the proton because an HSQC needs it as a preliminary scan. Only the `start` and `finish` times depend on the clock. These are for a new queue at 09:00 on 2027-01-07 in Berlin, and at night you'd be offered 08:00 in the morning. Other runs can change the times and the run's number too.

Put the tube in the sample changer before you confirm. An offer reserves nothing, so if the run would now finish later, CONFIRM answers `ERR changed` and you ask for a new offer.

## Commands

| Command | What it does |
|-|-|
| `LOGIN token`, `HELP`, `QUIT` | These are the only ones that work before you sign in. |
| `SOLVENTS`, `EXPERIMENTS` | List the catalog. `scans=4..128/4` means a multiple of 4 in that range. |
| `TUBE label solvent` | Begins a new draft. |
| `COPY run label solvent` | Begins a new draft with the experiments, values and WHEN choice of one of your group's runs. |
| `ADD experiment` | Adds an experiment, after its preliminary scan if that's missing. |
| `SET number parameter value` | Adjusts an experiment. `delay` and `mixing` are in milliseconds. |
| `DROP number`, `DRAFT` | Remove an experiment, or show the draft. |
| `WHEN day`, `WHEN night`, `WHEN either` | Chooses when a short run may go. TUBE begins each draft as `day`. |
| `OFFER`, `CONFIRM` | Get an expected finish, and accept it. |
| `QUEUE`, `STATUS run` | Show the unfinished runs, or one run, which is `waiting`, `running`, `done` or `aborted`. |
| `CANCEL run` | Withdraws a run that hasn't begun. |
| `ALLOWANCE` | Shows your group's booked minutes for today, or at night for the coming day. |
| `MAINTENANCE` | Lists the maintenance periods that aren't over. |
| `DATE yyyy-mm-dd` | Gives today's date, to show that the server's clock is right after `ERR clock`. |

A reply is `OK …` or `ERR word explanation`. If the word after `OK` is a number, that many lines follow. A refused request saves nothing. After `ERR down` or a lost connection, your run may have been saved, so look at QUEUE before you submit it again. Look once more if you then get `ERR changed`, since a slow save can show up late.

## When your run goes
The day is from 08:00 to 20:00, and each group has an allowance of 120 daytime minutes a day. A run of up to 30 minutes is short, and one beyond the allowance waits for the next day unless you let it use the night. A long run, of up to 12 hours, goes within one night. Your group waits in three lines, each with its own turns. Each is in the order confirmed, and only its first run can go.

| Line | Its runs | When they go |
|-|-|-|
| Day | Short `day` and `either` runs | By day, within the allowance |
| Long | Long runs, whatever their choice | At night |
| Spare | Short `night` and `either` runs | At night, using no allowance, when no group's next long run can start |

An `either` run goes in whichever line takes it first, and may move between day and night until it begins.

## For the facility
TOKENS gives each group its token. Make real ones from 16 random bytes. TZ is the laboratory's time zone, and defaults to the machine's. The group named `facility` can see, copy and cancel anyone's runs, and has three more commands.

- `CLOSE start end reason` adds a maintenance period, as in `CLOSE 2027-03-01T09:00 2027-03-01T11:00 helium fill`.
- `REOPEN period` calls a period off from the fourth minute after this one, which is 10:04 if it's sent at 10:00:50.
- `ABORT run end reason` stops a running run at the end of this minute, and adds a period from then until `end`. The run isn't queued again, but its group can COPY it.

### Correcting a maintenance period
Send the new CLOSE first, and then REOPEN the old period. Periods may overlap, so the instrument is never open in between. In the other order, a waiting run can begin and be in the way.

### A wrong date
The server can't tell a wrong clock from a long holiday. Its clock is *out of range* if it's more than 5 minutes before the last saved change, or more than a week past it. OFFER and every change to the queue or maintenance then get `ERR clock`. Check the machine's clock, and send DATE with the real date. Work goes on if the two agree, or if the clock comes back within range.

### Changing the time zone
Restart with the new TZ. If that changes the hours of any waiting run's day or night, the waiting runs are planned again before anyone is answered. If the new plan can't be saved, the server exits with code 1.

### Backing up and restoring
Only do either with the server stopped. If its files are replaced as it runs, confirmed runs can be lost, and the next start can refuse the data as damaged.

To back up:
1. Stop the server with SIGTERM, and wait until it has exited.
2. Copy the whole data folder to a new one, as in `cp -a data backup-2027-01-07`.
3. Start the server.

To restore:
1. Stop the server with SIGTERM, and wait until it has exited.
2. Move the data folder aside, as in `mv data data-before-restore`, so that none of its files are mixed with the backup's.
3. Copy the backup into its place, as in `cp -a backup-2027-01-07 data`.
4. Start the server, and look at QUEUE and MAINTENANCE. If the backup's last change was over a week ago, send DATE.
5. Tell the groups that the changes since the backup are lost.

## Known limits
These affect the queue:
- A waiting run can move later, or earlier with no notice. It's shown as `done` once its time has passed, even if the tube wasn't there.
- A fault that's found after a run has finished can't be recorded.
- Long runs can hold back `night` runs for as long as they fill the nights, so choose `either` if you just want a run soon.
- A long run that doesn't fit holds up its group's later long runs.

These come from the clock:
- Any group may vouch for a date, even a wrong one, and DATE doesn't check the time of day.
- A clock that's under a week ahead is believed, and can block the queue until that date. One that slips back in small steps, with a change after each, is believed too.
- While a wrong clock is believed, a change can book a run in the past, fix waiting runs as begun, or lose runs and maintenance.
- A restart in a new time zone plans nothing while the clock is out of range. Waiting runs keep their times until the next change to the queue or maintenance, even after DATE, so a long run may go by day and an offer may not hold.
- A change of time zone by 12 hours or more can give a group a second allowance for the same date.

These affect running the server:
- A restore undoes every change since the backup, and gives out the lost runs' numbers again.
- Data that's cut short, as by a partial copy after a kill, may open without its later runs. The only warning is a line in the log.
- Nothing is encrypted, so keep the server on a network that you trust.
- A token over 1,018 bytes can never sign in, and the server won't start with a tab or a line break in one.

## What's proved
`stet prove` proves these rules about drafts and the queue. A run has *begun* once the machine's clock has reached its start. A run or a period is *long over* if it ended a week or more before the latest run began.

- **No overlap.** No run overlaps another or a listed maintenance period, and each is confirmed with time for its setup and all its experiments.
- **Experiments.** One that needs a preliminary scan always follows that scan, and a parameter can only be set to a value that the catalog permits.
- **Days and nights.** Each change to the queue or maintenance plans every waiting run for a time to come, within one day or night. A long run is only planned at night, and a short one only when its choice allows.
- **The allowance.** A run is only planned by day if it fits in its group's allowance, along with the group's earlier day runs on that day.
- **Taking turns.** In each plan, your group's runs in a line go in the order confirmed, and no group gets a second turn there since your last one if your next run could have gone instead. No plan starts a short run at night when a group's next long run could have started.
- **Drafts.** TUBE begins a draft as `day`, and WHEN sets its choice. COPY gives it exactly the experiments, values and choice that the run was confirmed with. WHEN and COPY withdraw any offer, but a COPY of a run that's missing or isn't yours changes nothing. Copying and editing save nothing.
- **Time to confirm.** An offer starts at least 3 minutes after you ask for it, and never finishes before the minute of the last saved change.
- **Your run is kept.** CONFIRM books your draft once, under a new number, and its group, tube, choice and confirmed length never change. Until it's long over, only a CANCEL that names it can remove it. Once it has begun, only ABORT can change it.
- **Aborting.** ABORT ends just the run that it names, with the current minute and only while it's running. That run is never planned again or shown as `done`.
- **Maintenance.** CLOSE and ABORT add just their period. Until a period is long over, only a REOPEN that names it can change it. That never frees a closed minute that's less than three minutes away, or closes an open one.
- **A wrong date.** While the clock is out of range there are no offers, and all that can be saved is a DATE that agrees with it, which alters no run or period.
- **Restarts.** All that a start can save is a new plan, which loses no run or period and moves no run that has begun. If it finds no need for one, every waiting run is already within its day or night.
- **Success means saved.** A request for a change only succeeds if that change was made and the store accepted it.
- **Who may do what.** Only its own group or the facility can copy or cancel a run. Only the facility can abort one or change maintenance.
- **Private tubes.** Apart from a run's length and choice, nothing about its tube affects the replies that any group but its own and the facility gets from QUEUE, STATUS, COPY, OFFER, CONFIRM, CANCEL or ABORT.
- **Valid requests are accepted,** unless a change needs a DATE or can't be saved. The planner places a new run unless too many are waiting. A run that's kept can be copied, a waiting one canceled, and a period that isn't over reopened. With sound times, CLOSE or the ABORT of a running run is only refused if there are too many periods or another run that has begun is in the way.

The proofs assume that the clock is right and that the store works as documented. They don't show that planning always ends, or cover how long a reply takes. Several rely on each run having its own number and tube, which is proved of an empty store and of every change, but isn't checked on loading.

## What's checked as it runs
- CONFIRM checks on every call that the finish is no later than the one offered.
- Every change is checked for a run without a tube, or a tube without a run.
- Saved data is checked on loading for overlaps, a run outside its shift or in one that it didn't allow, a shift's allowance, preliminary scans, the record of turns, and an aborted run that has grown or is waiting.

## What's only tested
No proof covers the following, which `stet test --scripts` tries on examples.

- The steps around every proved rule are right. The server reads your line, knows your group from your latest LOGIN, passes on your request with the current time and the saved queue, and gives the right reply. That includes the order of errors, and `ERR down` for a failed save.
- The catalog, the formulas for lengths, and numbers such as the hours, the 30 minutes, the allowance and the week for which a run is kept are right. So are the zone that's read from TZ, and when 08:00 and 20:00 fall in it.
- The right run goes next, as early as the rules allow. Old runs do get forgotten, and their turns still count. These are compared with a minute-by-minute model.
- A short run at night uses no allowance, other groups don't see a run's `when` line, and an aborted run leaves QUEUE.
- ADD, SET and DROP make the edit that you asked for and withdraw any offer. A draft keeps its choice, and DRAFT, QUEUE or a mistyped COPY leaves it alone.
- OFFER and CONFIRM accept a sound draft, and if nothing else changes, an offer can be confirmed until its start.
- Just the right restarts plan again, and confirmed runs survive restarts, crashes, disk faults and requests that race.
- A silent connection lasts 15 minutes, and planning 2,000 waiting runs takes under a second.
