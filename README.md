# Spectrometer sample queue

A TCP server through which chemists queue tubes for a shared magnetic resonance spectrometer. You name a tube and its solvent, choose experiments and adjust them. The server works out how long that takes, with the tube change and tuning, and offers you an expected finish to confirm.

- Runs of up to 30 minutes go by day, 08:00 to 20:00, unless you let them use the night. Longer ones, of up to 12 hours, go within one night.
- Each research group has 120 daytime minutes a day. Short runs beyond that wait for the next day, or go at night if they may.
- Groups take turns, and nothing runs during maintenance.

## Running it

    stet build
    TOKENS=ames:ames-0123456789abcdef,facility:facility-0123456789abcdef \
      TZ=Europe/Berlin tmp/main --listen 127.0.0.1:7400 --data data

TOKENS gives each group its token. Make real ones from 16 random bytes. The group named `facility` sets maintenance, aborts runs, and can see, copy and cancel anyone's runs. TZ is the laboratory's time zone, and defaults to the machine's. Nothing is encrypted, so keep the server on a network that you trust.

LOGIN takes the rest of its line as the token, without the blanks around it. Spaces within it have to match exactly. A token over 1,018 bytes doesn't fit in a line, so it can never sign in. The server won't start with a tab or a line break in one.

### Changing the time zone
Restart with the new TZ. If that gives any waiting run's day or night other hours than it was planned in, the waiting runs are planned again before anyone is answered. That's a saved change like any other, and runs that have begun stay as they are. If it can't be saved, the server exits with code 1. No other restart saves a change.

Nor does a restart under `ERR clock`. Waiting runs then keep their times until the next change to the queue or maintenance, even after DATE, so a long run may go by day.

### Backing up and restoring
Only do either with the server stopped. If its files are replaced as it runs, CONFIRM can answer `OK` for runs that are then lost, and the next start can refuse the data as damaged.

To back up:
1. Stop the server with SIGTERM, and wait until it has exited.
2. Copy the whole data folder to a new one, as in `cp -a data backup-2027-01-07`.
3. Start the server.

To restore:
1. Stop the server with SIGTERM, and wait until it has exited.
2. Move the data folder aside, as in `mv data data-before-restore`, so that none of its files are mixed with the backup's.
3. Copy the backup into its place, as in `cp -a backup-2027-01-07 data`.
4. Start the server, and look at QUEUE and MAINTENANCE. If the backup's last change was over a week ago, send DATE.

A restore loses every run that was confirmed after the backup, and gives out their numbers again, so tell the groups. Later cancellations, aborts and changes to maintenance are undone too, and a run whose time has passed is shown as `done`.

Data that's cut short, as by a partial copy after a kill, may open without its later runs. The only warning is a line in the log.

## The dialogue
Connect with any line-based client, such as `nc 127.0.0.1 7400`. Here, `>` marks what you type.

    > LOGIN ames-0123456789abcdef
    OK group ames
    > TUBE JK-12 cdcl3
    OK 3 lines
    tube JK-12 cdcl3
    setup 0:03:00
    total 0:03:00
    > ADD hsqc
    OK 5 lines
    tube JK-12 cdcl3
    setup 0:06:00
    1 proton 0:01:30 scans=16 delay=1000
    2 hsqc 0:07:16 scans=2 increments=128 delay=1500
    total 0:15:00
    > OFFER
    OK offer day start=2027-01-07T09:03+01:00 finish=2027-01-07T09:18+01:00
    > CONFIRM
    OK run 1 day start=2027-01-07T09:03+01:00 finish=2027-01-07T09:18+01:00

| Command | What it does |
|-|-|
| `LOGIN token`, `HELP`, `QUIT` | These are the only ones that work before you sign in. |
| `SOLVENTS`, `EXPERIMENTS` | List the catalog. `scans=4..128/4` means a multiple of 4 in that range. |
| `TUBE label solvent` | Begins a new draft. |
| `COPY run label solvent` | Begins a new draft with the experiments, values and choice of one of your group's runs. |
| `ADD experiment` | Adds an experiment, after adding its preliminary scan if that's missing. |
| `SET number parameter value` | Adjusts an experiment. `delay` and `mixing` are in milliseconds. |
| `DROP number`, `DRAFT` | Remove an experiment, or show the draft. |
| `WHEN day`, `WHEN night`, `WHEN either` | Says when the draft may go, if it's a short run. TUBE begins each draft as `day`. |
| `OFFER`, `CONFIRM` | Get an expected finish, and accept it. |
| `QUEUE`, `STATUS run` | Show unfinished runs, or one run. Only your own group's tubes are shown. |
| `CANCEL run` | Withdraws a run that hasn't begun. |
| `ALLOWANCE` | Shows your group's booked minutes for today, or at night for the coming day. |
| `MAINTENANCE` | Lists the maintenance periods that aren't over. |
| `CLOSE start end reason`, `REOPEN period` | Add a period, as in `CLOSE 2027-03-01T09:00 2027-03-01T11:00 helium fill`, or call one off from the fourth minute after this one. |
| `ABORT run end reason` | Stops a running run at the end of this minute, and closes the instrument from then until `end`. The reply is CLOSE's. |
| `DATE yyyy-mm-dd` | Gives today's date, to show that the server's clock is right. |

A reply is `OK …` or `ERR word explanation`. If the word after `OK` is a number, that many lines follow. A refused request saves nothing.

An offer reserves nothing. If the run would now finish later, CONFIRM answers `ERR changed`, and you ask for a new offer. Put the tube in the sample changer before you confirm, since a waiting run can move either way as others come and go. After `ERR down` or a lost connection, look at QUEUE before you submit again. Look once more if you then get `ERR changed`, since a slow save can show up late.

A run is `waiting`, `running`, `done` or `aborted`. An aborted run leaves QUEUE at once and isn't queued again, so COPY it if you still want it. It counts as your group's turn in the line where it went, and by day it uses only the minutes up to its new finish from the allowance.

### Copying a run
`COPY 1 JK-13 dmso` begins a draft for another tube, or the same one again, as run 1 was confirmed. The run may be waiting, running, done or aborted, but not canceled or forgotten. Another group's gets `ERR foreign`. The setup is worked out for the new solvent, so look at the total: a short run's copy may be long. Nothing is booked until you OFFER and CONFIRM it, and the original is left as it is.

### Short runs at night
Your group waits in three lines, each in the order confirmed and with its own turns. Only a line's first run can go.

| Line | Its runs | When they go |
|-|-|-|
| Day | Short `day` and `either` runs | By day, within the allowance |
| Long | Runs of over 30 minutes, whatever their choice | At night |
| Spare | Short `night` and `either` runs | At night, when no group's next long run can start. They use no allowance. |

An `either` run goes in whichever line takes it first, and until it begins, any change may move it between day and night. The word `day` or `night` in a reply says where a run is now planned, or where it went. A `night` run waits for as long as long runs fill the nights, so choose `either` if you just want it soon.

A choice other than `day` is shown with the tube's experiments, as `when night` or `when either`. Other groups don't see that line, but they can often tell the choice from the run's times.

### Correcting a maintenance period
Send the new CLOSE first, and then REOPEN the old period. Periods may overlap, so the instrument is never open in between. In the other order, a waiting run can begin and be in the way.

REOPEN frees nothing before the fourth minute after the current one, which is 10:04 if it's sent at 10:00:50. A period that starts then or later is removed. Any other is cut to end then, unless it ends sooner, and stays listed with its number, start and reason until it's over.

### A wrong date
The server can't tell a wrong clock from a long holiday. So while its clock's minute is more than 5 before that of the last saved change, or more than a week (10,080 minutes) past it, OFFER and every change to the queue or maintenance get `ERR clock`, even after a restart. Check the machine's clock, and send `DATE 2027-01-14` with the real date. Any group may, at any time. If that's today in the laboratory by the server's clock, it counts as a saved change, and work goes on. Work also goes on, with no DATE, if the clock comes back within range. A new store, or one from before this rule, has no such gap until its first change.

A wrong clock within that range is believed. So is one that somebody vouches for, and DATE checks only the day, not the time. A change that's made then can book a run in the past, where it's shown as `done` without having run. It can also fix waiting runs as begun, lose runs and maintenance, and block the queue until that date.

## What's proved
The proofs are about what happens to drafts and the queue. For every rule below, the steps before and after that are only tested:
- reading your line, and knowing your group from your latest LOGIN;
- passing on your request with the current time and the saved queue, and not refusing it on the way;
- answering with the right `OK` or `ERR`, and the right times, runs and minutes.

The proofs take the machine's clock to be right. A run has *begun* once that clock has reached its start. A run or a period is *long over* if it ended a week or more before the latest run began. Only those are ever forgotten.

- **No overlap.** No booking overlaps another or a listed maintenance period. CLOSE and ABORT add just their period, REOPEN cuts or removes just the one that it names, and CONFIRM and CANCEL keep every period that isn't long over.
- **Time to correct a period.** REOPEN never frees a closed minute that's less than three minutes away, and never closes an open one. No other change frees such a minute either, unless it's long over.
- **Setup counts.** A run is confirmed with time for its setup and all its experiments. The formulas for those times are only tested.
- **Preliminary scans.** An experiment that needs a preliminary scan always comes after that scan on its tube, and a parameter can only be set to a value that the catalog permits. What the catalog says is only tested.
- **Days and nights.** Each change to the queue or maintenance plans every waiting run for a time that's still to come, either between 08:00 and 20:00 of one date or within a night. A long run is only planned at night, and a short one only when its choice allows. Reading the zone from TZ, and finding when 08:00 and 20:00 fall in it, are only tested.
- **Restarts.** The only change that starting the server can save is to plan the waiting runs again, with the clock within range. That loses no run or period, and moves no run that has begun. If it finds no need to, every waiting run is already within its day or night. Exactly which restarts plan again, and that the store gives back what was saved, are only tested.
- **The allowance.** Whatever its choice, a run is only planned by day if it fits in its group's allowance, along with the group's earlier day runs on that day. An aborted run counts up to its new finish. After a change of time zone, days whose hours overlap share one allowance, so a change of 12 hours or more can give a group a second one.
- **Taking turns.** In each plan, no group gets a second turn in a line since your group's last turn there, if your next run could have gone in its place. Within a line, a group's runs go in the order confirmed. The day, long and spare lines are counted apart. That a turn still counts once its run is forgotten is only tested.
- **Long runs first.** In each plan, no short run starts at night when some group's next long run could have started in its place.
- **Your choice.** TUBE begins a draft as `day`, and WHEN gives it the choice that's named and withdraws any offer. That the draft keeps its choice until you confirm is only tested.
- **Copying.** COPY gives you a draft with your label and solvent, and exactly the experiments, values and choice that the named run was confirmed with. It withdraws any offer, and works for as long as the run is kept, whatever the clock says. Neither COPY nor an edit to the draft saves anything. If the run is missing or isn't yours to copy, your draft and your offer stay as they were. That they also do after a mistyped COPY is only tested, as is the order of its errors.
- **Your run is kept.** CONFIRM books your draft once, for your group and with the draft's choice, under a new number. No command loses a run that isn't long over, except that CANCEL removes the one that it names. A run is never booked twice, and its group, tube, choice and confirmed length never change. Once it has begun, only ABORT can change it.
- **Aborting.** ABORT ends the run that it names with the current minute, only while it's running, and closes the instrument from then. That never moves the run's start or makes it longer, and no other run that has begun changes. An aborted run is never planned again, and the line that shows it says `aborted`, whatever the clock says.
- **A wrong date.** While the clock is more than 5 minutes before the last saved change, or more than a week past it, there are no offers, and no run, tube or period can change. The only change that's saved then is a DATE that agrees with that clock, which lets work go on and alters nothing else. No run is offered a finish before the minute of the last saved change. A wrong clock within that range is believed. REVIEWS.md shows the harm that this can do.
- **Time to confirm.** An offer starts at least 3 minutes after you ask for it.
- **Success means saved.** CONFIRM, CANCEL, CLOSE, REOPEN, ABORT and DATE only succeed if that change was made and the store accepted it. That a failed save gets `ERR down`, and never `OK`, is only tested.
- **Who may do what.** Only its own group or the facility can copy or cancel a run, and only the facility can abort one, or add or remove maintenance. Each of those requests is made as the group that's signed in.
- **Private tubes.** A run's group, times and length are public. Nothing else about its tube affects what another group, apart from the facility, gets from QUEUE, STATUS, COPY, OFFER, CONFIRM, CANCEL or ABORT, even in a refusal. The exception is the run's choice, which the times can give away. That others don't get the `when` line is only tested. The proof doesn't cover how long a reply takes, or the other commands, none of which reads a saved tube.
- **The queue accepts valid changes,** unless it's waiting for a DATE or can't save. A waiting run can be canceled, and a period that isn't over can be reopened. CLOSE or ABORT with sound times is only refused if there are too many periods, or a run that has begun, other than the one to abort, is in the way. The planner finds a place for a new run unless too many are waiting, but that OFFER and CONFIRM accept a sound draft is only tested.

The proofs don't show that planning always ends, and they assume that the store's tables work as documented. Several rely on each run having a number and a tube of its own. That's proved of an empty store and of every change, but isn't checked of data as it's loaded.

## What's checked as it runs
- The finish that CONFIRM reports is never later than the offer that it was given. That's checked on every call, and the request is refused otherwise.
- Every change is checked, before it's saved, for a booking without a sample or a sample without a booking.
- Saved data is checked on loading for overlaps, a run outside its shift or in one that it didn't allow, a shift's allowance, preliminary scans, the record of turns, and an aborted run that has grown or is waiting.

## What's only tested
- Exactly who goes next, that each run starts as early as the rules allow, and that old runs do get forgotten. Those are compared with a minute-by-minute model, in several time zones and through changes of the clocks.
- That a short run at night uses no allowance, even after a change of time zone.
- That planning 2,000 waiting runs takes under a second.
- That ADD, SET and DROP make the edit that you asked for and withdraw any offer, and that commands such as DRAFT and QUEUE leave your draft alone.
- That an offer can be confirmed until its start, if nothing else changes. That can fail after a restart in another time zone that didn't plan the waiting runs again.
- The numbers themselves, such as the hours, the 30 minutes, the allowance and the week for which a run is kept, since the claims read them from the code.
- That an aborted run leaves QUEUE.
- The wording of replies, how long a silent connection lasts, requests that race, and that confirmed runs survive crashes and disk faults.
