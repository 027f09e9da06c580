# Fresh Fares by Morning

This Linux program recalculates each flight's minimum fare overnight, with a command that you supply.
Flights that share connecting passengers must use figures from the same night. So the program puts them
in a *group*, and publishes a group's new figures together or not at all.

It saves each result as it finishes. After a crash you run it again, and it keeps the work that's done
and replans which groups are most worth finishing before the deadline. In the morning, its report has
fresh figures for the groups that finished, and older figures, with reasons, for the rest.

## Try it
Run these commands from the top of the project:

    stet build
    deadline=$(date -d 'tomorrow 06:00' -Iseconds)
    tmp/main --itineraries example/itineraries.csv --demand example/demand.csv --folder tmp/state \
      --deadline "$deadline" --retry-after 1s example/calculate
    cat tmp/state/fares.csv

The example's flight FF666 always crashes, so its group gets no figures. The report looks like this,
except that your dates will differ:

    flight,group,fare,run,status,reason
    FF101,FF101,89.73,2027-01-10,fresh,
    FF140,FF101,40.00,2027-01-10,fresh,
    FF200,FF101,449.73,2027-01-10,fresh,
    FF310,FF310,,,missing,FF666 was set aside after 3 crashes (it exited with code 70); it has no older figure
    FF666,FF310,,,missing,FF666 was set aside after 3 crashes (it exited with code 70); it has no older figure

## Running a night
### What you give it
The itineraries and the changes in demand are two CSV files, like those in example/. An itinerary's
flights are separated by spaces. Use the same `--folder` every night, since it has the *journal*, where
the program keeps its results and older figures. The options go before your command, and `--help` lists
them all.

A *run* is one night's work, with all of its restarts. It's named by the date that's written in
`--deadline`, so give every restart the same one. After midnight, "tomorrow" is another run.

Your command is run once for each flight, up to `--jobs` at a time. It gets `FARES_FLIGHT` and
`FARES_RUN` in its environment. On standard input it gets the flight's itineraries, as CSV with the
columns `itinerary,flights,revenue,demand_change`. It has to print one number, such as `89.73`, and
exit with 0. Anything else is a crash, and so is taking longer than `--timeout`, which you should set.
A flight that crashes is tried again after `--retry-after`, and is *set aside* for the night once it has
crashed `--max-crashes` times.

### What you get
The report is fares.csv in `--folder`. It's replaced whole, every 10 s or so as results come in, and
again at the end, when a count of each status goes to standard output. The column `run` says which
morning a fare was calculated for.

| Status | Meaning |
|-|-|
| `fresh` | The flight's group was finished in this run. |
| `older` | Its group wasn't finished, so it has a fare from before. |
| `missing` | Its group wasn't finished, and it has no fare from the run that the group falls back on. |
| `withheld` | Its group is fresh without it. This only happens with `--withhold-up-to`. |

When you load the report, drop the previous fare of a flight that's missing or withheld, and price no
itinerary over it. That fare would otherwise be combined with its connections' fares from another run.
Check `run` as well as `status`, since a refused start leaves the report alone, and last night's rows
then still say `fresh`.

| Exit code | Meaning |
|-|-|
| 0 | Every figure is fresh. |
| 1 | The night is over, and some are older, missing or withheld. |
| 2 | The arguments, the input or the command can't be used, or another run has the folder. |
| 3 | The disk, the journal or the system failed, or the command's files changed. Start it again. |

### Stopping and restarting
On SIGTERM, SIGINT or SIGHUP, the program publishes what's finished and then ends. It doesn't restart
itself. Under systemd, use `Restart=on-failure`, `SuccessExitStatus=1` and `RestartPreventExitStatus=2`.

A restart of the same run reuses a saved result if nothing has changed in that flight's itineraries, the
command's words or the command's files. Those files are its program, any argument that names a file, and
each `--input`. So pass a file that the command *writes* as `--log=FILE`, and not as a word of its own.
A restart may add, change or drop `--first` or `--withhold-up-to` and still reuse the results. Neither
is remembered from one start to the next.

Flights that were running when the program was killed then *run alone*, with no other beside them, so
that one which brings the machine down can be found.

### Which groups go first
A group is *stale* once its figures are `--stale-after` days old. Stale groups go first, and the rest
compete for the time that those can't use before the deadline.

A group is worth its revenue times the age of its figures. With plenty of time, the groups that are
worth the most for their work go first. Otherwise the plan chooses the most valuable ones that fit. It
judges that by whole flights at last time's speed, and allows for any that wait for a retry or run alone.

The plan also keeps *the rule about a tenth*. If a chosen group would miss the deadline with flights a
tenth slower, no group worth under half as much goes ahead of it, unless staleness or `--first` requires
that.

## Rarer options
### Other files that the command reads: `--input`
A folder argument or a `--model=FILE` is one of the command's files only if you also name it with
`--input`. A variable counts only if it's among the command's words, as in `env RATE=10 ./calc`. The
command's own streams never count. They are `/dev/stdin`, `/dev/stdout` and `/dev/stderr`, also when
they're written as `/dev/fd/N` or `/proc/self/fd/N`.

If `--input` names a folder, the names and contents of all that's beneath it count, at any depth, and
links are followed. Putting an exact copy in its place between starts is no change. Any change during a
run ends it with exit code 3, even if it's undone, so the command mustn't write there. The program
refuses a folder that has a loop, a broken link, a pipe or a device beneath it, and one that is or holds
`--folder`.

### Putting a group first: `--first FLIGHT`
This has the flight's whole group attempted ahead of those that weren't named, whatever their revenue,
and even if it looks too long to finish. The others compete for the time that it leaves.
- Stale groups still go before all that aren't. So those that are both stale and named go first, then
  the other stale ones, then the other named ones, and then the rest.
- You can repeat the option. Named groups go in the order given, and each takes the earliest place of any
  of its flights.
- Naming a flight that's set aside doesn't bring it back. If it can be withheld, the rest of its group
  keeps its place.
- A name that's in no itinerary is ignored, with a line on standard error.

### Going without a flight that keeps crashing: `--withhold-up-to PERCENT`
This lets a group be fresh without its set-aside flights. PERCENT is from 1 to 99. The *share* of some
flights is the revenue of the itineraries that use any of them, each counted once, as a percentage of
their group's, rounded up. In a group with no revenue it's 100.
- While the share of all of a group's set-aside flights is at most PERCENT, its others go on. Once they
  all have results they're fresh together, and the set-aside ones are `withheld`, with no fare or run.
  Over the limit, the group stops, and its reason gives the share, which is 31% for FF666 in the example.
- An unfinished group falls back on the latest run that lacks no flights, or only ones whose share is
  within the limit. Those are `missing`, even if an earlier run has figures for the whole group.
- A withheld flight is tried again each night. Until it gets a figure its group grows stale, and from
  then on is among those that go first every night.
- The summary on standard output counts `withheld` only if this option is given.
- Once a flight has been withheld, a release from before this option may not be able to read the folder.

## What's proved, and what's only tested
The compiler proves the statements in the four lists below. It takes the itineraries and the options as
they were read. A *figure* is a fare that has been *committed*, which means made ready for the report
along with the rest of its group. A *fingerprint* is a hash of a flight's inputs.

### The report
- It has a row for every flight, and no itinerary's flights have figures from different runs.
- A group is fresh exactly when tonight's run has committed all of its flights with their present
  fingerprints, apart from any that are withheld. So an itinerary with a fresh flight has only fresh and
  withheld ones. A fresh fare is that flight's saved result.
- The withheld flights are exactly the set-aside ones of a fresh group, and show no figure. Together
  their share is within `--withhold-up-to`. Without that option there are none.
- A flight that isn't fresh has a reason. Any figure that it shows was committed for it, and isn't dated
  after tonight's run.
- If a run up to tonight's has figures for a whole group, each of its flights shows one from that run
  or a later one. With `--withhold-up-to`, a run also counts if it lacks only flights within the limit,
  and the flights that the chosen run lacks show none. Both need tonight's start to be in the journal.
- While it works, the program writes only its journal and these rows, which replace a file whole.

What a reason says, which run is used when none has enough figures, writing the rows as CSV, and when
they're published are only tested.

### Older figures
- Starting a run removes no other date's figures from a flight that's in tonight's itineraries.
- It removes its own date's figures exactly when the dates went backward: since this date's last start,
  there was a start for a date one to seven days earlier. While the runs' dates are still earlier than
  theirs, no commit removes those figures.
- Withholding a flight removes this run's figure for it, and no other run's.

It's only tested that a flight which isn't in tonight's itineraries keeps its figures for 30 days, and
that a commit keeps those of the last seven runs.

### Saved results
- A command's output counts as a fare only if it exited with 0 and its output was read to the end. It's
  saved under the fingerprint that its flight was started with, once the check for changed files has
  passed.
- A result is offered for reuse exactly when its fingerprint matches. It's kept through the restarts
  of its run, until its flight is calculated again or another run begins, and is never carried into
  another run.
- A group is committed in one entry of the journal. That has the saved results of all of its flights
  but the set-aside ones, which it withholds, within the limit. Nothing else makes a figure, and a
  figure is dated with the run that committed it.
- A flight's start is in the journal before its command starts. No result or commit counts until the
  journal has accepted it.

Saving and committing are proved of the one function that does each, and it's only tested that they
happen at all. Collecting the command's output and reading the journal back after a crash are only
tested too. So is that the fingerprint covers every input but no stream, and that the check notices a
changed file and doesn't count against `--timeout`.

### The plan
The plan is a queue of flights.
- Stale groups come before all others. A group is stale unless one run, less than `--stale-after` days
  old, has figures for all of its flights.
- Among the stale groups, and among the others, those named with `--first` come first, in the order
  given. A group that's named twice takes its earlier place.
- Whatever is named, the queue has exactly the flights that lack a result, apart from those that are
  running, waiting for a retry or set aside, and the rest of a group that can't go without its
  set-aside flights.
- Flights are started from the front of the queue, and none is skipped. By the program's own record
  of what's running, none starts beyond `--jobs`, or beside one that has to run alone.

It isn't proved that the plan picks the groups that are most worth finishing, or that any group
finishes. The choice of what fits is tested against brute force, for four groups. The time that stale
and named groups leave to the others, the rule about a tenth and the order within a group are only
tested. So is which flights wait for a retry, are set aside or run alone, and that others go on while one
waits. It's also only tested that a new plan follows each crash, and that the queue is worked to its end.

### The tests
Reading the inputs, keeping groups no larger than they need be, the deadline and signals are only tested
as well. `stet prove` checks the proofs, and `stet test --scripts` runs the tests.
- Many tests run the whole program on the simulated machine in src/machine.tests, with a file for each
  subject, such as src/crashes.tests.
- src/nights.tests takes random airlines, with one to three jobs, through kills, power failures, a
  failing disk and changes of input. It traces every published fare back to what it was calculated from,
  and checks the order of stale and named groups.
- src/withheld_nights.tests runs nights with crashing flights and changing limits, and compares them
  with a plain model.
- src/choices.tests follows random nights' queues as the jobs would, and sees which groups end in time.
- The scripts in test/ use real processes and signals.

## Limits
### Nights that don't finish
**The plan is a search on guesses,** so it can miss the best choice.
- A flight's timing includes the check of the command's files, and one that has never finished is taken
  to be average. The tenth is the only margin, and a new plan is made every 10 s.
- It combines the ten most valuable groups in every way, and fills up with the others by worth for their
  work. It tries only the best of those sets, which on a large airline may be as few as four. Each is
  tried in a few orders, or in every order if it has up to four groups.
- It doesn't interleave groups, except around flights that run alone, or look for a better order within
  a group than its slowest flights first. So it may give up a group that some schedule could finish.
- A wait for a retry is only roughly allowed for, and no running flight is ever stopped to make room.
- A stale or named group that can't finish still takes all the time that it can use.

**Without `--timeout`, a flight that hangs holds its job until the deadline.** No flight that has to run
alone can then start, and nor can any that staleness or `--first` puts behind such a flight. If the one
that hangs is itself running alone, nothing else can start.

**A short outage can cost the whole night.** With the default retries, a command that fails for a little
over a minute can have every flight set aside. The program then exits with 1, and a restart doesn't try
them again unless their inputs change or `--max-crashes` is raised. Set that and `--retry-after` to
outlast the outages that you expect.

**Some usual ways to print a number count as a crash,** such as awk's `1.23457e+06` and `.50`. A fare has
to be digits, which may be followed by a point and more digits, so use a format such as `%.2f`.

**Crashes slow a large airline down,** since a new plan follows each one. With a trivial command, 40,000
flights and 810,000 itineraries took about a minute and 340 MB. They took two minutes when 100 flights
of the hub were withheld.

### Figures that are old, mixed or lost
**A flight that's flown weekly can set its connections back a week.** If its group doesn't finish on the
day that it's flown, the whole group falls back on the last run that had that flight.

**A run is known only by its date.** So two figures from one run may come from different commands, if you
changed the command between that night's starts.

**A group can be `fresh` from two models,** if a change between starts isn't noticed. In `env RATE=10 calc`
the program is `env`, so a `calc` that's found in PATH doesn't count unless you give its path. An update
to a SQLite database in WAL mode may touch only its `-wal` file, which `--input rates.db` doesn't cover,
so give the command a copy that nothing is writing to.

**A few changes during a run aren't noticed.** Each time that a flight ends, the program checks what the
system records of the command's files, of input folders and of the links that lead to any of them. That
misses a change that's undone within one flight and touches none of these. For example, another folder on
the way to an input may be renamed away and back, or a program may hide the command's in PATH and go
again. It may also miss a write through a memory mapping, or from another machine.

**A wrong date can lose figures for good.**
- A run that finds figures dated one to seven days after it can't tell which date is wrong. It keeps them
  without using them, and they're removed when a run with their own date next begins. If none does, they
  count as that date's, even if they came from a mistyped deadline.
- They're removed even by a start that's too late to replace them. A start whose deadline has passed is
  refused if the run that began last has a later date, but not otherwise. So after 16 March's run, and
  then 9 March's under a wrong clock, a start for 15 March removes the 15th's figures.
- A start that's dated far ahead, such as next year, forgets every flight that isn't in its itineraries,
  however recent their figures really are.

**A lost or truncated journal loses the older figures,** and tonight's results. The program takes it for
a new or a shorter one, says so at most on standard error, and replaces the report. Flights whose figures
have gone are `missing` until they're calculated again, so back up `--folder`.

### The machine
**Exit code 3 asks for a restart even if the fault will last,** as when fares.csv is a link to a file
outside `--folder`, or `--jobs` needs more open files than `ulimit -n` allows. So limit the restarts, and
have someone told.

**A disk error during a search of PATH looks like a missing program,** so it gets exit code 2.

**A log reader that stalls holds up the program,** and its deadline too, once the pipe for standard error
is full. Log to a file.

**Large input folders are slow to check.** Each check takes about 0.25 s for 100,000 files, and other
flights' results, signals and the deadline wait for it. Running commands get their input meanwhile, and
are stopped at their `--timeout`. They may wait for their next 64 KB of input during one write to the
journal, one plan or one report.
