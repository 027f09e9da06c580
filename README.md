# Fresh Fares by Morning

Recalculates each flight's minimum fare overnight, on Linux, with a command of your own. Flights that
share connecting passengers form a group, and a group's new figures are published together or not at
all. Each result is saved as it finishes. After a crash, run the same command again: it keeps the
work that's done, and replans which groups are most worth finishing before the deadline.

## Try it
Build it with `stet build`, and then:

    deadline=$(date -d 'tomorrow 06:00' -Iseconds)
    tmp/main --itineraries example/itineraries.csv --demand example/demand.csv --folder tmp/state \
      --deadline "$deadline" --retry-after 1s example/calculate
    cat tmp/state/fares.csv

The example's flight FF666 always crashes, so its group is left out:

    flight,group,fare,run,status,reason
    FF101,FF101,89.73,2027-01-10,fresh,
    FF140,FF101,40.00,2027-01-10,fresh,
    FF200,FF101,449.73,2027-01-10,fresh,
    FF310,FF310,,,missing,FF666 was set aside after 3 crashes (it exited with code 70); it has no older figure
    FF666,FF310,,,missing,FF666 was set aside after 3 crashes (it exited with code 70); it has no older figure

## Using it
**Inputs** are two CSV files, like those in example/. An itinerary's flights are separated by spaces.
The date that's written in `--deadline` names the *run*, so give every restart the same one: after
midnight, "tomorrow" is another run. `--help` lists the other options, which go before the command.

**The command** is run once for each flight, up to `--jobs` at a time. It gets `FARES_FLIGHT` and
`FARES_RUN` in its environment, and on standard input the flight's itineraries, as CSV with the
columns `itinerary,flights,revenue,demand_change`. It has to print one number, such as `89.73`, and
exit with 0. Anything else is a crash. Set `--timeout`, or one that hangs runs until the deadline.

**A saved result is reused** in the same run, if nothing that it was given has changed, and nor have
the command's words or its files. Those are its program, any argument that names a file, and each
`--input`. So pass a file that the command *writes* as `--log=FILE`, and not as a word of its own.
A folder argument or a `--model=FILE` counts only if you also name it with `--input`. A variable counts
only among the command's words, as in `env RATE=10 ./calc`. `/dev/stdin`, `/dev/stdout` and `/dev/stderr`,
also as `/dev/fd/N` or `/proc/self/fd/N`, mean the command's own streams, and never count.

**`--input` may name a folder.** The names and contents of all that's beneath it then count, at any
depth, and links are followed. An exact copy in its place between starts is no change. During a run,
any change ends it with exit code 3, even if it's undone, so the command mustn't write there. A loop,
a broken link, a pipe or a device beneath it is refused, and so is a folder that is or holds `--folder`.

**The plan** begins with the groups whose figures have reached `--stale-after` days. The rest compete
for the time that those can't use before the deadline. A group is worth its revenue times the age of its
figures. What fits is judged by whole flights at last time's speed, allowing for any that wait for a
retry or run alone. A flight that crashes `--max-crashes` times is set aside.
- With plenty of time, the groups that are worth the most for their work go first.
- If a chosen group would miss the deadline with flights a tenth slower, no group worth under half as
  much goes ahead of it, unless staleness or `--first` requires that.
- Flights that were running when the program was killed then run alone. They go first if they may.
  While one waits for running flights to end, others go on, as far as the other rules allow.

**`--first FLIGHT`,** which can be repeated, has that flight's whole group attempted ahead of those that
weren't named, whatever their revenue, and even if it looks too long to finish. The others compete for
the time that it leaves.
- Stale groups still go before all that aren't. So the order is: stale and named, stale, named, the rest.
- Named groups go in the order given, and each takes the earliest place of any of its flights.
- Other groups go on while a named flight waits for a retry. Naming one that's set aside doesn't bring
  it back, but if it's within `--withhold-up-to`, the rest of its group keeps its place.
- A name that's in no itinerary is ignored, with a line on standard error.
- It isn't an input, and isn't remembered. A restart may add, change or drop it, and still reuse the
  saved results.

**With `--withhold-up-to PERCENT`,** from 1 to 99, a group can be fresh without its set-aside flights.
The *share* of some flights is the revenue of the itineraries that use any of them, each counted once,
as a percentage of their group's, rounded up. In a group with no revenue it's 100.
- While the share of all of a group's set-aside flights is at most PERCENT, its others go on. Once they
  all have results they're fresh together, and the set-aside ones are `withheld`, with no fare or run.
  Over the limit, the group stops, and its reason gives the share: 31% for FF666 in the example.
- An unfinished group falls back on the latest run that lacks no flights, or only ones whose share is
  within the limit. Those are `missing`, even if an earlier run has figures for the whole group.
- A withheld flight is tried again each night. Until it gets a figure its group grows stale, and once
  that reaches `--stale-after`, the group is among those that go first every night.
- It isn't an input, so a restart may add, change or drop it, and still reuse the saved results.

Once a flight has been withheld, a release from before this option may not be able to read the folder.

**The output** is fares.csv in `--folder`, which is replaced whole, every 10 s or so as results come
in and again at the end. A flight is `fresh`, `older`, `missing` or `withheld`, and `run` says which
morning its fare was calculated for. Keep the folder from night to night, since its journal has the
older figures. The summary on standard output counts `withheld` only if the option is given.

**If you load the report,** drop a withheld flight's previous fare, and price no itinerary over that
flight. Its old fare would otherwise be combined with the fresh ones of its connections. The same goes
for a missing flight. Check `run` as well as `status`, since a refused start leaves the report alone,
and last night's rows then still say `fresh`.

**If a date is wrong,** a run may find figures that are dated one to seven days after it. It keeps them,
and doesn't use them. It can't tell whether their date or its own is the wrong one, so they're removed
when a run with their own date next begins. If none does, they count as that date's, even if they came
from a mistyped deadline.

| Exit code | Meaning |
|-|-|
| 0 | Every figure is fresh. |
| 1 | The night is over, and some are older, missing or withheld. |
| 2 | The arguments, the input or the command can't be used, or another run has the folder. |
| 3 | The disk, the journal or the system failed, or the command's files changed. Start it again. |

SIGTERM, SIGINT and SIGHUP publish what's finished, and then end it. It doesn't restart itself. Under
systemd, use `Restart=on-failure`, `SuccessExitStatus=1` and `RestartPreventExitStatus=2`.

## What's proved
A *figure* is a fare that has been *committed*: made ready for the report, along with the rest of its
group. A *fingerprint* is a hash of a flight's inputs. A run is known only by its date, so two figures
from one run may come from different commands, if you changed the command between that night's starts.
The proofs take the itineraries and the options as they were read. Reading them is only tested.

**The report**
- It has a row for every flight, and no itinerary's flights have figures from different runs.
- A group is fresh exactly when tonight's run has committed all of its flights with their present
  fingerprints, apart from any that are withheld. So an itinerary with a fresh flight has only fresh and
  withheld ones. A fresh fare is that flight's saved result.
- The withheld flights are exactly the set-aside ones of a fresh group, and show no figure. Together
  their share is within `--withhold-up-to`. Without that option there are none.
- A flight that isn't fresh has a reason. Any figure that it shows was committed for it, and isn't dated
  after tonight's run.
- If a run up to tonight's has figures for a whole group, each of its flights shows one from that run
  or a later one. With `--withhold-up-to`, a run also counts if it lacks only flights within the limit,
  and the flights that the chosen run lacks show none. Both need tonight's start to be in the journal.
- While it works, the program writes only its journal and these rows, which replace a file whole.

What a reason says, which run is used when none has enough figures, writing the rows as CSV, and when
they're published are only tested.

**Older figures**
- Starting a run removes no other date's figures from a flight that's in tonight's itineraries.
- It removes its own date's figures exactly when the dates went backward: since this date's last start,
  there was a start for a date one to seven days earlier. While the runs' dates are still earlier than
  theirs, no commit removes those figures.
- Withholding a flight removes this run's figure for it, and no other run's.

That a flight which isn't in tonight's itineraries keeps its figures for 30 days is only tested. So is
which figures a commit removes, to keep the last seven runs'.

**Saved results**
- A command's output counts as a fare only if it exited with 0 and its output was read to the end. It's
  saved under the fingerprint that its flight was started with, once the check for changed files has
  passed.
- A result is offered for reuse exactly when its fingerprint matches. It's kept through the restarts
  of its run, until its flight is calculated again or another run begins, and is never carried into
  another run.
- A group is committed in one entry of the journal. That has the saved results of all of its flights
  but the set-aside ones, which it withholds, within the limit. Nothing else makes a figure, and a
  figure is dated with the run that committed it.
- A flight's start is in the journal before its command starts. No result or commit counts until the
  journal has accepted it.

Saving and committing are proved of the one function that does each. These are only tested: that they
happen at all, collecting the command's output, that the fingerprint covers every input but no stream,
that the check notices a changed file and doesn't count against `--timeout`, and reading the journal
back after a crash.

**The plan,** which is a queue of flights
- Stale groups come before all others. A group is stale unless one run, less than `--stale-after` days
  old, has figures for all of its flights.
- Among the stale groups, and among the others, those named with `--first` come first, in the order
  given. A group that's named twice takes its earlier place.
- Whatever is named, the queue has exactly the flights that lack a result, apart from those that are
  running, waiting for a retry or set aside, and the rest of a group that can't go without its
  set-aside flights.
- Flights are started from the front of the queue, and none is skipped. By the program's own record
  of what's running, none starts beyond `--jobs`, or beside one that has to run alone.

It isn't proved that the plan picks the groups that are most worth finishing, or that any group
finishes. These are only tested:
- the choice of what fits (against brute force, for four groups), the time that stale and named groups
  leave to the others, the rule about a tenth, and the order within a group;
- that other flights go on while one waits to run alone;
- that a new plan follows each crash, and that the queue is worked to its end;
- which flights wait for a retry, are set aside or have to run alone.

## What's tested
Besides the above: reading the inputs, that groups are no larger than they need be, the deadline,
signals and forgetting flights. src/nights.tests takes drawn airlines, with one to three jobs, through
kills, power failures, a failing disk and changes of input on a simulated machine. It traces every
published fare back to what it was calculated from, and checks the order of stale and named groups.
src/withheld_nights.tests compares nights with crashing flights and changing limits with a plain model.
src/choices.tests follows drawn nights' queues as the jobs would, and looks at which groups end in time.
The scripts in test/ use real processes and signals. With a trivial command, 40,000 flights and 810,000
itineraries took about a minute and 340 MB, or two minutes if 100 flights of the hub were withheld,
since a new plan follows each crash.

## Limits
**The plan is a search on guesses,** so it can miss the best choice.
- Timings are last time's, and include the check of the command's files. A flight that has never
  finished is taken to be average. The tenth is the only margin, and a new plan is made every 10 s.
- It combines the ten most valuable groups in every way, fills up with the others by worth for their
  work, and tries only the best of those sets: as few as four, on a large airline. Each is tried in a
  few orders, or in every order if it has up to four groups.
- It doesn't interleave groups, except around flights that run alone, or look for a better order within
  a group than its slowest flights first. So it may give up a group that some schedule could finish.
- A wait for a retry is only roughly allowed for, and no running flight is ever stopped to make room.
- A stale or named group that can't finish still takes all the time that it can use.
- Without `--timeout`, a flight that hangs holds its job until the deadline, and no flight that has to
  run alone can start. Nor can any that staleness or `--first` puts behind such a flight. If the one
  that hangs is itself running alone, nothing else can.

**A short outage can cost the whole night.** With the default retries, a command that fails for a little
over a minute can have every flight set aside. The program then exits with 1, and a restart doesn't try
them again unless their inputs change or `--max-crashes` is raised. Set that and `--retry-after` to
outlast the outages that you expect.

**A group can be `fresh` from two models,** if a change between starts isn't noticed. In `env RATE=10 calc`
the program is `env`, so a `calc` that's found in PATH doesn't count: give its path. An update to a SQLite
database in WAL mode may touch only its `-wal` file, which `--input rates.db` doesn't cover: give the
command a copy that nothing is writing to.

**Exit code 3 asks for a restart even if the fault will last,** as when fares.csv is a link to a file
outside `--folder`, or `--jobs` needs more open files than `ulimit -n` allows. So limit the restarts, and
have someone told.

**A log reader that stalls holds up the program,** and its deadline too, once the pipe for standard error
is full. Log to a file.

**A lost or truncated journal loses the older figures,** and tonight's results. The program takes it for
a new or a shorter one, says so at most on standard error, and replaces the report. Flights whose figures
have gone are `missing` until they're calculated again, so back up `--folder`.

**The command's files are checked at run time,** each time that a flight ends, by what the system
records of them, of input folders and those beneath them, and of the links that lead to any of these.
That misses a change that's undone within one flight and touches none of them: another folder on the way
to an input that's renamed away and back, or a program that hides the command's in PATH and goes again.
It may also miss a write through a memory mapping, or from another machine.

Each check takes about 0.25 s for 100,000 files in input folders. Other flights' results, signals and
the deadline wait for it. Running commands don't: they get their input meanwhile, and are stopped at
their `--timeout`. They may wait for their next 64 KB of input during one write to the journal, one
plan or one report.

**A flight that's flown weekly can set its connections back a week.** If its group doesn't finish on the
day that it's flown, the whole group falls back on the last run that had that flight.

**A wrong date can lose figures for good.** A start that's dated far ahead, such as next year, forgets
every flight that isn't in its itineraries, however recent their figures really are. A start that's dated
up to a week too early leads the next start for a later, finished date to remove that date's figures. It
does so even past its deadline, when it can't replace them, since such a start is refused only if the run
that began last has a later date.

**Some usual ways to print a number count as a crash,** such as awk's `1.23457e+06` and `.50`. A fare has
to be digits, which may be followed by a point and more digits, so use a format such as `%.2f`.

A disk error during a search of PATH reads as "there's no such program", with exit code 2.
