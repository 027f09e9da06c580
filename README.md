# Fresh Fares by Morning

Recalculates each flight's minimum fare overnight, on Linux, with a command of your own. Flights that
share connecting passengers form a group, and a group's new figures are published together or not at
all. Each result is saved as it finishes. After a crash, run the same command again: it keeps the
work that's done, and replans which groups are most worth finishing before the deadline.

## Try it
Build it with `stet build`, and then:

    tmp/main --itineraries example/itineraries.csv --demand example/demand.csv --folder tmp/state \
      --deadline "$(date -d 'tomorrow 06:00' -Iseconds)" --retry-after 1s example/calculate
    cat tmp/state/fares.csv

The example's flight FF666 always crashes, so its group is left out:

    flight,group,fare,run,status,reason
    FF101,FF101,89.73,2027-01-10,fresh,
    FF140,FF101,40.00,2027-01-10,fresh,
    FF200,FF101,449.73,2027-01-10,fresh,
    FF310,FF310,,,missing,FF666 was set aside after 3 crashes (it exited with code 70); it has no older figure
    FF666,FF310,,,missing,FF666 was set aside after 3 crashes (it exited with code 70); it has no older figure

## Using it
**Inputs** are two CSV files, like those in example/. An itinerary's flights are separated by spaces.
The date that's written in `--deadline` names the *run*, so give every restart the same one. `--help`
lists the other options, which go before the command.

**The command** is run once for each flight, up to `--jobs` at a time. It gets `FARES_FLIGHT` and
`FARES_RUN` in its environment, and on standard input the flight's itineraries, as CSV with the
columns `itinerary,flights,revenue,demand_change`. It has to print one number, such as `89.73`, and
exit with 0. Anything else is a crash. Set `--timeout`, or one that hangs runs until the deadline.

**A saved result is reused** in the same run, if nothing that it was given has changed, and nor have
the command's words or its files. Those are its program, any argument that names a file, and each
`--input`. So pass a file that the command *writes* as `--log=FILE`, and not as a word of its own.

**The plan** begins with the groups whose figures have reached `--stale-after` days. The rest compete
for the time that's left: a group is worth its revenue times the age of its figures, and costs what
its unfinished flights took last time. A flight that crashes `--max-crashes` times is set aside.

**The output** is fares.csv in `--folder`, which is replaced whole, every 10 s or so as results come
in and again at the end. A flight is `fresh`, `older` or `missing`, and `run` says which morning its
fare was calculated for. Keep the folder from night to night, since its journal has the older figures.

| Exit code | Meaning |
|-|-|
| 0 | Every figure is fresh. |
| 1 | The night is over, and some aren't. |
| 2 | The arguments, the input or the command can't be used, or another run has the folder. |
| 3 | The disk or the journal failed, or the command's files changed. Start it again. |

SIGTERM, SIGINT and SIGHUP publish what's finished, and then end it. It doesn't restart itself. Under
systemd, use `Restart=on-failure`, `SuccessExitStatus=1` and `RestartPreventExitStatus=2`.

## What's proved
- The report has a row for every flight, and no itinerary's flights have figures dated with different
  runs. Dating a figure when it's committed, and writing the rows as CSV, are only tested.
- The ledger offers a saved result exactly when its fingerprint matches, offers a group for commit
  only when all of its flights have one, and carries no result into another run. That the fingerprint
  covers every input is only tested.
- The ranking puts each group that has reached the staleness limit before all others, and drops none.
  Working out a group's age, and starting flights in that order, are only tested.
- A command's output counts as a fare only if it exited with 0 and all of the output was read.
- A flight's start is in the journal before its command starts, and recording an event only changes
  the ledger once the journal has accepted it.

The rest is only tested: that groups are no larger than they need be, the choice of what fits (against
brute force), setting flights aside, and recovery from kills, power failures and a failing disk, on a
simulated machine. The scripts in test/ use real processes and signals. With a trivial command,
40,000 flights and 810,000 itineraries took about a minute and 330 MB.
