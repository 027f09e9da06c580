# Reviews

## 2027-01-09, at d21be24
I found two bugs. Neither one mixed runs in an itinerary or lost a saved result.

I tried these on the built program, and found nothing else wrong: odd `--first` names, and naming with
retries; malformed CSV, huge amounts and 400,000 itineraries on one flight; extreme options and dates;
a journal that's cut short, damaged, or replaced during a run; linked and nested folders, and two runs
at once; endless output, closed standard streams, nohup, SIGSTOP, SIGKILL and 40 SIGTERMs while busy;
and 40,000 flights, with and without crashes.

### Bug 1: a stale group that can't finish makes the plan give up a hub that fits
In an empty folder, with the program on the PATH as `main`:

    printf '%s\n' itinerary,flights,revenue 'hub,H1 H2 H3 H4 H5 H6 H7 H8,8000' 'small,X1 X2,2200' > t.csv
    echo itinerary,change > d.csv
    echo 'if [ $FARES_FLIGHT = S ]; then sleep 20; else sleep 1; fi; echo 1' > calc
    night() { main --itineraries t.csv --demand d.csv --folder s --deadline "$@" sh calc; }
    in_seconds() { date -u -d "+$1 seconds" +%FT%T.%3NZ; }
    night "$(TZ=UTC+23:59 date -d '+30 seconds' +%FT%T%:z)" --jobs 2  # yesterday's run
    echo new,S,1 >> t.csv                # S has no figure, so it's stale
    night "$(in_seconds 12)" --jobs 1    # S is stopped after 12 s
    night "$(in_seconds 8.8)" --jobs 2   # the restart

**The right answer** for the restart is `8 fresh, 2 older, 1 missing`. S goes first and holds one job
until the deadline. The other job has 8.8 s, which is enough for the hub (8 s, revenue 8,000) or the
small group (2 s, 2,200), but not both. SPEC.md has a restart replan "which groups are most worth
finishing", and README.md has the rest "compete for the time that's left".

**The program** gave `2 fresh, 8 older, 1 missing`. It called the hub unlikely to finish, did the small
group, and then spent the rest of the night on the hub, which it couldn't finish any more. From the
same state, `--first S` gives the right answer, though S goes first either way.

The same happens with one job, if S just crashes at once in a start of 8.7 s, so that its retry (30 s)
is due after the deadline. `--first S` gives the right answer there too.

### Bug 2: `/dev/stdout` among the command's words is taken for this program's own log
With the same t.csv and d.csv, a new folder, and a command that's told where to print its fare:

    main --itineraries t.csv --demand d.csv --folder s2 --deadline "$(in_seconds 60)" \
      sh -c 'echo 1 > "$0"' /dev/stdout >> night.log 2>&1

**The right answer** is that every flight is fresh, as it is when the output goes to a pipe. For the
command, `/dev/stdout` is where its fare goes. It never reads or writes night.log by that name, and none
of its files changes. `calc -o /dev/stdout` is a usual way to meet "it has to print one number", and
`>> night.log 2>&1` is a usual line for cron.

**The program** said "the command's file /dev/stdout changed during the run", and exited with 3 at the
first flight of every start. So nothing is ever saved, and exit code 3 asks for another restart. With
`>> night.log` alone the night succeeded, but the next start of that run calculated every flight again,
with no warning. `--out=/dev/stdout` works, if the command accepts that form.

### For the owner to decide
README.md or NOTES.md allows each of these. I saw each one happen, and each could hurt.
1. **One group can be `fresh` from two models.** With `--model=m` and no `--input m`, I changed m
   between two starts. B1 kept its 100, its connection B2 got 5, and the exit code was 0. Renaming a
   folder above an `--input` away and back during a flight also gave a fresh fare from the wrong file.
   Should an argument like `--model=FILE` at least get a warning?
2. **A run is only its date.** A and B were committed apart on one night, by two different commands.
   Once a new itinerary joined them, the report gave both as `older`, from one run.
3. **A stale flight that hangs takes every night.** With one job and no `--timeout`, one new flight that
   never ended left all else `older` in four starts out of four, even a group named with `--first`. It's
   never set aside. Should `--timeout` have a default?
4. **One new flight in a hub puts the whole hub before a sale,** since it makes the hub stale, whatever
   `--stale-after` is. This is the open question in NOTES.md.
5. **A weekly flight sets its connections back a week.** On its day, its group didn't finish, and the
   other flights' fares went from yesterday's to those of seven days before.
6. **A wrong date can lose figures for good.** One start with next year's date forgot the flights that
   weren't in that day's itineraries, though their figures were a day old. And after a start for the
   day before a finished run, a start for that run, past its deadline, removed all of its figures.
7. **A script that logs through `exec 2> >(cat >> log)` counted as crashing** ("it left processes
   running"), though it printed a fare and exited with 0. No group finished.
8. **Crashes are slow on a large airline,** since each one brings a new plan. At 40,000 flights and four
   jobs, a night took 36 s. It took 246 s (180 s of CPU) when 2,000 flights always crashed, and 331 s
   with `--retry-after 0s` when all did.
