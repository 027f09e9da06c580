# Reviews

## 2027-01-09, at d21be24
I found two bugs. Neither one mixed runs in an itinerary or lost a saved result.

I tried these on the built program, and found nothing else wrong: odd `--first` names, and naming with
retries; malformed CSV, huge amounts and 400,000 itineraries on one flight; extreme options and dates;
a journal that's cut short, damaged, or replaced during a run; linked and nested folders, and two runs
at once; endless output, closed standard streams, nohup, SIGSTOP, SIGKILL and 40 SIGTERMs while busy;
and 40,000 flights, with and without crashes.

### Bug 1: a stale group that can't finish makes the plan give up a hub that fits
In an empty folder, with the program on the PATH as `main`:

    printf '%s\n' itinerary,flights,revenue 'hub,H1 H2 H3 H4 H5 H6 H7 H8,8000' 'small,X1 X2,2200' > t.csv
    echo itinerary,change > d.csv
    echo 'if [ $FARES_FLIGHT = S ]; then sleep 20; else sleep 1; fi; echo 1' > calc
    night() { main --itineraries t.csv --demand d.csv --folder s --deadline "$@" sh calc; }
    in_seconds() { date -u -d "+$1 seconds" +%FT%T.%3NZ; }
    night "$(TZ=UTC+23:59 date -d '+30 seconds' +%FT%T%:z)" --jobs 2  # yesterday's run
    echo new,S,1 >> t.csv                # S has no figure, so it's stale
    night "$(in_seconds 12)" --jobs 1    # S is stopped after 12 s
    night "$(in_seconds 8.8)" --jobs 2   # the restart

**The right answer** for the restart is `8 fresh, 2 older, 1 missing`. S goes first and holds one job
until the deadline. The other job has 8.8 s, which is enough for the hub (8 s, revenue 8,000) or the
small group (2 s, 2,200), but not both. SPEC.md has a restart replan "which groups are most worth
finishing", and README.md has the rest "compete for the time that's left".

**The program** gave `2 fresh, 8 older, 1 missing`. It called the hub unlikely to finish, did the small
group, and then spent the rest of the night on the hub, which it couldn't finish any more. From the
same state, `--first S` gives the right answer, though S goes first either way.

The same happens with one job, if S just crashes at once in a start of 8.7 s, so that its retry (30 s)
is due after the deadline. `--first S` gives the right answer there too.

### Bug 2: `/dev/stdout` among the command's words is taken for this program's own log
With the same t.csv and d.csv, a new folder, and a command that's told where to print its fare:

    main --itineraries t.csv --demand d.csv --folder s2 --deadline "$(in_seconds 60)" \
      sh -c 'echo 1 > "$0"' /dev/stdout >> night.log 2>&1

**The right answer** is that every flight is fresh, as it is when the output goes to a pipe. For the
command, `/dev/stdout` is where its fare goes. It never reads or writes night.log by that name, and none
of its files changes. `calc -o /dev/stdout` is a usual way to meet "it has to print one number", and
`>> night.log 2>&1` is a usual line for cron.

**The program** said "the command's file /dev/stdout changed during the run", and exited with 3 at the
first flight of every start. So nothing is ever saved, and exit code 3 asks for another restart. With
`>> night.log` alone the night succeeded, but the next start of that run calculated every flight again,
with no warning. `--out=/dev/stdout` works, if the command accepts that form.

### For the owner to decide
README.md or NOTES.md allows each of these. I saw each one happen, and each could hurt.
1. **One group can be `fresh` from two models.** With `--model=m` and no `--input m`, I changed m
   between two starts. B1 kept its 100, its connection B2 got 5, and the exit code was 0. Renaming a
   folder above an `--input` away and back during a flight also gave a fresh fare from the wrong file.
   Should an argument like `--model=FILE` at least get a warning?
2. **A run is only its date.** A and B were committed apart on one night, by two different commands.
   Once a new itinerary joined them, the report gave both as `older`, from one run.
3. **A stale flight that hangs takes every night.** With one job and no `--timeout`, one new flight that
   never ended left all else `older` in four starts out of four, even a group named with `--first`. It's
   never set aside. Should `--timeout` have a default?
4. **One new flight in a hub puts the whole hub before a sale,** since it makes the hub stale, whatever
   `--stale-after` is. This is the open question in NOTES.md.
5. **A weekly flight sets its connections back a week.** On its day, its group didn't finish, and the
   other flights' fares went from yesterday's to those of seven days before.
6. **A wrong date can lose figures for good.** One start with next year's date forgot the flights that
   weren't in that day's itineraries, though their figures were a day old. And after a start for the
   day before a finished run, a start for that run, past its deadline, removed all of its figures.
7. **A script that logs through `exec 2> >(cat >> log)` counted as crashing** ("it left processes
   running"), though it printed a fare and exited with 0. No group finished.
8. **Crashes are slow on a large airline,** since each one brings a new plan. At 40,000 flights and four
   jobs, a night took 36 s. It took 246 s (180 s of CPU) when 2,000 flights always crashed, and 331 s
   with `--retry-after 0s` when all did.

## 2027-01-09, at 84752fe
I found three more bugs. None mixed runs in an itinerary or lost a saved result, but each cost groups
their fresh figures. The code hasn't changed since the review above, so bugs 1 and 2 still stand.

I looked where that review didn't, and found nothing else wrong in these: command words that look like
options, or aren't UTF-8; odd names in an input folder; CSV from spreadsheets and from pipes; commands
that signal their group or their parent, stop themselves, or ignore or trap SIGTERM; 150 starts straight
after a SIGKILL; an ignored SIGCHLD; a journal that can't grow; ten nights of 20,000 flights in one
folder; and a folder that the program at 9adcef2 wrote.

Run each example in an empty folder, with the program on the PATH as `main`, after this:

    echo itinerary,change > d.csv
    night() { main --itineraries t.csv --demand d.csv --folder s --deadline "$@" sh calc; }
    in_seconds() { date -u -d "+$1 seconds" +%FT%T.%3NZ; }
    yesterday() { TZ=UTC+23:59 date -d '+30 seconds' +%FT%T%:z; }
    killed() { timeout -s KILL 0.5 main --itineraries t.csv --demand d.csv --folder s --deadline "$@" sh calc; }

### Bug 3: after a kill, one long flight keeps all the other jobs idle

    printf '%s\n' itinerary,flights,revenue s1,S1,400 s2,S2,400 s3,S3,400 s4,S4,400 long,L,2400 \
      "hub,$(echo H{1..18}),1700" > t.csv
    echo 'if [ $FARES_FLIGHT = L ]; then sleep 8; else sleep 1; fi; echo 1' > calc
    night "$(yesterday)" --jobs 23
    deadline=$(in_seconds 15)
    killed "$deadline" --jobs 4  # S1 to S4 were running, so each now has to run alone
    night "$deadline" --jobs 4

**The right answer** is `23 fresh`. The restart has 14.5 s and knows every flight's time. S1 to S4 take
4 s, and L and the hub take 8 s side by side. README.md has the plan allow for flights that run alone.

**The program** said "0 unlikely to finish", ran L with three jobs idle for 8 s, and gave `5 fresh,
18 older`. From the same state, naming S1 to S4 with `--first` gives `23 fresh`.

If the long flight hangs, and there's no `--timeout`, the whole night is lost:

    printf '%s\n' itinerary,flights,revenue a,A,400 b,B,400 l,L,300 c,C,1 d,D,1 e,E,1 > t.csv
    echo 'if [ $FARES_FLIGHT = L ]; then sleep 60; else sleep 1; fi; echo 1' > calc
    killed "$(in_seconds 10)" --jobs 2
    night "$(in_seconds 10)" --jobs 2

This gave `0 fresh, 0 older, 6 missing`, with one job idle throughout. C, D and E don't have to run
alone, and were never started. Without the kill it gives `5 fresh`.

### Bug 4: with several jobs, the plan spends the night on a group that can't finish

    printf '%s\n' itinerary,flights,revenue 'hub,H1 H2 H3,9000' x,X,2000 y,Y,2000 > t.csv
    echo 'sleep 4; echo 1' > calc
    night "$(yesterday)" --jobs 5
    night "$(in_seconds 7)" --jobs 2

**The right answer** is `2 fresh, 3 older`. Three flights of 4 s need 8 s on two jobs, so the hub can't
finish, while X and Y need 4 s. SPEC.md has the plan choose "which groups are most worth finishing".
Unlike in bug 1, nothing is stale or crashes.

**The program** chose the hub, called X and Y unlikely to finish, and gave `0 fresh, 5 older`.

It also loses a hub when there's time for everything:

    printf '%s\n' itinerary,flights,revenue 'hub,H1 H2 H3,9000' x,X,1600 y,Y,1600 > t.csv
    echo 'case $FARES_FLIGHT in H*) sleep 4;; *) sleep 2;; esac; echo 1' > calc
    night "$(yesterday)" --jobs 5
    night "$(in_seconds 9)" --jobs 2

This said "0 unlikely to finish", and gave `2 fresh, 3 older`. With `--first H1` it gives `5 fresh`.

### Bug 5: with a large input folder, a flight that needs 1 s is set aside as too slow for 5 s

    mkdir m; (cd m; seq 100000 | xargs touch)
    { echo itinerary,flights,revenue; seq -f 'booking-%g,BIG,100' 20000
      for i in {1..100}; do echo i$i,F$i,1; done; } > t.csv
    echo 'if [ $FARES_FLIGHT = BIG ]; then sleep 1; fi; awk -F, "{ s += \$3 } END { print s }"' > calc
    night "$(in_seconds 300)" --jobs 8 --timeout 5s --retry-after 0s --input m

**The right answer** is `101 fresh`, as it is without `--input m`, when the whole night takes about a
second. BIG's command takes 1 s, and nothing in m changes. README.md says that results, signals and the
deadline wait for the check of an input folder, but not that it counts against a command's `--timeout`.

**The program** gave `100 fresh, 0 older, 1 missing`, and "BIG was set aside after 3 crashes (it took
too long)". The same flight with only one itinerary is fresh.

### For the owner to decide
README.md and NOTES.md don't rule these out, and I saw each one. The numbers go on from those above.

9. **An outage of a minute can cost the whole night.** With the default retries, the command failed for
   65 s. All 200 flights were set aside, and the program exited with 1, long before its deadline. A
   restart after the outage tried none of them. Should time that's left over go to set-aside flights?
10. **Two more ways to get one `fresh` group from two models,** as in 1. With `env RATE=10 calc`, where
    calc is found in PATH, a new calc between starts isn't noticed. Nor is an update to a SQLite
    database in WAL mode that its writer still has open, even with `--input rates.db`. Each time, A kept
    its 100, its connection B got 5, and the exit code was 0.
11. **Exit code 3 asks for a restart, even for a fault that lasts.** If fares.csv is a link to a file
    outside `--folder`, no start writes a report. With `--jobs 256` under `ulimit -n 1024`, three starts
    each ended with "too many files are open", and finished 3 flights of 600 between them.
12. **Some usual ways to print a fare count as a crash:** awk's `1.23457e+06`, and `.50`.
13. **A log reader that stalls holds up the deadline.** With standard error in a full pipe, the program
    ended 9 s late, once the reader had gone.
