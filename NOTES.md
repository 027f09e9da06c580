# Notes

## Rules that must always hold
1. No connecting itinerary ever combines figures from different runs.
2. A saved result is reused only if its inputs are unchanged, including everything in an input folder.
3. Groups that have reached the staleness limit are attempted before all others, however small their
   revenue. Named groups come next, since `--first` doesn't outrank staleness.
4. A group's flights that aren't withheld become fresh all together, or not at all, through any crash.
5. A crash loses no result that was saved, and never leaves half of the morning's output.
6. A flight that keeps crashing is set aside, and doesn't take other groups down with it. One that was
   killed with the program runs alone.
7. Every flight is in the morning's output, and one that isn't fresh says why.
8. Beginning a run never removes another date's figures from a flight that's still flown.
9. A flight is withheld only if it's set aside, and a group's withheld flights together are never over
   the limit.
10. The plan and `--first` decide only the order of the work. Neither drops a group, or has a saved
    result calculated again.

## Other rules
### Inputs
- The two input files are read once at each start. To pick up a correction, restart.
- A flight's name has only ASCII letters, digits and `-_./:`, and case matters. Amounts have at most
  four decimal places, and revenue isn't negative.
- An itinerary that's listed twice, a change in demand for an unknown one, or a file with no
  itineraries refuses the whole run.
- FOLDER/fares.csv is refused as an input, or as one of the command's files. Give it a copy.
- An unknown `--first` name is ignored even if no flight could have it. It gets one line at each start,
  however often it's given.

### The command's files
- An `--input` has to be a regular file or a folder. An empty folder beneath it counts too, by its
  name. A path beneath it that's too long for the system to open is refused.
- A stream doesn't count even as an `--input`, or through a link. Nor does a word such as `/dev/fd/3`,
  since the command inherits no such descriptor. `--input /dev/fd/3` is ours, and counts.
- Any of these files, folders or the links that lead to them has changed during the run even if it's put
  back, or only its permissions or hard links change. A new program that's found earlier in PATH is a
  change too. The flights that were running aren't saved, and a restart keeps all the others.

### Crashes
- A command that leaves a process running has crashed, and the process is killed.
- A deadline or a signal is no crash. Nor is a command's death by SIGTERM, SIGINT or SIGHUP, if this
  program gets one of those within 200 ms, as in a shutdown. One that traps the signal and fails in
  another way, before this program gets it, has crashed.
- A command that the system can't start is no crash either. The run ends, with exit code 3 if the
  cause may pass.
- If the whole program dies, that's a crash of the flight that was running. If several were, none is
  blamed. A restart is refused, with exit code 2, until the killed process has really ended.
- While a flight waits for its retry, other groups go on, even if its own is stale or named. A long
  flight that starts meanwhile can cost it its retry. A restart ends the wait.
- New inputs or a new run clear a flight's crashes.

### The plan
- Age is counted in days up to tonight's morning.
- A group that isn't named and looks too long to finish goes after those that can, and gets any time
  that's left. If it's stale, it still goes before all that aren't, so it may use up night after night.
  That includes any group that needs more than a whole night, since no result outlasts its run.
- The time that a stale or named group can't use, and leaves to others, includes the other jobs' while
  it has one very long flight, and a wait for a retry that's due too late.
- A chosen group is *at risk* if the rule about a tenth applies to it, going by the time that's left.
  Groups worth under half as much then move to just behind it, richest first. They stay there even if
  jobs stand idle while one of its flights waits to run alone.
- A killed flight runs alone for the rest of the night. Among the groups that may go in any order:
  - If its group is chosen and nothing is running, it goes first, even though it may be the one that
    hangs. `--timeout` is the remedy.
  - If something is running, it goes after the other chosen flights, unless that would put it at risk, or
    it's stale and groups that aren't would have to wait too.
  - If its group is stale and too long to finish, it still goes ahead of the chosen stale groups, as long
    as that puts none of them at risk.
  - While it waits, any later flight that's allowed ahead of it starts if it should end within the wait.
    A running flight that has overrun its estimate is expected to overrun by as much again.

### Withholding
- Once a flight is set aside and can't be withheld, no more of its group's flights are started. If it
  can, the plan counts only the others' work, but still all of the group's revenue, and "2 of 4 flights
  done" still counts all of its flights.
- Each start goes by its own limit and itineraries, for the share that an older run lacks too. One after
  the deadline can withhold flights, if all the others already have results. If a start no longer
  withholds a flight, the rest of the group isn't fresh until that flight is.

### The report and older figures
- A group is named after its first flight in order of name, and a fare is published exactly as the
  command printed it.
- A group that was committed tonight, and whose inputs then changed, is `older` until it's done again.
- If no run has enough figures for an unfinished group, as when a new itinerary joins flights from
  different runs, it falls back on the run that has figures for most of its flights, or the latest of
  any that tie. Any other flight in it gets none.
- A flight's figures from the week after a run don't count among the seven runs' that it keeps, while
  their date is still ahead. One that leaves the itineraries is forgotten once its figures are over 30
  days old.
- A summary or a log line that can't be written doesn't change the exit code.
