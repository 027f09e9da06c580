# Notes

## Rules that must always hold
1. No connecting itinerary ever combines figures from different runs.
2. A saved result is reused only if its inputs are unchanged, including everything in an input folder.
3. Groups that have reached the staleness limit are attempted before all others, however small their
   revenue. Named groups come next, since `--first` doesn't outrank staleness.
4. A group's flights that aren't withheld become fresh all together, or not at all, through any crash.
5. A crash loses no result that was saved, and never leaves half of the morning's output.
6. A flight that keeps crashing is set aside, and doesn't take other groups down with it.
7. Every flight is in the morning's output, and one that isn't fresh says why.
8. Beginning a run never removes another date's figures from a flight that's still flown.
9. A flight is withheld only if it's set aside, and a group's withheld flights together are never over
   the limit.
10. Naming a flight with `--first` changes only the order of the work. It never drops a group, or has a
    saved result calculated again.
11. The plan drops no group, and a flight that was killed with the program runs alone.

## Other rules
- A run is one night's work, with all of its restarts. Two starts with the same date are one run however
  far apart they are, unless a run in the week before that date came between them.
- A result that an earlier night saved is never reused, even if its inputs are the same. So a group that
  needs more than a whole night never finishes.
- A stale group that can't finish in time still goes before those that aren't stale. Unless it's named,
  it goes after the stale groups that can, apart from any flights that run alone and put none of those
  at risk. It may use up the night, and again on the next one.
- A stale or named group leaves the others any of the jobs' time that it can't use before the deadline,
  as when it has one very long flight, or a retry that's due too late.
- Any `--first` name that's in no itinerary is ignored, even one that no flight could have. It gets one
  line at each start, however often it's given.
- If a new itinerary joins flights whose older figures are from different runs, an unfinished group
  falls back on the run that has figures for most of its flights. Any other flight in it gets none.
  With `--withhold-up-to`, that's only if no run lacks just flights whose share is within the limit.
- A flight's name has only ASCII letters, digits and `-_./:`, and case matters. Amounts have at most
  four decimal places, and revenue isn't negative.
- An itinerary that's listed twice, a change in demand for an unknown one, or a file with no
  itineraries refuses the whole run, and leaves the last report in place.
- FOLDER/fares.csv is refused as an input, or as one of the command's files. Give it a copy.
- The two input files are read once at each start. To pick up a correction, restart.
- A fare can't be negative, and is published exactly as the command printed it.
- An `--input` has to be a regular file or a folder. An empty folder beneath it counts too, by its
  name. A path beneath it that's too long for the system to open is refused.
- A stream isn't among the command's files even as an `--input`, or through a link. Nor is a word such as
  `/dev/fd/3`, since the command inherits no such descriptor. `--input /dev/fd/3` is ours, and counts.
- A command's file counts as changed during the run even if it's put back, or only its permissions or
  hard links change. The flights that were running aren't saved, and a restart keeps all the others.
  The same goes for an input folder and all that's beneath it, for a symbolic link that leads to any
  of these, and for a new program that's found earlier in PATH.
- A command that leaves a process running counts as a crash, and the process is killed.
- A group is named after its first flight in order of name.
- Age is counted in days up to tonight's morning. A group is stale if any of its flights has no figure.
- A chosen group is *at risk* if it would miss the deadline with flights a tenth slower, going by the
  time that's left. Groups worth under half as much then move to just behind it, richest first. They stay
  there even if jobs stand idle while one of its flights waits to run alone.
- A group that isn't named and looks too long to finish still gets any time that's left at the end.
- A flight that crashed waits `--retry-after` before its next try, and other groups go on meanwhile,
  even if its own is stale or named. No running flight is stopped for it, so a long one can cost it its
  retry. A restart ends the wait.
- If the whole program dies, that counts as a crash of the flight that was running. If several were,
  none is blamed. Either way, each of them runs alone for the rest of the night.
- Among the groups that may go in any order, the chosen ones' flights that run alone go first if nothing
  is running. Otherwise they go after the other chosen flights, unless that would put them at risk, or
  they're stale and groups that aren't would have to wait too.
- While such a flight waits, any later one that's allowed ahead of it starts if it should end within
  the wait. A running flight that has overrun its estimate is expected to overrun by as much again.
- A deadline or a signal is no crash. Nor is a command's death by SIGTERM, SIGINT or SIGHUP, if this
  program gets one of those within 200 ms, as in a shutdown. One that traps the signal and fails in
  another way, before this program gets it, has crashed.
- A command that the system can't start is no crash either. The run ends, with exit code 3 if the
  cause may pass.
- A summary or a log line that can't be written doesn't change the exit code.
- New inputs or a new run clear a flight's crashes.
- Once a flight is set aside, no more of its group's flights are started, unless the share of all that
  are set aside is within `--withhold-up-to`. The plan then counts only the others' work, but still all
  of the group's revenue, and "2 of 4 flights done" still counts all of its flights.
- A restart after the deadline can withhold flights too, if all the others already have results.
- Each start goes by its own limit and itineraries, for the share that an older run lacks too. If it
  no longer withholds a flight, the rest of the group isn't fresh until that flight is.
- A group that was committed tonight, and whose inputs then changed, is `older` until it's done again.
- Each flight keeps the figures of its last seven runs, besides any that a run found in the week after
  it, while their date is still ahead. One that leaves the itineraries is forgotten once its figures
  are over 30 days old.
- A run is refused if its deadline has passed and the run that began last has a later date. Figures
  that are dated after tonight's morning aren't used, however far ahead they are.
- A killed flight goes first even if it may be the one that hangs. `--timeout` is the remedy.
- A restart is refused, with exit code 2, until the killed process has really ended.
