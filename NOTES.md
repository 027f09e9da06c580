# Notes

## Open questions about the spec
- **What is a run?** We take it to be one night's work, with all of its restarts, and name it by the
  date that's written in its deadline. A result that an earlier night saved is never reused, even if
  its inputs are the same, since its group would then combine two runs. So a group that needs more
  than a whole night never finishes. Two starts with the same date are one run however far apart they
  are, as when that date was mistyped days ago and nothing has run since. The alternative is for the
  operator to name each run.
- **Should a stale group go first when it can't finish in time?** The spec makes no exception, so it
  does, after the stale groups that can. It may use up the night, and again on the next one.
- **What if a new itinerary joins flights whose older figures are from different runs?** The spec
  asks both for older figures and for one run. One run wins: an unfinished group falls back on the
  run that has figures for most of its flights, and any other flight in it gets none, with a reason.
- **What counts as a result's inputs?** Its itineraries, the run, the command's words and the files
  that README.md lists. If only the environment, a `--model=FILE` or a folder argument changes, a
  restart reuses the old result. Counting the whole environment would make most restarts recalculate
  everything, so the alternative is an option that names variables.
- **Must a change that's undone within one flight be seen?** Those that README.md lists aren't, and
  can publish a wrong fare as fresh. The sure way is to run the command on a read-only snapshot.
- **May other groups use a stale group's retry pause?** They do, since it has been attempted. But a
  running flight is never stopped for it, so a long one can cost the stale group its retry. The
  alternative is to keep a job idle.
- **Should a refused start change the morning's output?** It doesn't, so after a bad input file, or a
  journal that can't be opened, last night's rows still say `fresh`. Only their `run` and the exit code
  show it. The alternative is to rewrite them as `older`.

## Rules that must always hold
1. No connecting itinerary ever combines figures from different runs.
2. A saved result is reused only if its inputs are unchanged, including everything in an input folder.
3. Groups that have reached the staleness limit are attempted before all others, however small their
   revenue.
4. A group's figures become fresh all together, or not at all.
5. A crash loses no result that was saved, and never leaves half of the morning's output.
6. A flight that keeps crashing is set aside, and doesn't take other groups down with it.
7. Every flight is in the morning's output, and one that isn't fresh says why.
8. Beginning a run never removes another date's figures from a flight that's still flown.

## Other rules
- A flight's name has only ASCII letters, digits and `-_./:`, and case matters. Amounts have at most
  four decimal places, and revenue isn't negative.
- An itinerary that's listed twice, a change in demand for an unknown one, or a file with no
  itineraries refuses the whole run, and leaves the last report in place.
- FOLDER/fares.csv is refused as an input, or as one of the command's files. Give it a copy.
- The two input files are read once at each start. To pick up a correction, restart.
- A fare can't be negative, and is published exactly as the command printed it.
- An `--input` has to be a regular file or a folder. An empty folder beneath it counts too, by its
  name. A path beneath it that's too long for the system to open is refused.
- A command's file counts as changed during the run even if it's put back, or only its permissions or
  hard links change. The flights that were running aren't saved, and a restart keeps all the others.
  The same goes for an input folder and all that's beneath it, for a symbolic link that leads to any
  of these, and for a new program that's found earlier in PATH.
- A command that leaves a process running counts as a crash, and the process is killed.
- A group is named after its first flight in order of name.
- Age is counted in days up to tonight's morning. A group is stale if any of its flights has no figure.
- A group that looks too long to finish still gets any time that's left at the end.
- A flight that crashed waits `--retry-after` before its next try, and other groups go on meanwhile,
  even if its own is stale. A restart ends the wait.
- If the whole program dies, that counts as a crash of the flight that was running. If several were,
  none is blamed. Either way, each of them runs alone for the rest of the night.
- A deadline or a signal is no crash. Nor is a command's death by SIGTERM, SIGINT or SIGHUP, if this
  program gets one of those within 200 ms, as in a shutdown. One that traps the signal and fails in
  another way, before this program gets it, has crashed.
- A command that the system can't start is no crash either. The run ends, with exit code 3 if the
  cause may pass.
- A summary or a log line that can't be written doesn't change the exit code.
- New inputs or a new run clear a flight's crashes.
- Once a flight is set aside, no more of its group's flights are started.
- A group that was committed tonight, and whose inputs then changed, is `older` until it's done again.
- Each flight keeps the figures of its last seven runs, besides any that a run found in the week after
  it, while their date is still ahead. One that leaves the itineraries is forgotten once its figures
  are over 30 days old.
- A run is refused if its deadline has passed and a later run has begun. Figures that are dated after
  tonight's morning aren't used, however far ahead they are.
