# Notes

## Open questions about the spec
- **What is a run?** We take it to be one night's work, with all of its restarts, and name it by the
  date that's written in its deadline. A result that an earlier night saved is never reused, even if
  its inputs are the same, since its group would then combine two runs. So a group that needs more
  than a whole night never finishes.
- **Should a stale group go first when it can't finish in time?** The spec makes no exception, so it
  does, after the stale groups that can. It may use up the night, and again on the next one.
- **What if a new itinerary joins flights whose older figures are from different runs?** The spec
  asks both for older figures and for one run. One run wins: an unfinished group falls back on the
  run that has figures for most of its flights, and any other flight in it gets none, with a reason.

## Rules that must always hold
1. No connecting itinerary ever combines figures from different runs.
2. A saved result is reused only if its inputs are unchanged.
3. Groups that have reached the staleness limit are attempted before all others, however small their
   revenue.
4. A group's figures become fresh all together, or not at all.
5. A crash loses no result that was saved, and never leaves half of the morning's output.
6. A flight that keeps crashing is set aside, and doesn't take other groups down with it.
7. Every flight is in the morning's output, and one that isn't fresh says why.
