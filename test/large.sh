#!/bin/sh
# Runs a large airline through the built program, $PROGRAM: a hub with half of the flights and 40
# itineraries for each, and a group of two for each other pair. Set FLIGHTS to try another size.
set -e

flights=${FLIGHTS:-2000}
awk -v flights="$flights" 'BEGIN {
  print "itinerary,flights,revenue"
  hub = flights / 2
  for (i = 0; i < hub; i++)
    for (step = 1; step <= 40; step++) print "hub" i "-" step ",H" i " H" (i + step) % hub ",250.50"
  for (i = 0; i < hub; i += 2) print "pair" i ",P" i " P" i + 1 "," i
}' > itineraries.csv
printf 'itinerary,change\n' > demand.csv
deadline=$(date -u -d 'tomorrow 12:00' +%FT%TZ)

night() {
  "$PROGRAM" --itineraries itineraries.csv --demand demand.csv --folder state \
    --deadline "$deadline" --jobs 4 wc -l
}

[ "$(night)" = "$flights fresh, 0 older, 0 missing" ]
[ "$(grep -c '^H[0-9]*,H0,81,' state/fares.csv)" = $((flights / 2)) ]

# A restart replays the journal, and gives the same report.
cp state/fares.csv first.csv
night
cmp first.csv state/fares.csv
