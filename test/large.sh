#!/bin/sh
# Runs a large airline through the built program, $PROGRAM: a hub with half of the flights and 40
# itineraries for each, and a group of two for each other pair. Set FLIGHTS to try another size.
set -e

flights=${FLIGHTS:-2000}
awk -v flights="$flights" 'BEGIN {
  print "itinerary,flights,revenue"
  hub = flights / 2
  for (i = 0; i < hub; i++)
    for (step = 1; step <= 40; step++) print "hub" i "-" step ",H" i " H" (i + step) % hub ",250.50"
  for (i = 0; i < hub; i += 2) print "pair" i ",P" i " P" i + 1 "," i
}' > itineraries.csv
printf 'itinerary,change\n' > demand.csv
deadline=$(date -u -d 'tomorrow 12:00' +%FT%TZ)

night() {
  "$PROGRAM" --itineraries itineraries.csv --demand demand.csv --folder state \
    --deadline "$deadline" --jobs 4 wc -l
}

[ "$(night)" = "$flights fresh, 0 older, 0 missing" ]
[ "$(grep -c '^H[0-9]*,H0,81,' state/fares.csv)" = $((flights / 2)) ]

# A restart replays the journal, and gives the same report.
cp state/fares.csv first.csv
night
cmp first.csv state/fares.csv

# The next night, five of the hub's flights always crash, and all of the others are still fresh.
deadline=$(date -u -d '+2 days 12:00' +%FT%TZ)
code=0
summary=$("$PROGRAM" --itineraries itineraries.csv --demand demand.csv --folder state \
  --deadline "$deadline" --jobs 4 --retry-after 0s --withhold-up-to 1 \
  sh -c 'case $FARES_FLIGHT in H[1-5]) exit 1; esac; echo 7') || code=$?
[ $code = 1 ]
[ "$summary" = "$((flights - 5)) fresh, 0 older, 0 missing, 5 withheld" ]
[ "$(grep -c '^H[1-5],H0,,,withheld,' state/fares.csv)" = 5 ]

# The night after that, every flight of a pair is named, with the poorest pair first.
deadline=$(date -u -d '+3 days 12:00' +%FT%TZ)
"$PROGRAM" --itineraries itineraries.csv --demand demand.csv --folder state \
  --deadline "$deadline" --stale-after 9 $(seq -f '--first P%.0f' 0 $((flights / 2 - 1))) \
  sh -c 'echo $FARES_FLIGHT >> started; echo 8'
seq 0 $((flights / 2 - 1)) | awk '{ print int($1 / 2) }' > pairs
head -n $((flights / 2)) started | awk -F P '{ print int($2 / 2) }' | cmp - pairs
[ "$(grep -c '^H' started)" = $((flights / 2)) ]
