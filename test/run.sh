#!/bin/sh
# Runs one night through the built program, $PROGRAM, with a real command.
set -e

printf 'itinerary,flights,revenue\nvia,A B,100\ndirect,B,50\n' > itineraries.csv
printf 'itinerary,change\nvia,2\n' > demand.csv
deadline=$(date -u -d '+1 hour' +%FT%TZ)
run=${deadline%T*}

"$PROGRAM" --itineraries itineraries.csv --demand demand.csv --folder state --deadline "$deadline" \
  awk -F, 'NR > 1 { sum += $3 + $4 } END { print sum }'

diff - state/fares.csv <<END
flight,group,fare,run,status,reason
A,A,102,$run,fresh,
B,A,152,$run,fresh,
END
