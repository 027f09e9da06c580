#!/bin/sh
# Gives the built program, $PROGRAM, nowhere to print. Its exit code is still the night's own.
set -e

printf 'itinerary,flights,revenue\ndirect,A,100\n' > itineraries.csv
printf 'itinerary,change\n' > demand.csv

# Leaves the exit code in the file "code".
night() {
  rm -rf state
  code=0
  "$PROGRAM" --itineraries itineraries.csv --demand demand.csv --folder state \
    --deadline 2099-03-16T06:00:00Z --max-crashes 1 sh -c "$1" || code=$?
  echo $code > code
}

expect() {
  [ "$(cat code)" = "$1" ] || { echo "expected exit code $1, but got $(cat code)"; exit 1; }
  grep -q ",$2," state/fares.csv
}

night 'echo 10' > /dev/full
expect 0 fresh
night 'exit 7' > /dev/full
expect 1 missing

night 'echo 10' > /dev/full 2>&1
expect 0 fresh
night 'echo 10' >&-
expect 0 fresh

# The reader has gone by the time that the flight ends.
night 'until [ -e gone ]; do sleep 0.1; done; echo 10' | { exec <&-; touch gone; }
expect 0 fresh
