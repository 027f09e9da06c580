#!/bin/sh
# Starts the built program, $PROGRAM, with a date that's a week early, between good ones.
set -e

printf 'itinerary,flights,revenue\nAB,A B,100\nC,C,50\n' > trips.csv
printf 'itinerary,change\n' > demand.csv
echo 'test ! -e down && cat model/rates/base' > calc
mkdir -p model/rates

# Takes the day of March, and the exit code and the summary to expect.
expect_night() {
  code=0
  "$PROGRAM" --itineraries trips.csv --demand demand.csv --folder state \
    --deadline "2099-03-$1T06:00:00Z" --retry-after 0s --input model sh calc > out 2> log || code=$?
  [ "$code: $(cat out)" = "$2: $3" ] || { echo "on $1 March, got $code: $(cat out)"; exit 1; }
}

expect_figures() { [ "$(tail -n +2 state/fares.csv | cut -d, -f3,4 | uniq)" = "$1" ]; }

echo 10 > model/rates/base
expect_night 16 0 '3 fresh, 0 older, 0 missing'

touch down
echo 10 > model/rates/base
expect_night 16 0 '3 fresh, 0 older, 0 missing'

echo 20 > model/rates/base
expect_night 16 1 '0 fresh, 3 older, 0 missing'
expect_figures 10,2099-03-16

expect_night 09 1 '0 fresh, 0 older, 3 missing'
expect_night 17 1 '0 fresh, 3 older, 0 missing'
expect_figures 10,2099-03-16

# The figures go once their own date begins again, since the first run for it may be the wrong one.
expect_night 16 1 '0 fresh, 0 older, 3 missing'
expect_figures ,
