#!/bin/sh
# Runs the built program, $PROGRAM, with real commands.
set -e

printf 'itinerary,flights,revenue\nvia,A B,100\ndirect,B,50\n' > itineraries.csv
printf 'itinerary,change\nvia,2\n' > demand.csv
deadline=$(date -u -d '+1 hour' +%FT%TZ)
run=${deadline%T*}

"$PROGRAM" --itineraries itineraries.csv --demand demand.csv --folder state --deadline "$deadline" \
  awk -F, 'NR > 1 { sum += $3 + $4 } END { print sum }'

diff - state/fares.csv <<END
flight,group,fare,run,status,reason
A,A,102,$run,fresh,
B,A,152,$run,fresh,
END

# Each of these commands misbehaves in its own way, and the report has to say how.
expect_reason() {
  code=0
  "$PROGRAM" --itineraries itineraries.csv --demand demand.csv --folder state \
    --deadline "$deadline" --max-crashes 1 --timeout 3s sh -c "$2" 2> log || code=$?
  [ $code = 1 ] && grep -q "^B,A,152,$run,older,.*$1" state/fares.csv \
    || { echo "expected '$1', but got exit code $code"; cat log state/fares.csv; exit 1; }
}

expect_reason 'killed by signal 11' 'ulimit -c 0; echo 1; kill -SEGV $$'
expect_reason 'printed no fare' 'head -c 10000000 /dev/zero | tr "\0" 1'
expect_reason 'took too long' 'trap "" TERM; sleep 60'
expect_reason 'left processes running' 'sleep 60 & echo 1'
expect_reason 'exited with code 4' "exit 4 # $(printf '%05000d' 0)"

# A fare that arrives in pieces is published whole.
"$PROGRAM" --itineraries itineraries.csv --demand demand.csv --folder state --deadline "$deadline" \
  sh -c 'printf 12; sleep 0.2; echo 3.5'
grep -q "^A,A,123.5,$run,fresh,$" state/fares.csv
