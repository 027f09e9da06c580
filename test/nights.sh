#!/bin/sh
# Takes the built program, $PROGRAM, through five nights in one folder. Then it tries which outputs
# are fares, and a deadline that has passed.
set -e

# Takes the run's date, the exit code and the summary to expect, and then any more options.
expect_night() {
  run=$1 expected="$2: $3" code=0
  shift 3
  summary=$("$PROGRAM" --itineraries trips.csv --demand demand.csv --folder state \
    --deadline "${run}T06:00:00Z" --retry-after 0s --max-crashes 1 "$@" sh calc 2> errors) || code=$?
  [ "$code: $summary" = "$expected" ] || {
    echo "on $run, expected '$expected', but got '$code: $summary'"
    exit 1
  }
}

# Writes the itineraries of A, B and C, and then any that it's given.
set_trips() {
  printf '%s\n' itinerary,flights,revenue 'via,A B,100.50' '"direct, early",A,20' c,C,5 "$@" > trips.csv
}

# The command works only if it's given exactly the right itineraries and run.
set_trips
printf '%s\n' itinerary,change via,-4.50 > demand.csv
header=itinerary,flights,revenue,demand_change
printf '%s\n' $header '"direct, early",A,20,0' 'via,A B,100.5,-4.5' > want.A
printf '%s\n' $header 'via,A B,100.5,-4.5' > want.B
printf '%s\n' $header c,C,5,0 > want.C
echo 'cmp -s - "want.$FARES_FLIGHT" && [ "$FARES_RUN" = 2099-03-10 ] && echo 10' > calc
expect_night 2099-03-10 0 '3 fresh, 0 older, 0 missing'

# It works only once. N has no figure, so it's stale, and goes before the named group.
set_trips n,N,1
echo 'mkdir once && echo 11' > calc
expect_night 2099-03-11 1 '1 fresh, 3 older, 0 missing' --first A

# It stops working once N begins. The others' figures are three days old, so they go first.
set_trips n,N,9000000
echo '[ "$FARES_FLIGHT" = N ] && touch shut; [ ! -e shut ] && echo 13' > calc
expect_night 2099-03-13 1 '3 fresh, 1 older, 0 missing'

# C and N now connect, and have no run in common. So the later of their runs is used.
set_trips n,N,9000000 'cn,C N,1'
echo 'exit 1' > calc
expect_night 2099-03-14 1 '0 fresh, 3 older, 1 missing'
grep -q '^C,C,13,2099-03-13,older,' state/fares.csv
grep -q '^N,C,,,missing,' state/fares.csv

# An itinerary that's listed twice refuses the night.
set_trips c,N,1
expect_night 2099-03-15 2 ''
grep -q twice errors

# Only A and B print a fare.
rm -r state
printf '%s\n' itinerary,flights,revenue a,A,1 b,B,1 c,C,1 d,D,1 e,E,1 f,F,1 > trips.csv
echo itinerary,change > demand.csv
cat > calc <<'END'
case $FARES_FLIGHT in
  A) echo " 007.50 ";;
  B) printf 0;;
  C) echo 1.23457e+06;;
  D) echo .50;;
  E) echo -1;;
  F) echo 1; echo 2;;
esac
END
expect_night 2099-03-10 1 '2 fresh, 0 older, 4 missing'
grep -q printed errors
grep -q '^A,A,007.50,' state/fares.csv

# The deadline has passed, so the command is never run.
rm -r state
set_trips
echo 'touch ran; echo 1' > calc
expect_night 2020-03-10 1 '0 fresh, 0 older, 3 missing'
[ ! -e ran ]
