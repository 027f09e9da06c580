#!/bin/sh
# Runs the built program, $PROGRAM, with --first. The groups are A, B, C and D, in falling order of
# revenue. The command works only a few times at each start, so what's fresh shows what went first.
set -e

printf '%s\n' itinerary,flights,revenue A,A,90000000 'B,B1 B2,18000' 'C,C1 C2 C3,300' \
  'D12,D1 D2,1' 'D234,D2 D3 D4,3' > trips.csv
printf 'itinerary,change\n' > demand.csv
cat > calc <<'END'
grep -qx "$FARES_FLIGHT" bad && exit 1
echo "$FARES_FLIGHT" >> log
[ "$(wc -l < log)" -le "$(cat room)" ] && echo "${FARES_RUN##*-}"
END

# Takes the day, how many times the command works, a flight that always crashes, and more options.
night() {
  day=$1
  echo "$2" > room
  echo "$3" > bad
  : > log
  shift 3
  code=0
  summary=$("$PROGRAM" --itineraries trips.csv --demand demand.csv --folder state \
    --deadline "2099-03-${day}T06:00:00Z" --retry-after 0s "$@" sh calc 2> errors) || code=$?
}

# Takes the exit code, the summary, and the flights that the command logged, in order.
check() {
  got="$code; $summary; $(paste -sd ' ' log)"
  [ "$got" = "$1; $2; $3" ] || { echo "expected '$1; $2; $3', but got '$got'"; cat errors; exit 1; }
}

night 10 4 none --max-crashes 1 --first D3
check 1 '4 fresh, 0 older, 6 missing' 'D1 D2 D3 D4 A B1 C1'

rm -r state
night 10 6 none --max-crashes 1 --first D1 --first C2 --first D4
check 1 '4 fresh, 0 older, 6 missing' 'D1 D2 D3 D4 C1 C2 C3 A B1'

rm -r state
night 10 99 none --max-crashes 1 --first Z9 --first B2
check 0 '10 fresh, 0 older, 0 missing' 'B1 B2 A C1 C2 C3 D1 D2 D3 D4'
[ "$(grep -c Z9 errors)" = 1 ]

# From here on, a group's own order depends on how long its flights took, so only the groups count.
check_groups() {
  cut -c 1 log > groups
  mv groups log
  check "$@"
}

night 11 4 none --max-crashes 1 --first C1
check_groups 1 '4 fresh, 6 older, 0 missing' 'C C C A B D'

night 11 4 none --max-crashes 2 --first D2
check_groups 1 '8 fresh, 2 older, 0 missing' 'D D D D B'

night 12 3 D1 --max-crashes 1 --first D1 --withhold-up-to 25
check_groups 1 '3 fresh, 6 older, 0 missing, 1 withheld' 'D D D A B C'

night 12 99 none --max-crashes 1 --first A --withhold-up-to 25
check 1 '3 fresh, 6 older, 0 missing, 1 withheld' ''

"$PROGRAM" --help | grep -q -e '--first FLIGHT'
