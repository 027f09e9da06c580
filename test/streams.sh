#!/bin/sh
# Gives the built program, $PROGRAM, files for its three streams, and a command that names its own.
set -e

printf 'itinerary,flights,revenue\nab,A B,100\nc,C,50\n' > trips.csv
printf 'itinerary,change\n' > demand.csv
cat > calc <<'END'
[ -e bad ] && exit 1
cat "$1" > /dev/null; echo working >> "$3"; cat "$4" > "$2"
END

# Takes the exit code and the summary to expect. Our own three files are different at each start.
expect_night() {
  echo "another start" >> night.in
  code=0
  "$PROGRAM" --itineraries trips.csv --demand demand.csv --folder state \
    --deadline 2099-03-10T06:00:00Z --retry-after 0s --max-crashes 1 sh calc $streams rate \
    < night.in >> night.log 2>> "$errors" || code=$?
  got="$code: $(tail -n 1 night.log)"
  [ "$got" = "$1: $2" ] || { echo "with $streams, expected '$1: $2', but got '$got'"; exit 1; }
}

for streams in '/dev/stdin /dev/stdout /dev/stderr' '/dev/fd/0 /dev/fd/1 /dev/fd/2' \
  '/proc/self/fd/0 /proc/self/fd/1 /proc/self/fd/2'; do
  for errors in night.log errors.log; do
    rm -rf state bad
    echo 10 > rate
    expect_night 0 '3 fresh, 0 older, 0 missing'

    # Any flight that's calculated again now crashes.
    touch bad
    expect_night 0 '3 fresh, 0 older, 0 missing'
    echo 20 > rate
    expect_night 1 '0 fresh, 3 older, 0 missing'
  done
done
