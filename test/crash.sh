#!/bin/sh
# Kills the built program, $PROGRAM, with real signals, and starts it again.
set -e

# C earns nothing, so it goes last however long the other flights really take.
printf 'itinerary,flights,revenue\nvia,A B,100\ndirect,C,0\n' > itineraries.csv
printf 'itinerary,change\n' > demand.csv

# While the file "hang" exists, B starts a grandchild in a session of its own and never ends.
cat > calc <<'END'
#!/bin/sh
printf %s "$FARES_FLIGHT" >> started
if [ "$FARES_FLIGHT" = B ] && [ -e hang ]; then
  setsid sleep 100 &
  echo $! > grandchild
  wait
fi
echo 42
END
chmod +x calc

night() {
  exec "$PROGRAM" --itineraries itineraries.csv --demand demand.csv --folder state \
    --deadline "$deadline" ./calc
}

eventually() {
  for _ in $(seq 300); do
    if "$@"; then return; fi
    sleep 0.1
  done
  echo "never happened: $*"
  exit 1
}

is_gone() { ! grep -qs '^State:.[RSD]' "/proc/$1/status"; }

# Sends the signal while B hangs, and checks the exit code and that nothing is left running.
interrupt() {
  rm -f grandchild
  night &
  pid=$!
  eventually test -s grandchild
  kill "-$1" $pid
  code=0
  wait $pid || code=$?
  [ $code = "$2" ]
  eventually is_gone "$(cat grandchild)"
}

touch hang
deadline=$(date -u -d 'tomorrow 12:00' +%FT%TZ)
interrupt KILL 137
interrupt TERM 143
grep -q '^A,A,,,missing,the run was stopped by a signal with 1 of 2 flights done' state/fares.csv

rm hang
(night)
[ "$(cat started)" = ABBBC ]
[ "$(grep -c ',42,.*,fresh,$' state/fares.csv)" = 3 ]

# A real deadline stops a command that hangs.
rm -r state
touch hang
deadline=$(date -u -d '+5 seconds' +%FT%TZ)
code=0
(night) || code=$?
[ $code = 1 ]
grep -q '^B,A,,,missing,the deadline came' state/fares.csv
eventually is_gone "$(cat grandchild)"
