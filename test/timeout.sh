#!/bin/sh
# Gives the built program, $PROGRAM, a --timeout, and an input folder that's slow to check. Set QUICK
# to try another number of quick flights, each of which brings a check.
set -e

quick=${QUICK:-40}
mkdir model
(cd model && seq 100000 | xargs touch)
printf 'itinerary,change\n' > demand.csv

# BIG's itineraries are several times what a pipe holds.
{
  echo itinerary,flights,revenue
  seq -f 'booking-%g,BIG,100' 20000
  echo slow,SLOW,900
  for i in $(seq "$quick"); do echo "i$i,F$i,1"; done
} > trips.csv
cat > calc <<'END'
case $FARES_FLIGHT in BIG) sleep 1;; SLOW) sleep 60;; esac
wc -l
END

code=0
summary=$("$PROGRAM" --itineraries trips.csv --demand demand.csv --folder state \
  --deadline 2099-03-10T06:00:00Z --jobs 8 --timeout 5s --max-crashes 1 --input model sh calc) || code=$?
[ "$code: $summary" = "1: $((quick + 1)) fresh, 0 older, 1 missing" ] || { echo "got $code: $summary"; exit 1; }
grep -q '^BIG,BIG,20001,' state/fares.csv
grep -q '^SLOW,.*took too long' state/fares.csv
