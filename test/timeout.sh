#!/bin/sh
# Gives the built program, $PROGRAM, a --timeout, and an input folder that's slow to check. Set QUICK
# to try another number of quick flights, each of which brings a check.
set -e

quick=${QUICK:-40}
mkdir model
(cd model && seq 100000 | xargs touch)
sync -f model  # Or the journal's first sync might have to write all of those.
printf 'itinerary,change\n' > demand.csv

# A pipe holds 64 KB. These flights get 10 KB to 4 MB, and read it before or after their work.
sizes='500 5000 20000 150000'
{
  echo itinerary,flights,revenue
  for size in $sizes; do
    for kind in EARLY LATE; do seq -f "$kind$size-%g,$kind$size,100" "$size"; done
  done
  echo slow,SLOW,900
  for i in $(seq "$quick"); do echo "i$i,F$i,1"; done
} > trips.csv
cat > calc <<'END'
case $FARES_FLIGHT in LATE*) sleep 1;; SLOW) sleep 7;; esac
wc -l
case $FARES_FLIGHT in EARLY*) sleep 1;; esac
END

code=0
summary=$("$PROGRAM" --itineraries trips.csv --demand demand.csv --folder state \
  --deadline 2099-03-10T06:00:00Z --jobs 16 --timeout 5s --max-crashes 1 --input model sh calc) || code=$?
[ "$code: $summary" = "1: $((quick + 8)) fresh, 0 older, 1 missing" ] || { echo "got $code: $summary"; exit 1; }
for size in $sizes; do [ "$(grep -c "$size,$((size + 1))," state/fares.csv)" = 2 ]; done
grep -q '^SLOW,.*took too long' state/fares.csv
