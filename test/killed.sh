#!/bin/sh
# Has the built program, $PROGRAM, killed while two flights run, and restarts it with one that hangs.
set -e

printf '%s\n' itinerary,flights,revenue a,A,400 b,B,400 l,L,300 c,C,1 d,D,1 e,E,1 > trips.csv
printf 'itinerary,change\n' > demand.csv
cat > calc <<'END'
# On the first start, B kills the program once A is running too.
if [ ! -e killed ]; then
  touch "began.$FARES_FLIGHT"
  if [ "$FARES_FLIGHT" = B ]; then
    while [ ! -e began.A ]; do sleep 0.05; done
    touch killed
    kill -KILL "$(cat pid)"
  fi
  sleep 60; exit 1
fi

# After that, L hangs until the other five are done, and A and B crash unless they run alone.
mkdir -p running done; touch "running/$FARES_FLIGHT"
case $FARES_FLIGHT in
  L) while [ "$(ls done | wc -l)" -lt 5 ]; do sleep 0.05; done;;
  A|B) sleep 0.2; [ "$(ls running)" = "$FARES_FLIGHT" ] || exit 1;;
esac
rm "running/$FARES_FLIGHT"; touch "done/$FARES_FLIGHT"; echo 1
END

night() {
  sh -c 'echo $$ > pid; exec "$@"' sh "$PROGRAM" --itineraries trips.csv --demand demand.csv \
    --folder state --deadline 2099-03-10T06:00:00Z --retry-after 0s --max-crashes 1 --jobs 2 \
    --timeout 8s sh calc
}

code=0
night || code=$?
[ $code = 137 ]
[ "$(night)" = '6 fresh, 0 older, 0 missing' ]
