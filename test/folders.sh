#!/bin/sh
# Gives the built program, $PROGRAM, a folder as an input.
set -e

printf 'itinerary,flights,revenue\nAB,A B,100\nC,C,50\n' > trips.csv
printf 'itinerary,change\n' > demand.csv
mkdir model bad
echo 10 > model/rate
echo 999 > bad/rate

# Runs the script "calc", and checks the exit code. The second argument is another --folder.
expect_night() {
  code=0
  timeout 60 "$PROGRAM" --itineraries trips.csv --demand demand.csv --folder "${2:-state}" \
    --deadline 2099-03-16T06:00:00Z --retry-after 0s --input model sh calc > out 2> log || code=$?
  [ $code = "$1" ] || { echo "expected exit code $1, but got $code"; cat log; exit 1; }
}

expect_fares() { [ "$(tail -n +2 state/fares.csv | cut -d, -f3 | tr '\n' /)" = "$1" ]; }

# The run stops after A, and the model changes before the restart.
echo 'test ! -e "down-$FARES_FLIGHT" && cat model/rate' > calc
touch down-B down-C
expect_night 1
rm down-B down-C
echo 20 > model/rate
expect_night 0
expect_fares 20/20/20/

# An exact copy is no change, so nothing has to be calculated.
cp -R model copy
rm -r model
mv copy model
touch down-A down-B down-C
expect_night 0

# Another folder takes its place for a moment.
rm -r state
cat > calc <<'END'
sleep 1
mv model away
mv bad model
cat model/rate
mv model bad
mv away model
END
expect_night 3
grep -q changed log
[ ! -s out ]
expect_fares ///

# The same goes for a folder beneath it, and for a file that's only there for a moment.
mkdir model/sub
for meddle in 'mv model/sub away; mv away model/sub' 'touch model/sub/new; rm model/sub/new'; do
  echo "sleep 0.1; $meddle; echo 1" > calc
  expect_night 3
done

# A name needn't be text, and a link may lead out of the folder.
echo 'test ! -e down && cat model/sub/*' > calc
echo 30 > outside
ln -s ../../outside "$(printf 'model/sub/\377\n')"
expect_night 0
touch down
expect_night 0
mv model/sub/* "$(printf 'model/sub/\376\n')"
expect_night 1
rm down model/sub/*

# The last of many files counts, however far down it is.
deep=model/sub$(printf '/d%.0s' $(seq 300))
mkdir -p "$deep"
(cd "$deep" && seq 1000 2999 | xargs touch)
echo 'test ! -e down && echo 1' > calc
expect_night 0
touch down
echo changed > "$deep/2999"
expect_night 1
rm -r down model/sub/d

for make in mkfifo 'ln -s /dev/zero' 'ln -s gone' 'ln -s bad' 'ln -s ..'; do
  $make model/sub/bad
  expect_night 2
  grep -q model/sub/bad log
  rm model/sub/bad
done

# The night's own files can't be among its inputs.
expect_night 2 model/state
grep -q model log
[ ! -s out ]
[ ! -e model/state ]

ln -s ../state/fares.csv model/last
expect_night 2
grep -q model/last log
