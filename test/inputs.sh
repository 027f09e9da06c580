#!/bin/sh
# Tries the built program, $PROGRAM, with three kinds of command's file: one that's changed during the
# run and put back as `cp -p` does, an argument that leads through /proc, and a named pipe.
set -e

printf 'itinerary,flights,revenue\ndirect,A,100\n' > itineraries.csv
printf 'itinerary,change\n' > demand.csv
deadline=$(date -u -d 'tomorrow 12:00' +%FT%TZ)
echo 11 > model
cp -p model backup

# While the file "meddle" exists, the command reads other contents than were fingerprinted.
cat > calc <<'END'
#!/bin/sh
if [ -e meddle ]; then sleep 0.1; echo 99 > model; fi
cat model
if [ -e meddle ]; then cp -p backup model; fi
END
chmod +x calc

night() {
  "$PROGRAM" --itineraries itineraries.csv --demand demand.csv --folder state \
    --deadline "$deadline" --input model ./calc
}

touch meddle
code=0
night || code=$?
[ $code = 3 ]
grep -q '^A,A,,,missing,the run was stopped by an error' state/fares.csv

rm meddle
night
grep -q '^A,A,11,.*,fresh,$' state/fares.csv

# An argument may lead through /proc, whose links can't be read.
"$PROGRAM" --itineraries itineraries.csv --demand demand.csv --folder state \
  --deadline "$deadline" awk 'END { print NR }' /dev/stdin < model
grep -q '^A,A,2,.*,fresh,$' state/fares.csv

# A named pipe has no contents to fingerprint, and waiting for them would outlast the deadline.
rm model
mkfifo model
code=0
timeout 20 "$PROGRAM" --itineraries itineraries.csv --demand demand.csv --folder state \
  --deadline "$deadline" --input model ./calc || code=$?
[ $code = 2 ]
