#!/bin/sh
# A toy calculation. It shares each itinerary's revenue among its flights, adjusts that by the change
# in demand as a percentage, and spreads it over 600 seats. FF666 always crashes.
set -e
if [ "$FARES_FLIGHT" = FF666 ]; then exit 70; fi
awk -F, 'NR > 1 { sum += $3 / split($2, legs, " ") * (1 + $4 / 100) } END { printf "%.2f\n", sum / 600 }'
