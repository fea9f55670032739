#!/bin/sh
# Builds the largest index that's allowed, into /dev/null since it's 97 GB. It takes a few minutes.
#
#   stet build -o tmp/fragrance && PROGRAM=tmp/fragrance slow/largest.sh
set -eu

output=$("$PROGRAM" build /dev/null --formulas 4294967295)
echo "$output"
echo "$output" | grep -qF 'Indexed 4,294,967,295 formulas'
