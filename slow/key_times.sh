#!/bin/sh
# Checks the two seconds for a usual copy, and times the slowest case that README.md gives. Run it
# on an idle machine, as `slow/key_times.sh out/dictation`.
set -eu

PROGRAM=$(realpath "$1")
tests=$(realpath "$(dirname "$0")/../test")
folder=$(mktemp -d)
trap 'rm -r "$folder"' EXIT
cd "$folder"

PROGRAM=$PROGRAM SECONDS_PER_COPY=2 "$tests/key.sh"

# Four more choices make 65536 readings, and the text is the passage with each word backward.
sed -E 's/(matin|jardin|village|fontaine)/{\1|\1s}/' "$tests/data/long_key.txt" > key
sed -E 's/\{(moi=)?([^|]*)\|[^}]*\}/\2/g' key | LC_ALL=C.UTF-8 rev > text

start=$(date +%s)
"$PROGRAM" text key --key > report
grep -qx 'Marked against the key, the best of 65536 readings.' report
echo "65536 readings of 160 words, against an unrelated text: $(($(date +%s) - start)) s"
