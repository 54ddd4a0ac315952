#!/bin/sh
# Runs the built program, $PROGRAM, on keys of full size. It starts in an empty folder.
set -eu

data=$(dirname "$0")/data

expect_line() {
  grep -qx -- "$1" report || { echo "expected the line '$1', but got:"; tail -12 report; exit 1; }
}

# 160 words with twelve two-way choices, and a copy with a dozen mistakes.
cp "$data/long_key.txt" key
cp "$data/long_copy.txt" text

# The gate shares its machine, so it allows longer than slow/key_times.sh does.
timeout "${SECONDS_PER_COPY:-20}" "$PROGRAM" text key --key > report \
  || { echo "the copy wasn't marked in time"; exit 1; }
expect_line 'Marked against the key, the best of 4096 readings.'
expect_line 'total        12          10'
expect_line 'Score: 10 / 20'

# Written out as accepted answers, the readings give the same report below its first line.
tr '\n' ' ' < key | awk -F '[{}]' '{
  for (number = 0; number < 4096; number++) {
    reading = $1; bit = 4096; named = -1
    for (field = 2; field < NF; field += 2) {
      choice = $field
      is_named = sub(/^moi=/, "", choice)
      if (is_named && named >= 0) form = named; else { bit /= 2; form = int(number / bit) % 2 }
      if (is_named) named = form
      split(choice, forms, "|")
      reading = reading forms[form + 1] $(field + 1)
    }
    print reading
  }
}' > answers
"$PROGRAM" text answers | tail -n +2 > written_out
tail -n +2 report | cmp - written_out

# The same copy with no capitals pays for the first word of each of its ten sentences.
tr A-Z a-z < text > small
timeout "${SECONDS_PER_COPY:-20}" "$PROGRAM" small key --key --capital 0.5 > report \
  || { echo "the copy's capitals weren't marked in time"; exit 1; }
expect_line 'capital      10   0.5     5'
expect_line 'Score: 5 / 20'

# The most readings that a key may have. The learner wrote the last, and moved one word.
awk 'BEGIN { for (n = 1; n <= 16; n++) printf "{clé%d|clef%d}\n", n, n }' > key
awk 'BEGIN { for (n = 2; n <= 16; n++) printf "clef%d ", n; print "clef1" }' > text
"$PROGRAM" text key --key > report
expect_line 'Marked against the key, the best of 65536 readings.'
expect_line '1  order  "clef1" belongs at the start'
expect_line 'Score: 19.5 / 20'

# A key with far more is refused at once.
awk 'BEGIN { for (n = 1; n <= 100000; n++) print "{un|1}" }' > key
code=0
timeout 20 "$PROGRAM" text key --key > report 2> message || code=$?
[ "$code" = 2 ] && [ ! -s report ] && grep -q 65536 message \
  || { echo "too many readings gave exit code $code"; exit 1; }
