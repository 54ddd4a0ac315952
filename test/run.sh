#!/bin/sh
# Runs the built program, $PROGRAM, on a text far longer than any dictation. It starts in an empty
# folder.
set -eu

expect_line() {
  grep -qx -- "$1" report || { echo "expected the line '$1', but got:"; tail -12 report; exit 1; }
}

# The second answer has 3,000 words, and the first has one more that the learner did not write.
words() { awk -v stem="$1" 'BEGIN { for (n = 2; n <= 3000; n++) printf "%s%d ", stem, n }'; }
{
  echo "début $(words été) fin"
  echo "début $(words été)"
} > answers

# The learner's keyboard uses combining accents, and the first word has moved to the very end.
acute=$(printf '\314\201')
echo "$(words "e${acute}te${acute}") de${acute}but" > text

"$PROGRAM" text answers --order 3 > report
expect_line 'Marked against the answer on line 2, the best of 2.'
expect_line '1  order  "début" belongs at the start'
expect_line 'Score: 17 / 20'

# The same text from a pipe gets the same report.
cat text | "$PROGRAM" - answers --order 3 | cmp - report

# Every word has wrong capitals, and the moved one pays for its place too.
tr t T < text | "$PROGRAM" - answers --order 3 --capital 0.01 --out-of 100 > report
expect_line 'capital    3000  0.01    30'
expect_line 'Score: 67 / 100'

# Reading takes time in proportion to the text, whichever characters are piled on one letter. These
# are a dot below, a dot above, a comma below, a stroke, a soft hyphen, an apostrophe, ŀ, «
# and a no-break space.
pile() { awk -v c="$(printf "$1")" 'BEGIN { for (n = 0; n < 200000; n++) printf "%s", c }'; }
piled='\314\243 \314\207 \314\246 \314\270 \302\255 \047 \305\200 \302\253 \302\240'
echo "a" > answers
for first in $piled; do
  for second in $piled; do
    { printf a; pile "$first"; pile "$second"; } > text
    timeout 20 "$PROGRAM" text answers > report \
      || { printf 'piles of %s and %s were not read\n' "$first" "$second"; exit 1; }
  done
done

{ printf a; pile '\314\243'; pile '\314\207'; } | "$PROGRAM" - answers > report
expect_line 'Score: 19.5 / 20'

code=0
"$PROGRAM" missing answers > report 2> /dev/null || code=$?
[ "$code" = 2 ] && [ ! -s report ] || { echo "a missing file gave exit code $code"; exit 1; }
