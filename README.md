# Dictation error marker

This command is for a teacher who gives dictations. It compares what a learner wrote with the answers
that you accept, and prints a marked copy with a score. It sorts the mistakes into spelling, accents,
omitted words, extra words and word order, and marks capitals too if you ask.

## Marking a dictation
Build the command with `stet release -o out/dictation`. Then give it the learner's text, and a file
that has **one whole accepted answer on each line**:

    $ out/dictation examples/learner.txt examples/answers.txt
    Marked against the answer on line 2, the best of 2.

    Le [peti]¹ élève a perdu [hier]² sa clef dans la [foret]³.
    Il est rentré […]⁴ tard [a]⁵ la [la]⁶ maison.

    1  spelling  "peti" should be "petit"
    2  order     "hier" belongs at the start
    3  accent    "foret" should be "forêt"
    4  omitted   "très" is missing
    5  accent    "a" should be "à"
    6  extra     "la" isn't needed

    Mistake   Count  Each  Lost
    spelling      1     1     1
    accent        2   0.5     1
    omitted       1     1     1
    extra         1     1     1
    order         1   0.5   0.5
    total         6         4.5

    Score: 15.5 / 20

Both files must be UTF-8. To read the learner's text from standard input, write `-` in place of its
file. The command exits with 0 whatever the score, with 2 if it can't use its input, and with 3 if it
can't write the report.

## How it marks
The command lines the learner's words up with each answer, and uses the answer that costs the learner
least. The score is full marks less the penalties, and is never below zero.

- A word with wrong letters is one misspelling, whatever its accents are. A word with the right letters
  and wrong or missing accents is one accent mistake.
- A word of the answer that nothing stands for is omitted, and a written word that stands for nothing
  is extra.
- A word that has moved pays one order penalty, and isn't also omitted and extra. If it's miswritten
  too, it pays for that as it would in its own place.
- Punctuation doesn't count, and nor do capitals without `--capital`. A hyphen or a full stop separates
  words. An apostrophe inside a word is part of its spelling.
- The quotation marks `"`, `“`, `”`, `„`, `«` and `»` don't split a word where they stand between an
  apostrophe and a letter or digit, and nor does white space there that's just after `«` or just before
  `»`. So `l'« Odyssée »` is "l'Odyssée", and `"Titanic"'s` is "Titanic's". The marked copy keeps the
  marks, and a correction names the word without them.
- An accented Latin letter is the same whether it's stored as one character or with combining
  marks. So are ligatures such as ﬁ and œ, Catalan's ŀl and l·l, full-width letters, and straight
  and curly apostrophes.

## Options
### Penalties
You can set each penalty, and full marks, to a number from 0 to 1000000 with at most two decimal
places. These are the defaults:

    out/dictation examples/learner.txt examples/answers.txt \
      --spelling 1 --accent 0.5 --omitted 1 --extra 1 --order 0.5 --out-of 20

### Capitals
Capitals count only with `--capital N`, where N is the penalty for a word with wrong capitals. It has
the same range as the other penalties, and works with or without `--key`. With 0, the mistakes are
shown but cost nothing. The answer in examples/capitals.txt is "Hier, Éric a quitté l'Italie."

    $ echo "Hier, eric a quitté l'ITALIE." | out/dictation - examples/capitals.txt --capital 0.25
    Marked against the answer on line 1.

    Hier, [eric]¹ a quitté [l'ITALIE]².

    1  accent   "eric" should be "Éric"
    1  capital  "eric" should be "Éric"
    2  capital  "l'ITALIE" should be "l'Italie"

    Mistake   Count  Each  Lost
    spelling      0     1     0
    accent        1   0.5   0.5
    capital       2  0.25   0.5
    omitted       0     1     0
    extra         0     1     0
    order         0   0.5     0
    total         3           1

    Score: 19 / 20

- A word has wrong capitals if any letter is a capital where the word that it stands for has a small
  one, or the reverse, in any script. It pays once, however many letters are wrong.
- Œ may be typed as OE or Oe, so an unaccented e after a capital O may be in either case.
- A misspelled or extra word doesn't also pay for capitals. A word with wrong accents does.
- Punctuation still doesn't count, so a word's first letter is sometimes free. It may be a capital if
  the learner's word opens a sentence. It may be small if the answer's word opens a sentence and the
  learner's doesn't.
- A word opens a sentence if it's the first, or if there's a `.`, `!`, `?` or `…` between it and the
  word before.
- Where a word is repeated, capitals decide which copy has moved, or is omitted or extra. So "dass sie
  kennen" for "dass Sie sie kennen" only lacks "Sie". "wenn sie Sie sehen" for "wenn Sie sie sehen" is one
  move or two capitals, whichever costs less. But a copy that's right word for word except for one
  capital pays for that capital, so "Nous Nous levons" for "Nous nous levons" isn't read as a move.

### A key with choices
With `--key`, the second file is the passage written once, and a line break counts as a space. This
is examples/key.txt:

    Hier, le petit élève a perdu sa {clé|clef} dans la forêt.

    Je suis {moi=parti|partie} la chercher sur l'{île|ile}, avant qu'il {ne|} pleuve,
    et je suis rentré{moi=|e} très tard.

A *reading* is the key with each choice replaced by one of its forms, and each reading is an accepted
answer. The one that loses the fewest points is used. Ties go to the fewest mistakes, and then to the
earlier form.

    $ out/dictation examples/key_learner.txt examples/key.txt --key
    Marked against the key, the best of 16 readings.

    Hier, le petit élève a perdu sa clef dans la [foret]¹.
    Je suis [partie]² la chercher sur l'ile, avant qu'il pleuve, et je suis rentré très tard.

    1  accent    "foret" should be "forêt"
    2  spelling  "partie" should be "parti"

    Mistake   Count  Each  Lost
    spelling      1     1     1
    accent        1   0.5   0.5
    omitted       0     1     0
    extra         0     1     0
    order         0   0.5     0
    total         2         1.5

    Score: 18.5 / 20

- A choice has two or more forms. A form may be several words, part of a word or nothing, and white
  space at either end of it is dropped.
- Choices that begin with the same name and `=` must agree: all take their first form, or all their
  second, and so on. A name is letters and digits, and its capitals don't count.
- A key is refused, with the line at fault, if it has a choice that isn't closed or has one form, a
  `|` or `}` outside a choice, a name that's used once, or choices of one name with different numbers
  of forms. It's also refused if a reading has no words, or if there are more than 65536 readings.
- Two slips that would mark right copies wrong are refused too, and the message says what to write:
  - A form that begins with white space when a letter or digit is directly before the `{`, or ends with
    it when one is directly after the `}`. For `{de |d'}ouate`, write `{de ouate|d'ouate}`. `l'{île | ile}`
    and `rentré{|e}` are fine.
  - Any `=` in a choice but the one that ends its name, as in `{Marie-Ève=parti|partie}` or
    `{moi=parti|moi=partie}`.
- Without `--key`, answers that have a `{`, a `|` and a `}` in that order are marked as usual, and a
  line on standard error suggests the option.

## Limits
In each example here, the learner's text comes before the answer.

### Your files
- Every line that has a word on it is an accepted answer, **even a title.** With "Dictée 3" on a line
  of its own, an empty copy loses only two points.
- If you forget `--key`, each line of a passage is an accepted answer, so a learner who writes just one
  of them gets full marks.
- Only LF, CR LF and CR end a line. Answers that are parted by U+2028, NEL, a vertical tab or a form
  feed are read as one.
- A file that isn't UTF-8 is usually refused. But UTF-16 with no byte-order mark and no accents is
  marked, with each letter as a word.
- A key isn't checked for a space that's lost between two choices. So `{de |d'}{ouate|eau}` is accepted,
  and "de ouate" is told that it should be "deouate".

### Words and signs
- A word that's split in two, or two that are run together, is a misspelling plus an extra or an
  omitted word. That goes for "weekend" for "week-end", "1 000" for "1000", and a word that's broken
  over two lines. "SNCF" for "S.N.C.F." is four mistakes.
- "Peut-être" is two words, so moving it costs two order penalties, and "peut être" is free.
- A minus sign never counts, and nor does an apostrophe that ends a word. So "5 degrés" for "-5 degrés"
  and "the dogs bowls" for "the dogs' bowls" get full marks.
- Symbols, fractions and raised digits are punctuation too. "5 $" for "5 €", "¼" for "½" and "m³" for
  "m²" are free, while "m²" for "m2" is a misspelling, and "5 ℃" for "5 °C" lacks a "C".
- Only the quotation marks and spaces under "How it marks" may stand at an apostrophe. So
  `l' « Odyssée »`, `l'" Odyssée "`, `l'‹Odyssée›`, `l'‘Odyssée’` and `l'(Odyssée)` are each two words.
  So is `"Titanic"s`, which has no apostrophe. Guillemets that point inward get no exception, so the
  German `Hans' »Faust«` is read as one word.

### Letters
- **Other scripts are left out.** Their words are still compared, but a wrong mark on a Greek or
  Cyrillic letter counts as spelling, and a text without spaces isn't split into words.
- Different letters that look alike stay different. Ð for Đ, ǝ for ə, a Cyrillic а for a, and "nº" for
  "n°" are misspellings.
- Even without `--capital`, capitals can count in Turkish and German. I and İ are both read as capitals
  of i, so "Istanbul" for "İstanbul" is free, and "Işık" for "ışık" is an accent mistake. "STRASSE" for
  "Straße" is a misspelling.

### Several mistakes together
- What each word stands for is found by a heuristic, so a tangled passage may be shown more mistakes
  than it has. A moved word may be taken for a misspelling of another, or be shown as extra and omitted
  if it's badly misspelled too.
- Sentences that change places can bring false misspellings, such as "sont" for "son" in one and the
  reverse in the other.
- Even a quite different word in the right place, such as "o" for "eau", is only a misspelling. So if
  spelling costs less than an omission, nonsense can beat an unfinished copy.

### With `--capital`
- Every full stop opens a sentence, even an abbreviation's or a number's. So "M dupont" for "M. Dupont"
  and "am 3 mai" for "am 3. Mai" aren't marked, and neither is the capital in "etc. Et". "Il pleut, paris
  dort." for "Il pleut. Paris dort." is free too.
- A line break doesn't open a sentence, so put a full stop after a key's title. Nor does a colon, ¿, 。,
  a Greek question mark or an Armenian full stop.
- Only one letter is free, so the Dutch "Het vriest. IJs" for "Het vriest, ijs" pays for its J.
- Where several mistakes are close together, a word such as "Sie" may be taken for its copy "sie", and
  charged for capitals.

### Time
Time grows with the square of the length. For each answer, 500 words take under 0.1 s, and 10,000 take
about 1 s and 100 MB. Those can take up to 30 s if the text has nothing to do with the answer, or is
one word over and over.

Every reading of a key is marked, on all of the machine's cores, so each two-way choice doubles the
time. Choices that share a name count as one. These times are for 160 words on four cores, and one core
takes four times as long. slow/key_times.sh runs the first and the last.

| Readings | The learner's text | Time |
|-|-|-|
| 4096 (twelve choices) | has a dozen mistakes | 0.6 to 0.9 s |
| 4096 | has nothing to do with the key | 6 to 8 s |
| 65536 (the most) | has a dozen mistakes | 10 to 15 s |
| 65536 | has nothing to do with the key | about 2 minutes |

With `--capital`, a text that has wrong capitals is lined up again, and that's slower the more of them
it has. A copy with no capitals takes about twice the times above. **A copy in all capitals takes four
or five times as long,** which is about 3 s for the key of 4096 readings, and 5 or 6 s for 10,000 words.

## What's proved, and what's only tested
The compiler proves these rules for every run that prints a report.
- The whole report is the same, score included, whether an accented letter in either file is stored as
  one character or with combining marks. That covers the forms that Unicode calls equivalent.
- An accepted answer gets full marks, whatever the penalties are.
- One moved word costs one order penalty at most, if that's the only difference from an answer, however
  far the word went and whatever words repeat. Without `--capital`, it's marked against that answer as
  exactly one mistake, of order.
- A key costs the learner exactly the points that its readings would cost as accepted answers, so the
  two rules above hold for a key too.
- No word is marked as extra while a word with the same letters is marked as omitted, even if their
  accents differ.
- Each written word gets one verdict. Each word of the answer is either omitted, once, or has exactly
  one written word standing for it.
- A word is charged for spelling or accents exactly when it differs in that way from the word that
  it stands for. Given what each word stands for, as few as possible are charged as moved, and the
  rest are in the answer's order.
- With `--capital`, a word pays once if the capitals that were found in it break the rules under
  "Capitals", and otherwise not at all. A misspelled or extra word never pays, and without the option no
  word does.
- The points lost are each penalty times the count of its mistakes, and no other answer would have
  cost fewer. The report ends with full marks less those points, or with zero.
- The list of corrections has as many of each kind as are charged.

With `--capital`, full marks and the cost of a move are proved only if every word keeps exactly the
capitals that it has in the answer. That leaves out a first letter that rightly changes case, as in
"Il pleut hier" for "Hier il pleut".

The proofs start from words that have been read, and stop at the layout. The rest is only tested, on
fixed examples and on texts that are drawn at random. The tests check these things.
- A text is split into words and a file into answers, and letters are told from accents.
- Ligatures, apostrophes and the other forms that Unicode doesn't call equivalent cost nothing.
- A word's capitals are found, and so are the words that open a sentence.
- A key has the right readings, and a faulty one is refused in either encoding.
- A move costs no more than it should among other moves, look-alikes, missing accents and repeated
  words, apart from the limits above.
- A first letter that rightly changes case costs nothing, and one moved, omitted or extra word brings no
  false capital.
- `--capital` never changes how many words are misspelled, wrongly accented, omitted or extra.
- The report's marks, wording and tally are right, and so are the options and the choice in a tie.

Indexes and arithmetic are checked while the command runs.
