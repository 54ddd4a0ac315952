# Dictation error marker

Marks a learner's dictation against the teacher's accepted answers. It sorts the mistakes into
spelling, accents, omitted words, extra words and word order, and capitals if you ask. It prints a
marked copy with a score.

Build it with `stet release -o out/dictation`, and then:

    $ out/dictation examples/learner.txt examples/answers.txt
    Marked against the answer on line 2, the best of 2.

    Le [peti]¹ élève a perdu [hier]² sa clef dans la [foret]³.
    Il est rentré […]⁴ tard [a]⁵ la [la]⁶ maison.

    1  spelling  "peti" should be "petit"
    2  order     "hier" belongs at the start
    3  accent    "foret" should be "forêt"
    4  omitted   "très" is missing
    5  accent    "a" should be "à"
    6  extra     "la" isn't needed

    Mistake   Count  Each  Lost
    spelling      1     1     1
    accent        2   0.5     1
    omitted       1     1     1
    extra         1     1     1
    order         1   0.5   0.5
    total         6         4.5

    Score: 15.5 / 20

The first file is the learner's text, or `-` for standard input. The second has **one whole accepted
answer on each line**, unless it's a key (see below). Both must be UTF-8. The teacher's penalties are
options, shown here with their defaults. Each is a number from 0 to 1000000, with at most two decimal
places.

    out/dictation examples/learner.txt examples/answers.txt \
      --spelling 1 --accent 0.5 --omitted 1 --extra 1 --order 0.5 --out-of 20

It exits with 0 whatever the score, with 2 if it can't use its input, and with 3 if it can't write
the report.

## Capitals
Capitals count only with `--capital N`, the penalty for a word with wrong capitals. It has the same
limits as the other penalties, and works with or without `--key`. With 0, the mistakes are shown but
cost nothing. Against "Hier, Éric a quitté l'Italie.":

    $ echo "Hier, eric a quitté l'ITALIE." | out/dictation - answers.txt --capital 0.25
    Marked against the answer on line 1.

    Hier, [eric]¹ a quitté [l'ITALIE]².

    1  accent   "eric" should be "Éric"
    1  capital  "eric" should be "Éric"
    2  capital  "l'ITALIE" should be "l'Italie"

    Mistake   Count  Each  Lost
    spelling      0     1     0
    accent        1   0.5   0.5
    capital       2  0.25   0.5
    omitted       0     1     0
    extra         0     1     0
    order         0   0.5     0
    total         3           1

    Score: 19 / 20

- A word has wrong capitals if any letter is a capital where the word that it stands for has a small
  one, or the reverse, in any script. It pays once, however many letters are wrong.
- Œ may be typed as OE or Oe, so an unaccented e after a capital O has no size of its own.
- A misspelled or extra word doesn't also pay for capitals. A word with wrong accents does.
- Punctuation still doesn't count, so a word's first letter is free in two cases. It may be a capital
  if the learner's word opens a sentence. It may be small if the answer's word opens a sentence and
  the learner's doesn't.
- A word opens a sentence if it's the first, or if there's a `.`, `!`, `?` or `…` between it and the
  word before. **Abbreviations are no exception.** In "M. Dupont", "Dupont" opens a sentence, so
  "M dupont" isn't marked, and neither is the capital in "etc. Et".
- Where a word is repeated, capitals decide which copy has moved, or is omitted or extra. So "dass sie
  kennen" for "dass Sie sie kennen" only lacks "Sie". "wenn sie Sie sehen" for "wenn Sie sie sehen" is one
  move or two capitals, whichever costs less. But a copy that's right word for word except for one
  capital pays for that capital, so "Nous Nous levons" for "Nous nous levons" isn't read as a move.
- A text with wrong capitals is lined up twice, in case a moved "der" was taken for a "Der". So it
  takes a little over twice the times that are given below, and 10,000 words with no capitals take 3 s.

## A key with choices
With `--key`, the second file is the passage written once, and a line break counts as a space. This
is examples/key.txt:

    Hier, le petit élève a perdu sa {clé|clef} dans la forêt.

    Je suis {moi=parti|partie} la chercher sur l'{île|ile}, avant qu'il {ne|} pleuve,
    et je suis rentré{moi=|e} très tard.

A *reading* is the key with each choice replaced by one of its forms, and each reading is an accepted
answer. The one that loses the fewest points is used. Ties go to the fewest mistakes, and then to the
earlier form.

    $ out/dictation examples/key_learner.txt examples/key.txt --key
    Marked against the key, the best of 16 readings.

    Hier, le petit élève a perdu sa clef dans la [foret]¹.
    Je suis [partie]² la chercher sur l'ile, avant qu'il pleuve, et je suis rentré très tard.

    1  accent    "foret" should be "forêt"
    2  spelling  "partie" should be "parti"

    Mistake   Count  Each  Lost
    spelling      1     1     1
    accent        1   0.5   0.5
    omitted       0     1     0
    extra         0     1     0
    order         0   0.5     0
    total         2         1.5

    Score: 18.5 / 20

- A choice has two or more forms. A form may be several words, part of a word or nothing, and white
  space at either end of it is dropped.
- Choices that begin with the same name and `=` must agree: all take their first form, or all their
  second, and so on. A name is letters and digits, and its capitals don't count.
- A key is refused, with the line at fault, if it has a choice that isn't closed or has one form, a
  `|` or `}` outside a choice, a name that's used once, or choices of one name with different numbers
  of forms. It's also refused if a reading has no words, or if there are more than 65536 readings.
- Two slips that would mark right copies wrong are refused too, and the message says what to write:
  - A form that begins with white space when a letter or digit is directly before the `{`, or ends with
    it when one is directly after the `}`. For `{de |d'}ouate`, write `{de ouate|d'ouate}`. `l'{île | ile}`
    and `rentré{|e}` are fine. Another choice isn't a letter, so `{de |d'}{ouate|eau}` isn't caught.
  - Any `=` in a choice but the one that ends its name, as in `{Marie-Ève=parti|partie}` or
    `{moi=parti|moi=partie}`.
- Without `--key`, answers that have a `{`, a `|` and a `}` in that order are marked as usual, and a
  line on standard error suggests the option.

Every reading is marked, on all of the machine's cores, so each two-way choice doubles the time.
Choices that share a name count as one. These times are for 160 words on four cores, and one core
takes four times as long. slow/key_times.sh runs the first and the last.

| Readings | The learner's text | Time |
|-|-|-|
| 4096 (twelve choices) | has a dozen mistakes | 0.6 to 0.9 s |
| 4096 | has nothing to do with the key | 6 s |
| 65536 (the most) | has a dozen mistakes | 10 to 15 s |
| 65536 | has nothing to do with the key | about 2 minutes, **the slowest case** |

A longer passage or text takes longer, by up to the square of its length.

## How it marks
- The score is full marks less the penalties, and never below zero.
- Punctuation doesn't count, and nor do capitals without `--capital`. A hyphen separates words. An
  apostrophe inside a word is part of its spelling.
- The quotation marks `"`, `“`, `”`, `„`, `«` and `»` don't split a word where they stand between an
  apostrophe and a letter or digit, and nor does white space there that's just after `«` or just before
  `»`. So `l'« Odyssée »` is "l'Odyssée", and `"Titanic"'s` is "Titanic's". The marked copy keeps the
  marks, and a correction names the word without them. **The rule's limits:**
  - Any other space or sign still separates words, as in `l' « Odyssée »`, `l'" Odyssée "`,
    `l'‹Odyssée›`, `l'‘Odyssée’` and `l'(Odyssée)`.
  - A mark with no apostrophe beside it still splits a word, so `"Titanic"s` is two.
  - Guillemets that point inward get no exception, so the German `Hans' »Faust«` is read as one word.
- A word pays at most one spelling or accent penalty, one for capitals and one for order.
- An accented Latin letter is the same whether it's stored as one character or with combining
  marks. So are ligatures such as ﬁ and œ, Catalan's ŀl and l·l, full-width letters, and straight
  and curly apostrophes.
- **Other scripts are left out.** Their words are still compared, but a wrong mark on a Greek or
  Cyrillic letter counts as spelling, and a text without spaces isn't split into words.
- Time grows with the square of the length. For each answer, 500 words take under 0.1 s, and 10,000
  take about 1 s and 100 MB, or up to 30 s if the text has nothing to do with the answer, or is one
  word over and over.

## What's proved, and what's tested
Proved, for every run that prints a report:
- **Encoding.** The whole report is the same, score included, whether an accented letter in either file
  is stored as one character or with combining marks. That covers the forms that Unicode calls
  equivalent (NFD). It's only tested that a faulty key is refused in both encodings.
- **An accepted answer gets full marks,** whatever the penalties are.
- **One moved word costs one order penalty at most,** if that's the only difference from an answer,
  however far the word went and whatever words repeat. Without `--capital`, it's marked against that
  answer as exactly one mistake, of order. "Peut-être" is two words, so this doesn't cover it.
- **A key costs what its readings do.** The learner loses exactly the points that they'd lose with
  each reading as an accepted answer, so the two rules above hold for a key too.
- No word is marked as extra while a word with the same letters is marked as omitted, even if their
  accents differ. Among other mistakes, a moved word may still be taken for a misspelling of another.
- Each written word gets one verdict. Each word of the answer is either omitted, once, or has exactly
  one written word standing for it.
- A word is charged for spelling or accents exactly when it differs in that way from the word that
  it stands for. Given what each word stands for, as few as possible are charged as moved, and the
  rest are in the answer's order.
- **Capitals.** With `--capital`, a word pays for them once if the capitals that were found in it break
  the rules under "Capitals", and otherwise not at all. A misspelled or extra word never pays, and
  without the option no word does. Finding a word's capitals, and which words open a sentence, is only
  tested.
- The points lost are each penalty times the count of its mistakes, and no other answer would have
  cost fewer. The report ends with full marks less those points, or with zero.
- The list of corrections has as many of each kind as are charged.

With `--capital`, full marks and the cost of a move are proved only if every word keeps exactly the
capitals that it has in the answer. That leaves out a first letter that rightly changes size, as in
"Il pleut hier" for "Hier il pleut", which is only tested.

The proofs start from words that have been read, and stop at the layout. These are only tested:
- **Reading.** Splitting a text into words and a file into answers, and telling letters from accents.
  Drawn lines of any text get full marks against themselves. The decomposition comes from a library,
  and is tested on every precomposed Latin letter. Every run of up to five apostrophes, quotation marks,
  spaces and commas is tried between two letters.
- **A key's readings and faults.** Drawn keys are compared with a slow list of their readings, and
  their reports with those that the readings give in a file of answers, ties included. So is one key
  of 160 words and 4096 readings. The faults and their lines have fixed examples. Each kind of form is
  tried against each kind of neighbor for a lost space, and no drawn `=` in a choice reaches a reading.
- **The equivalences beyond NFD.** Every Latin character is compared with its compatibility
  decomposition, and drawn texts that are typed in two ways get the same tally and score.
- **A move among other mistakes.** In drawn dictations it costs at most one order penalty, unless the
  answer repeats words and a word is also taken for a different one. The words that are drawn for this
  don't resemble each other. In one sentence of look-alikes, every move is tried with each kind of
  other mistake, and they're never more than two mistakes together.
- **A move among missing accents.** Drawn copies with only those faults, in words such as "a" and "à",
  are never shown more mistakes than they have, and have nothing misspelled, omitted or extra.
- **Several moves.** Drawn shuffles of look-alikes have nothing omitted or extra, and just as many
  mistakes as the fewest moves that would put them right.
- **Capitals.** Every capital in Unicode is told from its small letter, drawn words are judged letter by
  letter, and drawn texts cost the same on two keyboards. In drawn dictations, `--capital` doesn't
  change how many words are misspelled, wrongly accented, omitted or extra, and with 0 it doesn't change
  the score. Adding or dropping an accent never gives a word wrong capitals.
- **A word that comes in two sizes,** as in "Sie sie". In drawn answers, each word is moved to every
  place, left out and given an extra neighbor, with first letters of any size that's allowed. The copy
  pays for that fault alone, but for the "Nous Nous" case under "Capitals". Where several mistakes are
  close together, such a word may still be taken for its other copy and charged for capitals.
- **The printed report.** Drawn reports are read back, and their marks, tally and score are checked
  against their corrections. The wording, the options and the choice between answers that cost the
  same have fixed examples.

Where there are several mistakes, what each word stands for is found by a heuristic, so in a tangled
passage it may miss the reading with the fewest. Indexes and arithmetic are checked at run time.
