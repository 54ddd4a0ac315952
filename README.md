# Dictation error marker

Marks a learner's dictation against the teacher's accepted answers. It sorts the mistakes into
spelling, accents, omitted words, extra words and word order, and prints a marked copy with a score.

Build it with `stet release -o out/dictation`, and then:

    $ out/dictation examples/learner.txt examples/answers.txt
    Marked against the answer on line 2, the best of 2.

    Le [peti]¹ élève a perdu [hier]² sa clef dans la [foret]³.
    Il est rentré […]⁴ tard [a]⁵ la [la]⁶ maison.

    1  spelling  "peti" should be "petit"
    2  order     "hier" belongs at the start
    3  accent    "foret" should be "forêt"
    4  omitted   "très" is missing
    5  accent    "a" should be "à"
    6  extra     "la" isn't needed

    Mistake   Count  Each  Lost
    spelling      1     1     1
    accent        2   0.5     1
    omitted       1     1     1
    extra         1     1     1
    order         1   0.5   0.5
    total         6         4.5

    Score: 15.5 / 20

The first file is the learner's text, or `-` for standard input. The second has **one whole accepted
answer on each line**. Both must be UTF-8. The teacher's penalties are options, shown here with
their defaults. Each is a number from 0 to 1000000, with at most two decimal places.

    out/dictation examples/learner.txt examples/answers.txt \
      --spelling 1 --accent 0.5 --omitted 1 --extra 1 --order 0.5 --out-of 20

It exits with 0 whatever the score, with 2 if it can't use its input, and with 3 if it can't write
the report.

## How it marks
- The score is full marks less the penalties, and never below zero.
- Capitals and punctuation don't count. A hyphen separates words. An apostrophe inside a word is
  part of its spelling.
- A word pays at most one spelling or accent penalty, and at most one order penalty.
- An accented Latin letter is the same whether it's stored as one character or with combining
  marks. So are ligatures such as ﬁ and œ, Catalan's ŀl and l·l, full-width letters, and straight
  and curly apostrophes.
- **Other scripts are left out.** Their words are still compared, but a wrong mark on a Greek or
  Cyrillic letter counts as spelling, and a text without spaces isn't split into words.
- Time grows with the square of the length. For each answer, 500 words take about 0.1 s, and 10,000
  take about 20 s and 100 MB, or a minute if the text has nothing to do with the answer.

## What's proved, and what's tested
Proved, for every run that finishes:
- **Encoding.** If either file is replaced by one with the same Unicode decomposition (NFD), the
  whole report stays the same, score included.
- **An accepted answer gets full marks.** If the words that were read from the text are those of any
  answer, the report ends with full marks, whatever the penalties are.
- **One moved word costs one order penalty.** If that's the only difference from an answer, the
  marking against it has one mistake of order and no other, however far the word went and whatever
  words repeat. The learner loses no more than that penalty.
- No word is marked as extra while a word with the same letters is marked as omitted, even if their
  accents differ. That a moved word isn't taken for a misspelling of another is only tested.
- Each written word gets one verdict. Each word of the answer is either omitted, once, or has exactly
  one written word standing for it.
- A word is charged for spelling or accents exactly when it differs in that way from the word that
  it stands for. Given what each word stands for, as few as possible are charged as moved, and the
  rest are in the answer's order.
- The points lost are each penalty times the count of its mistakes, and the marking against no other
  answer loses fewer. The report ends with full marks less those points, or with zero.
- The list of corrections has as many of each kind as are charged.

The proofs start from words that have been read, and stop at the layout. These are only tested:
- **Reading.** Splitting a text into words and a file into answers, and telling letters from accents.
  Drawn lines of any text get full marks against themselves. The decomposition comes from a library,
  and is tested on every precomposed Latin letter.
- **The equivalences beyond NFD.** Every Latin character is compared with its compatibility
  decomposition, and drawn texts that are typed in two ways get the same tally and score.
- **A move among other mistakes.** In drawn dictations it costs at most one order penalty, unless the
  answer repeats words and a word is also taken for a different one. The words that are drawn for this
  don't resemble each other. In one sentence of look-alikes, every move is tried with each kind of
  other mistake, and they're never more than two mistakes together.
- **Several moves.** Drawn shuffles of look-alikes have nothing omitted or extra, and just as many
  mistakes as the fewest moves that would put them right.
- **The printed report.** Drawn reports are read back, and their marks, tally and score are checked
  against their corrections. The wording, the options and the choice between answers that cost the
  same have fixed examples.

Where there are several mistakes, what each word stands for is found by a heuristic, so in a tangled
passage it may miss the reading with the fewest. Indexes and arithmetic are checked at run time.
