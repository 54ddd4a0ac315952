# Dictation error marker

Marks a learner's dictation against the teacher's accepted answers. It sorts the mistakes into
spelling, accents, omitted words, extra words and word order, and prints a marked copy with a score.

Build it with `stet release -o out/dictation`, and then:

    $ out/dictation examples/learner.txt examples/answers.txt
    Marked against the answer on line 2, the best of 2.

    Le [peti]¹ élève a perdu [hier]² sa clef dans la [foret]³.
    Il est rentré […]⁴ tard [a]⁵ la [la]⁶ maison.

    1  spelling  "peti" should be "petit"
    2  order     "hier" belongs at the start
    3  accent    "foret" should be "forêt"
    4  omitted   "très" is missing
    5  accent    "a" should be "à"
    6  extra     "la" isn't needed

    Mistake   Count  Each  Lost
    spelling      1     1     1
    accent        2   0.5     1
    omitted       1     1     1
    extra         1     1     1
    order         1   0.5   0.5
    total         6         4.5

    Score: 15.5 / 20

The first file is the learner's text, or `-` for standard input. The second has **one whole accepted
answer on each line**. Both must be UTF-8. The teacher's penalties are options, shown here with
their defaults. Each is a number from 0 to 1000000, with at most two decimal places.

    out/dictation examples/learner.txt examples/answers.txt \
      --spelling 1 --accent 0.5 --omitted 1 --extra 1 --order 0.5 --out-of 20

It exits with 0 whatever the score, with 2 if it can't use its input, and with 3 if it can't write
the report.

## How it marks
- The score is full marks less the penalties, and never below zero.
- Capitals and punctuation don't count. A hyphen separates words. An apostrophe inside a word is
  part of its spelling.
- A word pays at most one spelling or accent penalty, and at most one order penalty.
- An accented Latin letter is the same whether it's stored as one character or with combining
  marks. So are ligatures such as ﬁ and œ, full-width letters, and straight and curly apostrophes.
- **Other scripts are left out.** Their words are still compared, but a wrong mark on a Greek or
  Cyrillic letter counts as spelling, and a text without spaces isn't split into words.
- Time grows with the square of the length. For each answer, 500 words take under 0.1 s, and 10,000
  take up to half a minute and 100 MB.

## What's proved, and what's tested
Proved, for every run that finishes:
- Two texts with the same Unicode decomposition (NFD) are read as exactly the same words. The
  decomposition itself comes from a library, and is only tested, on every precomposed Latin letter.
- No word is marked as extra while a word with the same letters is marked as omitted, even if their
  accents differ.
- Each written word gets one verdict. Each word of the answer is either omitted, once, or has exactly
  one written word standing for it.
- A word is charged for spelling or accents exactly when it differs in that way from the word that
  it stands for. The words that aren't charged as moved are in the answer's order.
- The points lost are each penalty times the count of its mistakes, and the marking against no other
  answer loses fewer. The score lies between zero and full marks.

Only tested: that a perfect copy has no mistakes, that moving one word costs exactly one order
penalty, that a moved and misspelled word is recognized, splitting text into words and answers,
telling letters from accents, the equivalences beyond NFD, the options and the printed report. The
alignment is a heuristic, so in a tangled passage it may miss the reading with the fewest mistakes.
Indexes and arithmetic are checked at run time.
