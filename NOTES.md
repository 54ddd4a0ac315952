# Notes

## Open questions
None.

## Rules that must always hold
1. How my text, the answers or a key were encoded never costs me points. Whether an accented letter is
   one character or has combining marks never changes the report, or whether a key is refused.
2. My score comes from the accepted answer that treats me best. A key gives me exactly the score that
   I'd get from all of its readings written out as accepted answers.
3. If I write an accepted answer or a reading of a key, I get full marks, and one fault in it is charged
   as that alone:
   - A word that I moved costs me one order penalty. It is never also missing in one place and extra in
     another.
   - If my only fault is one moved, omitted or extra word, I pay for nothing else, also where a first
     letter rightly changes case. The exception is a copy that's right word for word but for one capital.
     That pays for the capital, so "Nous Nous levons" for "Nous nous levons" is never read as a move.
   - If my only faults are one moved word and missing accents, I'm never shown more mistakes than those.
4. Each word that I wrote, and each word of the answer, is accounted for exactly once.
5. I lose exactly the teacher's penalties for the mistakes that I'm shown, and never go below zero.
6. Without `--capital`, capitals have no say in my report, and its tally has no row for them. With it, a
   word pays for its capitals once at most, and never when it's also charged for spelling.

## Other rules

### Marking
- The penalties choose among the answers, but never change how words are lined up against one, except
  as "Capitals" says below.
- Answers that cost the same are ranked by fewest mistakes, and then by their order in the file.
- A line of the answers file with no words is skipped, and a file with no answers is refused. An
  empty learner's text is marked, with every word omitted.
- Each word of a moved phrase pays an order penalty. Where either of two phrases could be said to
  have moved, the shorter one has.
- Where the answer repeats a word, a written word stands for another copy of it if that saves a move.
  It stands for one with other accents, as "a" does for "à", if that makes fewer mistakes.
- Words that one move would put right, but for their accents, aren't misspelled, even where they look
  like the words whose places they have.
- A misspelled word counts as moved if fewer than half of its letters are wrong, or if half are and
  it's within 10 words of its place. Otherwise it's one extra word and one omitted word.
- Numbers are words, so "2" for "deux" is a misspelling unless an answer accepts it.
- The strokes of ø, ł, đ and ħ, and the missing dot of ı, count as accents. A stroke may be typed as
  a combining slash on o or l, or a combining bar on d or h. ß isn't ss, and æ isn't ae.
- A comma below g, k, l, n, r, s or t is the same as a cedilla, so ş and ţ are ș and ț.
- An accent on a dotless ı or ȷ is on an i or a j, and a combining dot on any of them adds nothing.
- The ʻ of Uzbek and Hawaiian is an apostrophe, so it doesn't count at the start or end of a word.
- A full-width ＂ at an apostrophe is the same as a plain one, and a line break just inside guillemets
  is white space like any other. Such a word is marked from its first letter to its last, as in
  `[l'« Odyssee]¹ »`.
- Catalan's l·l is part of one word, even with a look-alike of the dot such as •, and so is French
  "professionnel·le". Leaving the dot out is a misspelling, and a full stop or a hyphen in its place splits
  the word. A middle dot anywhere else separates words.
- ŉ is the same as 'n, and a Roman numeral such as Ⅳ is the same as its letters.
- Invisible characters, such as soft hyphens and byte-order marks, are ignored.
- Two look-alike words that have changed places count as moved if they're within 10 words of each
  other. Further apart, as with "son" for "sont" in one sentence and the reverse in a later one, each
  is a misspelling. Words that differ only in their accents ("a" and "à") are accent mistakes, unless
  one move explains both.
- With "le" for "les" in one place and a "le" missing in another, it's a move within 10 words.
  Further apart it's a misspelling, and "le" is shown as omitted. The same goes for an extra "le". If
  a move makes fewer mistakes, it's a move at any distance, and this goes for look-alikes that have
  changed places too.
- An unrelated word stands for a word that's missing nearby where it can. If the answer repeats words,
  a learner who moved one word, added another and left out a third may then be shown two moves and a
  misspelling. A long run of unrelated words before a right word, with as many omitted after it, is
  also read as misspellings, and the right word as moved.

### Capitals
These apply only with `--capital`.
- Capitals choose another copy of a repeated word, even for a wrong accent, only if that costs less, or
  as much with fewer mistakes. Each such place is judged by itself. They never change how many words are
  misspelled, wrongly accented, omitted or extra, and never save a move.
- Mistakes of capitals count toward "fewest mistakes" in a tie, even if their penalty is 0.
- An unaccented e after a capital O is free even against an É. So "ZOe" for "ZOÉ" is only an accent
  mistake, while "ZOé" has wrong capitals. Any ligature but Œ counts as its letters, so only the I of
  Dutch Ĳ or IJ is a first letter.
- A digit isn't a letter, so the first letter of "2e" is the e.
- Other forms of `.`, `!`, `?` and `…` open a sentence too, such as the full-width ones and ‼.

### Keys
- Readings that cost the same are ranked by fewest mistakes, and then by the earlier form at the first
  choice where they take different forms, even if those two forms read alike.
- The number of readings counts every combination, even two that read alike.
- Two names are the same if they're the same word, so their accents count. Text with an apostrophe, a
  hyphen or a space inside it isn't a name, so the `=` after it is refused. Outside a choice, `=` is
  punctuation.
- A letter is directly against a brace even if its accents or invisible characters come between. A line
  break in a form is white space, but the white space around a name isn't part of a form.
- Only the ASCII `{`, `|`, `}` and `=` are signs. Their full-width forms are punctuation, and so is ≠,
  even when it's stored as `=` and a combining slash.
- The white space that's dropped around a form or a name is of any kind, such as a no-break space.
- The message for too many readings gives the limit, 65536, and not the key's own count.
- A faulty key is refused before the learner's text is read, and only one fault is reported.
- Without `--key`, the `{`, `|` and `}` that bring the suggestion may be on different lines, and it's
  printed even if the run is then refused.
