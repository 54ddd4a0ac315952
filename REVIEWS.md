# Reviews

## 2027-01-06, at 96f41cf
Tried about 130 cases by hand: capitals in several scripts, ligatures, sentence openings, faulty keys,
odd options and files that aren't UTF-8. Also marked 51,000 French and German texts with planted
mistakes, 264 single moves with each sentence given its capital afterward, and the largest keys. On
1,500 drawn keys with `--capital`, the key in NFD gave the report of its readings written out, and
`--capital 0` left the score alone. Nothing panicked.

Below, the learner's text comes first, and then the answer. Penalties not named are the defaults.

### Bugs
1. **A word that's all capitals, as in the answer, is charged for wrong capitals.**
   - Input: "JOYEUX NOEL" for "JOYEUX NOËL", with `--capital 1`, with or without `--key`.
   - Right: one accent mistake, 19.5 / 20. README.md charges capitals only where a letter is a capital
     in one word and small in the other, and neither word has a small letter.
   - Seen: `accent "NOEL" should be "NOËL"` and `capital "NOEL" should be "NOËL"`, 18.5 / 20. The same
     goes for "LE POETE" for "LE POÈTE", "ZOE" for "ZOÉ", and "COÉFFICIENT" for "COEFFICIENT".
2. **One moved word, with no other mistake, costs more than one order penalty.**
   - Input: "Rose, Rose porte une robe." for "Rose porte une robe rose.", with `--capital 1`.
   - Right: one order mistake, 19.5 / 20, by SPEC.md and rules 2 and 8 of NOTES.md. The last word has
     moved to the start, where README.md allows its capital. "Verte, Rose porte une robe." for "Rose
     porte une robe verte." does get 19.5, and so does the first text if it opens with a small "rose".
   - Seen: the name, which is right and in its place, gets `capital "Rose" should be "rose"` and
     `order "Rose" belongs after "robe"`, 18.5 / 20. "Kennen Sie sie gut?" for "Sie kennen Sie gut."
     also gets 18.5, though its first word has only moved, and may then be small. README.md gave such a
     limit only for a move among other mistakes.

### Known gaps, for the owner to decide
README.md or NOTES.md names or implies each of these, but each could hurt a user.

With `--capital 1`:
- **An omitted or extra word can bring a false capital.** "Ich weiß, dass sie kennen." for "Ich weiß,
  dass Sie sie kennen." only lacks "Sie". It's told that "sie" should be "Sie" and that "sie" is missing,
  and gets 18, while leaving out the other word gets 19. "Il pleut, Il il part." for "Il pleut, il
  part." gets 18 too, and "il Il" gets 19.
- **A mistake in another sentence can raise the price of a move.** "Wenn sie Sie sehen, winken wir."
  for "Wenn Sie sie sehen, winken wir." costs 0.5. Followed by the "Ich weiß" sentence above, it becomes
  two capitals, so one move and one omission get 16, and not 18.5.
- **Full stops decide capitals.** "am 3 mai" for "am 3. Mai", "M dupont" for "M. Dupont", and "Il
  pleut, paris dort." for "Il pleut. Paris dort." get 20. If a key has the title "Le lac" with no stop,
  and then the paragraph "Le vent souffle.", "Le lac, le vent souffle." loses a point.
- **Other languages' right capitals cost a point.** That's Dutch "Het vriest. IJs" for "Het vriest,
  ijs", and a capital after the learner's Greek question mark or Armenian full stop.
- **Time.** The key in test/key.sh, with a copy that has no capitals, took 1.6 s on four cores and 3.1 s
  on two, against the two seconds that were asked for. A copy that's all capitals takes four or five
  times as long as without the option (2.5 s for that key, and 5.8 s for 10,000 words), where README.md
  says a little over twice. 65536 readings against an unrelated text took 249 s.

Without it:
- A move among other mistakes can still be shown as extra and omitted, if the word is badly misspelled
  too: "o il boit de" for "il boit de eau". "à il as dit" for "il a dit" gets three mistakes, where two
  would do.
- Moving "peut-être" costs two order penalties. "weekend" for "week-end", "1 000" for "1000", "l' Italie"
  for "l'Italie" and "col.lecció" for "col·lecció" each cost two points.
- "5 $ et ¼" for "5 € et ½" gets 20, but "5 ℃" for "5 °C" loses a point for a missing "C".
- "Istanbul" for "İstanbul" is free, while the correct "Işık" for "ışık" and "STRASSE" for "Straße" cost
  points. So does the look-alike Ð for Đ.
- If `--key` is forgotten for a passage of several lines with no choices, a learner who writes just one
  of its lines gets 20. Only the report's first line hints at it.
- UTF-16 text with no byte-order mark and no accents isn't refused: "le chat" for "le chat" gets 14.

## 2027-01-06, second review, at 01fa416
Looked where the first review didn't, so mostly without `--capital`. Tried about 120 texts by hand:
punctuation against and inside words, slips in writing a key, uneven penalties, and text that resembles
a report. Tried 43 command lines, with links, pipes, a file cut short, a full disk and the report fed
back in. Compared about 90,000 French, Spanish, German and English copies with the mistakes that were
planted in them, such as no accents at all, stopping early, skipping a passage, writing it twice and
moving phrases. Timed 10,000 words rearranged, 30,000 words, 1,000 answers, a word of 1 MB and a choice
of 65536 forms. The slowest took 7 s. Nothing panicked.

As above, the learner's text comes first, and penalties not named are the defaults.

### Bugs
1. **A quotation mark after an apostrophe costs two points, in a copy with no mistake.**
   - Input: `Il lit l'Odyssée.` for `Il lit l'« Odyssée ».`, with or without `--key`.
   - Right: 20 / 20. Every letter and the apostrophe are there, and README.md and `--help` say that
     punctuation doesn't count. `Il lit le Cid.` for `Il lit le « Cid ».` does get 20.
   - Seen: `omitted "l" is missing` and `spelling "l'Odyssée" should be "Odyssée"`, 18 / 20. It needs no
     space: `d'amour` for `d'“amour”` gets 18 too. So do `qu'il viendra` for `qu'« il viendra »`,
     `Titanic's` for `"Titanic"'s`, and the learner's own quotation marks in `l'"Odyssée"` for
     `l'Odyssée`.
2. **In a copy typed without accents, one moved word can cost two order penalties.**
   - Input: "Il a lui demande a boire." for "Il lui a demandé à boire."
   - Right: two accent mistakes and one of order, 18.5 / 20. By SPEC.md and rule 2 of NOTES.md, a moved
     word costs one order penalty. The move alone loses 0.5, and the accents alone lose 1.
   - Seen: 18 / 20. The first "a", which needs no accent, "should be "à"" and "belongs after "demandé"".
     "demande", which hasn't moved, is charged for order, and the "a" that lacks its accent isn't marked.
     "Hier, a il parle a sa mere." for "Hier, il a parlé à sa mère." likewise gets 17.5, not 18, with or
     without `--key`. It showed in 5 of 534 single moves in short sentences with their accents dropped.
     README.md warns of tangled passages, but here two neighbors have changed places, and the answer
     repeats no word.

### Known gaps, for the owner to decide
README.md or NOTES.md implies each of these, but each could hurt a user.

- **A slip in a key can mark a right copy wrong, with no warning.** Each of these gets 18:
  - "un paquet de ouate" for `un paquet {de |d'}ouate`, which is told to write "deouate". German
    "so dass" for `so{ |}dass` is the same.
  - "parti rentré" for `{Marie-Ève=parti|partie} {Marie-Ève=rentré|rentrée}`. A name with a hyphen, a
    space or a `_` becomes words of the first form.
  - "partie rentrée" for `{moi=parti|moi=partie} {moi=rentré|moi=rentrée}`.
- **Sentences that change places can bring false misspellings.** "Les enfants sont dehors. Un vent
  froid souffle très fort depuis ce matin. Paul cherche son ballon.", for the same with its first and
  last sentences exchanged, is told that "sont" should be "son", and the reverse. It gets 15, where
  eight moves would give 16. Of 5,079 drawn exchanges of two phrases, 411 cost more than their moves.
- **Nonsense can beat an honest copy, if spelling costs less than an omission.** With `--spelling 0.5
  --omitted 2`, eleven words "x" for "Hier, le petit élève a perdu sa clé dans la forêt." get 14.5. The
  first eight words, all right, get 14.
- **A title in the file of answers is an accepted answer.** With "Dictée 3" on the line above that
  sentence, an empty copy gets 18.
- **Full stops and hyphens inside a word count.** "SNCF" for "S.N.C.F." loses four points, and "pm" for
  "p.m." two. So does "petit" when it's broken over two lines as "pe-" and "tit".
- **An apostrophe that ends a word never counts.** "the dogs bowls" for "the dogs' bowls" and "un po di
  pane" for "un po' di pane" get 20. So does "5 degrés" for "-5 degrés".
- **Answers parted by U+2028, NEL, a vertical tab or a form feed are read as one.** A copy of the first
  then has every word of the second omitted.
