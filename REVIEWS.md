# Reviews

## 2027-01-06, at 96f41cf
Tried about 130 cases by hand: capitals in several scripts, ligatures, sentence openings, faulty keys,
odd options and files that aren't UTF-8. Also marked 51,000 French and German texts with planted
mistakes, 264 single moves with each sentence given its capital afterward, and the largest keys. On
1,500 drawn keys with `--capital`, the key in NFD gave the report of its readings written out, and
`--capital 0` left the score alone. Nothing panicked.

Below, the learner's text comes first, and then the answer. Penalties not named are the defaults.

### Bugs
1. **A word that's all capitals, as in the answer, is charged for wrong capitals.**
   - Input: "JOYEUX NOEL" for "JOYEUX NOËL", with `--capital 1`, with or without `--key`.
   - Right: one accent mistake, 19.5 / 20. README.md charges capitals only where a letter is a capital
     in one word and small in the other, and neither word has a small letter.
   - Seen: `accent "NOEL" should be "NOËL"` and `capital "NOEL" should be "NOËL"`, 18.5 / 20. The same
     goes for "LE POETE" for "LE POÈTE", "ZOE" for "ZOÉ", and "COÉFFICIENT" for "COEFFICIENT".
2. **One moved word, with no other mistake, costs more than one order penalty.**
   - Input: "Rose, Rose porte une robe." for "Rose porte une robe rose.", with `--capital 1`.
   - Right: one order mistake, 19.5 / 20, by SPEC.md and rules 2 and 8 of NOTES.md. The last word has
     moved to the start, where README.md allows its capital. "Verte, Rose porte une robe." for "Rose
     porte une robe verte." does get 19.5, and so does the first text if it opens with a small "rose".
   - Seen: the name, which is right and in its place, gets `capital "Rose" should be "rose"` and
     `order "Rose" belongs after "robe"`, 18.5 / 20. "Kennen Sie sie gut?" for "Sie kennen Sie gut."
     also gets 18.5, though its first word has only moved, and may then be small. README.md gave such a
     limit only for a move among other mistakes.

### Known gaps, for the owner to decide
README.md or NOTES.md names or implies each of these, but each could hurt a user.

With `--capital 1`:
- **An omitted or extra word can bring a false capital.** "Ich weiß, dass sie kennen." for "Ich weiß,
  dass Sie sie kennen." only lacks "Sie". It's told that "sie" should be "Sie" and that "sie" is missing,
  and gets 18, while leaving out the other word gets 19. "Il pleut, Il il part." for "Il pleut, il
  part." gets 18 too, and "il Il" gets 19.
- **A mistake in another sentence can raise the price of a move.** "Wenn sie Sie sehen, winken wir."
  for "Wenn Sie sie sehen, winken wir." costs 0.5. Followed by the "Ich weiß" sentence above, it becomes
  two capitals, so one move and one omission get 16, and not 18.5.
- **Full stops decide capitals.** "am 3 mai" for "am 3. Mai", "M dupont" for "M. Dupont", and "Il
  pleut, paris dort." for "Il pleut. Paris dort." get 20. If a key has the title "Le lac" with no stop,
  and then the paragraph "Le vent souffle.", "Le lac, le vent souffle." loses a point.
- **Other languages' right capitals cost a point.** That's Dutch "Het vriest. IJs" for "Het vriest,
  ijs", and a capital after the learner's Greek question mark or Armenian full stop.
- **Time.** The key in test/key.sh, with a copy that has no capitals, took 1.6 s on four cores and 3.1 s
  on two, against the two seconds that were asked for. A copy that's all capitals takes four or five
  times as long as without the option (2.5 s for that key, and 5.8 s for 10,000 words), where README.md
  says a little over twice. 65536 readings against an unrelated text took 249 s.

Without it:
- A move among other mistakes can still be shown as extra and omitted, if the word is badly misspelled
  too: "o il boit de" for "il boit de eau". "à il as dit" for "il a dit" gets three mistakes, where two
  would do.
- Moving "peut-être" costs two order penalties. "weekend" for "week-end", "1 000" for "1000", "l' Italie"
  for "l'Italie" and "col.lecció" for "col·lecció" each cost two points.
- "5 $ et ¼" for "5 € et ½" gets 20, but "5 ℃" for "5 °C" loses a point for a missing "C".
- "Istanbul" for "İstanbul" is free, while the correct "Işık" for "ışık" and "STRASSE" for "Straße" cost
  points. So does the look-alike Ð for Đ.
- If `--key` is forgotten for a passage of several lines with no choices, a learner who writes just one
  of its lines gets 20. Only the report's first line hints at it.
- UTF-16 text with no byte-order mark and no accents isn't refused: "le chat" for "le chat" gets 14.
