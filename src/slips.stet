// The last passes, for a text in which some words still differ from their partners. They run the
// search in copies.stet, in case such a word was given the wrong copy.
part of alignment

fn Texts.has_slips(self, pairing: Pairing) -> Bool {
  for written, partner in pairing.expected_for {
    if partner is some(expected) and not @is_right(Pair { written, expected }) { return true }
  }

  false
}

// Knows nothing of the teacher's penalties.
data FewestMistakes { comparison: Comparison }

FewestMistakes is Judge {
  // A word that differs from its partner is one mistake, as it is in a Tally.
  fn charges_capitals(self, written: [Word], expected: [Word], pair: Pair) -> Bool {
    (word, right) = (written[pair.written], expected[pair.expected])
    word.spelling == right.spelling and not word.is_same_as(right, @comparison)
  }

  fn is_cheaper(self, one: Cost, other: Cost) -> Bool {
    (one.misspellings, one.mistakes(), one.changes)
      < (other.misspellings, other.mistakes(), other.changes)
  }

  fn has_less_wrong(self, one: Cost, other: Cost) -> Bool {
    (one.misspellings, one.mistakes()) < (other.misspellings, other.mistakes())
  }
}

// If the learner has all the answer's words but for accents, a search from word for word finds the
// best reading with one move, however far astray the others went. One move also beats two that make
// as many mistakes.
fn Texts.or_word_for_word(self, take pairing: Pairing) -> Pairing {
  proved require pairing.expected_for.size == @written.size
    and pairing.written_for.size == @expected.size

  claim result.expected_for.size == @written.size and result.written_for.size == @expected.size

  if not @may_have_the_same_words() { return pairing }

  // The search has already been through every reading of these words that has one move.
  size = @written.size
  other = @tally(pairing.expected_for)
  if other.spelled == size and other.moves <= 1 { return pairing }

  in_place = Pairing.of(List<Size?>.filled_by(size, at => at), size)
  plain = choose_copies(@written, @expected, in_place, FewestMistakes { comparison: @comparison })
  tally = @tally(plain.expected_for)
  is_better = other.spelled < size or (tally.mistakes, tally.moves) < (other.mistakes, other.moves)
  if tally.spelled == size and is_better { plain } else { pairing }
}

// A reading in which every word has its partner's letters needs as many words on each side, and as
// many letters in all. Nearly every other text fails this, and is spared the search.
fn Texts.may_have_the_same_words(self) -> Bool {
  @written.size == @expected.size and letter_count(@written) == letter_count(@expected)
}

fn letter_count(words: [Word]) -> Int { words.sum(word => Int(word.letters.size)) }
