// Decides which word of the answer each written word stands for.
part first_reading, second_reading, slips, loose_words, proofs/alignment

import ./copies { Cost, Judge, choose_copies }
import ./likeness { Likeness, likeness_of }
import ./line_up { Pair, gain_of, is_line_up, line_up, runs_forward, total_of }
import ./pairing { Pairing }
import ./same_words { are_same, is_copy, is_within_one_move }
import ./words { Comparison, Word }

// How many words apart two places can be and still count as near each other.
const nearby = 10

// One word that's right outweighs two that only resemble their partners. Otherwise "te le" for
// "le te" would be two misspellings, and not one move.
table weight_of(likeness: Likeness) -> u16 {
  :same    => 100
  :accents => 45
  :close   => 40
  :halfway => 30
  :unlike  => 10
}

// The learner's words and the answer's, and how every pass compares them.
type Texts { written: [Word], expected: [Word], comparison: Comparison }

fn Texts.likeness(self, pair: Pair) -> Likeness {
  likeness_of(@written[pair.written], @expected[pair.expected], @comparison)
}

fn Texts.is_right(self, pair: Pair) -> Bool {
  @written[pair.written].is_same_as(@expected[pair.expected], @comparison)
}

spec fn Texts.fit(self, pairing: Pairing, places: [Size]) -> Bool {
  pairing.expected_for.size == @written.size
    and pairing.written_for.size == @expected.size
    and places.size == @written.size
    and every place in places { place <= @expected.size }
}

// It's for these two texts, and no two words with the same letters are both left loose.
pub spec fn is_complete(pairing: Pairing, written: [Word], expected: [Word]) -> Bool {
  pairing.expected_for.size == written.size
    and pairing.written_for.size == expected.size
    and every i in 0..written.size, j in 0..expected.size {
      if pairing.expected_for[i] is none and pairing.written_for[j] is none {
        written[i].letters != expected[j].letters
      }
    }
}

// Two words with the same letters are both loose.
pub fn has_loose_twins(pairing: Pairing, written: [Word], expected: [Word]) -> Bool {
  proved require pairing.expected_for.size == written.size
    and pairing.written_for.size == expected.size

  claim result != is_complete(pairing, written, expected)

  omitted = pairing.loose_expected()
  pairing.loose_written().any(i => omitted.any(j => written[i].letters == expected[j].letters))
}

// Every word on either side has a partner, which is the same word.
pub spec fn is_flawless(
  pairing: Pairing,
  written: [Word],
  expected: [Word],
  comparison: Comparison,
) -> Bool {
  pairing.expected_for.size == written.size
    and pairing.written_for.size == expected.size
    and (every partner in pairing.written_for { partner is not none })
    and every at, partner in pairing.expected_for {
      partner is some(position) and are_same(written[at], expected[position], comparison)
    }
}

// Runs all the passes, in order. Each is a heuristic that mends what those before it get wrong. The
// teacher's penalties play no part: they price the mistakes, and don't decide what they are.
pub fn align(written: [Word], expected: [Word], comparison: Comparison) -> Pairing {
  claim is_complete(result, written, expected)
  claim if is_within_one_move(written, expected, comparison) {
    is_flawless(result, written, expected, comparison)
      and result.in_order().size
        == written.size - if is_copy(written, expected, comparison) { 0 } else { 1 }
  }

  texts = Texts { written, expected, comparison }

  // 1. Line the words up as if none had moved, which shows about where each belongs.
  draft = texts.draft()
  places = texts.places_in_answer(draft)

  // 2. Pair the words, with look-alikes ahead of moves. That settles a text that's nearly right.
  first = texts.read_look_alikes_first(draft, places)
  if not texts.may_be_tangled(first) { return first }

  // 3. Pair them again with moves ahead of look-alikes, and keep that wherever it's better.
  second = texts.read_moves_first(first, places)
  var pairing = Pairing.of(texts.better_parts(first, second), expected.size)
  texts.pair_moves(edit pairing, places)
  if not texts.has_slips(pairing) { return pairing }

  // 4. Both readings favor right words, so they take an "à" without its accent for an "a" if they
  // can. Choose again among the words that have the same letters.
  pairing = choose_copies(written, expected, pairing, FewestMistakes { comparison })

  // 5. That search only mends what it's given, so run it from word for word as well.
  pairing = texts.or_word_for_word(pairing)

  // 6. A search may have left two words with the same letters loose. They're a move.
  texts.pair_moves(edit pairing, places)
  pairing
}

// The line-up in which the words look most like their partners.
fn Texts.draft(self) -> List<Pair> {
  claim is_line_up(result, @written.size, @expected.size)

  // For a text within one move of the answer, it pairs every word but the moved one.
  claim if is_within_one_move(@written, @expected, @comparison) { @is_exact(result) } by {
    draft_is_exact(self, result, pair => weight_of(@likeness(pair)))
  }

  line_up(@written.size, @expected.size, weight_of(:same), pair => weight_of(@likeness(pair)))
}

// For each written word, the position in the answer that the draft has reached by then.
fn Texts.places_in_answer(self, draft: [Pair]) -> List<Size> {
  proved require runs_forward(draft)
  proved require every pair in draft {
    pair.written < @written.size and pair.expected < @expected.size
  }

  claim result.size == @written.size and every place in result { place <= @expected.size }

  var places = List<Size>(), reached: Size = 0
  for at, pair in draft {
    invariant places.size == if at == 0 { 0 } else { draft[at - 1].written + 1 }

    places.grow_to(pair.written, reached)
    places.push(pair.expected)
    reached = pair.expected + 1
  }

  places.grow_to(@written.size, reached)
  places
}
