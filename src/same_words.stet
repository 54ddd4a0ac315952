// The terms in which claims compare a learner's words with an answer's.
import ./words { Comparison, Word }

pub spec fn are_same(one: Word, other: Word, comparison: Comparison) -> Bool {
  one.letters == other.letters
    and one.spelling == other.spelling
    and (comparison == :any_case or one.letter_cases == other.letter_cases)
}

// The same words in the same order. Punctuation may differ.
pub spec fn is_copy(written: [Word], expected: [Word], comparison: Comparison) -> Bool {
  written.size == expected.size
    and every at, word in written { are_same(word, expected[at], comparison) }
}

// It's a copy, or would be if one word were put back in its place.
pub spec fn is_within_one_move(written: [Word], expected: [Word], comparison: Comparison) -> Bool {
  is_copy(written, expected, comparison) or any to in 0..written.size, from in 0..expected.size {
    are_same(written[to], expected[from], comparison)
      and is_copy(written.without(to), expected.without(from), comparison)
  }
}

pub proof fn exact_copies_are_copies(written: [Word], expected: [Word]) {
  claim if is_copy(written, expected, :same_case) { is_copy(written, expected, :any_case) }
  claim if is_within_one_move(written, expected, :same_case) {
    is_within_one_move(written, expected, :any_case)
  }
}
