// Sorts the differences between a learner's words and one answer into kinds of mistake.
part proofs/marking

import ./alignment { align, is_complete, is_flawless }
import ./capitals { has_wrong_capitals }
import ./line_up { Pair, is_line_up, runs_forward }
import ./pairing { Pairing }
import ./same_words { is_copy, is_within_one_move }
import ./words { Comparison, Word }

pub type Kind = spelling | accent | capital | omitted | extra | order

// Whether wrong capitals are mistakes.
pub type Capitals = ignored | charged

// What's wrong with the way that a word is written.
pub type Slip = spelling | accent

// The verdict on one written word.
pub type Mark = extra | paired(Partner)

// The word of the answer that a written word stands for, and how the two differ.
pub data Partner { expected: Size, slip: Slip?, pays_capitals: Bool, is_moved: Bool }

pub data Marking {
  marks: List<Mark>,    // One for each written word.
  omitted: List<Size>,  // The positions in the answer that no written word stands for.
}

spec fn stands_for(mark: Mark, position: Int) -> Bool {
  mark is :paired(partner) and partner.expected == position
}

spec fn is_in_place(mark: Mark) -> Bool { mark is :paired(partner) and not partner.is_moved }

// All that a marking promises, however its words were paired.
pub spec fn is_sound(
  marking: Marking,
  written: [Word],
  expected: [Word],
  capitals: Capitals,
) -> Bool {
  marking.is_for(written, expected)
    and marking.accounts_for_each_word_once(expected)
    and marking.has_no_word_both_extra_and_omitted(written, expected)
    and marking.charges_just_the_slips(written, expected)
    and marking.charges_just_the_wrong_capitals(written, expected, capitals)
    and marking.charges_the_fewest_moves(written, expected)
}

// Each written word has one verdict, and every position is one of the answer's.
spec fn Marking.is_for(self, written: [Word], expected: [Word]) -> Bool {
  @marks.size == written.size
    and (every position in @omitted { position < expected.size })
    and every mark in @marks {
      if mark is :paired(partner) { partner.expected < expected.size }
    }
}

// Each word of the answer is either omitted, once, or has just one written word standing for it.
spec fn Marking.accounts_for_each_word_once(self, expected: [Word]) -> Bool {
  (every position in 0..expected.size {
    @omitted.has(position) == every mark in @marks { not stands_for(mark, position) }
  })
    and (every at in 1..@omitted.size { @omitted[at - 1] < @omitted[at] })
    and every at, mark in @marks {
      if mark is :paired(partner) {
        every other in 0..at { not stands_for(@marks[other], partner.expected) }
      }
    }
}

// That holds even if the two have different accents.
spec fn Marking.has_no_word_both_extra_and_omitted(
  self,
  written: [Word],
  expected: [Word],
) -> Bool {
  require @is_for(written, expected)

  every at, mark in @marks {
    if mark is :extra {
      every position in @omitted { written[at].letters != expected[position].letters }
    }
  }
}

// A word is charged for its spelling or its accents exactly when they differ from its partner's.
spec fn Marking.charges_just_the_slips(self, written: [Word], expected: [Word]) -> Bool {
  require @is_for(written, expected)

  every at, mark in @marks {
    if mark is :paired(partner) {
      right = expected[partner.expected]
      (partner.slip is none)
          == (written[at].letters == right.letters and written[at].spelling == right.spelling)
        and (partner.slip == :spelling) == (written[at].letters != right.letters)
    }
  }
}

// A word is charged for its capitals exactly when they count and are wrong, unless it's misspelled.
spec fn Marking.charges_just_the_wrong_capitals(
  self,
  written: [Word],
  expected: [Word],
  capitals: Capitals,
) -> Bool {
  require @is_for(written, expected)

  every at, mark in @marks {
    if mark is :paired(partner) {
      partner.pays_capitals
        == (capitals == :charged
          and written[at].letters == expected[partner.expected].letters
          and has_wrong_capitals(written, expected, Pair {
            written: at,
            expected: partner.expected,
          }))
    }
  }
}

// The words that aren't charged as moved really are in the answer's order, and no longer run of the
// paired words is.
spec fn Marking.charges_the_fewest_moves(self, written: [Word], expected: [Word]) -> Bool {
  require @is_for(written, expected)

  (every later in 0..written.size, earlier in 0..later {
    if @marks[earlier] is :paired(first) and @marks[later] is :paired(second) {
      first.is_moved or second.is_moved or first.expected < second.expected
    }
  })
    and every run: List<Pair> {
      if is_line_up(run, written.size, expected.size)
          and (every pair in run { stands_for(@marks[pair.written], pair.expected) }) {
        run.size <= @marks.count(is_in_place)
      }
    }
}

// The verdicts, given which word of the answer each written word stands for.
pub fn mark_pairs(
  written: [Word],
  expected: [Word],
  pairing: Pairing,
  capitals: Capitals,
) -> Marking {
  proved require is_complete(pairing, written, expected)

  claim result.marks.size == written.size and is_sound(result, written, expected, capitals)
  claim if capitals == :ignored { result.count(:capital) == 0 }

  // No word pays for both its spelling and its capitals.
  claim every mark in result.marks {
    not (mark.is_charged_for(:spelling) and mark.is_charged_for(:capital))
  }

  Marking {
    marks: marks_for(written, expected, pairing, capitals),
    omitted: pairing.loose_expected(),
  }
}

// Capitals aside, it has this many mistakes of order, and none of any other kind.
pub spec fn Marking.has_only_moves(self, moves: Int) -> Bool {
  every kind: Kind {
    kind == :capital or @count(kind) == if kind == :order { moves } else { 0 }
  }
}

// `comparison` decides how the words are lined up, and `capitals` what they're then charged for.
pub fn mark_words(
  written: [Word],
  expected: [Word],
  capitals: Capitals = :ignored,
  comparison: Comparison = :any_case,
) -> Marking {
  claim result.marks.size == written.size and is_sound(result, written, expected, capitals)
  claim if capitals == :ignored { result.count(:capital) == 0 }

  // A copy of the answer has no mistakes, except in its capitals.
  claim if is_copy(written, expected, comparison) { result.has_only_moves(0) }

  // Moving one word, however far and whatever words are repeated, is one mistake of order.
  claim if is_within_one_move(written, expected, comparison)
      and not is_copy(written, expected, comparison) {
    result.has_only_moves(1)
  }

  // Neither has wrong capitals, if those were compared too.
  claim if comparison == :same_case and is_within_one_move(written, expected, comparison) {
    result.count(:capital) == 0
  }

  pairing = align(written, expected, comparison)
  marking = mark_pairs(written, expected, pairing, capitals)

  prove if is_flawless(pairing, written, expected, comparison) {
    marking.has_only_moves(written.size - pairing.in_order().size)
  } by {
    if marking.omitted.size > 0 { prove pairing.written_for[marking.omitted[0]] is none }
    only_order_is_charged(marking.marks)
  }

  prove if comparison == :same_case and is_within_one_move(written, expected, comparison) {
    marking.count(:capital) == 0
  } by {
    prove every mark in marking.marks { not mark.is_charged_for(:capital) }
  }

  marking
}

fn marks_for(
  written: [Word],
  expected: [Word],
  pairing: Pairing,
  capitals: Capitals,
) -> List<Mark> {
  proved require pairing.expected_for.size == written.size

  claim result.size == written.size
  claim result.count(is_in_place) == pairing.in_order().size by {
    one_mark_for_each_pair(result, pairing.in_order())
  }

  claim every at, mark in result {
    match mark {
      :extra => pairing.expected_for[at] is none
      :paired(partner) => pairing.expected_for[at] == partner.expected
        and partner.slip == slip_in(written[at], expected[partner.expected])
        and partner.pays_capitals
          == (capitals == :charged
            and partner.slip != :spelling
            and has_wrong_capitals(written, expected, Pair {
              written: at,
              expected: partner.expected,
            }))
        and partner.is_moved
          != pairing.in_order().has(Pair { written: at, expected: partner.expected })
    }
  }

  in_order = pairing.in_order()
  List.filled_by(written.size, at => {
    position = pairing.expected_for[at] else return Mark.extra
    pair = Pair { written: at, expected: position }
    slip = slip_in(written[at], expected[position])
    :paired(Partner {
      expected: position,
      slip,
      pays_capitals: capitals == :charged
        and slip != :spelling
        and has_wrong_capitals(written, expected, pair),
      is_moved: not in_order.has(pair),
    })
  })
}

// A word with wrong letters is one misspelling, whatever its accents are.
fn slip_in(written: Word, expected: Word) -> Slip? {
  if written.letters != expected.letters { return :spelling }
  if written.spelling != expected.spelling { :accent } else { none }
}

pub fn Mark.is_charged_for(self, kind: Kind) -> Bool {
  // The claims on the penalties count with this function, so it needs its own.
  claim if kind == :spelling {
    result == (self is :paired(partner) and partner.slip == :spelling)
  }

  claim if kind == :accent {
    result == (self is :paired(partner) and partner.slip == :accent)
  }

  claim if kind == :capital {
    result == (self is :paired(partner) and partner.pays_capitals)
  }

  claim if kind == :order { result == (self is :paired(partner) and partner.is_moved) }
  claim if kind == :extra { result == (self is :extra) }

  :paired(partner) = self else return kind == :extra
  match kind {
    :spelling => partner.slip == :spelling
    :accent => partner.slip == :accent
    :capital => partner.pays_capitals
    :order => partner.is_moved
    :omitted | :extra => false
  }
}

pub fn Marking.count(self, kind: Kind) -> Size {
  if kind == :omitted { @omitted.size } else { @marks.count(mark => mark.is_charged_for(kind)) }
}

pub fn Marking.mistake_count(self) -> Int { Kind.all.sum(kind => Int(@count(kind))) }

// For each written word, the word of the answer that it stands for.
pub fn Marking.partners(self) -> List<Size?> {
  @marks.map(mark => if mark is :paired(partner) { some(partner.expected) } else { none })
}

// The same words are misspelled, wrongly accented, omitted and extra.
pub fn Marking.blames_the_same_words(self, other: Marking) -> Bool {
  // It's true of any two that have no such mistakes.
  claim if @marks.size == other.marks.size and every kind: Kind {
    if kind is :spelling | :accent | :omitted | :extra {
      @count(kind) == 0 and other.count(kind) == 0
    }
  } {
    result
  }

  claim if result {
    every kind: Kind {
      if kind is :spelling | :accent | :omitted | :extra { @count(kind) == other.count(kind) }
    }
  }

  @omitted == other.omitted
    and [Kind.spelling, :accent, :extra].all(kind => @charges(kind) == other.charges(kind))
}

fn Marking.charges(self, kind: Kind) -> List<Bool> { @marks.map(mark => mark.is_charged_for(kind)) }
