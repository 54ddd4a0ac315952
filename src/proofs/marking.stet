// Counts marks.
part of marking

proof fn one_mark_for_each_pair(marks: [Mark], pairs: [Pair]) {
  require runs_forward(pairs), every pair in pairs { pair.written < marks.size }
  require every at, mark in marks {
    is_in_place(mark) == any pair in pairs { pair.written == at }
  }

  decreases marks.size

  claim marks.count(is_in_place) == pairs.size

  if marks.size > 0 {
    last = marks.size - 1
    if pairs.size > 0 and pairs[pairs.size - 1].written == last {
      one_mark_for_each_pair(marks[..last], pairs[..pairs.size - 1])
    } else {
      one_mark_for_each_pair(marks[..last], pairs)
    }
  }
}

proof fn only_order_is_charged(marks: [Mark]) {
  require every mark in marks { mark is :paired(partner) and partner.slip is none }

  claim every kind: Kind {
    kind == :capital
      or marks.count(mark => mark.is_charged_for(kind))
        == if kind == :order { marks.size - marks.count(is_in_place) } else { 0 }
  }
}

proof fn spelling_tells_capitals(spelled: Word, word: Word, other_spelled: Word, other: Word) {
  require spells_capitals_of(spelled, word), spells_capitals_of(other_spelled, other)

  claim are_same(spelled, other_spelled) == are_identical(word, other)
}

proof fn moves_carry_over(spelled: [Word], written: [Word], right: [Word], expected: [Word]) {
  require spelled.size == written.size, right.size == expected.size
  require every i in 0..written.size, j in 0..expected.size {
    are_same(spelled[i], right[j]) == are_identical(written[i], expected[j])
  }

  claim is_copy(spelled, right) == is_exact_copy(written, expected)
  claim if is_exact_but_for_one_move(written, expected) { is_within_one_move(spelled, right) }
}
