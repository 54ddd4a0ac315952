// Sorts the differences between a learner's words and one answer into kinds of mistake.
import ./alignment { align }
import ./line_up { Pair }
import ./words { Word }

pub type Kind = spelling | accent | omitted | extra | order

// What's wrong with the way that a word is written.
pub type Slip = spelling | accent

// The verdict on one written word.
pub type Mark = extra | paired(Partner)

// The word of the answer that a written word stands for, and how the two differ.
pub data Partner { expected: Size, slip: Slip?, is_moved: Bool }

pub data Marking {
  marks: List<Mark>,    // One for each written word.
  omitted: List<Size>,  // The positions in the answer that no written word stands for.
}

pub fn mark_words(written: [Word], expected: [Word]) -> Marking {
  pairing = align(written, expected)
  in_order = pairing.in_order()
  var marks = List<Mark>()
  for at, word in written {
    marks.push(match pairing.expected_for[at] {
      none => :extra
      some(position) => :paired(Partner {
        expected: position,
        slip: slip_in(word, expected[position]),
        is_moved: not in_order.has(Pair { written: at, expected: position }),
      })
    })
  }

  var omitted = List<Size>()
  for at, partner in pairing.written_for {
    if partner is none { omitted.push(at) }
  }

  Marking { marks, omitted }
}

// A word with wrong letters is one misspelling, whatever its accents are.
fn slip_in(written: Word, expected: Word) -> Slip? {
  if written.letters != expected.letters { return :spelling }
  if written.spelling != expected.spelling { :accent } else { none }
}

pub fn Mark.is_charged_for(self, kind: Kind) -> Bool {
  :paired(partner) = self else return kind == :extra
  match kind {
    :spelling => partner.slip == :spelling
    :accent => partner.slip == :accent
    :order => partner.is_moved
    :omitted | :extra => false
  }
}

pub fn Marking.count(self, kind: Kind) -> Size {
  if kind == :omitted { @omitted.size } else { @marks.count(mark => mark.is_charged_for(kind)) }
}
