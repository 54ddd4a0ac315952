// Puts numbered marks in the learner's text, with a correction for each mistake.
import printf
import unicode
import ./marking { Kind, Mark, Marking }
import ./passage { Passage, with_plain_line_ends }
import ./words { Word }

// A word that's both moved and miswritten has two corrections with the same number.
pub data Correction { number: Size, kind: Kind, advice: Text }

pub data MarkedCopy { text: Text, corrections: List<Correction> }

pub fn MarkedCopy.new(written: Passage, expected: [Word], marking: Marking) -> MarkedCopy {
  proved require marking.marks.size == written.words.size

  // There's one correction for each mistake that's charged, and no other.
  claim every kind: Kind { result.count(kind) == marking.count(kind) }

  var marked = MarkedCopy { text: "", corrections: [] }
  var unshown = marking.omitted[..]
  for at, word in written.words {
    invariant marked.count(:omitted) + unshown.size == marking.omitted.size
    invariant every kind: Kind {
      if kind != :omitted {
        marked.count(kind) == marking.marks[..at].count(mark => mark.is_charged_for(kind))
      }
    }

    mark = marking.marks[at]
    due = if mark is :paired(partner) and not partner.is_moved {
      unshown.partition_point(position => position < partner.expected)
    } else {
      0
    }

    // The omissions go ahead of the learner's punctuation, up to where the answer has its own.
    attached = unshown[..due].find_where(position => not expected[position].before.is_blank())
    split = if at == 0 { 0 } else { attached else due }
    marked.add_omissions(unshown[..split], expected, before: " ", after: "")
    marked.text.add(word.before)
    marked.add_omissions(unshown[split..due], expected, before: "", after: " ")
    unshown = unshown[due..]
    marked.add_word(word, mark, expected)
  }

  marked.add_omissions(unshown, expected, before: " ", after: "")
  MarkedCopy { ..marked, text: printable(marked.text + written.ending) }
}

pub spec fn MarkedCopy.count(self, kind: Kind) -> Int {
  @corrections.count(correction => correction.kind == kind)
}

fn MarkedCopy.next_number(self) -> Size { (@corrections.last()?.number else 0) + 1 }

fn MarkedCopy.add_omissions(
  edit self,
  positions: [Size],
  expected: [Word],
  before: Str,
  after: Str,
) {
  claim every kind: Kind {
    @count(kind) == (old self).count(kind) + if kind == :omitted { positions.size } else { 0 }
  }

  for position in positions {
    number = @next_number()
    @text.add("{before}[…]{superscript(number)}{after}")
    advice = "\"{expected[position].name()}\" is missing"
    @corrections.push(Correction { number, kind: :omitted, advice })
  }
}

fn MarkedCopy.add_word(edit self, word: Word, mark: Mark, expected: [Word]) {
  claim every kind: Kind {
    @count(kind) == (old self).count(kind) + Int(mark.is_charged_for(kind))
  }

  number = @next_number()
  kinds = Kind.all.filter(kind => mark.is_charged_for(kind))
  @text.add(if kinds.is_empty() { word.shown } else { "[{word.shown}]{superscript(number)}" })
  for kind in kinds {
    advice = "\"{word.name()}\" {remedy(mark, kind, expected)}"
    @corrections.push(Correction { number, kind, advice })
  }
}

fn remedy(mark: Mark, kind: Kind, expected: [Word]) -> Text {
  :paired(partner) = mark else return "isn't needed"
  if kind != :order { return "should be \"{expected[partner.expected].name()}\"" }
  if partner.expected == 0 { return "belongs at the start" }
  "belongs after \"{expected[partner.expected - 1].name()}\""
}

const superscript_digits: [Char; 10] = ['⁰', '¹', '²', '³', '⁴', '⁵', '⁶', '⁷', '⁸', '⁹']

fn superscript(number: Size) -> Text {
  var raised = ""
  for digit in "{number}".bytes { raised.push_char(superscript_digits[digit - '0']) }
  raised
}

// Keeps the learner's lines, but no control character that could redraw the teacher's screen.
fn printable(text: Str) -> Text {
  composed = with_plain_line_ends(unicode.nfc(text.trim())).replace("\t", " ")
  composed.lines().map(line => printf.replace_control_chars(line)).join("\n")
}
