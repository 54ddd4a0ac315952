// Decides which word of the answer each written word stands for.
import ./likeness { Likeness, likeness_of }
import ./line_up { Pair, line_up }
import ./pairing { Pairing }
import ./words { Word }

table weight_of(likeness: Likeness) -> u16 {
  :same    => 100
  :accents => 45
  :close   => 40
  :halfway => 30
  :unlike  => 10
}

// The learner's words and the answer's.
type Texts { written: [Word], expected: [Word] }

fn Texts.likeness(self, pair: Pair) -> Likeness {
  likeness_of(@written[pair.written], @expected[pair.expected])
}

pub fn align(written: [Word], expected: [Word]) -> Pairing {
  texts = Texts { written, expected }
  draft = line_up(written.size, expected.size, pair => weight_of(texts.likeness(pair)))
  var pairing = Pairing.new(written.size, expected.size)
  for pair in draft { pairing.join_if_loose(pair) }
  pairing
}
