import ./helpers { Typeable, words_of }
import ./marking { Kind, mark_words }

type Sample = a | le | la | les | chat | chats | dort

Sample is Typeable {
  fn typed(self) -> Text { @name }
}

test "readings are compared by what they would be charged" (
  text: List<Sample>,
  answer: List<Sample>,
) {
  (written, expected) = (words_of(text), words_of(answer))
  tally = Texts { written, expected, comparison: :any_case }.tally(
    align(written, expected, :any_case).expected_for
  )
  marking = mark_words(written, expected)
  expect tally.mistakes == Kind.all.sum(kind => Int(marking.count(kind)))
  expect tally.moves == marking.count(:order)
}
