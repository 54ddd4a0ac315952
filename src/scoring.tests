import ./helpers { Typeable, with_move, words_of }

const ones = Penalties { spelling: 1, accent: 1, omitted: 1, extra: 1, order: 1 }

// The line of the chosen answer, and the points lost against it.
fn best(written: Str, answers: Str, penalties: Penalties) -> Text {
  found = best_assessment(read_passage(written).words, read_answers(answers), penalties)
  chosen = found else return "no answers"
  "line {chosen.answer.line_number} loses {chosen.lost}"
}

test "each kind of mistake has its own price" {
  penalties = Penalties { spelling: 0.01, accent: 0.1, omitted: 1, extra: 10, order: 100 }
  answer = "hier le petit élève a lu un très gros livre rouge"
  expect best("le peti eleve a lu un livre rouje hier soir", answer, penalties)
    == "line 1 loses 112.12"
}

test "a move is charged as one even where an omission and an extra word would cost less" {
  expect best("il pleut hier", "hier il pleut", Penalties { ..ones, order: 5 })
    == "line 1 loses 5.00"
}

test "the teacher's penalties decide which answer is best" {
  answers = "une clé\nune petite cle"
  expect best("une cle", answers, Penalties { ..ones, accent: 0.5 }) == "line 1 loses 0.50"
  expect best("une cle", answers, Penalties { ..ones, accent: 2 }) == "line 2 loses 1.00"
}

test "a tie goes to the answer with fewer mistakes, and then to the first" {
  expect best("cle", "clé\ncle\ncle", Penalties { ..ones, accent: 0 }) == "line 2 loses 0.00"
}

test "a line with no words isn't an answer" {
  expect best("", "\r\n---\r\nil pleut\r\n", ones) == "line 3 loses 2.00"
  expect best("il pleut", each("", "\n \n", "..."), ones) == "no answers"
}

test "a CR alone ends an answer too" {
  expect best("clef", "clé\r\rclef\r", ones) == "line 3 loses 0.00"
}

expect score(20, 3.25) == 16.75
expect score(20, 20.01) == 0

test "capitals help to choose the answer only if they count, even for nothing" {
  answers = "la terre\nla Terre"
  expect best("la Terre", answers, ones) == "line 1 loses 0.00"
  expect best("la Terre", answers, Penalties { ..ones, capital: each(0, 1) }) == "line 2 loses 0.00"
}

const with_capitals = Penalties { ..ones, capital: 1, order: 0.5 }

test "a moved word isn't taken for a copy of itself that has other capitals" {
  (written, answer) = each(
    ("der Der Hund und Mann", "Der Hund und der Mann"),
    ("Hund und der Der Mann", "Der Hund und der Mann"),
    ("Hund und Der der Mann", "Der Hund und der Mann"),
    ("ob sie Sie morgen sehen", "ob Sie morgen sie sehen"),
    ("wenn sie Sie sehen", "wenn Sie sie sehen"),
  )
  expect best(written, answer, with_capitals) == "line 1 loses 0.50"
  expect best("{written} zzz", "{answer} heute", with_capitals) == "line 1 loses 1.50"
}

test "two copies that have changed places pay for their capitals if that costs less" {
  expect best("wenn sie Sie sehen", "wenn Sie sie sehen", Penalties {
    ..with_capitals,
    capital: 0.1,
  }) == "line 1 loses 0.20"
}

test "one wrong capital beside another copy of the word isn't a move" {
  expect best("Nous Nous levons", "Nous nous levons", with_capitals) == "line 1 loses 1.00"
}

// Few words, so that they repeat in both cases, and now and then open a sentence.
table Sample  | text: Str {
  sie         | "sie"
  big_sie     | "Sie"
  opening_sie | ". Sie"
  das         | "das"
  big_das     | "DAS"
  accented    | "dás"
  dass        | "Dass"
}

type Samples = List<Sample> where 1 <= it.size <= 8

Sample is Typeable {
  fn typed(self) -> Text { @text }
}

test "moving one word with its capitals is one mistake of order" (answer: Samples) {
  for from in 0..answer.size {
    for to in 0..answer.size {
      (written, expected) = (words_of(with_move(answer, from, to)), words_of(answer))
      marking = marking_for(written, expected, with_capitals)
      expect Kind.all.all(kind => marking.count(kind) <= Int(kind == :order))
    }
  }
}

// The letters of the extra words and of the omitted words, in no order of the text's.
fn loose_words(marking: Marking, written: [Word], expected: [Word]) -> [List<List<Char>>; 2] {
  var extra = List<List<Char>>()
  for at, mark in marking.marks {
    if mark == :extra { extra.push(written[at].letters) }
  }

  [extra.sorted(), marking.omitted.map(at => copy expected[at].letters).sorted()]
}

test "capitals change only which copy has a verdict, and at 0 they cost nothing" (
  text: Samples,
  answer: Samples,
) {
  (written, expected) = (words_of(text), words_of(answer))
  without = marking_for(written, expected, ones)
  marking = marking_for(written, expected, with_capitals)
  expect without.count(:capital) == 0 and marking.count(:accent) == without.count(:accent)
  expect loose_words(marking, written, expected) == loose_words(without, written, expected)
  for at, mark in marking.marks {
    expect mark.is_charged_for(:spelling) == without.marks[at].is_charged_for(:spelling)
    if mark.is_charged_for(:spelling) { expect not mark.is_charged_for(:capital) }
  }

  free = Penalties { ..ones, capital: 0 }
  expect free.total(marking_for(written, expected, free)) == ones.total(without)
}
