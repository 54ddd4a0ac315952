const ones = Penalties { spelling: 1, accent: 1, omitted: 1, extra: 1, order: 1 }

// The line of the chosen answer, and the points lost against it.
fn best(written: Str, answers: Str, penalties: Penalties) -> Text {
  found = best_assessment(read_passage(written).words, read_answers(answers), penalties)
  chosen = found else return "no answers"
  "line {chosen.answer.line_number} loses {chosen.lost}"
}

test "each kind of mistake has its own price" {
  penalties = Penalties { spelling: 0.01, accent: 0.1, omitted: 1, extra: 10, order: 100 }
  answer = "hier le petit élève a lu un très gros livre rouge"
  expect best("le peti eleve a lu un livre rouje hier soir", answer, penalties)
    == "line 1 loses 112.12"
}

test "a move is charged as one even where an omission and an extra word would cost less" {
  expect best("il pleut hier", "hier il pleut", Penalties { ..ones, order: 5 })
    == "line 1 loses 5.00"
}

test "the teacher's penalties decide which answer is best" {
  answers = "une clé\nune petite cle"
  expect best("une cle", answers, Penalties { ..ones, accent: 0.5 }) == "line 1 loses 0.50"
  expect best("une cle", answers, Penalties { ..ones, accent: 2 }) == "line 2 loses 1.00"
}

test "a tie goes to the answer with fewer mistakes, and then to the first" {
  expect best("cle", "clé\ncle\ncle", Penalties { ..ones, accent: 0 }) == "line 2 loses 0.00"
}

test "a line with no words isn't an answer" {
  expect best("", "\r\n---\r\nil pleut\r\n", ones) == "line 3 loses 2.00"
  expect best("il pleut", each("", "\n \n", "..."), ones) == "no answers"
}

test "a CR alone ends an answer too" {
  expect best("clef", "clé\r\rclef\r", ones) == "line 3 loses 0.00"
}

expect score(20, 3.25) == 16.75
expect score(20, 20.01) == 0

test "capitals help to choose the answer only if they count, even for nothing" {
  answers = "la terre\nla Terre"
  expect best("la Terre", answers, ones) == "line 1 loses 0.00"
  expect best("la Terre", answers, Penalties { ..ones, capital: each(0, 1) }) == "line 2 loses 0.00"
}
