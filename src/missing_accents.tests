// Moves a word in a copy that lacks accents, where an "à" is easily taken for an "a".
import ./helpers { marking_of, mistake_count, with_move }
import ./marking { Kind }

// Without some or all of their accents, these spell each other or look alike.
table Accented | right: Str | bare: Str {
  a            | "a"        | "a"
  a_grave      | "à"        | "a"
  de           | "dé"       | "de"
  le           | "lé"       | "le"
  cote         | "cote"     | "cote"
  coast        | "côte"     | "cote"
  side         | "côté"     | "cote"
  half_side    | "côté"     | "côte"
}

// A word of the answer, and whether the learner left out accents in it.
type Dictated = List<(Accented, Bool)> where 1 <= it.size <= 16

fn answer_of(dictated: [(Accented, Bool)]) -> List<Text> {
  dictated.map(((word, _)) => "{word.right}")
}

fn copy_of(dictated: [(Accented, Bool)]) -> List<Text> {
  dictated.map(((word, is_bare)) => "{if is_bare { word.bare } else { word.right }}")
}

fn expect_only_a_move_and_accents(dictated: [(Accented, Bool)], from: Int, to: Int) {
  marking = marking_of(with_move(copy_of(dictated), from, to), answer_of(dictated))
  accents = dictated.count(((word, is_bare)) => is_bare and word.bare != word.right)
  expect [Kind.spelling, :omitted, :extra].all(kind => marking.count(kind) == 0)
  expect mistake_count(marking) <= accents + 1

  // A "côte" for "côté" may just as well be a right word that has moved.
  if not dictated.has((:half_side, true)) { expect marking.count(:order) <= 1 }
}

test "one move and missing accents are never shown as more" (dictated: Dictated, from: u8) {
  for to in 0..dictated.size {
    expect_only_a_move_and_accents(dictated, Int(from) % dictated.size, to)
  }
}

test "every move in every short copy without accents is shown as no more" {
  words = [Accented.a, :a_grave, :de, :le]
  var answers: List<List<(Accented, Bool)>> = [[]]
  for _ in 0..5 {
    answers = answers.flat_map(start => words.map(word => start + [(word, true)]))
  }

  from = each(0..5)
  for dictated in answers {
    for to in 0..5 { expect_only_a_move_and_accents(dictated, from, to) }
  }
}

test "a word that's moved far isn't lost among look-alikes without accents" {
  far = "1 2 3 4 5 6 7 8 9 10 11"
  (written, answer, accents) = each(
    ("{far} cote côte {"cote ".repeat(11)} rate", "râté {far} côte {"côté ".repeat(12)}", 14),
    (
      "râte {"rate ".repeat(12)} cotes cotes {"râte ".repeat(12)} cote râte râte cote",
      "cote râté {"râte ".repeat(12)} côtés côtés {"râté ".repeat(12)} cote râté râté",
      29,
    ),
  )
  marking = marking_of([written], [answer])
  expect marking.count(:order) == 1 and marking.count(:accent) == accents
  expect mistake_count(marking) == accents + 1
}

test "one move is preferred to two that make as many mistakes" {
  marking = marking_of(["a cote côte"], ["côte côté a"])
  expect marking.count(:order) == 1 and marking.count(:accent) == 2
}

test "a move among missing accents costs no more for the mistakes in other sentences" {
  answer = "il lui a demandé à boire là où la mère a été".words().map(it => "{it}")
  bare = "il lui a demande a boire la ou la mere a ete".words().map(it => "{it}")
  (opening, closing, others) = each(
    ("hier soir vers minuit", "puis nous partions", 0),
    ("hier soirs vers minuit", "puis nous", 2),
    ("hier euh soir vers minuit", "puis partions nous", 2),
    ("soir vers minuit", "puis nous partions hier", 1),
  )
  for from in 0..bare.size {
    for to in 0..bare.size {
      written = ["{opening}"] + with_move(bare, from, to) + ["{closing}"]
      marking = marking_of(written, ["hier soir vers minuit"] + answer + ["puis nous partions"])
      expect marking.count(:accent) == 6 and mistake_count(marking) <= 7 + others
    }
  }
}
