// Runs the command with --capital.
import server/scenarios { CommandResult }
import ./keyboards { Keystroke, on_first_keyboard, on_second_keyboard, with_the_same_capitals }
import ./main { mark, tally_in, with_command }

test "wrong capitals are marked when --capital is given" with scenarios {
  answers = "Der Hund und die Katze spielen im Garten.\n"
  text = "der hund und die Katze Spielen im Garten.\n"
  expected = """
    Marked against the answer on line 1.

    [der]¹ [hund]² und die Katze [Spielen]³ im Garten.

    1  capital  "der" should be "Der"
    2  capital  "hund" should be "Hund"
    3  capital  "Spielen" should be "spielen"

    Mistake   Count  Each  Lost
    spelling      0     1     0
    accent        0   0.5     0
    capital       3   0.5   1.5
    omitted       0     1     0
    extra         0     1     0
    order         0   0.5     0
    total         3         1.5

    Score: 18.5 / 20
    """
  with_command(() => {
    expect mark(text, answers, "--capital 0.5") == CommandResult { stdout: "{expected}\n" }
  })
}

test "without --capital, capitals don't count and have no row" with scenarios {
  answers = "Der Hund und die Katze spielen im Garten.\n"
  text = "der hund und die Katze Spielen im Gaten.\n"
  expected = """
    Marked against the answer on line 1.

    der hund und die Katze Spielen im [Gaten]¹.

    1  spelling  "Gaten" should be "Garten"

    Mistake   Count  Each  Lost
    spelling      1     1     1
    accent        0   0.5     0
    omitted       0     1     0
    extra         0     1     0
    order         0   0.5     0
    total         1           1

    Score: 19 / 20
    """
  with_command(() => {
    expect mark(text, answers) == CommandResult { stdout: "{expected}\n" }
  })
}

test "with --capital 0, the mistakes are shown but cost nothing" with scenarios {
  answers = "Elle part, l'Espagne attend.\n"
  text = "Elle part. L'espagne attend.\n"
  expected = """
    Marked against the answer on line 1.

    Elle part. [L'espagne]¹ attend.

    1  capital  "L'espagne" should be "l'Espagne"

    Mistake   Count  Each  Lost
    spelling      0     1     0
    accent        0   0.5     0
    capital       1     0     0
    omitted       0     1     0
    extra         0     1     0
    order         0   0.5     0
    total         1           0

    Score: 20 / 20
    """
  with_command(() => {
    expect mark(text, answers, "--capital 0") == CommandResult { stdout: "{expected}\n" }
  })
}

test "a word pays for capitals beside its accents, but not if it's misspelled or extra"
    with scenarios {
  answers = "Hier, Éric a quitté l'Italie pour Paris.\n"
  text = "Hier, eric a Vite quitté l'ITALIE pour pari.\n"
  expected = """
    Marked against the answer on line 1.

    Hier, [eric]¹ a [Vite]² quitté [l'ITALIE]³ pour [pari]⁴.

    1  accent    "eric" should be "Éric"
    1  capital   "eric" should be "Éric"
    2  extra     "Vite" isn't needed
    3  capital   "l'ITALIE" should be "l'Italie"
    4  spelling  "pari" should be "Paris"

    Mistake   Count  Each  Lost
    spelling      1     1     1
    accent        1   0.5   0.5
    capital       2  0.25   0.5
    omitted       0     1     0
    extra         1     1     1
    order         0   0.5     0
    total         5           3

    Score: 17 / 20
    """
  with_command(() => {
    expect mark(text, answers, "--capital 0.25") == CommandResult { stdout: "{expected}\n" }
  })
}

test "a first letter may follow the learner's own sentences" with scenarios {
  answers = "Il pleut. Nous restons ici, mais demain on part… Quel ennui !\n"
  text = "Il pleut, nous restons ici. Mais demain on part ? quel ennui !\n"
  expected = """
    Marked against the answer on line 1.

    Il pleut, nous restons ici. Mais demain on part ? [quel]¹ ennui !

    1  capital  "quel" should be "Quel"

    Mistake   Count  Each  Lost
    spelling      0     1     0
    accent        0   0.5     0
    capital       1     1     1
    omitted       0     1     0
    extra         0     1     0
    order         0   0.5     0
    total         1           1

    Score: 19 / 20
    """
  with_command(() => {
    expect mark(text, answers, "--capital 1") == CommandResult { stdout: "{expected}\n" }
  })
}

test "capitals count against a key" with scenarios {
  answers = "Marie a perdu sa \{clé|clef}\nà Lyon.\n"
  text = "Marie a perdu sa clef à lyon.\n"
  expected = """
    Marked against the key, the best of 2 readings.

    Marie a perdu sa clef à [lyon]¹.

    1  capital  "lyon" should be "Lyon"

    Mistake   Count  Each  Lost
    spelling      0     1     0
    accent        0   0.5     0
    capital       1     1     1
    omitted       0     1     0
    extra         0     1     0
    order         0   0.5     0
    total         1           1

    Score: 19 / 20
    """
  with_command(() => {
    expect mark(text, answers, "--key --capital 1") == CommandResult { stdout: "{expected}\n" }
  })
}

test "capitals count in other scripts" with scenarios {
  answers = "Я живу в Москве.\n"
  text = "Я живу в москве.\n"
  expected = """
    Marked against the answer on line 1.

    Я живу в [москве]¹.

    1  capital  "москве" should be "Москве"

    Mistake   Count  Each  Lost
    spelling      0     1     0
    accent        0   0.5     0
    capital       1     2     2
    omitted       0     1     0
    extra         0     1     0
    order         0   0.5     0
    total         1           2

    Note: accents are told from spelling only on Latin letters.

    Score: 18 / 20
    """
  with_command(() => {
    expect mark(text, answers, "--capital 2") == CommandResult { stdout: "{expected}\n" }
  })
}

test "a word in capitals pays only for its accent" with scenarios {
  (text, answers) = each(
    ("JOYEUX NOEL", "JOYEUX NOËL"),
    ("POETE", "POÈTE"),
    ("ZOE", "ZOÉ"),
    ("COÉFFICIENT", "COEFFICIENT"),
  )
  with_command(() => {
    expect mark(text, answers, "--capital 1").stdout.ends_with("\nScore: 19.5 / 20\n")
  })
}

test "an Œ may be typed as OE beside words in capitals" with scenarios {
  answers = "JOYEUX NOËL, ma sœur ZOÉ ! Œuvre de paix.\n"
  text = "JOYEUX NOEL, ma soeur ZOE ! OEuvre de paix.\n"
  expected = """
    Marked against the answer on line 1.

    JOYEUX [NOEL]¹, ma soeur [ZOE]² ! OEuvre de paix.

    1  accent  "NOEL" should be "NOËL"
    2  accent  "ZOE" should be "ZOÉ"

    Mistake   Count  Each  Lost
    spelling      0     1     0
    accent        2   0.5     1
    capital       0     1     0
    omitted       0     1     0
    extra         0     1     0
    order         0   0.5     0
    total         2           1

    Score: 19 / 20
    """
  with_command(() => {
    expect mark(text, answers, "--capital 1") == CommandResult { stdout: "{expected}\n" }
  })
}

test "no keyboard changes what capitals cost" (keys: List<Keystroke>) with scenarios {
  // The second keyboard's own capitals make the answer's differ from the text's.
  texts = [on_first_keyboard(keys), with_the_same_capitals(keys)].map(it => "{it} fin")
  answer = "{on_second_keyboard(keys)} fin"
  options = "--out-of 1000 --capital 1"
  with_command(() => {
    expect tally_in(mark(texts[0], answer, options)) == tally_in(mark(texts[1], answer, options))
    expect tally_in(mark(answer, texts[0], options)) == tally_in(mark(answer, texts[1], options))
    expect tally_in(mark(texts[1], texts[0], options)) == "1000 / 1000\n"
  })
}

test "a repeated word that's moved, omitted or extra brings no false capital" with scenarios {
  (text, answers, score) = each(
    ("Rose, Rose porte une robe.", "Rose porte une robe rose.", "19.5"),
    ("Kennen Sie sie gut?", "Sie kennen Sie gut.", "19.5"),
    ("Ich weiß, dass sie kennen.", "Ich weiß, dass Sie sie kennen.", "19"),
    ("Il pleut, Il il part.", "Il pleut, il part.", "19"),
  )
  with_command(() => {
    expect mark(text, answers, each("--capital 1", "--capital 1 --key")).stdout
      .ends_with("\nScore: {score} / 20\n")
  })
}

test "the copy that has moved is the one whose capital is free" with scenarios {
  expected = """
    Marked against the answer on line 1.

    [Rose]¹, Rose porte une robe.

    1  order  "Rose" belongs after "robe"

    Mistake   Count  Each  Lost
    spelling      0     1     0
    accent        0   0.5     0
    capital       0     1     0
    omitted       0     1     0
    extra         0     1     0
    order         1   0.5   0.5
    total         1         0.5

    Score: 19.5 / 20
    """
  with_command(() => {
    expect mark("Rose, Rose porte une robe.\n", "Rose porte une robe rose.\n", "--capital 1")
      == CommandResult { stdout: "{expected}\n" }
  })
}

test "the copy that's omitted is the one whose capitals aren't there" with scenarios {
  expected = """
    Marked against the answer on line 1.

    Ich weiß, dass […]¹ sie kennen.

    1  omitted  "Sie" is missing

    Mistake   Count  Each  Lost
    spelling      0     1     0
    accent        0   0.5     0
    capital       0     1     0
    omitted       1     1     1
    extra         0     1     0
    order         0   0.5     0
    total         1           1

    Score: 19 / 20
    """
  with_command(() => {
    expect mark("Ich weiß, dass sie kennen.\n", "Ich weiß, dass Sie sie kennen.\n", "--capital 1")
      == CommandResult { stdout: "{expected}\n" }
  })
}

test "one wrong capital beside another copy of the word is shown as a capital" with scenarios {
  answers = "Nous nous levons tard.\n"
  text = "Nous Nous levons tard.\n"
  expected = """
    Marked against the answer on line 1.

    Nous [Nous]¹ levons tard.

    1  capital  "Nous" should be "nous"

    Mistake   Count  Each  Lost
    spelling      0     1     0
    accent        0   0.5     0
    capital       1     1     1
    omitted       0     1     0
    extra         0     1     0
    order         0   0.5     0
    total         1           1

    Score: 19 / 20
    """
  with_command(() => {
    expect mark(text, answers, "--capital 1") == CommandResult { stdout: "{expected}\n" }
  })
}

test "two copies that have changed places are shown as capitals if that costs less" with scenarios {
  answers = "Wenn Sie sie sehen, winken wir.\n"
  text = "Wenn sie Sie sehen, winken wir.\n"
  expected = """
    Marked against the answer on line 1.

    Wenn [sie]¹ [Sie]² sehen, winken wir.

    1  capital  "sie" should be "Sie"
    2  capital  "Sie" should be "sie"

    Mistake   Count  Each  Lost
    spelling      0     1     0
    accent        0   0.5     0
    capital       2   0.1   0.2
    omitted       0     1     0
    extra         0     1     0
    order         0   0.5     0
    total         2         0.2

    Score: 19.8 / 20
    """
  with_command(() => {
    expect mark(text, answers, "--capital 0.1") == CommandResult { stdout: "{expected}\n" }
  })
}

test "one move or two capitals, whichever costs less, beside an omission too" with scenarios {
  text = "Wenn sie Sie sehen, winken wir. Ich weiß, dass sie kennen."
  answers = "Wenn Sie sie sehen, winken wir. Ich weiß, dass Sie sie kennen."
  with_command(() => {
    expect mark(text, answers, "--capital 1").stdout.ends_with("\nScore: 18.5 / 20\n")
    expect mark(text, answers, "--capital 0.1").stdout.ends_with("\nScore: 18.8 / 20\n")
  })
}
