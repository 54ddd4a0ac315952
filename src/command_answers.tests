// Runs the command on a file of accepted answers.
import unicode
import server/scenarios { CommandResult }
import ./keyboards { Keystroke, on_first_keyboard, on_second_keyboard }
import ./main { mark, tally_in, with_command }

test "the penalties choose the answer, and lines with no words aren't answers" with scenarios {
  answers = "Il a pris une clé.\n\n---\nIl a pris une petite cle.\n"
  text = "Il a pris une cle.\n"
  expected = """
    Marked against the answer on line 4, the best of 2.

    Il a pris une […]¹ cle.

    1  omitted  "petite" is missing

    Mistake   Count  Each  Lost
    spelling      0     1     0
    accent        0     2     0
    omitted       1     1     1
    extra         0     1     0
    order         0   0.5     0
    total         1           1

    Score: 19 / 20
    """
  with_command(() => {
    expect mark(text, answers, "--accent 2") == CommandResult { stdout: "{expected}\n" }
  })
}

test "an empty text has every word omitted, and the score stops at zero" with scenarios {
  answers = "Il pleut fort.\n"
  text = ""
  expected = """
    Marked against the answer on line 1.

    […]¹ […]² […]³

    1  omitted  "Il" is missing
    2  omitted  "pleut" is missing
    3  omitted  "fort" is missing

    Mistake   Count  Each  Lost
    spelling      0     1     0
    accent        0   0.5     0
    omitted       3     2     6
    extra         0     1     0
    order         0   0.5     0
    total         3           6

    Score: 0 / 5
    """
  with_command(() => {
    expect mark(text, answers, "--omitted 2 --out-of 5") == CommandResult { stdout: "{expected}\n" }
  })
}

test "a word that's moved and misspelled pays for both, under one number" with scenarios {
  answers = "Demain, l'élève ira à l'école.\n"
  text = "L'élève ira à l’école demin.\n"
  expected = """
    Marked against the answer on line 1.

    L'élève ira à l’école [demin]¹.

    1  spelling  "demin" should be "Demain"
    1  order     "demin" belongs at the start

    Mistake   Count  Each  Lost
    spelling      1     1     1
    accent        0   0.5     0
    omitted       0     1     0
    extra         0     1     0
    order         1   0.5   0.5
    total         2         1.5

    Score: 18.5 / 20
    """
  with_command(() => {
    expect mark(text, answers) == CommandResult { stdout: "{expected}\n" }
  })
}

test "two words that are run together are a misspelling and an omission" with scenarios {
  answers = "Il se lève de bonne heure.\n"
  text = "Il se lève de bonheur.\n"
  expected = """
    Marked against the answer on line 1.

    Il se lève de [bonheur]¹ […]².

    1  spelling  "bonheur" should be "bonne"
    2  omitted   "heure" is missing

    Mistake   Count  Each  Lost
    spelling      1     1     1
    accent        0   0.5     0
    omitted       1     1     1
    extra         0     1     0
    order         0   0.5     0
    total         2           2

    Score: 18 / 20
    """
  with_command(() => {
    expect mark(text, answers) == CommandResult { stdout: "{expected}\n" }
  })
}

test "a move in a copy without accents is one move" with scenarios {
  expected = """
    Marked against the answer on line 1.

    Il [a]¹ lui [demande]² [a]³ boire.

    1  order   "a" belongs after "lui"
    2  accent  "demande" should be "demandé"
    3  accent  "a" should be "à"

    Mistake   Count  Each  Lost
    spelling      0     1     0
    accent        2   0.5     1
    omitted       0     1     0
    extra         0     1     0
    order         1   0.5   0.5
    total         3         1.5

    Score: 18.5 / 20
    """
  with_command(() => {
    expect mark("Il a lui demande a boire.\n", "Il lui a demandé à boire.\n")
      == CommandResult { stdout: "{expected}\n" }
    options = each("", "--key", "--capital 1")
    expect mark("Hier, a il parle a sa mere.", "Hier, il a parlé à sa mère.", options).stdout
      .ends_with("\nScore: 18 / 20\n")
  })
}

test "a perfect text gets full marks, whichever file has the combining accents" with scenarios {
  with_command(() => {
    (answer, text) = each(("Été\n", "E\u{301}te\u{301}"), ("\u{feff}E\u{301}te\u{301}\r\n", "Été"))
    expect mark(text, answer).stdout
      == "Marked against the answer on line 1.\n\nÉté\n\nNo mistakes.\n\nScore: 20 / 20\n"
  })
}

test "no keyboard changes the tally or the score" (text: List<Keystroke>, answer: List<Keystroke>)
    with scenarios {
  // The last word keeps the answer from being empty.
  texts = [on_first_keyboard(text), on_second_keyboard(text)].map(it => "{it} fin")
  answers = [on_first_keyboard(answer), on_second_keyboard(answer)].map(it => "{it} fin")
  options = "--out-of 1000"
  with_command(() => {
    expect tally_in(mark(texts[0], answers[0], options))
      == tally_in(mark(texts[1], answers[1], options))
    expect tally_in(mark(answers[1], answers[0], options)) == "1000 / 1000\n"
  })
}

test "the report is the same for composed and decomposed files" (
  text: List<Keystroke>,
  answers: List<Keystroke>,
) with scenarios {
  (written, accepted) = (on_first_keyboard(text), "{on_first_keyboard(answers)}\nété")
  with_command(() => {
    one = mark(unicode.nfd(written), unicode.nfc(accepted))
    expect one.exit_code == 0 and mark(unicode.nfc(written), unicode.nfd(accepted)) == one
  })
}

test "a Catalan l·l is one word, whichever file has it as one character" with scenarios {
  with_command(() => {
    (answer, text) = each(("co\u{140}lecció", "col·lecció"), ("col·lecció", "co\u{140}lecció"))
    expect mark(text, answer).stdout
      == "Marked against the answer on line 1.\n\ncol·lecció\n\nNo mistakes.\n\nScore: 20 / 20\n"
    expect mark("collecció", answer).stdout.ends_with("\nScore: 19 / 20\n")
  })
}

test "the report says when another script is left out" with scenarios {
  with_command(() => {
    expect mark("καλημερα", "καλημέρα").stdout.ends_with(
      "\nNote: accents are told from spelling only on Latin letters.\n\nScore: 19 / 20\n"
    )
  })
}

test "quotation marks at an apostrophe cost nothing" with scenarios {
  (text, answers) = each(
    ("Il lit l'Odyssée.", "Il lit l'« Odyssée »."),
    ("Titanic's", `"Titanic"'s`),
    (`l'"Odyssée"`, "l'Odyssée"),
  )
  with_command(() => {
    expect mark(text, answers, each("", "--key", "--capital 1")).stdout
      .ends_with("\nScore: 20 / 20\n")
  })
}

test "a correction names a word without its quotation marks" with scenarios {
  answers = "Il lit l'« Odyssée » et dit qu’« il viendra ».\n"
  (text, marked) = each(
    ("Il lit l'Odyssee et dit qu'il viendra.\n", "Il lit [l'Odyssee]¹ et dit qu'il viendra."),
    ("Il lit l'“Odyssee” et dit qu'il viendra.\n", "Il lit [l'“Odyssee]¹” et dit qu'il viendra."),
  )
  expected = """
    Marked against the answer on line 1.

    {marked}

    1  accent  "l'Odyssee" should be "l'Odyssée"

    Mistake   Count  Each  Lost
    spelling      0     1     0
    accent        1   0.5   0.5
    omitted       0     1     0
    extra         0     1     0
    order         0   0.5     0
    total         1         0.5

    Score: 19.5 / 20
    """
  with_command(() => {
    expect mark(text, answers) == CommandResult { stdout: "{expected}\n" }
  })
}

test "the marked copy keeps the learner's quotation marks" with scenarios {
  answers = "The bowls are the dogs', said Titanic's cook, who reads l'Odyssée.\n"
  text = "\"The bowls are the dogs'\" said “Titanic”'s cook, who reads l'« Odyssée ».\n"
  with_command(() => {
    expect mark(text, answers) == CommandResult {
      stdout: "Marked against the answer on line 1.\n\n{text}\nNo mistakes.\n\nScore: 20 / 20\n",
    }
  })
}
