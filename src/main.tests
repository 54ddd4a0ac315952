// These tests run the real main on a simulated machine.
import unicode
import server/scenarios { CommandResult, run_command, write_file }
import ./keyboards { Keystroke, on_first_keyboard, on_second_keyboard, with_the_same_capitals }

const examples = embed "../examples/"

// Runs the scene on a simulated machine that has the command, and no files.
pub fn with_command(scene: fn()) { scenarios.run(main, autostart: false, scene) }

fn with_examples(scene: fn()) {
  with_command(() => {
    for (name, bytes) in examples { write_file("examples/{name}", bytes) }
    scene()
  })
}

// Runs the command with the text on standard input, and the answers or the key in a file.
pub fn mark(text: Str, answers: Str, options: Str = "") -> CommandResult {
  write_file("answers", answers)
  run_command("- answers {options}".trim(), input: text)
}

// The report from the tally on, which quotes neither text.
pub fn tally_in(run: CommandResult) -> Text {
  (_, tally) = run.stdout.cut_text("\nMistake ")
  (_, score) = run.stdout.cut_text("\nScore: ")
  tally else score else panic("there's no score")
}

pub fn refusal(message: Str) -> CommandResult {
  CommandResult { exit_code: 2, stderr: "dictation: {message}\n" }
}

test "the example is marked and scored" with scenarios {
  expected = """
    Marked against the answer on line 2, the best of 2.

    Le [peti]¹ élève a perdu [hier]² sa clef dans la [foret]³.
    Il est rentré […]⁴ tard [a]⁵ la [la]⁶ maison.

    1  spelling  "peti" should be "petit"
    2  order     "hier" belongs at the start
    3  accent    "foret" should be "forêt"
    4  omitted   "très" is missing
    5  accent    "a" should be "à"
    6  extra     "la" isn't needed

    Mistake   Count  Each  Lost
    spelling      1     1     1
    accent        2   0.5     1
    omitted       1     1     1
    extra         1     1     1
    order         1   0.5   0.5
    total         6         4.5

    Score: 15.5 / 20
    """
  with_examples(() => {
    expect run_command("examples/learner.txt examples/answers.txt")
      == CommandResult { stdout: "{expected}\n" }
  })
}

test "each option sets its own amount" with scenarios {
  with_command(() => {
    (text, option, score) = each(
      ("b c d a", "--order 7", "13 / 20"),
      ("aa b c d", "--spelling 7", "13 / 20"),
      ("à b c d", "--accent 7", "13 / 20"),
      ("b c d", "--omitted 7", "13 / 20"),
      ("a a b c d", "--extra 7", "13 / 20"),
      ("", "--out-of 100", "96 / 100"),
      ("", "--omitted 7", "0 / 20"),
    )
    expect mark(text, "a b c d", option).stdout.ends_with("\nScore: {score}\n")
  })
}

test "a perfect text gets full marks, whichever file has the combining accents" with scenarios {
  with_command(() => {
    (answer, text) = each(("Été\n", "E\u{301}te\u{301}"), ("\u{feff}E\u{301}te\u{301}\r\n", "Été"))
    expect mark(text, answer).stdout
      == "Marked against the answer on line 1.\n\nÉté\n\nNo mistakes.\n\nScore: 20 / 20\n"
  })
}

test "no keyboard changes the tally or the score" (text: List<Keystroke>, answer: List<Keystroke>)
    with scenarios {
  // The last word keeps the answer from being empty.
  texts = [on_first_keyboard(text), on_second_keyboard(text)].map(it => "{it} fin")
  answers = [on_first_keyboard(answer), on_second_keyboard(answer)].map(it => "{it} fin")
  options = "--out-of 1000"
  with_command(() => {
    expect tally_in(mark(texts[0], answers[0], options))
      == tally_in(mark(texts[1], answers[1], options))
    expect tally_in(mark(answers[1], answers[0], options)) == "1000 / 1000\n"
  })
}

test "the report is the same for composed and decomposed files" (
  text: List<Keystroke>,
  answers: List<Keystroke>,
) with scenarios {
  (written, accepted) = (on_first_keyboard(text), "{on_first_keyboard(answers)}\nété")
  with_command(() => {
    one = mark(unicode.nfd(written), unicode.nfc(accepted))
    expect one.exit_code == 0 and mark(unicode.nfc(written), unicode.nfd(accepted)) == one
  })
}

test "a Catalan l·l is one word, whichever file has it as one character" with scenarios {
  with_command(() => {
    (answer, text) = each(("co\u{140}lecció", "col·lecció"), ("col·lecció", "co\u{140}lecció"))
    expect mark(text, answer).stdout
      == "Marked against the answer on line 1.\n\ncol·lecció\n\nNo mistakes.\n\nScore: 20 / 20\n"
    expect mark("collecció", answer).stdout.ends_with("\nScore: 19 / 20\n")
  })
}

test "the report says when another script is left out" with scenarios {
  with_command(() => {
    expect mark("καλημερα", "καλημέρα").stdout.ends_with(
      "\nNote: accents are told from spelling only on Latin letters.\n\nScore: 19 / 20\n"
    )
  })
}

test "input that can't be marked is refused, with no score" with scenarios {
  (text, answers) = ("examples/learner.txt", "examples/answers.txt")
  with_examples(() => {
    latin_1: List<u8> = [0xe9, 't', 0xe9]
    write_file("old", latin_1)
    write_file("blank", "\n...\n")
    expect run_command("old {answers}") == refusal(`"old": it isn't UTF-8 text`)
    expect run_command("- {answers}", input: latin_1)
      == refusal("standard input: it isn't UTF-8 text")
    expect run_command("{text} nowhere") == refusal(`"nowhere": no such file or folder`)
    expect run_command("{text} blank") == refusal("the file of accepted answers has no words in it")
    expect run_command("{text} {answers} --order -1")
      == refusal("--order: must be from 0 to 1000000 (see --help)")
    expect run_command("{text} {answers} --accent 0.125")
      == refusal("--accent has to be a number with at most 2 decimal places (see --help)")
  })
}

test "the example key is marked and scored" with scenarios {
  expected = """
    Marked against the key, the best of 16 readings.

    Hier, le petit élève a perdu sa clef dans la [foret]¹.
    Je suis [partie]² la chercher sur l'ile, avant qu'il pleuve, et je suis rentré très tard.

    1  accent    "foret" should be "forêt"
    2  spelling  "partie" should be "parti"

    Mistake   Count  Each  Lost
    spelling      1     1     1
    accent        1   0.5   0.5
    omitted       0     1     0
    extra         0     1     0
    order         0   0.5     0
    total         2         1.5

    Score: 18.5 / 20
    """
  with_examples(() => {
    expect run_command("examples/key_learner.txt examples/key.txt --key")
      == CommandResult { stdout: "{expected}\n" }
  })
}

test "a key's paragraphs are one passage" with scenarios {
  key = "Le vent souffle\r\nsur la mer.\r\n\r\nLes bateaux rentrent au port.\r\n"
  text = "Le vent souffle sur la mer. Les bateau rentrent au port.\n"
  expected = """
    Marked against the key.

    Le vent souffle sur la mer. Les [bateau]¹ rentrent au port.

    1  spelling  "bateau" should be "bateaux"

    Mistake   Count  Each  Lost
    spelling      1     1     1
    accent        0   0.5     0
    omitted       0     1     0
    extra         0     1     0
    order         0   0.5     0
    total         1           1

    Score: 19 / 20
    """
  with_command(() => {
    expect mark(text, key, "--key") == CommandResult { stdout: "{expected}\n" }
  })
}

test "any reading of a key gets full marks" with scenarios {
  key = "Je suis allé\{|e} sur l'\{île | ile} avec \{21|vingt et\nun} amis,\navant qu'il \{ne|} pleuve.\n"
  text = "Je suis allée sur l’ile avec vingt et un amis, avant qu'il pleuve.\n"
  expected = """
    Marked against the key, the best of 16 readings.

    Je suis allée sur l’ile avec vingt et un amis, avant qu'il pleuve.

    No mistakes.

    Score: 20 / 20
    """
  with_command(() => {
    expect mark(text, key, "--key") == CommandResult { stdout: "{expected}\n" }
  })
}

test "a key's best reading is marked as an answer is" with scenarios {
  key = "Le \{maître|maitre} a perdu sa \{clé|clef} dans la forêt.\nQuel \{événement|évènement} !\n"
  text = "Le maitre a clef perdu sa dans la foret. Quel evènement !\n"
  expected = """
    Marked against the key, the best of 8 readings.

    Le maitre a [clef]¹ perdu sa dans la [foret]². Quel [evènement]³ !

    1  order   "clef" belongs after "sa"
    2  accent  "foret" should be "forêt"
    3  accent  "evènement" should be "événement"

    Mistake   Count  Each  Lost
    spelling      0     1     0
    accent        2   0.5     1
    omitted       0     1     0
    extra         0     1     0
    order         1   0.5   0.5
    total         3         1.5

    Score: 18.5 / 20
    """
  with_command(() => {
    expect mark(text, key, "--key") == CommandResult { stdout: "{expected}\n" }
  })
}

test "choices with the same name have to agree" with scenarios {
  key = "Je suis \{héros=parti|partie} tôt\net je suis rentré\{Héros=|e} tard, très \{héros=content|contente}.\n"
  text = "Je suis partie tôt et je suis rentré tard, très contente.\n"
  expected = """
    Marked against the key, the best of 2 readings.

    Je suis partie tôt et je suis [rentré]¹ tard, très contente.

    1  spelling  "rentré" should be "rentrée"

    Mistake   Count  Each  Lost
    spelling      1     1     1
    accent        0   0.5     0
    omitted       0     1     0
    extra         0     1     0
    order         0   0.5     0
    total         1           1

    Score: 19 / 20
    """
  with_command(() => {
    expect mark(text, key, "--key") == CommandResult { stdout: "{expected}\n" }
  })
}

test "the penalties choose among a key's readings" with scenarios {
  key = "Il a \{vingt et un|21} ans et je crains qu'il \{ne|} parte.\n"
  text = "Il a ans et je crains qu'il n parte.\n"
  expected = """
    Marked against the key, the best of 4 readings.

    Il a […]¹ ans et je crains qu'il [n]² parte.

    1  omitted  "21" is missing
    2  extra    "n" isn't needed

    Mistake   Count  Each  Lost
    spelling      0     1     0
    accent        0   0.5     0
    omitted       1     1     1
    extra         1  0.25  0.25
    order         0   0.5     0
    total         2        1.25

    Score: 18.75 / 20
    """
  with_command(() => {
    expect mark(text, key, "--key --extra 0.25") == CommandResult { stdout: "{expected}\n" }
  })
}

test "braces and bars in the learner's text are punctuation" with scenarios {
  with_command(() => {
    expect mark(`}un {deux|trois`, `un {deux|2} trois`, "--key").stdout.ends_with("20 / 20\n")
    expect mark(`un {deux|2}`, `un {deux|2}`, "--key").stdout.ends_with("19 / 20\n")
  })
}

test "a faulty key is refused, whatever the learner wrote" with scenarios {
  (key, message) = each(
    (
      "Le petit élève\na perdu sa \{clé|clef dans la forêt\navec son \{maître|maitre}.\n",
      "line 2 of the key has a choice that isn't closed",
    ),
    ("un\n\n\{deux}", "line 3 of the key has a choice with only one form"),
    (
      `un paquet {de |d'}ouate`,
      "line 1 of the key has a choice with a space that would be dropped, joining two words. "
        + `Write whole words in it, as in {de ouate|d'ouate}, or remove the space`,
    ),
    (
      `{Marie-Ève=parti|partie}`,
      "line 1 of the key has a choice with an = that doesn't end its name. "
        + `Write just one, after a name of only letters and digits, as in {moi=parti|partie}`,
    ),
    ("un|deux", "line 1 of the key has a | outside a choice"),
    ("un\ndeux}", "line 2 of the key has a } outside a choice"),
    (`{Héros=un|une}`, `line 1 of the key has the only choice named "Héros"`),
    (
      "\{x=un|une}\n\{x=le|la|les}",
      `line 2 of the key has a choice with 3 forms, but the first that's named "x" has 2`,
    ),
    (`{Bonjour|}.`, "the key has a reading with no words in it"),
    (`{un|1} `.repeat(17), "the key has more than 65536 readings"),
  )
  with_command(() => {
    expect mark("Bonjour.\n", key, "--key") == refusal(message)
    expect run_command("nowhere answers --key") == refusal(message)
  })
}

test "no keyboard changes the score against a key" (
  text: List<Keystroke>,
  forms: [List<Keystroke>; 3],
) with scenarios {
  // The forms stand apart from the other words, since white space at their ends is dropped.
  keys = [forms.map(on_first_keyboard), forms.map(on_second_keyboard)].map(typed => {
    "\{œ={typed[0]}|{typed[1]}} fin \{OE={typed[2]}|}"
  })

  with_command(() => {
    one = mark(on_first_keyboard(text), keys[0], "--key --out-of 1000")
    other = mark(on_second_keyboard(text), keys[1], "--key --out-of 1000")
    expect one.exit_code == 0 and one.stdout.lines().last() == other.stdout.lines().last()
  })
}

test "the report is the same for a composed and a decomposed key" (
  text: List<Keystroke>,
  pieces: [List<Keystroke>; 3],
) with scenarios {
  (written, typed) = (on_first_keyboard(text), pieces.map(on_first_keyboard))

  // With no hyphen, the key is refused if a letter comes before the brace and a space after it.
  hyphen = each("-", "")
  key = "été {typed[0]}{hyphen}\{é={typed[1]}|}\{É=|{typed[2]}}"
  with_command(() => {
    one = mark(unicode.nfd(written), unicode.nfc(key), "--key")
    expect mark(unicode.nfc(written), unicode.nfd(key), "--key") == one
    if hyphen == "-" { expect one.exit_code == 0 }
  })
}

test "without --key, a key is read as answers, and the option is suggested" with scenarios {
  expected = """
    Marked against the answer on line 1.

    Il a la […]¹ clef.

    1  omitted  "clé" is missing

    Mistake   Count  Each  Lost
    spelling      0     1     0
    accent        0   0.5     0
    omitted       1     1     1
    extra         0     1     0
    order         0   0.5     0
    total         1           1

    Score: 19 / 20
    """
  with_command(() => {
    expect mark("Il a la clef.\n", "Il a la \{clé|clef}.\n") == CommandResult {
      stdout: "{expected}\n",
      stderr: "dictation: the answers seem to have choices. If they're a key, add --key\n",
    }
  })
}

test "wrong capitals are marked when --capital is given" with scenarios {
  answers = "Der Hund und die Katze spielen im Garten.\n"
  text = "der hund und die Katze Spielen im Garten.\n"
  expected = """
    Marked against the answer on line 1.

    [der]¹ [hund]² und die Katze [Spielen]³ im Garten.

    1  capital  "der" should be "Der"
    2  capital  "hund" should be "Hund"
    3  capital  "Spielen" should be "spielen"

    Mistake   Count  Each  Lost
    spelling      0     1     0
    accent        0   0.5     0
    capital       3   0.5   1.5
    omitted       0     1     0
    extra         0     1     0
    order         0   0.5     0
    total         3         1.5

    Score: 18.5 / 20
    """
  with_command(() => {
    expect mark(text, answers, "--capital 0.5") == CommandResult { stdout: "{expected}\n" }
  })
}

test "without --capital, capitals don't count and have no row" with scenarios {
  answers = "Der Hund und die Katze spielen im Garten.\n"
  text = "der hund und die Katze Spielen im Gaten.\n"
  expected = """
    Marked against the answer on line 1.

    der hund und die Katze Spielen im [Gaten]¹.

    1  spelling  "Gaten" should be "Garten"

    Mistake   Count  Each  Lost
    spelling      1     1     1
    accent        0   0.5     0
    omitted       0     1     0
    extra         0     1     0
    order         0   0.5     0
    total         1           1

    Score: 19 / 20
    """
  with_command(() => {
    expect mark(text, answers) == CommandResult { stdout: "{expected}\n" }
  })
}

test "a word pays for capitals beside its accents, but not if it's misspelled or extra"
    with scenarios {
  answers = "Hier, Éric a quitté l'Italie pour Paris.\n"
  text = "Hier, eric a Vite quitté l'ITALIE pour pari.\n"
  expected = """
    Marked against the answer on line 1.

    Hier, [eric]¹ a [Vite]² quitté [l'ITALIE]³ pour [pari]⁴.

    1  accent    "eric" should be "Éric"
    1  capital   "eric" should be "Éric"
    2  extra     "Vite" isn't needed
    3  capital   "l'ITALIE" should be "l'Italie"
    4  spelling  "pari" should be "Paris"

    Mistake   Count  Each  Lost
    spelling      1     1     1
    accent        1   0.5   0.5
    capital       2  0.25   0.5
    omitted       0     1     0
    extra         1     1     1
    order         0   0.5     0
    total         5           3

    Score: 17 / 20
    """
  with_command(() => {
    expect mark(text, answers, "--capital 0.25") == CommandResult { stdout: "{expected}\n" }
  })
}

test "a first letter may follow the learner's own sentences" with scenarios {
  answers = "Il pleut. Nous restons ici, mais demain on part… Quel ennui !\n"
  text = "Il pleut, nous restons ici. Mais demain on part ? quel ennui !\n"
  expected = """
    Marked against the answer on line 1.

    Il pleut, nous restons ici. Mais demain on part ? [quel]¹ ennui !

    1  capital  "quel" should be "Quel"

    Mistake   Count  Each  Lost
    spelling      0     1     0
    accent        0   0.5     0
    capital       1     1     1
    omitted       0     1     0
    extra         0     1     0
    order         0   0.5     0
    total         1           1

    Score: 19 / 20
    """
  with_command(() => {
    expect mark(text, answers, "--capital 1") == CommandResult { stdout: "{expected}\n" }
  })
}

test "with --capital 0, the mistakes are shown but cost nothing" with scenarios {
  answers = "Elle part, l'Espagne attend.\n"
  text = "Elle part. L'espagne attend.\n"
  expected = """
    Marked against the answer on line 1.

    Elle part. [L'espagne]¹ attend.

    1  capital  "L'espagne" should be "l'Espagne"

    Mistake   Count  Each  Lost
    spelling      0     1     0
    accent        0   0.5     0
    capital       1     0     0
    omitted       0     1     0
    extra         0     1     0
    order         0   0.5     0
    total         1           0

    Score: 20 / 20
    """
  with_command(() => {
    expect mark(text, answers, "--capital 0") == CommandResult { stdout: "{expected}\n" }
  })
}

test "capitals count against a key" with scenarios {
  answers = "Marie a perdu sa \{clé|clef}\nà Lyon.\n"
  text = "Marie a perdu sa clef à lyon.\n"
  expected = """
    Marked against the key, the best of 2 readings.

    Marie a perdu sa clef à [lyon]¹.

    1  capital  "lyon" should be "Lyon"

    Mistake   Count  Each  Lost
    spelling      0     1     0
    accent        0   0.5     0
    capital       1     1     1
    omitted       0     1     0
    extra         0     1     0
    order         0   0.5     0
    total         1           1

    Score: 19 / 20
    """
  with_command(() => {
    expect mark(text, answers, "--key --capital 1") == CommandResult { stdout: "{expected}\n" }
  })
}

test "capitals count in other scripts" with scenarios {
  answers = "Я живу в Москве.\n"
  text = "Я живу в москве.\n"
  expected = """
    Marked against the answer on line 1.

    Я живу в [москве]¹.

    1  capital  "москве" should be "Москве"

    Mistake   Count  Each  Lost
    spelling      0     1     0
    accent        0   0.5     0
    capital       1     2     2
    omitted       0     1     0
    extra         0     1     0
    order         0   0.5     0
    total         1           2

    Note: accents are told from spelling only on Latin letters.

    Score: 18 / 20
    """
  with_command(() => {
    expect mark(text, answers, "--capital 2") == CommandResult { stdout: "{expected}\n" }
  })
}

test "--capital has the limits of the other penalties, and is in the help" with scenarios {
  (text, answers) = ("examples/learner.txt", "examples/answers.txt")
  with_examples(() => {
    expect run_command("{text} {answers} --capital 0.125")
      == refusal("--capital has to be a number with at most 2 decimal places (see --help)")
    expect run_command("{text} {answers} --capital {each("-1", "1000000.01")}")
      == refusal("--capital: must be from 0 to 1000000 (see --help)")
    expect mark("paris", "Paris", "--capital 1000000").stdout.ends_with(" 0 / 20\n")
    expect run_command("--help").stdout.contains("--capital N   penalty for a word with wrong cap")
  })
}

test "no keyboard changes what capitals cost" (keys: List<Keystroke>) with scenarios {
  // The second keyboard's own capitals make the answer's differ from the text's.
  texts = [on_first_keyboard(keys), with_the_same_capitals(keys)].map(it => "{it} fin")
  answer = "{on_second_keyboard(keys)} fin"
  options = "--out-of 1000 --capital 1"
  with_command(() => {
    expect tally_in(mark(texts[0], answer, options)) == tally_in(mark(texts[1], answer, options))
    expect tally_in(mark(answer, texts[0], options)) == tally_in(mark(answer, texts[1], options))
    expect tally_in(mark(texts[1], texts[0], options)) == "1000 / 1000\n"
  })
}

test "quotation marks at an apostrophe cost nothing" with scenarios {
  (text, answers) = each(
    ("Il lit l'Odyssée.", "Il lit l'« Odyssée »."),
    ("Titanic's", `"Titanic"'s`),
    (`l'"Odyssée"`, "l'Odyssée"),
  )
  with_command(() => {
    expect mark(text, answers, each("", "--key", "--capital 1")).stdout
      .ends_with("\nScore: 20 / 20\n")
  })
}

test "a correction names a word without its quotation marks" with scenarios {
  answers = "Il lit l'« Odyssée » et dit qu’« il viendra ».\n"
  (text, marked) = each(
    ("Il lit l'Odyssee et dit qu'il viendra.\n", "Il lit [l'Odyssee]¹ et dit qu'il viendra."),
    ("Il lit l'“Odyssee” et dit qu'il viendra.\n", "Il lit [l'“Odyssee]¹” et dit qu'il viendra."),
  )
  expected = """
    Marked against the answer on line 1.

    {marked}

    1  accent  "l'Odyssee" should be "l'Odyssée"

    Mistake   Count  Each  Lost
    spelling      0     1     0
    accent        1   0.5   0.5
    omitted       0     1     0
    extra         0     1     0
    order         0   0.5     0
    total         1         0.5

    Score: 19.5 / 20
    """
  with_command(() => {
    expect mark(text, answers) == CommandResult { stdout: "{expected}\n" }
  })
}

test "the marked copy keeps the learner's quotation marks" with scenarios {
  answers = "The bowls are the dogs', said Titanic's cook, who reads l'Odyssée.\n"
  text = "\"The bowls are the dogs'\" said “Titanic”'s cook, who reads l'« Odyssée ».\n"
  with_command(() => {
    expect mark(text, answers) == CommandResult {
      stdout: "Marked against the answer on line 1.\n\n{text}\nNo mistakes.\n\nScore: 20 / 20\n",
    }
  })
}

test "a move in a copy without accents is one move" with scenarios {
  expected = """
    Marked against the answer on line 1.

    Il [a]¹ lui [demande]² [a]³ boire.

    1  order   "a" belongs after "lui"
    2  accent  "demande" should be "demandé"
    3  accent  "a" should be "à"

    Mistake   Count  Each  Lost
    spelling      0     1     0
    accent        2   0.5     1
    omitted       0     1     0
    extra         0     1     0
    order         1   0.5   0.5
    total         3         1.5

    Score: 18.5 / 20
    """
  with_command(() => {
    expect mark("Il a lui demande a boire.\n", "Il lui a demandé à boire.\n")
      == CommandResult { stdout: "{expected}\n" }
    options = each("", "--key", "--capital 1")
    expect mark("Hier, a il parle a sa mere.", "Hier, il a parlé à sa mère.", options).stdout
      .ends_with("\nScore: 18 / 20\n")
  })
}

test "a key with a slip that would mark a right copy wrong is refused" with scenarios {
  (key, line) = each(
    ("Sur l'\{île | ile}, il achète\nun paquet \{de |d'}ouate.\n", 2),
    (`so{ |}dass`, 1),
    ("Ce matin,\n\nje suis \{Marie-Ève=parti|partie} et je suis \{Marie-Ève=rentré|rentrée}.\n", 3),
    (`{moi=parti|moi=partie} {moi=rentré|moi=rentrée}`, 1),
  )
  with_command(() => {
    run = mark("Sur l'ile, il achète un paquet de ouate.\n", key, "--key")
    expect run.exit_code == 2 and run.stdout == ""
    expect run.stderr.starts_with("dictation: line {line} of the key has a choice with ")
  })
}

test "a repeated word that's moved, omitted or extra brings no false capital" with scenarios {
  (text, answers, score) = each(
    ("Rose, Rose porte une robe.", "Rose porte une robe rose.", "19.5"),
    ("Kennen Sie sie gut?", "Sie kennen Sie gut.", "19.5"),
    ("Ich weiß, dass sie kennen.", "Ich weiß, dass Sie sie kennen.", "19"),
    ("Il pleut, Il il part.", "Il pleut, il part.", "19"),
  )
  with_command(() => {
    expect mark(text, answers, each("--capital 1", "--capital 1 --key")).stdout
      .ends_with("\nScore: {score} / 20\n")
  })
}

test "the copy that has moved is the one whose capital is free" with scenarios {
  expected = """
    Marked against the answer on line 1.

    [Rose]¹, Rose porte une robe.

    1  order  "Rose" belongs after "robe"

    Mistake   Count  Each  Lost
    spelling      0     1     0
    accent        0   0.5     0
    capital       0     1     0
    omitted       0     1     0
    extra         0     1     0
    order         1   0.5   0.5
    total         1         0.5

    Score: 19.5 / 20
    """
  with_command(() => {
    expect mark("Rose, Rose porte une robe.\n", "Rose porte une robe rose.\n", "--capital 1")
      == CommandResult { stdout: "{expected}\n" }
  })
}

test "the copy that's omitted is the one whose capitals aren't there" with scenarios {
  expected = """
    Marked against the answer on line 1.

    Ich weiß, dass […]¹ sie kennen.

    1  omitted  "Sie" is missing

    Mistake   Count  Each  Lost
    spelling      0     1     0
    accent        0   0.5     0
    capital       0     1     0
    omitted       1     1     1
    extra         0     1     0
    order         0   0.5     0
    total         1           1

    Score: 19 / 20
    """
  with_command(() => {
    expect mark("Ich weiß, dass sie kennen.\n", "Ich weiß, dass Sie sie kennen.\n", "--capital 1")
      == CommandResult { stdout: "{expected}\n" }
  })
}

test "one move or two capitals, whichever costs less, beside an omission too" with scenarios {
  text = "Wenn sie Sie sehen, winken wir. Ich weiß, dass sie kennen."
  answers = "Wenn Sie sie sehen, winken wir. Ich weiß, dass Sie sie kennen."
  with_command(() => {
    expect mark(text, answers, "--capital 1").stdout.ends_with("\nScore: 18.5 / 20\n")
    expect mark(text, answers, "--capital 0.1").stdout.ends_with("\nScore: 18.8 / 20\n")
  })
}

test "a word in capitals pays only for its accent" with scenarios {
  (text, answers) = each(
    ("JOYEUX NOEL", "JOYEUX NOËL"),
    ("POETE", "POÈTE"),
    ("ZOE", "ZOÉ"),
    ("COÉFFICIENT", "COEFFICIENT"),
  )
  with_command(() => {
    expect mark(text, answers, "--capital 1").stdout.ends_with("\nScore: 19.5 / 20\n")
  })
}

test "an Œ may be typed as OE beside words in capitals" with scenarios {
  answers = "JOYEUX NOËL, ma sœur ZOÉ ! Œuvre de paix.\n"
  text = "JOYEUX NOEL, ma soeur ZOE ! OEuvre de paix.\n"
  expected = """
    Marked against the answer on line 1.

    JOYEUX [NOEL]¹, ma soeur [ZOE]² ! OEuvre de paix.

    1  accent  "NOEL" should be "NOËL"
    2  accent  "ZOE" should be "ZOÉ"

    Mistake   Count  Each  Lost
    spelling      0     1     0
    accent        2   0.5     1
    capital       0     1     0
    omitted       0     1     0
    extra         0     1     0
    order         0   0.5     0
    total         2           1

    Score: 19 / 20
    """
  with_command(() => {
    expect mark(text, answers, "--capital 1") == CommandResult { stdout: "{expected}\n" }
  })
}

test "the penalties choose the answer, and lines with no words aren't answers" with scenarios {
  answers = "Il a pris une clé.\n\n---\nIl a pris une petite cle.\n"
  text = "Il a pris une cle.\n"
  expected = """
    Marked against the answer on line 4, the best of 2.

    Il a pris une […]¹ cle.

    1  omitted  "petite" is missing

    Mistake   Count  Each  Lost
    spelling      0     1     0
    accent        0     2     0
    omitted       1     1     1
    extra         0     1     0
    order         0   0.5     0
    total         1           1

    Score: 19 / 20
    """
  with_command(() => {
    expect mark(text, answers, "--accent 2") == CommandResult { stdout: "{expected}\n" }
  })
}

test "an empty text has every word omitted, and the score stops at zero" with scenarios {
  answers = "Il pleut fort.\n"
  text = ""
  expected = """
    Marked against the answer on line 1.

    […]¹ […]² […]³

    1  omitted  "Il" is missing
    2  omitted  "pleut" is missing
    3  omitted  "fort" is missing

    Mistake   Count  Each  Lost
    spelling      0     1     0
    accent        0   0.5     0
    omitted       3     2     6
    extra         0     1     0
    order         0   0.5     0
    total         3           6

    Score: 0 / 5
    """
  with_command(() => {
    expect mark(text, answers, "--omitted 2 --out-of 5") == CommandResult { stdout: "{expected}\n" }
  })
}

test "a word that's moved and misspelled pays for both, under one number" with scenarios {
  answers = "Demain, l'élève ira à l'école.\n"
  text = "L'élève ira à l’école demin.\n"
  expected = """
    Marked against the answer on line 1.

    L'élève ira à l’école [demin]¹.

    1  spelling  "demin" should be "Demain"
    1  order     "demin" belongs at the start

    Mistake   Count  Each  Lost
    spelling      1     1     1
    accent        0   0.5     0
    omitted       0     1     0
    extra         0     1     0
    order         1   0.5   0.5
    total         2         1.5

    Score: 18.5 / 20
    """
  with_command(() => {
    expect mark(text, answers) == CommandResult { stdout: "{expected}\n" }
  })
}

test "two words that are run together are a misspelling and an omission" with scenarios {
  answers = "Il se lève de bonne heure.\n"
  text = "Il se lève de bonheur.\n"
  expected = """
    Marked against the answer on line 1.

    Il se lève de [bonheur]¹ […]².

    1  spelling  "bonheur" should be "bonne"
    2  omitted   "heure" is missing

    Mistake   Count  Each  Lost
    spelling      1     1     1
    accent        0   0.5     0
    omitted       1     1     1
    extra         0     1     0
    order         0   0.5     0
    total         2           2

    Score: 18 / 20
    """
  with_command(() => {
    expect mark(text, answers) == CommandResult { stdout: "{expected}\n" }
  })
}

test "one wrong capital beside another copy of the word is shown as a capital" with scenarios {
  answers = "Nous nous levons tard.\n"
  text = "Nous Nous levons tard.\n"
  expected = """
    Marked against the answer on line 1.

    Nous [Nous]¹ levons tard.

    1  capital  "Nous" should be "nous"

    Mistake   Count  Each  Lost
    spelling      0     1     0
    accent        0   0.5     0
    capital       1     1     1
    omitted       0     1     0
    extra         0     1     0
    order         0   0.5     0
    total         1           1

    Score: 19 / 20
    """
  with_command(() => {
    expect mark(text, answers, "--capital 1") == CommandResult { stdout: "{expected}\n" }
  })
}

test "two copies that have changed places are shown as capitals if that costs less" with scenarios {
  answers = "Wenn Sie sie sehen, winken wir.\n"
  text = "Wenn sie Sie sehen, winken wir.\n"
  expected = """
    Marked against the answer on line 1.

    Wenn [sie]¹ [Sie]² sehen, winken wir.

    1  capital  "sie" should be "Sie"
    2  capital  "Sie" should be "sie"

    Mistake   Count  Each  Lost
    spelling      0     1     0
    accent        0   0.5     0
    capital       2   0.1   0.2
    omitted       0     1     0
    extra         0     1     0
    order         0   0.5     0
    total         2         0.2

    Score: 19.8 / 20
    """
  with_command(() => {
    expect mark(text, answers, "--capital 0.1") == CommandResult { stdout: "{expected}\n" }
  })
}

test "a choice may lose its space against another choice" with scenarios {
  answers = "Un peu \{de |d'}\{ouate|eau}.\n"
  text = "Un peu d'eau.\n"
  expected = """
    Marked against the key, the best of 4 readings.

    Un peu d'eau.

    No mistakes.

    Score: 20 / 20
    """
  with_command(() => {
    expect mark(text, answers, "--key") == CommandResult { stdout: "{expected}\n" }
  })
}

test "a file of answers with no words is refused" with scenarios {
  answers = "\n...\n"
  text = "Il pleut.\n"
  with_command(() => {
    expect mark(text, answers) == refusal("the file of accepted answers has no words in it")
  })
}
