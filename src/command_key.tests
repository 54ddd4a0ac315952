// Runs the command on a key with choices.
import unicode
import server/scenarios { CommandResult, run_command }
import ./keyboards { Keystroke, on_first_keyboard, on_second_keyboard }
import ./main { mark, refusal, with_command }

test "a key's paragraphs are one passage" with scenarios {
  key = "Le vent souffle\r\nsur la mer.\r\n\r\nLes bateaux rentrent au port.\r\n"
  text = "Le vent souffle sur la mer. Les bateau rentrent au port.\n"
  expected = """
    Marked against the key.

    Le vent souffle sur la mer. Les [bateau]¹ rentrent au port.

    1  spelling  "bateau" should be "bateaux"

    Mistake   Count  Each  Lost
    spelling      1     1     1
    accent        0   0.5     0
    omitted       0     1     0
    extra         0     1     0
    order         0   0.5     0
    total         1           1

    Score: 19 / 20
    """
  with_command(() => {
    expect mark(text, key, "--key") == CommandResult { stdout: "{expected}\n" }
  })
}

test "any reading of a key gets full marks" with scenarios {
  key = "Je suis allé\{|e} sur l'\{île | ile} avec \{21|vingt et\nun} amis,\navant qu'il \{ne|} pleuve.\n"
  text = "Je suis allée sur l’ile avec vingt et un amis, avant qu'il pleuve.\n"
  expected = """
    Marked against the key, the best of 16 readings.

    Je suis allée sur l’ile avec vingt et un amis, avant qu'il pleuve.

    No mistakes.

    Score: 20 / 20
    """
  with_command(() => {
    expect mark(text, key, "--key") == CommandResult { stdout: "{expected}\n" }
  })
}

test "a key's best reading is marked as an answer is" with scenarios {
  key = "Le \{maître|maitre} a perdu sa \{clé|clef} dans la forêt.\nQuel \{événement|évènement} !\n"
  text = "Le maitre a clef perdu sa dans la foret. Quel evènement !\n"
  expected = """
    Marked against the key, the best of 8 readings.

    Le maitre a [clef]¹ perdu sa dans la [foret]². Quel [evènement]³ !

    1  order   "clef" belongs after "sa"
    2  accent  "foret" should be "forêt"
    3  accent  "evènement" should be "événement"

    Mistake   Count  Each  Lost
    spelling      0     1     0
    accent        2   0.5     1
    omitted       0     1     0
    extra         0     1     0
    order         1   0.5   0.5
    total         3         1.5

    Score: 18.5 / 20
    """
  with_command(() => {
    expect mark(text, key, "--key") == CommandResult { stdout: "{expected}\n" }
  })
}

test "choices with the same name have to agree" with scenarios {
  key = "Je suis \{héros=parti|partie} tôt\net je suis rentré\{Héros=|e} tard, très \{héros=content|contente}.\n"
  text = "Je suis partie tôt et je suis rentré tard, très contente.\n"
  expected = """
    Marked against the key, the best of 2 readings.

    Je suis partie tôt et je suis [rentré]¹ tard, très contente.

    1  spelling  "rentré" should be "rentrée"

    Mistake   Count  Each  Lost
    spelling      1     1     1
    accent        0   0.5     0
    omitted       0     1     0
    extra         0     1     0
    order         0   0.5     0
    total         1           1

    Score: 19 / 20
    """
  with_command(() => {
    expect mark(text, key, "--key") == CommandResult { stdout: "{expected}\n" }
  })
}

test "the penalties choose among a key's readings" with scenarios {
  key = "Il a \{vingt et un|21} ans et je crains qu'il \{ne|} parte.\n"
  text = "Il a ans et je crains qu'il n parte.\n"
  expected = """
    Marked against the key, the best of 4 readings.

    Il a […]¹ ans et je crains qu'il [n]² parte.

    1  omitted  "21" is missing
    2  extra    "n" isn't needed

    Mistake   Count  Each  Lost
    spelling      0     1     0
    accent        0   0.5     0
    omitted       1     1     1
    extra         1  0.25  0.25
    order         0   0.5     0
    total         2        1.25

    Score: 18.75 / 20
    """
  with_command(() => {
    expect mark(text, key, "--key --extra 0.25") == CommandResult { stdout: "{expected}\n" }
  })
}

test "braces and bars in the learner's text are punctuation" with scenarios {
  with_command(() => {
    expect mark(`}un {deux|trois`, `un {deux|2} trois`, "--key").stdout.ends_with("20 / 20\n")
    expect mark(`un {deux|2}`, `un {deux|2}`, "--key").stdout.ends_with("19 / 20\n")
  })
}

test "a choice may lose its space against another choice" with scenarios {
  answers = "Un peu \{de |d'}\{ouate|eau}.\n"
  text = "Un peu d'eau.\n"
  expected = """
    Marked against the key, the best of 4 readings.

    Un peu d'eau.

    No mistakes.

    Score: 20 / 20
    """
  with_command(() => {
    expect mark(text, answers, "--key") == CommandResult { stdout: "{expected}\n" }
  })
}

test "a faulty key is refused, whatever the learner wrote" with scenarios {
  (key, message) = each(
    (
      "Le petit élève\na perdu sa \{clé|clef dans la forêt\navec son \{maître|maitre}.\n",
      "line 2 of the key has a choice that isn't closed",
    ),
    ("un\n\n\{deux}", "line 3 of the key has a choice with only one form"),
    (
      `un paquet {de |d'}ouate`,
      "line 1 of the key has a choice with a space that would be dropped, joining two words. "
        + `Write whole words in it, as in {de ouate|d'ouate}, or remove the space`,
    ),
    (
      `{Marie-Ève=parti|partie}`,
      "line 1 of the key has a choice with an = that doesn't end its name. "
        + `Write just one, after a name of only letters and digits, as in {moi=parti|partie}`,
    ),
    ("un|deux", "line 1 of the key has a | outside a choice"),
    ("un\ndeux}", "line 2 of the key has a } outside a choice"),
    (`{Héros=un|une}`, `line 1 of the key has the only choice named "Héros"`),
    (
      "\{x=un|une}\n\{x=le|la|les}",
      `line 2 of the key has a choice with 3 forms, but the first that's named "x" has 2`,
    ),
    (`{Bonjour|}.`, "the key has a reading with no words in it"),
    (`{un|1} `.repeat(17), "the key has more than 65536 readings"),
  )
  with_command(() => {
    expect mark("Bonjour.\n", key, "--key") == refusal(message)
    expect run_command("nowhere answers --key") == refusal(message)
  })
}

test "a key with a slip that would mark a right copy wrong is refused" with scenarios {
  (key, line) = each(
    ("Sur l'\{île | ile}, il achète\nun paquet \{de |d'}ouate.\n", 2),
    (`so{ |}dass`, 1),
    ("Ce matin,\n\nje suis \{Marie-Ève=parti|partie} et je suis \{Marie-Ève=rentré|rentrée}.\n", 3),
    (`{moi=parti|moi=partie} {moi=rentré|moi=rentrée}`, 1),
  )
  with_command(() => {
    run = mark("Sur l'ile, il achète un paquet de ouate.\n", key, "--key")
    expect run.exit_code == 2 and run.stdout == ""
    expect run.stderr.starts_with("dictation: line {line} of the key has a choice with ")
  })
}

test "without --key, a key is read as answers, and the option is suggested" with scenarios {
  expected = """
    Marked against the answer on line 1.

    Il a la […]¹ clef.

    1  omitted  "clé" is missing

    Mistake   Count  Each  Lost
    spelling      0     1     0
    accent        0   0.5     0
    omitted       1     1     1
    extra         0     1     0
    order         0   0.5     0
    total         1           1

    Score: 19 / 20
    """
  with_command(() => {
    expect mark("Il a la clef.\n", "Il a la \{clé|clef}.\n") == CommandResult {
      stdout: "{expected}\n",
      stderr: "dictation: the answers seem to have choices. If they're a key, add --key\n",
    }
  })
}

test "no keyboard changes the score against a key" (
  text: List<Keystroke>,
  forms: [List<Keystroke>; 3],
) with scenarios {
  // The forms stand apart from the other words, since white space at their ends is dropped.
  keys = [forms.map(on_first_keyboard), forms.map(on_second_keyboard)].map(typed => {
    "\{œ={typed[0]}|{typed[1]}} fin \{OE={typed[2]}|}"
  })

  with_command(() => {
    one = mark(on_first_keyboard(text), keys[0], "--key --out-of 1000")
    other = mark(on_second_keyboard(text), keys[1], "--key --out-of 1000")
    expect one.exit_code == 0 and one.stdout.lines().last() == other.stdout.lines().last()
  })
}

test "the report is the same for a composed and a decomposed key" (
  text: List<Keystroke>,
  pieces: [List<Keystroke>; 3],
) with scenarios {
  (written, typed) = (on_first_keyboard(text), pieces.map(on_first_keyboard))

  // With no hyphen, the key is refused if a letter comes before the brace and a space after it.
  hyphen = each("-", "")
  key = "été {typed[0]}{hyphen}\{é={typed[1]}|}\{É=|{typed[2]}}"
  with_command(() => {
    one = mark(unicode.nfd(written), unicode.nfc(key), "--key")
    expect mark(unicode.nfc(written), unicode.nfd(key), "--key") == one
    if hyphen == "-" { expect one.exit_code == 0 }
  })
}
