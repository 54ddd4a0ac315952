// Runs the real main on a simulated machine, on the examples, the options and input that's refused.
// The files command_*.tests use these helpers for the rest.
import server/scenarios { CommandResult, run_command, write_file }

const examples = embed "../examples/"

// Runs the scene on a simulated machine that has the command, and no files.
pub fn with_command(scene: fn()) { scenarios.run(main, autostart: false, scene) }

fn with_examples(scene: fn()) {
  with_command(() => {
    for (name, bytes) in examples { write_file("examples/{name}", bytes) }
    scene()
  })
}

// Runs the command with the text on standard input, and the answers or the key in a file.
pub fn mark(text: Str, answers: Str, options: Str = "") -> CommandResult {
  write_file("answers", answers)
  run_command("- answers {options}".trim(), input: text)
}

// The report from the tally on, which quotes neither text.
pub fn tally_in(run: CommandResult) -> Text {
  (_, tally) = run.stdout.cut_text("\nMistake ")
  (_, score) = run.stdout.cut_text("\nScore: ")
  tally else score else panic("there's no score")
}

pub fn refusal(message: Str) -> CommandResult {
  CommandResult { exit_code: 2, stderr: "dictation: {message}\n" }
}

test "the example is marked and scored" with scenarios {
  expected = """
    Marked against the answer on line 2, the best of 2.

    Le [peti]¹ élève a perdu [hier]² sa clef dans la [foret]³.
    Il est rentré […]⁴ tard [a]⁵ la [la]⁶ maison.

    1  spelling  "peti" should be "petit"
    2  order     "hier" belongs at the start
    3  accent    "foret" should be "forêt"
    4  omitted   "très" is missing
    5  accent    "a" should be "à"
    6  extra     "la" isn't needed

    Mistake   Count  Each  Lost
    spelling      1     1     1
    accent        2   0.5     1
    omitted       1     1     1
    extra         1     1     1
    order         1   0.5   0.5
    total         6         4.5

    Score: 15.5 / 20
    """
  with_examples(() => {
    expect run_command("examples/learner.txt examples/answers.txt")
      == CommandResult { stdout: "{expected}\n" }
  })
}

test "the example key is marked and scored" with scenarios {
  expected = """
    Marked against the key, the best of 16 readings.

    Hier, le petit élève a perdu sa clef dans la [foret]¹.
    Je suis [partie]² la chercher sur l'ile, avant qu'il pleuve, et je suis rentré très tard.

    1  accent    "foret" should be "forêt"
    2  spelling  "partie" should be "parti"

    Mistake   Count  Each  Lost
    spelling      1     1     1
    accent        1   0.5   0.5
    omitted       0     1     0
    extra         0     1     0
    order         0   0.5     0
    total         2         1.5

    Score: 18.5 / 20
    """
  with_examples(() => {
    expect run_command("examples/key_learner.txt examples/key.txt --key")
      == CommandResult { stdout: "{expected}\n" }
  })
}

test "the example for capitals is marked and scored" with scenarios {
  expected = """
    Marked against the answer on line 1.

    Hier, [eric]¹ a quitté [l'ITALIE]².

    1  accent   "eric" should be "Éric"
    1  capital  "eric" should be "Éric"
    2  capital  "l'ITALIE" should be "l'Italie"

    Mistake   Count  Each  Lost
    spelling      0     1     0
    accent        1   0.5   0.5
    capital       2  0.25   0.5
    omitted       0     1     0
    extra         0     1     0
    order         0   0.5     0
    total         3           1

    Score: 19 / 20
    """
  text = "Hier, eric a quitté l'ITALIE.\n"
  with_examples(() => {
    expect run_command("- examples/capitals.txt --capital 0.25", input: text)
      == CommandResult { stdout: "{expected}\n" }
  })
}

test "each option sets its own amount" with scenarios {
  with_command(() => {
    (text, option, score) = each(
      ("b c d a", "--order 7", "13 / 20"),
      ("aa b c d", "--spelling 7", "13 / 20"),
      ("à b c d", "--accent 7", "13 / 20"),
      ("b c d", "--omitted 7", "13 / 20"),
      ("a a b c d", "--extra 7", "13 / 20"),
      ("", "--out-of 100", "96 / 100"),
      ("", "--omitted 7", "0 / 20"),
    )
    expect mark(text, "a b c d", option).stdout.ends_with("\nScore: {score}\n")
  })
}

test "--capital has the limits of the other penalties, and is in the help" with scenarios {
  (text, answers) = ("examples/learner.txt", "examples/answers.txt")
  with_examples(() => {
    expect run_command("{text} {answers} --capital 0.125")
      == refusal("--capital has to be a number with at most 2 decimal places (see --help)")
    expect run_command("{text} {answers} --capital {each("-1", "1000000.01")}")
      == refusal("--capital: must be from 0 to 1000000 (see --help)")
    expect mark("paris", "Paris", "--capital 1000000").stdout.ends_with(" 0 / 20\n")
    expect run_command("--help").stdout.contains("--capital N   penalty for a word with wrong cap")
  })
}

test "input that can't be marked is refused, with no score" with scenarios {
  (text, answers) = ("examples/learner.txt", "examples/answers.txt")
  with_examples(() => {
    latin_1: List<u8> = [0xe9, 't', 0xe9]
    write_file("old", latin_1)
    write_file("blank", "\n...\n")
    expect run_command("old {answers}") == refusal(`"old": it isn't UTF-8 text`)
    expect run_command("- {answers}", input: latin_1)
      == refusal("standard input: it isn't UTF-8 text")
    expect run_command("{text} nowhere") == refusal(`"nowhere": no such file or folder`)
    expect run_command("{text} blank") == refusal("the file of accepted answers has no words in it")
    expect run_command("{text} {answers} --order -1")
      == refusal("--order: must be from 0 to 1000000 (see --help)")
    expect run_command("{text} {answers} --accent 0.125")
      == refusal("--accent has to be a number with at most 2 decimal places (see --help)")
  })
}

test "a file of answers with no words is refused" with scenarios {
  answers = "\n...\n"
  text = "Il pleut.\n"
  with_command(() => {
    expect mark(text, answers) == refusal("the file of accepted answers has no words in it")
  })
}
