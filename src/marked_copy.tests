import ./marking { mark_words }
import ./passage { read_passage }

fn marked(written: Str, answer: Str) -> MarkedCopy {
  passage = read_passage(written)
  expected = read_passage(answer).words
  MarkedCopy(passage, expected, mark_words(passage.words, expected))
}

test "a perfect copy keeps its punctuation and its lines" {
  expect marked("« E\u{301}coute,\r\nil pleut ! »\n", "écoute il pleut").text
    == "« Écoute,\nil pleut ! »"
}

test "each marked word has a number, which its corrections share" {
  expect marked("euh, le peti chat dort ete", "Été le petit chat noir dort") == MarkedCopy {
    text: "[euh]¹, le [peti]² chat […]³ dort [ete]⁴",
    corrections: [
      Correction { number: 1, kind: :extra, advice: `"euh" isn't needed` },
      Correction { number: 2, kind: :spelling, advice: `"peti" should be "petit"` },
      Correction { number: 3, kind: :omitted, advice: `"noir" is missing` },
      Correction { number: 4, kind: :accent, advice: `"ete" should be "Été"` },
      Correction { number: 4, kind: :order, advice: `"ete" belongs at the start` },
    ],
  }
}

expect marked("fort il pleut", "il pleut fort").corrections[0].advice
  == `"fort" belongs after "pleut"`

test "no correction has the quotation marks at an apostrophe, and the marked copy has them all" {
  shown = marked("d'«\u{a0}ici » l'« eau » « c »'est j'„ai“", "l'« eau » « c »'est d'“ici” « A »'s")
  expect shown.text == "[d'«\u{a0}ici]¹ » l'« eau » « c »'est [j'„ai]²“"
  expect shown.corrections.map(correction => correction.advice)
    == [`"d'ici" belongs after "c'est"`, `"j'ai" should be "A's"`]
  expect marked("", "l'« eau »").corrections[0].advice == `"l'eau" is missing`
}

test "an omission is shown on its own side of the punctuation" {
  answer = "Hier il pleut fort. Alors je dors bien."
  expect marked("« Il pleut. Je dors. »", answer).text
    == "« […]¹ Il pleut […]². […]³ Je dors […]⁴. »"
  expect marked("", "il pleut").text == "[…]¹ […]²"
}

expect superscript(1230456789) == "¹²³⁰⁴⁵⁶⁷⁸⁹"
expect marked("il\u{1b}\tpleut", "il pleut").text == "il\u{fffd} pleut"

table Sample | text: Str {
  a          | "a"
  a_grave    | "à,"
  chat       | "chat"
  chats      | "chats."
  dort       | "dort"
}

test "each mistake that's charged has one correction" (
  written: List<Sample>,
  answer: List<Sample>,
) {
  passage = read_passage(written.map(sample => sample.text).join(" "))
  expected = read_passage(answer.map(sample => sample.text).join(" ")).words
  marking = mark_words(passage.words, expected)
  corrections = MarkedCopy(passage, expected, marking).corrections
  for kind in Kind.all {
    expect corrections.count(correction => correction.kind == kind) == marking.count(kind)
  }
}

test "a word's capitals are corrected after its accents, and before its place" {
  (passage, expected) = (read_passage("Il voit bien eric"), read_passage("Il Éric voit bien").words)
  marking = mark_words(passage.words, expected, :charged)
  expect MarkedCopy(passage, expected, marking).corrections == [
    Correction { number: 1, kind: :accent, advice: `"eric" should be "Éric"` },
    Correction { number: 1, kind: :capital, advice: `"eric" should be "Éric"` },
    Correction { number: 1, kind: :order, advice: `"eric" belongs after "Il"` },
  ]
}
