import ./characters { is_apostrophe }
import ./helpers { capitals, spellings }
import ./passage { read_passage }

test "capitals are found by their places among a word's letters" {
  expect capitals("été Été l'Italie McDo 3D") == [[], [0], [1], [0, 2], [0]]
  expect capitals("МоскВа Ἀθῆναι Երևան 東京") == [[0, 4], [0], [0], []]
}

test "the ways to encode a capital have the same capitals" {
  (one, other) = each(
    ("ÉtÉ", "E\u{301}tE\u{301}"),
    ("ŒuF", "OEuF"),
    ("ŒuF", "OeuF"),
    ("cœuR", "coeuR"),
    ("ﬁN", "fiN"),
    ("ĲsseL", "IJsseL"),
    ("ǅeP", "DžeP"),
    ("İzmiR", "I\u{307}zmiR"),
    ("ØrE", "O\u{338}rE"),
    ("COĿLEGI", "COL•LEGI"),
    ("XIV", "ⅩⅣ"),
    ("Paris", "Ｐａris"),
    ("l'Eau", "l´Eau"),
    ("l'Eau", "lꞋEau"),
    ("τῳΔ", "τωιΔ"),
  )
  expect spellings(one) == spellings(other) and capitals(one) == capitals(other)
}

test "an accented E after an O isn't half of an Œ" {
  expect capitals("ZOÉ ZOé") == [[0, 1, 2], [0, 1]]
}

test "every capital of any script is told from its small letter, and shifts no later one" {
  for code in 0..0x20000 {
    c = Char.of(u32(code)) else continue
    if not unicode.is_letter(c) or is_apostrophe(c) or unicode.lower_char(c) == c { continue }

    // The last letter is an L, since Ŀ would end the word before any other.
    (big, small) = (capitals("x{c}L")[0], capitals("x{unicode.lower_char(c)}L")[0])
    expect small.size == 1 and big[0] == 1 and big.last() == small.last()
  }
}

// The written words that have wrong capitals. The two texts have the same words.
fn wrong(text: Str, answer: Str) -> Text {
  (written, expected) = (read_passage(text).words, read_passage(answer).words)
  var found = List<Text>()
  for at, word in written {
    if has_wrong_capitals(written, expected, Pair { written: at, expected: at }) {
      found.push(word.shown)
    }
  }

  found.join(" ")
}

test "any letter in the wrong case makes a word's capitals wrong" {
  word = each("l'italie", "l'ITALIE", "L'Italie", "l'ItaliE")
  expect wrong("vers {word}", "vers l'Italie") == word
  expect wrong("der Hund Spielt", "Der Hund spielt") == "der Spielt"
  expect wrong("в москве, στην αθήνα", "в Москве, στην Αθήνα") == "москве αθήνα"
}

test "accents have no say in capitals" {
  expect wrong("à Eric et eric", "à Éric et Éric") == "eric"
}

test "a first letter may be a capital if the learner's word opens a sentence" {
  expect wrong("Il pleut. Mais L'espagne. L'espagne", "il pleut mais l'Espagne l'Espagne")
    == "L'espagne L'espagne"
  expect wrong("il pleut Mais. MAIS", "il pleut mais mais") == "Mais MAIS"
  expect wrong("2E étage, 2E", "2e étage, 2e") == "2E"
}

test "a first letter may be small if only the answer's word opens a sentence" {
  expect wrong("Il pleut, nous restons", "Il pleut. Nous restons") == ""
  expect wrong("il pleut ! nous restons", "Il pleut. Nous restons") == "il nous"
  expect wrong("Il pleut. paris", "Il pleut, Paris") == "paris"
}

test "a sentence opens after a full stop, a !, a ? or a …, and after nothing else" {
  sign = each(".", " ! ", "?\n", "…", "...", ". » « ", "．", "！", "？", "‼")
  expect wrong("oui{sign}Non", "oui non") == "" and wrong("oui non", "oui{sign}Non") == ""
  other = each(", ", " ; ", " : « ", "\n\n", " — ", " ¿", "。")
  expect wrong("oui{other}Non", "oui non") == "Non" and wrong("oui non", "oui{other}Non") == "non"
}

test "an abbreviation's full stop opens a sentence too" {
  expect wrong("M dupont", "M. Dupont") == ""
  expect wrong("M. dupont", "M. Dupont") == "dupont"
}

test "a ligature's capital costs nothing on any keyboard" {
  typed = each("Œuvre", "OEuvre", "Oeuvre")
  expect wrong("{typed} {typed}", "œuvre {each("Œuvre", "OEuvre", "Oeuvre")}") == ""
  expect wrong("une {typed}", "une œuvre") == typed
}

test "no accent on any letter of a word gives it wrong capitals, whatever cases they are in" {
  alphabet = "abcdefghijklmnopqrstuvwxyzABCDEFGHIJKLMNOPQRSTUVWXYZ"
  (first_accent, second_accent) = each(("\u{301}", ""), ("", "\u{308}"), ("\u{302}", "\u{300}"))
  for first in alphabet.chars {
    for second in alphabet.chars {
      bare = "de X{first}{second}L"
      accented = "de X{first}{first_accent}{second}{second_accent}L"
      expect wrong(bare, accented) == "" and wrong(accented, bare) == ""
    }
  }
}

test "however an Œ is typed, it has the same capitals against any other word" {
  other = each("oe", "oE", "Oe", "OE", "Œ", "œ", "oé", "oÉ", "Oé", "OÉ", "ÔE", "Ôe")
  (word, right) = ("de C{each("OE", "Oe")}UR", "de C{other}UR")
  expect wrong(word, right).is_empty() == wrong("de CŒUR", right).is_empty()
  expect wrong(right, word) == wrong(right, "de CŒUR")
  expect wrong(right, word).is_empty() == other.chars.first().map(unicode.is_upper)
}

test "an e that can't be half of an Œ has to be in the right case" {
  (word, right) = each(("ZOé", "ZOÉ"), ("NOËL", "NOëL"), ("coEur", "cœur"), ("CÔeUR", "CÔEUR"))
  expect wrong(word, right) == word
}

// Each letter comes in both cases.
table Letter | small: Str | big: Str {
  a          | "a"        | "A"
  e_acute    | "é"        | "É"
  elided     | "l'a"      | "L'a"
  o_stroke   | "ø"        | "Ø"
  zhe        | "ж"        | "Ж"
  sigma      | "ς"        | "Σ"
}

// A letter, and whether it's a capital in the learner's word and in the answer's.
type Letters = List<(Letter, Bool, Bool)> where 1 <= it.size <= 4

fn cased(letter: Letter, is_capital: Bool) -> Str {
  if is_capital { letter.big } else { letter.small }
}

test "a word is judged letter by letter, and only its first letter may be free" (
  letters: Letters,
  learner_opens: Bool,
  answer_opens: Bool,
) {
  word = letters.map(((letter, is_capital, _)) => cased(letter, is_capital)).join("")
  right = letters.map(((letter, _, is_capital)) => cased(letter, is_capital)).join("")
  var is_wrong = false
  for at, (_, is_capital, should_be) in letters {
    may_be_capital = should_be or (at == 0 and learner_opens)
    may_be_small = not should_be or (at == 0 and answer_opens and not learner_opens)
    if not (if is_capital { may_be_capital } else { may_be_small }) { is_wrong = true }
  }

  text = "et{if learner_opens { "." } else { "," }} {word}"
  answer = "et{if answer_opens { "?" } else { "" }} {right}"
  expect wrong(text, answer) == if is_wrong { word } else { "" }
}
