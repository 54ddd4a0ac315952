import ./helpers { capitals, spellings }

fn shown(text: Str) -> List<Text> { read_passage(text).words.map(word => word.shown) }

test "punctuation, hyphens and any kind of space separate words" {
  expect shown("« Peut-être,\u{a0}dit-il…\r\nen 1984 ! »")
    == ["Peut", "être", "dit", "il", "en", "1984"]
  expect shown(each("", " \n", "?!", "\u{301}", "'")).is_empty()
}

test "an apostrophe is part of a word only between letters" {
  expect shown("'l’école' isn't the dogs' ''x") == ["l’école", "isn't", "the", "dogs", "x"]
}

// One character of each kind that may stand between two letters.
const signs = ['\'', '"', '«', '»', ' ', ',']

fn gaps_of_length(length: Int) -> List<List<Char>> {
  if length == 0 { return [[]] }
  gaps_of_length(length - 1).flat_map(gap => signs.map(sign => gap + [sign]))
}

// What's left of a gap without its quotation marks, and the spaces just inside its guillemets.
fn unquoted(gap: [Char]) -> Text {
  var left = ""
  for at, c in gap {
    is_padding =
      gap[..at].last_where(it => it != ' ') == '«' or gap[at..].first_where(it => it != ' ') == '»'
    if c is not '"' | '«' | '»' and not (c == ' ' and is_padding) { left.push_char(c) }
  }

  left
}

test "two letters are one word just where an apostrophe joins them, quotation marks aside" {
  for gap in gaps_of_length(each(1..=5)) {
    plain = if unquoted(gap) == "'" { "l'a" } else { "l a" }
    expect spellings("l{gap.map(c => "{c}").join("")}a") == spellings(plain)
  }
}

test "no quotation marks around any part of a word change how it's read" {
  space = each("", " ", "\u{a0}", "\u{202f}\u{200b} ", "\r\n")
  (open, close) = each(
    ("«{space}", "{space}»"),
    ("\"", "\""),
    ("“", "”"),
    ("„", "“"),
    ("\u{ff02}", "\u{ff02}"),
    ("»", "«"),
  )
  (start, end) = each(("l", "Île"), ("Ẹ\u{301}", "s"), ("1", "2"))
  apostrophe = each("'", "’", "ʼ")
  plain = "{start}'{end}"
  for left in [start, "{open}{start}{close}"] {
    for right in [end, "{open}{end}{close}", "«{open}{end}{close}»"] {
      quoted = "{left}{apostrophe}{right}"
      expect spellings(quoted) == spellings(plain) and capitals(quoted) == capitals(plain)
    }
  }
}

test "a middle dot is part of a word only between two l's" {
  expect shown("col·lecció COL·LEGI étudiant·e sol· ·la mil·e")
    == ["col·lecció", "COL·LEGI", "étudiant", "e", "sol", "la", "mil", "e"]
}

test "the words and what's between them make up all that's visible" (text: Text) {
  passage = read_passage(text)
  rebuilt = passage.words.map(word => word.before + word.shown).join("") + passage.ending
  var visible = ""
  for c in text.chars {
    if not unicode.is_default_ignorable(c) {
      visible.add(if c is 'ŀ' | 'Ŀ' | 'ŉ' { unicode.nfkd("{c}") } else { "{c}" })
    }
  }

  expect unicode.nfd(rebuilt) == unicode.nfd(visible)
}
