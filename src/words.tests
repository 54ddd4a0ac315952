import ./keyboards { Keystroke, Piece, on_first_keyboard, on_second_keyboard }

fn shown(text: Str) -> List<Text> { read_passage(text).words.map(word => word.shown) }
fn spellings(text: Str) -> List<List<Char>> { read_passage(text).words.map(word => word.spelling) }
fn letters(text: Str) -> List<List<Char>> { read_passage(text).words.map(word => word.letters) }

test "punctuation, hyphens and any kind of space separate words" {
  expect shown("« Peut-être,\u{a0}dit-il…\r\nen 1984 ! »")
    == ["Peut", "être", "dit", "il", "en", "1984"]
  expect shown(each("", " \n", "?!", "\u{301}", "'")).is_empty()
}

test "an apostrophe is part of a word only between letters" {
  expect shown("'l’école' isn't the dogs' ''x") == ["l’école", "isn't", "the", "dogs", "x"]
}

// One character of each kind that may stand between two letters.
const signs = ['\'', '"', '«', '»', ' ', ',']

fn gaps_of_length(length: Int) -> List<List<Char>> {
  if length == 0 { return [[]] }
  gaps_of_length(length - 1).flat_map(gap => signs.map(sign => gap + [sign]))
}

// What's left of a gap without its quotation marks, and the spaces just inside its guillemets.
fn unquoted(gap: [Char]) -> Text {
  var left = ""
  for at, c in gap {
    is_padding =
      gap[..at].last_where(it => it != ' ') == '«' or gap[at..].first_where(it => it != ' ') == '»'
    if c is not '"' | '«' | '»' and not (c == ' ' and is_padding) { left.push_char(c) }
  }

  left
}

test "two letters are one word just where an apostrophe joins them, quotation marks aside" {
  for gap in gaps_of_length(each(1..=5)) {
    plain = if unquoted(gap) == "'" { "l'a" } else { "l a" }
    expect spellings("l{gap.map(c => "{c}").join("")}a") == spellings(plain)
  }
}

test "no quotation marks around any part of a word change how it's read" {
  space = each("", " ", "\u{a0}", "\u{202f}\u{200b} ", "\r\n")
  (open, close) = each(
    ("«{space}", "{space}»"),
    ("\"", "\""),
    ("“", "”"),
    ("„", "“"),
    ("\u{ff02}", "\u{ff02}"),
    ("»", "«"),
  )
  (start, end) = each(("l", "Île"), ("Ẹ\u{301}", "s"), ("1", "2"))
  apostrophe = each("'", "’", "ʼ")
  plain = "{start}'{end}"
  for left in [start, "{open}{start}{close}"] {
    for right in [end, "{open}{end}{close}", "«{open}{end}{close}»"] {
      quoted = "{left}{apostrophe}{right}"
      expect spellings(quoted) == spellings(plain) and capitals(quoted) == capitals(plain)
    }
  }
}

test "a middle dot is part of a word only between two l's" {
  expect shown("col·lecció COL·LEGI étudiant·e sol· ·la mil·e")
    == ["col·lecció", "COL·LEGI", "étudiant", "e", "sol", "la", "mil", "e"]
}

test "capitals don't count" {
  expect spellings("ÉTÉ Œuf İzmir STRAẞE") == spellings("été œuf izmir straße")
}

test "the ways to encode a letter are spelled alike" {
  (one, other) = each(
    ("été", "e\u{301}te\u{301}"),
    ("Việt", "Vie\u{302}\u{323}t"),
    ("Việt", "Vie\u{323}\u{302}t"),
    ("Việt", "Viê\u{323}t"),
    ("Ångström", "\u{212b}ngstro\u{308}m"),
    ("fin", "ﬁn"),
    ("ijs", "ĳs"),
    ("été", "ｅ\u{301}ｔé"),
    ("cœur", "coeur"),
    ("col·lecció", "coŀlecció"),
    ("col·lecció", "COĿLECCIÓ"),
    ("col·lecció", "col•lecció"),
    ("col·lecció", "coｌ·ｌecció"),
    ("'n", "ŉ"),
    ("XIV", "ⅩⅣ"),
    ("științe", "ştiinţe"),
    ("smør", "smo\u{338}r"),
    ("Łódź", "L\u{337}ódź"),
    ("ķirsis", "k\u{326}irsis"),
    ("ĵaŭdo", "ȷ\u{302}aŭdo"),
    ("naïf", "naı\u{308}f"),
    ("il", "ı\u{307}l"),
    ("į\u{301}", "į\u{307}\u{301}"),
    ("l'eau", "l’eau"),
    ("l'eau", "lʼeau"),
    ("l'eau", "l´eau"),
    ("l'eau", "l\u{ff40}eau"),
    ("o‘zbek", "oʻzbek"),
    ("dictée", "\u{feff}dic\u{ad}te\u{200d}\u{301}e"),
  )
  expect spellings(one).size == 1
  expect spellings(one) == spellings(other)
}

test "a text is spelled alike on any two keyboards" (keys: List<Keystroke>) {
  expect spellings(on_first_keyboard(keys)) == spellings(on_second_keyboard(keys))
}

test "each way to type a piece is spelled alike between any two neighbors" {
  for piece in Piece.all {
    ways = piece.all_ways()
    for left in Piece.all {
      for right in Piece.all {
        (before, after) = (left.all_ways()[0], right.all_ways()[0])
        usual = spellings("l{before}{ways[0]}{after}l")
        for way in ways[1..] { expect spellings("l{before}{way}{after}l") == usual }
      }
    }
  }
}

test "any letter that's read as accented can be typed as its base letter and combining marks" {
  marks = List.filled_by(0x70, at => "{Char.of(u32(0x300 + at)) else panic("not a character")}")
  for code in 0xc0..0x1f00 {
    letter = "{Char.of(u32(code)) else panic("there are no surrogates in this range")}"
    [[base]] = letters(letter) else continue
    if unicode.nfd(letter) != letter or spellings(letter) == [[base]] { continue }

    // No mark takes a dot away, and a few letters only stand for a letter and its marks.
    if letter == "ı" or unicode.nfkd(letter) != letter { continue }
    expect marks.any(mark => spellings("{base}{mark}") == spellings(letter))
  }
}

test "a letter that's printed with a comma below may be typed with a comma or a cedilla" {
  for letter in "ģķļņŗșțĢĶĻŅŖȘȚ".chars {
    base = unicode.nfd("{letter}")[..1]
    expect spellings("{base}{each("\u{326}", "\u{327}")}") == spellings("{letter}")
  }
}

test "an accent changes the spelling, but not the letters" {
  (accented, plain) = each(
    ("àâäçéèêëîïôùûüÿ", "aaaceeeeiiouuuy"),
    ("señor", "senor"),
    ("Łódź", "lodz"),
    ("smørbrød", "smorbrod"),
    ("Đường", "duong"),
    ("ışık", "isik"),
    ("žluťoučký", "zlutoucky"),
  )
  expect spellings(accented) != spellings(plain)
  expect letters(accented) == spellings(plain)
}

test "different letters stay different" {
  (one, other) = each(("Maße", "Masse"), ("its", "it's"), ("мой", "мои"), ("कि", "क"))
  expect letters(one) != letters(other)
}

test "the words and what's between them make up all that's visible" (text: Text) {
  passage = read_passage(text)
  rebuilt = passage.words.map(word => word.before + word.shown).join("") + passage.ending
  var visible = ""
  for c in text.chars {
    if not unicode.is_default_ignorable(c) {
      visible.add(if c is 'ŀ' | 'Ŀ' | 'ŉ' { unicode.nfkd("{c}") } else { "{c}" })
    }
  }

  expect unicode.nfd(rebuilt) == unicode.nfd(visible)
}

test "every precomposed Latin letter is its base letter with an accent" {
  for code in 0xc0..0x1f00 {
    letter = "{Char.of(u32(code)) else panic("there are no surrogates in this range")}"
    parts = unicode.nfd(letter)
    if parts == letter or not parts[0].is_letter() { continue }
    base = parts[..1]
    expect letters(letter) == spellings(base)
    expect spellings(letter) == spellings(parts)
    if letter != "İ" { expect spellings(letter) != spellings(base) }
  }
}

test "every full-width character is read as the ASCII one" {
  for code in 0xff01..0xff5f {
    wide = "{Char.of(u32(code)) else panic("there are no surrogates in this range")}"
    narrow = unicode.nfkd(wide)
    for before in ["", "l"] {
      for after in ["", "l"] {
        expect spellings("{before}{wide}{after}") == spellings("{before}{narrow}{after}")
      }
    }
  }
}

test "every Latin letter is read as the plain characters that Unicode says it stands for" {
  for code in 0x80..0x20000 {
    c = Char.of(u32(code)) else continue
    if unicode.script(c) is not :latin { continue }
    plain = unicode.nfkd("{c}")
    for before in ["", "a", "l", "l·", "l'"] {
      for after in ["", "a", "l", "·l", "'s", "\u{301}"] {
        expect spellings("{before}{c}{after}") == spellings("{before}{plain}{after}")
      }
    }
  }
}

// For each word, the positions of its capitals.
fn capitals(text: Str) -> List<List<Int>> {
  read_passage(text).words.map(word => {
    List.filled_by(word.capitals.size, at => Int(at)).filter(at => word.capitals[at] == :capital)
  })
}

test "capitals are found by their places among a word's letters" {
  expect capitals("été Été l'Italie McDo 3D") == [[], [0], [1], [0, 2], [0]]
  expect capitals("МоскВа Ἀθῆναι Երևան 東京") == [[0, 4], [0], [0], []]
}

test "the ways to encode a capital have the same capitals" {
  (one, other) = each(
    ("ÉtÉ", "E\u{301}tE\u{301}"),
    ("ŒuF", "OEuF"),
    ("ŒuF", "OeuF"),
    ("cœuR", "coeuR"),
    ("ﬁN", "fiN"),
    ("ĲsseL", "IJsseL"),
    ("ǅeP", "DžeP"),
    ("İzmiR", "I\u{307}zmiR"),
    ("ØrE", "O\u{338}rE"),
    ("COĿLEGI", "COL•LEGI"),
    ("XIV", "ⅩⅣ"),
    ("Paris", "Ｐａris"),
    ("l'Eau", "l´Eau"),
    ("l'Eau", "lꞋEau"),
    ("τῳΔ", "τωιΔ"),
  )
  expect spellings(one) == spellings(other) and capitals(one) == capitals(other)
}

test "an accented E after an O isn't half of an Œ" {
  expect capitals("ZOÉ ZOé") == [[0, 1, 2], [0, 1]]
}

test "every capital of any script is told from its small letter, and shifts no later one" {
  for code in 0..0x20000 {
    c = Char.of(u32(code)) else continue
    if not unicode.is_letter(c) or is_apostrophe(c) or unicode.lower_char(c) == c { continue }

    // The last letter is an L, since Ŀ would end the word before any other.
    (big, small) = (capitals("x{c}L")[0], capitals("x{unicode.lower_char(c)}L")[0])
    expect small.size == 1 and big[0] == 1 and big.last() == small.last()
  }
}
