import ./helpers { spellings }
import ./keyboards { Keystroke, Piece, on_first_keyboard, on_second_keyboard }
import ./passage { read_passage }

fn letters(text: Str) -> List<List<Char>> { read_passage(text).words.map(word => word.letters) }

test "capitals don't count" {
  expect spellings("ÉTÉ Œuf İzmir STRAẞE") == spellings("été œuf izmir straße")
}

test "the ways to encode a letter are spelled alike" {
  (one, other) = each(
    ("été", "e\u{301}te\u{301}"),
    ("Việt", "Vie\u{302}\u{323}t"),
    ("Việt", "Vie\u{323}\u{302}t"),
    ("Việt", "Viê\u{323}t"),
    ("Ångström", "\u{212b}ngstro\u{308}m"),
    ("fin", "ﬁn"),
    ("ijs", "ĳs"),
    ("été", "ｅ\u{301}ｔé"),
    ("cœur", "coeur"),
    ("col·lecció", "coŀlecció"),
    ("col·lecció", "COĿLECCIÓ"),
    ("col·lecció", "col•lecció"),
    ("col·lecció", "coｌ·ｌecció"),
    ("'n", "ŉ"),
    ("XIV", "ⅩⅣ"),
    ("științe", "ştiinţe"),
    ("smør", "smo\u{338}r"),
    ("Łódź", "L\u{337}ódź"),
    ("ķirsis", "k\u{326}irsis"),
    ("ĵaŭdo", "ȷ\u{302}aŭdo"),
    ("naïf", "naı\u{308}f"),
    ("il", "ı\u{307}l"),
    ("į\u{301}", "į\u{307}\u{301}"),
    ("l'eau", "l’eau"),
    ("l'eau", "lʼeau"),
    ("l'eau", "l´eau"),
    ("l'eau", "l\u{ff40}eau"),
    ("o‘zbek", "oʻzbek"),
    ("dictée", "\u{feff}dic\u{ad}te\u{200d}\u{301}e"),
  )
  expect spellings(one).size == 1
  expect spellings(one) == spellings(other)
}

test "a text is spelled alike on any two keyboards" (keys: List<Keystroke>) {
  expect spellings(on_first_keyboard(keys)) == spellings(on_second_keyboard(keys))
}

test "each way to type a piece is spelled alike between any two neighbors" {
  for piece in Piece.all {
    ways = piece.all_ways()
    for left in Piece.all {
      for right in Piece.all {
        (before, after) = (left.all_ways()[0], right.all_ways()[0])
        usual = spellings("l{before}{ways[0]}{after}l")
        for way in ways[1..] { expect spellings("l{before}{way}{after}l") == usual }
      }
    }
  }
}

test "any letter that's read as accented can be typed as its base letter and combining marks" {
  marks = List.filled_by(0x70, at => "{Char.of(u32(0x300 + at)) else panic("not a character")}")
  for code in 0xc0..0x1f00 {
    letter = "{Char.of(u32(code)) else panic("there are no surrogates in this range")}"
    [[base]] = letters(letter) else continue
    if unicode.nfd(letter) != letter or spellings(letter) == [[base]] { continue }

    // No mark takes a dot away, and a few letters only stand for a letter and its marks.
    if letter == "ı" or unicode.nfkd(letter) != letter { continue }
    expect marks.any(mark => spellings("{base}{mark}") == spellings(letter))
  }
}

test "a letter that's printed with a comma below may be typed with a comma or a cedilla" {
  for letter in "ģķļņŗșțĢĶĻŅŖȘȚ".chars {
    base = unicode.nfd("{letter}")[..1]
    expect spellings("{base}{each("\u{326}", "\u{327}")}") == spellings("{letter}")
  }
}

test "an accent changes the spelling, but not the letters" {
  (accented, plain) = each(
    ("àâäçéèêëîïôùûüÿ", "aaaceeeeiiouuuy"),
    ("señor", "senor"),
    ("Łódź", "lodz"),
    ("smørbrød", "smorbrod"),
    ("Đường", "duong"),
    ("ışık", "isik"),
    ("žluťoučký", "zlutoucky"),
  )
  expect spellings(accented) != spellings(plain)
  expect letters(accented) == spellings(plain)
}

test "different letters stay different" {
  (one, other) = each(("Maße", "Masse"), ("its", "it's"), ("мой", "мои"), ("कि", "क"))
  expect letters(one) != letters(other)
}

test "every precomposed Latin letter is its base letter with an accent" {
  for code in 0xc0..0x1f00 {
    letter = "{Char.of(u32(code)) else panic("there are no surrogates in this range")}"
    parts = unicode.nfd(letter)
    if parts == letter or not parts[0].is_letter() { continue }
    base = parts[..1]
    expect letters(letter) == spellings(base)
    expect spellings(letter) == spellings(parts)
    if letter != "İ" { expect spellings(letter) != spellings(base) }
  }
}

test "every full-width character is read as the ASCII one" {
  for code in 0xff01..0xff5f {
    wide = "{Char.of(u32(code)) else panic("there are no surrogates in this range")}"
    narrow = unicode.nfkd(wide)
    for before in ["", "l"] {
      for after in ["", "l"] {
        expect spellings("{before}{wide}{after}") == spellings("{before}{narrow}{after}")
      }
    }
  }
}

test "every Latin letter is read as the plain characters that Unicode says it stands for" {
  for code in 0x80..0x20000 {
    c = Char.of(u32(code)) else continue
    if unicode.script(c) is not :latin { continue }
    plain = unicode.nfkd("{c}")
    for before in ["", "a", "l", "l·", "l'"] {
      for after in ["", "a", "l", "·l", "'s", "\u{301}"] {
        expect spellings("{before}{c}{after}") == spellings("{before}{plain}{after}")
      }
    }
  }
}
