// Reduces a word to a spelling that's the same on every keyboard, and that to its bare letters.
import unicode
import ./characters { is_apostrophe, is_latin, is_mark, is_middle_dot }

pub fn plain_form(typed: Str) -> Text {
  // Apostrophes go first, because NFKD would turn ´ into a space and an accent.
  var plain = ""
  for c in typed.chars {
    plain.push_char(if is_apostrophe(c) { '\'' } else if is_middle_dot(c) { '·' } else { c })
  }

  // NFKD takes apart ligatures such as ﬁ and ĳ, and narrows full-width letters.
  unicode.nfkd(plain)
}

pub fn spelling_of(plain: Str) -> List<Char> {
  var spelling = List<Char>(), is_on_i_or_j = false
  for c in unicode.fold_simple(plain).chars {
    if not is_mark(c) { is_on_i_or_j = c is 'i' | 'j' | 'ı' | 'ȷ' }

    // An accent takes the place of an i's or a j's dot, so some programs put it on a dotless one.
    if is_mark(c) and spelling.last() == 'ı' { spelling[spelling.size - 1] = 'i' }
    if is_mark(c) and spelling.last() == 'ȷ' { spelling[spelling.size - 1] = 'j' }

    // These have their dot already. One that's skipped comes from İ, or from Lithuanian's į̇́.
    if not (c == dot_above and is_on_i_or_j) { push_usual_form(edit spelling, c) }
  }

  spelling
}

const dot_above: Char = '\u{307}'
const comma_below: Char = '\u{326}'
const cedilla: Char = '\u{327}'

// Handles the letters that keyboards encode in several ways, but that Unicode doesn't call equal.
fn push_usual_form(edit spelling: List<Char>, c: Char) {
  previous = spelling.last()
  if c == 'œ' {
    // Most French keyboards have no key for it.
    spelling.extend(['o', 'e'])
  } else if previous is some(letter) and with_stroke(letter, c) is some(struck) {
    spelling[spelling.size - 1] = struck
  } else if c == comma_below and previous is some('g' | 'k' | 'l' | 'n' | 'r' | 's' | 't') {
    // Latvian's commas are stored as cedillas, and so are Romanian's on older keyboards.
    spelling.push(cedilla)
  } else {
    spelling.push(c)
  }
}

// The combining slashes and bars each come in a short and a long form.
table with_stroke(letter: Char, mark: Char) -> Char? {
  'o' | '\u{337}' or '\u{338}' => 'ø'
  'l' | '\u{337}' or '\u{338}' => 'ł'
  'd' | '\u{335}' or '\u{336}' => 'đ'
  'h' | '\u{335}' or '\u{336}' => 'ħ'
  _   | _                      => none
}

// In other scripts a mark may be a vowel, or make another letter, so it stays.
pub fn without_accents(spelling: [Char]) -> List<Char> {
  var letters = List<Char>()
  for c in spelling {
    is_accent = is_mark(c) and letters.last() is some(base) and is_latin(base)
    if not is_accent { letters.push(base_letter(c)) }
  }

  letters
}

// A reader sees these as accented letters, but Unicode doesn't take them apart.
table base_letter(c: Char) -> Char {
  'ø'  => 'o'
  'ł'  => 'l'
  'đ'  => 'd'
  'ħ'  => 'h'
  'ı'  => 'i'
  else => c
}
