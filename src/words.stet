// Splits a text into words, and reduces each to the forms in which it's compared.
import unicode

pub data Word {
  before: Text,          // The spaces and punctuation that lead up to the word.
  shown: Text,           // The word as it was typed, for the report.
  spelling: List<Char>,  // The word in lower case, with each accent after its letter.
  letters: List<Char>,   // The spelling without its accents.
  letter_bits: u64,      // A bit for each of those letters. Different letters may share one.
  capitals: List<Case>,  // Each letter's size, up to the last that isn't small. A digit has none.
}

// The second half of an Œ has no size of its own.
pub type Case = small | capital | either

// Whether two words need the same capitals to count as the same word.
pub type Comparison = any_case | same_case

pub data Passage { words: List<Word>, ending: Text }

pub fn read_passage(text: Str) -> Passage { split(unicode.nfd(text)) }

// A line may end with LF, CR LF or CR.
pub fn with_plain_line_ends(text: Str) -> Text { text.replace("\r\n", "\n").replace("\r", "\n") }

pub spec fn are_same(one: Word, other: Word, comparison: Comparison) -> Bool {
  one.letters == other.letters
    and one.spelling == other.spelling
    and (comparison == :any_case or one.capitals == other.capitals)
}

// The same words in the same order. Punctuation may differ.
pub spec fn is_copy(written: [Word], expected: [Word], comparison: Comparison) -> Bool {
  written.size == expected.size
    and every at, word in written { are_same(word, expected[at], comparison) }
}

// It's a copy, or would be if one word were put back in its place.
pub spec fn is_within_one_move(written: [Word], expected: [Word], comparison: Comparison) -> Bool {
  is_copy(written, expected, comparison) or any to in 0..written.size, from in 0..expected.size {
    are_same(written[to], expected[from], comparison)
      and is_copy(written.without(to), expected.without(from), comparison)
  }
}

pub proof fn exact_copies_are_copies(written: [Word], expected: [Word]) {
  claim if is_copy(written, expected, :same_case) { is_copy(written, expected, :any_case) }
  claim if is_within_one_move(written, expected, :same_case) {
    is_within_one_move(written, expected, :any_case)
  }
}

// Texts that Unicode calls equivalent are read as the very same words, so nothing that comes later
// can tell them apart.
pub proof fn encoding_is_ignored(one: Str, other: Str) {
  require unicode.nfd(one) == unicode.nfd(other)

  claim read_passage(one) == read_passage(other)
}

fn split(decomposed: Str) -> Passage {
  chars = with_punctuation_apart(decomposed).char_list().filter(c => not is_invisible(c))
  var words = List<Word>(), before = "", word = ""
  var joined_until: Size = 0
  for at, c in chars {
    previous = if word.is_empty() { none } else { chars.get(at - 1) }
    if previous is not none and at > joined_until and past_apostrophe(chars, at) is some(letter) {
      joined_until = letter
    }

    if at < joined_until or continues_word(c, previous, next: chars.get(at + 1)) {
      word.push_char(c)
      continue
    }

    if not word.is_empty() {
      words.push(Word.new(replace(edit before, ""), replace(edit word, "")))
    }

    before.push_char(c)
  }

  if not word.is_empty() { words.push(Word.new(replace(edit before, ""), word)) }

  Passage { words, ending: before }
}

// These letters have punctuation inside them, which has a say in where a word ends. So they're
// taken apart before the text is split, and other letters only afterward.
fn with_punctuation_apart(text: Str) -> Text {
  text.replace("ŀ", "l·").replace("Ŀ", "L·").replace("ŉ", "ʼn")
}

// An apostrophe belongs to a word only between two of its letters, and quotation marks may stand on
// either side of it. If that's what comes at `start`, this returns where the second letter is.
fn past_apostrophe(chars: [Char], start: Size) -> Size? {
  apostrophe = past_quotes(chars, start)
  if not is_apostrophe(try chars.get(apostrophe)) { return none }
  letter = past_quotes(chars, apostrophe + 1)
  if starts_word(try chars.get(letter)) { letter } else { none }
}

// Skips quotation marks, and the white space that French puts just after « and just before ».
fn past_quotes(chars: [Char], start: Size) -> Size {
  var at = start
  loop {
    end = at + (chars[at..].find_where(c => not c.is_space()) else chars.size - at)
    if chars.get(at - 1) == '«' or chars.get(end) == '»' { at = end }
    if not (chars.get(at) is some(c) and is_quote(c)) { return at }
    at += 1
  }
}

// `previous` is the last character of the word so far, or none between words.
fn continues_word(c: Char, previous: Char?, next: Char?) -> Bool {
  last = previous else return starts_word(c)

  // Catalan's l·l is inside a word. Any other middle dot separates words, as a hyphen does.
  if is_middle_dot(c) {
    return next is some(following)
      and spelling_of(plain_form("{last}")).last() == 'l'
      and without_accents(spelling_of(plain_form("{following}"))).first() == 'l'
  }

  starts_word(c) or is_mark(c)
}

// Roman numerals such as Ⅳ are Latin, though Unicode calls them neither letters nor digits.
fn starts_word(c: Char) -> Bool {
  (unicode.is_letter(c) or unicode.is_digit(c) or is_latin(c)) and not is_apostrophe(c)
}

// Keyboards and phones put any of these where an apostrophe is meant.
fn is_apostrophe(c: Char) -> Bool {
  is_punctuation = c is '\'' | '’' | '‘' | '‛' | '´' | '`' | '′' | '\u{2035}' | '＇' | '\u{ff40}'
  is_letter = c is 'ʼ' | 'ʻ' | 'ʽ' | 'ʹ' | 'ˊ' | '\u{02cb}' | 'ꞌ' | 'Ꞌ'
  is_punctuation or is_letter
}

// And any of these where a middle dot is meant.
fn is_middle_dot(c: Char) -> Bool { c is '·' | '•' | '‧' | '∙' | '⋅' }

// The last is the full-width form of the first.
fn is_quote(c: Char) -> Bool { c is '"' | '“' | '”' | '„' | '«' | '»' | '\u{ff02}' }

// A word has white space only beside a quotation mark.
fn without_quotes(word: Str) -> Text {
  var bare = ""
  for c in word.chars {
    if not (is_quote(c) or c.is_space()) { bare.push_char(c) }
  }

  bare
}

fn is_mark(c: Char) -> Bool {
  unicode.category(c) is :nonspacing_mark | :spacing_mark | :enclosing_mark
}

// Soft hyphens, byte-order marks, zero-width spaces and the like.
pub fn is_invisible(c: Char) -> Bool { unicode.is_default_ignorable(c) }

fn is_latin(c: Char) -> Bool { unicode.script(c) is :latin }

fn Word.new(take before: Text, typed: Str) -> Word {
  plain = plain_form(without_quotes(typed))
  spelling = spelling_of(plain)
  letters = without_accents(spelling)
  var letter_bits: u64 = 0
  for letter in letters { letter_bits |= u64(1) << (Int(letter) % 64) }
  Word {
    before,
    shown: unicode.nfc(typed),
    spelling,
    letters,
    letter_bits,
    capitals: capitals_in(plain),
  }
}

fn plain_form(typed: Str) -> Text {
  // Apostrophes go first, because NFKD would turn ´ into a space and an accent.
  var plain = ""
  for c in typed.chars {
    plain.push_char(if is_apostrophe(c) { '\'' } else if is_middle_dot(c) { '·' } else { c })
  }

  // NFKD takes apart ligatures such as ﬁ and ĳ, and narrows full-width letters.
  unicode.nfkd(plain)
}

fn capitals_in(plain: Str) -> List<Case> {
  var capitals = List<Case>(), position: Size = 0
  if not plain.chars.any(unicode.is_upper) { return capitals }

  chars = plain.char_list()
  for at, c in chars {
    // Greek's iota below is a mark, but it's spelled as the letter.
    if not unicode.is_letter(unicode.fold_char(c)) { continue }
    if ends_typed_oe(chars, at) {
      capitals.push(:either)
    } else if unicode.is_upper(c) {
      capitals.grow_to(position, :small)
      capitals.push(:capital)
      if c == 'Œ' { capitals.push(:either) }
    }

    position += if c is 'œ' | 'Œ' { 2 } else { 1 }
  }

  capitals
}

// A keyboard with no Œ types it as OE or Oe, so all three are read alike.
fn ends_typed_oe(chars: [Char], at: Size) -> Bool {
  is_accented = chars.get(at + 1) is some(next) and is_mark(next)
  chars.get(at - 1) == 'O' and chars[at] is 'E' | 'e' and not is_accented
}

fn spelling_of(plain: Str) -> List<Char> {
  var spelling = List<Char>(), is_on_i_or_j = false
  for c in unicode.fold_simple(plain).chars {
    if not is_mark(c) { is_on_i_or_j = c is 'i' | 'j' | 'ı' | 'ȷ' }

    // An accent takes the place of an i's or a j's dot, so some programs put it on a dotless one.
    if is_mark(c) and spelling.last() == 'ı' { spelling[spelling.size - 1] = 'i' }
    if is_mark(c) and spelling.last() == 'ȷ' { spelling[spelling.size - 1] = 'j' }

    // These have their dot already. One that's skipped comes from İ, or from Lithuanian's į̇́.
    if not (c == dot_above and is_on_i_or_j) { push_usual_form(edit spelling, c) }
  }

  spelling
}

const dot_above: Char = '\u{307}'
const comma_below: Char = '\u{326}'
const cedilla: Char = '\u{327}'

// Handles the letters that keyboards encode in several ways, but that Unicode doesn't call equal.
fn push_usual_form(edit spelling: List<Char>, c: Char) {
  previous = spelling.last()
  if c == 'œ' {
    // Most French keyboards have no key for it.
    spelling.extend(['o', 'e'])
  } else if previous is some(letter) and with_stroke(letter, c) is some(struck) {
    spelling[spelling.size - 1] = struck
  } else if c == comma_below and previous is some('g' | 'k' | 'l' | 'n' | 'r' | 's' | 't') {
    // Latvian's commas are stored as cedillas, and so are Romanian's on older keyboards.
    spelling.push(cedilla)
  } else {
    spelling.push(c)
  }
}

// The combining slashes and bars each come in a short and a long form.
table with_stroke(letter: Char, mark: Char) -> Char? {
  'o' | '\u{337}' or '\u{338}' => 'ø'
  'l' | '\u{337}' or '\u{338}' => 'ł'
  'd' | '\u{335}' or '\u{336}' => 'đ'
  'h' | '\u{335}' or '\u{336}' => 'ħ'
  _   | _                      => none
}

// In other scripts a mark may be a vowel, or make another letter, so it stays.
fn without_accents(spelling: [Char]) -> List<Char> {
  var letters = List<Char>()
  for c in spelling {
    is_accent = is_mark(c) and letters.last() is some(base) and is_latin(base)
    if not is_accent { letters.push(base_letter(c)) }
  }

  letters
}

// A reader sees these as accented letters, but Unicode doesn't take them apart.
table base_letter(c: Char) -> Char {
  'ø'  => 'o'
  'ł'  => 'l'
  'đ'  => 'd'
  'ħ'  => 'h'
  'ı'  => 'i'
  else => c
}

// The word as a correction names it.
pub fn Word.name(self) -> Text { without_quotes(@shown) }

pub fn Word.is_same_as(self, other: Word, comparison: Comparison) -> Bool {
  @letters == other.letters
    and @spelling == other.spelling
    and (comparison == :any_case or @capitals == other.capitals)
}

pub fn Word.has_other_script(self) -> Bool {
  @letters.any(c => unicode.is_letter(c) and not is_latin(c))
}
