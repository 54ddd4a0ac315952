// Splits a text into words.
import unicode
import ./capitals { letter_cases_in }
import ./characters {
  is_apostrophe, is_invisible, is_mark, is_middle_dot, is_quote, starts_word, without_quotes,
}
import ./spelling { plain_form, spelling_of, without_accents }
import ./words { Word }

pub data Passage { words: List<Word>, ending: Text }

pub fn read_passage(text: Str) -> Passage { split(unicode.nfd(text)) }

// A line may end with LF, CR LF or CR.
pub fn with_plain_line_ends(text: Str) -> Text { text.replace("\r\n", "\n").replace("\r", "\n") }

fn split(decomposed: Str) -> Passage {
  chars = with_punctuation_apart(decomposed).char_list().filter(c => not is_invisible(c))
  var words = List<Word>(), end: Size = 0
  while chars[end..].find_where(starts_word) is some(gap) {
    start = end + gap
    before = text_of(chars[end..start])
    end = start + 1
    while longer_word(chars, end) is some(new_end) { end = new_end }
    words.push(read_word(before, text_of(chars[start..end])))
  }

  Passage { words, ending: text_of(chars[end..]) }
}

fn text_of(chars: [Char]) -> Text {
  var text = ""
  for c in chars { text.push_char(c) }
  text
}

// These letters have punctuation inside them, which has a say in where a word ends. So they're
// taken apart before the text is split, and other letters only afterward.
fn with_punctuation_apart(text: Str) -> Text {
  text.replace("ŀ", "l·").replace("Ŀ", "L·").replace("ŉ", "ʼn")
}

// A word that has reached `end` stops there if this is none, and otherwise reaches at least this
// far.
fn longer_word(chars: [Char], end: Size) -> Size? {
  c = try chars.get(end)
  if starts_word(c) or is_mark(c) or is_catalan_dot(chars, end) { return end + 1 }
  past_apostrophe(chars, end)
}

// Catalan's l·l is inside a word. Any other middle dot separates words, as a hyphen does.
fn is_catalan_dot(chars: [Char], at: Size) -> Bool {
  is_middle_dot(chars[at])
    and chars.get(at + 1) is some(next)
    and spelling_of(plain_form("{chars[at - 1]}")).last() == 'l'
    and without_accents(spelling_of(plain_form("{next}"))).first() == 'l'
}

// An apostrophe belongs to a word only between two of its letters, and quotation marks may stand on
// either side of it. If that's what comes at `start`, this returns where the second letter is.
fn past_apostrophe(chars: [Char], start: Size) -> Size? {
  apostrophe = past_quotes(chars, start)
  if not is_apostrophe(try chars.get(apostrophe)) { return none }
  letter = past_quotes(chars, apostrophe + 1)
  if starts_word(try chars.get(letter)) { letter } else { none }
}

// Skips quotation marks, and the white space that French puts just after « and just before ».
fn past_quotes(chars: [Char], start: Size) -> Size {
  var at = start
  loop {
    end = at + (chars[at..].find_where(c => not c.is_space()) else chars.size - at)
    if chars.get(at - 1) == '«' or chars.get(end) == '»' { at = end }
    if not (chars.get(at) is some(c) and is_quote(c)) { return at }
    at += 1
  }
}

fn read_word(take before: Text, typed: Str) -> Word {
  plain = plain_form(without_quotes(typed))
  spelling = spelling_of(plain)
  letters = without_accents(spelling)
  var letter_bits: u64 = 0
  for letter in letters { letter_bits |= u64(1) << (Int(letter) % 64) }
  Word {
    before,
    shown: unicode.nfc(typed),
    spelling,
    letters,
    letter_bits,
    letter_cases: letter_cases_in(plain),
  }
}
