// Sorts characters by the part that they play in a word, whichever keyboard typed them.
import unicode

// Roman numerals such as Ⅳ are Latin, though Unicode calls them neither letters nor digits.
pub fn starts_word(c: Char) -> Bool {
  (unicode.is_letter(c) or unicode.is_digit(c) or is_latin(c)) and not is_apostrophe(c)
}

// Keyboards and phones put any of these where an apostrophe is meant.
pub fn is_apostrophe(c: Char) -> Bool {
  is_punctuation = c is '\'' | '’' | '‘' | '‛' | '´' | '`' | '′' | '\u{2035}' | '＇' | '\u{ff40}'
  is_letter = c is 'ʼ' | 'ʻ' | 'ʽ' | 'ʹ' | 'ˊ' | '\u{02cb}' | 'ꞌ' | 'Ꞌ'
  is_punctuation or is_letter
}

// And any of these where a middle dot is meant.
pub fn is_middle_dot(c: Char) -> Bool { c is '·' | '•' | '‧' | '∙' | '⋅' }

// The last is the full-width form of the first.
pub fn is_quote(c: Char) -> Bool { c is '"' | '“' | '”' | '„' | '«' | '»' | '\u{ff02}' }

// A word has white space only beside a quotation mark.
pub fn without_quotes(word: Str) -> Text {
  var bare = ""
  for c in word.chars {
    if not (is_quote(c) or c.is_space()) { bare.push_char(c) }
  }

  bare
}

pub fn is_mark(c: Char) -> Bool {
  unicode.category(c) is :nonspacing_mark | :spacing_mark | :enclosing_mark
}

// Soft hyphens, byte-order marks, zero-width spaces and the like.
pub fn is_invisible(c: Char) -> Bool { unicode.is_default_ignorable(c) }

pub fn is_latin(c: Char) -> Bool { unicode.script(c) is :latin }
