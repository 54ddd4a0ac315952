// A word, in each of the forms in which it's shown or compared.
import unicode
import ./characters { is_latin, without_quotes }

pub data Word {
  before: Text,          // The spaces and punctuation that lead up to the word.
  shown: Text,           // The word as it was typed, for the report.
  spelling: List<Char>,  // The word in lower case, with each accent after its letter.
  letters: List<Char>,   // The spelling without its accents.
  letter_bits: u64,      // A bit for each of those letters. Different letters may share one.
  capitals: List<Case>,  // Each letter's size, up to the last that isn't small. A digit has none.
}

// The second half of an Œ has no size of its own.
pub type Case = small | capital | either

// Whether two words need the same capitals to count as the same word.
pub type Comparison = any_case | same_case

// The word as a correction names it.
pub fn Word.name(self) -> Text { without_quotes(@shown) }

pub fn Word.is_same_as(self, other: Word, comparison: Comparison) -> Bool {
  @letters == other.letters
    and @spelling == other.spelling
    and (comparison == :any_case or @capitals == other.capitals)
}

pub fn Word.has_other_script(self) -> Bool {
  @letters.any(c => unicode.is_letter(c) and not is_latin(c))
}
