// A word, in each of the forms in which it's shown or compared.
import unicode
import ./characters { is_latin, without_quotes }

pub data Word {
  before: Text,              // The spaces and punctuation that lead up to the word.
  shown: Text,               // The word as it was typed, for the report.
  spelling: List<Char>,      // The word in lower case, with each accent after its letter.
  letters: List<Char>,       // The spelling without its accents.
  letter_bits: u64,          // A bit for each of those letters. Different letters may share one.
  letter_cases: List<Case>,  // For each letter, up to the last that isn't small. A digit has none.
}

// Whether a letter is upper or lower case.
pub type Case =
  | small    // Lower case, or in a script that has no capitals.
  | capital  // Upper case.
  | either   // The second half of an Œ, which may be typed as OE or as Oe.

// Whether two words need the same capitals to count as the same word.
pub type Comparison = any_case | same_case

// The word as a correction names it.
pub fn Word.name(self) -> Text { without_quotes(@shown) }

pub fn Word.is_same_as(self, other: Word, comparison: Comparison) -> Bool {
  @letters == other.letters
    and @spelling == other.spelling
    and (comparison == :any_case or @letter_cases == other.letter_cases)
}

pub fn Word.has_other_script(self) -> Bool {
  @letters.any(c => unicode.is_letter(c) and not is_latin(c))
}
