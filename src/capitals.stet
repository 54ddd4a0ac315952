// Finds the capitals of a word, and judges them by those of the word that it stands for.
import unicode
import ./characters { is_mark }
import ./line_up { Pair }
import ./words { Case, Word }

pub fn letter_cases_in(plain: Str) -> List<Case> {
  var found = List<Case>(), position: Size = 0
  if not plain.chars.any(unicode.is_upper) { return found }

  chars = plain.char_list()
  for at, c in chars {
    // Greek's iota below is a mark, but it's spelled as the letter.
    if not unicode.is_letter(unicode.fold_char(c)) { continue }
    if ends_typed_oe(chars, at) {
      found.push(:either)
    } else if unicode.is_upper(c) {
      found.grow_to(position, :small)
      found.push(:capital)
      if c == 'Œ' { found.push(:either) }
    }

    position += if c is 'œ' | 'Œ' { 2 } else { 1 }
  }

  found
}

// A keyboard with no Œ types it as OE or Oe, so all three are read alike.
fn ends_typed_oe(chars: [Char], at: Size) -> Bool {
  is_accented = chars.get(at + 1) is some(next) and is_mark(next)
  chars.get(at - 1) == 'O' and chars[at] is 'E' | 'e' and not is_accented
}

// Every letter after the first is in the right case, and the first is too unless it's free.
spec fn follows_the_rule(written: [Word], expected: [Word], pair: Pair) -> Bool {
  (word, right) = (written[pair.written], expected[pair.expected])
  (is_capital, should_be) =
    (word.letter_cases.get(0) == :capital, right.letter_cases.get(0) == :capital)
  (opens, should_open) =
    (opens_sentence(written, pair.written), opens_sentence(expected, pair.expected))
  (every at in 1..max(word.letter_cases.size, right.letter_cases.size) {
    (case, right_case) =
      (word.letter_cases.get(at) else :small, right.letter_cases.get(at) else :small)
    case == right_case or case == :either or right_case == :either
  }) and if is_capital { should_be or opens } else { not should_be or (should_open and not opens) }
}

// The two words must have the same letters. Punctuation doesn't count, so the first letter may
// follow the learner's sentences in place of the answer's.
pub fn has_wrong_capitals(written: [Word], expected: [Word], pair: Pair) -> Bool {
  // A word that has the answer's own capitals is never wrong, wherever it stands.
  claim if written[pair.written].letter_cases == expected[pair.expected].letter_cases { not result }
  claim result == not follows_the_rule(written, expected, pair)

  (word, right) = (written[pair.written], expected[pair.expected])
  for at in 1..max(word.letter_cases.size, right.letter_cases.size) {
    if (case_at(word, at), case_at(right, at)) is (:small, :capital) | (:capital, :small) {
      return true
    }
  }

  if starts_with_capital(word) == starts_with_capital(right) { return false }

  opens = opens_sentence(written, pair.written)
  is_free = if starts_with_capital(word) {
    opens
  } else {
    not opens and opens_sentence(expected, pair.expected)
  }

  not is_free
}

fn starts_with_capital(word: Word) -> Bool { case_at(word, 0) == :capital }

fn case_at(word: Word, at: Size) -> Case { word.letter_cases.get(at) else :small }

// NFKD turns … into full stops, and narrows the full-width signs.
fn opens_sentence(words: [Word], at: Size) -> Bool {
  at == 0 or unicode.nfkd(words[at].before).chars.any(c => c is '.' | '!' | '?')
}
