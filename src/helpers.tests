// What several files of tests share.
import ./passage { read_passage }

pub fn spellings(text: Str) -> List<List<Char>> {
  read_passage(text).words.map(word => word.spelling)
}

// For each word, the positions of its capitals.
pub fn capitals(text: Str) -> List<List<Int>> {
  read_passage(text).words.map(word => {
    List
      .filled_by(word.letter_cases.size, at => Int(at))
      .filter(at => word.letter_cases[at] == :capital)
  })
}
