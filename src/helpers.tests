// What several files of tests share.
import ./marking { Kind, Marking }
import ./passage { read_passage }
import ./scoring { Amount, Answer, Penalties, best_assessment }
import ./words { Word }

// A drawn value that stands for a piece of text.
pub trait Typeable { typed(self) -> Text }

pub fn words_of<T: Typeable>(pieces: [T]) -> List<Word> {
  read_passage(pieces.map(piece => piece.typed()).join(" ")).words
}

// The marking with the usual penalties. Each text is its pieces with spaces between them.
pub fn marking_of(written: [Text], answer: [Text], capital: Amount? = none) -> Marking {
  penalties = Penalties { spelling: 1, accent: 0.5, capital, omitted: 1, extra: 1, order: 0.5 }
  only = Answer { line_number: 1, words: read_passage(answer.join(" ")).words }
  best = best_assessment(read_passage(written.join(" ")).words, [only], penalties)
  (best else panic("there is an answer")).marking
}

// The tests add these up for themselves, since Marking.mistake_count is code that they check.
pub fn mistake_count(marking: Marking) -> Int { Kind.all.sum(kind => Int(marking.count(kind))) }

pub fn with_move<T: Copy>(items: [T], from: Int, to: Int) -> List<T> {
  var moved = copy items
  item = moved.remove(from)
  moved.insert(to, item)
  moved
}

pub fn spellings(text: Str) -> List<List<Char>> {
  read_passage(text).words.map(word => word.spelling)
}

// For each word, the positions of its capitals.
pub fn capitals(text: Str) -> List<List<Int>> {
  read_passage(text).words.map(word => {
    List
      .filled_by(word.letter_cases.size, at => Int(at))
      .filter(at => word.letter_cases[at] == :capital)
  })
}
