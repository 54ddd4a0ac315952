import ./passage { read_passage }

fn compare(one: Str, other: Str) -> Likeness {
  likeness_of(read_passage(one).words[0], read_passage(other).words[0], :any_case)
}

expect compare("Été", "e\u{301}te\u{301}") == :same
expect compare("élève", "eleve") == :accents
expect compare("élève", "èléve") == :accents
expect compare("éléphant", "elefant") == :close
expect compare("the", "teh") == :close
expect compare("le", "la") == :halfway
expect compare("bateau", "bato") == :halfway
expect compare("a", "as") == :halfway
expect compare("eau", "o") == :unlike
expect compare("chat", "chien") == :unlike

// The definition of the distance, tried every way.
fn slow_distance(one: [Char], other: [Char]) -> Int {
  if one.is_empty() or other.is_empty() { return one.size + other.size }
  var best = slow_distance(one[1..], other[1..]) + if one[0] == other[0] { 0 } else { 1 }
  best = min(best, 1 + slow_distance(one[1..], other))
  best = min(best, 1 + slow_distance(one, other[1..]))
  if one.size > 1 and other.size > 1 and one[0] == other[1] and one[1] == other[0] {
    best = min(best, 1 + slow_distance(one[2..], other[2..]))
  }

  best
}

table Letter | char: Char {
  a          | 'a'
  b          | 'b'
  c          | 'c'
}

type ShortWord = List<Letter> where it.size <= 6

test "the edit distance matches its definition" (one: ShortWord, other: ShortWord) {
  from = one.map(letter => letter.char)
  to = other.map(letter => letter.char)
  expect edit_distance(from, to) == slow_distance(from, to)
}

// 3 and s share a bit.
table Character | text: Str {
  a             | "a"
  b             | "b"
  c             | "c"
  s             | "s"
  three         | "3"
}

type Typed = List<Character> where 1 <= it.size <= 8

test "the quick estimate is never above the edit distance" (first: Typed, second: Typed) {
  words = [first, second].map(typed => read_passage(typed.map(c => c.text).join("")).words[0])
  expect fewest_edits(words[0], words[1]) <= edit_distance(words[0].letters, words[1].letters)
}
