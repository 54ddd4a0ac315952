// Moves words among others that look like them, where a move is easily taken for other mistakes.
import ./helpers { marking_of, mistake_count, with_move }

// The words that have to move are those outside a longest common subsequence.
fn fewest_moves(written: [Text], answer: [Text]) -> Int {
  var kept = List.filled(written.size + 1, List.filled(answer.size + 1, 0))
  for i, word in written {
    for j, other in answer {
      if_skipped = max(kept[i][j + 1], kept[i + 1][j])
      kept[i + 1][j + 1] = if word == other { kept[i][j] + 1 } else { if_skipped }
    }
  }

  written.size - kept[written.size][answer.size]
}

// The numbers put the words on either side of them out of each other's neighborhood.
table Piece | text: Str {
  a         | "a"
  a_grave   | "à"
  le        | "le"
  la        | "la"
  les       | "les"
  numbers   | "1 2 3 4 5 6 7 8 9 10 11"
}

type Pieces = List<(Piece, u8)> where it.size <= 12

fn words_in(pieces: [(Piece, u8)]) -> List<Text> {
  pieces.flat_map(((piece, _)) => piece.text.words().map(word => "{word}"))
}

test "the right words in any order cost no more mistakes than it takes moves" (pieces: Pieces) {
  (written, answer) = (words_in(pieces.sorted_by(((_, rank)) => rank)), words_in(pieces))
  marking = marking_of(written, answer)
  expect marking.count(:omitted) == 0 and marking.count(:extra) == 0
  expect mistake_count(marking) == fewest_moves(written, answer)
}

test "any one move and any one other mistake are two mistakes at most" {
  set_time_limit(120s)
  answer = "the cat ran to the door as it was so hot in there but they".words().map(it => "{it}")
  for at, word in answer {
    for slip in ["", "{word}s", "{word}\u{301}", word[..word.size - 1], "euh", "{word} euh"] {
      spoiled = answer[..at] + slip.words().map(it => "{it}") + answer[at + 1..]
      for from, moved in spoiled {
        if not answer.has(moved) { continue }
        for to in 0..spoiled.size {
          written = with_move(spoiled, from, to)
          expect mistake_count(marking_of(written, answer)) <= 2
        }
      }
    }
  }
}
