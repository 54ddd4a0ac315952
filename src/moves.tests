// Draws a dictation in which one word has moved, among mistakes of the other kinds.
import ./marking { Kind, Marking, mark_words }
import ./passage { read_passage }

// What the learner did with one word of the answer.
type Fate = right | accent | misspelled | omitted | replaced | extra_after

// No two stems look alike, so a misspelling resembles only the word that it was meant to be.
type Stem = Int where 0 <= it < 26

fn spelled(stem: Stem) -> Text { "{Char(u8(stem + 'a'))}".repeat(5) }

// `origin` is the position in the answer that the word was written for, or none if it's extra.
data Written { text: Text, origin: Int? }

fn write_down(stem: Stem, origin: Int, fate: Fate) -> List<Written> {
  word = spelled(stem)
  match fate {
    :right => [Written { text: word, origin }]
    :accent => [Written { text: "{word}\u{301}", origin }]
    :misspelled => [Written { text: "{word}0", origin }]
    :omitted => []
    :replaced => [Written { text: "{origin}", origin }]
    :extra_after => [Written { text: word, origin }, Written { text: "{origin}", origin: none }]
  }
}

data Dictation {
  written: List<Written>,
  origin: Int,        // Where the moved word is in the answer.
  landed_at: Int,     // Where it is in the written words.
  passed: List<Int>,  // The origins of the words that it went past.
  marking: Marking,
}

// Moves one word that can still be recognized. Returns none if there's no such word.
fn dictate(answer: [(Stem, Fate)], pick: u8, to: u8) -> Dictation? {
  var written = List<Written>(), movable = List<(Int, Int)>()
  for origin, (stem, fate) in answer {
    if fate is not :omitted | :replaced { movable.push((written.size, origin)) }
    written.append(write_down(stem, origin, fate))
  }

  if movable.is_empty() { return none }
  (from, origin) = movable[Int(pick) % movable.size]
  landed_at = Int(to) % written.size
  moved = written.remove(from)
  passed = written[min(from, landed_at)..max(from, landed_at)].filter_map(word => word.origin)
  written.insert(landed_at, moved)

  marking = mark_words(
    read_passage(written.map(word => word.text).join(" ")).words,
    read_passage(answer.map(((stem, _)) => spelled(stem)).join(" ")).words,
  )
  Dictation { written, origin, landed_at, passed, marking }
}

type Fates = List<Fate> where it.size <= 26

test "a move costs one order penalty, whatever happened to the other words" (
  fates: Fates,
  pick: u8,
  to: u8,
) {
  answer = List.filled_by(fates.size, at => (Stem(at), fates[at]))
  Dictation { origin, landed_at, passed, marking, .. } = dictate(answer, pick, to) else return
  expect marking.count(:order) <= 1
  expect marking.count(:accent) == fates.count(fate => fate == :accent)

  // Once the move has gone past it, a quite different word may not seem to be in the right place.
  displaced = passed.count(at => fates[at] == :replaced)
  made = 1 + fates.count(fate => fate != :right)
  expect Kind.all.sum(kind => Int(marking.count(kind))) <= made + displaced

  // A misspelled word may just as well be read as standing for an omitted one where it landed.
  if fates[origin] == :misspelled { return }
  expect marking.marks[landed_at] is :paired(partner) and partner.expected == origin
  if passed.any(at => fates[at] is not :misspelled | :replaced) {
    expect marking.count(:order) == 1
  }
}

// With only three, most words are repeated.
type CommonStem = Stem where it < 3

type InPlace = Fate where it is :right | :accent | :misspelled

test "a move among repeated and miswritten words adds exactly one order penalty" (
  answer: List<(CommonStem, InPlace)>,
  pick: u8,
  to: u8,
) {
  widened: List<(Stem, Fate)> = answer.map(((stem, fate)) => (Stem(stem), fate))
  Dictation { origin, passed, marking, .. } = dictate(widened, pick, to) else return

  // Going past other copies of itself changes nothing.
  has_moved = passed.any(at => answer[at].0 != answer[origin].0)
  expect marking.count(:order) == if has_moved { 1 } else { 0 }
  expect marking.count(:spelling) == answer.count(((_, fate)) => fate == :misspelled)
  expect marking.count(:accent) == answer.count(((_, fate)) => fate == :accent)
  expect marking.count(:omitted) == 0 and marking.count(:extra) == 0
}

test "a move among repeated words costs one order penalty, unless a word is taken for another" (
  answer: List<(CommonStem, Fate)>,
  pick: u8,
  to: u8,
) {
  widened = answer.map(((stem, fate)) => (Stem(stem), fate))
  Dictation { written, marking, .. } = dictate(widened, pick, to) else return

  // The text can't say whether an unrelated word is extra, or which missing word it stands for.
  var misread = 0
  for at, mark in marking.marks {
    :paired(partner) = mark else continue
    if written[at].origin is some(origin) and answer[origin].0 == answer[partner.expected].0 {
      continue
    }

    expect partner.slip == :spelling
    misread += 1
  }

  expect marking.count(:order) <= 1 + misread
}
