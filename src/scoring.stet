// Prices the mistakes, and chooses the accepted answer that costs the learner least.
part copies_by_capitals

import parallel
import unicode
import ./alignment { has_loose_twins }
import ./capitals { has_wrong_capitals }
import ./copies { Cost, Judge, choose_copies }
import ./key { Key }
import ./line_up { Pair }
import ./marking { Kind, Marking, is_sound, mark_pairs, mark_words }
import ./pairing { Pairing }
import ./passage { read_passage, with_plain_line_ends }
import ./same_words { exact_copies_are_copies, is_copy, is_within_one_move }
import ./words { Comparison, Word }

pub type Points = Decimal(2)

// A penalty, or full marks. The ceiling is there only to keep the totals from overflowing.
pub type Amount = Points where 0 <= it <= 1_000_000, "must be from 0 to 1000000"

pub data Penalties {
  spelling: Amount,
  accent: Amount,
  capital: Amount? = none,  // Without one, capitals don't count.
  omitted: Amount,
  extra: Amount,
  order: Amount,
}

pub fn Penalties.for_kind(self, kind: Kind) -> Amount? {
  match kind {
    :spelling => @spelling
    :accent => @accent
    :capital => @capital
    :omitted => @omitted
    :extra => @extra
    :order => @order
  }
}

pub fn Penalties.subtotal(self, marking: Marking, kind: Kind) -> Points {
  if @for_kind(kind) is some(penalty) { penalty * marking.count(kind) } else { 0 }
}

pub fn Penalties.total(self, marking: Marking) -> Points {
  claim result
    == @spelling * marking.marks.count(mark => mark.is_charged_for(:spelling))
      + @accent * marking.marks.count(mark => mark.is_charged_for(:accent))
      + (@capital else 0) * marking.marks.count(mark => mark.is_charged_for(:capital))
      + @order * marking.marks.count(mark => mark.is_charged_for(:order))
      + @extra * marking.marks.count(mark => mark.is_charged_for(:extra))
      + @omitted * marking.omitted.size
  claim result >= 0

  Kind.all.sum(kind => @subtotal(marking, kind))
}

pub fn score(full_marks: Amount, lost: Points) -> Points {
  claim result == max(full_marks - lost, 0)
  claim if lost >= 0 { 0 <= result <= full_marks }

  if lost < full_marks { full_marks - lost } else { 0 }
}

pub data Answer { line_number: Int, words: List<Word> }

// The file is decomposed before it's split into lines, so that nothing depends on its encoding.
pub fn read_answers(text: Str) -> List<Answer> { answers_in(unicode.nfd(text)) }

// Each line that has a word on it is one accepted answer.
fn answers_in(decomposed: Str) -> List<Answer> {
  var answers = List<Answer>()
  for index, line in with_plain_line_ends(decomposed).lines() {
    words = read_passage(line).words
    if not words.is_empty() { answers.push(Answer { line_number: index + 1, words }) }
  }

  answers
}

// The learner's words as marked against one answer.
pub data Assessment { answer: Answer, marking: Marking, lost: Points }

// Writing an accepted answer costs nothing, and moving one of its words costs one penalty at most.
spec fn is_fair(lost: Points, written: [Word], accepted: [Word], penalties: Penalties) -> Bool {
  if penalties.accepts(written, accepted) { return lost <= 0 }
  if is_within_one_move(written, accepted, penalties.comparison()) { lost <= penalties.order }
}

// The text is the answer, with its capitals if they count.
pub spec fn Penalties.accepts(self, written: [Word], accepted: [Word]) -> Bool {
  is_copy(written, accepted, @comparison())
}

spec fn Penalties.comparison(self) -> Comparison {
  if @capital is none { :any_case } else { :same_case }
}

fn marking_for(written: [Word], expected: [Word], penalties: Penalties) -> Marking {
  claim result.marks.size == written.size
  claim is_fair(penalties.total(result), written, expected, penalties)
  claim if penalties.capital is none { result == mark_words(written, expected, :ignored) }
  claim if penalties.capital is not none { is_sound(result, written, expected, :charged) }

  // Letting capitals choose among copies never costs the learner anything.
  claim if penalties.capital is not none {
    penalties.total(result) <= penalties.total(mark_words(written, expected, :charged))
  }

  capital = penalties.capital else return mark_words(written, expected)
  mark_with_capitals(written, expected, penalties, capital)
}

fn assess(written: [Word], answer: Answer, penalties: Penalties) -> Assessment {
  claim result.marking.marks.size == written.size and result.lost >= 0
  claim is_fair(result.lost, written, answer.words, penalties)

  marking = marking_for(written, answer.words, penalties)
  Assessment { answer, lost: penalties.total(marking), marking }
}

// Answers that cost the same are ranked by their number of mistakes, and then by their order in
// the file. Returns none only if there are no answers.
pub fn best_assessment(written: [Word], answers: [Answer], penalties: Penalties) -> Assessment? {
  claim (result is none) == answers.is_empty()
  claim if result is some(chosen) {
    answers.has(chosen.answer)
      and chosen.marking == marking_for(written, chosen.answer.words, penalties)
      and chosen.lost == penalties.total(chosen.marking)
  }

  claim if result is some(chosen) {
    chosen.marking.marks.size == written.size and chosen.lost >= 0
  }

  // No accepted answer would have cost the learner less.
  claim if result is some(chosen) {
    every answer in answers {
      chosen.lost <= penalties.total(marking_for(written, answer.words, penalties))
    }
  }

  // Writing an accepted answer costs nothing, and moving one of its words costs one penalty at
  // most.
  claim if result is some(chosen) {
    every answer in answers { is_fair(chosen.lost, written, answer.words, penalties) }
  }

  var best: Assessment? = none
  for at, answer in answers {
    // The leader's loss only falls, so it stays fair to each answer that has been tried.
    invariant every done in answers[..at] {
      best is some(leader) and is_fair(leader.lost, written, done.words, penalties)
    }

    // And none of those answers costs less.
    invariant every done in answers[..at] {
      best is some(leader)
        and leader.lost <= penalties.total(marking_for(written, done.words, penalties))
    }

    candidate = assess(written, answer, penalties)
    if best is some(leader) and candidate.rank() >= leader.rank() { continue }
    best = candidate
  }

  best
}

// A reading as an accepted answer, on the line that it would have if they were all written out.
pub fn reading_as_answer(key: Key, number: Size) -> Answer {
  Answer { line_number: number + 1, words: read_passage(key.reading(number)).words }
}

// Every reading is marked in full, since a choice can change how words far from it are lined up.
// Only the ranks are kept, and the first of the best is marked again.
pub fn best_reading(written: [Word], key: Key, penalties: Penalties) -> Assessment {
  claim result.marking.marks.size == written.size and result.lost >= 0
  claim result.marking == marking_for(written, result.answer.words, penalties)
    and result.lost == penalties.total(result.marking)
  claim any number in 0..key.reading_count { result.answer == reading_as_answer(key, number) }

  // No reading would have cost the learner less.
  claim every number in 0..key.reading_count {
    result.lost
      <= penalties.total(marking_for(written, reading_as_answer(key, number).words, penalties))
  }

  // Writing a reading costs nothing, and moving one of its words costs one penalty at most.
  claim every number in 0..key.reading_count {
    is_fair(result.lost, written, reading_as_answer(key, number).words, penalties)
  }

  ranks = parallel.filled_by(key.reading_count, number => {
    assess(written, reading_as_answer(key, number), penalties).rank()
  })

  best = ranks.find_min_by(rank => rank) else panic("a key has at least one reading")
  assess(written, reading_as_answer(key, best), penalties)
}

// A key costs the learner just what its readings would cost as accepted answers.
pub proof fn key_costs_what_its_readings_do(
  written: [Word],
  key: Key,
  answers: [Answer],
  penalties: Penalties,
) {
  require answers.size == key.reading_count
  require every number, answer in answers { answer == reading_as_answer(key, number) }

  claim if best_assessment(written, answers, penalties) returns listed
      and best_reading(written, key, penalties) returns chosen {
    listed is some(best) and best.lost == chosen.lost
  }

  if best_assessment(written, answers, penalties) returns listed
      and best_reading(written, key, penalties) returns chosen {
    prove answers.has(chosen.answer)
    prove listed is some(best) and best.lost <= chosen.lost
    prove every answer in answers {
      chosen.lost <= penalties.total(marking_for(written, answer.words, penalties))
    }
  }
}

// The lower, the better for the learner.
fn Assessment.rank(self) -> (Points, Int) { (@lost, @marking.mistake_count()) }
