// Lays out what the command prints.
import unicode
import ./key { Key, read_key }
import ./marked_copy { Correction, MarkedCopy }
import ./marking { Kind }
import ./passage { Passage, read_passage }
import ./scoring {
  Amount, Assessment, Penalties, Points, best_assessment, best_reading, read_answers, score,
}

// All that the command prints, given what its two files hold. It's none if there are no answers.
pub fn mark_dictation(
  text: Str,
  answers_file: Str,
  penalties: Penalties,
  full_marks: Amount,
) -> Text? {
  claim (result is none) == read_answers(answers_file).is_empty()
  claim if result is some(printed) {
    words = read_passage(text).words
    best_assessment(words, read_answers(answers_file), penalties) is some(best)
      and printed.ends_with(score_line(score(full_marks, best.lost), full_marks))
  }

  // An accepted answer gets full marks, whatever the penalties are.
  claim every answer in read_answers(answers_file) {
    if penalties.accepts(read_passage(text).words, answer.words) {
      result is some(printed) and printed.ends_with(score_line(full_marks, full_marks))
    }
  }

  written = read_passage(text)
  answers = read_answers(answers_file)
  best = try best_assessment(written.words, answers, penalties)
  report(answer_heading(best, answers.size), written, best, penalties, full_marks)
}

// All that the command prints with --key.
pub fn mark_against_key(text: Str, key: Key, penalties: Penalties, full_marks: Amount) -> Text {
  claim result.ends_with(
    score_line(
      score(full_marks, best_reading(read_passage(text).words, key, penalties).lost),
      full_marks,
    )
  )

  // Any reading gets full marks, whatever the penalties are.
  claim every number in 0..key.reading_count {
    if penalties.accepts(read_passage(text).words, read_passage(key.reading(number)).words) {
      result.ends_with(score_line(full_marks, full_marks))
    }
  }

  written = read_passage(text)
  best = best_reading(written.words, key, penalties)
  report(key_heading(key), written, best, penalties, full_marks)
}

// However either file's accents are stored, the report is the same, down to its score.
pub proof fn encoding_never_shows(
  text: Str,
  same_text: Str,
  answers: Str,
  same_answers: Str,
  penalties: Penalties,
  full_marks: Amount,
) {
  require unicode.nfd(text) == unicode.nfd(same_text)
  require unicode.nfd(answers) == unicode.nfd(same_answers)

  claim mark_dictation(text, answers, penalties, full_marks)
    == mark_dictation(same_text, same_answers, penalties, full_marks)
}

// The same goes for a key.
pub proof fn encoding_never_shows_with_key(
  text: Str,
  same_text: Str,
  key: Str,
  same_key: Str,
  penalties: Penalties,
  full_marks: Amount,
) {
  require unicode.nfd(text) == unicode.nfd(same_text)
  require unicode.nfd(key) == unicode.nfd(same_key)

  claim if read_key(key) returns one and read_key(same_key) returns other {
    mark_against_key(text, one, penalties, full_marks)
      == mark_against_key(same_text, other, penalties, full_marks)
  }
}

fn report(
  heading: Str,
  written: Passage,
  best: Assessment,
  penalties: Penalties,
  full_marks: Amount,
) -> Text {
  proved require best.marking.marks.size == written.words.size

  claim result.ends_with(score_line(score(full_marks, best.lost), full_marks))

  marked = MarkedCopy(written, best.answer.words, best.marking)
  var sections: List<Text> = [heading, "{marked.text}\n"]
  if marked.corrections.is_empty() {
    sections.push("No mistakes.\n")
  } else {
    sections.push(correction_list(marked.corrections))
    sections.push(tally(best, penalties))
  }

  if [written.words[..], best.answer.words[..]].any(
    words => words.any(word => word.has_other_script())
  ) {
    sections.push("Note: accents are told from spelling only on Latin letters.\n")
  }

  sections.join("\n") + "\n" + score_line(score(full_marks, best.lost), full_marks)
}

fn score_line(points: Points, full_marks: Amount) -> Text {
  "Score: {plain(points)} / {plain(full_marks)}\n"
}

fn answer_heading(best: Assessment, answer_count: Size) -> Text {
  choice = if answer_count > 1 { ", the best of {answer_count}" } else { "" }
  "Marked against the answer on line {best.answer.line_number}{choice}.\n"
}

fn key_heading(key: Key) -> Text {
  choice = if key.reading_count > 1 { ", the best of {key.reading_count} readings" } else { "" }
  "Marked against the key{choice}.\n"
}

fn correction_list(corrections: [Correction]) -> Text {
  var rows = List<List<Text>>()
  for correction in corrections {
    rows.push(["{correction.number}", correction.kind.name, correction.advice])
  }

  unicode.format_table(rows, [:right])
}

fn tally(best: Assessment, penalties: Penalties) -> Text {
  var rows: List<List<Text>> = [["Mistake", "Count", "Each", "Lost"]]
  for kind in Kind.all {
    penalty = penalties.for_kind(kind) else continue
    rows.push([
      kind.name,
      "{best.marking.count(kind)}",
      plain(penalty),
      plain(penalties.subtotal(best.marking, kind)),
    ])
  }

  rows.push(["total", "{best.marking.mistake_count()}", "", plain(best.lost)])
  unicode.format_table(rows, [:left, :right, :right, :right])
}

fn plain(points: Points) -> Text { points.text().without_trailing_zeros() }
