// Lays out what the command prints.
import unicode
import ./marked_copy { Correction, MarkedCopy }
import ./marking { Kind }
import ./scoring { Amount, Assessment, Penalties, Points, score }
import ./words { Passage }

pub fn report(
  written: Passage,
  best: Assessment,
  answer_count: Size,
  penalties: Penalties,
  full_marks: Amount,
) -> Text {
  marked = MarkedCopy(written, best.answer.words, best.marking)
  var sections: List<Text> = [heading(best, answer_count), "{marked.text}\n"]
  if marked.corrections.is_empty() {
    sections.push("No mistakes.\n")
  } else {
    sections.push(correction_list(marked.corrections))
    sections.push(tally(best, penalties))
  }

  if [written.words[..], best.answer.words[..]].any(
    words => words.any(word => word.has_other_script())
  ) {
    sections.push("Note: accents are told from spelling only on Latin letters.\n")
  }

  sections.push("Score: {plain(score(full_marks, best.lost))} / {plain(full_marks)}\n")
  sections.join("\n")
}

fn heading(best: Assessment, answer_count: Size) -> Text {
  choice = if answer_count > 1 { ", the best of {answer_count}" } else { "" }
  "Marked against the answer on line {best.answer.line_number}{choice}.\n"
}

fn correction_list(corrections: [Correction]) -> Text {
  var rows = List<List<Text>>()
  for correction in corrections {
    rows.push(["{correction.number}", correction.kind.name, correction.advice])
  }

  unicode.format_table(rows, [:right])
}

fn tally(best: Assessment, penalties: Penalties) -> Text {
  var rows: List<List<Text>> = [["Mistake", "Count", "Each", "Lost"]]
  for kind in Kind.all {
    rows.push([
      kind.name,
      "{best.marking.count(kind)}",
      plain(penalties.for_kind(kind)),
      plain(penalties.subtotal(best.marking, kind)),
    ])
  }

  rows.push(["total", "{best.mistake_count()}", "", plain(best.lost)])
  unicode.format_table(rows, [:left, :right, :right, :right])
}

fn plain(points: Points) -> Text { points.text().without_trailing_zeros() }
