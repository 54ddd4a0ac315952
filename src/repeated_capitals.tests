// Draws one fault among words that repeat in both cases, with each first letter in a case that's
// allowed where it ends up.
import ./helpers { marking_of, with_move }
import ./marking { Kind, Marking }

table Stem | small: Str | big: Str {
  sie      | "sie"      | "Sie"
  das      | "das"      | "Das"
  accented | "síe"      | "Síe"
}

// A word as one of the two texts has it.
data Typed { stem: Stem, is_capital: Bool, has_stop: Bool }

// A word of the answer, whether the learner puts a full stop before it, and whether they give it
// the other case if they may.
data Dictated { right: Typed, has_stop: Bool, changes_case: Bool }

type Dictation = List<Dictated> where 1 <= it.size <= 6

fn Typed.text(self) -> Text {
  "{if @has_stop { "." } else { "," }} {if @is_capital { @stem.big } else { @stem.small }}"
}

// The answer's word at `origin`, as the learner may write it at `at`.
fn written_at(dictation: [Dictated], origin: Int, at: Int) -> Typed {
  Dictated { right, has_stop, changes_case } = dictation[origin]
  (opens, should_open) = (has_stop or at == 0, right.has_stop or origin == 0)
  may_change = if right.is_capital { should_open and not opens } else { opens }
  Typed {
    stem: right.stem,
    is_capital: right.is_capital != (changes_case and may_change),
    has_stop,
  }
}

// `origins` has a position in the answer for each written word, or none for the extra one.
fn copy_of(dictation: [Dictated], origins: [Int?], extra: Typed? = none) -> List<Typed> {
  List.filled_by(origins.size, at => {
    origin = origins[at] else return extra else panic("there's no extra word")
    written_at(dictation, origin, at)
  })
}

fn in_place(dictation: [Dictated]) -> List<Int?> {
  List<Int?>.filled_by(dictation.size, at => Int(at))
}

fn kinds_in(marking: Marking) -> List<Kind> {
  Kind.all.flat_map(kind => List.filled(marking.count(kind), kind))
}

fn charges(written: [Typed], dictation: [Dictated]) -> List<Kind> {
  answer = dictation.map(word => word.right.text())
  kinds_in(marking_of(written.map(word => word.text()), answer, capital: 1))
}

test "one omitted word pays for that alone" (dictation: Dictation) {
  for at in 0..dictation.size {
    var origins = in_place(dictation)
    origins.remove(at)
    expect charges(copy_of(dictation, origins), dictation) == [Kind.omitted]
  }
}

test "one extra word pays for that alone" (dictation: Dictation, extra: Typed) {
  for at in 0..=dictation.size {
    var origins = in_place(dictation)
    origins.insert(at, none)
    expect charges(copy_of(dictation, origins, extra), dictation) == [Kind.extra]
  }
}

test "one moved word pays for that alone" (dictation: Dictation) {
  for from in 0..dictation.size {
    for to in 0..dictation.size {
      written = copy_of(dictation, with_move(in_place(dictation), from, to))
      found = charges(written, dictation)
      if written.map(word => word.stem) != dictation.map(word => word.right.stem) {
        expect found == [Kind.order]
      } else {
        // A word that has only passed its own copies may show as nothing, or as one wrong capital.
        expect found is [] | [:order] | [:capital]
      }
    }
  }
}

test "a move in a copy without accents is shown as no more when capitals count" (
  dictation: Dictation,
) {
  accents = dictation.count(word => word.right.stem == :accented)
  for from in 0..dictation.size {
    for to in 0..dictation.size {
      bare = copy_of(dictation, with_move(in_place(dictation), from, to)).map(word => {
        Typed { ..word, stem: if word.stem == :accented { :sie } else { word.stem } }
      })

      found = charges(bare, dictation)
      expect found.count(kind => kind == :accent) == accents and found.size <= accents + 1
    }
  }
}

// Sentences with one fault each, as they're written and as they should be.
table Sentence | text: Str                    | answer: Str                      | fault: Kind? {
  right        | "Der Hund bellt."            | "Der Hund bellt."                | none
  name_first   | "Rose, Rose porte une robe." | "Rose porte une robe rose."      | :order
  question     | "Kennen Sie sie gut?"        | "Sie kennen Sie gut."            | :order
  exchanged    | "Wenn ihr Ihr Buch lest."    | "Wenn Ihr ihr Buch lest."        | :order
  omitted      | "Bitte das essen bringen."   | "Bitte das Essen essen bringen." | :omitted
  extra        | "Il pleut, Il il part."      | "Il pleut, il part."             | :extra
  capital      | "Nous Nous levons tard."     | "Nous nous levons tard."         | :capital
  misspelled   | "Tomorow never comes."       | "Tomorrow never comes."          | :spelling
  unaccented   | "Y a lui parle a Marie."     | "Y lui a parle à Marie."         | :order
}

test "a sentence pays for its own fault, whatever is wrong in the others" (
  drawn: List<Sentence>,
  has_long_move: Bool,
) {
  var sentences = List<Sentence>()
  for sentence in drawn { sentences.push_unique(sentence) }
  var faults = sentences.filter_map(sentence => sentence.fault)
  if sentences.has(:unaccented) { faults.push(:accent) }
  if has_long_move { faults.push(:order) }

  opening = "1 2 3 4 5 6 7 8 9 10 11."
  text = "{opening} {sentences.map(sentence => sentence.text).join(" ")}"
  answer = "0 {opening} {sentences.map(sentence => sentence.answer).join(" ")}"
  marking = marking_of([if has_long_move { "{text} 0" } else { "0 {text}" }], [answer], capital: 1)
  expect kinds_in(marking) == faults.sorted_by(kind => Int(kind))
}
