// Reads a key, which is a passage with choices such as {clé|clef}, and spells out its readings.
import unicode
import ./characters { is_invisible }
import ./passage { read_passage, with_plain_line_ends }
import ./words { Word }

const max_readings = 65_536

type ReadingCount = Int where 1 <= it <= max_readings

pub type Key {
  choices: List<Choice>,
  ending: Text,  // The text after the last choice.
  pub readonly reading_count: ReadingCount,
}

type Choice {
  before: Text,  // The text that leads up to it.
  forms: List<Text>,
  // How many ways there are to take the choices up to this one, or up to the first of its name.
  combinations: ReadingCount,
}

// Readings are numbered from 0. Of any two, the lower has the earlier form where they first differ.
pub fn Key.reading(self, number: Int) -> Text {
  var reading = ""
  for choice in @choices {
    readings_per_form = @reading_count / choice.combinations
    reading.add(choice.before)
    reading.add(choice.forms[number / readings_per_form % choice.forms.size])
  }

  reading + @ending
}

pub type Fault =
  | unclosed(line: Int)
  | one_form(line: Int)
  | lost_space(line: Int)
  | stray_equals(line: Int)
  | stray(line: Int, sign: Char)
  | lone_name(line: Int, name: Text)
  | uneven(line: Int, name: Text, forms: Int, first_forms: Int)
  | too_many_readings
  | no_words

pub fn Fault.message(self) -> Text {
  match self {
    :unclosed(line) => "line {line} of the key has a choice that isn't closed"
    :one_form(line) => "line {line} of the key has a choice with only one form"
    :lost_space(line) => "line {line} of the key has a choice with a space that would be dropped, "
      + `joining two words. Write whole words in it, as in {de ouate|d'ouate}, or remove the space`
    :stray_equals(line) =>
      "line {line} of the key has a choice with an = that doesn't end its name. "
        + `Write just one, after a name of only letters and digits, as in {moi=parti|partie}`
    :stray(line, sign) => "line {line} of the key has a {sign} outside a choice"
    :lone_name(line, name) => "line {line} of the key has the only choice named \"{name}\""
    :uneven(line, name, forms, first_forms) => "line {line} of the key has a choice with {forms} "
      + "forms, but the first that's named \"{name}\" has {first_forms}"
    :too_many_readings => "the key has more than {max_readings} readings"
    :no_words => "the key has a reading with no words in it"
  }
}

// It has a {, a | and a }, in that order.
pub fn looks_like_key(text: Str) -> Bool {
  text.cut('{').1 is some(opened) and opened.cut('|').1 is some(parted) and parted.has('}')
}

// The key is decomposed first, so that nothing depends on its encoding.
pub fn read_key(text: Str) -> Key { key_in(unicode.nfd(text)) }

fn key_in(decomposed: Str) -> Key {
  // It's composed again because ≠ comes apart into a slash and an =, which could end a name.
  (typed, ending) = split_at_choices(with_plain_line_ends(unicode.nfc(decomposed)))
  for at, choice in typed {
    after = if typed.get(at + 1) is some(next) { next.before[..] } else { ending[..] }
    if choice.loses_a_space(after) { fail Fault.lost_space(choice.line) }
  }

  leaders = leaders_of(typed)

  var choices = List<Choice>(), reading_count: ReadingCount = 1
  for at, choice in typed {
    leader = leaders[at]
    if leader == at {
      reading_count =
        ReadingCount.of(reading_count * choice.forms.size) else fail Fault.too_many_readings
    }

    combinations = if leader == at { reading_count } else { choices[leader].combinations }
    forms = choice.forms.map(form => "{trimmed(form)}")
    choices.push(Choice { before: choice.before, forms, combinations })
  }

  key = Key { choices, ending, reading_count }
  for number in 0..reading_count {
    if not has_words(key.reading(number)) { fail Fault.no_words }
  }

  key
}

// Any piece with a letter in it will do, so this can stop at the first and leave the rest unread.
fn has_words(text: Str) -> Bool {
  text.words().any(piece => not read_passage(piece).words.is_empty())
}

// A choice as it stands in the key, with the white space around its forms. `line` is where it
// opens.
type TypedChoice { before: Text, line: Int, name: Word?, forms: List<Text> }

// Returns the choices, and the text after the last one. Each line break becomes a space.
fn split_at_choices(text: Str) -> (List<TypedChoice>, Text) {
  var choices = List<TypedChoice>(), outside = "", inside = ""
  var line = 1, opened_on: Int? = none
  for typed in text.chars {
    if typed == '\n' { line += 1 }
    match (if typed == '\n' { ' ' } else { typed }, opened_on) {
      ('{', none) => opened_on = line
      ('|' | '}', none) => fail Fault.stray(line, typed)
      (c, none) => outside.push_char(c)
      ('{', some(start)) => fail Fault.unclosed(start)
      ('}', some(start)) => {
        choices.push(TypedChoice.new(replace(edit outside, ""), start, replace(edit inside, "")))
        opened_on = none
      }
      (c, some(_)) => inside.push_char(c)
    }
  }

  if opened_on is some(start) { fail Fault.unclosed(start) }
  (choices, outside)
}

// `inside` is all that's between the braces.
fn TypedChoice.new(take before: Text, line: Int, inside: Str) -> TypedChoice {
  (name, rest) = split_off_name(inside)
  forms = rest.split('|').map(form => "{form}")
  if forms.size < 2 { fail Fault.one_form(line) }
  if rest.has('=') { fail Fault.stray_equals(line) }
  TypedChoice { before, line, name, forms }
}

// A form has white space on a side where a letter or digit touches the brace. The text on that side
// is read as words are, so that its encoding has no say. `after` runs up to the next choice.
fn TypedChoice.loses_a_space(self, after: Str) -> Bool {
  visible = @forms.map(form => form.char_list().filter(c => not is_invisible(c)))
  (visible.any(form => form.first()?.is_space() == true) and ends_with_word(@before))
    or (visible.any(form => form.last()?.is_space() == true) and starts_with_word(after))
}

fn starts_with_word(text: Str) -> Bool {
  read_passage(text).words.first() is some(word) and word.before.is_empty()
}

fn ends_with_word(text: Str) -> Bool {
  passage = read_passage(text)
  not passage.words.is_empty() and passage.ending.is_empty()
}

// A name is read as a word is, so that neither its capitals nor its encoding count.
fn split_off_name(inside: Str) -> (Word?, Str) {
  (start, some(rest)) = inside.cut('=') else return (none, inside)
  passage = read_passage(trimmed(start))
  [word] = passage.words else return (none, inside)
  is_name = word.before.is_empty() and passage.ending.is_empty() and not word.spelling.has('\'')
  if is_name { (word, rest) } else { (none, inside) }
}

// An invisible character mustn't shield the white space behind it.
fn trimmed(text: Str) -> Str {
  unicode.trim_where(text, c => c.is_space() or is_invisible(c))
}

// For each choice, the position of the first one with its name, or its own if it has none.
fn leaders_of(choices: [TypedChoice]) -> List<Size> {
  var leaders = List<Size>(), first_by_name = Map<List<Char>, Size>()
  var use_counts = List.filled(choices.size, 0)
  for at, choice in choices {
    leader = if choice.name is some(name) {
      first_by_name.get_or_insert(name.spelling, at)
    } else {
      at
    }

    leaders.push(leader)
    use_counts[leader] += 1
  }

  for at, choice in choices {
    name = choice.name else continue
    if use_counts[leaders[at]] == 1 { fail Fault.lone_name(choice.line, name.shown) }
    first_forms = choices[leaders[at]].forms.size
    if choice.forms.size != first_forms {
      fail Fault.uneven(choice.line, name.shown, choice.forms.size, first_forms)
    }
  }

  leaders
}
