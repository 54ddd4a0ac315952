// Draws a key, and writes out its readings in the slow and obvious way.

// Few words, so that they repeat and look alike. Those with no space join up into other words.
pub table Snippet | text: Str {
  nothing         | ""
  a               | "a"
  a_grave         | "à"
  le              | "le"
  les             | "les"
  elided          | "l'"
  chat            | "Chat"
  phrase          | "chat qui dort"
  stop            | "."
}

pub table Gap | typed: Str | read_as: Str {
  space       | " "        | " "
  joined      | ""         | ""
  comma       | ", "       | ", "
  line_break  | "\r\n"     | " "
}

// Every choice that's named x has two forms, and every y has three.
pub type Part =
  | plain(Snippet)
  | two([Snippet; 2])
  | three([Snippet; 3])
  | named_x([Snippet; 2])
  | named_y([Snippet; 3])

pub type Parts = List<(Part, Gap)> where it.size <= 5

pub data DrawnKey { parts: Parts }

fn Part.forms(self) -> List<Text> {
  match self {
    :plain(snippet) => [snippet.text]
    :two(forms) | :named_x(forms) => forms.map(form => "{form.text}")
    :three(forms) | :named_y(forms) => forms.map(form => "{form.text}")
  }
}

// A name that was drawn only once is left out.
fn DrawnKey.name_at(self, at: Int) -> Text? {
  match @parts[at].0 {
    :named_x(_) if @parts.count(((part, _)) => part is :named_x(_)) > 1 => "x"
    :named_y(_) if @parts.count(((part, _)) => part is :named_y(_)) > 1 => "y"
    else => none
  }
}

pub fn DrawnKey.text(self) -> Text {
  var text = ""
  for at, (part, gap) in @parts {
    name = @name_at(at).map(name => "{name}=") else ""

    // Spaces around the forms would be refused if the choice touched a letter.
    is_joined = gap == :joined or @parts.get(at - 1)?.1 == :joined
    forms = part.forms().join(if is_joined { "|" } else { " | " })
    text.add(if part is :plain(_) { forms } else { "\{{name}{forms}}" })
    text.add(gap.typed)
  }

  text
}

// Takes every combination of forms, and drops those in which choices with one name disagree.
pub fn DrawnKey.readings(self) -> List<Text> {
  var combinations: List<List<Int>> = [[]]
  for (part, _) in @parts {
    combinations = combinations.flat_map(taken => {
      List.filled_by(part.forms().size, form => taken + [Int(form)])
    })
  }

  combinations.filter(taken => @agrees(taken)).map(taken => {
    var reading = ""
    for at, (part, gap) in @parts { reading.add(part.forms()[taken[at]] + gap.read_as) }
    reading
  })
}

fn DrawnKey.agrees(self, taken: [Int]) -> Bool {
  for later in 0..taken.size {
    for earlier in 0..later {
      is_same_name = @name_at(later) is not none and @name_at(later) == @name_at(earlier)
      if is_same_name and taken[later] != taken[earlier] { return false }
    }
  }

  true
}
