import ./drawn_keys { DrawnKey }

fn readings(text: Str) -> List<Text> {
  key = read_key(text)
  List.filled_by(key.reading_count, number => key.reading(number))
}

test "a key with no choices has one reading, in which a line break is a space" {
  expect readings("un\ndeux\r\ntrois\r\rquatre = 4") == ["un deux trois  quatre = 4"]
}

test "readings run through the forms in order, and the first choice changes last" {
  expect readings(`{a|b} {1|2|3}.`) == ["a 1.", "a 2.", "a 3.", "b 1.", "b 2.", "b 3."]
  expect readings(`{a|a}`) == ["a", "a"]
}

test "a form may be several words, part of a word or nothing" {
  expect readings("\{21|vingt et\nun}") == ["21", "vingt et un"]
  expect readings(`allé{|e}{|s}`) == ["allé", "allés", "allée", "allées"]
}

test "any white space at either end of a form is dropped" {
  space = each(" ", "\t", "\r\n", "\u{a0}", "\u{202f}", "\u{feff} \u{200b}")
  expect readings("l'\{{space}île{space}|{space}ile{space}}-ci") == ["l'île-ci", "l'ile-ci"]
}

test "choices with the same name agree, and count once" {
  expect readings(`{x=a|b} {1|2} {y=c|d} {x=e|f} {y=g|h}`) == [
    "a 1 c e g", "a 1 d e h", "a 2 c e g", "a 2 d e h",
    "b 1 c f g", "b 1 d f h", "b 2 c f g", "b 2 d f h",
  ]
  expect readings(`{x=a|b}`.repeat(100)) == ["a".repeat(100), "b".repeat(100)]
}

test "a name's capitals, its encoding and the white space around it don't count" {
  (one, other) = each(
    ("héros", "HE\u{301}ROS"),
    ("moi2", "\u{a0}Moi2\n "),
    ("sœur", "SOEUR"),
    ("fille", "ﬁl\u{ad}ｌe"),
    ("coŀla", "col·la"),
    ("1", "１"),
  )
  expect readings("\{{one}=a|b}\{{other}= c|d}") == ["ac", "bd"]
}

test "any other = in a choice is refused" {
  start = each("=", "a b=", "a-b=", "l'a=", "'a=", "a.=", "a_b=", "1+1=", "a|b=", "x=a=", "x=|=")
  expect fault_in("\{{start}c|d} \{{start}c|d}") == :stray_equals(1)
}

test "≠ and a full-width = are punctuation" {
  expect readings("\{a{each("≠", "=\u{338}")}c|d}") == ["a≠c", "d"]
  expect readings("\{a\u{ff1d}c|d}") == ["a\u{ff1d}c", "d"]
}

test "full-width braces and bars are punctuation" {
  expect readings("\u{ff5b}a｜b\u{ff5d}") == ["\u{ff5b}a｜b\u{ff5d}"]
}

test "a fault is on the line where its choice opens or its sign stands" {
  (text, fault) = each(
    ("\{a|\nb", Fault.unclosed(3)),
    ("\{a|b\n\{c|d}", Fault.unclosed(3)),
    ("\{a|\n\{b|c}}", Fault.unclosed(3)),
    ("\{a\n}", Fault.one_form(3)),
    (`{}`, Fault.one_form(3)),
    (`{x=a} {x=b}`, Fault.one_form(3)),
    ("\{a|\nb }c", Fault.lost_space(3)),
    ("a\{b|\nc}", Fault.lost_space(3)),
    ("\{a|\nb=c}", Fault.stray_equals(3)),
    ("\{a|\nb} |", Fault.stray(4, '|')),
    ("\{a|\nb}}", Fault.stray(4, '}')),
    ("\{x=a|b}\n\{Y=\nc|d} \{x=e|f}", Fault.lone_name(4, "Y")),
    (`{é=a|b} {e=c|d}`, Fault.lone_name(3, "é")),
    ("\{x=a|b} \{x=c|d}\n\{x=e|\nf|g}", Fault.uneven(4, "x", 3, 2)),
    ("\{x=a|b|c}\n\{x=d|e}", Fault.uneven(4, "x", 2, 3)),
  )
  line_end = each("\n", "\r\n", "\r")
  expect fault_in("un\n\n{text}".replace("\n", line_end)) == fault
}

fn fault_in(text: Str) -> Fault? {
  _ = read_key(text) catch fault { return fault }
  none
}

test "a key is refused if any reading that it really has is without words" {
  expect fault_in(each("", " \n…", `{a|}`, `{a|?} {!|b|c}`, `{x=a|}{x=b|'}`)) == :no_words
  expect readings(`{x=a|}{x=|b}`) == ["a", "b"]
}

test "a key may have 65536 readings, and no more" {
  expect read_key(`{a|b}`.repeat(16)).reading_count == 65_536
  expect fault_in(`{a|b}`.repeat(each(17, 64, 1000))) == :too_many_readings
  expect fault_in("\{{"a|".repeat(65_536)}a}") == :too_many_readings
}

test "a drawn key has just the readings that are listed the slow way, in order" (drawn: DrawnKey) {
  written_out = drawn.readings()
  if written_out.any(reading => read_passage(reading).words.is_empty()) {
    expect fault_in(drawn.text()) == :no_words
  } else {
    expect readings(drawn.text()) == written_out
  }
}

table Sign  | text: Str {
  open      | `{`
  bar       | "|"
  close     | "}"
  named     | `{é=`
  choice    | `{a|}`
  last_form | "|e}"
  equals    | "="
  slash     | "\u{338}"
  acute     | "\u{301}"
  letter    | "e"
  line_end  | "\n"
}

type Signs = List<Sign> where it.size <= 20

test "any run of signs is read or refused alike, whether it's composed or not" (signs: Signs) {
  text = signs.map(sign => sign.text).join("")
  (composed, decomposed) = (unicode.nfc(text), unicode.nfd(text))
  expect fault_in(composed) == fault_in(decomposed)
  if fault_in(composed) is none { expect readings(composed) == readings(decomposed) }
}

test "a text looks like a key if it has the three signs in order" {
  expect looks_like_key(each(`{|}`, `} | {a|b} {`, "\{a}\nb|c\n}"))
  expect not looks_like_key(each("", `{a}`, `a|b}`, `{a|b`, `|{}`, `{}|`, `}|{`))
}

// What may stand against a brace, as it's typed before one and after one.
table Neighbor | before: Str | after: Str  | is_letter: Bool {
  nothing      | ""          | ""          | false
  space        | "a "        | " a"        | false
  line_break   | "a\n"       | "\na"       | false
  hyphen       | "a-"        | "-a"        | false
  apostrophe   | "l'"        | "'s"        | false
  as_letter    | "lʼ"        | "ŉ"         | false
  middle_dot   | "coŀ"       | "·l"        | false
  choice       | `{o|u}`     | `{o|u}`     | false
  letter       | "a"         | "a"         | true
  digit        | "1"         | "1"         | true
  accented     | "é"         | "é"         | true
  two_accents  | "ẹ\u{301}"  | "ẹ\u{301}"  | true
  cyrillic     | "й"         | "й"         | true
  shielded     | "a\u{ad}"   | "\u{200b}a" | true
}

// The ways to type a form, and whether each begins and ends with white space.
table Form  | text: Str         | opens: Bool | closes: Bool {
  empty     | ""                | false       | false
  invisible | "\u{200b}e\u{ad}" | false       | false
  phrase    | "e e"             | false       | false
  blank     | " "               | true        | true
  leading   | "\u{feff}\u{a0}e" | true        | false
  trailing  | "e\r\n\u{200b}"   | false       | true
}

test "a key is refused just where a form's white space would be lost against a letter" {
  (name, other_choice) = each(("", ""), (" x =", ` {x=a|b}`))
  form = each(Form.all)
  forms = each("{form.text}|i", "i|{form.text}")
  for left in Neighbor.all {
    for right in Neighbor.all {
      key = "un\n{left.before}\{{name}{forms}}{right.after}{other_choice}"
      line = 2 + left.before.count("\n")
      is_slip = (left.is_letter and form.opens) or (right.is_letter and form.closes)
      for typed in [unicode.nfc(key), unicode.nfd(key)] {
        expect fault_in(typed) == if is_slip { :lost_space(line) } else { none }
      }
    }
  }
}

test "no = between braces ever ends up in a reading" (inside: List<Inner>) {
  choice = "\{{inside.map(piece => piece.text).join("")}|b}"
  key = "un {choice} {choice}"
  if fault_in(key) is none { expect readings(key).all(reading => not reading.has('=')) }
}

table Inner | text: Str {
  letter    | "é"
  equals    | "="
  bar       | "|"
  space     | " "
  hyphen    | "-"
}
