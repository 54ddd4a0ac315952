// Draws a text as two different keyboards might have encoded it.
import unicode

// The ways of typing one thing are separated by |. They're listed by hand, from README.md and
// NOTES.md. The pieces join up freely, so an accent or a dot may land on any letter.
pub table Piece | ways: Str {
  space         | " |\u{a0}|\u{202f}|\u{3000}|\t| \u{200b}"
  hyphen        | "-|‑|－"
  invisible     | "|\u{ad}|\u{feff}|\u{200d}|\u{34f}"
  apostrophe    | "'|’|‘|ʼ|´|`|′|＇|ʻ|ʽ|‛|ʹ|\u{2035}|ˊ|\u{02cb}|\u{ff40}|ꞌ|Ꞌ"
  middle_dot    | "·|\u{387}|•|‧|∙|⋅"
  acute         | "\u{301}|\u{341}"
  dot_below     | "\u{323}"
  e             | "e|E|ｅ"
  e_acute       | "é|É|e\u{301}|ｅ\u{301}|e\u{200d}\u{301}"
  e_two_accents | "ệ|ê\u{323}|ẹ\u{302}|e\u{302}\u{323}|e\u{302}\u{34f}\u{323}"
  a_ring        | "å|Å|\u{212b}|a\u{30a}"
  i             | "i|I|İ|I\u{307}|ı\u{307}|Ⅰ"
  i_circumflex  | "î|Î|i\u{302}|ı\u{302}"
  ij            | "ij|ĳ|Ĳ"
  fl            | "fl|ﬂ|FL"
  l             | "l|L|ｌ"
  l_dot         | "l·|ŀ|Ŀ|L•"
  n_apostrophe  | "'n|ŉ|’N"
  oe            | "oe|œ|Œ"
  o_stroke      | "ø|Ø|o\u{338}|O\u{337}"
  l_stroke      | "ł|Ł|l\u{337}|L\u{338}"
  d_stroke      | "đ|Đ|d\u{335}|D\u{336}"
  h_stroke      | "ħ|Ħ|h\u{335}|H\u{336}"
  j_circumflex  | "ĵ|Ĵ|j\u{302}|ȷ\u{302}|j\u{307}\u{302}"
  l_comma       | "ļ|Ļ|l\u{326}|l\u{327}"
  s_comma       | "ș|ş|Ș|s\u{326}|s\u{327}"
  t_comma       | "ț|ţ|Ţ|t\u{326}|t\u{327}"
}

// A piece of text, and which way each of the two keyboards types it.
pub data Keystroke { piece: Piece, first: u8, second: u8 }

pub fn on_first_keyboard(keys: [Keystroke]) -> Text {
  keys.map(key => key.piece.typed(key.first)).join("")
}

pub fn on_second_keyboard(keys: [Keystroke]) -> Text {
  keys.map(key => key.piece.typed(key.second)).join("")
}

// As on the second keyboard, but with capitals just where the first has them.
pub fn with_the_same_capitals(keys: [Keystroke]) -> Text {
  keys
    .map(key => {
      is_capital = key.piece.typed(key.first).chars.any(unicode.is_upper)
      ways = key.piece.all_ways().filter(way => way.chars.any(unicode.is_upper) == is_capital)
      ways[Int(key.second) % ways.size]
    })
    .join("")
}

pub fn Piece.all_ways(self) -> List<Text> { @ways.split('|').map(way => "{way}") }

fn Piece.typed(self, choice: u8) -> Text {
  ways = @all_ways()
  ways[Int(choice) % ways.size]
}
