// Reads the printed report back, as a teacher would, and does the sums again in hundredths.
import ./drawn_keys { DrawnKey, Snippet }

table Sample | text: Str {
  a          | "a"
  a_grave    | "à,"
  le         | "Le"
  small_le   | "le"
  big_ete    | "ÉTÉ"
  chat       | "chat"
  chats      | "chats.\n"
  ete        | "ete"
  ete_acute  | "été"
  order      | "order"
  number     | "1"
}

type Hundredths = Int where 0 <= it <= 100_000_000
type Line = List<Sample> where 1 <= it.size <= 20
type Lines = List<Line> where 1 <= it.size <= 3

// The tally's rows, each with its price. A sixth price is for capitals.
fn rows_for(prices: [Hundredths]) -> List<(Text, Int)> {
  var rows: List<(Text, Int)> = [("spelling", prices[0]), ("accent", prices[1])]
  if prices.get(5) is some(price) { rows.push(("capital", price)) }
  rows + [("omitted", prices[2]), ("extra", prices[3]), ("order", prices[4])]
}

const cent: Points = 0.01

fn amount(hundredths: Hundredths) -> Amount { cent * hundredths }

fn hundredths_in(number: Str) -> Int {
  (whole, fraction) = number.cut('.')
  "{whole}{(fraction else "").pad_end(2, '0')}".to_int() else panic("not a number: {number}")
}

fn cells(section: Str) -> List<List<Text>> {
  section.lines().map(line => line.words().map(cell => "{cell}"))
}

// The raised numbers in the marked copy, in order.
fn numbers_in(marked_copy: Str) -> List<Text> {
  raised = "⁰¹²³⁴⁵⁶⁷⁸⁹".char_list()
  var digits = ""
  for c in marked_copy.chars {
    digits.add(if raised.find(c) is some(digit) { "{digit}" } else { " " })
  }

  digits.words().map(number => "{number}")
}

fn penalties_of(prices: [Hundredths]) -> Penalties {
  Penalties {
    spelling: amount(prices[0]),
    accent: amount(prices[1]),
    omitted: amount(prices[2]),
    extra: amount(prices[3]),
    order: amount(prices[4]),
    capital: prices.get(5).map(price => amount(price)),
  }
}

fn sections_of(text: Str, answers: Str, prices: [Hundredths], out_of: Hundredths) -> List<Text> {
  printed =
    mark_dictation(text, answers, penalties_of(prices), amount(out_of)) else panic("no answers")
  printed.split_text("\n\n").map(section => "{section}")
}

fn score_in(sections: [Text]) -> (Int, Int) {
  ["Score:", points, "/", out_of] =
    sections[sections.size - 1].words().list() else panic("the report doesn't end with a score")
  (hundredths_in(points), hundredths_in(out_of))
}

fn text_of(samples: [Sample]) -> Text { samples.map(sample => sample.text).join(" ") }
fn line_of(samples: [Sample]) -> Text { text_of(samples).replace("\n", "") }

test "the tally and the score add up the corrections that are printed above them" (
  text: List<Sample>,
  answers: Lines,
  all_prices: [Hundredths; 6],
  out_of: Hundredths,
) {
  prices = all_prices[..each(5, 6)]
  sections = sections_of(text_of(text), answers.map(line_of).join("\n"), prices, out_of)
  numbers = numbers_in(sections[1])
  if sections[2] == "No mistakes." {
    expect sections.size == 4 and numbers.is_empty()
    expect score_in(sections) == (out_of, out_of)
    return
  }

  // The marks in the copy are numbered from 1, and they're the ones that have corrections.
  corrections = cells(sections[2])
  var corrected = corrections.map(row => row[0])
  corrected.dedup()
  expect numbers == corrected and numbers == List.filled_by(numbers.size, at => "{at + 1}")

  rows = cells(sections[3])
  var lost = 0
  kinds = rows_for(prices)
  for at, (kind, price) in kinds {
    count = corrections.count(row => row[1] == kind)
    row = rows[at + 1]
    expect (row[0], row[1]) == (kind, "{count}")
    expect (hundredths_in(row[2]), hundredths_in(row[3])) == (price, count * price)
    lost += count * price
  }

  expect sections.size == 5 and rows.size == kinds.size + 2
  total = rows[kinds.size + 1]
  expect (total[0], total[1], hundredths_in(total[2])) == ("total", "{corrections.size}", lost)
  expect score_in(sections) == (max(out_of - lost, 0), out_of)
}

test "the printed score is the best that any one answer gives, and the heading names it" (
  text: List<Sample>,
  answers: Lines,
  prices: [u16; 6],
) {
  (small, out_of) = (prices[..each(5, 6)].map(price => Hundredths(price)), 100_000_000)
  lines = answers.map(line_of)
  alone = lines.map(line => sections_of(text_of(text), line, small, out_of))
  together = sections_of(text_of(text), lines.join("\n"), small, out_of)
  expect score_in(together).0 == alone.map(sections => score_in(sections).0).max()

  (_, named) = together[0].cut_text(" line ")
  line_number = named?.first_bytes(1).to_int() else panic("the heading names no line")
  expect together[1..] == alone[line_number - 1][1..]
}

test "any line of the answers file gets full marks, however the lines end" (
  lines: List<Text>,
  pick: u8,
  prices: [Hundredths; 6],
) {
  if lines.is_empty() { return }

  // The last word keeps an answer from being empty.
  answers = lines.map(line => "{line.replace("\n", " ").replace("\r", " ")} fin")
  file = answers.join(each("\n", "\r\n", "\r"))
  sections = sections_of(answers[Int(pick) % answers.size], file, prices[..each(5, 6)], 2000)
  expect sections[2] == "No mistakes." and score_in(sections) == (2000, 2000)
}

fn sections_with_key(text: Str, key: Str, prices: [Hundredths]) -> List<Text> {
  printed = mark_against_key(text, read_key(key), penalties_of(prices), 20)
  printed.split_text("\n\n").map(section => "{section}")
}

// With so few prices, many readings tie.
type SmallPrice = Hundredths where it <= 2

type Snippets = List<Snippet> where it.size <= 8

test "a key gives the report that its readings would give as accepted answers" (
  text: Snippets,
  key: DrawnKey,
  small: [SmallPrice; 6],
) {
  // The first word keeps a reading from being empty.
  readings = key.readings().map(reading => "il {reading}")
  written = "il {text.map(snippet => snippet.text).join(" ")}"
  prices = small[..each(5, 6)].map(price => Hundredths(price))
  with_key = sections_with_key(written, "il {key.text()}", prices)
  choice = if readings.size == 1 { "" } else { ", the best of {readings.size} readings" }
  expect with_key[0] == "Marked against the key{choice}."
  expect with_key[1..] == sections_of(written, readings.join("\n"), prices, 2000)[1..]
}

test "any reading gets full marks, and one of its words moves for one order penalty at most" (
  key: DrawnKey,
  prices: [u8; 6],
  picks: [u8; 3],
) {
  (typed, cents) = ("il {key.text()}", prices[..each(5, 6)].map(price => Hundredths(price)))
  readings = key.readings()
  reading = "il {readings[Int(picks[0]) % readings.size]}"
  expect sections_with_key(reading, typed, cents)[2..] == ["No mistakes.", "Score: 20 / 20\n"]

  var words = read_passage(reading).words.map(word => word.shown)
  moved = words.remove(Int(picks[1]) % words.size)
  words.insert(Int(picks[2]) % (words.size + 1), moved)
  expect score_in(sections_with_key(words.join(" "), typed, cents)).0 >= 2000 - cents[4]
}

test "readings that cost the same go by fewest mistakes, and then by the first choice" {
  free_accents: List<Hundredths> = [100, 0, 100, 100, 50]
  expect sections_with_key("cle", `{clé|cle}`, free_accents)[2] == "No mistakes."
  expect sections_with_key("un chats", `{x=un|des} {x=chat|chats}`, free_accents)[2]
    == `1  spelling  "chats" should be "chat"`
  expect sections_with_key("un", `{un|} {deux|} {un|trois} quatre`, free_accents)[2]
    == `1  omitted  "quatre" is missing`
}
