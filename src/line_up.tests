fn equal_bytes(written: Str, expected: Str) -> List<(Int, Int)> {
  pairs = line_up(written.size, expected.size, 1, pair => {
    if written[pair.written] == expected[pair.expected] { 1 } else { 0 }
  })

  pairs.map(pair => (Int(pair.written), Int(pair.expected)))
}

expect equal_bytes("", "ab").is_empty()
expect equal_bytes("ab", "").is_empty()
expect equal_bytes("axbc", "abyc") == [(0, 0), (2, 1), (3, 3)]
expect equal_bytes("a", "baaa") == [(0, 1)]

type Side = Int where 0 <= it <= 5
type Weight = u16 where it <= 3
type Weights = [[Weight; 5]; 5]

// Tries every pair as the last one.
fn slow_best(weights: Weights, written_size: Int, expected_size: Int) -> Int {
  var best = 0
  for i in 0..written_size {
    for j in 0..expected_size { best = max(best, slow_best(weights, i, j) + weights[i][j]) }
  }

  best
}

test "no other forward pairs weigh more" (
  weights: Weights,
  rows: Side,
  columns: Side,
  slack: Side,
) {
  pairs = line_up(rows, columns, 3, pair => weights[pair.written][pair.expected], slack)
  gains = pairs.map(pair => Int(weights[pair.written][pair.expected]))
  expect gains.sum() == slow_best(weights, rows, columns)
  expect not gains.has(0)
  for at in 1..pairs.size {
    expect pairs[at - 1].written < pairs[at].written
    expect pairs[at - 1].expected < pairs[at].expected
  }
}

// Fills in the whole table. Of equally good steps it takes a pair, and then skips a written word.
fn line_up_in_full(rows: Size, columns: Size, weight: fn(Pair) -> u16) -> List<Pair> {
  var best = List.filled(rows + 1, List.filled(columns + 1, 0))
  for i in reverse 0..rows {
    for j in reverse 0..columns {
      if_paired = best[i + 1][j + 1] + weight(Pair { written: i, expected: j })
      best[i][j] = max(if_paired, max(best[i + 1][j], best[i][j + 1]))
    }
  }

  var pairs = List<Pair>(), i = 0, j = 0
  while i < rows and j < columns {
    pair = Pair { written: i, expected: j }
    if weight(pair) > 0 and best[i][j] == best[i + 1][j + 1] + weight(pair) {
      pairs.push(pair)
      (i, j) = (i + 1, j + 1)
    } else if best[i][j] == best[i + 1][j] {
      i += 1
    } else {
      j += 1
    }
  }

  pairs
}

type Symbol = Int where 0 <= it <= 3
type Presence = in_both | only_written | only_expected

test "the band never changes which pairs are chosen" (
  drawn: List<(Symbol, Presence)>,
  if_different: Weight,
) {
  written = drawn.filter(((_, side)) => side != :only_expected).map(((symbol, _)) => symbol)
  expected = drawn.filter(((_, side)) => side != :only_written).map(((symbol, _)) => symbol)
  weights = written.map(one => expected.map(other => if one == other { 3 } else { if_different }))
  (rows, columns) = (written.size, expected.size)
  in_full = line_up_in_full(rows, columns, pair => weights[pair.written][pair.expected])
  for slack in [0, 1, 2, 5, 12] {
    expect line_up(rows, columns, 3, pair => weights[pair.written][pair.expected], slack) == in_full
  }
}

test "every two short texts of two letters are lined up as the whole table would have it" {
  texts = List.filled_by(127, number => "{(number + 1).to_radix(2, 1)[1..]}")
  for written in texts {
    for expected in texts {
      weights = written.bytes.map(one => expected.bytes.map(other => u16(Int(one == other))))
      (rows, columns) = (written.size, expected.size)
      expect line_up(rows, columns, 1, pair => weights[pair.written][pair.expected], slack: 1)
        == line_up_in_full(rows, columns, pair => weights[pair.written][pair.expected])
    }
  }
}
