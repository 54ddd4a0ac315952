fn equal_bytes(written: Str, expected: Str) -> List<(Int, Int)> {
  pairs = line_up(written.size, expected.size, pair => {
    if written[pair.written] == expected[pair.expected] { 1 } else { 0 }
  })

  pairs.map(pair => (Int(pair.written), Int(pair.expected)))
}

expect equal_bytes("", "ab").is_empty()
expect equal_bytes("ab", "").is_empty()
expect equal_bytes("axbc", "abyc") == [(0, 0), (2, 1), (3, 3)]
expect equal_bytes("a", "baaa") == [(0, 1)]

type Side = Int where 0 <= it <= 5
type Weight = u16 where it <= 3
type Weights = [[Weight; 5]; 5]

// Tries every pair as the last one.
fn slow_best(weights: Weights, written_size: Int, expected_size: Int) -> Int {
  var best = 0
  for i in 0..written_size {
    for j in 0..expected_size { best = max(best, slow_best(weights, i, j) + weights[i][j]) }
  }

  best
}

test "no other forward pairs weigh more" (weights: Weights, rows: Side, columns: Side) {
  pairs = line_up(rows, columns, pair => weights[pair.written][pair.expected])
  gains = pairs.map(pair => Int(weights[pair.written][pair.expected]))
  expect gains.sum() == slow_best(weights, rows, columns)
  expect not gains.has(0)
  for at in 1..pairs.size {
    expect pairs[at - 1].written < pairs[at].written
    expect pairs[at - 1].expected < pairs[at].expected
  }
}
