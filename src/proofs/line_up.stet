// Shows that the table of steps leads to the greatest total weight.
part of line_up

// The greatest total that's to be had from positions i and j on, in sequences of sizes n and m.
spec fn best_from(i: Int, j: Int, n: Size, m: Size, weight: fn(Pair) -> u16) -> Int {
  decreases n - i + m - j
  claim result >= 0

  if not (0 <= i < n and 0 <= j < m) { return 0 }
  if_skipped = max(best_from(i + 1, j, n, m, weight), best_from(i, j + 1, n, m, weight))
  gain = gain_of(Pair { written: i, expected: j }, weight)
  if gain > 0 {
    max(gain + best_from(i + 1, j + 1, n, m, weight), if_skipped)
  } else {
    if_skipped
  }
}

// The step gives up none of that total.
spec fn is_best_step(
  step: Step,
  i: Int,
  j: Int,
  n: Size,
  m: Size,
  weight: fn(Pair) -> u16,
) -> Bool {
  opaque
  if not (0 <= i < n and 0 <= j < m) { return false }
  best = best_from(i, j, n, m, weight)
  gain = gain_of(Pair { written: i, expected: j }, weight)
  match step {
    :pair => gain > 0 and best == gain + best_from(i + 1, j + 1, n, m, weight)
    :skip_written => best == best_from(i + 1, j, n, m, weight)
    :skip_expected => best == best_from(i, j + 1, n, m, weight)
  }
}

// The table is right from this row and column on.
spec fn are_best_from(
  steps: [Step],
  row: Int,
  column: Int,
  n: Size,
  m: Size,
  weight: fn(Pair) -> u16,
) -> Bool {
  steps.size == n * m and every i in 0..n, j in 0..m {
    if i > row or (i == row and j >= column) {
      weigh(Pair { written: i, expected: j }, weight) returns _
        and is_best_step(steps[i * m + j], i, j, n, m, weight)
    }
  }
}

proof fn none_weighs_more(n: Size, m: Size, weight: fn(Pair) -> u16) {
  claim every pairs: List<Pair> {
    if is_line_up(pairs, n, m) { total_of(pairs, weight) <= best_from(0, 0, n, m, weight) }
  } by {
    weighs_no_more(pairs, 0, 0, n, m, weight)
  }
}

// Walks from (i, j) to the first pair, and on from there.
proof fn weighs_no_more(pairs: [Pair], i: Int, j: Int, n: Size, m: Size, weight: fn(Pair) -> u16) {
  require is_line_up(pairs, n, m), 0 <= i <= n, 0 <= j <= m
  require every pair in pairs { i <= pair.written and j <= pair.expected }
  decreases n - i + m - j

  claim total_of(pairs, weight) <= best_from(i, j, n, m, weight)

  if pairs.size > 0 {
    if i < pairs[0].written {
      weighs_no_more(pairs, i + 1, j, n, m, weight)
    } else if j < pairs[0].expected {
      weighs_no_more(pairs, i, j + 1, n, m, weight)
    } else {
      weighs_no_more(pairs[1..], i + 1, j + 1, n, m, weight)
    }
  }
}
