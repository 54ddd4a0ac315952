// Shows that the table of steps leads to the greatest total weight, and that the band leaves out
// nothing better.
part of line_up

spec fn Band.covers(self, i: Int, j: Int) -> Bool {
  0 <= i < @written_size
    and 0 <= j < @expected_size
    and i - j <= @written_size - @fewest_pairs
    and j - i <= @expected_size - @fewest_pairs
}

// The greatest total that's to be had from positions i and j on, without leaving the band.
spec fn best_from(i: Int, j: Int, band: Band, weight: fn(Pair) -> u16) -> Int {
  decreases band.written_size - i + band.expected_size - j
  claim result >= 0

  if not band.covers(i, j) { return 0 }
  if_skipped = max(best_from(i + 1, j, band, weight), best_from(i, j + 1, band, weight))
  gain = gain_of(Pair { written: i, expected: j }, weight)
  if gain > 0 {
    max(gain + best_from(i + 1, j + 1, band, weight), if_skipped)
  } else {
    if_skipped
  }
}

// The step gives up none of that total.
spec fn is_best_step(step: Step, i: Int, j: Int, band: Band, weight: fn(Pair) -> u16) -> Bool {
  opaque
  if not band.covers(i, j) { return false }
  best = best_from(i, j, band, weight)
  gain = gain_of(Pair { written: i, expected: j }, weight)
  match step {
    :pair => gain > 0 and best == gain + best_from(i + 1, j + 1, band, weight)
    :skip_written => best == best_from(i + 1, j, band, weight)
    :skip_expected => best == best_from(i, j + 1, band, weight)
  }
}

// The table is right from this row and column on.
spec fn are_best_from(
  steps: [Step],
  row: Int,
  column: Int,
  band: Band,
  weight: fn(Pair) -> u16,
) -> Bool {
  (n, m) = (band.written_size, band.expected_size)
  steps.size == n * m and every i in 0..n, j in 0..m {
    if band.covers(i, j) and (i > row or (i == row and j >= column)) {
      is_best_step(steps[i * m + j], i, j, band, weight)
    }
  }
}

// How many of the pairs weigh anything.
spec fn count_of(pairs: [Pair], weight: fn(Pair) -> u16) -> Int {
  pairs.count(pair => gain_of(pair, weight) > 0)
}

proof fn none_weighs_more(band: Band, weight: fn(Pair) -> u16) {
  claim every pairs: List<Pair> {
    if is_line_up(pairs, band.written_size, band.expected_size)
        and count_of(pairs, weight) >= band.fewest_pairs {
      total_of(pairs, weight) <= best_from(0, 0, band, weight)
    }
  } by {
    weighs_no_more(pairs, 0, 0, band, weight)
  }
}

// Walks from (i, j) to the first pair, and on from there. With enough pairs, that's all in the
// band.
proof fn weighs_no_more(pairs: [Pair], i: Int, j: Int, band: Band, weight: fn(Pair) -> u16) {
  require is_line_up(pairs, band.written_size, band.expected_size)
  require 0 <= i <= band.written_size, 0 <= j <= band.expected_size
  require every pair in pairs { i <= pair.written and j <= pair.expected }
  require count_of(pairs, weight) + min(i, j) >= band.fewest_pairs
  decreases band.written_size - i + band.expected_size - j + pairs.size

  claim total_of(pairs, weight) <= best_from(i, j, band, weight)

  if pairs.size > 0 {
    fits_from(pairs, i, j, band.written_size, band.expected_size)
    if gain_of(pairs[0], weight) == 0 {
      weighs_no_more(pairs[1..], i, j, band, weight)
    } else if i < pairs[0].written {
      weighs_no_more(pairs, i + 1, j, band, weight)
    } else if j < pairs[0].expected {
      weighs_no_more(pairs, i, j + 1, band, weight)
    } else {
      weighs_no_more(pairs[1..], i + 1, j + 1, band, weight)
    }
  }
}

// Each pair takes up a position on either side.
proof fn fits_from(pairs: [Pair], i: Int, j: Int, n: Int, m: Int) {
  require is_line_up(pairs, n, m), i <= n, j <= m
  require every pair in pairs { i <= pair.written and j <= pair.expected }
  decreases pairs.size

  claim pairs.size <= n - i and pairs.size <= m - j

  if pairs.size > 0 { fits_from(pairs[1..], i + 1, j + 1, n, m) }
}

spec fn is_max_weight(max_weight: u16, n: Size, m: Size, weight: fn(Pair) -> u16) -> Bool {
  every written in 0..n, expected in 0..m {
    gain_of(Pair { written, expected }, weight) <= max_weight
  }
}

proof fn heavy_needs_pairs(n: Size, m: Size, max_weight: u16, weight: fn(Pair) -> u16) {
  require is_max_weight(max_weight, n, m, weight)

  claim every pairs: List<Pair> {
    if is_line_up(pairs, n, m) {
      total_of(pairs, weight) <= max_weight * count_of(pairs, weight)
    }
  } by {
    total_is_bounded(pairs, max_weight, weight)
  }
}

proof fn total_is_bounded(pairs: [Pair], max_weight: u16, weight: fn(Pair) -> u16) {
  require every pair in pairs { gain_of(pair, weight) <= max_weight }
  decreases pairs.size

  claim total_of(pairs, weight) <= max_weight * count_of(pairs, weight)

  if pairs.size > 0 { total_is_bounded(pairs[1..], max_weight, weight) }
}
