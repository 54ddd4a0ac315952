// Lines up two sequences without changing the order of either.
part proofs/line_up

// A position in the learner's text, and the position in the answer that it stands for.
pub data Pair { written: Size, expected: Size }

type Step = pair | skip_written | skip_expected

pub spec fn runs_forward(pairs: [Pair]) -> Bool {
  every later in 0..pairs.size, earlier in 0..later {
    pairs[earlier].written < pairs[later].written
      and pairs[earlier].expected < pairs[later].expected
  }
}

// The pairs run forward, and are inside sequences of these sizes.
pub spec fn is_line_up(pairs: [Pair], written_size: Int, expected_size: Int) -> Bool {
  runs_forward(pairs) and every pair in pairs {
    pair.written < written_size and pair.expected < expected_size
  }
}

// A proof can ask whether a named function returns, but not whether a closure does.
pub fn weigh(pair: Pair, weight: fn(Pair) -> u16) -> u16 { weight(pair) }

// The pair's weight. A call that never returns counts as 0, so that weights can always be added up.
pub spec fn gain_of(pair: Pair, weight: fn(Pair) -> u16) -> Int {
  if weigh(pair, weight) returns _ { weigh(pair, weight) } else { 0 }
}

pub spec fn total_of(pairs: [Pair], weight: fn(Pair) -> u16) -> Int {
  pairs.sum(pair => gain_of(pair, weight))
}

// Returns the pairs with the greatest total weight among those that run forward in both sequences.
// A weight of 0 forbids a pair. Where there's a choice, pairs come as early as they can, so that a
// learner who stops halfway is lined up with the start of the answer.
//
// `slack` is how much of the shorter sequence is likely to go unpaired. It only affects the speed.
pub fn line_up(
  written_size: Size,
  expected_size: Size,
  max_weight: u16,
  weight: fn(Pair) -> u16,
  slack: Size = 12,
) -> List<Pair> {
  proved require max_weight > 0 and is_max_weight(max_weight, written_size, expected_size, weight)

  claim is_line_up(result, written_size, expected_size)
  claim every pair in result { gain_of(pair, weight) > 0 }
  claim every other: List<Pair> {
    if is_line_up(other, written_size, expected_size) {
      total_of(other, weight) <= total_of(result, weight)
    }
  }

  // Most texts are nearly right, so only a narrow band is searched at first.
  fewest_pairs = max(min(written_size, expected_size) - slack, 0)
  narrow = Band { written_size, expected_size, fewest_pairs }
  found = line_up_within(narrow, weight)

  // Any line-up that weighs as much as that one needs this many pairs.
  needed = found.sum(pair => Int(weigh(pair, weight))).ceil_div(max_weight)
  proof heavy_needs_pairs(written_size, expected_size, max_weight, weight)
  prove needed <= found.size <= min(written_size, expected_size) by {
    fits_from(found, 0, 0, written_size, expected_size)
  }

  if needed >= fewest_pairs { return found }
  line_up_within(Band { ..narrow, fewest_pairs: needed }, weight)
}

// The positions that a line-up can pass through if it has at least so many pairs. It can only skip
// the words that are left over, so it stays near the diagonal.
data Band { written_size: Size, expected_size: Size, fewest_pairs: Size }
  where fewest_pairs <= written_size and fewest_pairs <= expected_size

fn Band.row_start(self, written: Size) -> Size { max(written - (@written_size - @fewest_pairs), 0) }

fn Band.row_end(self, written: Size) -> Size {
  min(written + (@expected_size - @fewest_pairs) + 1, @expected_size)
}

fn Band.has(self, written: Size, expected: Size) -> Bool {
  written < @written_size and @row_start(written) <= expected < @row_end(written)
}

fn line_up_within(band: Band, weight: fn(Pair) -> u16) -> List<Pair> {
  claim is_line_up(result, band.written_size, band.expected_size)
  claim every pair in result { gain_of(pair, weight) > 0 }
  claim every other: List<Pair> {
    if is_line_up(other, band.written_size, band.expected_size)
        and count_of(other, weight) >= band.fewest_pairs {
      total_of(other, weight) <= total_of(result, weight)
    }
  } by {
    none_weighs_more(band, weight)
  }

  steps = best_steps(band, weight)
  var pairs = List<Pair>(), written = 0, expected = 0
  while band.has(written, expected) {
    invariant is_line_up(pairs, written, expected)
    invariant total_of(pairs, weight) + best_from(written, expected, band, weight)
      == best_from(0, 0, band, weight)

    spec step = steps[written * band.expected_size + expected]
    prove is_best_step(step, written, expected, band, weight)
    match steps[written * band.expected_size + expected] {
      :pair => {
        pairs.push(Pair { written, expected })
        written += 1
        expected += 1
      }
      :skip_written => written += 1
      :skip_expected => expected += 1
    }
  }

  pairs
}

// For each pair of positions in the band, row by row, the best first step for what's left from
// there. Nothing is to be had outside the band.
fn best_steps(band: Band, weight: fn(Pair) -> u16) -> List<Step> {
  claim are_best_from(result, 0, 0, band, weight)

  Band { written_size, expected_size, .. } = band
  var steps = List.filled(written_size * expected_size, Step.pair)
  var totals = List.filled(expected_size + 1, 0), next_totals = List.filled(expected_size + 1, 0)
  for written in reverse 0..written_size {
    invariant totals.size == expected_size + 1 and next_totals.size == expected_size + 1
    invariant every j in 0..band.row_start(written) { next_totals[j] == 0 }
    invariant every j in 0..=band.row_end(written) {
      totals[j] == best_from(written, j, band, weight)
    }

    invariant are_best_from(steps, written, 0, band, weight)

    swap(edit totals, edit next_totals)
    (start, end) = (band.row_start(written), band.row_end(written))
    totals[end] = 0  // An earlier row may have reached this far.
    for expected in reverse start..end {
      invariant every j in 0..start { totals[j] == 0 }
      invariant every j in expected..=end { totals[j] == best_from(written, j, band, weight) }
      invariant are_best_from(steps, written, expected, band, weight)

      gain = weigh(Pair { written, expected }, weight)
      if_paired = next_totals[expected + 1] + gain
      if_skipped = max(next_totals[expected], totals[expected + 1])
      is_paired = gain > 0 and if_paired >= if_skipped
      totals[expected] = if is_paired { if_paired } else { if_skipped }
      steps[written * expected_size + expected] = if is_paired {
        :pair
      } else if next_totals[expected] == if_skipped {
        :skip_written
      } else {
        :skip_expected
      }
    }
  }

  steps
}
