// Lines up two sequences without changing the order of either.
part proofs/line_up

// A position in the learner's text, and the position in the answer that it stands for.
pub data Pair { written: Size, expected: Size }

type Step = pair | skip_written | skip_expected

pub spec fn runs_forward(pairs: [Pair]) -> Bool {
  every later in 0..pairs.size, earlier in 0..later {
    pairs[earlier].written < pairs[later].written
      and pairs[earlier].expected < pairs[later].expected
  }
}

// The pairs run forward, and are inside sequences of these sizes.
pub spec fn is_line_up(pairs: [Pair], written_size: Int, expected_size: Int) -> Bool {
  runs_forward(pairs) and every pair in pairs {
    pair.written < written_size and pair.expected < expected_size
  }
}

// A proof can ask whether a named function returns, but not whether a closure does.
pub fn weigh(pair: Pair, weight: fn(Pair) -> u16) -> u16 { weight(pair) }

// The pair's weight. A call that never returns counts as 0, so that weights can always be added up.
pub spec fn gain_of(pair: Pair, weight: fn(Pair) -> u16) -> Int {
  if weigh(pair, weight) returns _ { weigh(pair, weight) } else { 0 }
}

pub spec fn total_of(pairs: [Pair], weight: fn(Pair) -> u16) -> Int {
  pairs.sum(pair => gain_of(pair, weight))
}

// Returns the pairs with the greatest total weight among those that run forward in both sequences.
// A weight of 0 forbids a pair. Where there's a choice, pairs come as early as they can, so that a
// learner who stops halfway is lined up with the start of the answer.
pub fn line_up(written_size: Size, expected_size: Size, weight: fn(Pair) -> u16) -> List<Pair> {
  claim is_line_up(result, written_size, expected_size)
  claim every pair in result { gain_of(pair, weight) > 0 }
  claim every written in 0..written_size, expected in 0..expected_size {
    weigh(Pair { written, expected }, weight) returns _
  }

  claim every other: List<Pair> {
    if is_line_up(other, written_size, expected_size) {
      total_of(other, weight) <= total_of(result, weight)
    }
  } by {
    none_weighs_more(written_size, expected_size, weight)
  }

  steps = best_steps(written_size, expected_size, weight)
  var pairs = List<Pair>(), written = 0, expected = 0
  while written < written_size and expected < expected_size {
    invariant is_line_up(pairs, written, expected)
    invariant total_of(pairs, weight)
        + best_from(written, expected, written_size, expected_size, weight)
      == best_from(0, 0, written_size, expected_size, weight)

    spec step = steps[written * expected_size + expected]
    prove is_best_step(step, written, expected, written_size, expected_size, weight)
    match steps[written * expected_size + expected] {
      :pair => {
        pairs.push(Pair { written, expected })
        written += 1
        expected += 1
      }
      :skip_written => written += 1
      :skip_expected => expected += 1
    }
  }

  pairs
}

// For each pair of positions, row by row, the best first step for what's left from there.
fn best_steps(written_size: Size, expected_size: Size, weight: fn(Pair) -> u16) -> List<Step> {
  claim are_best_from(result, 0, 0, written_size, expected_size, weight)

  var steps = List.filled(written_size * expected_size, Step.pair)
  var totals = List.filled(expected_size + 1, 0), next_totals = List.filled(expected_size + 1, 0)
  for written in reverse 0..written_size {
    invariant next_totals[expected_size] == 0
    invariant every j in 0..=expected_size {
      totals[j] == best_from(written, j, written_size, expected_size, weight)
    }

    invariant are_best_from(steps, written, 0, written_size, expected_size, weight)

    swap(edit totals, edit next_totals)
    for expected in reverse 0..expected_size {
      invariant every j in expected..=expected_size {
        totals[j] == best_from(written, j, written_size, expected_size, weight)
      }

      invariant are_best_from(steps, written, expected, written_size, expected_size, weight)

      gain = weigh(Pair { written, expected }, weight)
      if_paired = next_totals[expected + 1] + gain
      if_skipped = max(next_totals[expected], totals[expected + 1])
      is_paired = gain > 0 and if_paired >= if_skipped
      totals[expected] = if is_paired { if_paired } else { if_skipped }
      steps[written * expected_size + expected] = if is_paired {
        :pair
      } else if next_totals[expected] == if_skipped {
        :skip_written
      } else {
        :skip_expected
      }
    }
  }

  steps
}
