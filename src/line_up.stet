// Lines up two sequences without changing the order of either.

// A position in the learner's text, and the position in the answer that it stands for.
pub data Pair { written: Size, expected: Size }

type Step = pair | skip_written | skip_expected

pub spec fn runs_forward(pairs: [Pair]) -> Bool {
  every later in 0..pairs.size, earlier in 0..later {
    pairs[earlier].written < pairs[later].written
      and pairs[earlier].expected < pairs[later].expected
  }
}

// Returns the pairs with the greatest total weight among those that run forward in both sequences.
// A weight of 0 forbids a pair. Where there's a choice, pairs come as early as they can, so that a
// learner who stops halfway is lined up with the start of the answer.
pub fn line_up(written_size: Size, expected_size: Size, weight: fn(Pair) -> u16) -> List<Pair> {
  claim every pair in result {
    pair.written < written_size and pair.expected < expected_size
  }

  claim runs_forward(result)

  steps = best_steps(written_size, expected_size, weight)
  var pairs = List<Pair>(), written = 0, expected = 0
  while written < written_size and expected < expected_size {
    match steps[written * expected_size + expected] {
      :pair => {
        pairs.push(Pair { written, expected })
        written += 1
        expected += 1
      }
      :skip_written => written += 1
      :skip_expected => expected += 1
    }
  }

  pairs
}

// For each pair of positions, row by row, the best first step for what's left from there.
fn best_steps(written_size: Size, expected_size: Size, weight: fn(Pair) -> u16) -> List<Step> {
  var steps = List.filled(written_size * expected_size, Step.pair)
  var totals = List.filled(expected_size + 1, 0), next_totals = List.filled(expected_size + 1, 0)
  for written in reverse 0..written_size {
    swap(edit totals, edit next_totals)
    for expected in reverse 0..expected_size {
      gain = weight(Pair { written, expected })
      if_paired = next_totals[expected + 1] + gain
      if_skipped = max(next_totals[expected], totals[expected + 1])
      if gain > 0 and if_paired >= if_skipped {
        totals[expected] = if_paired
      } else {
        totals[expected] = if_skipped
        steps[written * expected_size + expected] = if next_totals[expected] == if_skipped {
          :skip_written
        } else {
          :skip_expected
        }
      }
    }
  }

  steps
}
