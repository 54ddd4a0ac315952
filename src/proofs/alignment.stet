// Shows that a text within one move of the answer is aligned exactly. The draft then lines up all
// of its words but the one, and that one is the same word as the one that's left over in the
// answer.
part of alignment

spec fn Texts.has_same_words(self, pair: Pair) -> Bool {
  pair.written < @written.size
    and pair.expected < @expected.size
    and are_same(@written[pair.written], @expected[pair.expected], @comparison)
}

// A line-up that pairs each word with the same word.
spec fn Texts.is_match(self, pairs: [Pair]) -> Bool {
  is_line_up(pairs, @written.size, @expected.size) and every pair in pairs { @has_same_words(pair) }
}

spec fn Texts.has_no_longer_match(self, size: Int) -> Bool {
  every other: List<Pair> {
    if @is_match(other) { other.size <= size }
  }
}

spec fn Texts.is_exact(self, draft: [Pair]) -> Bool {
  @is_match(draft)
    and @has_no_longer_match(draft.size)
    and is_within_one_move(@written, @expected, @comparison)
    and @written.size == @expected.size
    and draft.size == @written.size - if is_copy(@written, @expected, @comparison) { 0 } else { 1 }
}

// No later pass can improve on it.
spec fn Texts.is_finished(self, pairing: Pairing) -> Bool {
  is_flawless(pairing, @written, @expected, @comparison) and every other: List<Pair> {
    if @is_match(other) {
      any run: List<Pair> { pairing.has_in_order(run) and other.size <= run.size }
    }
  }
}

// The kth position, if the one at `gap` is left out.
spec fn skipping(k: Int, gap: Int) -> Int {
  if k < gap { k } else { k + 1 }
}

// The pairs take every position in turn, except for one gap on each side.
spec fn has_gaps(pairs: [Pair], written_gap: Int, expected_gap: Int) -> Bool {
  every k, pair in pairs {
    pair.written == skipping(k, written_gap) and pair.expected == skipping(k, expected_gap)
  }
}

spec fn written_gap(pairs: [Pair]) -> Int {
  range_list(0, pairs.size).find_where(k => pairs[k].written != k) else pairs.size
}

spec fn expected_gap(pairs: [Pair]) -> Int {
  range_list(0, pairs.size).find_where(k => pairs[k].expected != k) else pairs.size
}

spec fn with_gaps(size: Size, written: Int, expected: Int) -> [Pair] {
  claim result.size == size and has_gaps(result, written, expected)

  if size == 0 { return [] }
  with_gaps(size - 1, written, expected)
    + [Pair { written: skipping(size - 1, written), expected: skipping(size - 1, expected) }]
}

proof fn spreads_out(pairs: [Pair], earlier: Int, later: Int) {
  require runs_forward(pairs), 0 <= earlier <= later < pairs.size
  decreases later

  claim pairs[later].written - pairs[earlier].written >= later - earlier
  claim pairs[later].expected - pairs[earlier].expected >= later - earlier

  if earlier < later { spreads_out(pairs, earlier, later - 1) }
}

// A line-up that's full has no gap, and one that's a pair short has one on each side.
proof fn shape_of(pairs: [Pair], n: Int) {
  require is_line_up(pairs, n, n), n >= 0

  claim pairs.size <= n
  claim if pairs.size == n {
    every k, pair in pairs { pair.written == k and pair.expected == k }
  }

  claim if pairs.size == n - 1 {
    0 <= written_gap(pairs) < n
      and 0 <= expected_gap(pairs) < n
      and has_gaps(pairs, written_gap(pairs), expected_gap(pairs))
  }

  prove every k, pair in pairs {
    k <= pair.written <= k + n - pairs.size and k <= pair.expected <= k + n - pairs.size
  } by {
    spreads_out(pairs, k, pairs.size - 1)
  }

  prove every k in written_gap(pairs)..pairs.size { pairs[k].written > k } by {
    spreads_out(pairs, written_gap(pairs), k)
  }

  // The same goes for the answer's side.
  prove every k in expected_gap(pairs)..pairs.size { pairs[k].expected > k } by {
    spreads_out(pairs, expected_gap(pairs), k)
  }
}

spec fn copies_of(word: Word, words: [Word], comparison: Comparison) -> Int {
  words.count(other => are_same(other, word, comparison))
}

proof fn copy_has_as_many(word: Word, written: [Word], expected: [Word], comparison: Comparison) {
  require is_copy(written, expected, comparison)
  decreases written.size

  claim copies_of(word, written, comparison) == copies_of(word, expected, comparison)

  if written.size > 0 {
    copy_has_as_many(word, written[1..], expected[1..], comparison)
  }
}

// A move doesn't change how many copies of a word there are. So if all the other words match up,
// the last two do too.
proof fn last_two_match(written: [Word], expected: [Word], comparison: Comparison, i: Int, j: Int) {
  require is_within_one_move(written, expected, comparison)
  require 0 <= i < written.size, 0 <= j < expected.size
  require is_copy(written.without(i), expected.without(j), comparison)

  claim are_same(written[i], expected[j], comparison)

  word = written[i]
  prove every to in 0..written.size, from in 0..expected.size {
    if are_same(written[to], expected[from], comparison)
        and is_copy(written.without(to), expected.without(from), comparison) {
      copies_of(word, written, comparison) == copies_of(word, expected, comparison)
    }
  } by {
    copy_has_as_many(word, written.without(to), expected.without(from), comparison)
  }

  copy_has_as_many(word, written.without(i), expected.without(j), comparison)
}

// The weights that the draft is made with.
spec fn Texts.favors_same_words(self, weight: fn(Pair) -> u16) -> Bool {
  every pair: Pair {
    if pair.written < @written.size and pair.expected < @expected.size {
      if @has_same_words(pair) { gain_of(pair, weight) == 100 } else { gain_of(pair, weight) <= 45 }
    }
  }
}

proof fn total_counts_flaws(texts: Texts, pairs: [Pair], weight: fn(Pair) -> u16) {
  require texts.favors_same_words(weight)
  require every pair in pairs {
    pair.written < texts.written.size and pair.expected < texts.expected.size
  }

  decreases pairs.size

  claim total_of(pairs, weight)
    <= 100 * pairs.size - 55 * pairs.count(pair => not texts.has_same_words(pair))
  claim if every pair in pairs { texts.has_same_words(pair) } {
    total_of(pairs, weight) == 100 * pairs.size
  }

  if pairs.size > 0 { total_counts_flaws(texts, pairs[1..], weight) }
}

// The words that haven't moved are a match.
proof fn has_long_match(texts: Texts, size: Int) {
  require is_within_one_move(texts.written, texts.expected, texts.comparison),
    texts.has_no_longer_match(size)

  claim texts.written.size == texts.expected.size
  claim size
    >= texts.written.size
      - if is_copy(texts.written, texts.expected, texts.comparison) { 0 } else { 1 }

  (written, expected, n) = (texts.written, texts.expected, texts.written.size)
  if is_copy(written, expected, texts.comparison) { prove texts.is_match(with_gaps(n, n, n)) }
  prove every to in 0..written.size, from in 0..expected.size {
    if is_copy(written.without(to), expected.without(from), texts.comparison) { size >= n - 1 }
  } by {
    prove texts.is_match(with_gaps(n - 1, to, from))
  }
}

proof fn draft_is_exact(texts: Texts, draft: [Pair], weight: fn(Pair) -> u16) {
  require is_within_one_move(texts.written, texts.expected, texts.comparison),
    texts.favors_same_words(weight)
  require is_line_up(draft, texts.written.size, texts.expected.size)
  require every other: List<Pair> {
    if is_line_up(other, texts.written.size, texts.expected.size) {
      total_of(other, weight) <= total_of(draft, weight)
    }
  }

  claim texts.is_exact(draft)

  (written, expected, n) = (texts.written, texts.expected, texts.written.size)

  // A match weighs 100 for each pair, and the draft weighs no less.
  prove every other: List<Pair> {
    if texts.is_match(other) { 100 * other.size <= total_of(draft, weight) }
  }

  has_long_match(texts, total_of(draft, weight) / 100)
  total_counts_flaws(texts, draft, weight)
  shape_of(draft, n)

  // Two flaws would weigh too little, and there can't be just one.
  if draft.find_where(pair => not texts.has_same_words(pair)) is some(flaw) {
    prove draft.size == n
    prove draft.without(flaw).count(pair => not texts.has_same_words(pair)) == 0
    prove every pair in draft.without(flaw) { texts.has_same_words(pair) }
    prove every k in 0..n - 1 { texts.has_same_words(draft.without(flaw)[k]) }
    last_two_match(written, expected, texts.comparison, flaw, flaw)
  }
}

proof fn twin_is_found(texts: Texts, draft: [Pair], pairing: Pairing) {
  require texts.is_exact(draft)
  require is_complete(pairing, texts.written, texts.expected), pairing.has_in_order(draft)

  claim is_flawless(pairing, texts.written, texts.expected, texts.comparison)

  n = texts.written.size
  shape_of(draft, n)
  if draft.size == n {
    prove every k in 0..n {
      pairing.expected_for[k] == draft[k].expected and pairing.written_for[k] == draft[k].written
    }
  } else {
    (i, j) = (written_gap(draft), expected_gap(draft))
    prove every k in 0..n - 1 { texts.has_same_words(draft[k]) }
    last_two_match(texts.written, texts.expected, texts.comparison, i, j)
    prove every at in 0..n {
      if at != i {
        pair = draft[if at < i { at } else { at - 1 }]
        pairing.expected_for[at] == pair.expected
          and texts.has_same_words(pair)
          and pair.written == at
          and pair.expected != j
      }
    }

    prove every at in 0..n {
      if at != j {
        pairing.written_for[at] == draft[if at < j { at } else { at - 1 }].written
      }
    }

    prove pairing.expected_for[i] == j
  }
}

proof fn order_is_best(texts: Texts, draft: [Pair], pairing: Pairing) {
  require texts.is_exact(draft),
    is_flawless(pairing, texts.written, texts.expected, texts.comparison)
  require pairing.has_in_order(draft)

  claim texts.is_finished(pairing)
  claim every run: List<Pair> {
    if pairing.has_in_order(run) { run.size <= draft.size }
  }
}
