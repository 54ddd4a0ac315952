// The first reading of a text, which settles look-alikes before it looks for moves.
part of alignment

// The surest pairs are made first, and each step pairs words that those before it left loose.
fn Texts.read_look_alikes_first(self, draft: [Pair], places: [Size]) -> Pairing {
  spec is_nearly_right = is_within_one_move(@written, @expected, @comparison)
  proved require is_line_up(draft, @written.size, @expected.size)
  proved require places.size == @written.size and every place in places { place <= @expected.size }
  proved require if is_nearly_right { @is_exact(draft) }

  claim is_complete(result, @written, @expected)
  claim if is_nearly_right {
    is_flawless(result, @written, @expected, @comparison) and result.in_order().size == draft.size
  }

  var pairing = @pair_same_letters(draft)
  @pair_misspellings(edit pairing, places, draft)
  @pair_moves(edit pairing, places)

  // If just one word had moved, it has now found its twin.
  prove if is_nearly_right { @is_finished(pairing) and pairing.has_in_order(draft) } by {
    twin_is_found(self, draft, pairing)
    order_is_best(self, draft, pairing)  // No pairing could keep more words in order.
  }

  spec before = pairing
  @redraft(edit pairing, places)
  @pair_replacements(edit pairing)
  @pair_moved_misspellings(edit pairing, places)

  // The later steps then had nothing left to change.
  prove if is_nearly_right {
    is_flawless(pairing, @written, @expected, @comparison)
      and pairing.has_in_order(draft)
      and every run: List<Pair> {
        if pairing.has_in_order(run) { run.size <= draft.size }
      }
  } by {
    prove pairing.builds_on(before)
    prove pairing.has_in_order(draft)
    prove is_flawless(pairing, @written, @expected, @comparison)
    order_is_best(self, draft, pairing)  // So just the one word counts as moved.
  }

  pairing
}

// Keeps those of the draft's pairs that differ in nothing but accents.
fn Texts.pair_same_letters(self, draft: [Pair]) -> Pairing {
  proved require is_line_up(draft, @written.size, @expected.size)

  claim result.expected_for.size == @written.size and result.written_for.size == @expected.size
  claim if @is_match(draft) { result.has_in_order(draft) }

  var pairing = Pairing.new(@written.size, @expected.size)
  for at, pair in draft {
    invariant every k in at..draft.size {
      pairing.expected_for[draft[k].written] is none
        and pairing.written_for[draft[k].expected] is none
    }

    if @likeness(pair).has_same_letters() { pairing.join_if_loose(pair) }
  }

  pairing
}

// A learner who confuses "son" with "sont" often writes a word that the answer has somewhere else.
// So the draft's look-alikes are settled before any moves are, unless a short move explains them.
fn Texts.pair_misspellings(self, edit pairing: Pairing, places: [Size], draft: [Pair]) {
  proved require @fit(pairing, places)

  claim pairing.builds_on(old pairing)

  look_alikes = draft.filter(pair => @likeness(pair) is :close | :halfway)
  var if_all_kept = copy pairing
  for pair in look_alikes { if_all_kept.join_if_loose(pair) }
  @pair_moves(edit if_all_kept, places)

  // A move is the better reading only if it makes no more mistakes: either look-alikes have changed
  // places with each other, or one of the two words has a twin that nothing else accounts for.
  misspellings = look_alikes.filter(pair => {
    @twins_nearby(pairing, pair) < 2 and @twins_nearby(if_all_kept, pair) == 0
  })

  for pair in misspellings { pairing.join_if_loose(pair) }
}

// How many of the pair's two words have a loose word with the same letters near the other one.
fn Texts.twins_nearby(self, pairing: Pairing, pair: Pair) -> Int {
  in_answer = positions_near(pair.expected, @expected.size).any(at => {
    pairing.written_for[at] is none and @expected[at].letters == @written[pair.written].letters
  })

  in_written = positions_near(pair.written, @written.size).any(at => {
    pairing.expected_for[at] is none and @written[at].letters == @expected[pair.expected].letters
  })

  [in_answer, in_written].count(has_twin => has_twin)
}

fn positions_near(center: Size, size: Size) -> List<Int> {
  first = max(center - nearby, 0)
  List.filled_by(min(center + nearby + 1, size) - first, offset => first + offset)
}

// The draft favors words that are right. So it may leave a moved word in place, or give it the
// wrong copy of a repeated word, and the misspellings around it then seem to have moved. If more
// words stay in order when they all count alike, this starts again from those.
fn Texts.redraft(self, edit pairing: Pairing, places: [Size]) {
  proved require @fit(pairing, places) and is_complete(pairing, @written, @expected)

  claim is_complete(pairing, @written, @expected)
  claim if @is_finished(old pairing) { pairing.builds_on(old pairing) }

  var meant = copy pairing
  @pair_moved_misspellings(edit meant, places)
  in_order =
    line_up(@written.size, @expected.size, partner_weight, pair => @weight_as_copy(meant, pair))
  if in_order.size <= pairing.in_order().size { return }

  pairing = Pairing.new(@written.size, @expected.size)
  for pair in in_order { pairing.join_if_loose(pair) }
  @pair_moves(edit pairing, places)
}

const partner_weight: u16 = 1001

// Any copy of a word's partner will do. The partner itself weighs a little more, to break ties.
fn Texts.weight_as_copy(self, pairing: Pairing, pair: Pair) -> u16 {
  partner = pairing.expected_for[pair.written] else return 0
  if partner == pair.expected { return partner_weight }
  if @expected[partner].is_same_as(@expected[pair.expected], @comparison) {
    partner_weight - 1
  } else {
    0
  }
}
