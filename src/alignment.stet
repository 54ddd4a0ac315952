// Decides which word of the answer each written word stands for.
part second_reading, proofs/alignment

import ./copies { Cost, Judge, choose_copies }
import ./likeness { Likeness, likeness_of }
import ./line_up { Pair, gain_of, is_line_up, line_up, runs_forward, total_of }
import ./pairing { Pairing }
import ./words { Comparison, Word, are_same, is_copy, is_within_one_move }

// How many words apart two places can be and still count as near each other.
const nearby = 10

// One word that's right outweighs two that only resemble their partners. Otherwise "te le" for
// "le te" would be two misspellings, and not one move.
table weight_of(likeness: Likeness) -> u16 {
  :same    => 100
  :accents => 45
  :close   => 40
  :halfway => 30
  :unlike  => 10
}

// The learner's words and the answer's, and how every pass compares them.
type Texts { written: [Word], expected: [Word], comparison: Comparison }

fn Texts.likeness(self, pair: Pair) -> Likeness {
  likeness_of(@written[pair.written], @expected[pair.expected], @comparison)
}

spec fn Texts.fit(self, pairing: Pairing, places: [Size]) -> Bool {
  pairing.expected_for.size == @written.size
    and pairing.written_for.size == @expected.size
    and places.size == @written.size
    and every place in places { place <= @expected.size }
}

spec fn Texts.has_no_loose_twins(self, pairing: Pairing) -> Bool {
  every i in 0..@written.size, j in 0..@expected.size {
    if pairing.expected_for[i] is none and pairing.written_for[j] is none {
      @written[i].letters != @expected[j].letters
    }
  }
}

// It's for these two texts, and no two words with the same letters are both left loose.
pub spec fn is_complete(pairing: Pairing, written: [Word], expected: [Word]) -> Bool {
  pairing.expected_for.size == written.size
    and pairing.written_for.size == expected.size
    and Texts { written, expected, comparison: :any_case }.has_no_loose_twins(pairing)
}

// Every word on either side has a partner, which is the same word.
pub spec fn is_flawless(
  pairing: Pairing,
  written: [Word],
  expected: [Word],
  comparison: Comparison,
) -> Bool {
  pairing.expected_for.size == written.size
    and pairing.written_for.size == expected.size
    and (every partner in pairing.written_for { partner is not none })
    and every at, partner in pairing.expected_for {
      partner is some(position) and are_same(written[at], expected[position], comparison)
    }
}

// Each pass pairs words that the passes before it left loose, so the surest readings come first.
// The teacher's penalties play no part: they price the mistakes, and don't decide what they are.
pub fn align(written: [Word], expected: [Word], comparison: Comparison) -> Pairing {
  claim is_complete(result, written, expected)
  claim if is_within_one_move(written, expected, comparison) {
    is_flawless(result, written, expected, comparison)
      and result.in_order().size
        == written.size - if is_copy(written, expected, comparison) { 0 } else { 1 }
  }

  texts = Texts { written, expected, comparison }
  draft =
    line_up(written.size, expected.size, weight_of(:same), pair => weight_of(texts.likeness(pair)))

  // For a text within one move of the answer, the draft pairs every word but the moved one.
  spec is_nearly_right = is_within_one_move(written, expected, comparison)
  prove if is_nearly_right { texts.is_exact(draft) } by {
    draft_is_exact(texts, draft, pair => weight_of(texts.likeness(pair)))
  }

  var pairing = texts.pair_same_letters(draft)
  places = texts.places_in_answer(draft)
  texts.pair_misspellings(edit pairing, places, draft)
  texts.pair_moves(edit pairing, places)

  // That word has now found its twin.
  prove if is_nearly_right { texts.is_finished(pairing) and pairing.has_in_order(draft) } by {
    prove pairing.has_in_order(draft)
    twin_is_found(texts, draft, pairing)
    order_is_best(texts, draft, pairing)
  }

  spec before = pairing
  texts.redraft(edit pairing, places)
  texts.pair_replacements(edit pairing)
  texts.pair_moved_misspellings(edit pairing, places)

  // The later passes had nothing left to change.
  prove if is_nearly_right {
    is_flawless(pairing, written, expected, comparison)
      and pairing.has_in_order(draft)
      and every run: List<Pair> {
        if pairing.has_in_order(run) { run.size <= draft.size }
      }
  } by {
    prove pairing.builds_on(before)
    prove pairing.has_in_order(draft)
    prove is_flawless(pairing, written, expected, comparison)
    order_is_best(texts, draft, pairing)
  }

  texts.reconsider(pairing, places)
}

// Two words with the same letters are both loose.
pub fn has_loose_twins(pairing: Pairing, written: [Word], expected: [Word]) -> Bool {
  proved require pairing.expected_for.size == written.size
    and pairing.written_for.size == expected.size

  claim result != is_complete(pairing, written, expected)

  omitted = pairing.loose_expected()
  pairing.loose_written().any(i => omitted.any(j => written[i].letters == expected[j].letters))
}

// Keeps those of the draft's pairs that differ in nothing but accents.
fn Texts.pair_same_letters(self, draft: [Pair]) -> Pairing {
  proved require is_line_up(draft, @written.size, @expected.size)

  claim result.expected_for.size == @written.size and result.written_for.size == @expected.size
  claim if @is_match(draft) { result.has_in_order(draft) }

  var pairing = Pairing.new(@written.size, @expected.size)
  for at, pair in draft {
    invariant every k in at..draft.size {
      pairing.expected_for[draft[k].written] is none
        and pairing.written_for[draft[k].expected] is none
    }

    if @likeness(pair).has_same_letters() { pairing.join_if_loose(pair) }
  }

  pairing
}

// A learner who confuses "son" with "sont" often writes a word that the answer has somewhere else.
// So the draft's look-alikes are settled before any moves are, unless a short move explains them.
fn Texts.pair_misspellings(self, edit pairing: Pairing, places: [Size], draft: [Pair]) {
  proved require @fit(pairing, places)

  claim pairing.builds_on(old pairing)

  look_alikes = draft.filter(pair => @likeness(pair) is :close | :halfway)
  var if_all_kept = copy pairing
  for pair in look_alikes { if_all_kept.join_if_loose(pair) }
  @pair_moves(edit if_all_kept, places)

  // A move is the better reading only if it makes no more mistakes: either look-alikes have changed
  // places with each other, or one of the two words has a twin that nothing else accounts for.
  misspellings = look_alikes.filter(pair => {
    @twins_nearby(pairing, pair) < 2 and @twins_nearby(if_all_kept, pair) == 0
  })

  for pair in misspellings { pairing.join_if_loose(pair) }
}

// How many of the pair's two words have a loose word with the same letters near the other one.
fn Texts.twins_nearby(self, pairing: Pairing, pair: Pair) -> Int {
  in_answer = positions_near(pair.expected, @expected.size).any(at => {
    pairing.written_for[at] is none and @expected[at].letters == @written[pair.written].letters
  })

  in_written = positions_near(pair.written, @written.size).any(at => {
    pairing.expected_for[at] is none and @written[at].letters == @expected[pair.expected].letters
  })

  [in_answer, in_written].count(has_twin => has_twin)
}

fn positions_near(center: Size, size: Size) -> List<Int> {
  first = max(center - nearby, 0)
  List.filled_by(min(center + nearby + 1, size) - first, offset => first + offset)
}

// For each written word, the position in the answer that the draft has reached by then.
fn Texts.places_in_answer(self, draft: [Pair]) -> List<Size> {
  proved require runs_forward(draft)
  proved require every pair in draft {
    pair.written < @written.size and pair.expected < @expected.size
  }

  claim result.size == @written.size and every place in result { place <= @expected.size }

  var places = List<Size>(), reached: Size = 0
  for at, pair in draft {
    invariant places.size == if at == 0 { 0 } else { draft[at - 1].written + 1 }

    places.grow_to(pair.written, reached)
    places.push(pair.expected)
    reached = pair.expected + 1
  }

  places.grow_to(@written.size, reached)
  places
}

// Pairs loose words that have the same letters, however far apart they are.
fn Texts.pair_moves(self, edit pairing: Pairing, places: [Size]) {
  proved require @fit(pairing, places)

  claim pairing.builds_on(old pairing) and @has_no_loose_twins(pairing)

  @pair_nearest(edit pairing, places, :same, reach: @expected.size)
  @pair_nearest(edit pairing, places, :accents, reach: @expected.size)
}

// The further that a misspelled word has moved, the closer it has to look.
fn Texts.pair_moved_misspellings(self, edit pairing: Pairing, places: [Size]) {
  proved require @fit(pairing, places)

  claim pairing.builds_on(old pairing)

  @pair_nearest(edit pairing, places, :close, reach: @expected.size)
  @pair_nearest(edit pairing, places, :halfway, reach: nearby)
}

// The draft favors words that are right. So it may leave a moved word in place, or give it the
// wrong copy of a repeated word, and the misspellings around it then seem to have moved. If more
// words stay in order when they all count alike, this starts again from those.
fn Texts.redraft(self, edit pairing: Pairing, places: [Size]) {
  proved require @fit(pairing, places) and @has_no_loose_twins(pairing)

  claim @fit(pairing, places) and @has_no_loose_twins(pairing)
  claim if @is_finished(old pairing) { pairing.builds_on(old pairing) }

  var meant = copy pairing
  @pair_moved_misspellings(edit meant, places)
  in_order =
    line_up(@written.size, @expected.size, partner_weight, pair => @weight_as_copy(meant, pair))
  if in_order.size <= pairing.in_order().size { return }

  pairing = Pairing.new(@written.size, @expected.size)
  for pair in in_order { pairing.join_if_loose(pair) }
  @pair_moves(edit pairing, places)
}

const partner_weight: u16 = 1001

// Any copy of a word's partner will do. The partner itself weighs a little more, to break ties.
fn Texts.weight_as_copy(self, pairing: Pairing, pair: Pair) -> u16 {
  partner = pairing.expected_for[pair.written] else return 0
  if partner == pair.expected { return partner_weight }
  if @expected[partner].is_same_as(@expected[pair.expected], @comparison) {
    partner_weight - 1
  } else {
    0
  }
}

// The two words aren't a pair with this likeness that's still waiting to be made.
spec fn Texts.is_settled(self, pairing: Pairing, i: Int, j: Int, wanted: Likeness) -> Bool {
  pairing.expected_for[i] is not none
    or pairing.written_for[j] is not none
    or (wanted.has_same_letters() and @written[i].letters != @expected[j].letters)
    or likeness_of(@written[i], @expected[j], @comparison) != wanted
}

// Pairs loose words that have the given likeness, in any order, starting with the shortest moves.
fn Texts.pair_nearest(self, edit pairing: Pairing, places: [Size], wanted: Likeness, reach: Size) {
  proved require @fit(pairing, places)

  claim pairing.builds_on(old pairing)
  claim every i in 0..@written.size, j in 0..@expected.size {
    if (j - places[i]).abs() <= reach { @is_settled(pairing, i, j, wanted) }
  }

  loose = pairing.loose_written()  // Nearly all have a partner.
  for distance in 0..reach + 1 {
    // A word never loses its partner.
    invariant pairing.builds_on(old pairing)

    // Every shorter move has been tried.
    invariant every i in 0..@written.size, j in 0..@expected.size {
      if (j - places[i]).abs() < distance { @is_settled(pairing, i, j, wanted) }
    }

    for at, written in loose {
      invariant every i in 0..@written.size, j in 0..@expected.size {
        if (j - places[i]).abs() < distance + if loose[..at].has(i) { 1 } else { 0 } {
          @is_settled(pairing, i, j, wanted)
        }
      }

      @pair_if_alike(edit pairing, written, places[written] + distance, wanted)
      @pair_if_alike(edit pairing, written, places[written] - distance, wanted)
    }
  }
}

fn Texts.pair_if_alike(
  self,
  edit pairing: Pairing,
  written: Size,
  expected: Int,
  wanted: Likeness,
) {
  claim pairing.builds_on(old pairing)
  claim if 0 <= expected < @expected.size { @is_settled(pairing, written, expected, wanted) }

  if not 0 <= expected < @expected.size { return }
  pair = Pair { written, expected }
  if not pairing.are_loose(pair) { return }

  // This saves working out an edit distance, which is most of the time on a badly wrong text.
  if wanted.has_same_letters() and @written[written].letters != @expected[expected].letters {
    return
  }

  if @likeness(pair) == wanted { pairing.join_if_loose(pair) }
}

// Pairs loose words that stand in the same place between their paired neighbors, however unlike.
fn Texts.pair_replacements(self, edit pairing: Pairing) {
  claim pairing.builds_on(old pairing)

  in_order = line_up(@written.size, @expected.size, weight_of(:same), pair => {
    if pairing.has(pair) { return weight_of(:same) }
    if pairing.are_loose(pair) { weight_of(@likeness(pair)) } else { 0 }
  })

  for pair in in_order { pairing.join_if_loose(pair) }
}
