// Lets capitals decide which copy of a repeated word has moved, or is omitted or extra.
//
// The usual line-up can't tell "Der" from "der", so it may take each for the other and charge for
// capitals too. Two tries mend that, and neither can do the other's job:
// 1. `line_up_by_case` starts afresh. It's the one that's proved to find a single move, but it
//    knows nothing of the penalties, or of the first letters that may be of either case.
// 2. `search_by_price` knows both, and judges each place by itself. But it only mends a marking
//    that it's given, and never finds a move that leaves as much wrong as the words had in place.
part of scoring

fn mark_with_capitals(
  written: [Word],
  expected: [Word],
  penalties: Penalties,
  capital: Amount,
) -> Marking {
  proved require penalties.capital == capital

  claim result.marks.size == written.size and is_sound(result, written, expected, :charged)
  claim is_fair(penalties.total(result), written, expected, penalties)
  claim penalties.total(result) <= penalties.total(mark_words(written, expected, :charged))

  proof exact_copies_are_copies(written, expected)
  usual = mark_words(written, expected, :charged)
  if usual.count(:capital) == 0 { return usual }

  lined_up = penalties.better_of(usual, line_up_by_case(written, expected, usual))
  prices = Prices { capital, order: penalties.order }
  penalties.better_of(lined_up, search_by_price(written, expected, lined_up, prices, usual))
}

// A try is taken only if it costs less, or as much with fewer mistakes.
fn Penalties.better_of(self, best: Marking, tried: Marking?) -> Marking {
  claim (result == best or result == tried) and @total(result) <= @total(best)
  claim if tried is some(marking) { @total(result) <= @total(marking) }

  marking = tried else return best
  if (@total(marking), marking.mistake_count()) < (@total(best), best.mistake_count()) {
    return marking
  }

  best
}

// A new line-up may read any word anew, and so pass a misspelling or an accent on to another word.
// That's no business of capitals, so it has to blame the very words that the usual marking does.
fn line_up_by_case(written: [Word], expected: [Word], usual: Marking) -> Marking? {
  proved require usual.marks.size == written.size

  claim if result is some(marking) {
    marking.marks.size == written.size and is_sound(marking, written, expected, :charged)
  }

  // It finds the move, if that's all that's wrong.
  spec moves = if is_copy(written, expected, :same_case) { 0 } else { 1 }
  claim if is_within_one_move(written, expected, :same_case)
      and (usual.has_only_moves(0) or usual.has_only_moves(moves)) {
    result is some(marking) and marking.has_only_moves(moves) and marking.count(:capital) == 0
  }

  marking = mark_words(written, expected, :charged, :same_case)
  if saves_only_capitals(marking, usual) and marking.blames_the_same_words(usual) { return marking }

  none
}

// The search is there to pass an omission, an extra word or an accent on to another copy, as in
// "dass sie kennen" for "dass Sie sie kennen". So it only has to keep the usual marking's counts.
fn search_by_price(
  written: [Word],
  expected: [Word],
  start: Marking,
  prices: Prices,
  usual: Marking,
) -> Marking? {
  proved require start.marks.size == written.size

  claim if result is some(marking) {
    marking.marks.size == written.size and is_sound(marking, written, expected, :charged)
  }

  pairing = choose_copies(written, expected, Pairing.of(start.partners(), expected.size), prices)

  // No word may be both extra and omitted, and pairing the two would change the counts.
  if has_loose_twins(pairing, written, expected) { return none }
  marking = mark_pairs(written, expected, pairing, :charged)
  if saves_only_capitals(marking, usual) { marking } else { none }
}

// As many words are misspelled, wrongly accented, omitted and extra, and no fewer have moved.
fn saves_only_capitals(marking: Marking, usual: Marking) -> Bool {
  marking.count(:order) >= usual.count(:order)
    and [Kind.spelling, :accent, :omitted, :extra].all(kind => {
      marking.count(kind) == usual.count(kind)
    })
}

// The two penalties that are weighed against each other when capitals count. Misspellings and
// accents outrank them both, so that neither is ever traded for a capital.
data Prices { capital: Amount, order: Amount }

Prices is Judge {
  fn charges_capitals(self, written: [Word], expected: [Word], pair: Pair) -> Bool {
    has_wrong_capitals(written, expected, pair)
  }

  fn is_cheaper(self, one: Cost, other: Cost) -> Bool {
    (one.misspellings, one.accents, @points(one), one.mistakes(), one.changes)
      < (other.misspellings, other.accents, @points(other), other.mistakes(), other.changes)
  }

  fn has_less_wrong(self, one: Cost, other: Cost) -> Bool {
    (one.misspellings, one.accents, one.mistakes())
      < (other.misspellings, other.accents, other.mistakes())
  }
}

fn Prices.points(self, cost: Cost) -> Points { @capital * cost.capitals + @order * cost.moves }
