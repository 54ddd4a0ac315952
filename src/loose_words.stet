// The ways to pair words that are still loose, which the passes share. None takes a word's partner.
part of alignment

// Pairs loose words that have the same letters, however far apart they are.
fn Texts.pair_moves(self, edit pairing: Pairing, places: [Size]) {
  proved require @fit(pairing, places)

  claim pairing.builds_on(old pairing) and is_complete(pairing, @written, @expected)

  @pair_nearest(edit pairing, places, :same, reach: @expected.size)
  @pair_nearest(edit pairing, places, :accents, reach: @expected.size)
}

// The further that a misspelled word has moved, the closer it has to look.
fn Texts.pair_moved_misspellings(self, edit pairing: Pairing, places: [Size]) {
  proved require @fit(pairing, places)

  claim pairing.builds_on(old pairing)

  @pair_nearest(edit pairing, places, :close, reach: @expected.size)
  @pair_nearest(edit pairing, places, :halfway, reach: nearby)
}

// The two words aren't a pair with this likeness that's still waiting to be made.
spec fn Texts.is_settled(self, pairing: Pairing, i: Int, j: Int, wanted: Likeness) -> Bool {
  pairing.expected_for[i] is not none
    or pairing.written_for[j] is not none
    or (wanted.has_same_letters() and @written[i].letters != @expected[j].letters)
    or likeness_of(@written[i], @expected[j], @comparison) != wanted
}

// Pairs loose words that have the given likeness, in any order, starting with the shortest moves.
fn Texts.pair_nearest(self, edit pairing: Pairing, places: [Size], wanted: Likeness, reach: Size) {
  proved require @fit(pairing, places)

  claim pairing.builds_on(old pairing)
  claim every i in 0..@written.size, j in 0..@expected.size {
    if (j - places[i]).abs() <= reach { @is_settled(pairing, i, j, wanted) }
  }

  loose = pairing.loose_written()  // Nearly all have a partner.
  for distance in 0..reach + 1 {
    // A word never loses its partner.
    invariant pairing.builds_on(old pairing)

    // Every shorter move has been tried.
    invariant every i in 0..@written.size, j in 0..@expected.size {
      if (j - places[i]).abs() < distance { @is_settled(pairing, i, j, wanted) }
    }

    for at, written in loose {
      invariant every i in 0..@written.size, j in 0..@expected.size {
        if (j - places[i]).abs() < distance + if loose[..at].has(i) { 1 } else { 0 } {
          @is_settled(pairing, i, j, wanted)
        }
      }

      @pair_if_alike(edit pairing, written, places[written] + distance, wanted)
      @pair_if_alike(edit pairing, written, places[written] - distance, wanted)
    }
  }
}

fn Texts.pair_if_alike(
  self,
  edit pairing: Pairing,
  written: Size,
  expected: Int,
  wanted: Likeness,
) {
  claim pairing.builds_on(old pairing)
  claim if 0 <= expected < @expected.size { @is_settled(pairing, written, expected, wanted) }

  if not 0 <= expected < @expected.size { return }
  pair = Pair { written, expected }
  if not pairing.are_loose(pair) { return }

  // This saves working out an edit distance, which is most of the time on a badly wrong text.
  if wanted.has_same_letters() and @written[written].letters != @expected[expected].letters {
    return
  }

  if @likeness(pair) == wanted { pairing.join_if_loose(pair) }
}

// Pairs loose words that stand in the same place between their paired neighbors, however unlike.
fn Texts.pair_replacements(self, edit pairing: Pairing) {
  claim pairing.builds_on(old pairing)

  in_order = line_up(@written.size, @expected.size, weight_of(:same), pair => {
    if pairing.has(pair) { return weight_of(:same) }
    if pairing.are_loose(pair) { weight_of(@likeness(pair)) } else { 0 }
  })

  for pair in in_order { pairing.join_if_loose(pair) }
}
