// Which written word stands for which word of the answer. A word with no partner is called loose.
import ./line_up { Pair, is_line_up, line_up, gain_of, total_of }

pub type Pairing {
  pub readonly expected_for: List<Size?>,  // For each written word.
  pub readonly written_for: List<Size?>,   // For each word of the answer.
}
  // The two lists agree, so no word has two partners.
  claim every written, partner in @expected_for {
    if partner is some(at) { at < @written_for.size and @written_for[at] == written }
  }
  claim every expected, partner in @written_for {
    if partner is some(at) { at < @expected_for.size and @expected_for[at] == expected }
  }

pub fn Pairing.new(written_size: Size, expected_size: Size) -> Pairing {
  Pairing {
    expected_for: List<Size?>.filled(written_size, none),
    written_for: List<Size?>.filled(expected_size, none),
  }
}

// `partners` has an entry for each written word.
pub fn Pairing.of(partners: [Size?], expected_size: Size) -> Pairing {
  claim result.expected_for.size == partners.size and result.written_for.size == expected_size

  var pairing = Pairing.new(partners.size, expected_size)
  for written, partner in partners {
    if partner is some(expected) { pairing.join_if_loose(Pair { written, expected }) }
  }

  pairing
}

pub fn Pairing.has(self, pair: Pair) -> Bool { @expected_for[pair.written] == pair.expected }

pub fn Pairing.are_loose(self, pair: Pair) -> Bool {
  @expected_for[pair.written] is none and @written_for[pair.expected] is none
}

// It's for the same two texts as the earlier pairing, and no word has lost or changed its partner
// since.
pub spec fn Pairing.builds_on(self, earlier: Pairing) -> Bool {
  @expected_for.size == earlier.expected_for.size
    and @written_for.size == earlier.written_for.size
    and (every at, partner in @expected_for {
      earlier.expected_for[at] is none or earlier.expected_for[at] == partner
    })
    and (every at, partner in @written_for {
      earlier.written_for[at] is none or earlier.written_for[at] == partner
    })
}

// Does nothing if either word already has a partner.
pub fn Pairing.join_if_loose(edit self, pair: Pair) {
  claim @builds_on(old self) and not @are_loose(pair)

  if not @are_loose(pair) { return }
  @expected_for[pair.written] = pair.expected
  @written_for[pair.expected] = pair.written
}

// Groups the written words that the two pairings disagree on, so that rivals for a word of the
// answer are together. Each group can then follow either pairing, whichever the others follow.
pub fn Pairing.tangles_with(self, other: Pairing) -> List<List<Size>> {
  var tangles = List<List<Size>>(), is_grouped = List.filled(@expected_for.size, false)
  for start in 0..@expected_for.size {
    if @expected_for[start] == other.expected_for[start] { continue }
    var tangle = List<Size>(), waiting: List<Size> = [start]
    while waiting.pop() is some(written) {
      if replace(edit is_grouped[written], true) { continue }
      tangle.push(written)
      if @expected_for[written] is some(at) and other.written_for[at] is some(rival) {
        waiting.push(rival)
      }

      if other.expected_for[written] is some(at) and @written_for[at] is some(rival) {
        waiting.push(rival)
      }
    }

    if not tangle.is_empty() { tangles.push(tangle) }
  }

  tangles
}

// The positions in the learner's text that have no partner.
pub fn Pairing.loose_written(self) -> List<Size> { loose_in(@expected_for) }

// The positions in the answer that have no partner.
pub fn Pairing.loose_expected(self) -> List<Size> { loose_in(@written_for) }

fn loose_in(partners: [Size?]) -> List<Size> {
  claim every at, partner in partners { result.has(at) == (partner is none) }
  claim every at in result { at < partners.size }
  claim every at in 1..result.size { result[at - 1] < result[at] }

  var loose = List<Size>()
  for at, partner in partners {
    if partner is none { loose.push(at) }
  }

  loose
}

// These are some of its pairs, and they're in the same order on both sides.
pub spec fn Pairing.has_in_order(self, pairs: [Pair]) -> Bool {
  is_line_up(pairs, @expected_for.size, @written_for.size)
    and every pair in pairs { @expected_for[pair.written] == pair.expected }
}

// As many of the pairs as possible that are in the same order on both sides. The rest have moved.
pub fn Pairing.in_order(self) -> List<Pair> {
  claim @has_in_order(result)
  claim every other: List<Pair> {
    if @has_in_order(other) { other.size <= result.size }
  } by {
    // Each pair weighs 1, so the heaviest line-up is the longest.
    prove total_of(other, pair => if @has(pair) { 1 } else { 0 }) == other.size
  }

  line_up(@expected_for.size, @written_for.size, 1, pair => if @has(pair) { 1 } else { 0 })
}
