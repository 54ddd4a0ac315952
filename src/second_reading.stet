// Checks the first reading of a text against one that puts moves before look-alikes.
//
// The first reading settles look-alikes early, which is right for a learner who confuses them. But
// a moved word that lands on a look-alike is then charged as something else, and so is the word
// whose partner it took.
part of alignment

// It takes two words that are wrong or out of place to make a tangle.
fn Texts.may_be_tangled(self, pairing: Pairing) -> Bool {
  claim if is_flawless(pairing, @written, @expected, @comparison)
      and pairing.in_order().size >= @written.size - 1 {
    not result
  }

  pairing.in_order().count(pair => @is_right(pair)) < @written.size - 1
}

// Keeps as many right words in place as it can, and pairs all the other right words as moves.
fn Texts.read_moves_first(self, first: Pairing, places: [Size]) -> Pairing {
  proved require @fit(first, places)

  claim is_complete(result, @written, @expected)

  right_weight: u16 = 60_000

  // Ties go to the line-up that gives the most other words a place, and then to the first reading.
  draft = line_up(@written.size, @expected.size, right_weight + 1, pair => {
    weight: u16 = if @is_right(pair) { right_weight } else { 2 }
    if first.has(pair) { weight + 1 } else { weight }
  })

  // Of several copies of a word, the one that moved is likeliest to have nothing in its place.
  var if_all_kept = Pairing.new(@written.size, @expected.size)
  for pair in draft { if_all_kept.join_if_loose(pair) }
  @pair_nearest(edit if_all_kept, places, :same, reach: @expected.size)

  var pairing = Pairing.new(@written.size, @expected.size)
  for written, partner in if_all_kept.expected_for {
    pair = Pair { written, expected: partner else continue }
    if @is_right(pair) { pairing.join_if_loose(pair) }
  }

  @pair_moves(edit pairing, places)
  @pair_replacements(edit pairing)
  @pair_moved_misspellings(edit pairing, places)
  pairing
}

// The partner of each written word. Each tangle is judged alone, so that mending one doesn't turn
// the misspellings elsewhere into moves.
fn Texts.better_parts(self, first: Pairing, second: Pairing) -> List<Size?> {
  var partners = copy first.expected_for, best = @tally(partners)
  for tangle in first.tangles_with(second) {
    var trial = copy partners
    for written in tangle { trial[written] = second.expected_for[written] }
    tally = @tally(trial)
    if tally.is_better_than(best) { (partners, best) = (trial, tally) }
  }

  // If only the order is wrong, no reading beats the second, though no one tangle may show it.
  whole = @tally(second.expected_for)
  if whole.mistakes == whole.moves and whole.is_better_than(best) { return second.expected_for }
  partners
}

data Tally {
  mistakes: Int,
  moves: Int,
  right: Int,       // The words that are the same as their partners.
  spelled: Int,     // The words that have their partners' letters.
  recognized: Int,  // The words that at least look like their partners.
}

// Pairing off unrelated words saves mistakes, but explains nothing. So it mustn't part a word from
// its look-alike, or add a move: each new move has to put one more word right.
fn Tally.is_better_than(self, other: Tally) -> Bool {
  @mistakes < other.mistakes
    and @recognized >= other.recognized
    and @moves - other.moves <= @right - other.right
}

// This runs for each tangle, so it counts the words in order without lining them up.
fn Texts.tally(self, partners: [Size?]) -> Tally {
  var paired = 0, right = 0, spelled = 0, recognized = 0
  var run_ends = List<Size>()  // For each length, the earliest that a run in order can end.
  for written, partner in partners {
    expected = partner else continue
    paired += 1
    likeness = @likeness(Pair { written, expected })
    if likeness == :same { right += 1 }
    if likeness.has_same_letters() { spelled += 1 }
    if likeness != :unlike { recognized += 1 }
    length = run_ends.partition_point(end => end < expected)
    if length == run_ends.size { run_ends.push(expected) } else { run_ends[length] = expected }
  }

  (extra, omitted) = (@written.size - paired, @expected.size - paired)
  (slips, moves) = (paired - right, paired - run_ends.size)
  Tally { mistakes: extra + omitted + slips + moves, moves, right, spelled, recognized }
}
