// Checks the first reading of a text against one that puts moves before look-alikes.
//
// The first reading settles look-alikes early, which is right for a learner who confuses them. But
// a moved word that lands on a look-alike is then charged as something else, and so is the word
// whose partner it took.
part of alignment

// Takes up the second reading wherever it finds fewer mistakes.
fn Texts.reconsider(self, first: Pairing, places: [Size]) -> Pairing {
  proved require @fit(first, places) and @has_no_loose_twins(first)

  claim @fit(result, places) and @has_no_loose_twins(result)
  claim if is_flawless(first, @written, @expected, @comparison)
      and first.in_order().size >= @written.size - 1 {
    result == first
  }

  // It takes two wrong words to make a tangle.
  if first.in_order().count(pair => @is_right(pair)) >= @written.size - 1 { return first }

  second = @read_moves_first(first, places)
  var pairing = Pairing.of(@better_parts(first, second), @expected.size)
  @pair_moves(edit pairing, places)
  if not @has_slips(pairing) { return pairing }

  // Both readings favor right words, so they take an "à" without its accent for an "a" if they can.
  pairing = @or_word_for_word(choose_copies(@written, @expected, pairing, FewestMistakes {
    comparison: @comparison,
  }))

  @pair_moves(edit pairing, places)
  pairing
}

// Knows nothing of the teacher's penalties.
data FewestMistakes { comparison: Comparison }

FewestMistakes is Judge {
  // A word that differs from its partner is one mistake, as it is in a Tally.
  fn charges_capitals(self, written: [Word], expected: [Word], pair: Pair) -> Bool {
    (word, right) = (written[pair.written], expected[pair.expected])
    word.spelling == right.spelling and not word.is_same_as(right, @comparison)
  }

  fn is_cheaper(self, one: Cost, other: Cost) -> Bool {
    (one.misspellings, one.mistakes(), one.changes)
      < (other.misspellings, other.mistakes(), other.changes)
  }

  fn has_less_wrong(self, one: Cost, other: Cost) -> Bool {
    (one.misspellings, one.mistakes()) < (other.misspellings, other.mistakes())
  }
}

// If the learner has all the answer's words but for accents, a search from word for word finds the
// best reading with one move, however far astray the others went. One move also beats two that make
// as many mistakes.
fn Texts.or_word_for_word(self, take pairing: Pairing) -> Pairing {
  proved require pairing.expected_for.size == @written.size
    and pairing.written_for.size == @expected.size

  claim result.expected_for.size == @written.size and result.written_for.size == @expected.size

  size = @written.size
  if (size, letter_count(@written)) != (@expected.size, letter_count(@expected)) { return pairing }

  // The search has already been through every reading of these words that has one move.
  other = @tally(pairing.expected_for)
  if other.spelled == size and other.moves <= 1 { return pairing }

  in_place = Pairing.of(List<Size?>.filled_by(size, at => at), size)
  plain = choose_copies(@written, @expected, in_place, FewestMistakes { comparison: @comparison })
  tally = @tally(plain.expected_for)
  is_better = other.spelled < size or (tally.mistakes, tally.moves) < (other.mistakes, other.moves)
  if tally.spelled == size and is_better { plain } else { pairing }
}

fn letter_count(words: [Word]) -> Int { words.sum(word => Int(word.letters.size)) }

// Keeps as many right words in place as it can, and pairs all the other right words as moves.
fn Texts.read_moves_first(self, first: Pairing, places: [Size]) -> Pairing {
  proved require @fit(first, places)

  claim @fit(result, places) and @has_no_loose_twins(result)

  right_weight: u16 = 60_000

  // Ties go to the line-up that gives the most other words a place, and then to the first reading.
  draft = line_up(@written.size, @expected.size, right_weight + 1, pair => {
    weight: u16 = if @is_right(pair) { right_weight } else { 2 }
    if first.has(pair) { weight + 1 } else { weight }
  })

  // Of several copies of a word, the one that moved is likeliest to have nothing in its place.
  var if_all_kept = Pairing.new(@written.size, @expected.size)
  for pair in draft { if_all_kept.join_if_loose(pair) }
  @pair_nearest(edit if_all_kept, places, :same, reach: @expected.size)

  var pairing = Pairing.new(@written.size, @expected.size)
  for written, partner in if_all_kept.expected_for {
    pair = Pair { written, expected: partner else continue }
    if @is_right(pair) { pairing.join_if_loose(pair) }
  }

  @pair_moves(edit pairing, places)
  @pair_replacements(edit pairing)
  @pair_moved_misspellings(edit pairing, places)
  pairing
}

// The partner of each written word. Each tangle is judged alone, so that mending one doesn't turn
// the misspellings elsewhere into moves.
fn Texts.better_parts(self, first: Pairing, second: Pairing) -> List<Size?> {
  var partners = copy first.expected_for, best = @tally(partners)
  for tangle in first.tangles_with(second) {
    var trial = copy partners
    for written in tangle { trial[written] = second.expected_for[written] }
    tally = @tally(trial)
    if tally.is_better_than(best) { (partners, best) = (trial, tally) }
  }

  // If only the order is wrong, no reading beats the second, though no one tangle may show it.
  whole = @tally(second.expected_for)
  if whole.mistakes == whole.moves and whole.is_better_than(best) { return second.expected_for }
  partners
}

data Tally {
  mistakes: Int,
  moves: Int,
  right: Int,       // The words that are the same as their partners.
  spelled: Int,     // The words that have their partners' letters.
  recognized: Int,  // The words that at least look like their partners.
}

// Pairing off unrelated words saves mistakes, but explains nothing. So it mustn't part a word from
// its look-alike, or add a move: each new move has to put one more word right.
fn Tally.is_better_than(self, other: Tally) -> Bool {
  @mistakes < other.mistakes
    and @recognized >= other.recognized
    and @moves - other.moves <= @right - other.right
}

// This runs for each tangle, so it counts the words in order without lining them up.
fn Texts.tally(self, partners: [Size?]) -> Tally {
  var paired = 0, right = 0, spelled = 0, recognized = 0
  var run_ends = List<Size>()  // For each length, the earliest that a run in order can end.
  for written, partner in partners {
    expected = partner else continue
    paired += 1
    likeness = @likeness(Pair { written, expected })
    if likeness == :same { right += 1 }
    if likeness.has_same_letters() { spelled += 1 }
    if likeness != :unlike { recognized += 1 }
    length = run_ends.partition_point(end => end < expected)
    if length == run_ends.size { run_ends.push(expected) } else { run_ends[length] = expected }
  }

  (extra, omitted) = (@written.size - paired, @expected.size - paired)
  (slips, moves) = (paired - right, paired - run_ends.size)
  Tally { mistakes: extra + omitted + slips + moves, moves, right, spelled, recognized }
}

fn Texts.has_slips(self, pairing: Pairing) -> Bool {
  for written, partner in pairing.expected_for {
    if partner is some(expected) and not @is_right(Pair { written, expected }) { return true }
  }

  false
}

fn Texts.is_right(self, pair: Pair) -> Bool {
  @written[pair.written].is_same_as(@expected[pair.expected], @comparison)
}
