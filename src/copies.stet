// Chooses again which copy of a repeated word each written word stands for.
//
// A line-up weighs only the words that stay in place, so it can't see what the moved word will pay.
// This search can. It writes the two texts in rows, and cuts those into stretches. Each stretch
// keeps its partners, or is read as one word or blank that has moved from one end to the other. So
// it finds the cheapest reading of any text that has only one word out of place.
import ./line_up { Pair }
import ./pairing { Pairing }
import ./rows { Link, Rows }
import ./words { Word }

// What's wrong in a reading of some words, apart from those that are omitted or extra. Every
// reading has as many of those.
pub data Cost {
  misspellings: Int = 0,
  accents: Int = 0,
  capitals: Int = 0,
  moves: Int = 0,
  changes: Int = 0,  // The new pairs. They aren't mistakes, but a tie should change nothing.
}

pub fn Cost.mistakes(self) -> Int { @misspellings + @accents + @capitals + @moves }

fn Cost.plus(self, other: Cost) -> Cost {
  Cost {
    misspellings: @misspellings + other.misspellings,
    accents: @accents + other.accents,
    capitals: @capitals + other.capitals,
    moves: @moves + other.moves,
    changes: @changes + other.changes,
  }
}

// The search only counts. Its caller says which of two readings is the better.
pub trait Judge {
  // The two words have the same letters.
  charges_capitals(self, written: [Word], expected: [Word], pair: Pair) -> Bool

  is_cheaper(self, one: Cost, other: Cost) -> Bool

  // The same question without any prices, or any regard for what has changed.
  has_less_wrong(self, one: Cost, other: Cost) -> Bool
}

// How many words a short move may go past.
const short_move = 10

// The best that the search can make of the pairing.
pub fn choose_copies<J: Judge>(
  written: [Word],
  expected: [Word],
  take first: Pairing,
  take judge: J,
) -> Pairing {
  claim result.expected_for.size == first.expected_for.size
    and result.written_for.size == first.written_for.size

  in_order = first.in_order()
  var search = Search { written, expected, judge, pairing: first, in_order }
  whole = search.rows(reach: expected.size)
  search.improve(whole)

  // Stretches can't overlap, so a move hides every mistake that it goes past. The search is run
  // again without the long moves, and then without any, if that leaves different rows to search.
  without_long_moves = search.rows(reach: short_move)
  if without_long_moves.size() != whole.size() { search.improve(without_long_moves) }

  without_moves = search.rows(reach: 0)
  if without_moves.size() != without_long_moves.size() { search.improve(without_moves) }

  search.pairing
}

type Search<J: Judge> {
  written: [Word],
  expected: [Word],
  judge: J,
  pairing: Pairing,      // The best so far.
  in_order: List<Pair>,  // Its pairs that haven't moved, which are slow to find.
}

fn Search.rows(self, reach: Size) -> Rows { Rows.new(@pairing, @in_order, reach) }

fn Search.improve(edit self, rows: Rows) {
  claim @pairing.expected_for.size == old @pairing.expected_for.size
    and @pairing.written_for.size == old @pairing.written_for.size

  partners = @best_partners(rows)
  if partners == @pairing.expected_for { return }
  @pairing = Pairing.of(partners, @pairing.written_for.size)
  @in_order = @pairing.in_order()
}

// What it costs for the word on top to stand for the one at the bottom, if it may. That has to have
// its own letters or its partner's. A blank costs nothing.
fn Search.cost(self, top: Link, bottom: Link) -> Cost? {
  if top.written is none and bottom.expected is none { return none }
  (some(written), some(expected)) = (top.written, bottom.expected) else return Cost {}

  changes = Int(top != bottom)
  (word, right) = (@written[written], @expected[expected])
  if word.letters == right.letters {
    return Cost {
      accents: Int(word.spelling != right.spelling),
      capitals: Int(@judge.charges_capitals(@written, @expected, Pair { written, expected })),
      changes,
    }
  }

  if @expected[try top.expected].letters != right.letters { return none }
  Cost { misspellings: 1, changes }
}

const one_move = Cost { moves: 1 }

// Reads the columns from one of these to the other. What's on top of `from` stands for what's at
// the bottom of `to`, and the rest close up. If the two are the same, that's one word in its place.
data Shift { from: Size, to: Size }

fn Shift.bottom_for(self, top: Size) -> Size {
  if top == @from { @to } else if @from < @to { top - 1 } else { top + 1 }
}

// The last stretch of a reading, and what that whole reading costs. With no shift, the stretch
// keeps its partners.
data Stretch { start: Size, shift: Shift?, total: Cost }

fn Search.offer(self, edit best: Stretch?, stretch: Stretch) {
  if best is some(leader) and not @judge.is_cheaper(stretch.total, leader.total) { return }
  best = stretch
}

fn Search.best_partners(self, rows: Rows) -> List<Size?> {
  // For each number of columns, the best reading of that many.
  var best = List<Stretch?>.filled(rows.size() + 1, none)
  best[0] = Stretch { start: 0, shift: none, total: Cost {} }
  var kept_until: Size = 0, loose_until: Size = 0
  for start in 0..rows.size() {
    so_far = best[start]?.total else continue
    if start == kept_until {
      (end, cost) = @kept_stretch(rows, start)
      @offer(edit best[end], Stretch { start, shift: none, total: so_far.plus(cost) })
      kept_until = end
    }

    if @cost(rows.top[start], rows.bottom[start]) is some(cost) {
      shift = Shift { from: start, to: start }
      @offer(edit best[start + 1], Stretch { start, shift, total: so_far.plus(cost) })
    }

    // A move that stays inside a run of omitted words, or of extra words, changes nothing.
    if loose_until <= start { loose_until = rows.end_of_loose_run(start) }
    for is_forward in [true, false] {
      @offer_moves(edit best, rows, start, loose_until, so_far, is_forward)
    }
  }

  var partners = copy @pairing.expected_for, end: Size = rows.size()
  while end > 0 {
    stretch = best[end] else panic("each stretch starts where a reading ends")
    if stretch.shift is some(shift) {
      for at in stretch.start..end {
        written = rows.top[at].written else continue
        partners[written] = rows.bottom[shift.bottom_for(at)].expected
      }
    }

    end = stretch.start
  }

  partners
}

// The end of the shortest stretch from `start` that no link leaves, and what it costs as it is.
fn Search.kept_stretch(self, rows: Rows, start: Size) -> (Size, Cost) {
  var total = Cost {}, unmatched = Set<Link>(), end = start
  while end == start or not unmatched.is_empty() {
    link = rows.top[end]
    total = total.plus(@cost(link, link) else panic("a word may keep its partner"))
    if link.is_moved { total = total.plus(one_move) }
    if link != rows.bottom[end] {
      for seen in [link, rows.bottom[end]] {
        if not unmatched.swap_remove(seen) { unmatched.add(seen) }
      }
    }

    end += 1
  }

  (end, total)
}

// Tries as one move each stretch from `start` to a column that's `nearest` or later. The learner's
// word has to go forward to undo it, or else back.
fn Search.offer_moves(
  self,
  edit best: [Stretch?],
  rows: Rows,
  start: Size,
  nearest: Size,
  so_far: Cost,
  is_forward: Bool,
) {
  var passed = so_far, has_passed_a_word = false
  var in_place = @cost(rows.top[start], rows.bottom[start]).map(cost => so_far.plus(cost))
  for last in nearest..rows.size() {
    shift = if is_forward {
      Shift { from: start, to: last }
    } else {
      Shift { from: last, to: start }
    }

    at = if is_forward { last } else { last - 1 }
    (top, bottom) = (rows.top[at], rows.bottom[shift.bottom_for(at)])
    passed = passed.plus(@cost(top, bottom) else return)
    if are_words(top, bottom) { has_passed_a_word = true }
    if in_place is some(before) {
      in_place = @cost(rows.top[last], rows.bottom[last]).map(cost => before.plus(cost))
    }

    (from, to) = (rows.top[shift.from], rows.bottom[shift.to])
    var total = passed.plus(@cost(from, to) else continue)
    if has_passed_a_word and are_words(from, to) {
      total = total.plus(one_move)
      if not @is_worth_a_move(total, in_place) { continue }
    }

    @offer(edit best[last + 1], Stretch { start, shift, total })
  }
}

// The "Nous Nous" rule. Words are read as a move only if that finds less wrong with them than
// leaving them `in_place` does, however cheap a move is. So "Nous Nous levons" for "Nous nous
// levons" is one wrong capital, and not a "nous" that has moved to the start, where it may have
// one.
fn Search.is_worth_a_move(self, moved: Cost, in_place: Cost?) -> Bool {
  @judge.has_less_wrong(moved, in_place else return true)
}

fn are_words(top: Link, bottom: Link) -> Bool {
  top.written is not none and bottom.expected is not none
}
