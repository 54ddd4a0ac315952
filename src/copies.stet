// Chooses again which copy of a repeated word each written word stands for.
//
// A line-up weighs only the words that stay in place, so it can't see what the moved word will pay.
// This search can. It writes the two texts in rows, and cuts those into stretches. Each stretch
// keeps its partners, or is read as one word or blank that has moved from one end to the other. So
// it finds the cheapest reading of any text that has only one word out of place.
import ./capitals { has_wrong_capitals }
import ./line_up { Pair }
import ./pairing { Pairing }
import ./rows { Link, Rows }
import ./scoring { Amount, Points }
import ./words { Word }

// The two penalties that are weighed against each other when capitals count.
pub data Prices { capital: Amount, order: Amount }

// Each field outranks all those below it.
data Cost {
  misspellings: Int = 0,
  accents: Int = 0,    // These two are counted only with prices, so that no capital is traded for
  points: Points = 0,  // an accent.
  mistakes: Int = 0,
  changes: Int = 0,  // The new pairs, so that a tie changes nothing.
}

Cost is Ordered

fn Cost.plus(self, other: Cost) -> Cost {
  Cost {
    misspellings: @misspellings + other.misspellings,
    accents: @accents + other.accents,
    points: @points + other.points,
    mistakes: @mistakes + other.mistakes,
    changes: @changes + other.changes,
  }
}

// What it comes to whatever the prices are.
fn Cost.counts(self) -> (Int, Int, Int) { (@misspellings, @accents, @mistakes) }

// How many words a short move may go past.
const short_move = 10

// The best that the search can make of the pairing. Capitals have a say only if there are prices.
pub fn choose_copies(
  written: [Word],
  expected: [Word],
  take first: Pairing,
  prices: Prices? = none,
) -> Pairing {
  claim result.expected_for.size == first.expected_for.size
    and result.written_for.size == first.written_for.size

  in_order = first.in_order()
  var search = Search { written, expected, prices, pairing: first, in_order }
  whole = search.rows(reach: expected.size)
  search.improve(whole)

  // Stretches can't overlap, so a move hides every mistake that it goes past. The search is run
  // again without the long moves, and then without any, if that leaves different rows to search.
  without_long_moves = search.rows(reach: short_move)
  if without_long_moves.size() != whole.size() { search.improve(without_long_moves) }

  without_moves = search.rows(reach: 0)
  if without_moves.size() != without_long_moves.size() { search.improve(without_moves) }

  search.pairing
}

type Search {
  written: [Word],
  expected: [Word],
  prices: Prices?,
  pairing: Pairing,      // The best so far.
  in_order: List<Pair>,  // Its pairs that haven't moved, which are slow to find.
}

fn Search.rows(self, reach: Size) -> Rows { Rows.new(@pairing, @in_order, reach) }

fn Search.improve(edit self, rows: Rows) {
  claim @pairing.expected_for.size == old @pairing.expected_for.size
    and @pairing.written_for.size == old @pairing.written_for.size

  partners = @best_partners(rows)
  if partners == @pairing.expected_for { return }
  @pairing = Pairing.of(partners, @pairing.written_for.size)
  @in_order = @pairing.in_order()
}

// What it costs for the word on top to stand for the one at the bottom, if it may. That has to have
// its own letters or its partner's. Every reading has as many blanks, so they cost nothing.
fn Search.cost(self, top: Link, bottom: Link) -> Cost? {
  if top.written is none and bottom.expected is none { return none }
  (some(written), some(expected)) = (top.written, bottom.expected) else return Cost {}

  changes = Int(top != bottom)
  (word, right) = (@written[written], @expected[expected])
  if word.letters == right.letters {
    accents = Int(word.spelling != right.spelling)
    prices = @prices else return Cost { mistakes: accents, changes }
    capitals = Int(has_wrong_capitals(@written, @expected, Pair { written, expected }))
    return Cost {
      accents,
      points: prices.capital * capitals,
      mistakes: accents + capitals,
      changes,
    }
  }

  if @expected[try top.expected].letters != right.letters { return none }
  Cost { misspellings: 1, mistakes: 1, changes }
}

fn Search.move_cost(self) -> Cost { Cost { points: @prices?.order else 0, mistakes: 1 } }

// Reads the columns from one of these to the other. What's on top of `from` stands for what's at
// the bottom of `to`, and the rest close up. If the two are the same, that's one word in its place.
data Shift { from: Size, to: Size }

fn Shift.bottom_for(self, top: Size) -> Size {
  if top == @from { @to } else if @from < @to { top - 1 } else { top + 1 }
}

// The last stretch of a reading, and what that whole reading costs. With no shift, the stretch
// keeps its partners.
data Stretch { start: Size, shift: Shift?, total: Cost }

fn offer(edit best: Stretch?, stretch: Stretch) {
  if best is some(leader) and leader.total <= stretch.total { return }
  best = stretch
}

fn Search.best_partners(self, rows: Rows) -> List<Size?> {
  // For each number of columns, the best reading of that many.
  var best = List<Stretch?>.filled(rows.size() + 1, none)
  best[0] = Stretch { start: 0, shift: none, total: Cost {} }
  var kept_until: Size = 0, loose_until: Size = 0
  for start in 0..rows.size() {
    so_far = best[start]?.total else continue
    if start == kept_until {
      (end, cost) = @kept_stretch(rows, start)
      offer(edit best[end], Stretch { start, shift: none, total: so_far.plus(cost) })
      kept_until = end
    }

    if @cost(rows.top[start], rows.bottom[start]) is some(cost) {
      shift = Shift { from: start, to: start }
      offer(edit best[start + 1], Stretch { start, shift, total: so_far.plus(cost) })
    }

    // A move that stays inside a run of omitted words, or of extra words, changes nothing.
    if loose_until <= start { loose_until = rows.end_of_loose_run(start) }
    for is_forward in [true, false] {
      @offer_moves(edit best, rows, start, loose_until, so_far, is_forward)
    }
  }

  var partners = copy @pairing.expected_for, end: Size = rows.size()
  while end > 0 {
    stretch = best[end] else panic("each stretch starts where a reading ends")
    if stretch.shift is some(shift) {
      for at in stretch.start..end {
        written = rows.top[at].written else continue
        partners[written] = rows.bottom[shift.bottom_for(at)].expected
      }
    }

    end = stretch.start
  }

  partners
}

// The end of the shortest stretch from `start` that no link leaves, and what it costs as it is.
fn Search.kept_stretch(self, rows: Rows, start: Size) -> (Size, Cost) {
  var total = Cost {}, unmatched = Set<Link>(), end = start
  while end == start or not unmatched.is_empty() {
    link = rows.top[end]
    total = total.plus(@cost(link, link) else panic("a word may keep its partner"))
    if link.is_moved { total = total.plus(@move_cost()) }
    if link != rows.bottom[end] {
      for seen in [link, rows.bottom[end]] {
        if not unmatched.swap_remove(seen) { unmatched.add(seen) }
      }
    }

    end += 1
  }

  (end, total)
}

// Tries as one move each stretch from `start` to a column that's `nearest` or later. The learner's
// word has to go forward to undo it, or else back.
fn Search.offer_moves(
  self,
  edit best: [Stretch?],
  rows: Rows,
  start: Size,
  nearest: Size,
  so_far: Cost,
  is_forward: Bool,
) {
  var passed = so_far, has_passed_a_word = false
  var in_place = @cost(rows.top[start], rows.bottom[start]).map(cost => so_far.plus(cost))
  for last in nearest..rows.size() {
    shift = if is_forward {
      Shift { from: start, to: last }
    } else {
      Shift { from: last, to: start }
    }

    at = if is_forward { last } else { last - 1 }
    (top, bottom) = (rows.top[at], rows.bottom[shift.bottom_for(at)])
    passed = passed.plus(@cost(top, bottom) else return)
    if are_words(top, bottom) { has_passed_a_word = true }
    if in_place is some(before) {
      in_place = @cost(rows.top[last], rows.bottom[last]).map(cost => before.plus(cost))
    }

    (from, to) = (rows.top[shift.from], rows.bottom[shift.to])
    var total = passed.plus(@cost(from, to) else continue)
    if has_passed_a_word and are_words(from, to) {
      total = total.plus(@move_cost())

      // A move has to explain more than one slip, or "Nous Nous" for "Nous nous" would be one.
      if in_place is some(unmoved) and unmoved.counts() <= total.counts() { continue }
    }

    offer(edit best[last + 1], Stretch { start, shift, total })
  }
}

fn are_words(top: Link, bottom: Link) -> Bool {
  top.written is not none and bottom.expected is not none
}
