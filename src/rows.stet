// Writes a pairing as two rows of the same length, with a blank opposite each word that's omitted
// or extra.
import ./line_up { Pair }
import ./pairing { Pairing }

// Two partners, or a loose word and its blank.
pub data Link { written: Size?, expected: Size?, is_moved: Bool = false }

// The same links twice: on top in the learner's order, and at the bottom in the answer's.
pub data Rows { top: List<Link>, bottom: List<Link> }

// `in_order` is the pairing's own. The words that have moved past more than `reach` of those are
// left out.
pub fn Rows.new(pairing: Pairing, in_order: [Pair], reach: Size) -> Rows {
  end = Pair { written: pairing.expected_for.size, expected: pairing.written_for.size }
  var top = List<Link>(), bottom = List<Link>(), next = Pair { written: 0, expected: 0 }
  for pair in in_order + [end] {
    // Both rows have the extra words of a gap ahead of its omitted words.
    for at in next.written..pair.written {
      if pairing.expected_for[at] is some(partner) {
        if moved_link(Pair { written: at, expected: partner }, in_order, reach) is some(link) {
          top.push(link)
        }
      } else {
        top.push(Link { written: at, expected: none })
        bottom.push(Link { written: at, expected: none })
      }
    }

    for at in next.expected..pair.expected {
      if pairing.written_for[at] is some(partner) {
        if moved_link(Pair { written: partner, expected: at }, in_order, reach) is some(link) {
          bottom.push(link)
        }
      } else {
        top.push(Link { written: none, expected: at })
        bottom.push(Link { written: none, expected: at })
      }
    }

    if pair == end { break }
    top.push(Link { written: pair.written, expected: pair.expected })
    bottom.push(Link { written: pair.written, expected: pair.expected })
    next = Pair { written: pair.written + 1, expected: pair.expected + 1 }
  }

  Rows { top, bottom }
}

fn moved_link(pair: Pair, in_order: [Pair], reach: Size) -> Link? {
  passed = in_order.partition_point(other => other.written < pair.written)
    - in_order.partition_point(other => other.expected < pair.expected)
  if passed.abs() > reach { return none }
  Link { written: pair.written, expected: pair.expected, is_moved: true }
}

pub fn Rows.size(self) -> Size { @top.size }

// The end of the run of omitted words, or of extra words, at `start`. Any other column is a run by
// itself.
pub fn Rows.end_of_loose_run(self, start: Size) -> Size {
  var end = start + 1
  if @blanks_at(start) is (false, false) | (true, true) { return end }
  while end < @top.size and @blanks_at(end) == @blanks_at(start) { end += 1 }
  end
}

fn Rows.blanks_at(self, at: Size) -> (Bool, Bool) {
  (@top[at].written is none, @bottom[at].expected is none)
}
