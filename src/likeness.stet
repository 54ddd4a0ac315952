// How much one word looks like another.
import ./same_words { are_same }
import ./words { Comparison, Word }

// The cases run from the most alike to the least.
pub type Likeness =
  | same     // Spelled the same, with the same accents.
  | accents  // Only the accents differ, or the capitals where those are compared.
  | close    // Fewer than half of the letters are wrong.
  | halfway  // Half of the letters are wrong, as in "le" and "la".
  | unlike

pub fn Likeness.has_same_letters(self) -> Bool { self is :same | :accents }

pub fn likeness_of(one: Word, other: Word, comparison: Comparison) -> Likeness {
  claim result.has_same_letters() == (one.letters == other.letters)
  claim (result == :same) == are_same(one, other, comparison)

  if one.letters == other.letters {
    return if one.is_same_as(other, comparison) { :same } else { :accents }
  }

  longer = max(one.letters.size, other.letters.size)
  if 2 * fewest_edits(one, other) > longer { return :unlike }  // This settles nearly every pair.

  edits = edit_distance(one.letters, other.letters)
  if 2 * edits < longer { :close } else if 2 * edits == longer { :halfway } else { :unlike }
}

// The edit distance is no less than this. Of the longer word's length, only the letters that can be
// kept are free, and a word can't keep a letter that the other lacks.
fn fewest_edits(one: Word, other: Word) -> Int {
  kept = min(
    one.letters.size - (one.letter_bits & ~other.letter_bits).count_ones(),
    other.letters.size - (other.letter_bits & ~one.letter_bits).count_ones(),
  )
  max(one.letters.size, other.letters.size) - kept
}

// The fewest letters to add, drop, replace or swap with a neighbor, to turn one word into the
// other. No letter is edited twice.
fn edit_distance(one: [Char], other: [Char]) -> Int {
  // Each row holds the distances from one prefix of `one` to all the prefixes of `other`. The last
  // three share a list, since this runs for every two words and allocating is much of its cost.
  width = other.size + 1
  var rows = List.filled_by(3 * width, length => Int(length))
  var row = 0, above = width, two_above = 2 * width  // Where each begins.
  for i, letter in one {
    (row, above, two_above) = (two_above, row, above)
    rows[row] = i + 1
    for j, other_letter in other {
      replaced = rows[above + j] + if letter == other_letter { 0 } else { 1 }
      var edits = min(replaced, min(rows[above + j + 1], rows[row + j]) + 1)
      if i > 0 and j > 0 and letter == other[j - 1] and one[i - 1] == other_letter {
        edits = min(edits, rows[two_above + j - 1] + 1)
      }

      rows[row + j + 1] = edits
    }
  }

  rows[row + other.size]
}
