// Chooses which unflushed writes to lose at one crash point. There are 2^n ways to lose some of n
// writes, so beyond a limit this keeps the ways that lose the fewest or keep the fewest. Those
// expose the usual mistakes: a commit record that arrives without its data, or before all of it.

// At least 2, so that losing nothing and losing everything are always tried.
pub type Limit = Int where 2 <= it <= 65_536

// Returns up to `limit` different subsets of `lines`, in the order of reporting: the fewest losses
// first, and then the earliest lines.
pub fn choose(lines: [Int], limit: Limit) -> List<List<Int>> {
  claim 1 <= result.size <= limit

  var chosen = List<List<Int>>()

  // The writes whose fate differs from the rest, counted back from the newest.
  var ages = List<Int>()
  while chosen.size < limit and ages.size * 2 <= lines.size {
    few = ages.reversed().map(age => lines[lines.size - 1 - age])
    chosen.push(few)

    // When they're exactly half, the other half gets a turn of its own.
    if few.size * 2 < lines.size and chosen.size < limit {
      chosen.push(lines.filter(line => not few.has(line)))
    }

    next_combination(edit ages, lines.size)
  }

  chosen.sort_by(lost => (lost.size, lost[..]))
  chosen
}

// Whether `choose` returns every subset of this many writes.
pub fn is_exhaustive(write_count: Size, limit: Limit) -> Bool {
  2.checked_pow(write_count) is some(subsets) and subsets <= limit
}

// Steps through the increasing lists of numbers below `end`, shortest first, and then those whose
// largest number is smallest: [], [0], [1], [2], [0, 1], [0, 2], [1, 2], [0, 1, 2].
fn next_combination(edit picks: List<Int>, end: Int) {
  for at in 0..picks.size {
    if picks[at] + 1 < (picks.get(at + 1) else end) {
      picks[at] += 1
      return
    }

    picks[at] = at
  }

  picks.push(picks.size)
}
