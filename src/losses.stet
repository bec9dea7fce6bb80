// Chooses which unflushed writes to lose at one crash point. There are 2^n ways to lose some of n
// writes, so beyond a limit this keeps the ways that lose the fewest or keep the fewest. Those
// expose the usual mistakes: a commit record that arrives without its data, or before all of it.

// At least 2, so that losing nothing and losing everything are always tried.
pub type Limit = Int where 2 <= it <= 65_536

// A loss names just the few writes whose fate differs from the rest. To spell out every loss of
// thousands of writes at once would take seconds, while the running checks' time ran out.
pub type Loss = only(List<Int>) | all_but(List<Int>)

// Which of the unflushed `lines` are lost.
pub fn Loss.among(take self, lines: [Int]) -> List<Int> {
  match take self {
    :only(few) => few
    :all_but(few) => lines.filter(line => not few.has(line))
  }
}

// The order of reporting. The first loses fewer writes, or as many, and an older one where they
// first differ.
pub spec fn is_simpler(first: [Int], second: [Int]) -> Bool {
  first.size < second.size
    or (first.size == second.size and any at in 0..first.size {
      first[at] < second[at] and every earlier in 0..at { first[earlier] == second[earlier] }
    })
}

// Returns up to `limit` different losses of `lines`, in the order of reporting: the fewest lost
// first, and then the earliest lines.
pub fn choose(lines: [Int], limit: Limit) -> List<Loss> {
  claim 1 <= result.size <= limit

  var lost = List<List<Int>>(), kept = List<List<Int>>()

  // The writes whose fate differs from the rest, counted back from the newest.
  var ages = List<Int>()
  while lost.size + kept.size < limit and ages.size * 2 <= lines.size {
    few = ages.reversed().map(age => lines[lines.size - 1 - age])
    lost.push(few)

    // When they're exactly half, the other half gets a turn of its own.
    if few.size * 2 < lines.size and lost.size + kept.size < limit { kept.push(few) }
    next_combination(edit ages, lines.size)
  }

  lost.sort_by(few => (few.size, few[..]))
  kept.sort_by(few => (few.size, few[..]))

  // To keep more writes, or newer ones, is to lose fewer, or older ones.
  lost.map(few => Loss.only(few)) + kept.reversed().map(few => Loss.all_but(few))
}

// Whether `choose` returns every subset of this many writes.
pub fn is_exhaustive(write_count: Size, limit: Limit) -> Bool {
  2.checked_pow(write_count) is some(subsets) and subsets <= limit
}

// Steps through the increasing lists of numbers below `end`, shortest first, and then those whose
// largest number is smallest: [], [0], [1], [2], [0, 1], [0, 2], [1, 2], [0, 1, 2].
fn next_combination(edit picks: List<Int>, end: Int) {
  for at in 0..picks.size {
    if picks[at] + 1 < (picks.get(at + 1) else end) {
      picks[at] += 1
      return
    }

    picks[at] = at
  }

  picks.push(picks.size)
}
