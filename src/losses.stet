// Chooses which unflushed writes to lose at one crash point. There are 2^n ways to lose some of n
// writes, so beyond a limit this keeps the ways that lose the fewest or keep the fewest. Those
// expose the usual mistakes: a commit record that arrives without its data, or before all of it.
part losses_lemmas

// At least 2, so that losing nothing and losing everything are always tried.
pub type Limit = Int where 2 <= it <= 65_536

// A loss names just the few writes whose fate differs from the rest. To spell out every loss of
// thousands of writes at once would take seconds, while the running checks' time ran out.
pub type Loss = only(List<Int>) | all_but(List<Int>)

// Which of the unflushed `lines` are lost.
pub fn Loss.among(take self, lines: [Int]) -> List<Int> {
  claim result == lost_lines(old self, lines)

  match take self {
    :only(few) => few
    :all_but(few) => lines.filter(line => not few.has(line))
  }
}

pub spec fn lost_lines(loss: Loss, lines: [Int]) -> [Int] {
  match loss {
    :only(few) => few
    :all_but(few) => others(few, lines)
  }
}

spec fn others(few: [Int], lines: [Int]) -> [Int] { lines.filter(line => not few.has(line)) }

pub spec fn is_ascending(numbers: [Int]) -> Bool {
  every at in 0..numbers.size {
    every earlier in 0..at { numbers[earlier] < numbers[at] }
  }
}

// Being ascending, a subset can only be written in one way.
pub spec fn is_subset(few: [Int], lines: [Int]) -> Bool {
  is_ascending(few) and every line in few { lines.has(line) }
}

// The order of reporting. The first loses fewer writes, or as many, and an older one where they
// first differ.
pub spec fn is_simpler(first: [Int], second: [Int]) -> Bool {
  first.size < second.size
    or (first.size == second.size and any at in 0..first.size {
      first[at] < second[at] and every earlier in 0..at { first[earlier] == second[earlier] }
    })
}

// Returns up to `limit` different losses of `lines`, in the order of reporting: the fewest lost
// first, and then the earliest lines.
pub fn choose(lines: [Int], limit: Limit) -> List<Loss> {
  proved require is_ascending(lines)
  claim 1 <= result.size <= limit
  claim every loss in result { is_subset(lost_lines(loss, lines), lines) }

  // The order is strict, so no subset is repeated.
  claim every at in 0..result.size {
    every earlier in 0..at {
      is_simpler(lost_lines(result[earlier], lines), lost_lines(result[at], lines))
    }
  }

  // However low the limit, losing nothing and losing everything are tried.
  claim lost_lines(result[0], lines).is_empty()
  claim lost_lines(result[result.size - 1], lines) == lines

  var lost = List<List<Int>>(), kept = List<List<Int>>()

  // The writes whose fate differs from the rest, counted back from the newest.
  var ages = List<Int>()
  while lost.size + kept.size < limit and ages.size * 2 <= lines.size {
    // No set is repeated, because each comes after all those that were picked before it.
    invariant lost.all_distinct(set => set) and kept.all_distinct(set => set)
    invariant if ages.size <= lines.size {
      every earlier in lost { is_picked_before(earlier, lines_at(ages, lines)) }
    }

    invariant if ages.size <= lines.size {
      every earlier in kept { is_picked_before(earlier, lines_at(ages, lines)) }
    }

    invariant if lost.is_empty() {
      ages.is_empty() and kept.is_empty()
    } else {
      lost[0].is_empty() and (lines.is_empty() or (kept.size > 0 and kept[0].is_empty()))
    }

    few = ages.reversed().map(age => lines[lines.size - 1 - age])
    proof picks_a_subset(ages, lines)
    prove few == lines_at(ages, lines)
    lost.push(few)

    // When they're exactly half, the other half gets a turn of its own.
    if few.size * 2 < lines.size and lost.size + kept.size < limit { kept.push(few) }
    spec previous = ages
    next_combination(edit ages, lines.size)
    proof picks_move_on(lost, previous, ages, lines)
    proof picks_move_on(kept, previous, ages, lines)
  }

  sort_simplest_first(edit lost)
  sort_simplest_first(edit kept)

  // To keep more writes, or newer ones, is to lose fewer, or older ones.
  chosen = lost.map(few => Loss.only(few)) + kept.reversed().map(few => Loss.all_but(few))
  proof joins_in_order(chosen, lost, kept, lines)
  prove lost[0].is_empty() and (lines.is_empty() or kept[0].is_empty())
  chosen
}

fn sort_simplest_first(edit sets: List<List<Int>>) {
  proved require sets.all_distinct(set => set)
  claim is_permutation(sets, old sets) and is_in_order(sets)

  sets.sort_by(set => (set.size, set[..]))
  proof sorts_strictly(sets, old sets)
}

// Whether `choose` returns every subset of this many writes.
pub fn is_exhaustive(write_count: Size, limit: Limit) -> Bool {
  2.checked_pow(write_count) is some(subsets) and subsets <= limit
}

// Steps through the increasing lists of numbers below `end`, shortest first, and then those whose
// largest number is smallest: [], [0], [1], [2], [0, 1], [0, 2], [1, 2], [0, 1, 2].
fn next_combination(edit picks: List<Int>, end: Int) {
  proved require is_combination(picks, end)
  claim is_combination(picks, end) and is_later_combination(picks, old picks)

  for at in 0..picks.size {
    invariant picks.size == (old picks).size

    // The picks that had no room to grow have started over, and the rest are as they were.
    invariant every i in 0..picks.size {
      picks[i] == if i < at { i } else { (old picks)[i] }
    }

    if picks[at] + 1 < (picks.get(at + 1) else end) {
      picks[at] += 1
      return
    }

    picks[at] = at
  }

  picks.push(picks.size)
}
