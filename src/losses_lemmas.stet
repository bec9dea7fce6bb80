// Why `choose` gives different subsets, in the order of reporting.
part of losses

// One that's longer than `end` is past the last combination, and is never used.
spec fn is_combination(picks: [Int], end: Int) -> Bool {
  is_ascending(picks)
    and every at, pick in picks { at <= pick and (pick < end or picks.size > end) }
}

spec fn is_later_combination(picks: [Int], previous: [Int]) -> Bool {
  picks.size > previous.size
    or (picks.size == previous.size and any at in 0..picks.size {
      picks[at] > previous[at]
        and every later in (at + 1)..picks.size { picks[later] == previous[later] }
    })
}

spec fn lines_at(ages: [Int], lines: [Int]) -> [Int] {
  ages.reversed().map(age => lines.get(lines.size - 1 - age) else 0)
}

// Sets are picked smallest first, and then newest first, so none is picked twice.
spec fn is_picked_before(first: [Int], second: [Int]) -> Bool {
  first.size < second.size or (first.size == second.size and is_simpler(second, first))
}

proof fn picks_a_subset(ages: [Int], lines: [Int]) {
  require is_ascending(lines), is_combination(ages, lines.size), ages.size <= lines.size
  claim lines_at(ages, lines).size == ages.size
  claim every at in 0..ages.size {
    lines_at(ages, lines)[at] == lines[lines.size - 1 - ages[ages.size - 1 - at]]
  }

  claim is_subset(lines_at(ages, lines), lines)
}

proof fn picks_move_on(picked: [List<Int>], previous: [Int], ages: [Int], lines: [Int]) {
  require is_ascending(lines), is_later_combination(ages, previous)
  require is_combination(previous, lines.size), is_combination(ages, lines.size)
  require every few in picked {
    few == lines_at(previous, lines) or is_picked_before(few, lines_at(previous, lines))
  }

  claim if ages.size <= lines.size {
    every few in picked { is_picked_before(few, lines_at(ages, lines)) }
  }

  if ages.size <= lines.size {
    prove is_picked_before(lines_at(previous, lines), lines_at(ages, lines))
  }
}

proof fn sorts_strictly(sets: [List<Int>], unsorted: [List<Int>]) {
  require is_permutation(sets, unsorted), unsorted.all_distinct(set => set)
  require every at in 0..sets.size {
    every earlier in 0..at { not is_simpler(sets[at], sets[earlier]) }
  }

  claim is_in_order(sets)

  permutation_distinct(sets, unsorted, set => set)
}

spec fn is_in_order(sets: [List<Int>]) -> Bool {
  every at in 0..sets.size {
    every earlier in 0..at { is_simpler(sets[earlier], sets[at]) }
  }
}

proof fn others_are_the_rest(few: [Int], lines: [Int]) {
  require is_ascending(lines), is_subset(few, lines)
  claim is_subset(others(few, lines), lines)
  claim others(few, lines).size == lines.size - few.size
  decreases lines.size

  newest = lines.last() else return
  older = lines[..lines.size - 1]
  older_few = if few.last() == newest { few[..few.size - 1] } else { few }
  others_are_the_rest(older_few, older)
  filter_same(older, line => not few.has(line), line => not older_few.has(line))
}

// Of two sets of one size, the simpler has the oldest line that isn't in both.
proof fn oldest_difference_decides(first: [Int], second: [Int], oldest: Int, at: Int) {
  require is_ascending(first), is_ascending(second), 0 <= at <= first.size == second.size
  require first.has(oldest), not second.has(oldest)
  require every line in first { line >= oldest or second.has(line) }
  require every line in second { line >= oldest or first.has(line) }
  require every earlier in 0..at { first[earlier] == second[earlier] }
  claim is_simpler(first, second)
  decreases first.size - at

  if first[at] == second[at] { oldest_difference_decides(first, second, oldest, at + 1) }
}

proof fn others_reverse_the_order(first: [Int], second: [Int], lines: [Int]) {
  require is_ascending(lines), is_subset(first, lines), is_subset(second, lines)
  require is_simpler(first, second)
  claim is_simpler(others(second, lines), others(first, lines))

  others_are_the_rest(first, lines)
  others_are_the_rest(second, lines)
  if first.size == second.size {
    at = range_list(0, first.size).find_where(i => first[i] != second[i]) else 0
    prove first[at] < second[at] and not second.has(first[at])
    filter_is(lines, line => not first.has(line))
    filter_is(lines, line => not second.has(line))
    oldest_difference_decides(others(second, lines), others(first, lines), first[at], 0)
  }
}

proof fn joins_in_order(chosen: [Loss], lost: [List<Int>], kept: [List<Int>], lines: [Int]) {
  require is_ascending(lines), is_in_order(lost), is_in_order(kept)
  require every few in lost { is_subset(few, lines) and few.size * 2 <= lines.size }
  require every few in kept { is_subset(few, lines) and few.size * 2 < lines.size }
  require chosen.size == lost.size + kept.size
  require every at, loss in chosen {
    lost_lines(loss, lines)
      == if at < lost.size { lost[at] } else { others(kept[chosen.size - 1 - at], lines) }
  }

  claim every loss in chosen { is_subset(lost_lines(loss, lines), lines) }
  claim every at in 0..chosen.size {
    every earlier in 0..at {
      is_simpler(lost_lines(chosen[earlier], lines), lost_lines(chosen[at], lines))
    }
  }

  prove every few in kept {
    is_subset(others(few, lines), lines) and others(few, lines).size * 2 > lines.size
  } by {
    others_are_the_rest(few, lines)
  }

  prove every at in 0..kept.size {
    every earlier in 0..at {
      is_simpler(others(kept[at], lines), others(kept[earlier], lines))
    }
  } by {
    others_reverse_the_order(kept[earlier], kept[at], lines)
  }
}
