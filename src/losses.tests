import sim

fn spelled_out(lines: [Int], limit: Limit) -> List<List<Int>> {
  choose(lines, limit).map(loss => loss.among(lines))
}

fn chosen(lines: [Int], limit: Limit) -> Text { "{spelled_out(lines, limit)}" }

test chosen {
  [], 2           => "[[]]"
  [7], 9          => "[[], [7]]"
  [1, 2, 3], 8    => "[[], [1], [2], [3], [1, 2], [1, 3], [2, 3], [1, 2, 3]]"
  [1, 2, 3], 2    => "[[], [1, 2, 3]]"
  [1, 2, 3, 4], 5 => "[[], [3], [4], [1, 2, 3], [1, 2, 3, 4]]"
}

type WriteCount = Int where 0 <= it <= 9
type SmallLimit = Int where 2 <= it <= 150

test "agrees with ranking every subset" (count: WriteCount, limit: SmallLimit) {
  lines = List.filled_by(count, at => at)
  subsets = List.filled_by(1 << count, mask => lines.filter(line => ((mask >> line) & 1) == 1))
  picked = spelled_out(lines, limit)
  expect picked.size == min(limit, subsets.size)
  expect subsets.count(subset => picked.has(subset)) == picked.size
  expect is_exhaustive(count, limit) == (picked.size == subsets.size)

  // Nothing that was left out is nearer to "all" or "none" than something that was picked.
  farthest = picked.map(lost => min(lost.size, count - lost.size)).max() else panic("one is picked")
  expect subsets.all(lost => picked.has(lost) or min(lost.size, count - lost.size) >= farthest)
}

// The losses are proved to be different subsets, so the right number of them is all of them.
test "every subset is chosen for as many writes as any limit can cover" {
  count = each(0..=16)
  limit = max(1 << count, 2)
  expect is_exhaustive(count, limit)
  expect choose(List.filled_by(count, at => at), limit).size == 1 << count
}

test "of equally near subsets, those that single out the newest writes come first" (
  count: WriteCount,
  limit: SmallLimit,
) {
  lines = List.filled_by(count, at => at)

  // The lowest bit stands for the newest write, and the sort is stable.
  singled_out = List
    .filled_by(1 << count, mask => lines.filter(line => ((mask >> (count - 1 - line)) & 1) == 1))
    .sorted_by(few => few.size)
  var ranked = List<List<Int>>()
  for few in singled_out {
    if few.size * 2 <= count { ranked.push(few) }
    if few.size * 2 < count { ranked.push(lines.filter(line => not few.has(line))) }
  }

  expect Set.of(spelled_out(lines, limit)) == Set.of(ranked.first_items(limit))
}

test "a higher limit drops nothing" (count: WriteCount, limit: SmallLimit) {
  lines = List.filled_by(count, at => at)
  expect Set.of(spelled_out(lines, limit + 1)).has_all(Set.of(spelled_out(lines, limit)))
}

test "thousands of unflushed writes stay within the limit" {
  expect choose(List.filled_by(3000, at => at), 64).size == 64
  expect not is_exhaustive(each(17, 63, 64, 3000), 65_536)
}

fn bytes_to_choose(write_count: Size) -> Int {
  lines = List.filled_by(write_count, at => at)
  sim.bytes_allocated(() => { _ = choose(lines, 200) })
}

// No other task runs during a choice, so a slow one would use up the running checks' time.
test "a choice builds no more for thousands of writes than for a hundred" {
  expect 0 < bytes_to_choose(5000) <= bytes_to_choose(100)
}
