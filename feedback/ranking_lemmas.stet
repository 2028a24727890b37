part of ranking

spec fn count_from(ranks: [Rank], first: Int) -> Int { ranks.count(rank => rank.index >= first) }

spec fn are_of(ranks: [Rank], keys: [Int]) -> Bool {
  every rank in ranks { rank.index < keys.size and rank.key == keys[rank.index] }
}

// Says whether each of the keys from `first` on is in one heap, on its own side of the middle.
spec fn Halves.holds(self, keys: [Int], first: Int) -> Bool {
  (near, far) = (@nearer.items(), @farther.items())
  0 <= first <= keys.size
    and is_heap(near, ranks_after)
    and is_heap(far, ranks_before)
    and are_of(near, keys)
    and are_of(far, keys)
    and (every a in near {
      every b in far { not ranks_before(b, a) }
    })
    and (every k in first..keys.size + 1 {
      count_from(near, k) + count_from(far, k) == keys.size - k
    })
    and @nearer_count == count_from(near, first)
}

spec fn Halves.has_clear_tops(self, first: Int) -> Bool {
  (@nearer.items().is_empty() or @nearer.items()[0].index >= first)
    and (@farther.items().is_empty() or @farther.items()[0].index >= first)
}

proof fn counts_follow(more: [Rank], fewer: [Rank], rank: Rank) {
  require is_permutation(more, fewer + [rank])
  claim every k: Int {
    count_from(more, k) == count_from(fewer, k) + Int(rank.index >= k)
  }

  claim every each in more { each == rank or fewer.has(each) }
  claim more.has(rank) and every each in fewer { more.has(each) }
}

proof fn tops_are_innermost(halves: Halves) {
  spec far = halves.farther.items()

  require is_heap(far, ranks_before)

  claim every rank in far { not ranks_before(rank, far[0]) }
}

proof fn none_is_later(halves: Halves, keys: [Int], first: Size) {
  require halves.holds(keys, first)
  claim count_from(halves.nearer.items(), keys.size + 1) == 0
  claim count_from(halves.farther.items(), keys.size + 1) == 0
}

// A key is in `nearer` exactly when it ranks before the top of `farther`.
proof fn side_follows_rank(halves: Halves, keys: [Int], first: Size, index: Size) {
  spec near = halves.nearer.items()

  require halves.holds(keys, first), first <= index < keys.size
  require halves.nearer_count < keys.size - first

  claim count_from(near, index) - count_from(near, index + 1)
    == Int(halves.is_nearer(Rank { key: keys[index], index }))
}

proof fn nearer_ones_rank_before(halves: Halves, keys: [Int], first: Size, from: Size) {
  require halves.holds(keys, first), first <= from <= keys.size
  require halves.nearer_count < keys.size - first, halves.farther.items().size > 0
  claim place_of(keys, from, halves.farther.items()[0].index)
    == count_from(halves.nearer.items(), from)
  decreases keys.size - from

  if from < keys.size { nearer_ones_rank_before(halves, keys, first, from + 1) }
}

pub proof fn place_is_unique(keys: [Int], first: Size, index: Size) {
  require first <= index < keys.size
  claim ranked(keys, first, place_of(keys, first, index)) == index

  prove every other in first..index { place_of(keys, first, other) != place_of(keys, first, index) }
}

// Says whether none is nearer than the one at `index`, and no earlier one is as near.
pub spec fn is_nearest(keys: [Int], index: Int) -> Bool {
  0 <= index < keys.size and every i, other in keys { keys[index] + Int(i < index) <= other }
}

pub proof fn nearest_ranks_first(keys: [Int], first: Size, index: Size) {
  require is_nearest(keys, index)
  claim place_of(keys, first, index) == 0
}
