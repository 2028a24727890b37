part of ranking

spec fn count_from(ranks: [Rank], first: Int) -> Int { ranks.count(rank => rank.index >= first) }

spec fn are_of(ranks: [Rank], distances: [Int]) -> Bool {
  every rank in ranks {
    rank.index < distances.size and rank.distance == distances[rank.index]
  }
}

// Says whether each of the distances from `first` on is in one heap, on its own side of the middle.
spec fn Halves.holds(self, distances: [Int], first: Int) -> Bool {
  (near, far) = (@nearer.items(), @farther.items())
  0 <= first <= distances.size
    and is_heap(near, ranks_after)
    and is_heap(far, ranks_before)
    and are_of(near, distances)
    and are_of(far, distances)
    and (every a in near {
      every b in far { not ranks_before(b, a) }
    })
    and (every k in first..distances.size + 1 {
      count_from(near, k) + count_from(far, k) == distances.size - k
    })
    and @nearer_count == count_from(near, first)
}

spec fn Halves.has_clear_tops(self, first: Int) -> Bool {
  (@nearer.items().is_empty() or @nearer.items()[0].index >= first)
    and (@farther.items().is_empty() or @farther.items()[0].index >= first)
}

proof fn counts_follow(more: [Rank], fewer: [Rank], rank: Rank) {
  require is_permutation(more, fewer + [rank])
  claim every k: Int {
    count_from(more, k) == count_from(fewer, k) + Int(rank.index >= k)
  }

  claim every each in more { each == rank or fewer.has(each) }
  claim more.has(rank) and every each in fewer { more.has(each) }
}

proof fn tops_are_innermost(halves: Halves) {
  spec far = halves.farther.items()

  require is_heap(far, ranks_before)

  claim every rank in far { not ranks_before(rank, far[0]) }
}

proof fn none_is_later(halves: Halves, distances: [Int], first: Size) {
  require halves.holds(distances, first)
  claim count_from(halves.nearer.items(), distances.size + 1) == 0
  claim count_from(halves.farther.items(), distances.size + 1) == 0
}

// A distance is in `nearer` exactly when it ranks before the top of `farther`.
proof fn side_follows_rank(halves: Halves, distances: [Int], first: Size, index: Size) {
  spec near = halves.nearer.items()

  require halves.holds(distances, first), first <= index < distances.size
  require halves.nearer_count < distances.size - first

  claim count_from(near, index) - count_from(near, index + 1)
    == Int(halves.is_nearer(Rank { distance: distances[index], index }))

  tops_are_innermost(halves)
}

proof fn nearer_ones_rank_before(halves: Halves, distances: [Int], first: Size, from: Size) {
  require halves.holds(distances, first), first <= from <= distances.size
  require halves.nearer_count < distances.size - first, halves.farther.items().size > 0
  claim place_of(distances, from, halves.farther.items()[0].index)
    == count_from(halves.nearer.items(), from)
  decreases distances.size - from

  if from < distances.size { nearer_ones_rank_before(halves, distances, first, from + 1) }
}

pub proof fn place_is_unique(distances: [Int], first: Size, index: Size) {
  require first <= index < distances.size
  claim ranked(distances, first, place_of(distances, first, index)) == index

  prove every other in first..index {
    place_of(distances, first, other) != place_of(distances, first, index)
  }
}

// Says whether none is nearer than the one at `index`, and no earlier one is as near.
pub spec fn is_nearest(distances: [Int], index: Int) -> Bool {
  0 <= index < distances.size
    and every i, other in distances { distances[index] + Int(i < index) <= other }
}

pub proof fn nearest_ranks_first(distances: [Int], first: Size, index: Size) {
  require is_nearest(distances, index)
  claim place_of(distances, first, index) == 0
}
