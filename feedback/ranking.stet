// Keeps track of the typical one of some distances, as they come and go. An app may ask for it
// after every piece of sound, so it's never found by sorting them all.

part ranking_lemmas

// Returns how many of the distances from `first` on rank before the one at `index`. The nearer
// ranks first, or the earlier of equals.
pub spec fn place_of(distances: [Int], first: Int, index: Int) -> Int {
  require 0 <= first, 0 <= index < distances.size
  decreases distances.size - first

  if first >= distances.size { return 0 }

  is_before =
    distances[first] < distances[index] or (distances[first] == distances[index] and first < index)
  Int(is_before) + place_of(distances, first + 1, index)
}

// Returns the index of the one that has this many before it by rank, of those from `first` on.
pub spec fn ranked(distances: [Int], first: Int, place: Int) -> Int? {
  require 0 <= first

  range_list(0, distances.size)
    .find_where(i => i >= first and place_of(distances, first, i) == place)
}

pub type Ranking {
  // All that were ever added. Those before `first` have been removed.
  pub readonly distances: List<Int> = [],
  pub readonly first: Size = 0,
  halves: Halves = Halves {},
}
  claim @halves.holds(@distances, @first) and @halves.has_clear_tops(@first)
  claim @halves.nearer_count == (@distances.size - @first) / 2

pub fn Ranking.new() -> Ranking { Ranking {} }

// Returns the index in `distances` of the middle one by rank, or the second of two middles.
pub fn Ranking.typical(self) -> Size? {
  claim result == ranked(@distances, @first, (@distances.size - @first) / 2)
  claim (result is none) == (@first == @distances.size)

  proof if @halves.farther.peek() is some(top) {
    nearer_ones_rank_before(@halves, @distances, @first, @first)
    place_is_unique(@distances, @first, top.index)
  }

  @halves.farther.peek()?.index
}

pub fn Ranking.add(edit self, distance: Int) {
  claim @distances == old @distances + [distance] and @first == old @first

  spec before = @halves
  spec earlier = @distances
  rank = Rank { distance, index: @distances.size }
  @distances.push(distance)
  if @halves.is_nearer(rank) {
    @halves.nearer.push(rank, ranks_after)
    @halves.nearer_count += 1
    proof counts_follow(@halves.nearer.items(), before.nearer.items(), rank)
  } else {
    @halves.farther.push(rank, ranks_before)
    proof counts_follow(@halves.farther.items(), before.farther.items(), rank)
  }

  proof {
    tops_are_innermost(before)
    none_is_later(before, earlier, @first)
  }

  @halves.balance(@distances, @first)
}

pub fn Ranking.remove_earliest(edit self) {
  require @first < @distances.size
  claim @distances == old @distances and @first == old @first + 1

  // The heaps needn't be searched, since its rank says which of them it's in.
  proof side_follows_rank(@halves, @distances, @first, @first)
  rank = Rank { distance: @distances[@first], index: @first }
  if @halves.is_nearer(rank) { @halves.nearer_count -= 1 }
  @first += 1
  @halves.clear_tops(@distances, @first)
  @halves.balance(@distances, @first)
}

data Rank { distance: Int, index: Size }

fn ranks_before(a: Rank, b: Rank) -> Bool {
  a.distance < b.distance or (a.distance == b.distance and a.index < b.index)
}

fn ranks_after(a: Rank, b: Rank) -> Bool { ranks_before(b, a) }

// The tops of the two heaps meet in the middle, and that of `farther` is the typical one. One that
// has been removed stays in its heap until it reaches the top, but isn't counted.
type Halves { nearer: Heap<Rank> = Heap(), farther: Heap<Rank> = Heap(), nearer_count: Size = 0 }

fn Halves.is_nearer(self, rank: Rank) -> Bool {
  @farther.peek() is some(top) and ranks_before(rank, top)
}

// Restores the balance after one has been added or removed.
fn Halves.balance(edit self, distances: [Int], first: Size) {
  proved require @holds(distances, first), @has_clear_tops(first)
  proved require (@nearer_count - (distances.size - first) / 2).abs() <= 1
  claim @holds(distances, first) and @has_clear_tops(first)
  claim @nearer_count == (distances.size - first) / 2

  spec before = self
  half = (distances.size - first) / 2
  if @nearer_count < half {
    rank = @farther.pop(ranks_before) else panic("it has more than half")
    @nearer.push(rank, ranks_after)
    @nearer_count += 1
    proof {
      counts_follow(before.farther.items(), @farther.items(), rank)
      counts_follow(@nearer.items(), before.nearer.items(), rank)
    }
  } else if @nearer_count > half {
    rank = @nearer.pop(ranks_after) else panic("it has more than half")
    @farther.push(rank, ranks_before)
    @nearer_count -= 1
    proof {
      counts_follow(before.nearer.items(), @nearer.items(), rank)
      counts_follow(@farther.items(), before.farther.items(), rank)
    }
  }

  @clear_tops(distances, first)
}

fn Halves.clear_tops(edit self, distances: [Int], first: Size) {
  proved require @holds(distances, first)
  claim @holds(distances, first) and @has_clear_tops(first) and @nearer_count == old @nearer_count

  while @nearer.peek() is some(top) and top.index < first {
    decreases @nearer.size

    spec before = @nearer.items()
    @nearer.pop(ranks_after)
    proof counts_follow(before, @nearer.items(), before[0])
  }

  while @farther.peek() is some(top) and top.index < first {
    decreases @farther.size

    @farther.pop(ranks_before)
  }
}
