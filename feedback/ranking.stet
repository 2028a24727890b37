// Keeps track of the typical one of some keys, as they come and go. An app may ask for it after
// every piece of sound, so it's never found by sorting them all.
//
// A key stands for a try. The smaller it is, the nearer that try came to the target.

part ranking_lemmas

// Returns how many of the keys from `first` on rank before the one at `index`. The nearer
// ranks first, or the earlier of equals.
pub spec fn place_of(keys: [Int], first: Int, index: Int) -> Int {
  require 0 <= first, 0 <= index < keys.size
  decreases keys.size - first

  if first >= keys.size { return 0 }

  is_before = keys[first] < keys[index] or (keys[first] == keys[index] and first < index)
  Int(is_before) + place_of(keys, first + 1, index)
}

// Returns the index of the one that has this many before it by rank, of those from `first` on.
pub spec fn ranked(keys: [Int], first: Int, place: Int) -> Int? {
  require 0 <= first

  range_list(0, keys.size).find_where(i => i >= first and place_of(keys, first, i) == place)
}

pub type Ranking {
  // All that were ever added. Those before `first` have been removed.
  pub readonly keys: List<Int> = [],
  pub readonly first: Size = 0,
  halves: Halves = Halves {},
}
  claim @halves.holds(@keys, @first) and @halves.has_clear_tops(@first)
  claim @halves.nearer_count == (@keys.size - @first) / 2

pub fn Ranking.new() -> Ranking { Ranking {} }

// Returns the index in `keys` of the middle one by rank, or the second of two middles.
pub fn Ranking.typical(self) -> Size? {
  claim result == ranked(@keys, @first, (@keys.size - @first) / 2)
  claim (result is none) == (@first == @keys.size)

  proof if @halves.farther.peek() is some(top) {
    nearer_ones_rank_before(@halves, @keys, @first, @first)
    place_is_unique(@keys, @first, top.index)
  }

  @halves.farther.peek()?.index
}

pub fn Ranking.add(edit self, key: Int) {
  claim @keys == old @keys + [key] and @first == old @first

  spec before = @halves
  spec earlier = @keys
  rank = Rank { key, index: @keys.size }
  @keys.push(key)
  if @halves.is_nearer(rank) {
    @halves.nearer.push(rank, ranks_after)
    @halves.nearer_count += 1
    proof counts_follow(@halves.nearer.items(), before.nearer.items(), rank)
  } else {
    @halves.farther.push(rank, ranks_before)
    proof counts_follow(@halves.farther.items(), before.farther.items(), rank)
  }

  proof {
    tops_are_innermost(before)
    none_is_later(before, earlier, @first)
  }

  @halves.balance(@keys, @first)
}

pub fn Ranking.remove_earliest(edit self) {
  require @first < @keys.size
  claim @keys == old @keys and @first == old @first + 1

  // The heaps needn't be searched, since its rank says which of them it's in.
  proof side_follows_rank(@halves, @keys, @first, @first)
  rank = Rank { key: @keys[@first], index: @first }
  if @halves.is_nearer(rank) { @halves.nearer_count -= 1 }
  @first += 1
  @halves.clear_tops(@keys, @first)
  @halves.balance(@keys, @first)
}

data Rank { key: Int, index: Size }

fn ranks_before(a: Rank, b: Rank) -> Bool {
  a.key < b.key or (a.key == b.key and a.index < b.index)
}

fn ranks_after(a: Rank, b: Rank) -> Bool { ranks_before(b, a) }

// The tops of the two heaps meet in the middle, and that of `farther` is the typical one. One that
// has been removed stays in its heap until it reaches the top, but isn't counted.
type Halves { nearer: Heap<Rank> = Heap(), farther: Heap<Rank> = Heap(), nearer_count: Size = 0 }

fn Halves.is_nearer(self, rank: Rank) -> Bool {
  @farther.peek() is some(top) and ranks_before(rank, top)
}

// Restores the balance after one has been added or removed.
fn Halves.balance(edit self, keys: [Int], first: Size) {
  proved require @holds(keys, first), @has_clear_tops(first)
  proved require (@nearer_count - (keys.size - first) / 2).abs() <= 1
  claim @holds(keys, first) and @has_clear_tops(first)
  claim @nearer_count == (keys.size - first) / 2

  spec before = self
  half = (keys.size - first) / 2
  if @nearer_count < half {
    rank = @farther.pop(ranks_before) else panic("it has more than half")
    @nearer.push(rank, ranks_after)
    @nearer_count += 1
    proof {
      counts_follow(before.farther.items(), @farther.items(), rank)
      counts_follow(@nearer.items(), before.nearer.items(), rank)
    }
  } else if @nearer_count > half {
    rank = @nearer.pop(ranks_after) else panic("it has more than half")
    @farther.push(rank, ranks_before)
    @nearer_count -= 1
    proof {
      counts_follow(before.nearer.items(), @nearer.items(), rank)
      counts_follow(@farther.items(), before.farther.items(), rank)
    }
  }

  @clear_tops(keys, first)
}

fn Halves.clear_tops(edit self, keys: [Int], first: Size) {
  proved require @holds(keys, first)
  claim @holds(keys, first) and @has_clear_tops(first) and @nearer_count == old @nearer_count

  while @nearer.peek() is some(top) and top.index < first {
    decreases @nearer.size

    spec before = @nearer.items()
    @nearer.pop(ranks_after)
    proof counts_follow(before, @nearer.items(), before[0])
  }

  while @farther.peek() is some(top) and top.index < first {
    decreases @farther.size

    @farther.pop(ranks_before)
  }
}
