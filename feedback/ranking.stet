// Keeps track of the typical one of some scored tries, as they come and go. An app may ask for it
// after every piece of sound, so it's never found by sorting them all.
import ../signal/formants { Formants }
import ./tally { Try }

// A scored try, with the parts of its verdict that it's compared by.
pub data Score { spoken: Try, formants: Formants, distance: F64 }

// The nearer try ranks first, or the earlier of equals.
pub fn ranks_before(a: Score, b: Score) -> Bool {
  a.distance < b.distance or (a.distance == b.distance and a.spoken.number < b.spoken.number)
}

fn ranks_after(a: Score, b: Score) -> Bool { ranks_before(b, a) }

// The two heaps meet in the middle. The typical try is on top of `farther`, which has the odd one.
pub type Ranking {
  nearer: Heap<Score> = Heap(),
  farther: Heap<Score> = Heap(),
  is_odd: Bool = false,
  // The tries up to this number have been removed. Each stays in its heap until it reaches the top.
  last_removed: Size = 0,
}

pub fn Ranking.new() -> Ranking { Ranking {} }

// Returns the middle try by rank, or the second of two middles.
pub fn Ranking.typical(self) -> Score? { @farther.peek() }

// Adds a try that was spoken after all the others.
pub fn Ranking.add(edit self, score: Score) {
  if @is_odd {
    @farther.push(score, ranks_before)
    @move_nearer()
  } else {
    @nearer.push(score, ranks_after)
    @move_farther()
  }

  @is_odd = not @is_odd
}

// Removes a try, which has to be the earliest that's left.
pub fn Ranking.remove(edit self, score: Score) {
  was_nearer = @farther.peek() is some(typical) and ranks_before(score, typical)
  @last_removed = score.spoken.number
  @clear_tops()
  if @is_odd and was_nearer { @move_nearer() }
  if not @is_odd and not was_nearer { @move_farther() }
  @is_odd = not @is_odd
}

fn Ranking.move_nearer(edit self) {
  if @farther.pop(ranks_before) is some(score) { @nearer.push(score, ranks_after) }
  @clear_tops()
}

fn Ranking.move_farther(edit self) {
  if @nearer.pop(ranks_after) is some(score) { @farther.push(score, ranks_before) }
  @clear_tops()
}

fn Ranking.clear_tops(edit self) {
  while @nearer.peek() is some(top) and top.spoken.number <= @last_removed {
    @nearer.pop(ranks_after)
  }

  while @farther.peek() is some(top) and top.spoken.number <= @last_removed {
    @farther.pop(ranks_before)
  }
}
