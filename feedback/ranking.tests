fn typical_of(keys: [Int]) -> Int? {
  var ranking = Ranking.new()
  for key in keys { ranking.add(key) }
  ranking.typical()
}

test typical_of {
  []           => none
  [7]          => 0
  [7, 3]       => 0
  [7, 3, 5]    => 2
  [7, 3, 5, 9] => 0
  [4, 4, 4]    => 1
  [4, 4, 4, 4] => 2
}

// There are few keys, so that many tries tie.
type SmallKey = Int where 0 <= it <= 5
type Step = add(SmallKey) | add_two(SmallKey, SmallKey) | remove

test "the typical try is the middle of a sorted list, as tries come and go" (steps: List<Step>) {
  var ranking = Ranking.new(), left = List<(Int, Int)>(), index = 0
  for step in steps {
    keys: List<SmallKey> = match step {
      :add(a) => [a]
      :add_two(a, b) => [a, b]
      :remove => []
    }

    for key in keys {
      left.push((key, index))
      ranking.add(key)
      index += 1
    }

    if step is :remove and not left.is_empty() {
      left.remove(0)
      ranking.remove_earliest()
    }

    expect ranking.typical() == left.sorted().get(left.size / 2)?.1
  }
}
