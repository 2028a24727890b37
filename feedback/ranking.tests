fn typical_of(distances: [Int]) -> Int? {
  var ranking = Ranking.new()
  for distance in distances { ranking.add(distance) }
  ranking.typical()
}

test typical_of {
  []           => none
  [7]          => 0
  [7, 3]       => 0
  [7, 3, 5]    => 2
  [7, 3, 5, 9] => 0
  [4, 4, 4]    => 1
  [4, 4, 4, 4] => 2
}

// There are few distances, so that many tries tie.
type Distance = Int where 0 <= it <= 5
type Step = add(Distance) | add_two(Distance, Distance) | remove

test "the typical try is the middle of a sorted list, as tries come and go" (steps: List<Step>) {
  var ranking = Ranking.new(), left = List<(Int, Int)>(), index = 0
  for step in steps {
    distances: List<Distance> = match step {
      :add(a) => [a]
      :add_two(a, b) => [a, b]
      :remove => []
    }

    for distance in distances {
      left.push((distance, index))
      ranking.add(distance)
      index += 1
    }

    if step is :remove and not left.is_empty() {
      left.remove(0)
      ranking.remove_earliest()
    }

    expect ranking.typical() == left.sorted().get(left.size / 2)?.1
  }
}
