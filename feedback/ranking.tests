fn score(number: Size, distance: Int) -> Score {
  spoken = Try { number, start: 0, end: 0, verdict: :unclear(:not_held), progress: none }
  Score { spoken, formants: Formants { f1: 500, f2: 1500 }, distance: F64(distance) }
}

fn typical_of(distances: [Int]) -> Int? {
  var ranking = Ranking.new()
  for i, distance in distances { ranking.add(score(i + 1, distance)) }
  ranking.typical()?.spoken.number
}

test typical_of {
  []           => none
  [7]          => 1
  [7, 3]       => 1
  [7, 3, 5]    => 3
  [7, 3, 5, 9] => 1
  [4, 4, 4]    => 2
  [4, 4, 4, 4] => 3
}

// There are few distances, so that many tries tie.
type Distance = Int where 0 <= it <= 5
type Step = add(Distance) | add_two(Distance, Distance) | remove

test "the typical try is the middle of a sorted list, as tries come and go" (steps: List<Step>) {
  var ranking = Ranking.new(), left = List<Score>(), number = 0
  for step in steps {
    distances: List<Distance> = match step {
      :add(a) => [a]
      :add_two(a, b) => [a, b]
      :remove => []
    }

    for distance in distances {
      number += 1
      left.push(score(number, distance))
      ranking.add(score(number, distance))
    }

    if step is :remove and not left.is_empty() { ranking.remove(left.remove(0)) }
    expect ranking.typical() == left.sorted_by(each => each.distance).get(left.size / 2)
  }
}
