fn average_of(pairs: [(Int, Int)]) -> AverageMiss {
  var misses = Misses.new()
  for (f1, f2) in pairs { misses.add(Formants { f1, f2 }) }
  misses.average else panic("there was a miss")
}

test "a mean is rounded to the nearest Hz, and a half rounds up" {
  expect average_of([(700, 2001), (701, 2002)]).formants == Formants { f1: 701, f2: 2002 }
  expect average_of([(700, 2000), (700, 2001), (701, 2001)]).formants
    == Formants { f1: 700, f2: 2001 }
}

test "misses at the ends of the ranges have an average there" {
  (f1, f2) = each((180, 500), (1200, 3400))
  expect average_of([(f1, f2)].repeat(each(1..=4))).formants == Formants { f1, f2 }
}
