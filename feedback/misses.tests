fn average_of(pairs: [(Int, Int)]) -> AverageMiss {
  var misses = Misses.new(Target.new(500, 1500))
  for (f1, f2) in pairs { misses.add(Formants { f1, f2 }) }
  misses.average else panic("there was a miss")
}

test "a mean is rounded to the nearest Hz, and a half rounds up" {
  expect average_of([(700, 2001), (701, 2002)]).formants == Formants { f1: 701, f2: 2002 }
  expect average_of([(700, 2000), (700, 2001), (701, 2001)]).formants
    == Formants { f1: 700, f2: 2001 }
}

test "misses at the ends of the ranges have an average there" {
  (f1, f2) = each((180, 500), (1200, 3400))
  expect average_of([(f1, f2)].repeat(each(1..=4))).formants == Formants { f1, f2 }
}

fn cue_of(pairs: [(Int, Int)]) -> Text { "{average_of(pairs).cue}" }

test "if misses cancel out, the cue moves the formant whose mean is farther from the center" {
  expect cue_of([(300, 1500), (702, 1500)]) == "open your mouth less"
  expect cue_of([(702, 1500), (300, 1500)]) == "open your mouth less"
  expect cue_of([(300, 1000), (702, 1960)]) == "bring your tongue forward"

  // 20 Hz of F1 is more on the Bark scale than 30 Hz of F2.
  expect cue_of([(300, 1000), (660, 2060)]) == "open your mouth more"

  // Both means are 0.009 Bark off.
  expect cue_of([(300, 1000), (702, 1996)]) == "open your mouth less and bring your tongue forward"
}

test "if misses cancel out exactly, the cue is the latest one's" {
  expect cue_of([(300, 1500), (700, 1500)]) == "open your mouth less"
  expect cue_of([(700, 1500), (300, 1500)]) == "open your mouth more"
}
