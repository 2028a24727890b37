// A slow and obvious version of choosing the stretch, which shares no code with the package.
import vowels { Frame }

// `spread` is the variance of the frames' places in millibarks, times the square of their number.
pub data Choice { first: Int, spread: Int }

pub fn choose(frames: [Frame], samples: [i16], hop_size: Int, size: Int) -> Choice? {
  variances = List.filled_by(frames.size, i => variance(samples[i * hop_size..(i + 3) * hop_size]))
  var stretches = List<(Choice, Int)>()
  for first in 0..=frames.size - size {
    places = frames[first..first + size].filter_map(place_of)
    quietest = variances[first..first + size].min() else panic("a stretch has frames")
    if places.size == size and is_linked(places) {
      stretches.push((Choice { first, spread: spread_of(places) }, quietest))
    }
  }

  loudest = try stretches.map(((_, quietest)) => quietest).max()
  stretches
    .filter(((_, quietest)) => 4 * 4 * quietest >= loudest)
    .map(((choice, _)) => choice)
    .min_by(choice => (choice.spread, choice.first))
}

// It's times the cube of the number of samples, so that it's whole.
pub fn variance(samples: [i16]) -> Int {
  total = samples.sum(sample => Int(sample))
  samples.sum(sample => (samples.size * sample - total).pow(2))
}

pub fn place_of(frame: Frame) -> (Int, Int)? {
  :good(pair) = frame else return none
  (26_810 * pair.f1 / (1960 + pair.f1), 26_810 * pair.f2 / (1960 + pair.f2))
}

pub fn is_linked(places: [(Int, Int)]) -> Bool {
  for i in 1..places.size {
    (a, b) = (places[i - 1], places[i])
    if (a.0 - b.0).abs() > 1000 or (a.1 - b.1).abs() > 1000 { return false }
  }

  true
}

fn spread_of(places: [(Int, Int)]) -> Int {
  places.sum(a => places.sum(b => (a.0 - b.0).pow(2) + (a.1 - b.1).pow(2))) / 2
}
