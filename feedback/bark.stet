// The Bark scale, on which equal steps sound about equally large (Traunmüller, 1990).
//
// Values are whole thousandths of a Bark, so that sums and comparisons are exact. The formula's
// constant term is left out, since only differences are used.

pub const unit = 1000

pub type Hertz = Int where 0 <= it <= 4000
pub type Millibarks = Int where 0 <= it <= max_millibarks

// This is just above the place of 4000 Hz.
pub const max_millibarks = 18_000

// No two places on the vowel chart are farther apart than its corners. This is the square of that
// distance in millibarks, which is 2 * 18,000^2, rounded up.
pub const max_squared_distance = 650_000_000

// The same distance in Bark, rounded up.
pub const max_distance = 26.0

pub fn of(hertz: Hertz) -> Millibarks {
  // The published formula is 26.81 / (1 + 1960 / f) Bark, and this rounds it down.
  claim result * (hertz + 1960) <= 26_810 * hertz < (result + 1) * (hertz + 1960)

  26_810 * hertz / (1960 + hertz)
}

// So no two frequencies are at the same place on the chart, or in the wrong order.
pub proof fn rises_with_frequency(low: Hertz, high: Hertz) {
  claim (low < high) == (of(low) < of(high))
}

const millibarks: [u16; 4001] = tabulate()

fn tabulate() -> [u16; 4001] {
  var values = [u16(0); 4001]
  for hertz in 0..4001 { values[hertz] = u16(of(hertz)) }
  values
}

// Saves the division, in a loop over every frame.
pub inline fn look_up(hertz: Hertz) -> u16 {
  claim result == of(hertz)

  millibarks[hertz]
}

// Traunmüller's formula gives 8.53 Bark at 1 kHz, after subtracting 0.53.
expect of(1000) == 9057
