// The Bark scale, on which equal steps sound about equally large (Traunmüller, 1990).
//
// Values are whole thousandths of a Bark, so that sums and comparisons are exact. The formula's
// constant term is left out, since only differences are used.

pub const unit = 1000

pub type Hertz = Int where 0 <= it <= 4000
pub type Millibarks = Int where 0 <= it <= 18_000

pub fn of(hertz: Hertz) -> Millibarks { 26_810 * hertz / (1960 + hertz) }

// Traunmüller's formula gives 8.53 Bark at 1 kHz, after subtracting 0.53.
expect of(1000) == 9057
