// Makes the sounds whose frames can be worked out by hand.

// Starts with `half_period` samples below zero. Its standard deviation is its amplitude. At 16 kHz,
// a half period of 16 is found at 500 and 1500 Hz, and one of 20 at 403 and 1210 Hz.
pub fn square(half_period: Int, amplitude: Int = 4000, size: Size = 8000) -> List<i16> {
  List.filled_by(size, i => i16(if i / half_period % 2 == 0 { -amplitude } else { amplitude }))
}

pub fn gap(size: Size = 8000) -> List<i16> { List.filled(size, i16(0)) }
